// Follows the references between a sheet's settings, before any of them is worked out.

import graph { Graph }
import ./definitions { Definition, Extent, Scope }
import ./errors { FormulaError, in_setting, max_nesting, max_written_size, refusal }
import ./syntax { Expression, Reference }
import ./units { Units }

// Measures each setting, and lists it after those that it refers to. `texts` has them by name.
// This does no arithmetic on their formulas, so a sheet that's over a limit is refused promptly.
pub fn measure_all(texts: Map<Text, Text>, units: Units) -> Map<Text, Extent> fails FormulaError {
  claim if succeeds {
    every at in 0..texts.size { result.has(texts.key_at(at)) }
  }

  // This reading only finds the references, so it doesn't matter what they stand for.
  blank = Frozen.of(Definition.blank())
  scope = Scope { definitions: Map.of(texts.keys(), name => (name, blank)) }
  references =
    texts.map((name, text) => in_setting(name, () => find_references(text, units, scope)))

  uses = Graph.of(references, (edges, own) => {
    for reference in own {
      edges.add(texts.position(reference.name) else panic("parsing refuses a missing name"))
    }
  })

  order = uses.reverse_toposort() catch cycle {
    fail circle_error(cycle.nodes.map(at => Text(texts.key_at(at))), references[cycle.nodes[0]])
  }

  var extents = Map<Text, Extent>()
  for done, at in order {
    invariant every earlier in order[..done] { extents.has(texts.key_at(earlier)) }

    name = texts.key_at(at)
    extent =
      in_setting(name, () => measure(texts[name], references[at], used => extents[used.name]))
    extents[name] = extent
  }

  extents
}

// Refuses texts that would together be over the caller's limit.
pub fn check_total(extents: [Extent], limit: Int) fails FormulaError {
  if extents.sum(extent => extent.size) > limit { fail refusal(0, :over_limit(limit)) }
}

// Holds a text that isn't a setting to the same limits.
pub fn check_limits(text: Str, expression: Expression) fails FormulaError {
  _ = measure(text, references_in(expression), used => used.definition.extent)
}

// Measures a text that isn't a setting, without waiting for its numbers to be worked out.
pub fn measure_one(text: Str, units: Units, scope: Scope) -> Extent fails FormulaError {
  proved require scope.is_in(units)

  measure(text, find_references(text, units, scope), used => used.definition.extent)
}

// Refuses a text that would be too deep or too large with these references of its written out.
fn measure(text: Str, references: [Reference], extent_of: fn(Reference) -> Extent) -> Extent
    fails FormulaError {
  var depth = depth_of(text), size: Int = text.size
  for reference in references {
    inner = extent_of(reference)
    reached = reference.depth + 1 + inner.depth
    if reached > max_nesting { fail refusal(reference.offset, :nested_too_deeply) }
    depth = max(depth, reached)
    size += "()".size + inner.size - (reference.end - reference.offset)
  }

  if size > max_written_size and not references.is_empty() {
    fail refusal(0, :too_large_when_written_out)
  }

  Extent { depth, size }
}

// This goes by the text, since a tree leaves out parentheses that change nothing.
fn depth_of(text: Str) -> Int {
  var depth = 0, deepest = 0
  for byte in text.bytes {
    if byte == '(' { depth += 1 } else if byte == ')' { depth -= 1 }
    deepest = max(deepest, depth)
  }

  deepest
}

// Blames the circle's first setting, whose references these are.
fn circle_error(take names: List<Text>, references: [Reference]) -> FormulaError {
  next = references.first_where(reference => reference.name == names[1 % names.size])
    else panic("each setting in a circle refers to the next")
  FormulaError { offset: next.offset, setting: names[0], problem: :circle(names) }
}

// Lists a text's references, and refuses it for whatever parsing would.
fn find_references(text: Str, units: Units, scope: Scope) -> List<Reference> fails FormulaError {
  proved require scope.is_in(units)

  references_in(syntax.parse(with_whole_numbers(text), units, scope))
}

// Putting a long decimal in lowest terms takes quadratic time, so this turns the digits after each
// point into zeros. No name has a point, so the text keeps its references, faults and offsets.
fn with_whole_numbers(text: Str) -> Text {
  var changed = "", is_after_point = false
  for character in text.chars {
    is_place = is_after_point and character.is_digit()
    changed.push_char(if is_place { '0' } else { character })
    is_after_point = is_place or character == '.'
  }

  changed
}

// Lists them from left to right.
fn references_in(expression: Expression) -> List<Reference> {
  match expression {
    :number(_) | :fixed(_) | :deferred(_, _) => []
    :sum(operands) | :product(operands) =>
      operands.flat_map(operand => references_in(operand.expression))
    :call(call) => call.arguments.flat_map(references_in)
    :reference(reference) => [reference]
  }
}
