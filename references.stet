// Follows the references between a sheet's settings, before any of them is worked out.
//
// Nothing here does arithmetic on a formula, so a text that's over a limit is refused promptly.
// sheet.stet calls these steps, and so decides which fault is reported first.

import graph { Graph }
import ./definitions { Definition, Extent, Scope }
import ./errors { FormulaError, in_setting, max_nesting, max_written_size, refusal }
import ./syntax { Expression, Reference }
import ./units { Units }

// Each setting's references from left to right, with the settings in the order given.
pub type References = List<List<Reference>>

// Refuses a syntax error or a missing name. `texts` has the settings by name.
pub fn find_all(texts: Map<Text, Text>, units: Units) -> References fails FormulaError {
  claim if succeeds { result.size == texts.size }

  // This reading only finds the references, so it doesn't matter what they stand for.
  blank = Frozen.of(Definition.blank())
  scope = Scope { definitions: Map.of(texts.keys(), name => (name, blank)) }
  texts.map((name, text) => in_setting(name, () => references_in(parse_draft(text, units, scope))))
}

// Lists the settings' positions, with each after those that it refers to. Refuses a circle.
pub fn order_by_use(texts: Map<Text, Text>, references: References) -> List<u32>
    fails FormulaError {
  claim if succeeds {
    every at in 0..references.size { result.has(at) }
  }

  uses = Graph.of(references, (edges, own) => {
    for reference in own {
      edges.add(texts.position(reference.name) else panic("parsing refuses a missing name"))
    }
  })

  uses.reverse_toposort() catch cycle {
    fail circle_error(cycle.nodes.map(at => Text(texts.key_at(at))), references[cycle.nodes[0]])
  }
}

// Measures the settings in this order, and lists them in it. Refuses one that's too deep or too
// large. It takes the references so that they're freed before the settings are worked out.
pub fn measure_all(
  texts: Map<Text, Text>,
  take references: References,
  order: [u32],
) -> Map<Text, Extent> fails FormulaError {
  claim if succeeds {
    every at in order { result.has(texts.key_at(at)) }
  }

  var extents = Map<Text, Extent>()
  for done, at in order {
    invariant every earlier in order[..done] { extents.has(texts.key_at(earlier)) }

    name = texts.key_at(at)
    extent =
      in_setting(name, () => measure(texts[name], references[at], used => extents[used.name]))
    extents[name] = extent
  }

  extents
}

// Measures a one-off formula from its tree or its draft. Refuses one that's too large.
pub fn measure_one(text: Str, expression: Expression) -> Extent fails FormulaError {
  measure(text, references_in(expression), used => used.definition.extent)
}

// Refuses a written-out size that's over the caller's limit, if there's one.
pub fn check_total(size: Int, max_total_size: Int?) fails FormulaError {
  if max_total_size is some(limit) and size > limit { fail refusal(0, :over_limit(limit)) }
}

// Refuses a text that would be too deep or too large with these references of its written out.
fn measure(text: Str, references: [Reference], extent_of: fn(Reference) -> Extent) -> Extent
    fails FormulaError {
  var depth = depth_of(text), size: Int = text.size
  for reference in references {
    inner = extent_of(reference)
    reached = reference.depth + 1 + inner.depth
    if reached > max_nesting { fail refusal(reference.offset, :nested_too_deeply) }
    depth = max(depth, reached)
    size += "()".size + inner.size - (reference.end - reference.offset)
  }

  if size > max_written_size and not references.is_empty() {
    fail refusal(0, :too_large_when_written_out)
  }

  Extent { depth, size }
}

// This goes by the text, since a tree leaves out parentheses that change nothing.
fn depth_of(text: Str) -> Int {
  var depth = 0, deepest = 0
  for byte in text.bytes {
    if byte == '(' { depth += 1 } else if byte == ')' { depth -= 1 }
    deepest = max(deepest, depth)
  }

  deepest
}

// Blames the circle's first setting, whose references these are.
fn circle_error(take names: List<Text>, references: [Reference]) -> FormulaError {
  next = references.first_where(reference => reference.name == names[1 % names.size])
    else panic("each setting in a circle refers to the next")
  FormulaError { offset: next.offset, setting: names[0], problem: :circle(names) }
}

// Putting a long decimal in lowest terms takes quadratic time, so a draft has only whole numbers.
// It has the text's references, and is refused for whatever parsing would refuse.
pub fn parse_draft(text: Str, units: Units, scope: Scope) -> Expression fails FormulaError {
  proved require scope.is_in(units)

  syntax.parse(with_whole_numbers(text), units, scope)
}

// Turns the digits after each point into zeros. No name has a point, so the text keeps its
// references, faults and offsets.
fn with_whole_numbers(text: Str) -> Text {
  var changed = "", is_after_point = false
  for character in text.chars {
    is_place = is_after_point and character.is_digit()
    changed.push_char(if is_place { '0' } else { character })
    is_after_point = is_place or character == '.'
  }

  changed
}

// Lists them from left to right.
fn references_in(expression: Expression) -> List<Reference> {
  match expression {
    :number(_) | :fixed(_) | :deferred(_, _) => []
    :sum(operands) | :product(operands) =>
      operands.flat_map(operand => references_in(operand.expression))
    :call(call) => call.arguments.flat_map(references_in)
    :reference(reference) => [reference]
  }
}
