// Follows the references between a sheet's settings, before any of them is worked out.

import graph { Graph }
import ./definitions { Definition, Scope }
import ./errors { FormulaError, in_setting }
import ./syntax { Expression, Reference }
import ./units { Units }

// Returns the settings' names, each after those that it refers to. `texts` has them by name.
pub fn in_order_of_use(texts: Map<Text, Text>, units: Units) -> List<Text> fails FormulaError {
  // This reading only finds the references, so it doesn't matter what they stand for.
  blank = Frozen.of(Definition.blank())
  scope = Scope { definitions: Map.of(texts.keys(), name => (name, blank)) }
  references = texts.map((name, text) => {
    in_setting(name, () => references_in(syntax.parse(text, units, scope)))
  })

  uses = Graph.of(references, (edges, own) => {
    for reference in own {
      edges.add(texts.position(reference.name) else panic("parsing refuses a missing name"))
    }
  })

  order = uses.reverse_toposort() catch cycle {
    fail circle_error(cycle.nodes.map(at => Text(texts.key_at(at))), references[cycle.nodes[0]])
  }

  order.map(at => Text(texts.key_at(at)))
}

// Blames the circle's first setting, whose references these are.
fn circle_error(take names: List<Text>, references: [Reference]) -> FormulaError {
  next = references.first_where(reference => reference.name == names[1 % names.size])
    else panic("each setting in a circle refers to the next")
  FormulaError { offset: next.offset, setting: names[0], problem: :circle(names) }
}

// Lists them from left to right.
fn references_in(expression: Expression) -> List<Reference> {
  match expression {
    :number(_) | :fixed(_) | :deferred(_, _) => []
    :sum(operands) | :product(operands) =>
      operands.flat_map(operand => references_in(operand.expression))
    :call(call) => call.arguments.flat_map(references_in)
    :reference(reference) => [reference]
  }
}
