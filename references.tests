import ./samples { screen_units }

const pieces: List<Text> = [
  "1", "25", ".", ".5", "7.5", "px", "µ", "+", "--", ",", " ", "max(", ")", "var(--a1", "var(--a1)",
]

fn references_or_error(parse: fn() -> Expression fails FormulaError) -> Text {
  found = references_in(parse()) catch error { return "{error}" }
  "{found.map(reference => (reference.name, reference.offset, reference.end, reference.depth))}"
}

test "a draft has the references and faults that parsing finds" {
  scope = Scope { definitions: Map.of_pairs([("--a1", Frozen.of(Definition.blank()))]) }
  units = screen_units()
  start = each(pieces)
  for middle in pieces.flat_map(a => pieces.map(b => a + b)) {
    for end in pieces {
      text = start + middle + end
      expect references_or_error(() => parse_draft(text, units, scope))
        == references_or_error(() => syntax.parse(text, units, scope))
    }
  }
}
