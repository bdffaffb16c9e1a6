// Lays out a sidebar and a heading. The formulas are read once, the font size arrives next, and the
// width changes each time that the window does.
import lengths { Formula, Ratio, Units }

fn screen_units() -> Units {
  var units = Units.new("px")
  units.add_fixed("in", Ratio(96))
  units.add_deferred("%", "width", Ratio(1, 100))
  units.add_deferred("em", "font_size")
  units
}

fn describe(formula: Formula) -> Text {
  value = formula.value() else return "{formula}, which needs {formula.needs().join(" and ")}"
  "{value} px"
}

fn lay_out(name: Str, setting: Str, units: Units) {
  Console.print("{name}: {setting}")
  formula = lengths.parse(setting, units) catch error {
    Console.print("  refused {error}")
    return
  }

  Console.print("  simplified: {describe(formula)}")
  with_font = formula.supply("font_size", Ratio(16))
  Console.print("  with a 16 px font: {describe(with_font)}")
  for width in [375, 1000] {
    Console.print("  {width} px wide: {describe(with_font.supply("width", Ratio(width)))}")
  }
}

fn main() {
  units = screen_units()
  lay_out("sidebar", "min(50% - 1em - 1em, 3in + 12px)", units)
  lay_out("heading", "clamp(1em, 1em + 8px * (100% - 320px) / 800px, 1.5em)", units)
  lay_out("margin", "max(1em, 5% + 2)", units)
}
