// The units that the tests use.

import ./ratio { Ratio }
import ./units { Units }

pub fn screen_units() -> Units {
  var units = Units.new("px")
  units.add_fixed("in", Ratio(96))
  units.add_fixed("mm", Ratio(960, 254))
  units.add_deferred("%", "width", Ratio(1, 100))
  units.add_deferred("col", "width", Ratio(1, 12))
  units.add_deferred("em", "font")
  units.add_deferred("ex", "font", Ratio(1, 2))
  units.add_deferred("vh", "height", Ratio(1, 100))
  units
}
