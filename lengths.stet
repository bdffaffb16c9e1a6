// Formulas such as min(50% - 2em, 300px), which mix fixed lengths with ones that depend on context.

pub module

import ./ratio
import ./units

// An exact fraction of any size.
pub type Ratio = ratio.Ratio

// The units that formulas may use, and why one couldn't be declared.
pub type Units = units.Units
pub type UnitError = units.UnitError
