// Formulas such as min(50% - 2em, 300px), which mix fixed lengths with ones that depend on context.

pub module

import ./ratio

// An exact fraction of any size.
pub type Ratio = ratio.Ratio
