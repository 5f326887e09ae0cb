// Tests whether a solid can be pulled from a two-part mold along a direction.

pub module
