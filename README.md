# demold
A Stet package that tests whether a solid can be pulled from a two-part mold along a direction.
