// Figures that differ by less than this share are taken to be equal. Rounding errors are far
// smaller, but they change with the meter's unit, so they mustn't decide anything.
pub const negligible = 1e-9
