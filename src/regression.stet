// The statistics that Python supplies. regression.py answers the port, and keeps nothing between
// calls.

pub type Finite = F64 where it.is_finite()
pub type Leverage = F64 where it.is_finite() and it >= 0.0

pub port Regression {
  // The multiples of the columns whose sum is nearest to the values, by least squares. There is no
  // intercept unless a column is one. It's none if a column is a combination of the others.
  fit(columns: [List<F64>], values: [F64]) readonly -> List<Finite>?
    guarded claim if result is some(multiples) { multiples.size == columns.size }

  // The variance of such a fit's prediction at a point, as a multiple of the variance of one value.
  // A column that's a combination of the earlier ones is left out.
  leverage(columns: [List<F64>], point: [F64]) readonly -> Leverage

  normal_quantile(probability: F64) readonly -> Finite
}

// `residuals` are what's left of each value once the fit is taken from it.
pub data Solution { multiples: List<Finite>, residuals: List<F64> }

// Returns none if a column is a combination of the others.
pub fn solve(columns: [List<F64>], values: [F64]) -> Solution? {
  multiples = try Regression.fit(columns, values)
  var residuals = copy values
  for at, column in columns {
    for row, amount in column { residuals[row] -= multiples[at] * amount }
  }

  Solution { multiples, residuals }
}

// A confidence level, in percent.
pub type Confidence = Int where 50 <= it <= 99

// How many standard errors an interval reaches on each side. A year has few bills, and the normal
// quantile alone would be too narrow, so it's widened toward Student's t by the series in
// Abramowitz and Stegun, 26.7.5. That is within 1% from three degrees of freedom up.
pub fn critical_value(confidence: Confidence, degrees_of_freedom: Int) -> F64 {
  require degrees_of_freedom >= 3

  z = Regression.normal_quantile(0.5 + F64(confidence) / 200.0)
  s = z * z
  n = F64(degrees_of_freedom)
  first = (s + 1.0) / 4.0
  second = ((5.0 * s + 16.0) * s + 3.0) / 96.0
  third = (((3.0 * s + 19.0) * s + 17.0) * s - 15.0) / 384.0
  fourth = ((((79.0 * s + 776.0) * s + 1482.0) * s - 1920.0) * s - 945.0) / 92160.0
  z * (1.0 + (first + (second + (third + fourth / n) / n) / n) / n)
}
