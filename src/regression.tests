fn is_near(a: F64, b: F64) -> Bool { (a - b).abs() < 1e-9 }

const ones: List<F64> = [1.0, 1.0, 1.0, 1.0]
const steps: List<F64> = [0.0, 1.0, 2.0, 3.0]

test "a line is fitted as it is by hand" {
  line = Regression.fit([ones, steps], [1.0, 3.0, 2.0, 5.0]) else panic("there is a fit")
  expect is_near(line[0], 1.1) and is_near(line[1], 1.1)
}

test "three related columns are told apart" (a: i8, b: i8, c: i8) {
  values = steps.map(x => F64(a) + F64(b) * x + F64(c) * x * x)
  found = Regression.fit([ones, steps, steps.map(x => x * x)], values) else panic("there is a fit")
  expect is_near(found[0], F64(a)) and is_near(found[1], F64(b)) and is_near(found[2], F64(c))
}

test "a column that adds nothing gives no fit" {
  expect Regression.fit([ones, steps, steps.map(x => 0.3 * x + 0.1)], steps) is none
  expect Regression.fit([ones, ones.map(_ => 0.0)], steps) is none
}

test "a column is judged by its share of its own, and not by its size" {
  size = each(1e-9, 1.0, 1e9)
  expect Regression.fit([ones, steps.map(x => size * (1.0 + 1e-6 * x))], steps) is not none
  expect Regression.fit([ones, steps.map(x => size * (1.0 + 1e-12 * x))], steps) is none
}

// For a line, it's 1/n + (x - mean)^2 / (the sum of squares about the mean).
test "leverage follows the textbook, and leaves out a repeated column" {
  expect is_near(Regression.leverage([ones, steps], [1.0, 1.5]), 0.25)
  expect is_near(Regression.leverage([ones, steps], [1.0, 6.5]), 0.25 + 25.0 / 5.0)
  expect is_near(Regression.leverage([ones, ones, steps], [1.0, 1.0, 6.5]), 5.25)
}

test "critical values are within 1% of the printed tables of t" {
  printed: List<(Confidence, Int, F64)> = [
    (95, 3, 3.182),
    (95, 7, 2.365),
    (95, 1000, 1.962),
    (90, 4, 2.132),
    (99, 3, 5.841),
    (99, 10, 3.169),
    (50, 5, 0.727),
  ]
  for (confidence, freedom, t) in printed {
    expect (critical_value(confidence, freedom) / t - 1.0).abs() < 0.01
  }
}

test "from five degrees of freedom up, they're within 0.15%" {
  expect (critical_value(99, 5) / 4.032 - 1.0).abs() < 0.0015
  expect (critical_value(95, 5) / 2.571 - 1.0).abs() < 0.0015
}
