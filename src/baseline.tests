import ./bills { Bill, Period }
import ./buildings { Building, climate, is_near }

fn failures(bills: [Observation]) -> List<Check> { learn(bills, :celsius).quality.failed_checks() }

test "a year of steady bills passes" {
  quality = learn(Building { heating: 12.0, noise: 0.05 }.observed(), :celsius).quality
  expect quality.days == 366 and quality.months == 12 and quality.failed_checks() == []
}

test "too few bills, or bills for nothing, can't be fitted" {
  expect learn([], :celsius) fails :too_few_bills
  expect learn(Building {}.observed(8), :celsius) fails :too_few_bills
  expect learn(Building { base: 0.0 }.observed(), :celsius) fails :no_usage
}

test "nine months aren't enough" {
  expect failures(Building { heating: 12.0 }.observed(9)) == [:days, :months]
}

test "two winters don't stand in for a summer" {
  weather = climate(1)
  building = Building { heating: 12.0 }
  bills = building.bills(weather, 270, 7) + building.bills(weather, 635, 7)
  expect failures(weather.observe_all(bills)) == [:months]
}

test "scatter is the CV(RMSE) of the bills" {
  // Twelve bills of 30 days, which are 10% over and under 3,000 by turns.
  weather = climate(1)
  bills = List.filled_by(12, at => Bill {
    period: Period { first: 30 * at, last: 30 * at + 29 },
    usage: if at % 2 == 0 { 3300.0 } else { 2700.0 },
    line: 0,
  })

  expect is_near(
    learn(weather.observe_all(bills), :celsius).quality.scatter,
    0.1 * (12.0 / 11.0).sqrt(),
  )
}

test "erratic bills fail" {
  expect failures(Building { noise: 0.9 }.observed(24)) == [:scatter]
}

test "use that was already falling or rising fails" {
  growth = each(-0.08, 0.08)
  found = learn(Building { heating: 12.0, noise: 0.02, growth }.observed(24), :celsius).quality
  expect found.failed_checks() == [:drift]
  expect found.drift is some(drift) and is_near(drift.per_year, growth, 0.015)
}

test "each limit is exact, and a NaN fails" {
  edge = Quality {
    days: 330,
    months: 12,
    scatter: 0.2,
    drift: Drift { per_year: -0.02, margin: 0.0 },
  }

  expect edge.failed_checks() == []
  expect Quality { ..edge, days: 329 }.failed_checks() == [:days]
  expect Quality { ..edge, months: 11 }.failed_checks() == [:months]
  expect Quality { ..edge, scatter: each(0.2001, F64.infinity() * 0.0) }.failed_checks()
    == [:scatter]
  expect Quality { ..edge, drift: Drift { per_year: -0.021, margin: 0.02 } }.failed_checks()
    == [:drift]
  expect Quality { ..edge, drift: Drift { per_year: -0.021, margin: 0.03 } }.failed_checks() == []
  expect Quality { ..edge, drift: none }.failed_checks() == [:drift]
}

test "noise counts for more where the drift is measured, and never for less" {
  expect noise_along([1.0, 1.0], [3.0, 1.0]) == 10.0
  expect noise_along([1.0, 0.0], [3.0, 1.0]) == 18.0
  expect noise_along([0.0, 1.0], [3.0, 1.0]) == 10.0
}
