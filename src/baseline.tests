import ./activity { Spell }
import ./buildings {
  Building, bill, climate, is_near, observe_each, orders, staff, thirty_day_bills,
}

fn failures(bills: [Observation]) -> List<Check> { learn(bills, :celsius).quality.failed_checks() }

test "a year of steady bills passes" {
  quality = learn(Building { heating: 12.0, noise: 0.05 }.observed(), :celsius).quality
  expect quality.days == 366 and quality.months == 12 and quality.failed_checks() == []
}

test "too few bills, or bills for nothing, can't be fitted" {
  expect learn([], :celsius) fails :too_few_bills
  expect learn(Building {}.observed(8), :celsius) fails :too_few_bills
  expect learn(Building { base: 0.0 }.observed(), :celsius) fails :no_usage
}

test "nine months aren't enough" {
  expect failures(Building { heating: 12.0 }.observed(9)) == [:days, :months]
}

test "two winters don't stand in for a summer" {
  weather = climate(1)
  building = Building { heating: 12.0 }
  bills = building.bills(weather, 270, 7) + building.bills(weather, 635, 7)
  expect failures(observe_each(weather, bills)) == [:months]
}

// Day 30 is January 31, and day 334 is December 1.
fn months_of(first: DayNumber, last: DayNumber) -> Int {
  months_covered(observe_each(climate(1), [bill(first, last)]))
}

test months_of {
  30, 334 => 12
  30, 333 => 11
  31, 334 => 11
  31, 365 => 12
  30, 30  => 1
  0, 1000 => 12
}

test "scatter is the CV(RMSE) of the bills" {
  // Twelve bills of 30 days, which are 10% over and under 3,000 by turns.
  weather = climate(1)
  bills = thirty_day_bills(0, List.filled_by(12, at => if at % 2 == 0 { 3300.0 } else { 2700.0 }))
  expect is_near(
    learn(observe_each(weather, bills), :celsius).quality.scatter,
    0.1 * (12.0 / 11.0).sqrt(),
  )
}

test "erratic bills fail" {
  expect failures(Building { noise: 0.9 }.observed(24)) == [:scatter]
}

test "use that was already falling or rising fails" {
  growth = each(-0.08, 0.08)
  found = learn(Building { heating: 12.0, noise: 0.02, growth }.observed(24), :celsius).quality
  expect found.failed_checks() == [:drift]
  expect found.drift is some(drift) and is_near(drift.per_year, growth, 0.015)
}

// Twelve bills of 30 days that rise by `step` each, about a mean of 3,000. They're also 100 over
// and under in a pattern that has no trend of its own.
fn rising(step: F64) -> Quality {
  var weather = climate(1)
  for day in 0..360 { weather.by_day[day] = 1000 }
  bills = thirty_day_bills(
    0,
    List.filled_by(
      12,
      at => 3000.0 + step * (F64(at) - 5.5) + [100.0, -100.0, -100.0, 100.0][at % 4],
    ),
  )
  learn(observe_each(weather, bills), :celsius).quality
}

test "drift is the textbook's slope, and it's judged at 99%" {
  // The squares of the bills' positions about their mean add up to 143. With 10 degrees of freedom,
  // t is 2.764 at 98% and 3.169 at 99%, so a step is significant from 25.3 or from 29.03.
  error = (12.0 * 100.0 * 100.0 / 10.0 / 143.0).sqrt()
  yearly_share = 365.25 / 30.0 / 3000.0
  drift = rising(20.0).drift else panic("the drift is known")
  expect is_near(drift.per_year, 20.0 * yearly_share)
  expect is_near(drift.margin, 3.169 * error * yearly_share, 1e-4)

  sign = each(1.0, -1.0)
  expect rising(sign * 28.9).failed_checks() == []
  expect rising(sign * 29.2).failed_checks() == [:drift]
}

fn decline_at(per_year: F64) -> F64? {
  Drift { per_year, margin: 0.5, margin_at_90: 0.25 }.decline()
}

test "a decline past 90% counts at the steep end of its 99% interval" {
  expect decline_at(-0.25) is none and decline_at(0.75) is none
  expect decline_at(-0.375) == 0.875 and decline_at(-0.5) == 1.0
  expect decline_at(-0.75) == 1.25
}

test "nine bills are enough for a model with both loads" {
  found = learn(Building { heating: 12.0, cooling: 7.0 }.observed(9), :celsius)
  expect found.fit.model.terms.size == 2 and found.quality.drift is not none
}

test "an activity load takes a tenth bill, and steady activity doesn't" {
  building = Building { heating: 12.0, cooling: 7.0, per_level: 3.0, activity: orders(1) }
  expect learn(building.observed(9), :celsius) fails :too_few_bills
  found = learn(building.observed(10), :celsius)
  expect found.fit.model.parameters() == 6 and found.quality.drift is not none

  steady = Building { ..building, activity: orders(1).map(spell => Spell { ..spell, level: 5.0 }) }

  expect learn(steady.observed(9), :celsius).fit.model.per_level is none
}

test "each limit is exact, and a NaN fails" {
  edge = Quality {
    days: 330,
    months: 12,
    scatter: 0.2,
    drift: Drift { per_year: -0.02, margin: 0.0, margin_at_90: 0.0 },
    days_in_short_bills: 180,
  }

  expect edge.failed_checks() == []
  expect Quality { ..edge, days: 329 }.failed_checks() == [:days]
  expect Quality { ..edge, days_in_short_bills: 179 }.failed_checks() == [:long_bills]
  expect Quality { ..edge, months: 11 }.failed_checks() == [:months]
  expect Quality { ..edge, scatter: each(0.2001, F64.infinity() * 0.0) }.failed_checks()
    == [:scatter]
  expect Quality {
    ..edge,
    drift: Drift { per_year: -0.021, margin: 0.02, margin_at_90: 0.0 },
  }.failed_checks() == [:drift]

  expect Quality {
    ..edge,
    drift: Drift { per_year: -0.021, margin: 0.03, margin_at_90: 0.0 },
  }.failed_checks() == []

  expect Quality { ..edge, drift: none }.failed_checks() == [:drift]
}

test "noise counts for more where the drift is measured, and never for less" {
  expect noise_along([1.0, 1.0], [3.0, 1.0]) == 10.0
  expect noise_along([1.0, 0.0], [3.0, 1.0]) == 18.0
  expect noise_along([0.0, 1.0], [3.0, 1.0]) == 10.0
}

type Percent = Int where 0 <= it <= 15
type Hires = Int where -4 <= it <= 10
type SpellDays = Int where 30 <= it <= 300
type BillCount = Int where 12 <= it <= 36

test "an activity load of 0 never hides a decline that shows without levels" (
  fall: Percent,
  noise: Percent,
  heats: Bool,
  hires: Hires,
  spell_days: SpellDays,
  count: BillCount,
  seed: u64,
) {
  building = Building {
    heating: if heats { 12.0 } else { 0.0 },
    growth: -F64(fall) / 100.0,
    noise: F64(noise) / 100.0,
  }

  // Whole degrees make the search four times as quick.
  without = learn(building.observed(count, seed), :fahrenheit)
  shown = without.quality.drift else panic("the drift is known")
  if shown.decline() is none { return }

  staffed = Building { ..building, activity: staff(hires, spell_days) }
  found = learn(staffed.observed(count, seed), :fahrenheit)
  if found.fit.model != Model { ..without.fit.model, per_level: 0.0 } { return }

  // An unknown drift fails the checks.
  drift = found.quality.drift else return
  expect drift.decline() is not none
  if shown.per_year < -shown.margin { expect drift.per_year < -drift.margin }
}

test "a drift that can't be told from the levels is unknown, even with an activity load of 0" {
  var weather = climate(1)
  for day in 0..360 { weather.by_day[day] = 1000 }
  bills = thirty_day_bills(0, List.filled_by(12, at => 3000.0 - F64(at)))
  found = learn(observe_each(weather, bills, staff(1, 30)), :celsius)
  expect found.fit.model.per_level == 0.0 and found.quality.drift is none
  expect found.quality.failed_checks() == [:drift]
}

test "a drift that's only a rounding error never outweighs a decline" {
  rounding = Drift { per_year: -1e-16, margin: 1e-18, margin_at_90: 5e-19 }
  expect Drift { per_year: -0.03, margin: 0.04, margin_at_90: 0.02 }.shows_clearer_decline(rounding)
}

test "long bills are the last check to be listed, and only if there are any" {
  poor = Quality { days: 150, months: 6, scatter: 0.3, drift: none, days_in_short_bills: 14 }
  expect poor.failed_checks() == [:days, :months, :scatter, :drift, :long_bills]
  expect not Quality { ..poor, days_in_short_bills: 150 }.failed_checks().has(:long_bills)
}

test "a bill of 0 is unexpected only above a tenth of the mean daily use, in any unit" {
  // Half of the days are 10 degrees below the balance point, so the mean is 5 degree-days.
  var weather = climate(1)
  for day in 0..366 {
    weather.by_day[day] = if day < 183 { 550 } else { 1550 }
  }

  weather.by_day[0] = 50
  weather.by_day[100] = 1050
  gas = Building { base: 0.0, heating: 12.0 * each(1.0, 3.0, 0.0341, 29.3, 1e6) }
  learned = learn(observe_each(weather, gas.bills(weather, 0, 12)), :celsius)

  for (temperature, count) in [(1499, 1), (1500, 0)] {
    for day in 400..428 { weather.by_day[day] = temperature }
    later = observe_each(weather, gas.bills(weather, 400, 1, share: 0.0))
    expect learned.count_unexpected_zeros(later) == count
  }
}
