// The model of a site before the work, and the checks that say whether it can be relied on.
import time { Date, DayNumber }
import ./columns { usage_column, weighted }
import ./model { Fit, Model, sum_of_squares }
import ./observation { Observation, total_days }
import ./regression { Regression }
import ./rounding { negligible }
import ./weather { Balance, Scale }

pub const min_days = 330
pub const max_scatter = 0.2
pub const max_drift = 0.02

// Longer bills than this may all have much the same weather, so they can't show whether it matters.
pub const longest_short_bill = 135
pub const min_days_in_short_bills = 180

// Fewer days than this without a load hardly show where it stops.
const min_days_without_load = 10

// A working meter may read 0 where the model expects up to this share of the mean daily use.
const max_share_read_as_zero = 0.1

// The change in use that the weather doesn't explain, as a share per year. `margin` is at 99%.
pub data Drift { per_year: F64, margin: F64, margin_at_90: F64 }

// The yearly share by which use is taken to go on falling, or none if no decline is significant at
// 90%. The bills may show only part of a decline, so this is the steep end of its 99% interval.
pub fn Drift.decline(self) -> F64? {
  // With exact bills the margins are rounding errors too, so even one of those can be significant.
  if @per_year > -negligible { return none }

  if @per_year < -@margin_at_90 { @margin - @per_year } else { none }
}

// Of two declines, the clearer lies more of its own margins below zero.
fn Drift.shows_clearer_decline(self, other: Drift) -> Bool {
  @decline() is not none
    and (other.decline() is none or @per_year / @margin < other.per_year / other.margin)
}

pub data Quality {
  days: Int,
  months: Int,    // how many of the twelve calendar months have a billed day
  scatter: F64,   // CV(RMSE): a bill's typical error, as a share of the mean bill
  drift: Drift?,  // none if time and weather can't be told apart
  days_in_short_bills: Int,
}

fn Quality.has_long_bill(self) -> Bool { @days_in_short_bills != @days }

pub type Check = days | months | scatter | drift | long_bills

// Each test says what passes, so that a NaN can't.
fn Quality.passes(self, check: Check) -> Bool {
  match check {
    :days => @days >= min_days
    :months => @months == 12
    :scatter => @scatter <= max_scatter
    :drift => @drift is some(drift)
      and (drift.per_year.abs() <= max_drift or drift.per_year.abs() <= drift.margin)
    // With no long bill, this would only repeat the check on days, and blame the bills' length.
    :long_bills => not @has_long_bill() or @days_in_short_bills >= min_days_in_short_bills
  }
}

// The fit checks, as README.md gives them.
pub spec fn Quality.is_sound(self) -> Bool {
  @days >= 330
    and @months == 12
    and @scatter <= 0.2
    and @drift is some(drift)
    and (drift.per_year.abs() <= 0.02 or drift.per_year.abs() <= drift.margin)
    and @days_in_short_bills >= 180
}

pub fn Quality.failed_checks(self) -> List<Check> {
  claim result.is_empty() == @is_sound()

  Check.all.filter(check => not @passes(check))
}

pub type Baseline {
  pub readonly bills: List<Observation>,
  pub readonly fit: Fit,
  pub readonly quality: Quality,
}
  claim @bills.size >= 9
  claim @fit.model.is_physical()

pub fn Baseline.hardly_shows_stop(self, balance: Balance) -> Bool {
  @quality.days - @bills.sum(seen => seen.active_days(balance)) < min_days_without_load
}

pub fn Baseline.count_unexpected_zeros(self, later: [Observation]) -> Int {
  // A little is added, so that a bill that's exactly at the limit is within it in every unit.
  limit = (max_share_read_as_zero + negligible) * observation.mean_per_day(@bills)
  later.count(
    seen => seen.bill.usage == 0.0 and @fit.model.predict(seen) / F64(seen.days()) > limit
  )
}

// Why no model could be fitted at all.
pub type Unfittable = too_few_bills | no_usage

pub fn learn(bills: [Observation], scale: Scale) -> Baseline {
  claim if succeeds { identical(result.bills, bills) }

  // The model is the one that the search found for all of these bills.
  claim if succeeds {
    any model.best_fit(searched, in_scale) returned found {
      identical(searched, bills) and in_scale == scale and identical(found, result.fit)
    }
  }

  claim if succeeds {
    result.quality.days == bills.sum(seen => seen.days())
      and result.quality.days_in_short_bills
        == bills.filter(seen => seen.days() <= 135).sum(seen => seen.days())
      and (result.quality.months == 12) == every month in 1..=12 { has_month(bills, month) }
  }

  claim if fails Unfittable.too_few_bills {
    bills.size < 9 or bills.size < 10 and not observation.spread(bills).is_steady()
  }

  // A site with no levels needs only 9.
  claim if fails Unfittable.too_few_bills {
    bills.size < 9 or any seen in bills { not seen.levels.is_empty() }
  }

  claim if fails Unfittable.no_usage {
    every seen in bills { seen.bill.usage == 0.0 }
  }

  if not model.has_enough_bills(bills) { fail Unfittable.too_few_bills }
  if bills.all(seen => seen.bill.usage == 0.0) { fail Unfittable.no_usage }

  fit = model.best_fit(bills, scale)
  lengths = bills.map(seen => seen.days())
  days = lengths.sum()
  days_per_bill = F64(days) / F64(bills.size)
  quality = Quality {
    days,
    months: months_covered(bills),
    scatter: (fit.variance / days_per_bill).sqrt() / observation.mean_per_day(bills),
    drift: choose_drift(bills, fit.model),
    days_in_short_bills: lengths.filter(length => length <= longest_short_bill).sum(),
  }

  Baseline { bills, fit, quality }
}

spec fn touches(first: DayNumber, end: Int, month: Int) -> Bool {
  any day: DayNumber {
    first <= day < end and Date.from_day_number(day).month == month
  }
}

// Says that some billed day is in this calendar month.
spec fn has_month(bills: [Observation], month: Int) -> Bool {
  any seen in bills {
    touches(seen.bill.span.first, seen.bill.span.last + 1, month)
  }
}

fn months_covered(bills: [Observation]) -> Int {
  claim (result == 12) == every month in 1..=12 { has_month(bills, month) }

  var months = Set<Int>()
  for at, seen in bills {
    // The set holds the months of the bills so far.
    invariant every month: Int { months.has(month) == has_month(bills[..at], month) }

    span = seen.bill.span
    for day in span.first..span.last + 1 {
      invariant every month: Int {
        months.has(month) == (has_month(bills[..at], month) or touches(span.first, day, month))
      }

      months.add(Date.from_day_number(day).month)
    }
  }

  proof pigeonhole_in_range(months.keys(), month => month, 1, 13)
  prove if every month in 1..=12 { months.has(month) } { months.size >= 12 } by {
    pigeonhole(range_list(1, 13), month => month, months.keys())
  }

  months.size
}

// Levels that change with time can hide a decline, even if they explain none of the use. So with an
// activity load of 0, the drift is also measured without them.
fn choose_drift(bills: [Observation], fitted: Model) -> Drift? {
  drift = try measure_drift(bills, fitted)
  activity_load = fitted.per_level else return drift
  if activity_load != 0.0 { return drift }

  without_levels = try measure_drift(bills, Model { ..fitted, per_level: none })
  if without_levels.shows_clearer_decline(drift) { without_levels } else { drift }
}

// If use was already falling before the work, the rest of that fall would pass for savings. This
// fits the model's loads again, beside a term that grows with time.
fn measure_drift(bills: [Observation], fitted: Model) -> Drift? {
  center = bills.sum(seen => middle_year(seen)) / F64(bills.size)
  trend = weighted(bills, seen => fitted.predict(seen) * (middle_year(seen) - center))
  columns = [copy trend] + fitted.drivers().map(driver => driver.column(bills))
  solution = try regression.solve(columns, usage_column(bills))

  freedom = bills.size - fitted.parameters() - 1
  variance = noise_along(trend, solution.residuals) / F64(freedom)
  drift_alone = List.filled_by(columns.size, at => if at == 0 { 1.0 } else { 0.0 })
  error = (variance * Regression.leverage(columns, drift_alone)).sqrt()
  Drift {
    per_year: solution.multiples[0],
    margin: regression.critical_value(99, freedom) * error,
    margin_at_90: regression.critical_value(90, freedom) * error,
  }
}

// The errors' sum of squares, raised if the bills that weigh most in this column are the noisiest.
// Otherwise two winters that differ by ordinary noise would often look like a drift.
fn noise_along(column: [F64], errors: [F64]) -> F64 {
  products = List.filled_by(errors.size, at => column[at] * errors[at])
  max(sum_of_squares(errors), F64(errors.size) * sum_of_squares(products) / sum_of_squares(column))
}

// The mean of the bill's days, in years.
pub fn middle_year(seen: Observation) -> F64 {
  F64(seen.bill.span.first + seen.bill.span.last) / 2.0 / 365.25
}
