// Compares the bills after the work with what the baseline expects in the same weather, and at the
// same levels of activity.
import ./baseline { Baseline, middle_year }
import ./columns { Driver, usage_column, weighted }
import ./model { Model, sum_of_squares }
import ./observation { Observation, total_days }
import ./regression { Confidence, Regression }
import ./weather { Balance }

// `expected` is the probable use without the work, and it's uncertain by `margin` either way.
// `decline` is the part of the margin that covers a decline, if the baseline shows one.
pub data Estimate { expected: F64, actual: F64, margin: F64, decline: F64? = none }

pub fn Estimate.saved(self) -> F64 { @expected - @actual }

pub type Verdict = established | within_uncertainty | use_rose

pub fn Estimate.verdict(self) -> Verdict {
  claim (result is :established) == (@actual < @expected and @expected - @actual > @margin)

  if @actual < @expected and @saved() > @margin { return :established }
  if @actual > @expected and -@saved() > @margin { return :use_rose }
  :within_uncertainty
}

pub fn estimate(before: Baseline, after: [Observation], confidence: Confidence) -> Estimate {
  proved require before.quality.is_sound() and after.size > 0

  // Both figures are for all of the later bills, and the model is given their own weather.
  claim identical(result.actual, after.sum(seen => seen.bill.usage))
  claim identical(result.expected, after.sum(seen => before.fit.model.predict(seen)))

  fitted = before.fit.model
  freedom = before.bills.size - fitted.parameters()
  critical = regression.critical_value(confidence, freedom)

  // The later bills have noise of their own, and the model's parameters are uncertain too.
  variance = before.fit.variance * (F64(total_days(after)) + leverage(before, after))
    * persistence(before) * heaviness(before, after)

  decline = decline_under_way(before, after)
  Estimate {
    expected: fitted.predict_total(after),
    actual: observation.total_usage(after),
    margin: critical * variance.sqrt()
      + milder_than_seen(before, after, critical)
      + (decline else 0.0),
    decline,
  }
}

type Parameter = load(Driver) | balance_point(Balance)

// The order matters, since Regression.leverage leaves out the later of two columns that are alike.
fn parameters_of(fitted: Model) -> List<Parameter> {
  var found = fitted.drivers_at([]).map(driver => Parameter.load(driver))
  for term in fitted.terms {
    found.push(:load(:degree_days(term.balance)))
    found.push(:balance_point(term.balance))
  }

  found
}

// How much a bill's prediction moves with the parameter, up to a constant factor. Moving a balance
// point adds to each of its active days.
fn Parameter.sensitivity(self, seen: Observation) -> F64 {
  match self {
    :load(driver) => driver.amount(seen)
    :balance_point(balance) => F64(seen.active_days(balance))
  }
}

// This grows as the weather and activity after the work depart from what the model learned from.
fn leverage(before: Baseline, after: [Observation]) -> F64 {
  parameters = parameters_of(before.fit.model)
  columns = parameters.map(one => weighted(before.bills, seen => one.sensitivity(seen)))
  totals = parameters.map(one => after.sum(seen => one.sensitivity(seen)))
  Regression.leverage(columns, totals)
}

// Errors that run on from one bill to the next don't average out as independent ones do. This is
// the correction of ASHRAE Guideline 14, used only to widen the interval.
fn persistence(before: Baseline) -> F64 {
  errors = weighted(before.bills, seen => seen.bill.usage - before.fit.model.predict(seen))
  var carried = 0.0
  for at in 1..errors.size { carried += errors[at - 1] * errors[at] }

  // This is the errors' sum of squares, but with the variance's floor.
  total = before.fit.variance * F64(errors.size - before.fit.model.parameters())
  measured = carried / total

  // Each fitted load absorbs part of a run, so a short baseline measures too little of it.
  absorbed = F64(before.fit.model.loads()) / F64(errors.size)
  correlation = max(measured + (1.0 - measured) * absorbed, 0.0)
  (1.0 + correlation) / (1.0 - correlation)
}

// Large bills tend to have large errors, so a winter alone is noisier than the baseline's whole
// year. This too only widens the interval.
fn heaviness(before: Baseline, after: [Observation]) -> F64 {
  max(mean_square(before.fit.model, after) / mean_square(before.fit.model, before.bills), 1.0)
}

fn mean_square(fitted: Model, bills: [Observation]) -> F64 {
  sum_of_squares(weighted(bills, seen => fitted.predict(seen))) / F64(total_days(bills))
}

// Where summers are cold, the baseline may never show heating stop, and likewise cooling in the
// tropics. Use may then go on falling on days that are milder than any of the baseline's, while the
// model stays at its base load. Returns how much less that would be, which is no saving.
fn milder_than_seen(before: Baseline, after: [Observation], critical: F64) -> F64 {
  // With two loads, each is seen to stop.
  [term] = before.fit.model.terms else return 0.0

  load = term.balance.load
  (coldest, warmest) = observation.extremes(before.bills)
  mildest = if load is :heating { warmest } else { coldest }
  if rules_out(before, Balance { load, temperature: mildest }, critical) { return 0.0 }

  beyond = Balance {
    load: if load is :heating { :cooling } else { :heating },
    temperature: mildest,
  }

  // The model stops falling at its balance point, which may be well short of the mildest day.
  shortfall = mildest - term.balance.temperature
  degrees = F64(max(if load is :heating { shortfall } else { -shortfall }, 0)) / 100.0
  term.per_degree_day
    * after.sum(seen => seen.degree_days(beyond) + degrees * F64(seen.active_days(beyond)))
}

// Says whether this balance point fits significantly worse than the model's own.
fn rules_out(before: Baseline, balance: Balance, critical: F64) -> Bool {
  columns = before.fit.model.drivers_at([balance]).map(driver => driver.column(before.bills))
  solution = regression.solve(columns, usage_column(before.bills)) else return true
  freedom = before.bills.size - before.fit.model.parameters()
  sum_of_squares(solution.residuals) > before.fit.variance * (F64(freedom) + critical * critical)
}

// A drift passes the fit checks unless it's both steep and significant at 99%, and over years it
// adds up. Returns how far use would have fallen without the work, if the baseline shows a decline.
fn decline_under_way(before: Baseline, after: [Observation]) -> F64? {
  drift = before.quality.drift else panic("a sound baseline's drift is known")
  rate = try drift.decline()

  // The model gives the level of use in the middle of the baseline's days.
  middle = before.bills.sum(seen => F64(seen.days()) * middle_year(seen)) / F64(before.quality.days)
  rate * after.sum(seen => before.fit.model.predict(seen) * (middle_year(seen) - middle))
}
