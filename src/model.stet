// The search for the model that best explains a set of bills. A day's use is a base load, plus so
// much for each degree below the heating balance point, and so much for each above the cooling one.
// If activity varied, there's also so much for each unit of its level.
import ./observation { Observation, mean_per_day, total_days }
import ./regression { Regression }
import ./rounding { negligible }
import ./weather { Balance, Load, Scale }

// The largest model has five parameters, or six with activity, and these leave enough over to
// measure the scatter by.
const min_bills = 9
const min_bills_with_activity = 10

// A slope that rests on less than this could be one odd bill, or one hot weekend.
const min_active_bills = 3
const min_active_days = 10

// No meter is trusted beyond 0.1%. Otherwise rounding errors would choose among exact fits, and
// would count as savings against an uncertainty of zero.
const min_scatter = 0.001

pub data Term { balance: Balance, per_degree_day: F64 }

// `per_level` is the activity load. It's none if activity was steady, which isn't the same as 0.
pub data Model { base_per_day: F64, terms: List<Term>, per_level: F64? }

// No load uses less as the weather gets harsher, and no day is both heated and cooled.
pub spec fn Model.is_physical(self) -> Bool {
  (every term in @terms { term.per_degree_day > 0.0 })
    and (@terms.size <= 1
      or @terms.size == 2 and is_heating_then_cooling(@terms[0].balance, @terms[1].balance))
}

spec fn is_heating_then_cooling(low: Balance, high: Balance) -> Bool {
  low.load is :heating and high.load is :cooling and low.temperature <= high.temperature
}

pub fn Model.predict(self, seen: Observation) -> F64 {
  @base_per_day * F64(seen.days())
    + @terms.sum(term => term.per_degree_day * seen.degree_days(term.balance))
    + (@per_level.map(load => load * seen.level_days()) else 0.0)
}

pub fn Model.predict_total(self, bills: [Observation]) -> F64 { bills.sum(seen => @predict(seen)) }

// This counts the base load and any activity load, even at 0.
pub fn Model.loads(self) -> Int {
  @terms.size + if @per_level is none { 1 } else { 2 }
}

// A balance point is learned from the bills, so it counts as well as its slope.
pub fn Model.parameters(self) -> Int { @loads() + @terms.size }

// The variance of a bill's total grows with its days. So each amount is scaled in this way before
// it's fitted, which gives every day the same weight.
pub fn weighted(bills: [Observation], amount: fn(Observation) -> F64) -> List<F64> {
  bills.map(seen => amount(seen) / F64(seen.days()).sqrt())
}

pub fn sum_of_squares(values: [F64]) -> F64 { values.sum(value => value * value) }

// `variance` is that of one day's use about the model.
pub data Fit { model: Model, variance: F64 }

// A balance point that's worth trying, and the weighted degree-days that it gives each bill.
data Candidate { balance: Balance, column: List<F64> }

// Those that put the load on for the fewest days come first.
fn candidates(bills: [Observation], load: Load, scale: Scale) -> List<Candidate> {
  claim every found in result { found.balance.load == load }

  // One further out than these would be past on every day or on none, and would fit no better.
  (coldest, warmest) = observation.extremes(bills)
  var found = List<Candidate>()
  for steps in coldest.floor_div(scale.step)..=warmest.ceil_div(scale.step) {
    balance = Balance { load, temperature: steps * scale.step }
    active = bills.map(seen => seen.active_days(balance))
    if active.count(n => n > 0) >= min_active_bills and active.sum() >= min_active_days {
      found.push(Candidate { balance, column: weighted(bills, seen => seen.degree_days(balance)) })
    }
  }

  if load is :cooling { found.reverse() }
  found
}

// `column` is the bills' weighted level-days. If the levels barely vary, it's so like the base
// load's that fitting both would magnify rounding errors. So `centered` counts from the mean level
// instead.
data Activity { mean: F64, column: List<F64>, centered: List<F64> }

// What all the fits of one search have in common.
data Search {
  usage: List<F64>,
  days: List<F64>,
  min_base: F64,
  min_variance: F64,
  activity: Activity? = none,
}

spec fn Search.agrees_on_activity(self, fit: Fit) -> Bool {
  (fit.model.per_level is none) == (@activity is none)
}

// Returns none unless each load uses more energy as the weather gets harsher.
fn Search.fit(self, loads: [Candidate]) -> Fit? {
  proved require loads.size <= 1
    or loads.size == 2 and is_heating_then_cooling(loads[0].balance, loads[1].balance)
  claim if result is some(fit) { fit.model.is_physical() and @agrees_on_activity(fit) }

  best = try (@solve(loads, has_base: true, has_activity: true) else @fit_at_zero(loads))
  if best.model.terms.any(term => term.per_degree_day <= 0.0) { return none }
  best
}

// A meter that only heats has no base load, and noise often takes its estimate below zero. The same
// goes for an activity load. The best fit that's allowed then holds one of them, or both, at zero.
fn Search.fit_at_zero(self, loads: [Candidate]) -> Fit? {
  neither = @solve(loads, has_base: false, has_activity: false)
  if @activity is none { return neither }

  only_base = @solve(loads, has_base: true, has_activity: false)
  only_activity = @solve(loads, has_base: false, has_activity: true)
  @choose([neither, only_base, only_activity].filter_map(fit => fit))
}

// Fits these loads, with the base load and any activity load each either free or held at zero.
// Returns none if one that's free comes out negative or negligible.
fn Search.solve(self, loads: [Candidate], has_base: Bool, has_activity: Bool) -> Fit? {
  var columns = loads.map(load => load.column)
  if has_base { columns.insert(0, @days) }
  if has_activity and @activity is some(levels) {
    columns.push(if has_base { levels.centered } else { levels.column })
  }

  if columns.is_empty() { return none }

  multiples = try Regression.fit(columns, @usage)
  var base_per_day = if has_base { F64(multiples[0]) } else { 0.0 }
  var per_level = @activity.map(_ => 0.0)
  if has_activity and @activity is some(levels) {
    load = multiples[columns.size - 1]
    if load * levels.mean < @min_base { return none }
    if has_base { base_per_day -= load * levels.mean }
    per_level = load
  }

  if has_base and base_per_day < @min_base { return none }

  first_slope = if has_base { 1 } else { 0 }
  model = Model {
    base_per_day,
    terms: List.filled_by(loads.size, at => Term {
      balance: loads[at].balance,
      per_degree_day: multiples[first_slope + at],
    }),
    per_level,
  }

  residuals = regression.residuals(columns, multiples, @usage)
  variance = sum_of_squares(residuals) / F64(@usage.size - model.parameters())
  Fit { model, variance }
}

// Lower is better. This is the Bayesian information criterion, with the unbiased variance and
// without its logarithm, so a load has to explain enough to pay for its two parameters.
fn Search.score(self, fit: Fit) -> F64 {
  count = F64(@usage.size)
  penalty = count.pow(F64(fit.model.parameters()) / count)

  // The floor is added, so that of two nearly exact fits of one size the closer still wins.
  (fit.variance + @min_variance) * penalty
}

// Returns the first of the fits that tie for the best score. If every day is past a balance point,
// all those beyond it fit equally well, and the first is the one nearest to the bills' own weather.
fn Search.choose(self, fits: [Fit]) -> Fit? {
  claim if result is some(chosen) {
    any fit in fits { identical(fit, chosen) }
  }

  lowest = try fits.min_by(fit => @score(fit))
  limit = @score(lowest) * (1.0 + negligible)
  fits.first_where(fit => @score(fit) <= limit)
}

pub fn has_enough_bills(bills: [Observation]) -> Bool {
  bills.size >= min_bills_with_activity
    or bills.size >= min_bills and observation.spread(bills).is_steady()
}

fn varied_activity(bills: [Observation]) -> Activity? {
  if observation.spread(bills).is_steady() { return none }

  mean = bills.sum(seen => seen.level_days()) / F64(total_days(bills))
  Activity {
    mean,
    column: weighted(bills, seen => seen.level_days()),
    centered: weighted(bills, seen => seen.level_days() - mean * F64(seen.days())),
  }
}

// Tries a flat model, heating alone, cooling alone and both, at every balance point.
pub fn best_fit(bills: [Observation], scale: Scale) -> Fit {
  require has_enough_bills(bills)
  claim result.model.is_physical()
  claim (result.model.per_level is none) == observation.spread(bills).is_steady()

  days_per_bill = F64(total_days(bills)) / F64(bills.size)
  search = Search {
    usage: weighted(bills, seen => seen.bill.usage),
    days: weighted(bills, seen => F64(seen.days())),
    min_base: negligible * mean_per_day(bills),
    min_variance: (min_scatter * mean_per_day(bills)).powi(2) * days_per_bill,
    activity: varied_activity(bills),
  }

  heating = candidates(bills, :heating, scale)
  cooling = candidates(bills, :cooling, scale)
  var fits = [search.fit([])] + (heating + cooling).map(load => search.fit([load]))
  for heat in heating {
    invariant every tried in fits {
      if tried is some(fit) { fit.model.is_physical() and search.agrees_on_activity(fit) }
    }

    for cool in cooling {
      if heat.balance.temperature <= cool.balance.temperature {
        fits.push(search.fit([copy heat, cool]))
      }
    }
  }

  best = search.choose(fits.filter_map(fit => fit)) else panic("the flat model always fits")
  Fit { ..best, variance: max(best.variance, search.min_variance) }
}
