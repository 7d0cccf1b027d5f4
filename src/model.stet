// The search for the model that best explains a set of bills. A day's use is a base load, plus so
// much for each degree below the heating balance point, and so much for each above the cooling one.
// If activity varied, there's also so much for each unit of its level.
import ./columns { Driver, usage_column }
import ./observation { Observation, mean_per_day, total_days }
import ./regression
import ./rounding { negligible }
import ./weather { Balance, Load, Scale }

// The largest model has five parameters, or six with activity, and these leave enough over to
// measure the scatter by.
const min_bills = 9
const min_bills_with_activity = 10

// A slope that rests on less than this could be one odd bill, or one hot weekend.
const min_active_bills = 3
const min_active_days = 10

// No meter is trusted beyond 0.1%. Otherwise rounding errors would choose among exact fits, and
// would count as savings against an uncertainty of zero.
const min_scatter = 0.001

pub data Term { balance: Balance, per_degree_day: F64 }

// `per_level` is the activity load. It's none if activity was steady, which isn't the same as 0.
pub data Model { base_per_day: F64, terms: List<Term>, per_level: F64? }

// No load uses less as the weather gets harsher, and no day is both heated and cooled.
pub spec fn Model.is_physical(self) -> Bool {
  (every term in @terms { term.per_degree_day > 0.0 })
    and can_coexist(@terms.map(term => term.balance))
}

spec fn can_coexist(balances: [Balance]) -> Bool {
  balances.size <= 1 or balances.size == 2 and is_heating_then_cooling(balances[0], balances[1])
}

spec fn is_heating_then_cooling(low: Balance, high: Balance) -> Bool {
  low.load is :heating and high.load is :cooling and low.temperature <= high.temperature
}

pub fn Model.predict(self, seen: Observation) -> F64 {
  @base_per_day * F64(seen.days())
    + @terms.sum(term => term.per_degree_day * seen.degree_days(term.balance))
    + (@per_level.map(load => load * seen.level_days()) else 0.0)
}

pub fn Model.predict_total(self, bills: [Observation]) -> F64 { bills.sum(seen => @predict(seen)) }

// The drivers that the model would have with these balance points in place of its own. They include
// the base load's and any activity load's, even if those are 0.
pub fn Model.drivers_at(self, balances: [Balance]) -> List<Driver> {
  var drivers = [Driver.days] + balances.map(balance => Driver.degree_days(balance))
  if @per_level is not none { drivers.push(:level_days(0.0)) }
  drivers
}

pub fn Model.drivers(self) -> List<Driver> { @drivers_at(@terms.map(term => term.balance)) }

// This counts the base load and any activity load, even at 0.
pub fn Model.loads(self) -> Int {
  @terms.size + if @per_level is none { 1 } else { 2 }
}

// A balance point is learned from the bills, so it counts as well as its slope.
pub fn Model.parameters(self) -> Int { @loads() + @terms.size }

fn Model.add_load(edit self, driver: Driver, multiple: F64) {
  match driver {
    :days => @base_per_day += multiple
    :degree_days(balance) => @terms.push(Term { balance, per_degree_day: multiple })
    :level_days(origin) => {
      @per_level = multiple
      @base_per_day -= multiple * origin  // The base load is the use at a level of 0.
    }
  }
}

pub fn sum_of_squares(values: [F64]) -> F64 { values.sum(value => value * value) }

// `variance` is that of one day's use about the model.
pub data Fit { model: Model, variance: F64 }

// The balance points that are worth trying. Those that put the load on for the fewest days come
// first.
fn candidates(bills: [Observation], load: Load, scale: Scale) -> List<Balance> {
  claim every found in result { found.load == load }

  // One further out than these would be past on every day or on none, and would fit no better.
  (coldest, warmest) = observation.extremes(bills)
  var found = List<Balance>()
  for steps in coldest.floor_div(scale.step)..=warmest.ceil_div(scale.step) {
    balance = Balance { load, temperature: steps * scale.step }
    active = bills.map(seen => seen.active_days(balance))
    if active.count(n => n > 0) >= min_active_bills and active.sum() >= min_active_days {
      found.push(balance)
    }
  }

  if load is :cooling { found.reverse() }
  found
}

// The search fits each column many times, so its values are worked out once, and shared.
data Column { driver: Driver, values: Frozen<List<F64>> }

fn Column.new(bills: [Observation], driver: Driver) -> Column {
  Column { driver, values: Frozen.of(driver.column(bills)) }
}

// If the levels barely vary, their column is so like the base load's that fitting both would
// magnify rounding errors. So `from_mean` is the one to fit beside a base load.
type Activity { mean: F64, from_zero: Column, from_mean: Column }
  claim @from_zero.driver is :level_days(_) and @from_mean.driver is :level_days(_)

// What all the fits of one search have in common. A daily use under `min_load` is negligible.
type Search {
  usage: List<F64>,
  base: Column,
  min_load: F64,
  min_variance: F64,
  activity: Activity? = none,
}
  claim @base.driver is :days

spec fn Search.agrees_on_activity(self, model: Model) -> Bool {
  (model.per_level is none) == (@activity is none)
}

spec fn balances_of(free: [Column]) -> [Balance] {
  free.filter_map(column => if column.driver is :degree_days(balance) {
    some(balance)
  } else {
    none
  })
}

spec fn Search.is_model_of(self, model: Model, free: [Column]) -> Bool {
  model.terms.map(term => term.balance) == balances_of(free) and @agrees_on_activity(model)
}

// `loads` are those for heating and cooling. Returns none unless each uses more energy as the
// weather gets harsher.
fn Search.fit(self, loads: [Column]) -> Fit? {
  proved require can_coexist(balances_of(loads))
  claim if result is some(fit) { fit.model.is_physical() and @agrees_on_activity(fit.model) }

  var free = [copy @base] + loads
  if @activity is some(levels) { free.push(levels.from_mean) }
  best = try (@solve(free) else @fit_at_zero(loads))
  if not best.model.terms.all(term => term.per_degree_day > 0.0) { return none }
  best
}

// A meter that only heats has no base load, and noise often takes its estimate below zero. The same
// goes for an activity load. The best fit that's allowed then holds one of them, or both, at zero.
fn Search.fit_at_zero(self, loads: [Column]) -> Fit? {
  claim if result is some(fit) { @is_model_of(fit.model, loads) }

  neither = @solve(loads)
  levels = @activity else return neither

  only_base = @solve([copy @base] + loads)
  only_activity = @solve(loads + [copy levels.from_zero])
  @choose([neither, only_base, only_activity].filter_map(fit => fit))
}

// Fits a load to each of these columns, and holds the others at zero. Returns none if a base load
// or an activity load that it fits comes out negative or negligible.
fn Search.solve(self, free: [Column]) -> Fit? {
  claim if result is some(fit) { @is_model_of(fit.model, free) }

  if free.is_empty() { return none }

  solution = try regression.solve(free.map(column => copy column.values[..]), @usage)
  var model = Model { base_per_day: 0.0, terms: [], per_level: @activity.map(_ => 0.0) }
  for at, column in free {
    invariant @is_model_of(model, free[..at])

    multiple = solution.multiples[at]
    if column.driver is :level_days(_) and not @is_activity_load(multiple) { return none }
    model.add_load(column.driver, multiple)
  }

  if free.any(column => column.driver is :days) and model.base_per_day < @min_load { return none }
  variance = sum_of_squares(solution.residuals) / F64(@usage.size - model.parameters())
  Fit { model, variance }
}

fn Search.is_activity_load(self, per_level: F64) -> Bool {
  @activity is some(levels) and per_level * levels.mean >= @min_load
}

// Lower is better. This is the Bayesian information criterion, with the unbiased variance and
// without its logarithm, so a load has to explain enough to pay for its two parameters.
fn Search.score(self, fit: Fit) -> F64 {
  count = F64(@usage.size)
  penalty = count.pow(F64(fit.model.parameters()) / count)

  // The floor is added, so that of two nearly exact fits of one size the closer still wins.
  (fit.variance + @min_variance) * penalty
}

// Returns the first of the fits that tie for the best score. If every day is past a balance point,
// all those beyond it fit equally well, and the first is the one nearest to the bills' own weather.
fn Search.choose(self, fits: [Fit]) -> Fit? {
  claim if result is some(chosen) {
    any fit in fits { identical(fit, chosen) }
  }

  lowest = try fits.min_by(fit => @score(fit))
  limit = @score(lowest) * (1.0 + negligible)
  fits.first_where(fit => @score(fit) <= limit)
}

pub fn has_enough_bills(bills: [Observation]) -> Bool {
  bills.size >= min_bills_with_activity
    or bills.size >= min_bills and observation.spread(bills).is_steady()
}

fn varied_activity(bills: [Observation]) -> Activity? {
  if observation.spread(bills).is_steady() { return none }

  mean = bills.sum(seen => seen.level_days()) / F64(total_days(bills))
  Activity {
    mean,
    from_zero: Column(bills, :level_days(0.0)),
    from_mean: Column(bills, :level_days(mean)),
  }
}

// Tries a flat model, heating alone, cooling alone and both, at every balance point.
pub fn best_fit(bills: [Observation], scale: Scale) -> Fit {
  require has_enough_bills(bills)
  claim result.model.is_physical()
  claim (result.model.per_level is none) == observation.spread(bills).is_steady()

  days_per_bill = F64(total_days(bills)) / F64(bills.size)
  search = Search {
    usage: usage_column(bills),
    base: Column(bills, :days),
    min_load: negligible * mean_per_day(bills),
    min_variance: (min_scatter * mean_per_day(bills)).powi(2) * days_per_bill,
    activity: varied_activity(bills),
  }

  heating = candidates(bills, :heating, scale)
  cooling = candidates(bills, :cooling, scale)
  heating_columns = heating.map(balance => Column(bills, :degree_days(balance)))
  cooling_columns = cooling.map(balance => Column(bills, :degree_days(balance)))
  var fits = [search.fit([])] + (heating_columns + cooling_columns).map(load => search.fit([load]))
  for low, heat in heating_columns {
    invariant every tried in fits {
      if tried is some(fit) {
        fit.model.is_physical() and search.agrees_on_activity(fit.model)
      }
    }

    for high, cool in cooling_columns {
      if heating[low].temperature <= cooling[high].temperature {
        fits.push(search.fit([copy heat, cool]))
      }
    }
  }

  best = search.choose(fits.filter_map(fit => fit)) else panic("the flat model always fits")
  Fit { ..best, variance: max(best.variance, search.min_variance) }
}
