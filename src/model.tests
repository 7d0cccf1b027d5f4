import ./buildings { Building, Place, climate, is_near, observe_each, orders }

fn learned(building: Building, seed: u64 = 1) -> Model {
  best_fit(building.observed(seed: seed), :celsius).model
}

fn balances(model: Model) -> List<(Load, Int)> {
  model.terms.map(term => (term.balance.load, Int(term.balance.temperature)))
}

test "exact bills give back the building's own balance points and slopes" {
  model = learned(Building { heating: 12.0, cooling: 7.0 })
  expect balances(model) == [(:heating, 1550), (:cooling, 1900)]
  expect is_near(model.base_per_day, 100.0)
  expect is_near(model.terms[0].per_degree_day, 12.0)
    and is_near(model.terms[1].per_degree_day, 7.0)
}

test "a load that the building doesn't have is left out" {
  expect balances(learned(Building {})) == []
  expect balances(learned(Building { heating: 12.0, heats_below: 11.0 })) == [(:heating, 1100)]
  expect balances(learned(Building { cooling: 7.0, cools_above: 17.5 })) == [(:cooling, 1750)]
}

test "a meter that only heats keeps its balance point" {
  model = learned(Building { base: 0.0, heating: 12.0 })
  expect balances(model) == [(:heating, 1550)] and is_near(model.base_per_day, 0.0)
}

test "no model has a negative load, or cools at a lower temperature than it heats" (seed: u64) {
  building = each(
    Building { base: 0.0, heating: 12.0, noise: 0.2 },
    Building { heating: -3.0, cooling: -3.0, noise: 0.2 },
    Building { heating: 5.0, heats_below: 20.0, cooling: 5.0, cools_above: 10.0, noise: 0.05 },
  )
  model = learned(building, seed)
  expect model.base_per_day >= 0.0 and model.terms.all(term => term.per_degree_day > 0.0)
  expect model.terms.map(term => term.balance.temperature).is_sorted()
}

test "with a base load, the model's total for its own bills is their total" (seed: u64) {
  bills = Building { heating: 12.0, noise: 0.1 }.observed(seed: seed)
  model = best_fit(bills, :celsius).model
  if model.base_per_day > 0.0 {
    expect is_near(bills.sum(seen => model.predict(seen)), bills.sum(seen => seen.bill.usage))
  }
}

test "a few hot days aren't enough to learn cooling from" {
  bills = Building { cooling: 50.0, cools_above: 27.5 }.observed()
  for term in best_fit(bills, :celsius).model.terms {
    expect bills.count(seen => seen.active_days(term.balance) > 0) >= 3
    expect bills.sum(seen => seen.active_days(term.balance)) >= 10
  }
}

test "an exact fit still has some variance" {
  expect is_near(best_fit(Building {}.observed(), :celsius).variance, 0.1 * 0.1 * 30.5)
}

test "the meter's unit doesn't change the model" {
  place = each(Place.all)
  building = each(
    Building { base: 300.0, heating: 12.0, heats_below: 22.0 },
    Building { base: 300.0, cooling: 12.0, cools_above: 16.0 },
  )
  noisy = Building { ..building, noise: each(0.0, 0.01) }
  usual = best_fit(noisy.observed(place: place), :celsius).model
  for unit in [10.0, 3.6, 0.0341, 1e-11, 1e9] {
    model = best_fit(noisy.observed(place: place, unit: unit), :celsius).model
    expect balances(model) == balances(usual)
    expect is_near(model.base_per_day / unit, usual.base_per_day)
    for at, term in model.terms {
      expect is_near(term.per_degree_day / unit, usual.terms[at].per_degree_day)
    }
  }
}

test "heating that never stops begins just above the warmest day" {
  bills = Building { heating: 12.0, heats_below: 22.0 }.observed(place: :subarctic)
  warmest = bills.flat_map(seen => copy seen.temperatures).max() else panic("there are days")
  expect balances(best_fit(bills, :celsius).model) == [(:heating, Int(warmest).ceil_div(50) * 50)]
}

test "cooling that never stops begins just below the coldest day" {
  bills = Building { cooling: 12.0, cools_above: 16.0 }.observed(place: :tropical)
  coldest = bills.flat_map(seen => copy seen.temperatures).min() else panic("there are days")
  expect balances(best_fit(bills, :celsius).model) == [(:cooling, coldest / 50 * 50)]
}

test "every half degree that the weather spans is tried, or every degree in Fahrenheit" {
  var weather = climate(1)
  for day in 0..366 {
    weather.by_day[day] = if day % 2 == 0 { -1010 } else { 4010 }
  }

  // Heating needs some days below it, and cooling some above.
  bills = observe_each(weather, Building {}.bills(weather, 0, 12))
  (scale, load, expected) = each(
    (Scale.celsius, Load.heating, List.filled_by(102, at => -1000 + 50 * at)),
    (Scale.celsius, Load.cooling, List.filled_by(102, at => -1050 + 50 * at)),
    (Scale.fahrenheit, Load.heating, List.filled_by(52, at => -1000 + 100 * at)),
    (Scale.fahrenheit, Load.cooling, List.filled_by(52, at => -1100 + 100 * at)),
  )
  tried = candidates(bills, load, scale).map(found => Int(found.temperature))
  expect tried.sorted() == expected
}

test "unusually low and high balance points are found" {
  low = each(500, 100)
  high = each(2800, 3100)
  store = Building { heating: 12.0, heats_below: F64(low) / 100.0 }
  hall = Building { cooling: 12.0, cools_above: F64(high) / 100.0 }
  expect balances(learned(store)) == [(:heating, low)]
  expect balances(best_fit(hall.observed(place: :tropical), :celsius).model) == [(:cooling, high)]
}

test "a building may heat right up to where it starts to cool" {
  building = Building { heating: 12.0, heats_below: 17.0, cooling: 7.0, cools_above: 17.0 }
  expect balances(learned(building)) == [(:heating, 1700), (:cooling, 1700)]
}

// The first bills each have this many hot days, and all other days are cold.
fn is_cooling_tried(hot_days: [Int]) -> Bool {
  var weather = climate(1)
  bills = Building {}.bills(weather, 0, 12)
  for day in 0..366 { weather.by_day[day] = 0 }
  for at, count in hot_days {
    for day in 0..count { weather.by_day[bills[at].period.first + day] = 3000 }
  }

  not candidates(observe_each(weather, bills), :cooling, :celsius).is_empty()
}

test "a load needs exactly 10 days, in 3 bills" {
  expect is_cooling_tried([1, 1, 8])
  expect not is_cooling_tried([1, 1, 7]) and not is_cooling_tried([20, 20])
}

test "a load has to pay the Bayesian criterion's price for two parameters" {
  search = Search {
    usage: List.filled(12, 0.0),
    base: Column([], :days),
    min_load: 0.0,
    min_variance: 0.0,
  }

  flat = Fit { model: learned(Building {}), variance: 1.0 }
  heated = Fit { model: learned(Building { heating: 12.0 }), variance: 1.0 }
  expect is_near(12.0 * (search.score(heated) / search.score(flat)).ln(), 2.0 * 12.0.ln())
}

test "exact bills give back the activity load, and one that isn't there is exactly 0" {
  (base, per_level) = (each(0.0, 100.0), each(0.0, 3.0))
  unit = each(1.0, 1e-9, 1e12)
  model = learned(Building {
    base,
    heating: 12.0,
    per_level: per_level / unit,
    activity: orders(1, unit),
  })

  expect balances(model) == [(:heating, 1550)] and model.parameters() == 4
  expect is_near(model.base_per_day, base, 1e-9 * base)
  expect model.per_level is some(load) and is_near(load * unit, per_level, 1e-9 * per_level)
}

test "levels that barely vary don't turn a rounding error into a load" {
  unit = each(1.0, 0.1, 3.0, 0.007, 0.37, 11.0, 1e-5, 1e6)
  var spells = orders(1)
  for edit spell in spells { spell.level = 1000.0 * unit }
  spells[0].level = each(998.8, 1001.2) * unit

  expect learned(Building { activity: spells }).per_level == 0.0
  expect learned(Building { base: 0.0, per_level: 1.0, activity: spells }).base_per_day == 0.0
}
