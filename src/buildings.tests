// Made-up bills, weather and buildings for the tests. It's written from the physics, and uses none
// of the program's arithmetic.
import math { tau }
import random
import time { DayNumber }
import ./activity { Calendar, Spell }
import ./bills { Bill, Joined, Period }
import ./observation { Observation, with_levels, with_weather }
import ./weather { Weather }

pub fn bill(first: DayNumber, last: DayNumber, usage: F64 = 1.0) -> Bill {
  Bill { period: Period { first, last }, usage, line: 0 }
}

pub fn estimated(first: DayNumber, last: DayNumber) -> Bill {
  Bill { ..bill(first, last), is_estimated: true }
}

// These follow one another, from day `from` on.
pub fn thirty_day_bills(from: Int, usages: [F64]) -> List<Bill> {
  List.filled_by(usages.size, at => bill(from + 30 * at, from + 30 * at + 29, usages[at]))
}

pub fn spell(first: DayNumber, last: DayNumber, level: F64 = 1.0) -> Spell {
  Spell { period: Period { first, last }, level, line: 0 }
}

// The year's mean temperature, and how far the seasons take it each way.
pub table Place | mean: F64 | swing: F64 {
  temperate     | 13.0      | 11.0
  subarctic     | 1.0       | 11.0
  tropical      | 28.0      | 3.0
}

// Day 0 is a January 1. The winters from day `mild_from` on are up to 4 °C warmer.
pub fn climate(seed: u64, mild_from: Int = 9999, place: Place = :temperate) -> Weather {
  var rng = random.new(seed), spell = 0.0, weather = Weather {}
  for day in 0..1200 {
    winter = (tau * F64(day - 15) / 365.25).cos()
    spell = 0.7 * spell + 8.0 * (rng.float() - 0.5)
    warming = if day >= mild_from { 4.0 * max(winter, 0.0) } else { 0.0 }
    degrees = place.mean - place.swing * winter + spell + warming
    weather.by_day[day] = (degrees * 100.0).to_int(-9000, 6000) else panic("that's a temperature")
  }

  weather
}

// A new level every 25 days, from 20 to 100 of this unit.
pub fn orders(seed: u64, unit: F64 = 1.0) -> List<Spell> {
  var rng = random.new(seed +% 99), spells = List<Spell>()
  for first in 0..1200 by 25 {
    level = F64(20 + rng.below(81)) * unit
    spells.push(spell(first, first + 24, level))
  }

  spells
}

// A level of 200, which changes by `step` once in so many days.
pub fn staff(step: Int, days: Int) -> List<Spell> {
  List.filled_by(
    1200.ceil_div(days),
    at => spell(at * days, at * days + days - 1, F64(200 + step * at)),
  )
}

// `noise` is the largest share by which a bill may be off, and `growth` is a share per year.
pub data Building {
  base: F64 = 100.0,
  heating: F64 = 0.0,
  heats_below: F64 = 15.5,
  cooling: F64 = 0.0,
  cools_above: F64 = 19.0,
  noise: F64 = 0.0,
  growth: F64 = 0.0,
  per_level: F64 = 0.0,
  activity: List<Spell> = [],
}

// Bills of 28 to 33 days that follow one another, with `share` of the building's usual use.
pub fn Building.bills(
  self,
  weather: Weather,
  from: Int,
  count: Int,
  share: F64 = 1.0,
  seed: u64 = 1,
) -> List<Bill> {
  var rng = random.new(seed), bills = List<Bill>(), first = from
  for number in 0..count {
    last = first + 27 + (number * 5) % 6
    var usage = 0.0
    for day in first..=last {
      outdoors = F64(weather.by_day.get(day) else panic("the climate is long enough")) / 100.0
      var today = @base
      if outdoors < @heats_below { today += @heating * (@heats_below - outdoors) }
      if outdoors > @cools_above { today += @cooling * (outdoors - @cools_above) }
      for spell in @activity {
        if spell.period.first <= day <= spell.period.last { today += @per_level * spell.level }
      }

      usage += today * (1.0 + @growth * F64(day) / 365.0)
    }

    usage *= share * (1.0 + @noise * (rng.float() - rng.float()))
    bills.push(Bill { period: Period { first, last }, usage, line: number + 2 })
    first = last + 1
  }

  bills
}

// None of these bills is joined to another.
pub fn observe_each(weather: Weather, bills: [Bill], activity: [Spell] = []) -> List<Observation> {
  with_levels(with_weather(bills.map(row => Joined([row])), weather), Calendar(activity))
}

// Twelve bills cover days 0 to 365.
pub fn Building.observed(
  self,
  count: Int = 12,
  seed: u64 = 1,
  place: Place = :temperate,
  unit: F64 = 1.0,
) -> List<Observation> {
  weather = climate(seed, place: place)
  observe_each(weather, @bills(weather, 0, count, unit, seed), @activity)
}

pub fn is_near(a: F64, b: F64, tolerance: F64 = 1e-6) -> Bool { (a - b).abs() <= tolerance }
