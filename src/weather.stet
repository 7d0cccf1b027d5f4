// A site's daily temperatures, and the pairing of each bill with its own days.
import time { DayNumber }
import ./activity { Level }
import ./bills { Bill, Joined }

// Hundredths of a degree, so that sums of degree-days are exact. The range covers both scales.
pub type Temperature = Int where -13_000 <= it <= 14_000

// Each day's mean outdoor temperature.
pub data Weather { by_day: Map<Int, Temperature> = Map() }

// `bill` is the row that covers the day.
pub data MissingDay { bill: Bill, day: DayNumber }

// A bill, with a temperature for each of its days, and a level for each if its site has any.
pub type Observation {
  pub readonly bill: Joined,
  pub readonly temperatures: List<Temperature>,
  pub readonly levels: List<Level> = [],
}
  claim @temperatures.size == @bill.span.days()
  // Every figure is worked out from observations, so none can rest on a bill that has a gap.
  claim @bill.is_whole()

pub fn Observation.days(self) -> Int { @bill.span.days() }

pub fn total_days(bills: [Observation]) -> Int { bills.sum(seen => seen.days()) }

pub fn Observation.with_levels(self, take levels: List<Level>) -> Observation {
  Observation { ..self, levels }
}

// This is to an activity load what degree-days are to heating.
pub fn Observation.level_days(self) -> F64 { @levels.sum(level => F64(level)) }

// The mean over the bill's days. At a site with no levels it's always 0, so activity is steady.
pub fn Observation.level(self) -> F64 {
  claim if @levels.is_empty() { result == 0.0 }

  @level_days() / F64(@days())
}

// Says that the temperatures are those of the bill's own days, all of them and no others.
pub spec fn Weather.matches(self, seen: Observation) -> Bool {
  every at in 0..seen.days() {
    @by_day.get(seen.bill.span.first + at) == seen.temperatures[at]
  }
}

// A missing day is never skipped or guessed.
pub fn Weather.observe(self, bill: Joined) -> Observation {
  proved require bill.is_whole()
  claim if succeeds { identical(result.bill, bill) and @matches(result) }
  claim if fails MissingDay { bill: row, day } {
    bill.rows.has(row) and row.period.covers(day) and not @by_day.has(day)
  }

  var temperatures = List<Temperature>()
  for day in bill.span.first..bill.span.last + 1 {
    temperatures.push(@by_day.get(day) else fail MissingDay { bill: bill.row_on(day), day })
  }

  Observation { bill, temperatures }
}

pub fn Weather.observe_all(self, bills: [Joined]) -> List<Observation> {
  proved require every bill in bills { bill.is_whole() }
  claim if succeeds {
    result.size == bills.size and every at in 0..bills.size {
      identical(result[at].bill, bills[at]) and @matches(result[at])
    }
  }

  claim if fails MissingDay { bill: row, day } {
    (any bill in bills { bill.rows.has(row) }) and row.period.covers(day) and not @by_day.has(day)
  }

  var observations = List<Observation>()
  for bill in bills { observations.push(@observe(bill)) }
  observations
}

// The temperatures of the coldest and the warmest of these bills' days.
pub fn extremes(bills: [Observation]) -> (Temperature, Temperature) {
  require not bills.is_empty()

  temperatures = bills.flat_map(seen => copy seen.temperatures)
  (
    temperatures.min() else panic("a bill has days"),
    temperatures.max() else panic("a bill has days"),
  )
}

pub type Load = heating | cooling

// Heating that begins below a temperature, or cooling that begins above one.
pub data Balance { load: Load, temperature: Temperature }

// How far a day is past the balance point, in hundredths of a degree.
fn Balance.excess(self, outdoors: Temperature) -> Int {
  match @load {
    :heating => max(@temperature - outdoors, 0)
    :cooling => max(outdoors - @temperature, 0)
  }
}

// Each day counts by itself, so a cold week isn't canceled by a warm one in the same bill.
pub fn Observation.degree_days(self, balance: Balance) -> F64 {
  spec point = balance.temperature
  spec hundredths = match balance.load {
    :heating => @temperatures.sum(outdoors => if outdoors < point { point - outdoors } else { 0 })
    :cooling => @temperatures.sum(outdoors => if outdoors > point { outdoors - point } else { 0 })
  }

  claim identical(result, F64(hundredths) / 100.0)

  F64(@temperatures.sum(outdoors => balance.excess(outdoors))) / 100.0
}

// The number of days that needed this heating or cooling.
pub fn Observation.active_days(self, balance: Balance) -> Int {
  claim result == match balance.load {
    :heating => @temperatures.count(outdoors => outdoors < balance.temperature)
    :cooling => @temperatures.count(outdoors => outdoors > balance.temperature)
  }

  @temperatures.count(outdoors => balance.excess(outdoors) > 0)
}

// A day's mean can be from `coldest` to `hottest` whole degrees, which is about the Earth's record.
// The balance points that are tried are multiples of `step` hundredths.
pub table Scale | symbol: Str | coldest: Int | hottest: Int | step: Int {
  celsius       | "°C"        | -90          | 60           | 50
  fahrenheit    | "°F"        | -130         | 140          | 100
}

// Rounds to the nearest hundredth. Returns none for an impossible reading, such as a
// station's -999.
pub fn Scale.temperature(self, degrees: F64) -> Temperature? {
  if not (F64(@coldest) <= degrees <= F64(@hottest)) { return none }
  (degrees * 100.0).round().to_int(-13_000, 14_000)
}
