// Pairs each bill with the temperatures and the levels of its own days.
import ./activity { Calendar, Level, Spread }
import ./bills { Joined, MissingDay }
import ./weather { Balance, Temperature, Weather }

// A bill, with a temperature for each of its days, and a level for each if its site has any.
pub type Observation {
  pub readonly bill: Joined,
  pub readonly temperatures: List<Temperature>,
  pub readonly levels: List<Level> = [],
}
  claim @temperatures.size == @bill.span.days()
  // Every figure is worked out from observations, so none can rest on a bill that has a gap.
  claim @bill.is_whole()

pub fn with_weather(bills: [Joined], weather: Weather) -> List<Observation> {
  proved require every bill in bills { bill.is_whole() }
  claim if succeeds {
    result.size == bills.size and every at in 0..bills.size {
      identical(result[at].bill, bills[at])
        and weather.matches(bills[at].span, result[at].temperatures)
    }
  }

  claim if fails MissingDay(missing) {
    (any bill in bills { missing.is_in(bill) }) and not weather.by_day.has(missing.day)
  }

  var observations = List<Observation>()
  for bill in bills {
    observations.push(Observation { bill, temperatures: weather.temperatures_for(bill) })
  }

  observations
}

pub fn with_levels(bills: [Observation], calendar: Calendar) -> List<Observation> {
  claim if succeeds {
    result.size == bills.size and every at in 0..bills.size {
      identical(result[at].bill, bills[at].bill)
        and result[at].temperatures == bills[at].temperatures
        and activity.matches(calendar.spells, bills[at].bill.span, result[at].levels)
    }
  }

  claim if fails MissingDay(missing) {
    (any seen in bills { missing.is_in(seen.bill) })
      and activity.is_gap(calendar.spells, missing.day)
  }

  var observations = List<Observation>()
  for seen in bills {
    observations.push(Observation { ..seen, levels: calendar.levels_for(seen.bill) })
  }

  observations
}

pub fn Observation.days(self) -> Int {
  claim result == @temperatures.size

  @bill.span.days()
}

// This is to an activity load what degree-days are to heating.
pub fn Observation.level_days(self) -> F64 { @levels.sum(level => F64(level)) }

// The mean over the bill's days. At a site with no levels it's always 0, so activity is steady.
pub fn Observation.level(self) -> F64 {
  claim if @levels.is_empty() { result == 0.0 }

  @level_days() / F64(@days())
}

// Each day counts by itself, so a cold week isn't canceled by a warm one in the same bill.
pub fn Observation.degree_days(self, balance: Balance) -> F64 {
  spec point = balance.temperature
  spec hundredths = match balance.load {
    :heating => @temperatures.sum(outdoors => if outdoors < point { point - outdoors } else { 0 })
    :cooling => @temperatures.sum(outdoors => if outdoors > point { outdoors - point } else { 0 })
  }

  claim identical(result, F64(hundredths) / 100.0)

  F64(@temperatures.sum(outdoors => balance.excess(outdoors))) / 100.0
}

// The number of days that needed this heating or cooling.
pub fn Observation.active_days(self, balance: Balance) -> Int {
  claim result == match balance.load {
    :heating => @temperatures.count(outdoors => outdoors < balance.temperature)
    :cooling => @temperatures.count(outdoors => outdoors > balance.temperature)
  }

  @temperatures.count(outdoors => balance.excess(outdoors) > 0)
}

pub fn total_days(bills: [Observation]) -> Int { bills.sum(seen => seen.days()) }

pub fn total_usage(bills: [Observation]) -> F64 { bills.sum(seen => seen.bill.usage) }

pub fn mean_per_day(bills: [Observation]) -> F64 { total_usage(bills) / F64(total_days(bills)) }

// The temperatures of the coldest and the warmest of these bills' days.
pub fn extremes(bills: [Observation]) -> (Temperature, Temperature) {
  require not bills.is_empty()

  temperatures = bills.flat_map(seen => copy seen.temperatures)
  (
    temperatures.min() else panic("a bill has days"),
    temperatures.max() else panic("a bill has days"),
  )
}

pub fn spread(bills: [Observation]) -> Spread {
  require not bills.is_empty()
  claim if every seen in bills { seen.levels.is_empty() } {
    result.lowest == 0.0 and result.highest == 0.0 and result.is_steady()
  }

  levels = bills.map(seen => seen.level())
  Spread {
    lowest: levels.min() else panic("there are bills"),
    highest: levels.max() else panic("there are bills"),
  }
}
