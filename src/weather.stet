// A site's daily temperatures, and the balance points at which heating and cooling begin.
import ./bills { Joined, MissingDay, Period }

// Hundredths of a degree, so that sums of degree-days are exact. The range covers both scales.
pub type Temperature = Int where -13_000 <= it <= 14_000

// Each day's mean outdoor temperature.
pub data Weather { by_day: Map<Int, Temperature> = Map() }

// Says that these are the temperatures of the period's days, all of them and no others.
pub spec fn Weather.matches(self, period: Period, temperatures: [Temperature]) -> Bool {
  temperatures.size == period.days()
    and every at in 0..temperatures.size { @by_day.get(period.first + at) == temperatures[at] }
}

// A missing day is never skipped or guessed.
pub fn Weather.temperatures_for(self, bill: Joined) -> List<Temperature> {
  proved require bill.is_whole()
  claim if succeeds { @matches(bill.span, result) }
  claim if fails MissingDay(missing) { missing.is_in(bill) and not @by_day.has(missing.day) }

  var temperatures = List<Temperature>()
  for day in bill.span.first..bill.span.last + 1 {
    temperatures.push(@by_day.get(day) else fail bill.missing(day))
  }

  temperatures
}

pub type Load = heating | cooling

// Heating that begins below a temperature, or cooling that begins above one.
pub data Balance { load: Load, temperature: Temperature }

// How far a day is past the balance point, in hundredths of a degree.
pub fn Balance.excess(self, outdoors: Temperature) -> Int {
  match @load {
    :heating => max(@temperature - outdoors, 0)
    :cooling => max(outdoors - @temperature, 0)
  }
}

// A day's mean can be from `coldest` to `hottest` whole degrees, which is about the Earth's record.
// The balance points that are tried are multiples of `step` hundredths.
pub table Scale | symbol: Str | coldest: Int | hottest: Int | step: Int {
  celsius       | "°C"        | -90          | 60           | 50
  fahrenheit    | "°F"        | -130         | 140          | 100
}

// Rounds to the nearest hundredth. Returns none for an impossible reading, such as a
// station's -999.
pub fn Scale.temperature(self, degrees: F64) -> Temperature? {
  if not (F64(@coldest) <= degrees <= F64(@hottest)) { return none }
  (degrees * 100.0).round().to_int(-13_000, 14_000)
}
