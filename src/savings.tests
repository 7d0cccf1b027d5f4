import ./buildings { Building, Place, bill, climate, is_near, observe_each, thirty_day_bills }
import ./weather { Temperature, Weather }

// A year's baseline, and then `count` bills from the next November on, in a mild winter.
fn after_work(
  building: Building,
  share: F64,
  count: Int = 12,
  confidence: Confidence = 95,
) -> Estimate {
  weather = climate(1, mild_from: 600)
  before = baseline.learn(observe_each(weather, building.bills(weather, 0, 12)), :celsius)
  estimate(
    before,
    observe_each(weather, building.bills(weather, 670, count, share, seed: 2)),
    confidence,
  )
}

test Estimate.verdict {
  Estimate { expected: 100.0, actual: 89.0, margin: 10.0 }  => :established
  Estimate { expected: 100.0, actual: 90.0, margin: 10.0 }  => :within_uncertainty
  Estimate { expected: 100.0, actual: 110.0, margin: 10.0 } => :within_uncertainty
  Estimate { expected: 100.0, actual: 111.0, margin: 10.0 } => :use_rose
  Estimate { expected: 100.0, actual: 100.0, margin: 0.0 }  => :within_uncertainty
}

test "a mild winter lowers the bills, and saves nothing" {
  building = Building { base: 20.0, heating: 30.0, noise: each(0.0, 0.05) }
  last_year = building.bills(climate(1), 0, 12).sum(bill => bill.usage)
  found = after_work(building, 1.0)
  expect found.actual < 0.85 * last_year
  expect found.verdict() == :within_uncertainty
}

// Every day after the work is `warming` hundredths of a degree warmer, and nothing is saved.
fn after_warming(building: Building, place: Place, warming: Int, seed: u64) -> Estimate {
  var weather = climate(seed, place: place)
  for day in 400..1200 { weather.by_day.get_or_insert(day, 0) += warming }
  bills = observe_each(weather, building.bills(weather, 0, 26, seed: seed))
  estimate(baseline.learn(bills[..12], :celsius), bills[14..], 95)
}

test "weather that's milder than any in the baseline saves nothing" {
  seed: u64 = each(1, 2, 3)
  noise = each(0.0, 0.005)
  heated = Building { base: 300.0, heating: 20.0, heats_below: 26.0, noise }
  cooled = Building { base: 300.0, cooling: 20.0, cools_above: 12.0, noise }
  expect after_warming(heated, :subarctic, 600, seed).verdict() == :within_uncertainty
  expect after_warming(cooled, :tropical, -600, seed).verdict() == :within_uncertainty
}

test "a cold winter saves nothing at a cold store, which cools all year" {
  var weather = climate(u64(each(1..5)))
  for day in 740..1200 { weather.by_day.get_or_insert(day, 0) -= 400 }
  store = Building { base: 300.0, cooling: 20.0, cools_above: -20.0, noise: 0.01 }
  before = baseline.learn(observe_each(weather, store.bills(weather, 0, 24)), :celsius)
  winter = observe_each(weather, store.bills(weather, 1065, 3, seed: 2))
  expect estimate(before, winter, 95).verdict() == :within_uncertainty
}

type HalfDegrees = Int where -60 <= it <= 90
type Warming = Int where -500 <= it <= 500

test "a change in the weather alone has no effect, wherever a load begins" (
  place: Place,
  heats: Bool,
  begins: HalfDegrees,
  warming: Warming,
  seed: u64,
) {
  degrees = F64(begins) / 2.0
  building = if heats {
    Building { heating: 20.0, heats_below: degrees }
  } else {
    Building { cooling: 20.0, cools_above: degrees }
  }

  // The baseline has to show the load for long enough to learn it.
  bills = building.observed(seed: seed, place: place)
  balance = Balance { load: if heats { :heating } else { :cooling }, temperature: begins * 50 }
  active = bills.map(seen => seen.active_days(balance))
  if active.count(n => n > 0) < 3 or active.sum() < 10 { return }

  fitted = model.best_fit(bills, :celsius).model
  expect bills.all(seen => is_near(fitted.predict(seen) / seen.bill.usage, 1.0))
  expect after_warming(building, place, warming, seed).verdict() == :within_uncertainty
}

test "milder days widen the margin only if the load may go on falling" {
  weather = Weather { by_day: Map.of_pairs([(0, 1000), (1, 3500), (2, 3600)]) }
  later = observe_each(weather, [bill(0, 2)])

  bills = Building { heating: 12.0, heats_below: 22.0 }.observed(place: :subarctic)
  warmest = F64(bills.flat_map(seen => copy seen.temperatures).max() else panic("no days")) / 100.0
  expect is_near(
    milder_than_seen(baseline.learn(bills, :celsius), later, 2.0),
    12.0 * (35.0 - warmest + 36.0 - warmest),
  )

  stops = each(Building {}, Building { heating: 12.0 }, Building { heating: 12.0, cooling: 7.0 })
  expect milder_than_seen(baseline.learn(stops.observed(), :celsius), later, 2.0) == 0.0
}

// Two years' baseline, and then `count` bills from day `from` on, with `share` of the usual use.
fn after_two_years(building: Building, from: Int, count: Int, share: F64, seed: u64) -> Estimate? {
  weather = climate(seed)
  before =
    baseline.learn(observe_each(weather, building.bills(weather, 0, 24, seed: seed)), :celsius)
  if not before.quality.failed_checks().is_empty() { return none }
  estimate(before, observe_each(weather, building.bills(weather, from, count, share, seed)), 95)
}

test "a slow decline that began before the work isn't its saving" {
  declining = Building { heating: 12.0, noise: 0.01, growth: -0.015 }
  expect after_two_years(declining, 800, 12, 1.0, 1)?.verdict() == :within_uncertainty
  expect after_two_years(declining, 800, 12, 0.95, 1)?.verdict() == :established
}

type BasisPoints = Int where 0 <= it <= 400
type FirstDay = Int where 740 <= it <= 1000
type Count = Int where 1 <= it <= 6

test "a steady decline that two years of exact bills show is never a saving" (
  fall: BasisPoints,
  heats: Bool,
  cools: Bool,
  from: FirstDay,
  count: Count,
  seed: u64,
) {
  building = Building {
    heating: if heats { 12.0 } else { 0.0 },
    cooling: if cools { 7.0 } else { 0.0 },
    growth: -F64(fall) / 10_000.0,
  }

  match after_two_years(building, from, count, 1.0, seed) {
    some(found) => expect found.verdict() == :within_uncertainty
    none => expect fall > 180  // Only a steep one may fail the checks.
  }
}

test "exact bills give the exact saving" {
  found = after_work(Building { heating: 12.0, cooling: 7.0 }, 0.8)
  expect is_near(found.saved() / found.expected, 0.2) and found.verdict() == :established
}

test "a large change shows through noise, and a small one doesn't" {
  building = Building { heating: 12.0, noise: 0.1 }
  expect after_work(building, 0.8).verdict() == :established
  expect after_work(building, 0.99).verdict() == :within_uncertainty
  expect after_work(building, 1.2).verdict() == :use_rose
}

test "more confidence, or fewer bills, means a wider interval" {
  building = Building { heating: 12.0, noise: 0.1 }
  year = after_work(building, 1.0)
  month = after_work(building, 1.0, count: 1)
  expect after_work(building, 1.0, confidence: 99).margin > year.margin
  expect month.margin / month.expected > year.margin / year.expected
}

// Bills of 30 days from day `from` on.
fn flat_bills(from: Int, usages: [F64]) -> List<Observation> {
  observe_each(climate(1), thirty_day_bills(from, usages))
}

test "a flat building gets the textbook's prediction interval" {
  before = baseline.learn(
    flat_bills(0, List.filled_by(12, at => if at % 2 == 0 { 3100.0 } else { 2900.0 })),
    :celsius,
  )
  found = estimate(before, flat_bills(400, [2000.0, 2100.0, 2200.0]), 95)
  expect is_near(found.expected, 9000.0) and found.actual == 6300.0

  // For the sum of m new values after n old ones, it's t * s * sqrt(m + m^2 / n).
  deviation = 100.0 * (12.0 / 11.0).sqrt()
  expect is_near(found.margin, 2.201 * deviation * (3.0 + 9.0 / 12.0).sqrt(), 0.1)
}

test "the margin covers a significant decline, from the middle of the baseline" {
  // The bills change by `step` each, and are 2 over and under in a pattern that has no trend.
  step = each(-3.0, -0.5, -0.34, -0.33, 0.5, 3.0)
  usages =
    List.filled_by(12, at => 3000.0 + step * (F64(at) - 5.5) + [2.0, -2.0, -2.0, 2.0][at % 4])
  before = baseline.learn(flat_bills(0, usages), :celsius)

  // The step is uncertain by 0.58 at 99%, and by 0.332 at 90%. The later bills are 14.5 and 15.5
  // steps from the middle.
  uncertainty = 3.169 * (12.0 * 4.0 / 10.0 / 143.0).sqrt()
  covered = uncertainty - step
  found = decline_under_way(before, flat_bills(600, [1.0, 1.0]))
  if step < -0.332 {
    expect found is some(fall) and is_near(fall, covered * (14.5 + 15.5), 0.01)
  } else {
    expect found is none
  }
}

test "errors that come in runs widen the interval" {
  // Of the 11 neighboring pairs, 8 are alike and 3 differ, so 5/12 is measured. A twelfth of the
  // other 7/12 is added for the base load, which makes the correlation 67/144.
  before = baseline.learn(
    flat_bills(0, List.filled_by(12, at => if at / 3 % 2 == 0 { 3100.0 } else { 2900.0 })),
    :celsius,
  )
  expect before.fit.model.terms.is_empty()
  expect is_near(persistence(before), (144.0 + 67.0) / (144.0 - 67.0))
}

// Bills of 30 days from day `from` on, each with one temperature throughout and its usage.
fn steady_bills(from: Int, months: [(Temperature, F64)]) -> List<Observation> {
  bills = thirty_day_bills(from, months.map(((_, usage)) => usage))
  var weather = Weather {}
  for at, (temperature, _) in months {
    for day in bills[at].period.first..=bills[at].period.last { weather.by_day[day] = temperature }
  }

  observe_each(weather, bills)
}

// Twelve such bills, with a run for each season. They're 30 over and under by turns.
fn steady_year(seasons: [(Temperature, F64)]) -> Baseline {
  months = List.filled_by(12, at => {
    (temperature, usage) = seasons[at * seasons.size / 12]
    (temperature, usage + if at % 2 == 0 { 30.0 } else { -30.0 })
  })

  baseline.learn(steady_bills(0, months), :celsius)
}

test "larger bills get a wider interval, and smaller ones no narrower" {
  before = steady_year([(0, 6000.0), (3000, 3000.0)])

  // One new bill is compared with the mean of the six like it, with 9 degrees of freedom.
  textbook = 2.262 * 30.0 * (12.0 / 9.0).sqrt() * (1.0 + 1.0 / 6.0).sqrt()
  summer = estimate(before, steady_bills(400, [(3000, 3000.0)]), 95)
  expect is_near(summer.margin, textbook, 0.02)

  // A cold bill's square is 4 times a warm one's, and the baseline's mean square is 2.5 times.
  winter = estimate(before, steady_bills(400, [(0, 6000.0)]), 95)
  expect is_near(winter.margin, textbook * (4.0 / 2.5).sqrt(), 0.02)
}

test "on an unseen day, the fall is counted from the balance point" {
  // It stops at 10 °C, having used 10 a degree-day. Here the straight line can't be ruled out.
  before = steady_year([(0, 6000.0), (500, 4500.0), (2000, 3000.0)])
  later = steady_bills(400, [(2000, 3000.0), (2300, 3000.0)])
  expect is_near(milder_than_seen(before, later, 100.0), 30.0 * 10.0 * (23.0 - 10.0))
}

test "another balance point is ruled out by the F test" {
  // A straight line misses the seasons by 500, 1,000 and 500, which adds 6,000,000 to the squared
  // errors. A bill's variance is 1,200, so F is 5,000, whose root is 70.71.
  before = steady_year([(0, 6000.0), (1000, 3000.0), (2000, 3000.0)])
  straight = Balance { load: :heating, temperature: 2000 }
  expect rules_out(before, straight, 70.7) and not rules_out(before, straight, 70.72)

  // One that no day is past explains nothing.
  expect rules_out(before, Balance { load: :heating, temperature: 0 }, 2.0)
}

type Years = Int where 1 <= it <= 3
type Wobble = Int where 5 <= it <= 100
type Pause = Int where 1 <= it <= 12
type Months = Int where 3 <= it <= 12

// In hundredths. With one to three years of bills, these are all significant at 90% and not at 99%.
type StudentT = Int where 182 <= it <= 272
type Percent = Int where 0 <= it <= 100

test "a decline shown at 90% is never a saving, at any rate that its 99% interval allows" (
  years: Years,
  wobble: Wobble,
  t: StudentT,
  steeper_by: Percent,
  pause: Pause,
  months: Months,
  confidence: Confidence,
) {
  // The baseline's bills are `wobble` over and under a straight line, in a pattern that has no
  // trend. `error` is the textbook's standard error of that line's slope.
  count = 12 * years
  n = F64(count)
  error = F64(wobble) * (n / (n - 2.0) / (n * (n * n - 1.0) / 12.0)).sqrt()
  line = List.filled_by(count + pause + months, at => 3000.0 - F64(t) / 100.0 * error * F64(at))

  // The real decline is steeper than that line, by up to the whole of its margin at 99%.
  unseen = F64(steeper_by) / 100.0 * [3.169, 2.819, 2.728][years - 1] * error
  bills = steady_bills(0, List.filled_by(line.size, at => {
    if at < count {
      return (1000, line[at] + F64(wobble * [1, -1, -1, 1][at % 4]))
    }

    (1000, line[at] - unseen * (F64(at) - (n - 1.0) / 2.0))
  }))

  before = baseline.learn(bills[..count], :celsius)
  expect before.quality.failed_checks() == []
  expect estimate(before, bills[count + pause..], confidence).verdict() == :within_uncertainty
}
