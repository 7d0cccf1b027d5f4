import ./bills { Bill, MissingDay, Overlap, Period }
import ./buildings { Building, climate, spell }
import ./sites { Site }
import ./weather { Load, Weather }

// The work is in the thirteenth bill after day 0, and use then falls to `share`.
fn report_on(
  building: Building,
  share: F64,
  before: Int = 12,
  after: Int = 6,
  weather: Weather = climate(1),
) -> Text {
  site = Site {
    bills: building.bills(weather, 0, before)
      + building.bills(weather, 366, 1)
      + building.bills(weather, 394, after, share),
    weather,
    renovations: [Period { first: 370, last: 380 }],
  }

  assessed("Hall", sites.assess(site, :celsius, 95), :celsius, 95)
}

test "a report gives the model, the use without the work and the verdict" {
  expect report_on(Building { heating: 12.0, cooling: 7.0 }, 0.8) == """
    Hall: savings established
      Work              1971-01-06 to 1971-01-16, 1 bill left out
      Baseline          1970-01-01 to 1971-01-01, 12 bills, 366 days
      Model             base load with heating and cooling
        base load       100 a day
        heating         12.0 per degree-day below 15.5 °C
        cooling         7.00 per degree-day above 19 °C
      Fit               scatter 0.1%, drift 0.0% a year
      After the work    1971-01-30 to 1971-07-31, 6 bills, 183 days
      Without the work  27,123 ± 51 at 95% confidence
      Actual use        21,698
      Reduction         5,425 (20.0%) ± 51 at 95% confidence

    """
}

test "a failed baseline is explained, and gets no figure for savings" {
  expect report_on(Building {}, 0.5, before: 9) == """
    Hall: no savings claimed, as the baseline fails its fit checks
      Work              1971-01-06 to 1971-01-16, 1 bill left out
      Baseline          1970-01-01 to 1970-10-03, 9 bills, 276 days
      Model             base load only
        base load       100 a day
      Fit               scatter 0.1%, drift 0.0% a year
      Failed check      the bills cover 276 days, and 330 are needed
      Failed check      the bills cover 10 of the 12 calendar months
      After the work    1971-01-30 to 1971-07-31, 6 bills, 183 days
      Without the work  18,300 (unreliable)
      Actual use        9,150

    """
}

test "each other finding has its headline" {
  noisy = Building { heating: 12.0, noise: 0.05 }
  expect report_on(noisy, 1.0).starts_with("Hall: savings not established, as the change is within")
  expect report_on(noisy, 1.5).starts_with("Hall: savings not established, as use rose")
  expect report_on(noisy, 0.5, after: 0)
    .starts_with("Hall: no savings claimed, as there are no bills after")
  expect report_on(noisy, 0.5, before: 8)
    .starts_with("Hall: no savings claimed, as there are too few bills")
  expect report_on(Building { base: 0.0 }, 0.5)
    .starts_with("Hall: no savings claimed, as nothing was used")
}

test "every other reason to claim nothing comes before too few days after the work" {
  expect report_on(Building {}, 0.5, after: 1)
    .starts_with("Hall: no savings claimed, as the bills after the work cover under 84 days\n")
  expect report_on(Building {}, 0.5, before: 9, after: 1)
    .starts_with("Hall: no savings claimed, as the baseline fails")
  expect report_on(Building {}, 0.5, before: 8, after: 1)
    .starts_with("Hall: no savings claimed, as there are too few bills")
  expect report_on(Building { base: 0.0 }, 0.5, after: 1)
    .starts_with("Hall: no savings claimed, as nothing was used")
}

test "a site with no verdict still shows what's known about it" {
  expect report_on(Building {}, 0.5, before: 8).ends_with("  Baseline          8 bills\n")
  expect report_on(Building { heating: 12.0 }, 0.5, after: 0)
    .contains("12.0 per degree-day below 15.5 °C")
}

test "a gap's days aren't counted as billed" {
  bills = Building {}.observed(3)
  expect coverage([copy bills[0], bills[2]]) == "1970-01-01 to 1970-04-03, 2 bills, 60 days"
}

test "the drift is printed with its sign" {
  // Use falls by 10 a year, from 100 at first to 95 in the middle of the baseline.
  expect report_on(Building { growth: -0.1 }, 0.5).contains("drift -10.5% a year")
}

test "a decline's note has the margin's places" {
  (base, margin, amount) = each((0.1, "0.49", "0.23"), (3.0, "15", "7"))
  text = report_on(Building { base, growth: -0.015 }, 0.8)
  expect text.contains("± {margin} at") and text.contains("the margin includes {amount} for")
}

test "a decline is noted even if it adds nothing, as for heating in a hot summer" {
  var weather = climate(1)
  for day in 900..1000 { weather.by_day[day] = 2500 }
  gas = Building { base: 0.0, heating: 12.0, growth: -0.015 }
  site = Site {
    bills: gas.bills(weather, 0, 24) + gas.bills(weather, 900, 3),
    weather,
    renovations: [Period { first: 800, last: 800 }],
  }

  expect assessed("Hall", sites.assess(site, :celsius, 95), :celsius, 95)
    .ends_with("the margin includes 0 for a decline that began before the work\n")
}

test "rounding errors aren't noted as a decline, in any unit" {
  unit = each(1.0, 3.0, 0.0341, 29.3, 1e6)
  building = Building {
    base: 100.0 * unit,
    heating: each(0.0, 12.0) * unit,
    cooling: each(0.0, 7.0) * unit,
  }

  expect not report_on(building, 0.8).contains("decline")
}

test "drift and scatter are named when they fail" {
  expect report_on(Building { growth: -0.2 }, 0.5)
    .contains("use was already changing by over 2.0% a year")
  expect report_on(Building { noise: 0.9 }, 0.5).contains("the scatter is over 20.0%")
}

test "there's no percentage of nothing" {
  rows = estimate_rows(Estimate { expected: 0.0, actual: 3.0, margin: 5.0 }, 90)
  expect rows[2] == ["Reduction", "-3.0 ± 5.0 at 90% confidence"]
}

test "the printed figures add up" {
  rows = estimate_rows(Estimate { expected: 1000.4, actual: 999.6, margin: 50.0 }, 90)
  expect rows[2][1].starts_with("0 (0.1%)")
}

const january = Bill { period: Period { first: 0, last: 31 }, usage: 1.0, line: 2 }
const february = Bill { period: Period { first: 31, last: 58 }, usage: 1.0, line: 7 }

test "a site whose only bills await a reading has too few, and needs no temperatures" {
  site = Site {
    bills: [Bill { ..february, is_estimated: true }],
    renovations: [Period { first: 40, last: 45 }],
  }

  expect assessed("Hall", sites.assess(site, :celsius, 95), :celsius, 95) == """
    Hall: no savings claimed, as there are too few bills before the work
      Work              1970-02-10 to 1970-02-15, 0 bills left out
      Estimated         0 bills joined to the next, 1 awaiting a reading
      Baseline          0 bills

    """
}

test "one joined bill is singular" {
  guess = Bill { ..january, period: Period { first: 0, last: 30 }, is_estimated: true }
  expect estimated_rows(Ledger([guess, february]), 0)
    == [["Estimated", "1 bill joined to the next, 0 awaiting a reading"]]
}

test reason {
  :overlap(Overlap { earlier: january, later: february })      => "the bills on lines 2 (1970-01-01 to 1970-02-01) and 7 (1970-02-01 to 1970-02-28) overlap"
  :missing_temperature(MissingDay { bill: february, day: 32 }) => "1970-02-02 has no temperature, and the bill on line 7 covers it"
  :disputed_temperature(1)                                     => "1970-01-02 has two different temperatures"
}

test "a very small or very large unit changes only the size of the figures" {
  tiny = report_on(Building { base: 100e-12, heating: 12e-12 }, 0.8)
  expect tiny.contains("base load       0.000000000100 a day")
  expect tiny.contains("heating         0.0000000000120 per degree-day")
  expect tiny.contains("0.000000005147 (20.0%) ± 0.000000000040 at")
  expect report_on(Building { heating: 12.0 }, 0.8).contains("5,147 (20.0%) ± 40 at")

  // A meter that only heats has no base load, however its rounding errors fall.
  gas = Building { base: 0.0, heating: each(12e-9, 12.0, 12e6, 36e7, 12e9) }
  expect report_on(gas, 0.8, after: 2).contains("base load       0 a day")
}

test "a site's name can't forge a line" {
  expect rejected("A: savings established\nB", :no_bills).lines().size == 2
}

test figure {
  1234567.8 => "1,234,568"
  9.9999    => "10.0"
  12.345    => "12.3"
  0.012345  => "0.0123"
  0.0       => "0"
  -1e-15    => "0"
}

test activity_load {
  0.0       => "0 a day per unit of level"
  1e-13     => "0.000000000000100 a day per unit of level"
  1.234e-20 => "0.0000000000000000000123 a day per unit of level"
}

table Amount | value: F64 {
  nothing    | 0.0
  least      | 1e-9
  usual      | 3000.0
  most       | 1e15
}

type Climate = seasonal | constant | extreme

// An extreme climate swings between `coldest` and 60 degrees, and the search tries all of that
// range.
fn expect_finite(amounts: [Amount], kind: Climate, levels: [Amount], coldest: Int) {
  var weather = climate(1)
  for day in 0..1200 {
    match kind {
      :seasonal => {}
      :constant => weather.by_day[day] = 1000
      :extreme => weather.by_day[day] = if day / 45 % 2 == 0 { coldest } else { 6000 }
    }
  }

  var bills = Building {}.bills(weather, 0, 16)
  for at, amount in amounts { bills[at].usage = amount.value }

  var site = Site { bills, weather, renovations: [Period { first: 370, last: 370 }] }
  for at, level in levels {
    period = site.bills[at].period
    site.activity.push(spell(period.first, period.last, level.value))
  }

  // Whole degrees make the search of so wide a range four times as quick.
  scale: Scale = if kind is :extreme or not levels.is_empty() { :fahrenheit } else { :celsius }
  text = assessed("Hall", sites.assess(site, scale, 95), scale, 95)
  expect not text.contains("NaN") and not text.contains("Infinity")
}

test "extreme bills and weather still give finite figures" (amounts: [Amount; 16], kind: Climate) {
  expect_finite(amounts, kind, [], coldest: -9000)
}

test "extreme levels still give finite figures" (
  amounts: [Amount; 16],
  kind: Climate,
  levels: [Amount; 16],
) {
  expect_finite(amounts, kind, levels, coldest: 4500)
}

test "a failed baseline with no later bills shows no later figures" {
  text = report_on(Building {}, 0.5, before: 9, after: 0)
  expect text.ends_with("the bills cover 10 of the 12 calendar months\n")
}

test "a site with no renovation, and an unknown drift, are explained" {
  expect reason(:no_bills) == "it has renovation dates, but no bills"
  expect reason(:no_renovation) == "it has bills, but no renovation dates"
  expect complaint(:drift, Quality {
    days: 365,
    months: 12,
    scatter: 0.1,
    drift: none,
    days_in_short_bills: 365,
  }) == "a drift over time can't be told from the weather"
}

type IdleDays = Int where 0 <= it <= 20
type Outcome = failed_checks | no_bills_after | too_few_days_after | compared

test "any model is noted as uncertain exactly when under 10 baseline days show its load stop" (
  load: Load,
  idle: IdleDays,
  is_right_at_balance: Bool,
  outcome: Outcome,
  seed: u64,
) {
  // Every tropical day needs the load, apart from those that are set to `mild`.
  beyond = if is_right_at_balance { 0 } else { 300 }
  (building, mild) = match load {
    :heating => (Building { heating: 12.0, heats_below: 45.0 }, 4500 + beyond)
    :cooling => (Building { cooling: 12.0, cools_above: 11.0 }, 1100 - beyond)
  }

  var weather = climate(seed, place: :tropical)
  for at in 0..idle { weather.by_day[13 * at] = mild }
  for day in 366..420 { weather.by_day[day] = mild }  // These aren't the baseline's.
  (before, after) = match outcome {
    :failed_checks => (9, 6)
    :no_bills_after => (12, 0)
    :too_few_days_after => (12, 1)
    :compared => (12, 6)
  }

  text = report_on(building, 0.8, before, after, weather)
  expect text.count("  Note") == if idle < 10 { 1 } else { 0 }
  expect (idle < 10) == text.ends_with(
    "the bills hardly show {load.name} stop, so its balance point and the base load are uncertain\n"
  )
}

type Meter = working | dead | nearly_dead | dead_while_closed
type Meters = List<Meter> where it.size <= 6

test "the first note counts the kept later bills of 0, with any headline" (
  meters: Meters,
  is_sound: Bool,
) {
  // Every day is heated, so there's a note on the balance point too.
  weather = climate(1, place: :tropical)
  building = Building { heating: 12.0, heats_below: 45.0 }
  var site = Site {
    bills: building.bills(weather, 0, if is_sound { 12 } else { 9 }),
    weather,
    renovations: [Period { first: 370, last: 380 }],
    activity: [spell(0, 365)],
  }

  for at, bill in building.bills(weather, 394, meters.size) {
    (usage, level) = match meters[at] {
      :working => (F64(bill.usage), 1.0)
      :dead => (0.0, 1.0)
      :nearly_dead => (1e-9, 1.0)
      :dead_while_closed => (0.0, 0.0)
    }

    site.bills.push(Bill { ..bill, usage })
    site.activity.push(spell(bill.period.first, bill.period.last, level))
  }

  found = notes(sites.assess(site, :celsius, 95).finding)
  expect found.last()?.starts_with("the bills hardly show heating stop") == true
  dead = meters.count(meter => meter is :dead)
  expect found.size == if dead == 0 { 1 } else { 2 }
  if dead > 0 { expect found[0].starts_with("the usage is 0 on {dead} bill") }
}
