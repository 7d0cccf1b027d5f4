import system { FakeDisk, FakeEnv, FakeLog, FakeStdout }
import time { Date }
import ./buildings { Building, climate }
import ./end_to_end/files { Files, activity_file }

pub data Outcome { exit_code: u8, printed: Text, logged: List<Text> }

pub fn run_on(take disk: FakeDisk, arguments: Str) -> Outcome {
  with Env = FakeEnv { arguments: arguments.words().map(word => Text(word)) },
      Fs, Disk = take disk,
      Log = FakeLog.new(),
      Stdout, Console = FakeStdout.new() {
    exit_code = main()
    Outcome { exit_code, printed: Stdout.out.utf8_lossy(), logged: Log.lines }
  }
}

// Two sites that both heat below 15 °C, which is 59 °F. Only the Hall's work saved anything.
fn hall_and_shop(in_fahrenheit: Bool = false) -> Files {
  weather = climate(1, mild_from: 600)
  building = Building { heating: 18.0, heats_below: 15.0 }
  var files = Files {}
  for (name, share) in [("Hall", 0.75), ("Shop", 1.0)] {
    files.renovations.add("{name},1971-01-05,1971-02-01\n")
    for bill in building.bills(weather, 0, 12) + building.bills(weather, 400, 12, share) {
      first = Date.from_day_number(bill.period.first)
      files.bills.add("{name},{first},{Date.from_day_number(bill.period.last)},{bill.usage}\n")
    }

    for day, hundredths in weather.by_day {
      celsius = F64(hundredths) / 100.0
      degrees = if in_fahrenheit { celsius * 1.8 + 32.0 } else { celsius }
      files.temperatures.add("{name},{Date.from_day_number(day)},{degrees}\n")
    }
  }

  files
}

fn headlines(text: Str) -> List<Text> {
  text.lines()
    .filter(line => not line.is_empty() and not line.starts_with(" "))
    .map(line => "{line}")
}

test "every site gets a verdict" {
  text = hall_and_shop().report()
  expect headlines(text) == [
    "Hall: savings established",
    "Shop: savings not established, as the change is within the uncertainty",
  ]
  expect text.contains("18.0 per degree-day below 15 °C") and text.contains("(25.0%)")
}

test "the options reach the report" {
  text = hall_and_shop(in_fahrenheit: true).report("--fahrenheit --confidence 90")
  expect text.contains("10.0 per degree-day below 59 °F") and text.contains("(25.0%)")
  expect text.contains("at 90% confidence")
}

// The margin in the first site's last row.
fn margin_in(text: Str) -> F64 {
  row = text.lines().first_where(line => line.contains("Reduction")) else panic("no estimate")
  (_, some(rest)) = row.cut_text("± ") else panic("no margin")
  rest.cut(' ').0.to_float() else panic("the margin is a number")
}

test "the level is 95% unless it's given, and it sets the margin" {
  usual = hall_and_shop().report()
  expect usual.contains("at 95% confidence")

  // With 9 degrees of freedom, t is 2.262 at 95% and 3.250 at 99%. Both margins were rounded.
  wider = hall_and_shop().report("--confidence 99")
  expect (margin_in(wider) - margin_in(usual) * 3.250 / 2.262).abs() < 1.3
}

test "sites come in the bills' order, with a blank line between" {
  renovations = "site,first_day,last_day\nShop,1971-01-05,1971-02-01\nHall,1971-01-05,1971-02-01\n"
  text = Files { ..hall_and_shop(), renovations }.report()
  expect text.starts_with("Hall: ") and text.contains("confidence\n\nShop: ")
}

test "Fahrenheit without its option is refused" {
  expect hall_and_shop(in_fahrenheit: true)
    .refusal()
    .contains("temperature: must be from -90 to 60 °C")
}

test "one bill that's given twice rejects its site" {
  var files = hall_and_shop()
  files.bills.add("{files.bills.lines()[20]}\n")
  expect headlines(files.report(rejected: 1))[0] == "Hall: rejected"
}

test "a rejected site doesn't stop the others, and the exit code says so" {
  var files = hall_and_shop()
  files.bills.add("Hall,1970-01-28,1970-01-28,5\n")
  files.renovations.add("Shpo,1971-01-05,1971-02-01\n")
  text = files.report(rejected: 2)
  expect headlines(text) == [
    "Hall: rejected",
    "Shop: savings not established, as the change is within the uncertainty",
    "Shpo: rejected",
  ]
  expect text.contains(
    "lines 2 (1970-01-01 to 1970-01-28) and 50 (1970-01-28 to 1970-01-28) overlap"
  )
}

test "a bad row stops the run before anything is reported" {
  var files = hall_and_shop()
  files.bills.add("Shop,1975-01-01,1975-01-31,-5\n")
  expect files.refusal() == "bills: usage: must be 0, or from 1e-9 to 1e15, on line 50"
}

test "a bad level stops the run before anything is reported" {
  rows = "Kiln,2024-01-01,2024-01-31,60\nKiln,2024-02-01,2024-02-29,-80\n"
  files = Files { ..hall_and_shop(), activity: "site,first_day,last_day,level\n{rows}" }
  expect files.refusal() == "activity: level: must be 0, or from 1e-9 to 1e15, on line 3"
}

test "a misspelled site in the activity file is rejected last, and changes no other report" {
  var files = hall_and_shop()
  usual = files.report()
  files.activity = "site,first_day,last_day,level\nHal,1970-01-01,1975-01-01,1\n"
  expect files.report(rejected: 1)
    == "{usual}\nHal: rejected\n  Reason            it has activity levels, but no bills\n"
}

test "a column with no bill marked yes changes no report" {
  var files = hall_and_shop()
  usual = files.report()
  files.mark_estimated("Hall", ["1970-01-01", "1972-01-08"], mark: "")
  files.mark_estimated("Shop", ["1972-01-08"], mark: "")
  expect files.report() == usual
}

test "files with no rows are an error" {
  expect Files { temperatures: hall_and_shop().temperatures }.refusal()
    == "bills: there are no bills"
}

test "a missing file, swapped files and bad options exit with 2" {
  outcome = hall_and_shop().run_with(
    each(
      "bills temperatures nothing",
      "temperatures bills renovations",
      "bills temperatures",
      "bills temperatures renovations --activity nothing",
      "bills temperatures renovations --activity bills",
      "bills temperatures renovations --confidence 100",
      "bills temperatures renovations --confidence 49",
    )
  )
  expect outcome.exit_code == 2 and outcome.printed == "" and not outcome.logged.is_empty()
}

test "a fortnight's holiday isn't a saving" {
  var files = Files {}
  files.add_site("Office", "office_with_only_a_holiday_bill.txt")
  expect files.report() == """
    Office: no savings claimed, as the bills after the work cover under 84 days
      Work              2025-11-20 to 2025-12-19, 1 bill left out
      Baseline          2024-11-21 to 2025-11-19, 12 bills, 364 days
      Model             base load with heating
        base load       311 a day
        heating         20.6 per degree-day below 15 °C
      Fit               scatter 3.0%, drift -1.8% a year
      After the work    2025-12-20 to 2026-01-02, 1 bill, 14 days
      Without the work  7,548 (unreliable)
      Actual use        3,352

    """
}

test "a verdict needs 84 billed days after the work, and gaps don't count" {
  var files = Files {}
  files.add_site("Short", "83_days_after_the_work.txt")
  files.add_site("Enough", "84_days_after_the_work.txt")
  expect files.report() == """
    Short: no savings claimed, as the bills after the work cover under 84 days
      Work              2025-11-20 to 2025-12-19, 1 bill left out
      Baseline          2024-11-21 to 2025-11-19, 12 bills, 364 days
      Model             base load with heating
        base load       311 a day
        heating         20.6 per degree-day below 15 °C
      Fit               scatter 3.0%, drift -1.8% a year
      After the work    2025-12-20 to 2026-03-25, 3 bills, 83 days
      Without the work  43,782 (unreliable)
      Actual use        34,574

    Enough: savings established
      Work              2025-11-20 to 2025-12-19, 1 bill left out
      Baseline          2024-11-21 to 2025-11-19, 12 bills, 364 days
      Model             base load with heating
        base load       311 a day
        heating         20.6 per degree-day below 15 °C
      Fit               scatter 3.0%, drift -1.8% a year
      After the work    2025-12-20 to 2026-03-26, 3 bills, 84 days
      Without the work  44,265 ± 2,114 at 95% confidence
      Actual use        34,957
      Reduction         9,308 (21.0%) ± 2,114 at 95% confidence

    """
}

test "a balance point is noted as uncertain if under 10 days show its load stop" {
  var files = Files {}
  files.add_site("Nine", "nine_days_without_heating.txt")
  files.add_site("Ten", "ten_days_without_heating.txt")
  expect files.report() == """
    Nine: savings not established, as the change is within the uncertainty
      Work              2025-06-01 to 2025-06-30, 1 bill left out
      Baseline          2024-06-02 to 2025-05-31, 12 bills, 364 days
      Model             base load with heating
        base load       383 a day
        heating         41.4 per degree-day below 11 °C
      Fit               scatter 3.5%, drift -9.5% a year
      After the work    2025-07-01 to 2025-12-27, 6 bills, 180 days
      Without the work  126,295 ± 35,802 at 95% confidence
      Actual use        102,635
      Reduction         23,660 (18.7%) ± 35,802 at 95% confidence
      Note              the bills hardly show heating stop, so its balance point and the base load are uncertain
      Note              the margin includes 25,325 for a decline that began before the work

    Ten: savings established
      Work              2025-06-01 to 2025-06-30, 1 bill left out
      Baseline          2024-06-02 to 2025-05-31, 12 bills, 364 days
      Model             base load with heating
        base load       352 a day
        heating         38.7 per degree-day below 12 °C
      Fit               scatter 2.3%, drift 0.9% a year
      After the work    2025-07-01 to 2025-12-28, 6 bills, 181 days
      Without the work  125,908 ± 4,454 at 95% confidence
      Actual use        106,590
      Reduction         19,318 (15.3%) ± 4,454 at 95% confidence

    """
}

test "a drift that can't be measured is printed as unknown" {
  var files = Files {}
  files.add_site("Kiosk", "kiosk_with_ten_daily_bills.txt")
  expect files.report() == """
    Kiosk: no savings claimed, as the baseline fails its fit checks
      Work              2025-07-20 to 2025-07-30, 0 bills left out
      Baseline          2025-07-01 to 2025-07-10, 10 bills, 10 days
      Model             base load with cooling
        base load       250 a day
        cooling         100 per degree-day above 12.5 °C
      Fit               scatter 0.1%, drift unknown
      Failed check      the bills cover 10 days, and 330 are needed
      Failed check      the bills cover 1 of the 12 calendar months
      Failed check      a drift over time can't be told from the weather
      After the work    2025-07-31 to 2025-07-31, 1 bill, 1 day
      Without the work  500 (unreliable)
      Actual use        201
      Note              the bills hardly show cooling stop, so its balance point and the base load are uncertain

    """
}

test "a site with faults in its activity is rejected for the earliest" {
  var files = Files { activity: activity_file("kilns_with_overlaps_and_gaps.csv") }
  for name in ["Overlap", "Gap", "Both", "Kiln"] {
    files.add_site(name, "kiln_with_exact_bills.txt")
  }

  files.temperatures = files.temperatures.replace("Both,2024-09-01", "Nowhere,2024-09-01")
  expect files.report(rejected: 4) == """
    Overlap: rejected
      Reason            the activity rows on lines 4 (2024-03-01 to 2024-03-31) and 5 (2024-03-31 to 2024-04-30) overlap

    Gap: rejected
      Reason            2024-06-29 has no activity level, and the bill on line 26 covers it

    Both: rejected
      Reason            2024-09-01 has no temperature, and the bill on line 48 covers it

    Kiln: savings established
      Work              2025-01-01 to 2025-01-31, 1 bill left out
      Baseline          2024-01-01 to 2024-12-31, 12 bills, 366 days
      Model             base load with activity
        base load       100 a day
        activity        5.00 a day per unit of level
      Fit               scatter 0.1%, drift 0.0% a year
      Set aside         2025-04-01 to 2025-05-31, 2 bills, 61 days, for unusual activity
      After the work    2025-02-01 to 2025-07-31, 4 bills, 120 days
      Without the work  57,520 ± 90 at 95% confidence
      Actual use        51,768
      Reduction         5,752 (10.0%) ± 90 at 95% confidence

    Klin: rejected
      Reason            it has activity levels, but no bills

    """
}

test "a missing temperature or level names the row that covers its day" {
  var files = Files { activity: activity_file("kilns_with_a_missing_level.csv") }
  for name in ["No temperature", "No level"] { files.add_site(name, "kiln_with_estimates.txt") }
  files.mark_estimated("No temperature", ["2024-06-01", "2025-03-01", "2025-05-01"])
  files.mark_estimated("No level", ["2024-06-01", "2025-03-01", "2025-05-01"])
  files.temperatures = files.temperatures.replace("No temperature,2024-07-04", "Nowhere,2024-07-04")
  expect files.report(rejected: 2) == """
    No temperature: rejected
      Reason            2024-07-04 has no temperature, and the bill on line 8 covers it

    No level: rejected
      Reason            2025-03-01 has no activity level, and the bill on line 35 covers it

    """
}

test "a mark that's neither yes nor no stops the run before anything is reported" {
  var files = Files { activity: activity_file("kiln_with_estimates.csv") }
  files.add_site("Kiln", "kiln_with_estimates.txt")
  files.mark_estimated("Kiln", ["2024-06-01"], mark: "maybe")
  expect files.refusal() == "bills: estimated: must be yes, no or blank, on line 7"
}

test "a mild winter isn't a saving on half-yearly bills" {
  var files = Files {}
  files.add_site("Hall", "hall_with_half_yearly_bills.txt")
  expect files.report() == """
    Hall: no savings claimed, as the baseline fails its fit checks
      Work              2025-07-18 to 2025-08-16, 1 bill left out
      Baseline          2021-01-16 to 2025-07-17, 9 bills, 1,644 days
      Model             base load only
        base load       500 a day
      Fit               scatter 4.7%, drift -0.3% a year
      Failed check      the bills of up to 135 days cover 0 days, and 180 are needed
      After the work    2025-08-17 to 2026-08-14, 2 bills, 363 days
      Without the work  181,631 (unreliable)
      Actual use        154,078

    """
}

test "bills of up to 135 days have to cover 180" {
  var files = Files {}
  files.add_site("Barn on 179", "barn_with_179_days_in_short_bills.txt")
  files.add_site("Barn on 180", "barn_with_180_days_in_short_bills.txt")
  files.add_site("Barn with a bill of 135", "barn_with_a_bill_of_135_days.txt")
  expect files.report() == """
    Barn on 179: no savings claimed, as the baseline fails its fit checks
      Work              2025-10-01 to 2025-10-30, 1 bill left out
      Baseline          2024-07-07 to 2025-09-30, 11 bills, 451 days
      Model             base load with heating
        base load       300 a day
        heating         40.3 per degree-day below 15.5 °C
      Fit               scatter 2.2%, drift -1.1% a year
      Failed check      the bills of up to 135 days cover 179 days, and 180 are needed
      After the work    2025-10-31 to 2026-02-27, 4 bills, 120 days
      Without the work  89,046 (unreliable)
      Actual use        72,047

    Barn on 180: savings established
      Work              2025-10-01 to 2025-10-30, 1 bill left out
      Baseline          2024-07-06 to 2025-09-30, 11 bills, 452 days
      Model             base load with heating
        base load       299 a day
        heating         40.4 per degree-day below 15.5 °C
      Fit               scatter 1.9%, drift -1.0% a year
      After the work    2025-10-31 to 2026-02-27, 4 bills, 120 days
      Without the work  89,111 ± 3,100 at 95% confidence
      Actual use        72,047
      Reduction         17,064 (19.1%) ± 3,100 at 95% confidence

    Barn with a bill of 135: savings established
      Work              2025-10-01 to 2025-10-30, 1 bill left out
      Baseline          2024-07-08 to 2025-09-30, 11 bills, 450 days
      Model             base load with heating
        base load       300 a day
        heating         40.3 per degree-day below 15.5 °C
      Fit               scatter 2.2%, drift -1.3% a year
      After the work    2025-10-31 to 2026-02-27, 4 bills, 120 days
      Without the work  89,053 ± 3,506 at 95% confidence
      Actual use        72,047
      Reduction         17,006 (19.1%) ± 3,506 at 95% confidence

    """
}

test "a dead meter is noted, but an estimate of 0 or a boiler's idle summer isn't" {
  var files = Files {}
  files.add_site("School", "school_with_a_dead_meter.txt")
  files.add_site("School with an estimate of 0", "school_with_an_estimate_of_0.txt")
  files.add_site("Boiler", "boiler_off_in_summer.txt")
  files.mark_estimated("School with an estimate of 0", ["2026-01-30"])
  expect files.report() == """
    School: savings established
      Work              2025-10-01 to 2025-10-30, 1 bill left out
      Baseline          2024-10-02 to 2025-09-30, 12 bills, 364 days
      Model             base load with heating
        base load       297 a day
        heating         36.2 per degree-day below 16.5 °C
      Fit               scatter 8.5%, drift 18.4% a year
      After the work    2025-10-31 to 2026-10-28, 12 bills, 363 days
      Without the work  184,480 ± 18,453 at 95% confidence
      Actual use        142,070
      Reduction         42,410 (23.0%) ± 18,453 at 95% confidence
      Note              the usage is 0 on 2 bills after the work, so check that the meter was working

    School with an estimate of 0: savings not established, as the change is within the uncertainty
      Work              2025-10-01 to 2025-10-30, 1 bill left out
      Estimated         1 bill joined to the next, 0 awaiting a reading
      Baseline          2024-10-02 to 2025-09-30, 12 bills, 364 days
      Model             base load with heating
        base load       297 a day
        heating         36.2 per degree-day below 16.5 °C
      Fit               scatter 8.5%, drift 18.4% a year
      After the work    2025-10-31 to 2026-10-28, 11 bills, 363 days
      Without the work  184,480 ± 18,453 at 95% confidence
      Actual use        186,079
      Reduction         -1,599 (-0.9%) ± 18,453 at 95% confidence

    Boiler: savings established
      Work              2025-10-01 to 2025-10-30, 1 bill left out
      Baseline          2024-10-02 to 2025-09-30, 12 bills, 364 days
      Model             base load with heating
        base load       0 a day
        heating         83.0 per degree-day below 13.5 °C
      Fit               scatter 12.1%, drift 31.9% a year
      After the work    2025-10-31 to 2026-10-28, 12 bills, 363 days
      Without the work  84,494 ± 14,626 at 95% confidence
      Actual use        68,261
      Reduction         16,233 (19.2%) ± 14,626 at 95% confidence
      Note              the usage is 0 on 1 bill after the work, so check that the meter was working

    """
}
