// The command's options, messages and exit codes. Whole reports are tested in end_to_end/.
import system { FakeDisk, FakeEnv, FakeLog, FakeStdout }
import time { Date }
import ./buildings { Building, climate }
import ./end_to_end/files { Files }

pub data Outcome { exit_code: u8, printed: Text, logged: List<Text> }

pub fn run_on(take disk: FakeDisk, arguments: Str) -> Outcome {
  with Env = FakeEnv { arguments: arguments.words().map(word => Text(word)) },
      Fs, Disk = take disk,
      Log = FakeLog.new(),
      Stdout, Console = FakeStdout.new() {
    exit_code = main()
    Outcome { exit_code, printed: Stdout.out.utf8_lossy(), logged: Log.lines }
  }
}

// Two sites that both heat below 15 °C, which is 59 °F. Only the Hall's work saved anything.
fn hall_and_shop(in_fahrenheit: Bool = false) -> Files {
  weather = climate(1, mild_from: 600)
  building = Building { heating: 18.0, heats_below: 15.0 }
  var files = Files {}
  for (name, share) in [("Hall", 0.75), ("Shop", 1.0)] {
    files.renovations.add("{name},1971-01-05,1971-02-01\n")
    for bill in building.bills(weather, 0, 12) + building.bills(weather, 400, 12, share) {
      first = Date.from_day_number(bill.period.first)
      files.bills.add("{name},{first},{Date.from_day_number(bill.period.last)},{bill.usage}\n")
    }

    for day, hundredths in weather.by_day {
      celsius = F64(hundredths) / 100.0
      degrees = if in_fahrenheit { celsius * 1.8 + 32.0 } else { celsius }
      files.temperatures.add("{name},{Date.from_day_number(day)},{degrees}\n")
    }
  }

  files
}

fn headlines(text: Str) -> List<Text> {
  text.lines()
    .filter(line => not line.is_empty() and not line.starts_with(" "))
    .map(line => "{line}")
}

test "every site gets a verdict" {
  text = hall_and_shop().report()
  expect headlines(text) == [
    "Hall: savings established",
    "Shop: savings not established, as the change is within the uncertainty",
  ]
  expect text.contains("18.0 per degree-day below 15 °C") and text.contains("(25.0%)")
}

test "the options reach the report" {
  text = hall_and_shop(in_fahrenheit: true).report("--fahrenheit --confidence 90")
  expect text.contains("10.0 per degree-day below 59 °F") and text.contains("(25.0%)")
  expect text.contains("at 90% confidence")
}

// The margin in the first site's last row.
fn margin_in(text: Str) -> F64 {
  row = text.lines().first_where(line => line.contains("Reduction")) else panic("no estimate")
  (_, some(rest)) = row.cut_text("± ") else panic("no margin")
  rest.cut(' ').0.to_float() else panic("the margin is a number")
}

test "the level is 95% unless it's given, and it sets the margin" {
  usual = hall_and_shop().report()
  expect usual.contains("at 95% confidence")

  // With 9 degrees of freedom, t is 2.262 at 95% and 3.250 at 99%. Both margins were rounded.
  wider = hall_and_shop().report("--confidence 99")
  expect (margin_in(wider) - margin_in(usual) * 3.250 / 2.262).abs() < 1.3
}

test "sites come in the bills' order, with a blank line between" {
  renovations = "site,first_day,last_day\nShop,1971-01-05,1971-02-01\nHall,1971-01-05,1971-02-01\n"
  text = Files { ..hall_and_shop(), renovations }.report()
  expect text.starts_with("Hall: ") and text.contains("confidence\n\nShop: ")
}

test "Fahrenheit without its option is refused" {
  expect hall_and_shop(in_fahrenheit: true)
    .refusal()
    .contains("temperature: must be from -90 to 60 °C")
}

test "one bill that's given twice rejects its site" {
  var files = hall_and_shop()
  files.bills.add("{files.bills.lines()[20]}\n")
  expect headlines(files.report(rejected: 1))[0] == "Hall: rejected"
}

test "a rejected site doesn't stop the others, and the exit code says so" {
  var files = hall_and_shop()
  files.bills.add("Hall,1970-01-28,1970-01-28,5\n")
  files.renovations.add("Shpo,1971-01-05,1971-02-01\n")
  text = files.report(rejected: 2)
  expect headlines(text) == [
    "Hall: rejected",
    "Shop: savings not established, as the change is within the uncertainty",
    "Shpo: rejected",
  ]
  expect text.contains(
    "lines 2 (1970-01-01 to 1970-01-28) and 50 (1970-01-28 to 1970-01-28) overlap"
  )
}

test "a bad row stops the run before anything is reported" {
  var files = hall_and_shop()
  files.bills.add("Shop,1975-01-01,1975-01-31,-5\n")
  expect files.refusal() == "bills: usage: must be 0, or from 1e-9 to 1e15, on line 50"
}

test "a bad level stops the run before anything is reported" {
  rows = "Kiln,2024-01-01,2024-01-31,60\nKiln,2024-02-01,2024-02-29,-80\n"
  files = Files { ..hall_and_shop(), activity: "site,first_day,last_day,level\n{rows}" }
  expect files.refusal() == "activity: level: must be 0, or from 1e-9 to 1e15, on line 3"
}

test "a misspelled site in the activity file is rejected last, and changes no other report" {
  var files = hall_and_shop()
  usual = files.report()
  files.activity = "site,first_day,last_day,level\nHal,1970-01-01,1975-01-01,1\n"
  expect files.report(rejected: 1)
    == "{usual}\nHal: rejected\n  Reason            it has activity levels, but no bills\n"
}

test "a column with no bill marked yes changes no report" {
  var files = hall_and_shop()
  usual = files.report()
  files.mark_estimated("Hall", ["1970-01-01", "1972-01-08"], mark: "")
  files.mark_estimated("Shop", ["1972-01-08"], mark: "")
  expect files.report() == usual
}

test "files with no rows are an error" {
  expect Files { temperatures: hall_and_shop().temperatures }.refusal()
    == "bills: there are no bills"
}

test "a missing file, swapped files and bad options exit with 2" {
  outcome = hall_and_shop().run_with(
    each(
      "bills temperatures nothing",
      "temperatures bills renovations",
      "bills temperatures",
      "bills temperatures renovations --activity nothing",
      "bills temperatures renovations --activity bills",
      "bills temperatures renovations --confidence 100",
      "bills temperatures renovations --confidence 49",
    )
  )
  expect outcome.exit_code == 2 and outcome.printed == "" and not outcome.logged.is_empty()
}
