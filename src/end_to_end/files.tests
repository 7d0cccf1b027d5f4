// Builds the command's input files for a test, and runs it on them.
import system { FakeDisk }
import time { Date }
import /src/main { Outcome }

// Each of these is a site that the owner sent. Its first line is the work's period. Each other line
// is a bill, and then a colon and the temperatures of the bill's days.
const site_files = embed "sites/"

// These are in the command's own formats.
const activity_files = embed "activity/"
const bills_files = embed "bills/"

fn text_of(folder: [(Str, [u8])], name: Str) -> Text {
  (_, bytes) = folder.first_where(file => file.0 == name) else panic("there's no such file")
  bytes.utf8_lossy()
}

pub fn activity_file(name: Str) -> Text { text_of(activity_files, name) }

pub fn bills_file(name: Str) -> Text { text_of(bills_files, name) }

// If there's an activity file, the command is given it.
pub data Files {
  bills: Text = "site,first_day,last_day,usage\n",
  temperatures: Text = "site,date,temperature\n",
  renovations: Text = "site,first_day,last_day\n",
  activity: Text? = none,
}

// `skip_first` and `skip_last` are how many of the file's bills to leave out at each end.
pub fn Files.add_site(edit self, name: Str, file: Str, skip_first: Int = 0, skip_last: Int = 0) {
  text = text_of(site_files, file)
  lines = text.lines()
  @renovations.add("{name},{lines[0]}\n")
  for line in lines[1 + skip_first..lines.size - skip_last] {
    (bill, some(temperatures)) = line.cut(':') else panic("a bill has temperatures")
    @bills.add("{name},{bill}\n")
    first = Date.parse(bill.cut(',').0) else panic("a bill begins with its first day")
    for at, degrees in temperatures.words().list() {
      @temperatures.add("{name},{Date.from_day_number(first.day_number() + at)},{degrees}\n")
    }
  }
}

// Puts `mark` in the column `estimated` for the site's bills that begin on these days. The first
// call adds that column, with no in every row, so add all the bills before it.
pub fn Files.mark_estimated(edit self, name: Str, first_days: [Str], mark: Str = "yes") {
  var rows = @bills.lines().map(row => Text(row))
  if not rows[0].ends_with(",estimated") {
    for at, edit row in rows {
      row.add(if at == 0 { ",estimated" } else { ",no" })
    }
  }

  for day in first_days {
    at = rows.find_where(row => row.starts_with("{name},{day},")) else panic("there's no such bill")
    rows[at] = "{rows[at].cut_last(',').0},{mark}"
  }

  @bills = "{rows.join("\n")}\n"
}

// In the arguments, each file has its field's name.
pub fn Files.run_with(self, arguments: Str) -> Outcome {
  var disk = FakeDisk.new()
  disk.files["bills"] = copy @bills.bytes
  disk.files["temperatures"] = copy @temperatures.bytes
  disk.files["renovations"] = copy @renovations.bytes
  if @activity is some(text) { disk.files["activity"] = copy text.bytes }
  main.run_on(disk, arguments)
}

pub fn Files.run(self, options: Str = "") -> Outcome {
  activity = if @activity is none { "" } else { "--activity activity" }
  @run_with("bills temperatures renovations {activity} {options}")
}

// Returns the report, and expects the exit code and the log that go with so many rejected sites.
pub fn Files.report(self, options: Str = "", rejected: Int = 0) -> Text {
  outcome = @run(options)
  if rejected == 0 {
    expect outcome.exit_code == 0 and outcome.logged.is_empty()
  } else {
    expect outcome.exit_code == 1 and outcome.logged == ["sites with rejected data: {rejected}"]
  }

  outcome.printed
}

// Expects the command to stop before it reports anything, and returns its message.
pub fn Files.refusal(self) -> Text {
  outcome = @run()
  expect outcome.exit_code == 2 and outcome.printed == "" and outcome.logged.size == 1
  outcome.logged[0]
}
