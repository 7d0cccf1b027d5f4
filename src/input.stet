// Reads the CSV files, and gathers their rows by site.
import csv
import time { Date }
import unicode
import ./activity { Level, Spell }
import ./bills { Bill, Period, Usage }
import ./sites { Site }
import ./weather { Scale }

// The sites are in the order in which they were first named.
pub data Portfolio { sites: Map<Text, Site> = Map() }

pub data BadFile { message: Text }

type SiteName = Text where not unicode.trim(it).is_empty(), "can't be blank"

data BillRow { site: SiteName, first_day: Date, last_day: Date, usage: F64, estimated: Text? }
data RenovationRow { site: SiteName, first_day: Date, last_day: Date }
data TemperatureRow { site: SiteName, date: Date, temperature: F64 }
data ActivityRow { site: SiteName, first_day: Date, last_day: Date, level: F64 }

BillRow is csv.Csv
RenovationRow is csv.Csv
TemperatureRow is csv.Csv
ActivityRow is csv.Csv

const optional_columns: [Str] = ["estimated"]

// Calls `add` with each row and its line number.
fn each_row<Row: csv.Csv + Owned>(text: Str, add: fn(Row, Int) fails BadFile) {
  {
    var reader = csv.named_reader(text, ',')
    reader.rename_columns(name => unicode.trim(name).lower_ascii())
    for name in csv.column_names<Row>() {
      if not reader.names.has(name) and not optional_columns.has(name) {
        fail BadFile { message: "there's no column named {name}" }
      }
    }

    options = csv.RecordOptions { allow_missing: optional_columns, trim_cells: true }
    while reader.next() { add(reader.decode<Row>(options), reader.line) }
  } catch e {
    fail match e {
      BadFile(bad) => bad
      csv.ParseError(cause) => BadFile { message: "{cause}" }
      csv.RecordError(cause) => BadFile { message: "{cause}" }
    }
  }
}

fn bad_line(line: Int, problem: Str) -> BadFile { BadFile { message: "{problem}, on line {line}" } }

fn period_of(first_day: Date, last_day: Date, line: Int) -> Period {
  first = first_day.day_number()
  last = last_day.day_number()
  if last < first { fail bad_line(line, "last_day: is before first_day") }
  Period { first, last }
}

fn is_estimated(cell: Str, line: Int) -> Bool {
  match unicode.trim(cell).lower_ascii() {
    "yes" => true
    "no" | "" => false
    else => fail bad_line(line, "estimated: must be yes, no or blank")
  }
}

pub fn Portfolio.add_bills(edit self, text: Str) {
  each_row<BillRow>(text, (row, line) => {
    period = period_of(row.first_day, row.last_day, line)
    usage = Usage.of(row.usage) else fail bad_line(line, "usage: must be 0, or from 1e-9 to 1e15")
    bill = Bill { period, usage, line, is_estimated: is_estimated(row.estimated else "", line) }
    @sites.get_or_insert(unicode.trim(row.site), Site {}).bills.push(bill)
  })
}

pub fn Portfolio.add_renovations(edit self, text: Str) {
  each_row<RenovationRow>(text, (row, line) => {
    period = period_of(row.first_day, row.last_day, line)
    @sites.get_or_insert(unicode.trim(row.site), Site {}).renovations.push(period)
  })
}

// Call this after the bills, since it keeps temperatures only for the sites that are known by then.
pub fn Portfolio.add_temperatures(edit self, text: Str, scale: Scale) {
  each_row<TemperatureRow>(text, (row, line) => {
    temperature = scale.temperature(row.temperature) else fail bad_line(
      line,
      "temperature: must be from {scale.coldest} to {scale.hottest} {scale.symbol}",
    )
    edit site = @sites.get(unicode.trim(row.site)) else return
    day = row.date.day_number()
    if site.weather.by_day.get_or_insert(day, temperature) != temperature {
      site.disputed_day = day
    }
  })
}

pub fn Portfolio.add_activity(edit self, text: Str) {
  each_row<ActivityRow>(text, (row, line) => {
    period = period_of(row.first_day, row.last_day, line)
    level = Level.of(row.level) else fail bad_line(line, "level: must be 0, or from 1e-9 to 1e15")
    edit site = @sites.get_or_insert(unicode.trim(row.site), Site {})
    site.activity.push(Spell { period, level, line })
  })
}
