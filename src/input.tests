fn with_bills(rows: Str) -> Portfolio {
  var portfolio = Portfolio {}
  portfolio.add_bills("site,first_day,last_day,usage\n{rows}")
  portfolio
}

fn site_a(temperatures: Str, scale: Scale = :celsius) -> Site {
  var portfolio = with_bills("A,1970-01-01,1970-01-02,5\n")
  portfolio.add_temperatures("site,date,temperature\n{temperatures}", scale)
  expect portfolio.sites.size == 1
  portfolio.sites.get("A") else panic("A has a bill")
}

fn bill_problem(rows: Str) -> Text {
  _ = with_bills(rows) catch e { return e.message }
  "accepted"
}

test "rows are gathered by site" {
  var portfolio = with_bills(
    "B,1970-01-01,1970-01-31,10.5\nA,1970-01-01,1970-01-01,0\n\nB,1970-02-01,1970-02-02,2e3\n"
  )
  portfolio.add_renovations(
    "site,first_day,last_day\nC,1970-01-02,1970-01-03\nB,1970-01-05,1970-01-05\n"
  )
  expect portfolio.sites.keys() == ["B", "A", "C"]
  expect portfolio.sites.get("B") == Site {
    bills: [
      Bill { period: Period { first: 0, last: 30 }, usage: 10.5, line: 2 },
      Bill { period: Period { first: 31, last: 32 }, usage: 2000.0, line: 5 },
    ],
    renovations: [Period { first: 4, last: 4 }],
  }
}

test "a spreadsheet's export is read, with its own order, case and extra columns" {
  var portfolio = Portfolio {}
  portfolio.add_bills(
    "\u{feff}Usage, Site ,Cost,Last_Day,First_Day\r\n 7 ,\"Hall, north\",9,1970-01-02,1970-01-01\r\n"
  )
  expect portfolio.sites.get("Hall, north")?.bills
    == [Bill { period: Period { first: 0, last: 1 }, usage: 7.0, line: 2 }]
}

test "no kind of space around a name makes it another name" {
  space = each(" ", "\t", "\u{a0}", "\u{3000}")
  var portfolio = with_bills("A,1970-01-01,1970-01-02,5\nA{space},1970-01-03,1970-01-04,5\n")
  portfolio.add_renovations("site,first_day,last_day\n{space}A,1970-01-05,1970-01-05\n")
  portfolio.add_temperatures("site{space},date,temperature\nA{space},1970-01-01,4\n", :celsius)
  portfolio.add_activity("site,first_day,last_day,level\nA{space},1970-01-01,1970-01-04,1\n")
  expect portfolio.sites.keys() == ["A"]

  site = portfolio.sites.get("A") else panic("A has bills")
  expect site.bills.size == 2 and site.renovations.size == 1 and site.weather.by_day.size == 1
  expect bill_problem("{space},1970-01-01,1970-01-02,5") == "site: can't be blank, on line 2"
}

test "a file without its columns is refused, even if it has no rows" {
  var portfolio = Portfolio {}
  expect portfolio.add_bills("site,first_day,last_day\n") fails BadFile {
    message: "there's no column named usage",
  }

  expect portfolio.add_renovations("") fails BadFile { message: "there's no column named site" }
}

test bill_problem {
  "A,1970-01-02,1970-01-01,5"     => "last_day: is before first_day, on line 2"
  "A,1970-01-01,1970-01-02,-5"    => "usage: must be 0, or from 1e-9 to 1e15, on line 2"
  "A,1970-01-01,1970-01-02,1e200" => "usage: must be 0, or from 1e-9 to 1e15, on line 2"
  "A,1970-01-01,1970-01-02,NaN"   => "usage: must be 0, or from 1e-9 to 1e15, on line 2"
  "A,1970-01-01,1970-01-02,"      => "usage: is empty, but must be a number, on line 2"
  "A,1970-01-01,1970-02-30,5"     => "last_day: must be a date, such as 2026-01-02, on line 2"
  " ,1970-01-01,1970-01-02,5"     => "site: can't be blank, on line 2"
  "A,1970-01-01,1970-01-02,1,500" => "a row has a different number of cells than the header, on line 2"
}

test "temperatures go to their own site and day" {
  site = site_a("A,1970-01-02,-3.5\nOther,1970-01-01,9\nA,1970-01-01,4\n")
  expect site.weather.by_day == Map.of_pairs([(0, 400), (1, -350)]) and site.disputed_day is none
}

test "a repeated day is disputed only if its temperatures differ" {
  expect site_a("A,1970-01-02,4\nA,1970-01-02,4.0\n").disputed_day is none
  expect site_a("A,1970-01-02,4\nA,1970-01-02,5\n").disputed_day == 1
}

test "a summer in Fahrenheit isn't taken for Celsius" {
  expect site_a("A,1970-01-01,75\n") fails BadFile {
    message: "temperature: must be from -90 to 60 °C, on line 2",
  }

  expect site_a("A,1970-01-01,75\n", :fahrenheit).weather.by_day.get(0) == 7500
}

test "the limits on usage are exact" {
  expect bill_problem("A,1970-01-01,1970-01-02,{each("1e-9", "1e15")}") == "accepted"
  expect bill_problem("A,1970-01-01,1970-01-02,{each("0.99e-9", "1.01e15")}").starts_with("usage:")
}

test "an unknown site's temperature must still be valid" {
  expect site_a("Other,1970-01-01,-999\n") fails BadFile { .. }
}

// With so few names and numbers, rows often repeat, overlap and come out of order.
type Name = hall | shop
type Few = Int where 0 <= it <= 3
data Row { name: Name, day: Few, amount: Few }

test "every row reaches its own site, even one that repeats another" (
  bills: List<Row>,
  renovations: List<Row>,
  readings: List<Row>,
) {
  var portfolio = Portfolio {}
  portfolio.add_bills(
    "site,first_day,last_day,usage\n"
      + bills.map(row => "{row.name},1970-01-0{row.day + 1},1970-01-09,{row.amount}\n").join("")
  )
  portfolio.add_renovations(
    "site,first_day,last_day\n"
      + renovations
        .map(row => "{row.name},1970-01-0{row.day + 1},1970-01-0{row.amount + 5}\n")
        .join("")
  )
  portfolio.add_temperatures(
    "site,date,temperature\n"
      + readings.map(row => "{row.name},1970-01-0{row.day + 1},{row.amount}\n").join(""),
    :celsius,
  )

  var names = List<Name>()
  for row in bills + renovations { names.push_unique(row.name) }
  expect portfolio.sites.keys() == names.map(name => "{name}")

  for name in names {
    site = portfolio.sites.get(name.name) else panic("it was named")
    expect site.bills.map(bill => (Int(bill.period.first), Int(bill.period.last), F64(bill.usage)))
      == bills.filter(row => row.name == name).map(row => (Int(row.day), 8, F64(row.amount)))
    expect site.renovations.map(work => (Int(work.first), Int(work.last)))
      == renovations.filter(row => row.name == name).map(row => (Int(row.day), row.amount + 4))

    own = readings.filter(row => row.name == name)
    for day in 0..=3 {
      expect site.weather.by_day.get(day).map(found => Int(found))
        == own.first_where(row => row.day == day).map(row => row.amount * 100)
    }

    expect (site.disputed_day is not none)
      == own.any(a => own.any(b => a.day == b.day and a.amount != b.amount))
  }
}

fn marked(cell: Str) -> Text {
  var portfolio = Portfolio {}
  portfolio.add_bills(
    "site, Estimated ,first_day,last_day,usage\nA,{cell},1970-01-01,1970-01-02,5\n"
  ) catch e {
    return e.message
  }

  site = portfolio.sites.get("A") else panic("A has a bill")
  if site.bills[0].is_estimated { "estimated" } else { "actual" }
}

test marked {
  "yes"        => "estimated"
  " YeS\u{a0}" => "estimated"
  "No"         => "actual"
  ""           => "actual"
  " "          => "actual"
  "y"          => "estimated: must be yes, no or blank, on line 2"
  "true"       => "estimated: must be yes, no or blank, on line 2"
  "0"          => "estimated: must be yes, no or blank, on line 2"
}

fn activity_problem(rows: Str) -> Text {
  var portfolio = Portfolio {}
  portfolio.add_activity("site,first_day,last_day,level\n{rows}") catch e { return e.message }
  "accepted"
}

test activity_problem {
  "A,1970-01-01,9999-12-31,0"       => "accepted"
  "A,1970-01-01,1970-01-01,1e-9"    => "accepted"
  "A,1970-01-01,1970-01-01,1e15"    => "accepted"
  "A,1970-01-01,1970-01-01,0.99e-9" => "level: must be 0, or from 1e-9 to 1e15, on line 2"
  "A,1970-01-01,1970-01-01,1.01e15" => "level: must be 0, or from 1e-9 to 1e15, on line 2"
  "A,1970-01-01,1970-01-01,NaN"     => "level: must be 0, or from 1e-9 to 1e15, on line 2"
  "A,1970-01-01,1970-01-01,"        => "level: is empty, but must be a number, on line 2"
  "A,1970-01-02,1970-01-01,1"       => "last_day: is before first_day, on line 2"
  " ,1970-01-01,1970-01-01,1"       => "site: can't be blank, on line 2"
}
