// Faults in a site's data, which reject the site or stop the run.
import ./files { Files, activity_file }

test "a site with faults in its activity is rejected for the earliest" {
  var files = Files { activity: activity_file("kilns_with_overlaps_and_gaps.csv") }
  for name in ["Overlap", "Gap", "Both", "Kiln"] {
    files.add_site(name, "kiln_with_exact_bills.txt")
  }

  files.temperatures = files.temperatures.replace("Both,2024-09-01", "Nowhere,2024-09-01")
  expect files.report(rejected: 4) == """
    Overlap: rejected
      Reason            the activity rows on lines 4 (2024-03-01 to 2024-03-31) and 5 (2024-03-31 to 2024-04-30) overlap

    Gap: rejected
      Reason            2024-06-29 has no activity level, and the bill on line 26 covers it

    Both: rejected
      Reason            2024-09-01 has no temperature, and the bill on line 48 covers it

    Kiln: savings established
      Work              2025-01-01 to 2025-01-31, 1 bill left out
      Baseline          2024-01-01 to 2024-12-31, 12 bills, 366 days
      Model             base load with activity
        base load       100 a day
        activity        5.00 a day per unit of level
      Fit               scatter 0.1%, drift 0.0% a year
      Set aside         2025-04-01 to 2025-05-31, 2 bills, 61 days, for unusual activity
      After the work    2025-02-01 to 2025-07-31, 4 bills, 120 days
      Without the work  57,520 ± 90 at 95% confidence
      Actual use        51,768
      Reduction         5,752 (10.0%) ± 90 at 95% confidence

    Klin: rejected
      Reason            it has activity levels, but no bills

    """
}

test "a missing temperature or level names the row that covers its day" {
  var files = Files { activity: activity_file("kilns_with_a_missing_level.csv") }
  for name in ["No temperature", "No level"] { files.add_site(name, "kiln_with_estimates.txt") }
  files.mark_estimated("No temperature", ["2024-06-01", "2025-03-01", "2025-05-01"])
  files.mark_estimated("No level", ["2024-06-01", "2025-03-01", "2025-05-01"])
  files.temperatures = files.temperatures.replace("No temperature,2024-07-04", "Nowhere,2024-07-04")
  expect files.report(rejected: 2) == """
    No temperature: rejected
      Reason            2024-07-04 has no temperature, and the bill on line 8 covers it

    No level: rejected
      Reason            2025-03-01 has no activity level, and the bill on line 35 covers it

    """
}

test "a mark that's neither yes nor no stops the run before anything is reported" {
  var files = Files { activity: activity_file("kiln_with_estimates.csv") }
  files.add_site("Kiln", "kiln_with_estimates.txt")
  files.mark_estimated("Kiln", ["2024-06-01"], mark: "maybe")
  expect files.refusal() == "bills: estimated: must be yes, no or blank, on line 7"
}

test "a site is rejected for an overlap, then for no work, and then for two temperatures" {
  // None of these three has a temperature for January 1, and each has two for January 3.
  var files = Files {}
  for (name, reading) in [
    ("Garage", "2025-01-04"),
    ("Annex", "2025-01-03"),
    ("Pool", "2025-01-03"),
  ] {
    files.bills.add("{name},2025-01-01,{reading},30\n{name},2025-01-04,2025-01-06,30\n")
    for day in 2..=6 { files.temperatures.add("{name},2025-01-0{day},4\n") }
    files.temperatures.add("{name},2025-01-03,5\n")
  }

  files.renovations.add("Pool,2025-10-01,2025-10-01\n")
  files.add_site("Library", "library_with_a_plain_saving.txt")
  files.renovations.add("Libary,2025-10-01,2025-10-01\n")
  expect files.report(rejected: 4) == """
    Garage: rejected
      Reason            the bills on lines 2 (2025-01-01 to 2025-01-04) and 3 (2025-01-04 to 2025-01-06) overlap

    Annex: rejected
      Reason            it has bills, but no renovation dates

    Pool: rejected
      Reason            2025-01-03 has two different temperatures

    Library: savings established
      Work              2025-10-01 to 2025-10-30, 1 bill left out
      Baseline          2024-10-02 to 2025-09-30, 12 bills, 364 days
      Model             base load with heating
        base load       304 a day
        heating         45.1 per degree-day below 14.5 °C
      Fit               scatter 6.0%, drift -9.1% a year
      After the work    2025-10-31 to 2026-02-28, 4 bills, 121 days
      Without the work  86,029 ± 6,990 at 95% confidence
      Actual use        68,713
      Reduction         17,316 (20.1%) ± 6,990 at 95% confidence

    Libary: rejected
      Reason            it has renovation dates, but no bills

    """
}

test "a year in Fahrenheit stops the run, without its option" {
  var files = Files {}
  files.add_site("Library", "library_in_fahrenheit.txt")
  expect files.refusal().starts_with("temperatures: temperature: must be from -90 to 60 °C")
}

test "a correction below zero stops the run, although the joined total is positive" {
  var files = Files {}
  files.bills.add("Pool,2025-01-01,2025-01-03,70\nPool,2025-01-04,2025-01-06,-10\n")
  files.mark_estimated("Pool", ["2025-01-01"])
  for day in 1..=6 { files.temperatures.add("Pool,2025-01-0{day},4\n") }
  files.renovations.add("Pool,2025-10-01,2025-10-01\n")
  expect files.refusal() == "bills: usage: must be 0, or from 1e-9 to 1e15, on line 3"
}
