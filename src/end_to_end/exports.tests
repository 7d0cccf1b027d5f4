// Reports from files as other programs write them.
import ./files { Files, bills_file }

test "a spreadsheet's order, case, quotes, spaces and extra columns change nothing" {
  var library = Files {}
  library.add_site("Library", "library_with_a_plain_saving.txt")
  var files = Files {
    bills: bills_file("library_from_a_spreadsheet.csv"),
    temperatures: "DATE,TEMPERATURE,SITE\r\n2025-01-01,3,Airport\r\n",
    renovations: "Site,Work,First_Day,Last_Day\r\n",
  }

  files.renovations.add("\"Library, north\u{a0}\",New boiler,2025-10-01,2025-10-30\r\n")
  for row in library.temperatures.lines()[1..] {
    files.temperatures.add("{row.trim_prefix("Library,")},\"Library, north\"\r\n")
  }

  // The first day is given twice, with the same temperature.
  files.temperatures.add("2024-10-02,10.7,\"Library, north\"\r\n")
  expect files.report() == """
    Library, north: savings established
      Work              2025-10-01 to 2025-10-30, 1 bill left out
      Baseline          2024-10-02 to 2025-09-30, 12 bills, 364 days
      Model             base load with heating
        base load       304 a day
        heating         45.1 per degree-day below 14.5 °C
      Fit               scatter 6.0%, drift -9.1% a year
      After the work    2025-10-31 to 2026-02-28, 4 bills, 121 days
      Without the work  86,029 ± 6,990 at 95% confidence
      Actual use        68,713
      Reduction         17,316 (20.1%) ± 6,990 at 95% confidence

    """
}
