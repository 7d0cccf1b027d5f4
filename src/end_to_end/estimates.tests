// Reports on sites that have estimated bills.
import ./files { Files, activity_file, bills_file }

test "estimates spoil a sound baseline only if they aren't marked" {
  var files = Files {}
  files.add_site("Flats", "flats_with_poor_estimates.txt")
  files.add_site("Flats unmarked", "flats_with_poor_estimates.txt")
  files.mark_estimated("Flats", ["2024-11-29", "2025-03-03", "2025-12-30"])
  expect files.report() == """
    Flats: savings established
      Work              2025-10-01 to 2025-10-30, 1 bill left out
      Estimated         3 bills joined to the next, 0 awaiting a reading
      Baseline          2024-10-02 to 2025-09-30, 10 bills, 364 days
      Model             base load with heating
        base load       42.1 a day
        heating         78.8 per degree-day below 17 °C
      Fit               scatter 7.2%, drift 22.7% a year
      After the work    2025-10-31 to 2026-10-28, 11 bills, 363 days
      Without the work  191,958 ± 18,071 at 95% confidence
      Actual use        163,357
      Reduction         28,601 (14.9%) ± 18,071 at 95% confidence

    Flats unmarked: no savings claimed, as the baseline fails its fit checks
      Work              2025-10-01 to 2025-10-30, 1 bill left out
      Baseline          2024-10-02 to 2025-09-30, 12 bills, 364 days
      Model             base load with heating
        base load       71.7 a day
        heating         104 per degree-day below 14 °C
      Fit               scatter 46.3%, drift 126.2% a year
      Failed check      the scatter is over 20.0%
      After the work    2025-10-31 to 2026-10-28, 12 bills, 363 days
      Without the work  184,772 (unreliable)
      Actual use        163,357

    """
}

test "runs of estimates are joined by date, however the file orders and spells them" {
  var files = Files {}
  files.add_site("Depot", "depot_with_runs_of_estimates.txt")
  files.bills = bills_file("depot_in_reverse_order.csv")
  expect files.report() == """
    Depot: savings established
      Work              2025-10-01 to 2025-10-30, 1 bill left out
      Estimated         7 bills joined to the next, 1 awaiting a reading
      Baseline          2023-10-03 to 2025-09-30, 19 bills, 729 days
      Model             base load with heating
        base load       55.1 a day
        heating         92.7 per degree-day below 15.5 °C
      Fit               scatter 2.8%, drift 0.6% a year
      After the work    2025-10-31 to 2026-10-01, 9 bills, 336 days
      Without the work  180,464 ± 8,184 at 95% confidence
      Actual use        158,972
      Reduction         21,492 (11.9%) ± 8,184 at 95% confidence

    """
}

test "joining can leave a year with too few bills" {
  var files = Files {}
  files.add_site("Chapel", "chapel_with_estimates.txt")
  files.add_site("Chapel with a fourth estimate", "chapel_with_estimates.txt")
  files.mark_estimated("Chapel", ["2024-11-02", "2025-02-02", "2025-06-02"])
  files.mark_estimated("Chapel with a fourth estimate", [
    "2024-11-02", "2025-02-02", "2025-04-03", "2025-06-02",
  ])
  expect files.report() == """
    Chapel: savings established
      Work              2025-10-01 to 2025-10-30, 1 bill left out
      Estimated         3 bills joined to the next, 0 awaiting a reading
      Baseline          2024-10-02 to 2025-09-30, 9 bills, 364 days
      Model             base load with heating
        base load       54.9 a day
        heating         85.3 per degree-day below 16 °C
      Fit               scatter 8.2%, drift 19.8% a year
      After the work    2025-10-31 to 2026-10-28, 12 bills, 363 days
      Without the work  189,970 ± 21,683 at 95% confidence
      Actual use        163,357
      Reduction         26,613 (14.0%) ± 21,683 at 95% confidence

    Chapel with a fourth estimate: no savings claimed, as there are too few bills before the work
      Work              2025-10-01 to 2025-10-30, 1 bill left out
      Estimated         4 bills joined to the next, 0 awaiting a reading
      Baseline          8 bills

    """
}

test "a joined bill is kept or set aside whole, by the mean level of all its days" {
  var files = Files { activity: activity_file("kiln_with_estimates.csv") }
  files.add_site("Kiln", "kiln_with_estimates.txt")
  files.mark_estimated("Kiln", ["2024-06-01", "2025-03-01", "2025-05-01"])
  expect files.report() == """
    Kiln: savings established
      Work              2025-01-01 to 2025-01-31, 1 bill left out
      Estimated         3 bills joined to the next, 0 awaiting a reading
      Baseline          2024-01-01 to 2024-12-31, 11 bills, 366 days
      Model             base load with activity
        base load       100 a day
        activity        5.00 a day per unit of level
      Fit               scatter 0.1%, drift 0.0% a year
      Set aside         2025-05-01 to 2025-06-30, 1 bill, 61 days, for unusual activity
      After the work    2025-02-01 to 2025-07-31, 3 bills, 120 days
      Without the work  51,370 ± 96 at 95% confidence
      Actual use        46,233
      Reduction         5,137 (10.0%) ± 96 at 95% confidence

    """
}

test "a low estimate that's awaiting a reading is no saving, and doesn't count towards the 84 days" {
  var files = Files {}
  files.add_site("Surgery", "surgery_with_a_low_last_bill.txt")

  // This site's last two bills have no temperatures.
  files.add_site("Surgery with two unread", "surgery_with_a_low_last_bill.txt", skip_last: 2)
  files.bills.add("Surgery with two unread,2025-12-30,2026-01-29,26434\n")
  files.bills.add("Surgery with two unread,2026-01-30,2026-02-28,15690\n")

  files.add_site("Surgery with four unread", "surgery_with_a_low_last_bill.txt")
  files.mark_estimated("Surgery", ["2026-01-30"])
  files.mark_estimated("Surgery with two unread", ["2025-12-30", "2026-01-30"])
  files.mark_estimated("Surgery with four unread", [
    "2025-10-31", "2025-12-02", "2025-12-30", "2026-01-30",
  ])
  expect files.report() == """
    Surgery: savings not established, as the change is within the uncertainty
      Work              2025-10-01 to 2025-10-30, 1 bill left out
      Estimated         0 bills joined to the next, 1 awaiting a reading
      Baseline          2024-10-02 to 2025-09-30, 12 bills, 364 days
      Model             base load with heating
        base load       64.4 a day
        heating         96.2 per degree-day below 15 °C
      Fit               scatter 7.4%, drift -17.2% a year
      After the work    2025-10-31 to 2026-01-29, 3 bills, 91 days
      Without the work  89,336 ± 8,726 at 95% confidence
      Actual use        89,388
      Reduction         -52 (-0.1%) ± 8,726 at 95% confidence

    Surgery with two unread: no savings claimed, as the bills after the work cover under 84 days
      Work              2025-10-01 to 2025-10-30, 1 bill left out
      Estimated         0 bills joined to the next, 2 awaiting a reading
      Baseline          2024-10-02 to 2025-09-30, 12 bills, 364 days
      Model             base load with heating
        base load       64.4 a day
        heating         96.2 per degree-day below 15 °C
      Fit               scatter 7.4%, drift -17.2% a year
      After the work    2025-10-31 to 2025-12-29, 2 bills, 60 days
      Without the work  62,009 (unreliable)
      Actual use        62,954

    Surgery with four unread: no savings claimed, as there are no bills after the work
      Work              2025-10-01 to 2025-10-30, 1 bill left out
      Estimated         0 bills joined to the next, 4 awaiting a reading
      Baseline          2024-10-02 to 2025-09-30, 12 bills, 364 days
      Model             base load with heating
        base load       64.4 a day
        heating         96.2 per degree-day below 15 °C
      Fit               scatter 7.4%, drift -17.2% a year

    """
}

test "a low estimate whose correction is lost is no saving" {
  var files = Files {}
  files.add_site("Flats", "flats_with_a_lost_correction.txt")
  files.mark_estimated("Flats", ["2026-01-01"])
  expect files.report() == """
    Flats: savings not established, as the change is within the uncertainty
      Work              2025-10-01 to 2025-10-30, 1 bill left out
      Estimated         1 bill joined to the next, 0 awaiting a reading, 1 joined bill left out for a gap
      Baseline          2024-09-29 to 2025-09-30, 12 bills, 367 days
      Model             base load with heating
        base load       103 a day
        heating         96.5 per degree-day below 15 °C
      Fit               scatter 6.4%, drift 13.2% a year
      After the work    2025-10-31 to 2026-10-30, 9 bills, 275 days
      Without the work  109,199 ± 11,470 at 95% confidence
      Actual use        107,992
      Reduction         1,207 (1.1%) ± 11,470 at 95% confidence

    """
}

test "a gap of even a day leaves a joined bill out, and one across the work counts only there" {
  var files = Files {}
  files.add_site("Depot", "depot_with_gaps.txt")
  files.add_site("Surgery", "surgery_with_a_gap.txt")
  files.mark_estimated("Depot", ["2024-01-02", "2024-02-03", "2025-08-30", "2026-03-30"])
  files.mark_estimated("Surgery", ["2025-12-02"])
  expect files.report() == """
    Depot: savings established
      Work              2025-10-01 to 2025-10-30, 1 bill left out
      Estimated         4 bills joined to the next, 0 awaiting a reading, 2 joined bills left out for a gap
      Baseline          2023-10-03 to 2025-08-29, 19 bills, 576 days
      Model             base load with heating
        base load       96.7 a day
        heating         93.4 per degree-day below 15.5 °C
      Fit               scatter 4.7%, drift -2.1% a year
      After the work    2025-11-28 to 2026-10-31, 8 bills, 245 days
      Without the work  165,068 ± 7,076 at 95% confidence
      Actual use        132,303
      Reduction         32,765 (19.8%) ± 7,076 at 95% confidence

    Surgery: no savings claimed, as the bills after the work cover under 84 days
      Work              2025-10-01 to 2025-10-30, 1 bill left out
      Estimated         1 bill joined to the next, 0 awaiting a reading, 1 joined bill left out for a gap
      Baseline          2024-10-02 to 2025-09-30, 12 bills, 364 days
      Model             base load with heating
        base load       104 a day
        heating         96.3 per degree-day below 15 °C
      Fit               scatter 7.2%, drift -16.2% a year
      After the work    2025-10-31 to 2026-02-28, 2 bills, 62 days
      Without the work  62,769 (unreliable)
      Actual use        51,283

    """
}
