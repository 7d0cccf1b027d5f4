// Reports that turn on the bills after the work.
import ./files { Files }

test "a fortnight's holiday isn't a saving" {
  var files = Files {}
  files.add_site("Office", "office_with_only_a_holiday_bill.txt")
  expect files.report() == """
    Office: no savings claimed, as the bills after the work cover under 84 days
      Work              2025-11-20 to 2025-12-19, 1 bill left out
      Baseline          2024-11-21 to 2025-11-19, 12 bills, 364 days
      Model             base load with heating
        base load       311 a day
        heating         20.6 per degree-day below 15 °C
      Fit               scatter 3.0%, drift -1.8% a year
      After the work    2025-12-20 to 2026-01-02, 1 bill, 14 days
      Without the work  7,548 (unreliable)
      Actual use        3,352

    """
}

test "a verdict needs 84 billed days after the work, and gaps don't count" {
  var files = Files {}
  files.add_site("Short", "83_days_after_the_work.txt")
  files.add_site("Enough", "84_days_after_the_work.txt")
  expect files.report() == """
    Short: no savings claimed, as the bills after the work cover under 84 days
      Work              2025-11-20 to 2025-12-19, 1 bill left out
      Baseline          2024-11-21 to 2025-11-19, 12 bills, 364 days
      Model             base load with heating
        base load       311 a day
        heating         20.6 per degree-day below 15 °C
      Fit               scatter 3.0%, drift -1.8% a year
      After the work    2025-12-20 to 2026-03-25, 3 bills, 83 days
      Without the work  43,782 (unreliable)
      Actual use        34,574

    Enough: savings established
      Work              2025-11-20 to 2025-12-19, 1 bill left out
      Baseline          2024-11-21 to 2025-11-19, 12 bills, 364 days
      Model             base load with heating
        base load       311 a day
        heating         20.6 per degree-day below 15 °C
      Fit               scatter 3.0%, drift -1.8% a year
      After the work    2025-12-20 to 2026-03-26, 3 bills, 84 days
      Without the work  44,265 ± 2,114 at 95% confidence
      Actual use        34,957
      Reduction         9,308 (21.0%) ± 2,114 at 95% confidence

    """
}

test "a dead meter is noted, but an estimate of 0 or a boiler's idle summer isn't" {
  var files = Files {}
  files.add_site("School", "school_with_a_dead_meter.txt")
  files.add_site("School with an estimate of 0", "school_with_an_estimate_of_0.txt")
  files.add_site("Boiler", "boiler_off_in_summer.txt")
  files.mark_estimated("School with an estimate of 0", ["2026-01-30"])
  expect files.report() == """
    School: savings established
      Work              2025-10-01 to 2025-10-30, 1 bill left out
      Baseline          2024-10-02 to 2025-09-30, 12 bills, 364 days
      Model             base load with heating
        base load       297 a day
        heating         36.2 per degree-day below 16.5 °C
      Fit               scatter 8.5%, drift 18.4% a year
      After the work    2025-10-31 to 2026-10-28, 12 bills, 363 days
      Without the work  184,480 ± 18,453 at 95% confidence
      Actual use        142,070
      Reduction         42,410 (23.0%) ± 18,453 at 95% confidence
      Note              the usage is 0 on 2 bills after the work, so check that the meter was working

    School with an estimate of 0: savings not established, as the change is within the uncertainty
      Work              2025-10-01 to 2025-10-30, 1 bill left out
      Estimated         1 bill joined to the next, 0 awaiting a reading
      Baseline          2024-10-02 to 2025-09-30, 12 bills, 364 days
      Model             base load with heating
        base load       297 a day
        heating         36.2 per degree-day below 16.5 °C
      Fit               scatter 8.5%, drift 18.4% a year
      After the work    2025-10-31 to 2026-10-28, 11 bills, 363 days
      Without the work  184,480 ± 18,453 at 95% confidence
      Actual use        186,079
      Reduction         -1,599 (-0.9%) ± 18,453 at 95% confidence

    Boiler: savings established
      Work              2025-10-01 to 2025-10-30, 1 bill left out
      Baseline          2024-10-02 to 2025-09-30, 12 bills, 364 days
      Model             base load with heating
        base load       0 a day
        heating         83.0 per degree-day below 13.5 °C
      Fit               scatter 12.1%, drift 31.9% a year
      After the work    2025-10-31 to 2026-10-28, 12 bills, 363 days
      Without the work  84,494 ± 14,626 at 95% confidence
      Actual use        68,261
      Reduction         16,233 (19.2%) ± 14,626 at 95% confidence
      Note              the usage is 0 on 1 bill after the work, so check that the meter was working

    """
}

test "bills between two renovations aren't after the work" {
  var files = Files {}
  files.add_site("Museum", "museum_renovated_twice.txt")  // This has the work in January.
  files.renovations.add("Museum,2025-10-01,2025-10-30\n")
  expect files.report() == """
    Museum: savings established
      Work              2025-10-01 to 2026-01-16, 4 bills left out
      Baseline          2024-10-02 to 2025-09-30, 12 bills, 364 days
      Model             base load with heating
        base load       313 a day
        heating         37.4 per degree-day below 16 °C
      Fit               scatter 5.8%, drift -11.5% a year
      After the work    2026-01-30 to 2026-07-02, 5 bills, 154 days
      Without the work  84,634 ± 6,696 at 95% confidence
      Actual use        67,286
      Reduction         17,348 (20.5%) ± 6,696 at 95% confidence

    """
}

test "a bill of 0 is noted before a balance point and a decline" {
  var files = Files {}
  files.add_site("Station", "station_with_every_note.txt")
  expect files.report() == """
    Station: savings established
      Work              2025-10-01 to 2025-10-30, 1 bill left out
      Baseline          2023-10-01 to 2025-09-30, 24 bills, 731 days
      Model             base load with heating
        base load       645 a day
        heating         41.1 per degree-day below 15.5 °C
      Fit               scatter 1.4%, drift -1.9% a year
      After the work    2025-10-31 to 2026-04-29, 6 bills, 181 days
      Without the work  272,557 ± 18,485 at 95% confidence
      Actual use        218,328
      Reduction         54,229 (19.9%) ± 18,485 at 95% confidence
      Note              the usage is 0 on 1 bill after the work, so check that the meter was working
      Note              the bills hardly show heating stop, so its balance point and the base load are uncertain
      Note              the margin includes 11,437 for a decline that began before the work

    """
}
