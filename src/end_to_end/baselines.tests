// Reports on baselines that are near the limits of what they can show.
import ./files { Files }

test "a mild winter isn't a saving on half-yearly bills" {
  var files = Files {}
  files.add_site("Hall", "hall_with_half_yearly_bills.txt")
  expect files.report() == """
    Hall: no savings claimed, as the baseline fails its fit checks
      Work              2025-07-18 to 2025-08-16, 1 bill left out
      Baseline          2021-01-16 to 2025-07-17, 9 bills, 1,644 days
      Model             base load only
        base load       500 a day
      Fit               scatter 4.7%, drift -0.3% a year
      Failed check      the bills of up to 135 days cover 0 days, and 180 are needed
      After the work    2025-08-17 to 2026-08-14, 2 bills, 363 days
      Without the work  181,631 (unreliable)
      Actual use        154,078

    """
}

test "bills of up to 135 days have to cover 180" {
  var files = Files {}
  files.add_site("Barn on 179", "barn_with_179_days_in_short_bills.txt")
  files.add_site("Barn on 180", "barn_with_180_days_in_short_bills.txt")
  files.add_site("Barn with a bill of 135", "barn_with_a_bill_of_135_days.txt")
  expect files.report() == """
    Barn on 179: no savings claimed, as the baseline fails its fit checks
      Work              2025-10-01 to 2025-10-30, 1 bill left out
      Baseline          2024-07-07 to 2025-09-30, 11 bills, 451 days
      Model             base load with heating
        base load       300 a day
        heating         40.3 per degree-day below 15.5 °C
      Fit               scatter 2.2%, drift -1.1% a year
      Failed check      the bills of up to 135 days cover 179 days, and 180 are needed
      After the work    2025-10-31 to 2026-02-27, 4 bills, 120 days
      Without the work  89,046 (unreliable)
      Actual use        72,047

    Barn on 180: savings established
      Work              2025-10-01 to 2025-10-30, 1 bill left out
      Baseline          2024-07-06 to 2025-09-30, 11 bills, 452 days
      Model             base load with heating
        base load       299 a day
        heating         40.4 per degree-day below 15.5 °C
      Fit               scatter 1.9%, drift -1.0% a year
      After the work    2025-10-31 to 2026-02-27, 4 bills, 120 days
      Without the work  89,111 ± 3,100 at 95% confidence
      Actual use        72,047
      Reduction         17,064 (19.1%) ± 3,100 at 95% confidence

    Barn with a bill of 135: savings established
      Work              2025-10-01 to 2025-10-30, 1 bill left out
      Baseline          2024-07-08 to 2025-09-30, 11 bills, 450 days
      Model             base load with heating
        base load       300 a day
        heating         40.3 per degree-day below 15.5 °C
      Fit               scatter 2.2%, drift -1.3% a year
      After the work    2025-10-31 to 2026-02-27, 4 bills, 120 days
      Without the work  89,053 ± 3,506 at 95% confidence
      Actual use        72,047
      Reduction         17,006 (19.1%) ± 3,506 at 95% confidence

    """
}

test "a drift that can't be measured is printed as unknown" {
  var files = Files {}
  files.add_site("Kiosk", "kiosk_with_ten_daily_bills.txt")
  expect files.report() == """
    Kiosk: no savings claimed, as the baseline fails its fit checks
      Work              2025-07-20 to 2025-07-30, 0 bills left out
      Baseline          2025-07-01 to 2025-07-10, 10 bills, 10 days
      Model             base load with cooling
        base load       250 a day
        cooling         100 per degree-day above 12.5 °C
      Fit               scatter 0.1%, drift unknown
      Failed check      the bills cover 10 days, and 330 are needed
      Failed check      the bills cover 1 of the 12 calendar months
      Failed check      a drift over time can't be told from the weather
      After the work    2025-07-31 to 2025-07-31, 1 bill, 1 day
      Without the work  500 (unreliable)
      Actual use        201
      Note              the bills hardly show cooling stop, so its balance point and the base load are uncertain

    """
}

test "a balance point is noted as uncertain if under 10 days show its load stop" {
  var files = Files {}
  files.add_site("Nine", "nine_days_without_heating.txt")
  files.add_site("Ten", "ten_days_without_heating.txt")
  expect files.report() == """
    Nine: savings not established, as the change is within the uncertainty
      Work              2025-06-01 to 2025-06-30, 1 bill left out
      Baseline          2024-06-02 to 2025-05-31, 12 bills, 364 days
      Model             base load with heating
        base load       383 a day
        heating         41.4 per degree-day below 11 °C
      Fit               scatter 3.5%, drift -9.5% a year
      After the work    2025-07-01 to 2025-12-27, 6 bills, 180 days
      Without the work  126,295 ± 35,802 at 95% confidence
      Actual use        102,635
      Reduction         23,660 (18.7%) ± 35,802 at 95% confidence
      Note              the bills hardly show heating stop, so its balance point and the base load are uncertain
      Note              the margin includes 25,325 for a decline that began before the work

    Ten: savings established
      Work              2025-06-01 to 2025-06-30, 1 bill left out
      Baseline          2024-06-02 to 2025-05-31, 12 bills, 364 days
      Model             base load with heating
        base load       352 a day
        heating         38.7 per degree-day below 12 °C
      Fit               scatter 2.3%, drift 0.9% a year
      After the work    2025-07-01 to 2025-12-28, 6 bills, 181 days
      Without the work  125,908 ± 4,454 at 95% confidence
      Actual use        106,590
      Reduction         19,318 (15.3%) ± 4,454 at 95% confidence

    """
}

test "a baseline needs some use, and every month, though one may be estimated" {
  var files = Files {}
  files.add_site("New wing", "new_wing_with_no_earlier_use.txt")
  files.add_site("Theatre", "theatre_with_one_july_bill.txt")
  files.bills = files.bills.replace("Theatre,2025-07-01,2025-07-31,9118\n", "")
  files.add_site("Theatre with an estimated July", "theatre_with_one_july_bill.txt")
  files.mark_estimated("Theatre with an estimated July", ["2025-06-03", "2025-07-01"])
  expect files.report() == """
    New wing: no savings claimed, as nothing was used before the work
      Work              2025-10-01 to 2025-10-30, 1 bill left out
      Baseline          12 bills

    Theatre: no savings claimed, as the baseline fails its fit checks
      Work              2025-10-01 to 2025-10-30, 1 bill left out
      Baseline          2023-10-03 to 2025-09-30, 21 bills, 637 days
      Model             base load with heating
        base load       297 a day
        heating         39.4 per degree-day below 15.5 °C
      Fit               scatter 4.7%, drift 3.1% a year
      Failed check      the bills cover 11 of the 12 calendar months
      After the work    2025-10-31 to 2026-03-03, 4 bills, 124 days
      Without the work  87,849 (unreliable)
      Actual use        71,292

    Theatre with an estimated July: savings established
      Work              2025-10-01 to 2025-10-30, 1 bill left out
      Estimated         2 bills joined to the next, 0 awaiting a reading
      Baseline          2023-10-03 to 2025-09-30, 20 bills, 668 days
      Model             base load with heating
        base load       297 a day
        heating         39.4 per degree-day below 15.5 °C
      Fit               scatter 4.7%, drift 3.1% a year
      After the work    2025-10-31 to 2026-03-03, 4 bills, 124 days
      Without the work  87,848 ± 4,807 at 95% confidence
      Actual use        71,292
      Reduction         16,556 (18.8%) ± 4,807 at 95% confidence

    """
}
