// Reports on sites that have levels of activity.
import ./files { Files, activity_file }

test "a factory's slow year isn't a saving, and a site with no levels is judged without them" {
  var files = Files { activity: activity_file("factory_with_a_slow_year.csv") }
  files.add_site("Factory", "factory_with_a_slow_year.txt")
  files.add_site("Factory without levels", "factory_with_a_slow_year.txt")
  expect files.report() == """
    Factory: savings not established, as the change is within the uncertainty
      Work              2025-10-01 to 2025-10-30, 1 bill left out
      Baseline          2024-10-03 to 2025-09-30, 12 bills, 363 days
      Model             base load with heating and activity
        base load       370 a day
        heating         16.7 per degree-day below 18 °C
        activity        30.5 a day per unit of level
      Fit               scatter 3.7%, drift -6.3% a year
      After the work    2025-10-31 to 2026-10-28, 12 bills, 363 days
      Without the work  585,165 ± 42,819 at 95% confidence
      Actual use        585,886
      Reduction         -721 (-0.1%) ± 42,819 at 95% confidence

    Factory without levels: savings established
      Work              2025-10-01 to 2025-10-30, 1 bill left out
      Baseline          2024-10-03 to 2025-09-30, 12 bills, 363 days
      Model             base load only
        base load       2,150 a day
      Fit               scatter 19.6%, drift -18.1% a year
      After the work    2025-10-31 to 2026-10-28, 12 bills, 363 days
      Without the work  780,542 ± 137,653 at 95% confidence
      Actual use        585,886
      Reduction         194,656 (24.9%) ± 137,653 at 95% confidence

    """
}

test "a school's holidays don't hide its saving" {
  var files = Files { activity: activity_file("school_with_holidays.csv") }
  files.add_site("School", "school_with_holidays.txt")
  expect files.report() == """
    School: savings established
      Work              2025-07-25 to 2025-08-23, 1 bill left out
      Baseline          2024-07-24 to 2025-07-24, 12 bills, 366 days
      Model             base load with heating and activity
        base load       111 a day
        heating         8.20 per degree-day below 19 °C
        activity        171 a day per unit of level
      Fit               scatter 3.8%, drift -0.4% a year
      After the work    2025-08-24 to 2026-08-21, 12 bills, 363 days
      Without the work  110,310 ± 4,015 at 95% confidence
      Actual use        97,369
      Reduction         12,941 (11.7%) ± 4,015 at 95% confidence

    """
}

test "neither the activity load nor the base load is negative" {
  var files = Files { activity: activity_file("hall_and_press.csv") }
  files.add_site("Hall", "hall_with_no_activity_load.txt")
  files.add_site("Press", "press_with_no_base_load.txt")
  expect files.report() == """
    Hall: savings established
      Work              2025-07-17 to 2025-08-15, 1 bill left out
      Baseline          2024-07-18 to 2025-07-16, 12 bills, 364 days
      Model             base load with heating and activity
        base load       445 a day
        heating         26.4 per degree-day below 17 °C
        activity        0 a day per unit of level
      Fit               scatter 4.9%, drift 0.0% a year
      Set aside         2025-10-16 to 2026-04-17, 3 bills, 92 days, for unusual activity
      After the work    2025-08-16 to 2026-08-13, 9 bills, 271 days
      Without the work  159,831 ± 9,934 at 95% confidence
      Actual use        138,590
      Reduction         21,241 (13.3%) ± 9,934 at 95% confidence

    Press: savings established
      Work              2025-07-17 to 2025-08-15, 1 bill left out
      Baseline          2024-07-18 to 2025-07-16, 12 bills, 364 days
      Model             base load with activity
        base load       0 a day
        activity        29.0 a day per unit of level
      Fit               scatter 2.1%, drift 1.2% a year
      Set aside         2025-10-16 to 2026-04-17, 3 bills, 92 days, for unusual activity
      After the work    2025-08-16 to 2026-08-13, 9 bills, 271 days
      Without the work  357,355 ± 8,384 at 95% confidence
      Actual use        310,659
      Reduction         46,696 (13.1%) ± 8,384 at 95% confidence

    """
}

test "the refits for a decline, and for heating that may not stop, allow for activity" {
  var files = Files { activity: activity_file("hotel_and_lodge.csv") }
  files.add_site("Hotel", "hotel_declining_in_fahrenheit.txt")
  files.add_site("Lodge", "lodge_always_heated_in_fahrenheit.txt")
  expect files.report("--fahrenheit --confidence 90") == """
    Hotel: savings established
      Work              2025-03-26 to 2025-04-24, 1 bill left out
      Baseline          2023-03-28 to 2025-03-25, 24 bills, 729 days
      Model             base load with heating, cooling and activity
        base load       495 a day
        heating         18.8 per degree-day below 65 °F
        cooling         34.4 per degree-day above 66 °F
        activity        13.2 a day per unit of level
      Fit               scatter 1.4%, drift -1.1% a year
      After the work    2025-04-25 to 2026-04-22, 12 bills, 363 days
      Without the work  628,588 ± 30,552 at 90% confidence
      Actual use        544,426
      Reduction         84,162 (13.4%) ± 30,552 at 90% confidence
      Note              the margin includes 24,708 for a decline that began before the work

    Lodge: savings established
      Work              2025-06-15 to 2025-07-14, 1 bill left out
      Baseline          2024-06-14 to 2025-06-14, 12 bills, 366 days
      Model             base load with heating and activity
        base load       458 a day
        heating         19.4 per degree-day below 62 °F
        activity        8.52 a day per unit of level
      Fit               scatter 5.0%, drift 8.5% a year
      After the work    2025-07-15 to 2026-07-13, 12 bills, 364 days
      Without the work  529,515 ± 21,667 at 90% confidence
      Actual use        473,581
      Reduction         55,934 (10.6%) ± 21,667 at 90% confidence
      Note              the bills hardly show heating stop, so its balance point and the base load are uncertain

    """
}

test "a closure that the baseline never saw is set aside, and doesn't count towards the 84 days" {
  var files = Files { activity: activity_file("office_closures.csv") }
  files.add_site("Office", "office_closed_on_one_of_four_bills.txt")
  files.add_site("Office on three bills", "office_closed_on_one_of_four_bills.txt", skip_last: 1)
  files.add_site("Office on two bills", "office_closed_on_one_of_four_bills.txt", skip_last: 2)
  files.add_site("Office on half days", "office_closed_on_one_of_four_bills.txt")
  expect files.report() == """
    Office: savings not established, as the change is within the uncertainty
      Work              2025-10-01 to 2025-10-30, 1 bill left out
      Baseline          2024-10-02 to 2025-09-30, 12 bills, 364 days
      Model             base load with heating
        base load       296 a day
        heating         19.9 per degree-day below 15.5 °C
      Fit               scatter 3.2%, drift 7.7% a year
      Set aside         2025-11-30 to 2026-01-01, 1 bill, 33 days, for unusual activity
      After the work    2025-10-31 to 2026-02-27, 3 bills, 87 days
      Without the work  45,111 ± 2,248 at 95% confidence
      Actual use        45,760
      Reduction         -649 (-1.4%) ± 2,248 at 95% confidence

    Office on three bills: no savings claimed, as activity after the work is unlike the baseline's
      Work              2025-10-01 to 2025-10-30, 1 bill left out
      Baseline          2024-10-02 to 2025-09-30, 12 bills, 364 days
      Model             base load with heating
        base load       296 a day
        heating         19.9 per degree-day below 15.5 °C
      Fit               scatter 3.2%, drift 7.7% a year
      Set aside         2025-11-30 to 2026-01-01, 1 bill, 33 days, for unusual activity
      After the work    2025-10-31 to 2026-01-31, 2 bills, 60 days
      Without the work  30,254 (unreliable)
      Actual use        30,528

    Office on two bills: no savings claimed, as the bills after the work cover under 84 days
      Work              2025-10-01 to 2025-10-30, 1 bill left out
      Baseline          2024-10-02 to 2025-09-30, 12 bills, 364 days
      Model             base load with heating
        base load       296 a day
        heating         19.9 per degree-day below 15.5 °C
      Fit               scatter 3.2%, drift 7.7% a year
      Set aside         2025-11-30 to 2026-01-01, 1 bill, 33 days, for unusual activity
      After the work    2025-10-31 to 2025-11-29, 1 bill, 30 days
      Without the work  13,017 (unreliable)
      Actual use        13,342

    Office on half days: no savings claimed, as activity after the work is unlike the baseline's
      Work              2025-10-01 to 2025-10-30, 1 bill left out
      Baseline          2024-10-02 to 2025-09-30, 12 bills, 364 days
      Model             base load with heating
        base load       296 a day
        heating         19.9 per degree-day below 15.5 °C
      Fit               scatter 3.2%, drift 7.7% a year
      Set aside         2025-10-31 to 2026-02-27, 4 bills, 120 days, for unusual activity

    """
}

test "a bill exactly at the limit is kept, and an activity load needs ten bills" {
  var files = Files { activity: activity_file("kilns_at_the_limits.csv") }
  files.add_site("Kiln", "kiln_with_exact_bills.txt")
  files.add_site("Kiln on nine bills", "kiln_with_exact_bills.txt", skip_first: 3)
  files.add_site("Kiln on ten bills", "kiln_with_exact_bills.txt", skip_first: 2)
  expect files.report() == """
    Kiln: savings established
      Work              2025-01-01 to 2025-01-31, 1 bill left out
      Baseline          2024-01-01 to 2024-12-31, 12 bills, 366 days
      Model             base load with activity
        base load       100 a day
        activity        5.00 a day per unit of level
      Fit               scatter 0.1%, drift 0.0% a year
      Set aside         2025-04-01 to 2025-05-31, 2 bills, 61 days, for unusual activity
      After the work    2025-02-01 to 2025-07-31, 4 bills, 120 days
      Without the work  57,520 ± 90 at 95% confidence
      Actual use        51,768
      Reduction         5,752 (10.0%) ± 90 at 95% confidence

    Kiln on nine bills: no savings claimed, as there are too few bills before the work
      Work              2025-01-01 to 2025-01-31, 1 bill left out
      Baseline          9 bills

    Kiln on ten bills: no savings claimed, as the baseline fails its fit checks
      Work              2025-01-01 to 2025-01-31, 1 bill left out
      Baseline          2024-03-01 to 2024-12-31, 10 bills, 306 days
      Model             base load with activity
        base load       100 a day
        activity        5.00 a day per unit of level
      Fit               scatter 0.1%, drift 0.0% a year
      Failed check      the bills cover 306 days, and 330 are needed
      Failed check      the bills cover 10 of the 12 calendar months
      Set aside         2025-04-01 to 2025-05-31, 2 bills, 61 days, for unusual activity
      After the work    2025-02-01 to 2025-07-31, 4 bills, 120 days
      Without the work  57,520 (unreliable)
      Actual use        51,768

    """
}
