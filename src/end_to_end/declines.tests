// Reports on sites whose use was already changing before the work.
import ./files { Files, activity_file }

test "a decline that merely goes on isn't a saving" {
  var files = Files {}
  files.add_site("Depot", "depot_in_slow_decline.txt")
  expect files.report() == """
    Depot: savings not established, as the change is within the uncertainty
      Work              2025-06-01 to 2025-06-30, 1 bill left out
      Baseline          2023-06-04 to 2025-05-31, 24 bills, 728 days
      Model             base load with heating
        base load       310 a day
        heating         20.6 per degree-day below 15 °C
      Fit               scatter 2.1%, drift -1.8% a year
      After the work    2025-07-01 to 2026-07-01, 12 bills, 366 days
      Without the work  153,274 ± 12,305 at 95% confidence
      Actual use        149,209
      Reduction         4,065 (2.7%) ± 12,305 at 95% confidence
      Note              the margin includes 9,691 for a decline that began before the work

    """
}

test "a decline is judged at 90%, whatever the confidence level" {
  var files = Files {}
  files.add_site("Barely falling", "decline_just_short_of_90_percent.txt")
  files.add_site("Falling", "decline_just_past_90_percent.txt")
  expect files.report("--confidence 80") == """
    Barely falling: savings established
      Work              2025-06-01 to 2025-06-30, 1 bill left out
      Baseline          2024-05-31 to 2025-05-31, 12 bills, 366 days
      Model             base load with heating
        base load       308 a day
        heating         18.7 per degree-day below 16.5 °C
      Fit               scatter 2.7%, drift -5.9% a year
      After the work    2025-07-01 to 2026-06-28, 12 bills, 363 days
      Without the work  155,522 ± 2,434 at 80% confidence
      Actual use        116,958
      Reduction         38,564 (24.8%) ± 2,434 at 80% confidence

    Falling: savings not established, as the change is within the uncertainty
      Work              2025-06-01 to 2025-06-30, 1 bill left out
      Baseline          2024-06-01 to 2025-05-31, 12 bills, 365 days
      Model             base load with heating
        base load       308 a day
        heating         18.2 per degree-day below 16 °C
      Fit               scatter 2.8%, drift -6.7% a year
      After the work    2025-07-01 to 2026-06-29, 12 bills, 364 days
      Without the work  150,308 ± 33,175 at 80% confidence
      Actual use        118,261
      Reduction         32,047 (21.3%) ± 33,175 at 80% confidence
      Note              the margin includes 29,500 for a decline that began before the work

    """
}

test "a decline that's significant at 99% is noted too, and a rise isn't allowed for" {
  var files = Files {}
  files.add_site("Archive", "archive_declining_at_99_percent.txt")
  files.add_site("Growing", "use_slowly_rising.txt")
  expect files.report() == """
    Archive: savings established
      Work              2025-06-01 to 2025-06-30, 1 bill left out
      Baseline          2023-06-03 to 2025-05-31, 24 bills, 729 days
      Model             base load with heating
        base load       305 a day
        heating         20.1 per degree-day below 15.5 °C
      Fit               scatter 1.2%, drift -1.7% a year
      After the work    2025-07-01 to 2025-12-29, 6 bills, 182 days
      Without the work  70,153 ± 4,025 at 95% confidence
      Actual use        58,331
      Reduction         11,822 (16.9%) ± 4,025 at 95% confidence
      Note              the margin includes 2,402 for a decline that began before the work

    Growing: savings not established, as use rose by more than the uncertainty
      Work              2025-06-01 to 2025-06-30, 1 bill left out
      Baseline          2023-06-03 to 2025-05-31, 24 bills, 729 days
      Model             base load with heating
        base load       294 a day
        heating         19.9 per degree-day below 15.5 °C
      Fit               scatter 1.1%, drift 1.5% a year
      After the work    2025-07-01 to 2025-12-29, 6 bills, 182 days
      Without the work  67,892 ± 1,291 at 95% confidence
      Actual use        69,422
      Reduction         -1,530 (-2.3%) ± 1,291 at 95% confidence

    """
}

test "a decline that's steeper than the baseline measured isn't a saving" {
  var files = Files {}
  files.add_site("Shop", "shop_declining_faster_than_measured.txt")
  expect files.report() == """
    Shop: savings not established, as the change is within the uncertainty
      Work              2025-10-01 to 2025-10-30, 1 bill left out
      Baseline          2024-10-02 to 2025-09-30, 12 bills, 364 days
      Model             base load with cooling
        base load       320 a day
        cooling         40.9 per degree-day above 20 °C
      Fit               scatter 1.6%, drift -4.3% a year
      After the work    2025-10-31 to 2026-10-28, 12 bills, 363 days
      Without the work  128,218 ± 17,586 at 95% confidence
      Actual use        115,731
      Reduction         12,487 (9.7%) ± 17,586 at 95% confidence
      Note              the margin includes 15,122 for a decline that began before the work

    """
}

test "a growing staff doesn't hide a decline" {
  var files = Files { activity: activity_file("office_hiring_as_use_falls.csv") }
  for name in ["Office", "Office without levels"] {
    files.add_site(name, "office_hiring_as_use_falls.txt")
  }

  expect files.report() == """
    Office: no savings claimed, as the baseline fails its fit checks
      Work              2025-10-01 to 2025-10-30, 1 bill left out
      Baseline          2023-10-01 to 2025-09-30, 24 bills, 731 days
      Model             base load with heating and activity
        base load       419 a day
        heating         45.5 per degree-day below 16 °C
        activity        0 a day per unit of level
      Fit               scatter 6.2%, drift -6.6% a year
      Failed check      use was already changing by over 2.0% a year
      After the work    2025-10-31 to 2026-11-01, 12 bills, 367 days
      Without the work  244,210 (unreliable)
      Actual use        211,030

    Office without levels: no savings claimed, as the baseline fails its fit checks
      Work              2025-10-01 to 2025-10-30, 1 bill left out
      Baseline          2023-10-01 to 2025-09-30, 24 bills, 731 days
      Model             base load with heating
        base load       419 a day
        heating         45.5 per degree-day below 16 °C
      Fit               scatter 6.0%, drift -6.6% a year
      Failed check      use was already changing by over 2.0% a year
      After the work    2025-10-31 to 2026-11-01, 12 bills, 367 days
      Without the work  244,210 (unreliable)
      Actual use        211,030

    """
}

test "the drift without levels is used only if it shows a decline more clearly" {
  var files = Files { activity: activity_file("studio_and_clinic.csv") }
  files.add_site("Studio", "studio_whose_levels_hide_a_decline.txt")
  files.add_site("Clinic", "clinic_with_no_clear_decline.txt")
  expect files.report() == """
    Studio: savings not established, as the change is within the uncertainty
      Work              2025-10-01 to 2025-10-30, 1 bill left out
      Baseline          2023-10-01 to 2025-09-30, 24 bills, 731 days
      Model             base load with heating and activity
        base load       419 a day
        heating         43.2 per degree-day below 16 °C
        activity        0 a day per unit of level
      Fit               scatter 3.8%, drift -2.9% a year
      After the work    2025-10-31 to 2026-10-31, 12 bills, 366 days
      Without the work  245,268 ± 37,398 at 95% confidence
      Actual use        222,388
      Reduction         22,880 (9.3%) ± 37,398 at 95% confidence
      Note              the margin includes 25,913 for a decline that began before the work

    Clinic: savings established
      Work              2025-10-01 to 2025-10-30, 1 bill left out
      Baseline          2023-10-01 to 2025-09-30, 24 bills, 731 days
      Model             base load with heating and activity
        base load       412 a day
        heating         43.1 per degree-day below 14.5 °C
        activity        0 a day per unit of level
      Fit               scatter 4.7%, drift -4.7% a year
      After the work    2025-10-31 to 2026-10-29, 12 bills, 364 days
      Without the work  221,624 ± 13,229 at 95% confidence
      Actual use        190,299
      Reduction         31,325 (14.1%) ± 13,229 at 95% confidence

    """
}

test "if both drifts are declines, only the clearer counts, even if it's the gentler" {
  var files = Files { activity: activity_file("bank_with_two_declines.csv") }
  files.add_site("Bank", "bank_with_two_declines.txt")
  expect files.report() == """
    Bank: savings not established, as the change is within the uncertainty
      Work              2025-10-01 to 2025-10-30, 1 bill left out
      Baseline          2023-10-04 to 2025-09-30, 24 bills, 728 days
      Model             base load with heating and activity
        base load       303 a day
        heating         41.4 per degree-day below 15.5 °C
        activity        0 a day per unit of level
      Fit               scatter 1.5%, drift -2.0% a year
      After the work    2025-10-31 to 2026-05-01, 6 bills, 183 days
      Without the work  122,127 ± 9,244 at 95% confidence
      Actual use        119,097
      Reduction         3,030 (2.5%) ± 9,244 at 95% confidence
      Note              the margin includes 4,572 for a decline that began before the work

    """
}
