import ./bills { Bill }
import ./buildings { bill, estimated, observe_each }

fn five_days() -> Weather {
  Weather { by_day: Map.of_pairs([(4, 2500), (0, -500), (1, 1000), (2, 1550), (3, 2000)]) }
}

fn observed(rows: [Bill]) -> Observation { with_weather([Joined(rows)], five_days())[0] }

test "a bill gets its first day, its last day and those between" {
  expect observed([bill(1, 3)]).temperatures == [1000, 1550, 2000]
  expect observed([bill(4, 4)]).temperatures == [2500]
}

test "a day with no temperature is named" {
  expect observed([bill(3, 6)]) fails MissingDay { day: 5, .. }
  expect observe_each(five_days(), [bill(0, 1), bill(-1, -1)]) fails MissingDay { day: -1, .. }
}

test "a joined bill gets its rows' days, and a missing one is named with its own row" {
  guess = estimated(0, 1)
  expect observed([guess, bill(2, 3)]).temperatures == [-500, 1000, 1550, 2000]
  expect observed([guess, bill(2, 5)]) fails MissingDay { bill: bill(2, 5), day: 5 }
}

test "degree-days are counted day by day, and not from the bill's mean" {
  seen = observed([bill(0, 4)])
  heating = Balance { load: :heating, temperature: 1550 }
  cooling = Balance { load: :cooling, temperature: 1550 }
  expect seen.degree_days(heating) == 20.5 + 5.5 and seen.active_days(heating) == 2
  expect seen.degree_days(cooling) == 4.5 + 9.5 and seen.active_days(cooling) == 2
}
