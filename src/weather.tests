import ./buildings { bill, estimated }

fn alone(first: DayNumber, last: DayNumber) -> Joined { Joined([bill(first, last)]) }

fn five_days() -> Weather {
  Weather { by_day: Map.of_pairs([(4, 2500), (0, -500), (1, 1000), (2, 1550), (3, 2000)]) }
}

test "a bill gets its first day, its last day and those between" {
  expect five_days().observe(alone(1, 3)).temperatures == [1000, 1550, 2000]
  expect five_days().observe(alone(4, 4)).temperatures == [2500]
}

test "a day with no temperature is named" {
  expect five_days().observe(alone(3, 6)) fails MissingDay { day: 5, .. }
  expect five_days().observe_all([alone(0, 1), alone(-1, -1)]) fails MissingDay { day: -1, .. }
}

test "a joined bill gets its rows' days, and a missing one is named with its own row" {
  guess = estimated(0, 1)
  expect five_days().observe(Joined([guess, bill(2, 3)])).temperatures == [-500, 1000, 1550, 2000]
  expect five_days().observe(Joined([guess, bill(2, 5)])) fails MissingDay {
    bill: bill(2, 5),
    day: 5,
  }
}

test "degree-days are counted day by day, and not from the bill's mean" {
  seen = five_days().observe(alone(0, 4))
  heating = Balance { load: :heating, temperature: 1550 }
  cooling = Balance { load: :cooling, temperature: 1550 }
  expect seen.degree_days(heating) == 20.5 + 5.5 and seen.active_days(heating) == 2
  expect seen.degree_days(cooling) == 4.5 + 9.5 and seen.active_days(cooling) == 2
}

test Scale.temperature {
  :celsius, 12.346    => 1235
  :celsius, -0.29     => -29
  :celsius, 60.0      => 6000
  :celsius, 60.01     => none
  :celsius, -99.0     => none
  :fahrenheit, -130.0 => -13_000
  :fahrenheit, 140.0  => 14_000
}
