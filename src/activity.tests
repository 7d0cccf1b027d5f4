import time { DayNumber }
import ./buildings { bill, climate, observe_each, spell }
import ./observation { Observation, spread }

fn observed(spells: [Spell], first: DayNumber, last: DayNumber) -> Observation {
  observe_each(climate(1), [bill(first, last)], spells)[0]
}

test "a bill's level is the mean over its own days" {
  seen = observed([spell(5, 2_000_000, 8.0), spell(-9, 2, 2.0), spell(3, 4, 0.0)], 2, 6)
  expect seen.levels == [2.0, 0.0, 0.0, 8.0, 8.0]
  expect seen.level_days() == 18.0 and seen.level() == 3.6
}

test "the first day with no level is named, unless the site has no levels at all" {
  expect observed([spell(0, 2), spell(5, 6)], 0, 9) fails MissingDay { day: 3, .. }
  expect observed([], 0, 9).levels.is_empty()
}

test "the earliest overlap is named, even if its levels agree" {
  expect Calendar([spell(50, 59), spell(55, 56), spell(9, 19), spell(0, 9)]) fails Overlap {
    earlier: spell(0, 9),
    later: spell(9, 19),
  }
}

// This has the rounding errors of a month's mean.
fn mean_of(level: Level) -> F64 { observed([spell(0, 30, level)], 0, 30).level() }

test "a level exactly at a limit is within it, in any unit" (digits: u16) {
  unit = (F64(digits) + 1.0) * each(1e-7, 0.1, 1e6)
  expect Spread { lowest: mean_of(999.0 * unit), highest: mean_of(1000.0 * unit) }.is_steady()
  expect not Spread { lowest: 998.999 * unit, highest: 1000.0 * unit }.is_steady()

  (lowest, least, most) = each((999.0, 998.0, 1001.0), (700.0, 600.0, 1100.0))
  usual = Spread { lowest: mean_of(lowest * unit), highest: mean_of(1000.0 * unit) }
  expect usual.allows(mean_of(least * unit)) and not usual.allows((least - 0.001) * unit)
  expect usual.allows(mean_of(most * unit)) and not usual.allows((most + 0.001) * unit)
}

test "a baseline that was always closed allows no activity at all" {
  closed = spread([observed([spell(0, 30, 0.0)], 0, 30)])
  expect closed.is_steady() and closed.allows(0.0) and not closed.allows(1e-9 / 31.0)
}

type Small = Int where 0 <= it <= 20

test "a day gets the level of the one row that covers it" (rows: List<(Small, Small)>, day: Small) {
  spells = rows.map(((first, extra)) => spell(first, first + extra / 4, F64(extra)))
  for shared in 0..30 {
    if spells.count(one => one.period.first <= shared <= one.period.last) > 1 {
      _ = Calendar(spells) catch overlap {
        expect overlap.later.period.first == shared
        return
      }

      panic("the overlap was missed")
    }
  }

  match spells.first_where(one => one.period.first <= day <= one.period.last) {
    some(own) => expect observed(spells, day, day).level() == own.level
    none if spells.is_empty() => expect observed(spells, day, day).level() == 0.0
    none => expect observed(spells, day, day) fails MissingDay { .. }
  }
}
