// How busy a site was on each day, and which levels a baseline can be trusted at.
import ./bills { Joined, MissingDay, Period, Usage }
import ./rounding { negligible }

// Levels that differ by no more than this share of the highest say nothing about an activity load.
const steady_share = 0.001

// An activity load is trusted this far past the levels that it was fitted to, as a share of the
// highest.
const reach_share = 0.1

// In any unit, such as rooms let or tonnes a day. It has usage's limits, for the same reason.
pub type Level = Usage

// A run of days that each had this level. `line` is where it is in its file, for messages.
pub data Spell { period: Period, level: Level, line: Int }

pub data Overlap { earlier: Spell, later: Spell }

// One site's spells, in order of date.
pub type Calendar { pub readonly spells: List<Spell> }
  // No day has two levels.
  claim every j in 0..@spells.size {
    every i in 0..j { @spells[i].period.last < @spells[j].period.first }
  }

// Takes the spells in any order, and fails with the overlap that begins first.
pub fn Calendar.new(spells: [Spell]) -> Calendar {
  claim if succeeds { is_permutation(result.spells, spells) }
  claim if succeeds {
    every day: Int { spells.count(spell => spell.period.covers(day)) <= 1 }
  }

  claim if fails Overlap { later, .. } {
    spells.count(spell => spell.period.covers(later.period.first)) >= 2
  }

  sorted = spells.sorted_by(spell => spell.period.first)
  for at in 1..sorted.size {
    if sorted[at].period.first <= sorted[at - 1].period.last {
      fail Overlap { earlier: sorted[at - 1], later: sorted[at] }
    }
  }

  prove every j in 0..sorted.size {
    every i in 0..j { sorted[i].period.last < sorted[j].period.first }
  }

  prove every day: Int { sorted.count(spell => spell.period.covers(day)) <= 1 }
  Calendar { spells: sorted }
}

spec fn has_level(spells: [Spell], day: Int, level: Level) -> Bool {
  any spell in spells { spell.period.covers(day) and identical(spell.level, level) }
}

// Says that these are the levels of the period's days, all of them and no others.
pub spec fn matches(spells: [Spell], period: Period, levels: [Level]) -> Bool {
  levels.size == (if spells.is_empty() { 0 } else { period.days() })
    and every at in 0..levels.size { has_level(spells, period.first + at, levels[at]) }
}

pub spec fn is_gap(spells: [Spell], day: Int) -> Bool {
  not spells.is_empty() and every spell in spells { not spell.period.covers(day) }
}

// A spell may run to the year 9999, so it's searched for, and never spread out into its days.
fn Calendar.level_on(self, day: Int) -> Level? {
  claim match result {
    some(level) => has_level(@spells, day, level)
    none => every one in @spells { not one.period.covers(day) }
  }

  spell = try @spells.get(@spells.partition_point(one => one.period.last < day))
  if spell.period.first <= day { spell.level } else { none }
}

// A missing day is never skipped or guessed, unless the site has no levels at all.
pub fn Calendar.levels_for(self, bill: Joined) -> List<Level> {
  proved require bill.is_whole()
  claim if succeeds { matches(@spells, bill.span, result) }
  claim if fails MissingDay(missing) { missing.is_in(bill) and is_gap(@spells, missing.day) }

  if @spells.is_empty() { return [] }

  var levels = List<Level>()
  for day in bill.span.first..bill.span.last + 1 {
    levels.push(@level_on(day) else fail bill.missing(day))
  }

  levels
}

// The lowest and the highest of some bills' levels.
pub data Spread { lowest: F64, highest: F64 }

// A little is added, so that a level that's exactly at a limit is within it in every unit.
fn Spread.allowance(self, share: F64) -> F64 { (share + negligible) * @highest }

pub fn Spread.is_steady(self) -> Bool { @highest - @lowest <= @allowance(steady_share) }

// Says whether a baseline with this spread can be trusted at this level.
pub fn Spread.allows(self, level: F64) -> Bool {
  reach = @allowance(if @is_steady() { steady_share } else { reach_share })
  @lowest - reach <= level <= @highest + reach
}
