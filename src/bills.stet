// A site's meter bills, and which of them come before and after the work.
import time { Date, DayNumber }

// A run of whole days that includes both of its ends.
pub data Period { first: DayNumber, last: DayNumber } where first <= last

pub fn Period.days(self) -> Int { @last - @first + 1 }

pub spec fn Period.covers(self, day: Int) -> Bool { @first <= day <= @last }

pub Period is Shown {
  fn text(self) -> Text {
    "{Date.from_day_number(@first)} to {Date.from_day_number(@last)}"
  }
}

// Energy in the meter's own unit. The limits keep the squares in a fit from overflowing or
// vanishing.
pub type Usage = F64 where it == 0.0 or 1e-9 <= it <= 1e15

// A row of the bills file. `line` is where it is in that file, for messages.
pub data Bill { period: Period, usage: Usage, line: Int, is_estimated: Bool = false }

// An actual bill, with any estimated ones that it puts right. Only their total can be trusted, so
// they count as one bill. `span` includes any gaps between them.
pub type Joined {
  pub readonly rows: List<Bill>,
  pub readonly span: Period,
  pub readonly usage: F64,
}

pub fn Joined.new(take rows: List<Bill>) -> Joined {
  require not rows.is_empty()

  span = Period { first: rows[0].period.first, last: rows[rows.size - 1].period.last }
  usage = rows.sum(row => F64(row.usage))
  Joined { rows, span, usage }
}

// Nothing was billed for a gap between the rows, so its days would pass for savings if they
// counted.
pub fn Joined.days(self) -> Int { @rows.sum(row => row.period.days()) }

// Each day that these rows cover.
pub spec fn dates(rows: [Bill]) -> [Int] {
  rows.flat_map(row => range_list(row.period.first, row.period.last + 1))
}

pub data Overlap { earlier: Bill, later: Bill }

// One site's bills, in order of date. Each is in one of `joined`, unless it's awaiting a reading.
pub type Ledger {
  pub readonly bills: List<Bill>,
  pub readonly joined: List<Joined>,
  pub readonly awaiting: List<Bill>,
}
  // No day is billed twice.
  claim every j in 0..@bills.size {
    every i in 0..j { @bills[i].period.last < @bills[j].period.first }
  }

// Takes the bills in any order. There may be gaps between them.
pub fn Ledger.new(bills: [Bill]) -> Ledger {
  claim if succeeds { is_permutation(result.bills, bills) }
  claim if fails Overlap { earlier, later } {
    bills.has(earlier)
      and bills.has(later)
      and earlier.period.covers(later.period.first)
      and later.period.covers(later.period.first)
      and bills.count(bill => bill.period.covers(later.period.first)) >= 2
  }

  // Once they are in order, any overlap shows between two neighbors.
  sorted = bills.sorted_by(bill => bill.period.first)
  for at in 1..sorted.size {
    if sorted[at].period.first <= sorted[at - 1].period.last {
      fail Overlap { earlier: sorted[at - 1], later: sorted[at] }
    }
  }

  (joined, awaiting) = join(sorted)
  Ledger { bills: sorted, joined, awaiting }
}

// Also returns the estimated bills that no actual one follows.
fn join(bills: [Bill]) -> (List<Joined>, List<Bill>) {
  var joined = List<Joined>(), start = 0
  for at, bill in bills {
    if not bill.is_estimated {
      joined.push(Joined(copy bills[start..at + 1]))
      start = at + 1
    }
  }

  (joined, copy bills[start..])
}

// How many estimated bills are joined to the next.
pub fn Ledger.joins(self) -> Int { @joined.sum(bill => bill.rows.size - 1) }

// A bill that shares even one day with the work is neither before it nor after it.
pub fn Ledger.before(self, work: Period) -> List<Joined> {
  @joined.filter(bill => bill.span.last < work.first)
}

pub fn Ledger.after(self, work: Period) -> List<Joined> {
  @joined.filter(bill => bill.span.first > work.last)
}
