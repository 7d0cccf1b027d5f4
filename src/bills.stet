// A site's meter bills, and which of them come before and after the work.
import time { Date, DayNumber }

// A run of whole days that includes both of its ends.
pub data Period { first: DayNumber, last: DayNumber } where first <= last

pub fn Period.days(self) -> Int {
  claim result == range_list(@first, @last + 1).size

  @last - @first + 1
}

pub spec fn Period.covers(self, day: Int) -> Bool { @first <= day <= @last }

pub Period is Shown {
  fn text(self) -> Text {
    "{Date.from_day_number(@first)} to {Date.from_day_number(@last)}"
  }
}

// Energy in the meter's own unit. The limits keep the squares in a fit from overflowing or
// vanishing.
pub type Usage = F64 where it == 0.0 or 1e-9 <= it <= 1e15

// A row of the bills file. `line` is where it is in that file, for messages.
pub data Bill { period: Period, usage: Usage, line: Int, is_estimated: Bool = false }

// An actual bill, with any estimated ones that it puts right. Only their total can be trusted, so
// they count as one bill. It's only used if it has no gap, and its days are then those of `span`.
pub type Joined {
  pub readonly rows: List<Bill>,
  pub readonly span: Period,
  pub readonly usage: F64,
}
  claim is_run(@rows)
  claim @span.first == @rows[0].period.first and @span.last == @rows[@rows.size - 1].period.last
  claim every row in @rows {
    @span.first <= row.period.first and row.period.last <= @span.last
  }
  claim identical(@usage, @rows.sum(row => F64(row.usage)))

// No day is billed twice.
spec fn is_in_order(bills: [Bill]) -> Bool {
  every j in 0..bills.size {
    every i in 0..j { bills[i].period.last < bills[j].period.first }
  }
}

// Says that the last of these rows is an actual bill, and that all the others are estimated.
spec fn is_run(rows: [Bill]) -> Bool {
  rows.size > 0
    and is_in_order(rows)
    and every at in 0..rows.size { rows[at].is_estimated == (at < rows.size - 1) }
}

pub fn Joined.new(take rows: List<Bill>) -> Joined {
  proved require is_run(rows)

  span = Period { first: rows[0].period.first, last: rows[rows.size - 1].period.last }
  usage = rows.sum(row => F64(row.usage))
  Joined { rows, span, usage }
}

// Says that each day of the span is billed.
pub spec fn Joined.is_whole(self) -> Bool {
  every day: Int {
    if @span.covers(day) {
      any row in @rows { row.period.covers(day) }
    }
  }
}

// A gap may be the lost bill that put an estimate right, so not even the total can be trusted.
fn Joined.has_gap(self) -> Bool {
  claim result == not @is_whole()

  for at in 1..@rows.size {
    invariant every day: Int {
      if @span.first <= day <= @rows[at - 1].period.last {
        any row in @rows { row.period.covers(day) }
      }
    }

    next = @rows[at - 1].period.last + 1
    if @rows[at].period.first > next {
      prove @span.covers(next) and every row in @rows { not row.period.covers(next) }
      return true
    }
  }

  false
}

// A billed day that has no temperature, or no level. `bill` is the row that covers it.
pub data MissingDay { bill: Bill, day: DayNumber }

pub spec fn MissingDay.is_in(self, joined: Joined) -> Bool {
  joined.rows.has(@bill) and @bill.period.covers(@day)
}

pub fn Joined.missing(self, day: DayNumber) -> MissingDay {
  proved require @is_whole() and @span.covers(day)
  claim result.day == day and result.is_in(self)

  found = @rows.first_where(row => row.period.first <= day <= row.period.last)
  MissingDay { bill: found else panic("the bill has no gap"), day }
}

pub data Overlap { earlier: Bill, later: Bill }

// One site's bills, in order of date. Each is in one of `joined`, unless it's awaiting a reading.
pub type Ledger {
  pub readonly bills: List<Bill>,
  pub readonly joined: List<Joined>,
  pub readonly awaiting: List<Bill>,
}
  claim is_in_order(@bills)
  claim is_joining(@bills, @joined, @awaiting)

// Says that the bills are cut after each actual one, with none lost, repeated or moved.
spec fn is_joining(bills: [Bill], joined: [Joined], awaiting: [Bill]) -> Bool {
  identical(joined.flat_map(bill => bill.rows) + awaiting, bills)
    and (every row in awaiting { row.is_estimated })
    and every j in 0..joined.size {
      every i in 0..j { joined[i].span.last < joined[j].span.first }
    }
}

// Takes the bills in any order. There may be gaps between them.
pub fn Ledger.new(bills: [Bill]) -> Ledger {
  claim if succeeds { is_permutation(result.bills, bills) }
  claim if fails Overlap { earlier, later } {
    bills.has(earlier)
      and bills.has(later)
      and earlier.period.covers(later.period.first)
      and later.period.covers(later.period.first)
      and bills.count(bill => bill.period.covers(later.period.first)) >= 2
  }

  // Once they are in order, any overlap shows between two neighbors.
  sorted = bills.sorted_by(bill => bill.period.first)
  for at in 1..sorted.size {
    if sorted[at].period.first <= sorted[at - 1].period.last {
      fail Overlap { earlier: sorted[at - 1], later: sorted[at] }
    }
  }

  (joined, awaiting) = join(sorted)
  Ledger { bills: sorted, joined, awaiting }
}

// Also returns the estimated bills that no actual one follows.
fn join(bills: [Bill]) -> (List<Joined>, List<Bill>) {
  proved require is_in_order(bills)
  claim is_joining(bills, result.0, result.1)

  var joined = List<Joined>(), start = 0
  for at, bill in bills {
    invariant 0 <= start <= at and identical(joined.flat_map(one => one.rows), bills[..start])
    invariant every i in start..at { bills[i].is_estimated }

    if not bill.is_estimated {
      joined.push(Joined(copy bills[start..at + 1]))
      start = at + 1
    }
  }

  (joined, copy bills[start..])
}

// How many estimated bills are joined to the next.
pub fn Ledger.joins(self) -> Int {
  claim result + @awaiting.size == @bills.count(bill => bill.is_estimated)

  proof all_but_one_row_each_is_estimated(@joined)
  @joined.sum(bill => bill.rows.size - 1)
}

proof fn all_but_one_row_each_is_estimated(joined: [Joined]) {
  claim joined.flat_map(bill => bill.rows).count(row => row.is_estimated)
    == joined.sum(bill => bill.rows.size - 1)

  if joined.size > 0 { all_but_one_row_each_is_estimated(joined[..joined.size - 1]) }
}

// A bill that shares even one day with the work is neither before it nor after it.
fn Joined.touches(self, work: Period) -> Bool {
  work.first <= @span.last and @span.first <= work.last
}

// Only these may be used.
pub spec fn Ledger.whole_bills(self) -> [Joined] { @joined.filter(bill => bill.is_whole()) }

pub fn Ledger.before(self, work: Period) -> List<Joined> {
  @joined.filter(bill => bill.span.last < work.first and not bill.has_gap())
}

pub fn Ledger.after(self, work: Period) -> List<Joined> {
  @joined.filter(bill => bill.span.first > work.last and not bill.has_gap())
}

pub fn Ledger.count_during(self, work: Period) -> Int { @joined.count(bill => bill.touches(work)) }

// One that touches the work is already left out for that.
pub fn Ledger.count_with_gap(self, work: Period) -> Int {
  @joined.count(bill => bill.has_gap() and not bill.touches(work))
}
