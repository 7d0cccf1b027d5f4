import ./buildings { bill, estimated }

test "a period includes both of its ends" {
  expect Period { first: 0, last: 30 }.days() == 31
  expect "{Period { first: 0, last: 30 }}" == "1970-01-01 to 1970-01-31"
}

test "bills are put in order, and may touch or leave gaps" {
  expect Ledger([bill(40, 49), bill(10, 19), bill(0, 9)]).bills
    == [bill(0, 9), bill(10, 19), bill(40, 49)]
  expect Ledger([]).bills.is_empty()
}

test "one shared day, a repeated bill and a bill inside another are all overlaps" {
  expect Ledger([bill(9, 19), bill(0, 9)]) fails Overlap { earlier: bill(0, 9), later: bill(9, 19) }
  expect Ledger([bill(0, 9), bill(0, 9)]) fails Overlap { .. }
  expect Ledger([bill(5, 6), bill(50, 59), bill(0, 30)]) fails Overlap { .. }
}

type Small = Int where 0 <= it <= 20

test "bills are rejected exactly when some day is billed twice" (spans: List<(Small, Small)>) {
  bills = spans.map(((first, extra)) => bill(first, first + extra / 4))
  var is_billed_twice = false
  for day in 0..30 {
    if bills.count(b => b.period.first <= day <= b.period.last) > 1 { is_billed_twice = true }
  }

  if is_billed_twice {
    expect Ledger(bills) fails Overlap { .. }
  } else {
    expect Ledger(bills).bills.size == bills.size
  }
}

test "a bill that touches the work is neither before nor after it" {
  ledger = Ledger([bill(0, 9), bill(10, 19), bill(20, 29), bill(30, 39)])
  expect ledger.before(Period { first: 19, last: 20 }) == [Joined([bill(0, 9)])]
  expect ledger.after(Period { first: 19, last: 20 }) == [Joined([bill(30, 39)])]
  expect ledger.before(Period { first: 10, last: 29 }) == [Joined([bill(0, 9)])]
  expect ledger.after(Period { first: 10, last: 29 }) == [Joined([bill(30, 39)])]
}

test "estimated bills are joined to the next actual one by date" {
  ledger = Ledger([bill(30, 39), estimated(20, 29), bill(0, 9), bill(40, 49), estimated(10, 19)])
  expect ledger.joined.map(one => (one.span, one.usage)) == [
    (Period { first: 0, last: 9 }, 1.0),
    (Period { first: 10, last: 39 }, 3.0),
    (Period { first: 40, last: 49 }, 1.0),
  ]
  expect ledger.awaiting.is_empty()
}

test "estimated bills that no actual one follows await a reading" {
  ledger = Ledger([estimated(20, 29), estimated(10, 19), bill(0, 9)])
  expect ledger.joined == [Joined([bill(0, 9)])]
  expect ledger.awaiting == [estimated(10, 19), estimated(20, 29)]
  expect Ledger([estimated(0, 9)]).joined.is_empty()
}

test "joining hides no overlap, and nor does awaiting a reading" {
  expect Ledger([estimated(0, 10), bill(10, 19)]) fails Overlap { .. }
  expect Ledger([bill(0, 10), estimated(10, 19)]) fails Overlap { .. }
}

test "a joined bill's total may be over a row's limit" {
  rows = [estimated(0, 9), bill(10, 19)].map(row => Bill { ..row, usage: 1e15 })
  expect Ledger(rows).joined[0].usage == 2e15
}
