// The columns that a model is fitted to. Each load has one, with a value for each bill.
import ./observation { Observation }
import ./weather { Balance }

// What a load's use is in proportion to. That's days for the base load, degree-days for heating or
// cooling, and level-days for activity, where each day's level is counted from `origin`.
pub type Driver = days | degree_days(Balance) | level_days(origin: F64)

pub fn Driver.amount(self, seen: Observation) -> F64 {
  match self {
    :days => F64(seen.days())
    :degree_days(balance) => seen.degree_days(balance)
    :level_days(origin) => seen.level_days() - origin * F64(seen.days())
  }
}

pub fn Driver.column(self, bills: [Observation]) -> List<F64> {
  weighted(bills, seen => @amount(seen))
}

pub fn usage_column(bills: [Observation]) -> List<F64> { weighted(bills, seen => seen.bill.usage) }

// The variance of a bill's total grows with its days. So each amount is scaled in this way before
// it's fitted, which gives every day the same weight.
pub fn weighted(bills: [Observation], amount: fn(Observation) -> F64) -> List<F64> {
  bills.map(seen => amount(seen) / F64(seen.days()).sqrt())
}
