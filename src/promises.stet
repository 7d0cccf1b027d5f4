// What the claims on `assess` mean, in the same order. None of this runs. It has its own copies of
// the limits, so that a slip in the code can't change both.
part of sites

// Rejections.

spec fn Site.is_acceptable(self) -> Bool {
  not @bills.is_empty()
    and not @renovations.is_empty()
    and @disputed_day is none
    and @bills_no_day_twice()
    and @gives_no_day_two_levels()
}

spec fn Site.bills_no_day_twice(self) -> Bool {
  every day: Int { @bills.count(bill => bill.period.covers(day)) <= 1 }
}

spec fn Site.gives_no_day_two_levels(self) -> Bool {
  every day: Int { @activity.count(spell => spell.period.covers(day)) <= 1 }
}

spec fn Site.has_fault(self, reason: Rejection) -> Bool {
  match reason {
    :no_bills => @bills.is_empty()
    :no_renovation => @renovations.is_empty()
    :overlap(pair) => @bills.count(bill => bill.period.covers(pair.later.period.first)) >= 2
    :missing_temperature(missing) => @was_needed(missing) and not @weather.by_day.has(missing.day)
    :disputed_temperature(day) => @disputed_day == day
    :only_activity => @bills.is_empty() and @renovations.is_empty()
    :activity_overlap(pair) =>
      @activity.count(spell => spell.period.covers(pair.later.period.first)) >= 2
    :missing_level(missing) => @was_needed(missing) and activity.is_gap(@activity, missing.day)
  }
}

spec fn Site.was_needed(self, missing: MissingDay) -> Bool {
  any Ledger.new(_) returned ledger { @has_ledger(ledger) and @needs(ledger, missing) }
}

// Says that the day is in a whole bill from before or after the work.
spec fn Site.needs(self, ledger: Ledger, missing: MissingDay) -> Bool {
  any bill in ledger.whole_bills() {
    missing.is_in(bill) and (@is_before_work(bill) or @is_after_work(bill))
  }
}

// Estimated bills.

// A ledger's own claims say how its rows are joined.
spec fn Site.has_ledger(self, ledger: Ledger) -> Bool { is_permutation(ledger.bills, @bills) }

// Bills left out.

spec fn Site.counts_bills(self, made: Assessment) -> Bool {
  made.bills_before == made.ledger.whole_bills().count(bill => @is_before_work(bill))
    and made.bills_during == made.ledger.joined.count(bill => @is_during_work(bill))
    and made.bills_with_gap
      == made.ledger.joined.count(bill => not bill.is_whole() and not @is_during_work(bill))
}

// Before the work.

// However the bills were joined, none of their rows awaits a reading or reaches into the work.
spec fn Site.may_learn_from(self, bills: [Observation]) -> Bool {
  (any Ledger.new(_) returned ledger { @has_ledger(ledger) and @is_all_before(ledger, bills) })
    and every seen in bills {
      every row in seen.bill.rows {
        @is_settled(row) and every work in @renovations { row.period.last < work.first }
      }
    }
}

spec fn Site.reports_baseline(self, made: Assessment) -> Bool {
  match made.finding {
    :unfittable(reason) => baseline.learn failed reason
    :no_verdict(_, learned, _) | :compared(Comparison { baseline: learned, .. }) =>
      was_learned(learned) and @is_all_before(made.ledger, learned.bills)
  }
}

spec fn was_learned(learned: Baseline) -> Bool {
  any baseline.learn(_, _) returned made { identical(made, learned) }
}

// Says that these are all of the ledger's whole bills from before the work, once each, and no
// others.
spec fn Site.is_all_before(self, ledger: Ledger, observations: [Observation]) -> Bool {
  @owns(ledger, observations)
    and is_in_order(observations)
    and (every seen in observations { @is_before_work(seen.bill) })
    and every bill in ledger.whole_bills() {
      if @is_before_work(bill) { includes(observations, bill) }
    }
}

// After the work.

// No bill's activity is unusual, and none of their rows awaits a reading or reaches into the work.
spec fn Site.may_estimate_from(self, learned: Baseline, bills: [Observation]) -> Bool {
  (any Ledger.new(_) returned ledger { @has_ledger(ledger) and @is_some_after(ledger, bills) })
    and (every seen in bills { observation.spread(learned.bills).allows(seen.level()) })
    and every seen in bills {
      every row in seen.bill.rows {
        @is_settled(row) and every work in @renovations { row.period.first > work.last }
      }
    }
}

spec fn Site.reports_later_bills(self, made: Assessment) -> Bool {
  match made.finding {
    :unfittable(_) => true
    :no_verdict(_, learned, later) => @is_split(made.ledger, learned, later)
    :compared(found) => @is_split(made.ledger, found.baseline, found.after)
  }
}

// Says that each of the ledger's whole bills from after the work is either kept or set aside, once,
// and that it's kept exactly if the baseline's levels allow its own.
spec fn Site.is_split(self, ledger: Ledger, learned: Baseline, later: Later) -> Bool {
  usual = observation.spread(learned.bills)
  @is_some_after(ledger, later.kept)
    and @is_some_after(ledger, later.set_aside)
    and (every seen in later.kept { usual.allows(seen.level()) })
    and (every seen in later.set_aside { not usual.allows(seen.level()) })
    and every bill in ledger.whole_bills() {
      if @is_after_work(bill) {
        includes(later.kept, bill) != includes(later.set_aside, bill)
      }
    }
}

spec fn Site.is_all_after(self, ledger: Ledger, observations: [Observation]) -> Bool {
  @is_some_after(ledger, observations) and every bill in ledger.whole_bills() {
    if @is_after_work(bill) { includes(observations, bill) }
  }
}

spec fn Site.is_some_after(self, ledger: Ledger, observations: [Observation]) -> Bool {
  @owns(ledger, observations)
    and is_in_order(observations)
    and every seen in observations { @is_after_work(seen.bill) }
}

// The fit checks.

// Says that there's a verdict exactly if the checks allow one, and otherwise a true reason.
spec fn Site.follows_checks(self, made: Assessment) -> Bool {
  match made.finding {
    :unfittable(:too_few_bills) => made.bills_before < if @activity.is_empty() { 9 } else { 10 }
    :unfittable(:no_usage) => every bill in made.ledger.whole_bills() {
      if @is_before_work(bill) { bill.usage == 0.0 }
    }
    :no_verdict(reason, learned, later) => is_obstacle(reason, learned, later)
    :compared(found) => found.baseline.quality.is_sound()
      and billed_days(found.baseline.bills.filter(seen => seen.days() <= 135)) >= 180
      and billed_days(found.after.kept) >= 84
  }
}

spec fn is_obstacle(reason: Obstacle, learned: Baseline, later: Later) -> Bool {
  is_sound = learned.quality.is_sound()
  count = later.kept.size + later.set_aside.size
  days = billed_days(later.kept) + billed_days(later.set_aside)
  match reason {
    :failed_checks => not is_sound
    :no_bills_after => is_sound and count == 0
    :too_few_days_after => is_sound and count > 0 and days < 84
    :unusual_activity => is_sound and days >= 84 and billed_days(later.kept) < 84
  }
}

spec fn billed_days(observations: [Observation]) -> Int { observations.sum(seen => seen.days()) }

// The figures and the headline.

// Says that the estimate is the one that was made from this baseline and these later bills.
spec fn was_estimated(found: Comparison, confidence: Confidence) -> Bool {
  any savings.estimate(learned, later, level) returned made {
    identical(learned, found.baseline)
      and identical(later, found.after.kept)
      and level == confidence
      and identical(made, found.estimate)
  }
}

spec fn follows_margin(found: Comparison) -> Bool {
  made = found.estimate
  (found.verdict is :established)
    == (made.actual < made.expected and made.expected - made.actual > made.margin)
}

// Terms that several promises share.

spec fn is_whole_work(renovations: [Period], work: Period) -> Bool {
  (every one in renovations { work.first <= one.first and one.last <= work.last })
    and (any one in renovations { one.first == work.first })
    and any one in renovations { one.last == work.last }
}

spec fn Site.is_before_work(self, bill: Joined) -> Bool {
  every work in @renovations { bill.span.last < work.first }
}

spec fn Site.is_after_work(self, bill: Joined) -> Bool {
  every work in @renovations { bill.span.first > work.last }
}

spec fn Site.is_during_work(self, bill: Joined) -> Bool {
  not @is_before_work(bill) and not @is_after_work(bill)
}

// Says that these are the ledger's own bills, each with the site's weather and levels for its own
// days. README.md has this under "A bill's days".
spec fn Site.owns(self, ledger: Ledger, observations: [Observation]) -> Bool {
  every seen in observations {
    @weather.matches(seen.bill.span, seen.temperatures)
      and activity.matches(@activity, seen.bill.span, seen.levels)
      and any bill in ledger.joined { identical(bill, seen.bill) }
  }
}

// The bills are in order of date, so none of them is there twice.
spec fn is_in_order(observations: [Observation]) -> Bool {
  every j in 0..observations.size {
    every i in 0..j {
      observations[i].bill.span.last < observations[j].bill.span.first
    }
  }
}

spec fn includes(observations: [Observation], bill: Joined) -> Bool {
  any seen in observations { identical(seen.bill, bill) }
}

// Says that the meter was read at the end of this row, or later.
spec fn Site.is_settled(self, row: Bill) -> Bool {
  any actual in @bills {
    not actual.is_estimated and row.period.last <= actual.period.last
  }
}

// These are quicker to prove once here than for each of the findings.
proof fn rows_are_apart_and_settled(site: Site, ledger: Ledger) {
  require site.has_ledger(ledger)
  claim site.bills_no_day_twice()
  claim every bill in ledger.joined {
    every row in bill.rows { site.is_settled(row) }
  }
}
