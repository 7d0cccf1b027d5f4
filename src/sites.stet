// Takes one site from its bills, weather and renovation dates to a finding.
import time { DayNumber }
import ./activity { Calendar, Spell }
import ./baseline { Baseline, Unfittable }
import ./bills { Bill, Joined, Ledger, MissingDay, Overlap, Period }
import ./observation { Observation, total_days, with_levels, with_weather }
import ./regression { Confidence }
import ./savings { Estimate, Verdict }
import ./weather { Scale, Weather }

// Over less time than this, a holiday could pass for savings.
pub const min_days_after = 84

// All that the files say about a site. `disputed_day` is one that was given two temperatures.
pub data Site {
  bills: List<Bill> = [],
  weather: Weather = Weather {},
  renovations: List<Period> = [],
  disputed_day: DayNumber? = none,
  activity: List<Spell> = [],
}

// A fault in a site's data, which has to be mended before the site can be assessed.
pub type Rejection =
  | no_bills
  | no_renovation
  | overlap(Overlap)
  | missing_temperature(MissingDay)
  | disputed_temperature(DayNumber)
  | only_activity
  | activity_overlap(activity.Overlap)
  | missing_level(MissingDay)

// The bills after the work. The baseline says little about levels of activity that it never saw, so
// a bill with such a level is set aside.
pub data Later { kept: List<Observation>, set_aside: List<Observation> }

pub data Comparison { baseline: Baseline, after: Later, estimate: Estimate, verdict: Verdict }

// Why a site that has a model gets no verdict.
pub type Obstacle = failed_checks | no_bills_after | too_few_days_after | unusual_activity

pub type Finding =
  | unfittable(Unfittable)
  | no_verdict(Obstacle, Baseline, Later)
  | compared(Comparison)

pub data Assessment {
  work: Period,
  ledger: Ledger,
  bills_before: Int,
  bills_during: Int,
  bills_with_gap: Int,  // apart from those that are counted as during the work
  finding: Finding,
}

// Several renovations count as one piece of work, so that none of them is part of the baseline.
fn whole_work(renovations: [Period]) -> Period? {
  claim (result is none) == renovations.is_empty()
  claim if result is some(work) {
    renovations.all(one => work.first <= one.first and one.last <= work.last)
      and renovations.any(one => one.first == work.first)
      and renovations.any(one => one.last == work.last)
  }

  var work = try renovations.first()
  for one in renovations {
    work = Period { first: min(work.first, one.first), last: max(work.last, one.last) }
  }

  work
}

// A ledger's own claims say how its rows are joined.
spec fn Site.has_ledger(self, ledger: Ledger) -> Bool { is_permutation(ledger.bills, @bills) }

// Says that these are the ledger's own bills, each with the site's weather and levels for its own
// days.
spec fn Site.owns(self, ledger: Ledger, observations: [Observation]) -> Bool {
  every seen in observations {
    @weather.matches(seen.bill.span, seen.temperatures)
      and activity.matches(@activity, seen.bill.span, seen.levels)
      and any bill in ledger.joined { identical(bill, seen.bill) }
  }
}

spec fn Site.is_before_work(self, bill: Joined) -> Bool {
  every work in @renovations { bill.span.last < work.first }
}

spec fn Site.is_after_work(self, bill: Joined) -> Bool {
  every work in @renovations { bill.span.first > work.last }
}

// The bills are in order of date, so none of them is there twice.
spec fn is_in_order(observations: [Observation]) -> Bool {
  every j in 0..observations.size {
    every i in 0..j {
      observations[i].bill.span.last < observations[j].bill.span.first
    }
  }
}

spec fn includes(observations: [Observation], bill: Joined) -> Bool {
  any seen in observations { identical(seen.bill, bill) }
}

// Says that these are all of the ledger's whole bills from before the work, once each, and no
// others.
spec fn Site.is_all_before(self, ledger: Ledger, observations: [Observation]) -> Bool {
  @owns(ledger, observations)
    and is_in_order(observations)
    and (every seen in observations { @is_before_work(seen.bill) })
    and every bill in ledger.whole_bills() {
      if @is_before_work(bill) { includes(observations, bill) }
    }
}

spec fn Site.is_some_after(self, ledger: Ledger, observations: [Observation]) -> Bool {
  @owns(ledger, observations)
    and is_in_order(observations)
    and every seen in observations { @is_after_work(seen.bill) }
}

spec fn Site.is_all_after(self, ledger: Ledger, observations: [Observation]) -> Bool {
  @is_some_after(ledger, observations) and every bill in ledger.whole_bills() {
    if @is_after_work(bill) { includes(observations, bill) }
  }
}

// Says that each of the ledger's whole bills from after the work is either kept or set aside, once,
// and that it's kept exactly if the baseline's levels allow its own.
spec fn Site.is_split(self, ledger: Ledger, learned: Baseline, later: Later) -> Bool {
  usual = observation.spread(learned.bills)
  @is_some_after(ledger, later.kept)
    and @is_some_after(ledger, later.set_aside)
    and (every seen in later.kept { usual.allows(seen.level()) })
    and (every seen in later.set_aside { not usual.allows(seen.level()) })
    and every bill in ledger.whole_bills() {
      if @is_after_work(bill) {
        includes(later.kept, bill) != includes(later.set_aside, bill)
      }
    }
}

// Says that the meter was read at the end of this row, or later.
spec fn Site.is_settled(self, row: Bill) -> Bool {
  any actual in @bills {
    not actual.is_estimated and row.period.last <= actual.period.last
  }
}

// Says that the day is in a whole bill from before or after the work.
spec fn Site.is_needed(self, gap: MissingDay) -> Bool {
  gap.bill.period.covers(gap.day)
    and any Ledger.new(_) returned ledger {
      @has_ledger(ledger) and any bill in ledger.whole_bills() {
        bill.rows.has(gap.bill) and (@is_before_work(bill) or @is_after_work(bill))
      }
    }
}

spec fn Site.has_fault(self, reason: Rejection) -> Bool {
  match reason {
    :no_bills => @bills.is_empty()
    :no_renovation => @renovations.is_empty()
    :overlap(pair) => @bills.count(bill => bill.period.covers(pair.later.period.first)) >= 2
    :missing_temperature(gap) => @is_needed(gap) and not @weather.by_day.has(gap.day)
    :disputed_temperature(day) => @disputed_day == day
    :only_activity => @bills.is_empty() and @renovations.is_empty()
    :activity_overlap(pair) =>
      @activity.count(spell => spell.period.covers(pair.later.period.first)) >= 2
    :missing_level(gap) => @is_needed(gap) and activity.is_gap(@activity, gap.day)
  }
}

spec fn billed_days(observations: [Observation]) -> Int { observations.sum(seen => seen.days()) }

spec fn was_learned(learned: Baseline) -> Bool {
  any baseline.learn(_, _) returned made { identical(made, learned) }
}

spec fn was_estimated(found: Comparison, confidence: Confidence) -> Bool {
  any savings.estimate(learned, later, level) returned made {
    identical(learned, found.baseline)
      and identical(later, found.after.kept)
      and level == confidence
      and identical(made, found.estimate)
  }
}

pub fn assess(site: Site, scale: Scale, confidence: Confidence) -> Assessment {
  // The baseline is learned once, from the bills that ended before any of the work began.
  claim baseline.learn.calls.size <= 1
  claim before baseline.learn(learned_from, in_scale) {
    in_scale == scale
      and any Ledger.new(_) returned ledger {
        site.has_ledger(ledger) and site.is_all_before(ledger, learned_from)
      }
  }

  // It's compared with the bills that began after all of the work ended, and never with one whose
  // activity was unusual.
  claim before savings.estimate(learned, compared, _) {
    (every seen in compared { observation.spread(learned.bills).allows(seen.level()) })
      and any Ledger.new(_) returned ledger {
        site.has_ledger(ledger) and site.is_some_after(ledger, compared)
      }
  }

  // The finding holds all of the whole bills from before and after, and the counts leave no bill
  // out.
  claim if succeeds { site.has_ledger(result.ledger) }
  claim if succeeds {
    match result.finding {
      :unfittable(_) => true
      :no_verdict(_, learned, later) => site.is_all_before(result.ledger, learned.bills)
        and site.is_split(result.ledger, learned, later)
      :compared(found) => site.is_all_before(result.ledger, found.baseline.bills)
        and site.is_split(result.ledger, found.baseline, found.after)
    }
  }

  claim if succeeds {
    result.bills_before == result.ledger.whole_bills().count(bill => site.is_before_work(bill))
      and result.bills_during == result.ledger.joined.count(
        bill => not site.is_before_work(bill) and not site.is_after_work(bill)
      )
      and result.bills_with_gap == result.ledger.joined.count(
        bill => not bill.is_whole() and (site.is_before_work(bill) or site.is_after_work(bill))
      )
  }

  // However the bills were joined, no row that the baseline learns from reaches into the work, and
  // nor does one that savings are estimated from. None of them is awaiting a reading.
  claim before baseline.learn(learned_from, _) {
    every seen in learned_from {
      every row in seen.bill.rows {
        site.is_settled(row) and every work in site.renovations { row.period.last < work.first }
      }
    }
  }

  claim before savings.estimate(_, compared, _) {
    every seen in compared {
      every row in seen.bill.rows {
        site.is_settled(row) and every work in site.renovations { row.period.first > work.last }
      }
    }
  }

  // The finding's baseline is the one that was learned, and its estimate is the one that was made
  // from that baseline and those later bills.
  claim if succeeds {
    match result.finding {
      :unfittable(reason) => baseline.learn failed reason
      :no_verdict(_, learned, _) => was_learned(learned)
      :compared(found) => was_learned(found.baseline) and was_estimated(found, confidence)
    }
  }

  // A site is rejected only for a fault that it has, and a baseline fails only if it's unsound.
  claim if fails Rejection(reason) { site.has_fault(reason) }
  claim if succeeds {
    not site.bills.is_empty() and not site.renovations.is_empty() and site.disputed_day is none
  }

  claim if succeeds {
    match result.finding {
      :unfittable(:too_few_bills) => result.bills_before
        < if site.activity.is_empty() { 9 } else { 10 }
      :unfittable(:no_usage) => every bill in result.ledger.whole_bills() {
        if site.is_before_work(bill) { bill.usage == 0.0 }
      }
      :no_verdict(:failed_checks, learned, _) => not learned.quality.is_sound()
      :no_verdict(:no_bills_after, learned, later) =>
        learned.quality.is_sound() and later.kept.size + later.set_aside.size == 0
      :no_verdict(:too_few_days_after, learned, later) => learned.quality.is_sound()
        and later.kept.size + later.set_aside.size > 0
        and billed_days(later.kept) + billed_days(later.set_aside) < 84
      :no_verdict(:unusual_activity, learned, later) => learned.quality.is_sound()
        and billed_days(later.kept) < 84
        and billed_days(later.kept) + billed_days(later.set_aside) >= 84
      :compared(found) => found.after.kept.size > 0
    }
  }

  // There's no verdict, and no figure for savings, on fewer than 84 billed days after the work.
  claim if succeeds and result.finding is :compared(found) { billed_days(found.after.kept) >= 84 }

  // Nor is there one unless baseline bills of up to 135 days cover at least 180 days.
  claim if succeeds and result.finding is :compared(found) {
    billed_days(found.baseline.bills.filter(seen => seen.days() <= 135)) >= 180
  }

  // No day is billed twice.
  claim if succeeds {
    every day: Int { site.bills.count(bill => bill.period.covers(day)) <= 1 }
  }

  // No day has two levels.
  claim if succeeds {
    every day: Int { site.activity.count(spell => spell.period.covers(day)) <= 1 }
  }

  // There's no figure for savings without a sound baseline, and none is established within its
  // margin.
  claim if succeeds and result.finding is :compared(found) {
    found.baseline.quality.is_sound()
      and (found.verdict is :established)
        == (found.estimate.actual < found.estimate.expected
          and found.estimate.expected - found.estimate.actual > found.estimate.margin)
  }

  if site.bills.is_empty() and site.renovations.is_empty() { fail Rejection.only_activity }
  if site.bills.is_empty() { fail Rejection.no_bills }
  ledger = Ledger(site.bills) catch overlap { fail Rejection.overlap(overlap) }

  // This is quicker to prove once here than for each finding.
  prove every day: Int { site.bills.count(bill => bill.period.covers(day)) <= 1 }
  prove every bill in ledger.joined { site.bills.has(bill.rows[bill.rows.size - 1]) }
  prove every bill in ledger.joined {
    every row in bill.rows { site.is_settled(row) }
  }

  work = whole_work(site.renovations) else fail Rejection.no_renovation
  if site.disputed_day is some(day) { fail Rejection.disputed_temperature(day) }

  // These keep the proof quick that a missing day is one that's needed.
  prove every bill in ledger.before(work) {
    site.is_before_work(bill) and any own in ledger.joined { identical(own, bill) }
  }

  prove every bill in ledger.after(work) {
    site.is_after_work(bill) and any own in ledger.joined { identical(own, bill) }
  }

  (before, after) = site.observe(ledger.before(work), ledger.after(work))

  // Several claims rest on these, and stating them once keeps their proofs quick.
  prove site.is_all_before(ledger, before)
  prove site.is_all_after(ledger, after)

  Assessment {
    work,
    ledger,
    bills_before: before.size,
    bills_during: ledger.count_during(work),
    bills_with_gap: ledger.count_with_gap(work),
    finding: find(before, after, scale, confidence),
  }
}

spec fn Site.has_observed(self, bills: [Joined], observations: [Observation]) -> Bool {
  observations.size == bills.size and every at in 0..bills.size {
    identical(observations[at].bill, bills[at])
      and @weather.matches(observations[at].bill.span, observations[at].temperatures)
      and activity.matches(@activity, observations[at].bill.span, observations[at].levels)
  }
}

// Gives these bills their days' temperatures and levels. Any fault in the temperatures comes first.
fn Site.observe(self, before: [Joined], after: [Joined]) -> (List<Observation>, List<Observation>) {
  proved require every bill in before { bill.is_whole() }
  proved require every bill in after { bill.is_whole() }
  claim if succeeds {
    @has_observed(before, result.0) and @has_observed(after, result.1)
  }

  claim if succeeds {
    every day: Int { @activity.count(spell => spell.period.covers(day)) <= 1 }
  }

  claim if fails Rejection(:missing_temperature(gap) | :missing_level(gap)) {
    (any bill in before { bill.rows.has(gap.bill) })
      or any bill in after { bill.rows.has(gap.bill) }
  }

  (earlier, later) = (with_weather(before, @weather), with_weather(after, @weather)) catch gap {
    fail Rejection.missing_temperature(gap)
  }

  calendar = Calendar(@activity) catch overlap { fail Rejection.activity_overlap(overlap) }
  (with_levels(earlier, calendar), with_levels(later, calendar)) catch gap {
    fail Rejection.missing_level(gap)
  }
}

fn find(
  before: [Observation],
  after: [Observation],
  scale: Scale,
  confidence: Confidence,
) -> Finding {
  learned = baseline.learn(before, scale) catch reason { return :unfittable(reason) }
  later = split(learned, after)
  if obstacle(learned, after, later.kept) is some(found) {
    return :no_verdict(found, learned, later)
  }

  estimate = savings.estimate(learned, later.kept, confidence)
  :compared(Comparison { baseline: learned, after: later, estimate, verdict: estimate.verdict() })
}

fn split(learned: Baseline, after: [Observation]) -> Later {
  claim every site: Site {
    every ledger: Ledger {
      if site.is_all_after(ledger, after) { site.is_split(ledger, learned, result) }
    }
  }

  claim billed_days(result.kept) + billed_days(result.set_aside) == billed_days(after)
  claim result.kept.size + result.set_aside.size == after.size

  usual = observation.spread(learned.bills)
  kept = after.filter(seen => usual.allows(seen.level()))
  set_aside = after.filter(seen => not usual.allows(seen.level()))
  prove if is_in_order(after) { is_in_order(kept) and is_in_order(set_aside) }
  prove every bill: Joined {
    if includes(after, bill) { includes(kept, bill) or includes(set_aside, bill) }
  }

  prove if is_in_order(after) {
    every bill: Joined { not (includes(kept, bill) and includes(set_aside, bill)) }
  }

  Later { kept, set_aside }
}

fn obstacle(learned: Baseline, after: [Observation], kept: [Observation]) -> Obstacle? {
  if not learned.quality.failed_checks().is_empty() { return :failed_checks }
  if after.is_empty() { return :no_bills_after }
  if total_days(after) < min_days_after { return :too_few_days_after }
  if total_days(kept) < min_days_after { return :unusual_activity }
  none
}
