// Takes one site from its bills, weather and renovation dates to a finding.
part promises

import time { DayNumber }
import ./activity { Calendar, Spell }
import ./baseline { Baseline, Unfittable }
import ./bills { Bill, Joined, Ledger, MissingDay, Overlap, Period }
import ./observation { Observation, total_days, with_levels, with_weather }
import ./regression { Confidence }
import ./savings { Estimate, Verdict }
import ./weather { Scale, Weather }

// Over less time than this, a holiday could pass for savings.
pub const min_days_after = 84

// All that the files say about a site. `disputed_day` is one that was given two temperatures.
pub data Site {
  bills: List<Bill> = [],
  weather: Weather = Weather {},
  renovations: List<Period> = [],
  disputed_day: DayNumber? = none,
  activity: List<Spell> = [],
}

// A fault in a site's data, which has to be mended before the site can be assessed.
pub type Rejection =
  | no_bills
  | no_renovation
  | overlap(Overlap)
  | missing_temperature(MissingDay)
  | disputed_temperature(DayNumber)
  | only_activity
  | activity_overlap(activity.Overlap)
  | missing_level(MissingDay)

// The bills after the work. The baseline says little about levels of activity that it never saw, so
// a bill with such a level is set aside.
pub data Later { kept: List<Observation>, set_aside: List<Observation> }

pub data Comparison { baseline: Baseline, after: Later, estimate: Estimate, verdict: Verdict }

// Why a site that has a model gets no verdict.
pub type Obstacle = failed_checks | no_bills_after | too_few_days_after | unusual_activity

pub type Finding =
  | unfittable(Unfittable)
  | no_verdict(Obstacle, Baseline, Later)
  | compared(Comparison)

pub data Assessment {
  work: Period,
  ledger: Ledger,
  bills_before: Int,
  bills_during: Int,
  bills_with_gap: Int,  // apart from those that are counted as during the work
  finding: Finding,
}

// The claims have the headings of README.md's "What's proved", and promises.stet spells them out.
pub fn assess(site: Site, scale: Scale, confidence: Confidence) -> Assessment {
  // Rejections.
  claim if succeeds { site.is_acceptable() }
  claim if fails Rejection(reason) { site.has_fault(reason) }

  // Estimated bills.
  claim if succeeds { site.has_ledger(result.ledger) }

  // Bills left out.
  claim if succeeds { site.counts_bills(result) }

  // Before the work.
  claim baseline.learn.calls.size <= 1
  claim before baseline.learn(bills, in_scale) { in_scale == scale and site.may_learn_from(bills) }
  claim if succeeds { site.reports_baseline(result) }

  // After the work.
  claim before savings.estimate(learned, bills, _) { site.may_estimate_from(learned, bills) }
  claim if succeeds { site.reports_later_bills(result) }

  // The fit checks.
  claim if succeeds { site.follows_checks(result) }

  // The figures and the headline.
  claim if succeeds and result.finding is :compared(found) {
    was_estimated(found, confidence) and follows_margin(found)
  }

  if site.bills.is_empty() and site.renovations.is_empty() { fail Rejection.only_activity }
  if site.bills.is_empty() { fail Rejection.no_bills }
  ledger = Ledger(site.bills) catch overlap { fail Rejection.overlap(overlap) }
  proof rows_are_apart_and_settled(site, ledger)

  work = whole_work(site.renovations) else fail Rejection.no_renovation
  if site.disputed_day is some(day) { fail Rejection.disputed_temperature(day) }

  (before, after) = site.observe(ledger, work)
  Assessment {
    work,
    ledger,
    bills_before: before.size,
    bills_during: ledger.count_during(work),
    bills_with_gap: ledger.count_with_gap(work),
    finding: find(before, after, scale, confidence),
  }
}

// Several renovations count as one piece of work, so that none of them is part of the baseline.
fn whole_work(renovations: [Period]) -> Period? {
  claim (result is none) == renovations.is_empty()
  claim if result is some(work) { is_whole_work(renovations, work) }

  var work = try renovations.first()
  for one in renovations {
    work = Period { first: min(work.first, one.first), last: max(work.last, one.last) }
  }

  work
}

// Returns the bills before and after the work, with their days' temperatures and levels. Any fault
// in the temperatures comes first.
fn Site.observe(self, ledger: Ledger, work: Period) -> (List<Observation>, List<Observation>) {
  proved require is_whole_work(@renovations, work)
  claim if succeeds {
    @is_all_before(ledger, result.0) and @is_all_after(ledger, result.1)
  }

  claim if succeeds {
    result.0.size == ledger.whole_bills().count(bill => @is_before_work(bill))
  }

  claim if succeeds { @gives_no_day_two_levels() }
  claim if fails Rejection(:missing_temperature(missing) | :missing_level(missing)) {
    @needs(ledger, missing)
  }

  (before, after) = (ledger.before(work), ledger.after(work))
  (earlier, later) = (with_weather(before, @weather), with_weather(after, @weather)) catch missing {
    fail Rejection.missing_temperature(missing)
  }

  calendar = Calendar(@activity) catch overlap { fail Rejection.activity_overlap(overlap) }
  (with_levels(earlier, calendar), with_levels(later, calendar)) catch missing {
    fail Rejection.missing_level(missing)
  }
}

fn find(
  before: [Observation],
  after: [Observation],
  scale: Scale,
  confidence: Confidence,
) -> Finding {
  learned = baseline.learn(before, scale) catch reason { return :unfittable(reason) }
  later = split(learned, after)
  if obstacle(learned, after, later.kept) is some(found) {
    return :no_verdict(found, learned, later)
  }

  estimate = savings.estimate(learned, later.kept, confidence)
  :compared(Comparison { baseline: learned, after: later, estimate, verdict: estimate.verdict() })
}

fn split(learned: Baseline, after: [Observation]) -> Later {
  claim every site: Site {
    every ledger: Ledger {
      if site.is_all_after(ledger, after) { site.is_split(ledger, learned, result) }
    }
  }

  claim billed_days(result.kept) + billed_days(result.set_aside) == billed_days(after)
  claim result.kept.size + result.set_aside.size == after.size

  usual = observation.spread(learned.bills)
  kept = after.filter(seen => usual.allows(seen.level()))
  set_aside = after.filter(seen => not usual.allows(seen.level()))
  prove if is_in_order(after) { is_in_order(kept) and is_in_order(set_aside) }
  prove every bill: Joined {
    if includes(after, bill) { includes(kept, bill) or includes(set_aside, bill) }
  }

  prove if is_in_order(after) {
    every bill: Joined { not (includes(kept, bill) and includes(set_aside, bill)) }
  }

  Later { kept, set_aside }
}

fn obstacle(learned: Baseline, after: [Observation], kept: [Observation]) -> Obstacle? {
  if not learned.quality.failed_checks().is_empty() { return :failed_checks }
  if after.is_empty() { return :no_bills_after }
  if total_days(after) < min_days_after { return :too_few_days_after }
  if total_days(kept) < min_days_after { return :unusual_activity }
  none
}
