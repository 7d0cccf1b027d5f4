// Puts a site's finding into words.
import printf
import time { Date }
import ./baseline { Baseline, Check, Quality }
import ./bills { Ledger }
import ./model { Model, Term }
import ./observation { Observation, total_days }
import ./regression { Confidence }
import ./savings { Estimate, Verdict }
import ./sites { Assessment, Finding, Later, Rejection }
import ./weather { Scale }

const least_figure = 1e-13  // round_to allows no more than 15 places.

// A label and its value.
type Row = List<Text>

pub fn assessed(name: Str, assessment: Assessment, scale: Scale, confidence: Confidence) -> Text {
  // The first line is the site's name and its own finding's headline.
  claim result.starts_with("{printf.replace_control_chars(name)}: {headline(assessment.finding)}\n")

  left_out = assessment.bills_during.with_noun("bill", "bills")
  var rows: List<Row> = [["Work", "{assessment.work}, {left_out} left out"]]
  rows += estimated_rows(assessment.ledger, assessment.bills_with_gap)
  match assessment.finding {
    :unfittable(_) => rows.push(["Baseline", assessment.bills_before.with_noun("bill", "bills")])
    :no_verdict(_, before, after) => {
      rows += baseline_rows(before, scale) + set_aside_rows(after)
      rows += unreliable_rows(before.fit.model, after.kept)
    }
    :compared(found) => {
      rows += baseline_rows(found.baseline, scale) + set_aside_rows(found.after)
      rows.push(["After the work", coverage(found.after.kept)])
      rows += estimate_rows(found.estimate, confidence)
    }
  }

  rows += notes(assessment.finding).map(note => ["Note", note])
  section(name, headline(assessment.finding), rows)
}

pub fn rejected(name: Str, rejection: Rejection) -> Text {
  section(name, "rejected", [["Reason", reason(rejection)]])
}

fn section(name: Str, title: Str, rows: [Row]) -> Text {
  claim result.starts_with("{printf.replace_control_chars(name)}: {title}\n")

  var text = "{printf.replace_control_chars(name)}: {title}\n"
  for row in rows { text.add("  {row[0].pad_end(18)}{row[1]}\n") }
  text
}

fn headline(finding: Finding) -> Text {
  claim (result == "savings established")
    == (finding is :compared(found) and found.verdict is :established)

  match finding {
    :unfittable(:too_few_bills) => "no savings claimed, as there are too few bills before the work"
    :unfittable(:no_usage) => "no savings claimed, as nothing was used before the work"
    :no_verdict(:failed_checks, _, _) => "no savings claimed, as the baseline fails its fit checks"
    :no_verdict(:no_bills_after, _, _) => "no savings claimed, as there are no bills after the work"
    :no_verdict(:too_few_days_after, _, _) =>
      "no savings claimed, as the bills after the work cover under {sites.min_days_after} days"
    :no_verdict(:unusual_activity, _, _) =>
      "no savings claimed, as activity after the work is unlike the baseline's"
    :compared(found) => match found.verdict {
      :established => "savings established"
      :within_uncertainty => "savings not established, as the change is within the uncertainty"
      :use_rose => "savings not established, as use rose by more than the uncertainty"
    }
  }
}

fn reason(rejection: Rejection) -> Text {
  match rejection {
    :no_bills => "it has renovation dates, but no bills"
    :no_renovation => "it has bills, but no renovation dates"
    :overlap(pair) => "the bills on lines {pair.earlier.line} ({pair.earlier.period}) and {pair.later.line} ({pair.later.period}) overlap"
    :missing_temperature(gap) => "{Date.from_day_number(gap.day)} has no temperature, and the bill on line {gap.bill.line} covers it"
    :disputed_temperature(day) => "{Date.from_day_number(day)} has two different temperatures"
    :only_activity => "it has activity levels, but no bills"
    :activity_overlap(pair) => "the activity rows on lines {pair.earlier.line} ({pair.earlier.period}) and {pair.later.line} ({pair.later.period}) overlap"
    :missing_level(gap) => "{Date.from_day_number(gap.day)} has no activity level, and the bill on line {gap.bill.line} covers it"
  }
}

fn estimated_rows(ledger: Ledger, with_gap: Int) -> List<Row> {
  if not ledger.bills.any(bill => bill.is_estimated) { return [] }

  joined = ledger.joins().with_noun("bill", "bills")
  awaiting = ledger.awaiting.size.with_commas()
  var counts = "{joined} joined to the next, {awaiting} awaiting a reading"
  if with_gap > 0 {
    counts.add(", {with_gap.with_noun("joined bill", "joined bills")} left out for a gap")
  }

  [["Estimated", counts]]
}

fn baseline_rows(before: Baseline, scale: Scale) -> List<Row> {
  fitted = before.fit.model
  quality = before.quality
  var rows: List<Row> = [
    ["Baseline", coverage(before.bills)],
    ["Model", model_name(fitted)],
    ["  base load", "{figure(fitted.base_per_day)} a day"],
  ]
  for term in fitted.terms {
    rows.push(["  {term.balance.load.name}", slope(term, scale)])
  }

  if fitted.per_level is some(load) { rows.push(["  activity", activity_load(load)]) }

  drift = quality.drift.map(found => "{percent(found.per_year)} a year") else "unknown"
  rows.push(["Fit", "scatter {percent(quality.scatter)}, drift {drift}"])
  rows + quality.failed_checks().map(check => ["Failed check", complaint(check, quality)])
}

fn model_name(fitted: Model) -> Text {
  var loads = fitted.terms.map(term => Text(term.balance.load.name))
  if fitted.per_level is not none { loads.push("activity") }
  last = loads.pop() else return "base load only"
  if loads.is_empty() { return "base load with {last}" }
  "base load with {loads.join(", ")} and {last}"
}

fn slope(term: Term, scale: Scale) -> Text {
  side = match term.balance.load {
    :heating => "below"
    :cooling => "above"
  }

  degrees = F64(term.balance.temperature) / 100.0
  "{figure(term.per_degree_day)} per degree-day {side} {degrees} {scale.symbol}"
}

// The levels have a unit of their own, so a real load can be far smaller than `figure` shows.
fn activity_load(load: F64) -> Text {
  amount = if 0.0 < load < least_figure {
    load.to_fixed(places_to_show(load, digits: 3))
  } else {
    figure(load)
  }

  "{amount} a day per unit of level"
}

fn complaint(check: Check, quality: Quality) -> Text {
  match check {
    :days => "the bills cover {quality.days} days, and {baseline.min_days} are needed"
    :months => "the bills cover {quality.months} of the 12 calendar months"
    :scatter => "the scatter is over {percent(baseline.max_scatter)}"
    :drift => if quality.drift is none {
      "a drift over time can't be told from the weather"
    } else {
      "use was already changing by over {percent(baseline.max_drift)} a year"
    }
    :long_bills => {
      covered = quality.days_in_short_bills.with_noun("day", "days")
      "the bills of up to {baseline.longest_short_bill} days cover {covered}, and {baseline.min_days_in_short_bills} are needed"
    }
  }
}

fn set_aside_rows(after: Later) -> List<Row> {
  if after.set_aside.is_empty() { return [] }
  [["Set aside", "{coverage(after.set_aside)}, for unusual activity"]]
}

// The model's figure is shown, but with no interval, and no saving is worked out from it.
fn unreliable_rows(fitted: Model, after: [Observation]) -> List<Row> {
  if after.is_empty() { return [] }

  [
    ["After the work", coverage(after)],
    ["Without the work", "{figure(fitted.predict_total(after))} (unreliable)"],
    ["Actual use", figure(observation.total_usage(after))],
  ]
}

fn estimate_rows(estimate: Estimate, confidence: Confidence) -> List<Row> {
  places = places_of(estimate)

  // The reduction is taken after rounding, so that the printed figures add up.
  reduction = estimate.expected.round_to(places) - estimate.actual.round_to(places)
  margin = "± {fixed(estimate.margin, places)} at {confidence}% confidence"
  share = if estimate.expected > 0.0 {
    " ({percent(estimate.saved() / estimate.expected)})"
  } else {
    ""
  }

  [
    ["Without the work", "{fixed(estimate.expected, places)} {margin}"],
    ["Actual use", fixed(estimate.actual, places)],
    ["Reduction", "{fixed(reduction, places)}{share} {margin}"],
  ]
}

// All of an estimate's figures get the same places, and enough of them to show the margin.
fn places_of(estimate: Estimate) -> Int { places_for(estimate.margin, digits: 2) }

fn notes(finding: Finding) -> List<Text> {
  match finding {
    :unfittable(_) => []
    :no_verdict(_, before, after) => meter_notes(before, after) + balance_notes(before)
    :compared(found) => meter_notes(found.baseline, found.after)
      + balance_notes(found.baseline)
      + decline_notes(found.estimate)
  }
}

// A meter may really have been capped, so this only warns.
fn meter_notes(before: Baseline, after: Later) -> List<Text> {
  zeros = before.count_unexpected_zeros(after.kept)
  if zeros == 0 { return [] }

  counted = zeros.with_noun("bill", "bills")
  ["the usage is 0 on {counted} after the work, so check that the meter was working"]
}

fn balance_notes(before: Baseline) -> List<Text> {
  before.fit.model.terms
    .filter(term => before.hardly_shows_stop(term.balance))
    .map(
      term => "the bills hardly show {term.balance.load.name} stop, so its balance point and the base load are uncertain"
    )
}

fn decline_notes(estimate: Estimate) -> List<Text> {
  decline = estimate.decline else return []
  amount = fixed(decline, places_of(estimate))
  ["the margin includes {amount} for a decline that began before the work"]
}

fn coverage(bills: [Observation]) -> Text {
  require not bills.is_empty()

  first = Date.from_day_number(bills[0].bill.span.first)
  last = Date.from_day_number(bills[bills.size - 1].bill.span.last)
  days = total_days(bills)
  "{first} to {last}, {bills.size.with_noun("bill", "bills")}, {days.with_noun("day", "days")}"
}

// The decimal places that show this many significant digits, since a meter's unit may be any size.
fn places_for(amount: F64, digits: Int) -> Int {
  if amount.abs() < least_figure { 0 } else { places_to_show(amount, digits) }
}

fn places_to_show(amount: F64, digits: Int) -> Int {
  require amount != 0.0

  var places = 0
  while (amount.abs() * 10.0.powi(places)).round() < 10.0.powi(digits - 1) { places += 1 }
  places
}

fn fixed(amount: F64, places: Int) -> Text {
  amount.round_to(places).to_fixed(places).with_commas()
}

fn figure(amount: F64) -> Text { fixed(amount, places_for(amount, digits: 3)) }

fn percent(share: F64) -> Text { "{fixed(share * 100.0, 1)}%" }
