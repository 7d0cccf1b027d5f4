import random
import ./buildings { Building, Place, bill, climate, is_near, orders, spell, staff }
import ./model
import ./plain { Plain }
import ./report

const work = Period { first: 370, last: 400 }

// Twelve bills before the work, two that touch it, and twelve after it at `share` of the old use.
fn site_of(building: Building, share: F64) -> Site {
  weather = climate(1, mild_from: 600)
  Site {
    bills: building.bills(weather, 0, 14) + building.bills(weather, 440, 12, share, seed: 2),
    weather,
    renovations: [work],
  }
}

fn office() -> Site { site_of(Building { heating: 12.0, noise: 0.05 }, 0.8) }

fn comparison(site: Site) -> Comparison {
  :compared(found) = assess(site, :celsius, 95).finding else panic("the site can be compared")
  found
}

test "bills are split around the work, in whatever order they come" {
  found = assess(office(), :celsius, 95)
  expect found.bills_before == 12 and found.bills_during == 2
  expect comparison(office()).after.kept.size == 12 and comparison(office()).verdict == :established
  expect assess(Site { ..office(), bills: office().bills.reversed() }, :celsius, 95) == found
}

test "no bill or weather from during or after the work changes the baseline" (
  usage: u32,
  warmth: i8,
) {
  var changed = office()
  for edit bill in changed.bills {
    if bill.period.last >= work.first { bill.usage = F64(usage) }
  }

  for day in work.first..1200 { changed.weather.by_day[day] = Int(warmth) * 10 }
  expect comparison(changed).baseline == comparison(office()).baseline
}

test "several renovations count as one" {
  renovations: List<Period> = [
    Period { first: 500, last: 510 },
    work,
    Period { first: 380, last: 380 },
  ]
  found = assess(Site { ..office(), renovations }, :celsius, 95)
  expect found.work == Period { first: 370, last: 510 } and found.bills_before == 12
}

test "a huge fall in use isn't claimed from a bad baseline" {
  site = site_of(each(Building { noise: 0.9 }, Building { growth: -0.2 }), 0.1)
  expect assess(site, :celsius, 95).finding is :no_verdict(:failed_checks, _, _)
}

test "work at either end of the bills leaves nothing to compare" {
  early = Site { ..office(), renovations: [Period { first: -10, last: -5 }] }
  late = Site { ..office(), renovations: [Period { first: 370, last: 2_000_000 }] }
  expect assess(early, :celsius, 95).finding == :unfittable(:too_few_bills)
  expect assess(late, :celsius, 95).finding is :no_verdict(:no_bills_after, _, _)
}

test "an overlap is rejected before, during or after the work" {
  day = each(5, 380, 500)
  var site = office()
  site.bills.push(bill(day, day))
  expect assess(site, :celsius, 95) fails :overlap(_)
}

test "a temperature may be missing only for a day that isn't compared" {
  var site = office()
  _ = site.weather.by_day.swap_remove(380)
  expect comparison(site) == comparison(office())

  _ = site.weather.by_day.swap_remove(each(0, 365, 440))
  expect assess(site, :celsius, 95) fails :missing_temperature(_)
}

test "incomplete or disputed data is rejected" {
  expect assess(Site { ..office(), bills: [] }, :celsius, 95) fails :no_bills
  expect assess(Site { ..office(), renovations: [] }, :celsius, 95) fails :no_renovation
  expect assess(Site { ..office(), disputed_day: 7 }, :celsius, 95) fails :disputed_temperature(7)
}

test "a level may be missing only for a day that isn't compared" {
  var site = Site { ..office(), activity: [spell(440, 805), spell(0, 365)] }
  expect comparison(site).estimate == comparison(office()).estimate

  site.activity[0] = spell(440, 804)
  expect assess(site, :celsius, 95) fails :missing_level(MissingDay { day: 805, .. })
  site.activity[1] = spell(1, 365)
  expect assess(site, :celsius, 95) fails :missing_level(MissingDay { day: 0, .. })
}

test "an overlap in activity comes before a missing level, and after every other fault" {
  var site = Site { ..office(), activity: [spell(5000, 5001), spell(5001, 5002)] }
  expect assess(site, :celsius, 95) fails :activity_overlap(_)
  expect assess(Site { ..site, bills: [] }, :celsius, 95) fails :no_bills
  expect assess(Site { ..site, renovations: [] }, :celsius, 95) fails :no_renovation
  expect assess(Site { activity: site.activity }, :celsius, 95) fails :only_activity

  _ = site.weather.by_day.swap_remove(805)
  expect assess(site, :celsius, 95) fails :missing_temperature(_)
}

// Bills of very different lengths, with a gap, and the later weather is 2 °C warmer or colder.
// Returns the site, and its bills before and after the work.
fn irregular_site(building: Building, place: Place, seed: u64) -> (Site, List<Bill>, List<Bill>) {
  var rng = random.new(seed), weather = climate(seed, place: place)
  for day in 600..1200 {
    weather.by_day.get_or_insert(day, 0) += if place is :tropical { -200 } else { 200 }
  }

  var before = building.bills(weather, 0, 16 + rng.below(3), seed: seed)
  for at in [2, 7, 7] {
    next = before.remove(at + 1)
    before[at].period = Period { first: before[at].period.first, last: next.period.last }
    before[at].usage += next.usage
  }

  _ = before.remove(1)
  after = building.bills(weather, 600 + rng.below(200), 1 + rng.below(12), 0.9, seed + 1)
  renovations: List<Period> = [Period { first: 580, last: 599 }]
  (Site { bills: after + before, weather, renovations, activity: building.activity }, before, after)
}

fn agrees(a: F64, b: F64) -> Bool { is_near(a, b, 1e-6 * b.abs()) }

// The program's finding on a site, and the plain version's baseline and later bills.
data Trial { finding: Finding, wanted: Plain, later: List<plain.Row>, confidence: Confidence }

fn Trial.new(site: Site, before: [Bill], after: [Bill], seed: u64) -> Trial {
  confidence: Confidence = if seed % 2 == 0 { 95 } else { 80 }
  Trial {
    finding: assess(site, :celsius, confidence).finding,
    wanted: plain.search(plain.rows(before, site.weather, site.activity)),
    later: plain.rows(after, site.weather, site.activity),
    confidence,
  }
}

fn irregular_trial(building: Building, place: Place, seed: u64) -> Trial {
  // A slow decline needs quiet bills to show.
  noise = if building.growth < 0.0 { 0.01 } else { 0.1 }
  (site, before, after) = irregular_site(Building { ..building, noise }, place, seed)
  Trial(site, before, after, seed)
}

fn expect_baseline_agrees(learned: Baseline, wanted: Plain) {
  model = learned.fit.model
  expect model.terms.map(term => (term.balance.load, F64(term.balance.temperature) / 100.0))
    == wanted.knees.map(knee => (knee.load, knee.degrees))
  var multiples = [model.base_per_day] + model.terms.map(term => term.per_degree_day)
  if model.per_level is some(load) { multiples.push(load) }
  expect multiples.size == wanted.multiples.size
  for at, multiple in multiples { expect agrees(multiple, wanted.multiples[at]) }

  quality = learned.quality
  (per_year, margin) = wanted.drift(99)
  expect agrees(quality.scatter, wanted.scatter())
  expect quality.drift is some(drift)
    and agrees(drift.per_year, per_year)
    and agrees(drift.margin, margin)
    and agrees(drift.margin_at_90, wanted.drift(90).1)
}

fn Trial.expect_every_figure_agrees(self) {
  :compared(found) = @finding else panic("the site gets a verdict")
  expect_baseline_agrees(found.baseline, @wanted)
  expect not @wanted.fails_for_drift()

  later = @wanted.kept(@later)
  expect later.sum(row => row.outdoors.size) >= 84
  expect agrees(found.estimate.expected, @wanted.expected(later))
  expect agrees(found.estimate.actual, later.sum(row => row.usage))
  expect agrees(found.estimate.margin, @wanted.margin(later, @confidence))
  match @wanted.decline(later) {
    some(fall) => expect found.estimate.decline is some(decline) and agrees(decline, fall)
    none => expect found.estimate.decline is none
  }
}

// There are no figures to compare.
fn Trial.expect_too_few_bills(self) {
  expect @wanted.rows.size < 10 and @finding == :unfittable(:too_few_bills)
}

// Only the baseline's figures are compared.
fn Trial.expect_unusual_activity(self) {
  :no_verdict(:unusual_activity, learned, _) = @finding else panic("too many bills are set aside")
  expect_baseline_agrees(learned, @wanted)
  kept = @wanted.kept(@later)
  expect kept.size < @later.size and kept.sum(row => row.outdoors.size) < 84
}

// Only the baseline's figures are compared.
fn Trial.expect_steep_drift(self) {
  :no_verdict(:failed_checks, learned, _) = @finding else panic("the baseline fails")
  expect_baseline_agrees(learned, @wanted)
  expect @wanted.fails_for_drift() and learned.quality.failed_checks() == [:drift]
}

test "every figure agrees with the plain version's" {
  (building, place) = each(
    (Building {}, Place.temperate),
    (Building { growth: -0.015 }, Place.temperate),
    (Building { heating: 12.0, growth: -0.006 }, Place.temperate),
    (Building { heating: 1.0 }, Place.temperate),
    (Building { heating: 12.0 }, Place.temperate),
    (Building { base: 0.0, heating: 12.0 }, Place.temperate),
    (Building { heating: 12.0, cooling: 15.0 }, Place.temperate),
    (Building { heating: 12.0, heats_below: 22.0 }, Place.subarctic),
    (Building { cooling: 12.0, cools_above: 16.0 }, Place.tropical),
  )
  irregular_trial(building, place, u64(each(1..5))).expect_every_figure_agrees()
}

test "every figure agrees with the plain version's where activity varies" {
  (building, place) = each(
    (Building { per_level: 3.0 }, Place.temperate),
    (Building { base: 0.0, per_level: 3.0 }, Place.temperate),
    (Building { per_level: 3.0, growth: -0.015 }, Place.temperate),
    (Building { heating: 12.0, per_level: -0.1 }, Place.temperate),
    (Building { base: 0.0, heating: 12.0 }, Place.temperate),
    (Building { heating: 12.0, cooling: 25.0, per_level: 1.0 }, Place.temperate),
    (Building { heating: 12.0, heats_below: 22.0, per_level: 3.0 }, Place.subarctic),
    (Building { cooling: 12.0, cools_above: 16.0, per_level: 1.0 }, Place.tropical),
  )
  seed = u64(each(1..5))
  trial = irregular_trial(Building { ..building, activity: orders(seed) }, place, seed)

  // With one seed, too few of the later days have levels like the baseline's.
  if seed == 3 { trial.expect_unusual_activity() } else { trial.expect_every_figure_agrees() }
}

test "every figure agrees with the plain version's where the staff grows as use falls" {
  building = Building { growth: -0.008, per_level: each(0.0, -0.02), activity: staff(2, 150) }
  irregular_trial(building, :temperate, u64(each(1..7))).expect_every_figure_agrees()
}

test "every figure agrees with the plain version's where bills are estimated" {
  seed = u64(each(1..5))
  building = each(
    Building { heating: 12.0, noise: 0.1 },
    Building { heating: 12.0, growth: -0.015, noise: 0.01 },
    Building { heating: 12.0, per_level: 3.0, activity: orders(seed), noise: 0.1 },
  )
  (site, earlier, _) = irregular_site(building, :temperate, seed)
  var before = copy earlier, after = building.bills(site.weather, 700, 12, 0.9, seed + 1)

  // On each side, the first estimate is followed by a gap. The last two await a reading.
  _ = after.remove(1)
  for at in [0, 4] { before[at].is_estimated = true }
  for at in [0, 3, 4, 9, 10] { after[at].is_estimated = true }
  trial = Trial(Site { ..site, bills: after + before }, before, after, seed)
  match seed {
    2 | 4 if not building.activity.is_empty() => trial.expect_too_few_bills()
    3 if building.growth < 0.0 => trial.expect_steep_drift()
    else => trial.expect_every_figure_agrees()
  }
}

test "the meter's unit changes no check and no verdict" {
  building = Building { heating: 12.0, heats_below: 22.0, noise: 0.02 }
  (site, _, _) = irregular_site(building, :subarctic, u64(each(1..4)))
  unit = each(10.0, 1e-9)
  var scaled = copy site
  for edit bill in scaled.bills { bill.usage *= unit }

  (usual, found) = (comparison(site), comparison(scaled))
  expect agrees(found.baseline.quality.scatter, usual.baseline.quality.scatter)
  expect agrees(found.estimate.expected / unit, usual.estimate.expected)
  expect agrees(found.estimate.margin / unit, usual.estimate.margin)
  expect found.verdict == usual.verdict
}

fn factory(activity: [Spell], share: F64, noise: F64) -> Site {
  Site { ..site_of(Building { heating: 12.0, per_level: 3.0, activity, noise }, share), activity }
}

type Percent = Int where 0 <= it <= 150

// The levels are `percent` of the usual ones once the baseline's last spell is over.
fn changed_orders(seed: u64, percent: Percent) -> List<Spell> {
  var spells = orders(seed)
  for edit one in spells {
    if one.period.first >= work.first { one.level *= F64(percent) / 100.0 }
  }

  spells
}

test "a fall in use that activity explains is never a saving" (
  percent: Percent,
  was_steady: Bool,
  seed: u64,
) {
  steady: List<Spell> = [
    spell(0, 499, 100.0),
    spell(500, 513, F64(percent)),
    spell(514, 999, 100.0),
  ]
  site = factory(if was_steady { steady } else { changed_orders(seed, percent) }, 1.0, 0.0)
  match assess(site, :celsius, 95).finding {
    :compared(found) => expect found.verdict == :within_uncertainty
    :no_verdict(:unusual_activity, _, _) => expect not was_steady
    else => panic("the site is sound, and has a year of later bills")
  }
}

test "no level from during or after the work changes the baseline" (percent: Percent) {
  site = factory(orders(1), 0.8, 0.05)
  changed = Site { ..site, activity: changed_orders(1, percent) }
  learned = match assess(changed, :celsius, 95).finding {
    :compared(found) => found.baseline
    :no_verdict(:unusual_activity, before, _) => before
    else => panic("the site is sound, and has a year of later bills")
  }

  expect learned == comparison(site).baseline
}

test "the use on a bill that's set aside changes no figure" {
  // The factory is closed from day 500 to day 574.
  var spells = orders(1)
  for at in 20..23 { spells[at].level = 0.0 }
  var site = factory(spells, 0.9, 0.05)
  usual = comparison(site)
  expect not usual.after.set_aside.is_empty() and assess(site, :celsius, 95).bills_during == 2

  usage = each(0.0, 1e15)
  for edit bill in site.bills {
    if usual.after.set_aside.any(seen => seen.bill.span == bill.period) { bill.usage = usage }
  }

  expect comparison(site).estimate == usual.estimate
}

test "the levels' unit changes no figure of the comparison, and no verdict" {
  seed = u64(each(1..4))
  site = factory(orders(seed), 0.98, each(0.0, 0.05))
  usual = comparison(site)
  for unit in [1e-10, 0.3, 1e13] {
    found = comparison(Site { ..site, activity: orders(seed, unit) })
    expect found.verdict == usual.verdict and found.estimate.actual == usual.estimate.actual
    expect agrees(found.estimate.expected, usual.estimate.expected)
    expect agrees(found.estimate.margin, usual.estimate.margin)
  }
}

fn with_estimates(take site: Site, positions: [Int]) -> Site {
  for at in positions { site.bills[at].is_estimated = true }
  site
}

test "a joined bill that touches the work is left out whole" {
  // The office's bills at 12 and 13 touch the work.
  found = assess(with_estimates(office(), [11, 13]), :celsius, 95)
  expect found.bills_before == 11 and found.bills_during == 2
  expect found.finding is :compared(made) and made.after.kept.size == 11
}

test "estimates that run into the work can leave the baseline too short" {
  finding = assess(with_estimates(office(), [0, 10, 11]), :celsius, 95).finding
  expect finding is :no_verdict(:failed_checks, learned, _)
    and learned.bills.size == 9
    and learned.quality.failed_checks() == [:days, :months]
}

test "a bill from after the work doesn't reach the baseline by being joined across it" {
  var site = with_estimates(office(), [11])
  site.bills.remove_range(12, 14)
  found = assess(site, :celsius, 95)
  expect found.bills_before == 11 and found.bills_during == 1
  expect found.finding is :compared(made) and made.after.kept.size == 11
}

test "a joined bill with a gap is no saving, and needs no temperatures or levels" {
  var site = with_estimates(factory([spell(0, 999)], 1.0, 0.0), [15])
  used = site.bills[..15] + site.bills[18..]
  left_out = site.bills[15..18].sum(bill => bill.period.days())
  _ = site.bills.remove(16)
  site.activity = used.map(bill => spell(bill.period.first, bill.period.last))
  site.weather.by_day.retain(
    (day, _) => site.activity.any(one => one.period.first <= day <= one.period.last)
  )

  found = comparison(site)
  expect found.verdict == :within_uncertainty
    and agrees(found.estimate.expected, found.estimate.actual)
  expect total_days(found.after.kept) == 366 - left_out
}

test "a joined bill with a gap counts towards neither the 84 days nor the fit checks" {
  var short = with_estimates(office(), [14])
  short.bills = short.bills[..15] + short.bills[23..]
  expect assess(short, :celsius, 95).finding is :no_verdict(:too_few_days_after, _, _)

  // The first three bills cover 93 days, and no other has any of February or March.
  var holed = with_estimates(office(), [0])
  _ = holed.bills.remove(1)
  expect assess(holed, :celsius, 95).finding is :no_verdict(:failed_checks, learned, _)
    and learned.quality.days == 366 - 93
    and learned.quality.months == 10
}

type Start = Int where 0 <= it <= 22
type Estimates = Int where 1 <= it <= 3
type GapDays = Int where 1 <= it <= 27

test "the finding is as if a joined bill with a gap weren't there" (
  start: Start,
  estimates: Estimates,
  gap_after: u8,
  gap: GapDays,
  usage: u32,
) {
  var site = with_estimates(office(), List.filled_by(estimates, at => start + at))
  edit cut = site.bills[start + Int(gap_after) % estimates]
  cut.period = Period { first: cut.period.first, last: cut.period.last - gap }
  cut.usage = F64(usage)

  (first, last) = (site.bills[start].period.first, site.bills[start + estimates].period.last)
  site.weather.by_day.retain((day, _) => day < first or day > last)
  found = assess(site, :celsius, 95)
  expect found.bills_with_gap == if last < work.first or first > work.last { 1 } else { 0 }

  site.bills.remove_range(start, start + estimates + 1)
  expect found.finding == assess(site, :celsius, 95).finding
}

// The report, and the figures behind it before they're rounded. Joining can leave a baseline that
// fails its checks, and then there's no estimate.
fn figures(site: Site) -> (Text, model.Fit, baseline.Quality, Estimate?) {
  found = assess(site, :celsius, 95)
  text = report.assessed("Office", found, :celsius, 95)
  match found.finding {
    :compared(made) => (text, made.baseline.fit, made.baseline.quality, made.estimate)
    :no_verdict(:failed_checks, learned, _) => (text, learned.fit, learned.quality, none)
    else => panic("the site has enough bills on each side of the work")
  }
}

type Position = Int where 0 <= it <= 24

test "neither the split between joined bills nor the use awaiting a reading changes any figure" (
  moves: [(Position, u8); 3],
  unread: u32,
) {
  // With whole numbers, the totals have no rounding errors.
  var site = with_estimates(office(), [25])
  for edit bill in site.bills { bill.usage = bill.usage.round() }
  for (at, _) in moves { site.bills[at].is_estimated = true }
  usual = figures(site)

  for (at, share) in moves {
    total = site.bills[at].usage + site.bills[at + 1].usage
    guess = (total * F64(share) / 255.0).round()
    site.bills[at].usage = guess
    site.bills[at + 1].usage = total - guess
  }

  site.bills[25].usage = F64(unread)
  expect figures(site) == usual
}

test "the rounding of a joined bill's total changes neither the model nor the verdict" (share: u8) {
  var site = with_estimates(site_of(Building { heating: 12.0 }, 1.0), [1, 15])
  usual = comparison(site)
  for at in [1, 15] {
    moved = site.bills[at].usage * F64(share) / 256.0
    site.bills[at].usage -= moved
    site.bills[at + 1].usage += moved
  }

  found = comparison(site)
  expect found.verdict == usual.verdict and agrees(found.estimate.margin, usual.estimate.margin)
  expect found.baseline.fit.model.terms.map(term => term.balance)
    == usual.baseline.fit.model.terms.map(term => term.balance)
}

test "the finding is as if the bills that await a reading weren't there" {
  // The last actual bill is before, during or after the work.
  actual = each(1, 10, 12, 13, 14, 16, 25)
  var site = office()
  for edit bill in site.bills[actual..] { bill.is_estimated = true }
  site.weather.by_day.retain((day, _) => day < site.bills[actual].period.first)
  site.activity = [spell(0, site.bills[actual - 1].period.last)]

  found = assess(site, :celsius, 95)
  without = assess(Site { ..site, bills: copy site.bills[..actual] }, :celsius, 95)
  expect found == Assessment { ..without, ledger: found.ledger }
}

test "a baseline bill's length is judged after joining, and a later one may be any length" {
  // The meter is read twice in 25 months, and then every day for a week.
  weather = climate(1)
  var site = Site {
    bills: Building {}.bills(weather, 0, 25),
    weather,
    renovations: [Period { first: 900, last: 900 }],
  }

  for at, edit bill in site.bills { bill.is_estimated = at != 12 and at != 24 }
  for day in 800..807 { site.bills.push(bill(day, day, 100.0)) }

  expect assess(site, :celsius, 95).finding is :no_verdict(:failed_checks, learned, _)
    and learned.quality.failed_checks() == [:long_bills]
    and learned.quality.days_in_short_bills == 7

  found = comparison(with_estimates(office(), List.filled_by(11, at => 14 + at)))
  expect found.after.kept.size == 1 and found.verdict == :established
}
