import ./buildings { Building, climate }

const work = Period { first: 370, last: 400 }

// Twelve bills before the work, two that touch it, and twelve after it at `share` of the old use.
fn site_of(building: Building, share: F64) -> Site {
  weather = climate(1, mild_from: 600)
  Site {
    bills: building.bills(weather, 0, 14) + building.bills(weather, 440, 12, share, seed: 2),
    weather,
    renovations: [work],
  }
}

fn office() -> Site { site_of(Building { heating: 12.0, noise: 0.05 }, 0.8) }

fn comparison(site: Site) -> Comparison {
  :compared(found) = assess(site, :celsius, 95).finding else panic("the site can be compared")
  found
}

test "bills are split around the work, in whatever order they come" {
  found = assess(office(), :celsius, 95)
  expect found.bills_before == 12 and found.bills_during == 2
  expect comparison(office()).after.size == 12 and comparison(office()).verdict == :established
  expect assess(Site { ..office(), bills: office().bills.reversed() }, :celsius, 95) == found
}

test "no bill or weather from during or after the work changes the baseline" (
  usage: u32,
  warmth: i8,
) {
  var changed = office()
  for edit bill in changed.bills {
    if bill.period.last >= work.first { bill.usage = F64(usage) }
  }

  for day in work.first..1200 { changed.weather.by_day[day] = Int(warmth) * 10 }
  expect comparison(changed).baseline == comparison(office()).baseline
}

test "several renovations count as one" {
  renovations: List<Period> = [
    Period { first: 500, last: 510 },
    work,
    Period { first: 380, last: 380 },
  ]
  found = assess(Site { ..office(), renovations }, :celsius, 95)
  expect found.work == Period { first: 370, last: 510 } and found.bills_before == 12
}

test "a huge fall in use isn't claimed from a bad baseline" {
  site = site_of(each(Building { noise: 0.9 }, Building { growth: -0.2 }), 0.1)
  expect assess(site, :celsius, 95).finding is :failed_checks(_, _)
}

test "work at either end of the bills leaves nothing to compare" {
  early = Site { ..office(), renovations: [Period { first: -10, last: -5 }] }
  late = Site { ..office(), renovations: [Period { first: 370, last: 2_000_000 }] }
  expect assess(early, :celsius, 95).finding == :unfittable(:too_few_bills)
  expect assess(late, :celsius, 95).finding is :no_bills_after(_)
}

test "an overlap is rejected before, during or after the work" {
  day = each(5, 380, 500)
  var site = office()
  site.bills.push(Bill { period: Period { first: day, last: day }, usage: 1.0, line: 99 })
  expect assess(site, :celsius, 95) fails :overlap(_)
}

test "a temperature may be missing only for a day that isn't compared" {
  var site = office()
  _ = site.weather.by_day.swap_remove(380)
  expect comparison(site) == comparison(office())

  _ = site.weather.by_day.swap_remove(each(0, 365, 440))
  expect assess(site, :celsius, 95) fails :missing_temperature(_)
}

test "incomplete or disputed data is rejected" {
  expect assess(Site { ..office(), bills: [] }, :celsius, 95) fails :no_bills
  expect assess(Site { ..office(), renovations: [] }, :celsius, 95) fails :no_renovation
  expect assess(Site { ..office(), disputed_day: 7 }, :celsius, 95) fails :disputed_temperature(7)
}
