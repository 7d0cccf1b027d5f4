# Notes

## Rules that must always hold
1. Bills and activity levels from during or after the work never influence the baseline.
2. Every bill before the work is used once, and every bill after it is either used once or set aside.
   Each has the weather and the activity of exactly the days that it covers. Rule 12 says how estimated
   bills count.
3. No day is billed twice: overlapping bills are rejected.
4. No savings are claimed for a site whose baseline fails the fit checks. So none are claimed unless
   baseline bills of up to 135 days cover at least 180 days.
5. Savings are established only if they're larger than the model's own uncertainty.
6. A mild winter is no saving: bills are judged against the weather that they really had.
7. A decline that the baseline shows to be significant at 90%, however slow it is, either fails the
   checks or is covered at the steep end of its 99% interval. An activity load of 0 can't hide it, since
   the drift is then measured both with the levels and without them. If both drifts are significant
   declines, only the clearer one counts, even if it's the gentler. The clearer one lies more of its own
   99% margins below zero.
8. The meter's unit changes neither the chosen model nor the verdict, and nor does the levels' unit.
9. No savings are claimed on fewer than 84 billed days after the work. Bills set aside don't count.
10. A fall in use that activity explains is no saving, and no verdict rests on a bill that's set aside.
    The one exception is that steady activity may fall 0.1% beyond the baseline's range, which the
    margin doesn't cover.
11. `--activity` doesn't change the report on a site with no activity rows, and the column `estimated`
    doesn't change it on a site with no bill marked yes.
12. An estimated bill is used only as part of the bill that it's joined to, so how the supplier split
    the use between them changes no verdict. No figure or verdict rests on a joined bill that has a gap,
    or on a bill that's awaiting a reading.

## Other rules

### The files
- Rows and columns may be in any order, column names in any case, and other columns are ignored.
  No two columns may share a name, even ones that are ignored.
- Sites' names must match exactly, apart from spaces around them. Sites are reported in the order that
  the bills first name them, and then the renovations and the activity file.
- A row's usage or level is 0, or from 1e-9 to 1e15, so a net export is refused, and so is a correction
  below zero. A joined bill's total may be larger.
- A temperature is from -90 to 60 °C (-130 to 140 °F), and is rounded to a hundredth of a degree. The
  scale isn't guessed, so the wrong one is noticed only if a reading is out of range. Temperatures for
  unknown sites are ignored, though their rows must be valid.

### Rejections
- A site is rejected for the first of these faults that it has: no bills, bills that overlap, no
  renovation dates, any day with two different temperatures, a billed day with no temperature, activity
  rows that overlap, and a billed day with no level.
- Two bills, or two activity rows, overlap if they share a day, even if they agree or would never be
  used. That includes a bill that's awaiting a reading, and an export that repeats the reading date on
  two bills.
- A bill that touches the work needs no temperatures or levels. One that's set aside needs both.

### Which bills count
- Several renovations count as one piece of work, from the earliest first day to the latest last day.
- Bills are joined before they're split around the work. A joined bill that touches the work, or has
  rows on both sides of it, is one bill left out in the "Work" row. Any other that has a gap is one left
  out in the "Estimated" row. Either way, its estimates count as joined to the next.
- Gaps after actual bills are allowed, and their days count on neither side. Savings are for the billed
  days, and aren't scaled to a year.

### The model and the margin
- A heating or cooling load needs at least 10 days past its balance point, in at least 3 bills. A day
  right at the balance point is one without the load.
- Of balance points that tie, the one nearest to the baseline's weather is reported, though the real one
  may be further out.
- The scatter is taken to be at least 0.1%, so even exact bills have a margin.
- A baseline fails if its drift can't be told apart from the weather and the levels, even if the
  activity load is 0.
- All intervals are two-sided, and `--confidence` doesn't change a drift's. A decline is counted from the
  middle of the baseline's days. Only one that's significant at 90% widens the margin, and no drift
  changes the use without the work.
- Rounding decides nothing. The verdict is reached before any figure is rounded for printing, and a
  difference of under a billionth counts as none. That's a billionth of:
  - the best score, for whether fits tie.
  - the baseline's mean daily use, for whether a base load or an activity load is zero, and whether a
    bill of 0 is noted.
  - the baseline's highest level, for whether activity is steady, and whether a bill is kept.
  - the use, each year, for whether there's a decline.

### The report
- A site that gets no verdict still shows its model and the use without the work, but no reduction or
  interval. With too few bills, or no use, before the work, it gets no model.
- Every other reason to claim nothing comes before too few days after the work, apart from unusual
  activity.
- Notes are a site's last rows, in this order: bills of 0, uncertain balance points, and a decline. The
  first two come with any headline that has a model, and change no figure. A decline's amount has the
  margin's decimal places, and is noted even if it's 0, as for a meter that only heats and is judged on
  a summer.
