# Notes

## Open questions about the spec
- With an activity load of 0, should both drifts count if both are significant declines? The program
  uses only the one that lies more of its own margins below zero, as the ticket says, and rule 7 is read
  as being about that one. It may be the gentler: a baseline that would fail at -2.4% a year with its
  levels can pass at -1.7% without them, and the margin then covers only the latter's steep end.

## Rules that must always hold
1. Bills and activity levels from during or after the work never influence the baseline.
2. Every bill before the work is used once, and every bill after it is either used once or set aside.
   Each has the weather and the activity of exactly the days that it covers. An estimated bill is used
   only as part of the bill that it's joined to, and one that's awaiting a reading isn't used. Nor is a
   joined bill that has a gap: no figure or verdict rests on one.
3. No day is billed twice: overlapping bills are rejected.
4. No savings are claimed for a site whose baseline fails the fit checks.
5. Savings are established only if they're larger than the model's own uncertainty.
6. A mild winter is no saving: bills are judged against the weather that they really had.
7. A decline that the baseline shows to be significant at 90%, however slow it is, either fails the
   checks or is covered at the steep end of its 99% interval. An activity load of 0 can't hide it.
8. The meter's unit changes neither the chosen model nor the verdict, and nor does the levels' unit.
9. No savings are claimed on fewer than 84 billed days after the work. Bills set aside don't count.
10. A fall in use that activity explains is no saving, and no verdict rests on a bill that's set aside.
    The one exception is that steady activity may fall 0.1% beyond the baseline's range, which the
    margin doesn't cover.
11. A site with no activity rows gets the same report with `--activity` as without it.
12. How the supplier split the use between joined bills changes no verdict, and nor does the usage on a
    bill that's awaiting a reading.
13. A site with no bill marked yes gets the same report with the column `estimated` as without it.
14. No savings are claimed unless baseline bills of up to 135 days cover at least 180 days.

## Other rules
- A site whose baseline fails still shows its model and the use without the work, marked unreliable,
  but no reduction or interval. With under 9 bills (10 if activity varied), or no use, before the
  work, it gets no model.
- A site with 1 to 83 billed days after the work shows the same rows, less the failed checks. Every
  other reason to claim nothing comes first, apart from unusual activity.
- An overlap rejects only its own site. A bill's last day is one of its days, so an export that repeats
  the reading date on two bills is rejected as overlapping.
- A site is also rejected if it lacks bills or renovation dates, or if a billed day has no temperature,
  or any day has two different ones. A bill that touches the work needs no temperatures.
- Overlaps are looked for before bills are joined, so even one that's awaiting a reading rejects its
  site if it overlaps another. A site with only such bills still needs renovation dates.
- Bills are joined before they're split around the work. A joined bill that touches the work, or has
  rows on both sides of it, is left out whole, and counts as one bill left out.
- A joined bill that's left out for a gap is counted in the "Estimated" row, unless it's already left
  out for the work. Its estimates still count as joined to the next, and its rows still can't overlap.
- Activity rows that overlap reject their site even if they agree, or share no billed day. A bill that
  touches the work needs no levels, and one that's set aside still needs its temperatures.
- A site that only the activity file names is rejected for having no bills, whatever else is wrong with
  its rows. Such sites come last, in that file's order.
- Several renovations count as one piece of work, from the earliest first day to the latest last day.
- Gaps after actual bills are allowed, and their days count on neither side. Savings are for the billed
  days, and aren't scaled to a year.
- Sites are reported in the order that the bills first name them. Names must match exactly, apart
  from spaces around them. Temperatures for unknown sites are ignored, though their rows must be valid.
- Rows and columns may be in any order, column names in any case, and other columns are ignored.
  No two columns may share a name, even ones that are ignored.
- The temperatures' scale isn't guessed. The wrong one is noticed only if a reading is out of range.
- A row's usage is 0, or from 1e-9 to 1e15, so a net export is refused, and so is a correction below
  zero. A joined bill's total may be larger.
- A temperature is from -90 to 60 °C (-130 to 140 °F), and is rounded to a hundredth of a degree.
- A heating or cooling load needs at least 10 days past its balance point, in at least 3 bills. Its
  slope is positive, the base load isn't negative, and heating's balance point isn't above cooling's.
- Fits whose scores are within a billionth of each other tie. Of tied balance points, the one nearest
  to the baseline's weather is reported, though the real one may be further out.
- A base load under a billionth of the mean use is zero. So is a decline of under a billionth a year,
  which is only a rounding error.
- An activity load that accounts for under a billionth of the baseline's use is zero.
- A level that misses a limit by under a billionth of the baseline's highest level is at that limit, so
  rounding decides neither whether activity is steady nor whether a bill is kept.
- If every baseline level is 0, activity is steady, and a later bill with any activity is set aside.
- The scatter is taken to be at least 0.1%, so even exact bills have a margin.
- A drift's intervals at 90% and 99% are two-sided, and `--confidence` changes neither. A decline is
  counted from the middle of the baseline's days, before rounding. One that isn't significant at 90%
  doesn't widen the margin, and nor does a rise. No drift changes the use without the work.
- The note on bills of 0 comes before all other notes, with any headline that has a model and kept bills.
  A bill isn't counted if its expected use passes the limit by under a billionth of the mean daily use.
- The note on an uncertain balance point comes with any headline that has a model, after every row but
  the note on a decline, and changes no figure or verdict. A day right at the balance point is one
  without the load.
- The note on a decline is the site's last row, and its amount has the margin's decimal places. It's
  there even if that amount is 0, as for a meter that only heats and is judged on a summer.
- A baseline also fails if its drift can't be told apart from the weather and the levels, even if the
  activity load is 0.
- Intervals are two-sided, and the verdict is reached before the figures are rounded for printing.
