# Notes

## Open questions about the spec
- **Should a rise be allowed for?** It isn't. If use was growing slowly, the savings are understated,
  and a site where the work changed nothing can be told that its use rose.
- **Which fit checks?** SPEC.md names none. The program asks for about a year of bills, a small
  scatter and no drift. The limits are ours, and the owner should confirm them.
- **Is one year of bills enough?** We accept it, as is usual in the trade. But twelve bills can miss
  even a steep decline, or errors that run on for months, and either can pass for savings. Asking for
  two years would be safer, and would leave more sites without a verdict.
- **How much does an overlap reject?** We reject that site, since nothing says which bill is right,
  and still report the other sites. A bill with a day that has no temperature is treated alike.
- **Is a bill's end date one of its days?** We say yes, so the columns are `first_day` and `last_day`.
  An export that repeats the reading date on two bills is rejected as overlapping.
- **What if a site was renovated several times?** We judge it all as one piece of work, from the
  earliest first day to the latest last day.
- **Which balance point, when the bills can't tell?** If every baseline day needed heating, or every
  one cooling, many fit equally well. We report the one nearest to the baseline's weather, though the
  real one may be further out, and widen the margin for later days that are milder still.

## Rules that must always hold
1. Bills from after the work never influence the baseline, and nor do bills from during it.
2. Every bill before or after the work is used once, with the weather of exactly the days that it covers.
3. No day is billed twice: overlapping bills are rejected.
4. No savings are claimed for a site whose baseline fails the fit checks.
5. Savings are established only if they're larger than the model's own uncertainty.
6. A mild winter is no saving: bills are judged against the weather that they really had.
7. A decline that the baseline shows to be significant at 90% is no saving, however slow it is.
8. The meter's unit changes neither the chosen model nor the verdict.
9. No savings are claimed on fewer than 84 billed days after the work.

## Other rules
- A site whose baseline fails still shows its model and the use without the work, marked unreliable,
  but no reduction or interval. With under 9 bills, or no use, before the work, it gets no model.
- A site with 1 to 83 billed days after the work shows the same rows, less the failed checks. Every
  other reason to claim nothing comes first.
- A site is rejected if it lacks bills or renovation dates, or if one day has two different
  temperatures. A bill that touches the work needs no temperatures.
- Gaps between bills are allowed, and their days count on neither side. Savings are for the billed
  days, and aren't scaled to a year.
- Sites are reported in the order that the bills first name them. Names must match exactly, apart
  from spaces around them. Temperatures for unknown sites are ignored, though their rows must be valid.
- Rows and columns may be in any order, column names in any case, and other columns are ignored.
  No two columns may share a name, even ones that are ignored.
- The temperatures' scale isn't guessed. The wrong one is noticed only if a reading is out of range.
- Usage is 0, or from 1e-9 to 1e15, so a net export is refused. A temperature is from -90 to 60 °C
  (-130 to 140 °F), and is rounded to a hundredth of a degree.
- A heating or cooling load needs at least 10 days past its balance point, in at least 3 bills. Its
  slope is positive, the base load isn't negative, and heating's balance point isn't above cooling's.
- Fits whose scores are within a billionth of each other tie. A base load under a billionth of the
  mean use is zero, and so is a decline of under a billionth a year, which is only a rounding error.
- The scatter is taken to be at least 0.1%, so even exact bills have a margin.
- A decline that's significant at 99% widens the margin at the steep end of that interval, and one
  that's significant only at 90% at its measured rate, before rounding. Both tests are two-sided, and
  `--confidence` changes neither. The fall is counted from the middle of the baseline's days. A weaker
  decline or a rise doesn't widen the margin, and no drift changes the use without the work.
- The note on an uncertain balance point comes with any headline that has a model, after every row but
  the note on a decline, and changes no figure or verdict. A day right at the balance point is one
  without the load.
- The note on a decline is the site's last row, and its amount has the margin's decimal places. It's
  there even if that amount is 0, as for a meter that only heats and is judged on a summer.
- A baseline also fails if its drift can't be told apart from the weather.
- Intervals are two-sided, and the verdict is reached before the figures are rounded for printing.
