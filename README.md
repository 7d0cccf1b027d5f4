# Weather Adjusted Energy Savings
This command says whether a building's renovation saved energy. Lower bills alone don't show that,
since the winter may just have been mild. So it learns from the earlier bills how the building's use
follows the weather, and works out what would probably have been used without the work. It says that
savings are established only if the later bills fall short of that by more than its own uncertainty.

## Running it
You need Stet, Python 3.11 or later and a C compiler to build it. The fits and quantiles come from
Python's `statistics.linear_regression` and `NormalDist`, which run in a sandbox. To use the program
elsewhere, copy the whole of out/.

These commands build it, make up the files for four sites, and report on them:

    stet release -o out/energy-savings
    python3 demo/made_up.py tmp/demo
    out/energy-savings tmp/demo/bills.csv tmp/demo/temperatures.csv tmp/demo/renovations.csv

The report on the first of the demo's four sites is:

    Library: savings established
      Work              2025-10-01 to 2025-10-31, 1 bill left out
      Baseline          2023-10-02 to 2025-09-30, 24 bills, 730 days
      Model             base load with heating and cooling
        base load       257 a day
        heating         37.8 per degree-day below 17 °C
        cooling         33.8 per degree-day above 17.5 °C
      Fit               scatter 4.1%, drift -2.2% a year
      After the work    2025-11-01 to 2026-10-31, 12 bills, 365 days
      Without the work  178,238 ± 6,256 at 95% confidence
      Actual use        149,960
      Reduction         28,278 (15.9%) ± 6,256 at 95% confidence

Pass `--fahrenheit` if the temperatures aren't in Celsius, and `--confidence 90` to change the
confidence level from 95%.

The exit code is 0 if every site was assessed, whatever the verdicts. It's 1 if a site was rejected
for missing data, or for bills or activity rows that overlap, and the others are still reported. It's 2
for a bad option, a bad row, or a file or output that fails. A site with monthly bills takes 0.1 to 0.4
seconds, and one with years of daily bills takes a few. An activity load takes about twice as long.

## The three files
Each file is CSV with a header, and may hold many sites. A site is one meter, so give a building's gas
and electricity a name each. **A period includes both its first and its last day.**

The bills give the use in each period, in whatever unit the meter has:

    site,first_day,last_day,usage
    Library,2023-10-02,2023-10-31,12164.8
    Library,2023-11-01,2023-12-01,16858.5
    Library,2023-12-02,2023-12-31,25677.5

The temperatures give the outdoor mean for each billed day:

    site,date,temperature
    Library,2023-10-02,18.6
    Library,2023-10-03,17.6
    Library,2023-10-04,15.1

The renovations say when the work was done:

    site,first_day,last_day
    Library,2025-10-01,2025-10-31
    School,2025-10-01,2025-10-31

A file that's cut off inside its last number can't be told from a whole one, so check that an export
is complete.

## Reading a report
Each site's report begins with a headline of one of four kinds.

| Headline | What it means |
|-|-|
| savings established | Use fell by more than the margin, which is the figure after ±. Read "Limits" before you rely on it. |
| savings not established | The change is within the margin, or use rose by more than it. |
| no savings claimed | The site can't be judged. Its earlier bills are too few, are all 0 or fail the fit checks, or too few later days can be compared. |
| rejected | The site's data has a fault, which the row "Reason" names. Mend it, and run the command again. |

The rows below it are these, though few sites have them all.

| Row | What it gives |
|-|-|
| Work | The work's dates, and how many bills are left out because they touch it. |
| Estimated | What became of any estimated bills. |
| Baseline | The bills before the work, which the model is learned from. |
| Model | The use on any day, or base load, and what heating, cooling and activity add. The Library's heating begins at 17 °C, its balance point, so a day at 14 °C has 3 degree-days, and adds 3 × 37.8. |
| Fit | The scatter, which is a bill's typical error as a share of the mean bill, and the drift, which is how fast use was already changing. |
| Failed check | A reason why the baseline can't be relied on. |
| Set aside | Later bills that aren't compared, as their activity is unlike the baseline's. |
| After the work | The later bills that are compared. |
| Without the work | What the model expects for those bills' days. It's marked unreliable if the site can't be judged. |
| Actual use | The total of those bills. |
| Reduction | The use without the work, less the actual use. It's negative if use rose. |
| Note | A warning about bills of 0, an uncertain balance point, or a decline that widened the margin. |

## Estimated bills
The bills may have a fifth column, `estimated`. Put `yes` there if the meter wasn't read at the bill's
end, and otherwise `no`, in any case. Blank means no, and anything else is a bad row.

    site,first_day,last_day,usage,estimated
    Flats,2024-11-02,2024-11-28,25448,no
    Flats,2024-11-29,2024-12-30,28084,yes
    Flats,2024-12-31,2025-02-01,54454,
    Flats,2025-02-02,2025-03-02,34119,yes

Here the second and third bills count as one, of 82,538, and the fourth isn't used yet. The report says:

      Estimated         1 bill joined to the next, 1 awaiting a reading

If the third bill began even a day later, it and the second would be left out, and that row would end
", 1 joined bill left out for a gap".

**Joining can leave one year with too few bills.** If four of twelve monthly bills are estimated, 8 are
left, and a baseline needs 9, or 10 with an activity load. Give earlier bills too.

## Activity
If a site's use depends on how busy it is, pass a fourth file with `--activity`:

    site,first_day,last_day,level
    Factory,2024-10-01,2024-10-31,86.5
    Factory,2024-11-01,2024-11-30,85.4
    Factory,2024-12-01,2024-12-31,96.2

Every day in an activity row's period has its level, so give tonnes a day, and not the month's total.
Any unit will do, such as rooms let, or 1 for open and 0 for closed. A site with no rows is judged on the
weather alone. One with any needs a level for every day of each bill that's used or set aside.

The demo's last site is a factory that saved nothing, but made a quarter less after the work. That
passes for a saving of 18%, unless you say how busy it was:

    out/energy-savings tmp/demo/bills.csv tmp/demo/temperatures.csv tmp/demo/renovations.csv \
      --activity tmp/demo/activity.csv

Its report is then:

    Factory: savings not established, as the change is within the uncertainty
      Work              2025-10-01 to 2025-10-31, 1 bill left out
      Baseline          2024-10-01 to 2025-09-30, 12 bills, 365 days
      Model             base load with heating and activity
        base load       646 a day
        heating         28.4 per degree-day below 21.5 °C
        activity        10.2 a day per unit of level
      Fit               scatter 2.2%, drift 0.3% a year
      Set aside         2026-07-02 to 2026-08-01, 1 bill, 31 days, for unusual activity
      After the work    2025-11-01 to 2026-10-31, 11 bills, 334 days
      Without the work  461,660 ± 16,998 at 95% confidence
      Actual use        445,585
      Reduction         16,075 (3.5%) ± 16,998 at 95% confidence

## Method
- **Estimated bills.** The supplier puts an estimate right on the next bill, so only their total can be
  trusted. Each is joined to the site's next bill by date, until one isn't estimated. The result is one
  bill in all that follows. If there's any gap inside it, the correction may have been lost, so it's left
  out whole, with its actual row. An estimated bill that no actual one follows is awaiting a reading.
  Neither of those needs temperatures or levels, or changes any figure.
- **The model.** A day's use is a base load, plus heating for each degree below one temperature,
  plus cooling for each degree above another. It's fitted to the bills before the work, with and
  without each load, at every half degree (or every degree in Fahrenheit) that their weather spans.
  The Bayesian information criterion chooses among the fits. It uses the unbiased variance, which
  asks a little more of each load. Bills that touch the work are left out.
  If every baseline day needed heating, the bills can't show where it stops. The report then gives
  the first balance point above the warmest day, and the base load is the use at that temperature. The
  same goes for cooling and the coldest day. If fewer than 10 of the baseline's billed days did
  without a load, a note says that its balance point and the base load are uncertain.
- **Activity.** A bill's level is the mean over its days. If the baseline bills' levels all lie within
  0.1% of the highest, activity is steady, and the model leaves it out. Otherwise every fit also has an
  activity load, of so much a day for each unit of level. Neither it nor the base load may be negative.
  Even at 0 it counts as a parameter, and the margin covers its uncertainty.
- **Unusual activity.** A later bill is set aside if its level is outside the range of the baseline
  bills' levels by more than 10% of the highest, or 0.1% if activity was steady. It then counts in no
  figure of the comparison, nor towards the 84 days that a verdict needs.
- **The fit checks.** One year is enough for a baseline. It needs at least 9 bills, or 10 with an
  activity load, which cover at least 330 days and part of every calendar month. Its scatter, or
  CV(RMSE), may be at most 20%. It fails if use was already drifting by over 2% a year, and that drift
  is significant at 99%. If it has a bill of over 135 days, its other bills have to cover at least 180
  days, since long ones can hide what the weather does. Later bills may be any length.
- **The drift** is measured by fitting the model's loads again, beside a term that grows with time. If
  the activity load is 0, it's also measured as if the site had no levels. That drift is used in the
  report, the checks and the margin if it's a decline that's significant at 90%, and lies more of its own
  99% margins below zero than the first does.
- **The verdict.** It needs at least 84 billed days after the work, and gaps between bills don't
  count. Savings are established if the reduction is larger than its margin. The margin allows for
  noise in the later bills, uncertain slopes and balance points, a small number of bills, errors that
  run on from bill to bill, and the larger errors of larger bills. If the baseline doesn't show heating
  or cooling ever stop, the margin also covers what that load would have lost on later days that are
  milder than any of the baseline's. And if the baseline passes the checks but shows a decline that's
  significant at 90%, the margin covers its going on at the steep end of its 99% interval, and a note
  says how much that adds.
- **Bills of 0.** A note counts the kept later bills whose usage is 0, although the model expects more
  per day than a tenth of the baseline's mean daily use. The meter may be dead, but it may also have
  been capped, so the figures and the verdict stand.

## Limits
Each figure below is from 300 sites made by demo/made_up.py, with a mild winter after the work. Unless
it says otherwise, they have heating, a year of monthly bills on each side of the work and 4% noise
in each bill, and the work saved nothing.

**The intervals are approximate.** With no load, one or both, 0 to 2% of sites got a false claim at 95%
confidence, where 2.5% is intended. With errors that were correlated (0.5), 4 to 8% did.

**The program sees only that use fell, not why.** Before you rely on "savings established":
- **Look at the drift.** A decline that isn't significant at 90% still passes for savings. One year of
  bills often misses even a steep one, and two years often miss a slow one. This many sites got a false
  claim:

  | Bills before the work | Decline | With 2% noise | With 4% noise |
  |-|-|-|-|
  | One year | 10% a year | 53% | 78% |
  | Two years | 1.8% a year | 37% | 22% |
  | Five years | 1.8% a year | none | 2% |

  Covering the weaker declines too, even at their measured rate, would cost too many real verdicts. A
  real saving of 10% is established at 96% of sites, and it would then be at 77%.
- **Look at the days after the work.** The 84 days only dilute a holiday. Take an office that closes
  for the fortnight from 2025-12-19 to 2026-01-01, which about halves its use on those days. On three
  later bills, 64% of sites got a false claim, and on twelve, 19% did. A bill that's too low because the
  meter wasn't read can pass for savings too, if it isn't marked as estimated. So can a dead meter, which
  gets a note only if a whole bill is 0.
- **Give the activity.** With it, closures and slow months seldom pass for savings. This many sites got
  a false claim:

  | After the work | Without `--activity` | With it |
  |-|-|-|
  | An office that never closed before does so for that fortnight | 19% | under 1% |
  | The same, on three later bills | 64% | none, as none gets a verdict |
  | A school has an extra fortnight's holiday | none, as 97% fail the fit checks | 1% |
  | A factory makes 10% less | 7% | 1% |
  | It makes 25% less | 36% | 1% |
  | It makes 50% less | 89% | 1%, and 9% get no verdict |

  The office and the school use 300 a day when open and 50 when closed, and 20 per degree-day. The
  factory is like the demo's. If it makes 10% more and really saves 10%, that's established at 94% of
  sites with `--activity`, and at 7% without.

**Activity that changes steadily can still hide a decline,** since the two are hard to tell apart. Take
an office with two years of bills before the work, whose use falls by 10% a year. If its staff grew from
200 to 223 in that time, under 1% of sites got a false claim. If it shrank from 223 to 200, 48% did, and
none without `--activity`. So where levels have a trend, look at the report without them too.

**Heating that's turned down on closed days isn't modelled.** A closed day is taken to save the same
amount in any weather, so a closure in winter may save more than the model allows for.

**Only one measure of activity is allowed for.** If a hotel lets as many rooms as before but serves
fewer meals, that can still pass for savings.

**These can pass for savings too:**
- A mild winter, where there's frost heating that few baseline bills show.
- A hard winter, with a boiler at full output.
- A drop in use just before the work.
- Use that wanders from week to week, on daily bills. Their margin is too narrow.
- Zeros in place of missing temperatures.
- A low estimate, if the column `estimated` is misspelled, since it's then ignored.
- A fall in activity, if the activity file is empty or misspells the site. That site is judged without
  levels, and its report doesn't say so.

**If several days have two temperatures,** the one that's named needn't be the earliest.

**"Use rose" doesn't blame the work.** A rise that was already under way isn't allowed for, and it
also makes real savings look smaller.

## What's proved
These hold for any site, once its rows have been read, and whatever the Python answers. They say which
bills a verdict rests on, and not that a saving is real: the model's fit, its scatter and drift, and the
margin's size are only tested. To find the claims, start from `assess` in src/sites.stet.
- **Rejections.** A site is assessed only if none of its days is billed twice, or is in two activity
  rows. It's rejected only for a fault that it really has. Spotting a day with two different
  temperatures is only tested, and so is which of several faults is named.
- **Estimated bills.** Each is joined to the first actual one after it, or awaits a reading if there's
  none. No row is lost or repeated, and both kinds are counted correctly. A joined bill has its rows'
  days and their total usage, and it's one bill in the rest of this list. One that awaits a reading
  counts in neither the baseline nor the savings.
- **Bills left out.** A bill that touches the work counts in neither of them, and needs no temperatures
  or levels. The same goes for a joined bill with a gap, which is an unbilled day inside it. Each is
  counted as left out just once: for the work if it touches that, and otherwise for the gap. The bills
  before and after the work, below, are those with no gap.
- **Before the work.** The baseline is learned from all of the site's bills that ended before any work
  began, once each, and from no others.
- **After the work.** If there's a model, each bill that began after all the work ended is either kept or
  set aside, by comparing its level with the baseline bills' levels. Savings are estimated from all of
  the kept ones, once each, and no others. Working out the bills' levels and their range, and the
  limits of 10% and 0.1%, are only tested.
- **A bill's days.** Each bill that's used has the site's temperatures and levels for exactly its own
  days, so no later level reaches the baseline. Its degree-days are added up a day at a time.
- **The model** is the one that the search chose for the baseline's bills. Heating grows as it gets
  colder, cooling grows as it gets hotter, and no day has both. There's an activity load exactly when
  activity was found to vary.
- **The fit checks.** Savings are estimated exactly when the baseline passes the checks and the kept
  bills cover at least 84 days. A baseline that passes really has at least 9 bills, 330 days and part of
  every calendar month, and its bills of up to 135 days cover at least 180. That it needs 10 bills with an
  activity load is only tested.
- **The figures.** The actual use is the kept bills' total, and the use without the work is the total of
  the model's predictions for them.
- **The headline.** An assessed site's report begins with its headline. That is "savings established"
  exactly when savings were estimated, and the reduction is larger than its margin. That the margin
  matches the confidence level is only tested.

## What's only tested
The cases under "Limits" are exceptions to these.
- **The numerics:** the search, a model's prediction, scatter, drift and the margin. They're compared
  with cases worked out by hand, and with a plain version that does its own fitting
  (src/plain.tests), on irregular bills in three climates. It follows the same method, so it can't
  show that the method is right. For that, the verdicts are checked on 320 made-up sites whose savings
  are known.
- **That the meter's unit changes neither the model nor the verdict,** that the weather alone is no
  saving, and that the base load is never negative.
- **That a decline which is significant at 90% fails the checks or is covered** at the steep end of its
  99% interval, and that an activity load of 0 doesn't hide one.
- **That a fall which activity explains is no saving** (except that steady activity may fall 0.1% beyond
  the baseline's range), that the levels' unit changes no verdict, that the activity load is never
  negative, and that `--activity` doesn't change the report on a site with no rows.
- **That neither the split between joined bills nor the usage awaiting a reading changes a verdict,**
  and that the column `estimated` doesn't change the report on a site with no bill marked yes.
- **Reading the files,** printing each site under its own name, the rows below the headline, which
  include the notes, and the exit codes.

Nothing is proved about the Python, not even that it keeps nothing between calls. A test checks that
changing the later bills leaves the baseline identical. Each of Python's answers is checked at run
time to be finite and of the right size.
