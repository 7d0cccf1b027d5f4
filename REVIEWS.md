# Reviews

## 2027-01-07, at 651061d
Three bugs were found. The first two claim savings that aren't there.

### What was tried
All of it was on the built program, and every site was made up.
- The 22 given cases, which match. The edges of 84 days, 330 days and activity's 10%, which hold.
- About 80 odd inputs: line endings, encodings, quotes, numbers, dates, names and options, empty and
  doubled files, a link, the report piped back in, and a full disk. None gave a wrong answer.
- 2,000 random sites with irregular bills, estimates, zero use, and extreme weather and levels. None
  panicked, and each got the same figures when its bills were joined by hand and shuffled.
- Several thousand sites that saved nothing, with declines, joined bills and odd climates.
- Ten years of daily bills with activity took 8 s, or 40 s where the seasons are 60 °C apart.

### Bugs, worst first
Run this with `PYTHONPATH=demo python3` to make the inputs:

    from made_up import Building, Portfolio
    p = Portfolio(seed=94)
    p.add("Office", Building(cooling=35, growth=-0.1, noise=0))
    p.write("tmp/1")
    p = Portfolio(seed=1)
    p.add("Store", Building(heating=400, heats_below=2, noise=0))
    marks = {0: "estimated", 3: "yes", 4: "yes"}
    p.bills = [f"{row},{marks.get(at, 'no')}" for at, row in enumerate(p.bills)]
    p.write("tmp/2")

**1. A decline that the baseline shows at 90% still passes for savings.**
- Input: `tmp/main tmp/1/{bills,temperatures,renovations}.csv`. The office has a year of exact bills on
  each side of the work. Its use falls by a steady 10% a year throughout, and the work saves nothing.
- Right answer: no savings are established. NOTES.md's rule 7 says that a decline which is significant
  at 90% is no saving, and the report's own note says that this one is.
- The program said "savings established", with a reduction of "15,618 (11.7%) ± 9,269", a drift of
  "-3.7% a year", and "the margin includes 5,431 for a decline that began before the work". So the
  reader is told that the decline has been allowed for.
- How often: with seeds 1 to 100, 33 sites got that note, and 32 of them got a false claim. With 2%
  noise, 9 of 39 did, and with 4% none of 16. With `heating=40` in place of cooling, and 2% noise, 8 of
  37 did.

**2. A mild winter passes for savings when the baseline's coldest bills are estimated.**
- Input: `tmp/main tmp/2/{bills,temperatures,renovations}.csv`. The store is heated against frost, below
  2 °C. Its bills are exact, and those for December and January before the work are marked as
  estimated. The next winter is 3 °C milder, and the work saves nothing.
- Right answer: no savings are established, since a mild winter is no saving (SPEC.md, and rule 6).
  With both marks changed to `no`, the reduction is "0 (0.0%) ± 156".
- The program said "savings established", with a reduction of "11,826 (9.5%) ± 4,794", and heating of
  "85.8 per degree-day below 6.5 °C". There was no note or failed check.
- How often: with seeds 1 to 100, 21 sites got a false claim, and 27 with February marked too, against
  none with no marks. Noise hides it: at 2% those counts are 5, 11 and 2, and at 4% they're 4, 5 and 2.
  Exact bills with `heating=40` below the usual 15.5 °C gave none.

**3. Minor: a rejection for two temperatures doesn't name the earliest such day.**
- Input: bug 1's, with `Office,2024-11-01,30` and then `Office,2026-02-01,30` added to the temperatures.
- Right answer: 2024-11-01, since README.md says that the reason names the earliest fault.
- The program said "2026-02-01 has two different temperatures". It was right to reject the site.

### For the owner to decide
These follow the rules as written, but could hurt a user. In each, the work saved nothing, and the report
said "savings established". The bills were exact unless noise is given.
- **A lost bill after an estimate** (NOTES.md's open question). One later month was estimated at half its
  use, and the next bill was missing: 6.6% saved. The report says only "1 bill joined to the next".
- **A misspelled column.** The last bill was half its real size and marked `yes`, under the heading
  `estimate`: 7.0% saved, just as if it weren't marked. Nothing says that the column was ignored.
- **A bills file that's cut off** two digits before its end: 13.8% saved.
- **A decline that the baseline doesn't show.** At 10% a year, with one year of bills and 4% noise: 88 of
  100 sites.
- **A drop just before the work.** Use fell by 10% two months before it, with two years of bills and 4%
  noise: 57 of 60 sites, 5 of them with the note on a decline. README.md's limits don't name this case.
- **A closure.** A fortnight at 55% less, on three later bills with 4% noise and no activity rows: 78 of
  100 sites.
- **Errors that run on** (a correlation of 0.5, with 4% noise): 8 of 100 sites.
- **Heating that's turned down on closed days** gave 0.4% saved, and **steady activity that falls** by
  0.1% gave 0.1%.

Two more rules refuse data that a supplier could really send:
- A correction below zero after a high estimate exits with 2, so no site is reported, although the
  joined total is positive.
- A bill that's awaiting a reading rejects its site if it overlaps the one before by a day. SPEC.md
  rejects overlaps, but the ticket says that the headline is as if such a bill weren't there.

## 2027-01-08, at 40dc6ed
Three more bugs were found. The first two claim large savings that aren't there. No code has changed
since the last review, so its three still stand.

### What was tried
This review looked where the last one didn't. All of it was on the built program, with made-up sites.
- Activity that has a trend, a step or a season, alone and together with a decline.
- Daily, weekly, quarterly, half-yearly and yearly bills, and sites that change from one to another.
- 3,000 sites that saved nothing, with monthly bills, five climates, work in every month, and warmer or
  colder summers and winters. Only 15 got a false claim. Heat pumps, seasonal lighting, and slow declines
  in one load alone showed no bug either.
- 500 sites, run again with other units for use and levels, with other later bills, and at 50% and 99%
  confidence. No unit changed a model or verdict, no later bill changed a baseline, and more confidence
  never added a claim. In Fahrenheit, which tries other balance points, 21 verdicts changed. One was a
  false claim of 0.2%, and the rest were at sites that really saved 1 to 4%.
- The released program: moved, through a link, with no environment, beside a stray `statistics.py`,
  reading pipes, and six at once. Each gave the same report. README.md's two sample reports are right.
- 2,000 sites in one run, with 63 MB of temperatures, took 196 s and 200 MB.

### Bugs, worst first
Run this with `PYTHONPATH=demo python3` to make the inputs:

    from made_up import Building, Portfolio
    p = Portfolio(seed=2)
    staff = lambda day: 200 + min((day.year - 2023) * 12 + day.month - 10, 23)
    p.add("Office", Building(heating=40, growth=-0.1, bills_before=24, level=staff, per_level=0.5))
    p.write("tmp/4")
    p = Portfolio(seed=2)
    p.add("Hall", Building(heating=40, bill_days=365, bills_before=9, bills_after=1))
    p.write("tmp/5")
    p = Portfolio(seed=1)
    tonnes = lambda day: 998 if day >= p.WORK else 999 if f"{day:%Y-%m}" in ("2024-09", "2024-10") else 1000
    p.add("Mill", Building(base=0, noise=0, bills_before=24, level=tonnes, per_level=1))
    p.write("tmp/6")

**4. Activity that rises steadily hides a steep decline, which then passes for savings.**
- Input: `tmp/main tmp/4/{bills,temperatures,renovations}.csv --activity tmp/4/activity.csv`. The office
  has two years of bills with 4% noise. Its use falls by 10% a year throughout, and the work saves
  nothing. Its staff grows by one a month from 200 to 223, and stays there once the work begins.
- Right answer: no savings are claimed (rules 4 and 7). Without `--activity`, the same bills fail the fit
  checks, with a drift of "-7.4% a year" that's significant at 99%. The staff never fell, and an activity
  load can't be negative, so activity explains none of that fall.
- The program said "savings established", with a reduction of "35,296 (15.3%) ± 25,575", and no note or
  failed check. Its model was the same as without `--activity`, plus an activity load of 0, and yet the
  drift was "-3.7% a year".
- How often: with seeds 1 to 100, 41 sites got a false claim with `--activity`, and 7 without it. The
  baseline failed at 11 with it, and at 90 without. Staff of 200, 201 and 202 by calendar year is enough:
  22 false claims against 2. Staff that varies at random from 200 to 223 gave 7 against 6. With 2% noise
  the office gave 6 against 0, and exact bills gave none.

**5. A mild winter passes for savings when the meter is read only once or twice a year.**
- Input: `tmp/main tmp/5/{bills,temperatures,renovations}.csv`. The hall has nine yearly bills before the
  work and one after, with 4% noise. Over a third of its use is heating. The later winter is 3 °C
  milder, and the work saves nothing. Unlike in bug 2, no bill is marked as estimated.
- Right answer: no savings are established, since a mild winter is no saving (SPEC.md, and rule 6). Bills
  that all have much the same weather can't show that the weather doesn't matter.
- The program said "savings established", with a reduction of "26,910 (14.5%) ± 16,029", and the model
  "base load only". There was no note or failed check.
- How often: with seeds 1 to 100, 10 sites got a false claim, or 16 with 2% noise, and none with exact
  bills. Five years of half-yearly bills, read in mid-January and mid-July, gave 48 of 300, typically
  for 10% saved. With an ordinary winter after the work, those same sites gave 7. Quarterly bills gave 1
  of 100.

**6. Minor: steady activity can pass for a saving of 0.2%, where the stated exception is 0.1%.**
- Input: `tmp/main tmp/6/{bills,temperatures,renovations}.csv --activity tmp/6/activity.csv`. The mill's
  use is exactly its output. That's 1,000 a day before the work, apart from two months at 999, and 998
  after it.
- Right answer: no savings are established, since rule 10 excepts only a fall of 0.1%. README.md's
  "Method" does allow this case, so it may be the exception's wording that's wrong.
- The program said "savings established", with a reduction of "699 (0.2%) ± 288".

### For the owner to decide
In each of these the work saved nothing, and the report said "savings established".
- **Daily bills get too narrow a margin if use wanders from week to week.** Each day had 8% noise of its
  own, and 5% that ran on (a correlation of 0.9 from day to day). Billed monthly, 5 of 200 sites got a
  false claim. Billed daily, 28 did, and 38 where only the baseline's last 90 days were daily, as when a
  smart meter is fitted. The claims were for about 2%. README.md's limits say 4 to 8% of sites.
- **A hard winter, with a boiler that can't keep up.** It's at full output below 1.5 °C, and the later
  winter is 4 °C colder: 33 of 100 sites with 4% noise, typically for 6.5% saved. README.md's limits
  don't name this case.
- **Activity that's given but not used.** The demo's factory gets its false claim if the activity file
  has only a header, with exit code 0. It also does if that file spells it `factory`, though that name is
  then rejected at the report's end. Nothing in the factory's own report says that it had no levels.
- **Zeros in place of missing data.** The demo's school gets a claim if two later bills are 0, as from a
  dead meter, or if every temperature in the later March and April is 0. Neither gets a note.
