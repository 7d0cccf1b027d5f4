# Reviews

## 2027-01-07, at 651061d
Three bugs were found. The first two claim savings that aren't there.

### What was tried
All of it was on the built program, and every site was made up.
- The 22 given cases, which match. The edges of 84 days, 330 days and activity's 10%, which hold.
- About 80 odd inputs: line endings, encodings, quotes, numbers, dates, names and options, empty and
  doubled files, a link, the report piped back in, and a full disk. None gave a wrong answer.
- 2,000 random sites with irregular bills, estimates, zero use, and extreme weather and levels. None
  panicked, and each got the same figures when its bills were joined by hand and shuffled.
- Several thousand sites that saved nothing, with declines, joined bills and odd climates.
- Ten years of daily bills with activity took 8 s, or 40 s where the seasons are 60 °C apart.

### Bugs, worst first
Run this with `PYTHONPATH=demo python3` to make the inputs:

    from made_up import Building, Portfolio
    p = Portfolio(seed=94)
    p.add("Office", Building(cooling=35, growth=-0.1, noise=0))
    p.write("tmp/1")
    p = Portfolio(seed=1)
    p.add("Store", Building(heating=400, heats_below=2, noise=0))
    marks = {0: "estimated", 3: "yes", 4: "yes"}
    p.bills = [f"{row},{marks.get(at, 'no')}" for at, row in enumerate(p.bills)]
    p.write("tmp/2")

**1. A decline that the baseline shows at 90% still passes for savings.**
- Input: `tmp/main tmp/1/{bills,temperatures,renovations}.csv`. The office has a year of exact bills on
  each side of the work. Its use falls by a steady 10% a year throughout, and the work saves nothing.
- Right answer: no savings are established. NOTES.md's rule 7 says that a decline which is significant
  at 90% is no saving, and the report's own note says that this one is.
- The program said "savings established", with a reduction of "15,618 (11.7%) ± 9,269", a drift of
  "-3.7% a year", and "the margin includes 5,431 for a decline that began before the work". So the
  reader is told that the decline has been allowed for.
- How often: with seeds 1 to 100, 33 sites got that note, and 32 of them got a false claim. With 2%
  noise, 9 of 39 did, and with 4% none of 16. With `heating=40` in place of cooling, and 2% noise, 8 of
  37 did.

**2. A mild winter passes for savings when the baseline's coldest bills are estimated.**
- Input: `tmp/main tmp/2/{bills,temperatures,renovations}.csv`. The store is heated against frost, below
  2 °C. Its bills are exact, and those for December and January before the work are marked as
  estimated. The next winter is 3 °C milder, and the work saves nothing.
- Right answer: no savings are established, since a mild winter is no saving (SPEC.md, and rule 6).
  With both marks changed to `no`, the reduction is "0 (0.0%) ± 156".
- The program said "savings established", with a reduction of "11,826 (9.5%) ± 4,794", and heating of
  "85.8 per degree-day below 6.5 °C". There was no note or failed check.
- How often: with seeds 1 to 100, 21 sites got a false claim, and 27 with February marked too, against
  none with no marks. Noise hides it: at 2% those counts are 5, 11 and 2, and at 4% they're 4, 5 and 2.
  Exact bills with `heating=40` below the usual 15.5 °C gave none.

**3. Minor: a rejection for two temperatures doesn't name the earliest such day.**
- Input: bug 1's, with `Office,2024-11-01,30` and then `Office,2026-02-01,30` added to the temperatures.
- Right answer: 2024-11-01, since README.md says that the reason names the earliest fault.
- The program said "2026-02-01 has two different temperatures". It was right to reject the site.

### For the owner to decide
These follow the rules as written, but could hurt a user. In each, the work saved nothing, and the report
said "savings established". The bills were exact unless noise is given.
- **A lost bill after an estimate** (NOTES.md's open question). One later month was estimated at half its
  use, and the next bill was missing: 6.6% saved. The report says only "1 bill joined to the next".
- **A misspelled column.** The last bill was half its real size and marked `yes`, under the heading
  `estimate`: 7.0% saved, just as if it weren't marked. Nothing says that the column was ignored.
- **A bills file that's cut off** two digits before its end: 13.8% saved.
- **A decline that the baseline doesn't show.** At 10% a year, with one year of bills and 4% noise: 88 of
  100 sites.
- **A drop just before the work.** Use fell by 10% two months before it, with two years of bills and 4%
  noise: 57 of 60 sites, 5 of them with the note on a decline. README.md's limits don't name this case.
- **A closure.** A fortnight at 55% less, on three later bills with 4% noise and no activity rows: 78 of
  100 sites.
- **Errors that run on** (a correlation of 0.5, with 4% noise): 8 of 100 sites.
- **Heating that's turned down on closed days** gave 0.4% saved, and **steady activity that falls** by
  0.1% gave 0.1%.

Two more rules refuse data that a supplier could really send:
- A correction below zero after a high estimate exits with 2, so no site is reported, although the
  joined total is positive.
- A bill that's awaiting a reading rejects its site if it overlaps the one before by a day. SPEC.md
  rejects overlaps, but the ticket says that the headline is as if such a bill weren't there.
