# Notes

## Open questions about the spec
- **Which fit checks?** SPEC.md names none. The program asks for about a year of bills, a small
  scatter and no drift. The limits are ours, and the owner should confirm them.
- **How much does an overlap reject?** We reject that site, since nothing says which bill is right,
  and still report the other sites. A bill with a day that has no temperature is treated alike.
- **Is a bill's end date one of its days?** We say yes, so the columns are `first_day` and `last_day`.
  An export that repeats the reading date on two bills is rejected as overlapping.
- **What if a site was renovated several times?** We judge it all as one piece of work, from the
  earliest first day to the latest last day.

## Rules that must always hold
1. Bills from after the work never influence the baseline, and nor do bills from during it.
2. Each bill is compared with the weather of exactly the days that it covers.
3. No day is billed twice: overlapping bills are rejected.
4. No savings are claimed for a site whose baseline fails the fit checks.
5. Savings are established only if they're larger than the model's own uncertainty.
6. A mild winter isn't mistaken for a saving, more often than the confidence level allows.
