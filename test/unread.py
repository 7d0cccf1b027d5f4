#!/usr/bin/env -S python3 -B
"""Runs the built program, $PROGRAM, on a site with runs of up to 200,000 estimated bills."""
from harness import Building, Portfolio, report_on

BEFORE, JOINED_AFTER, AWAITING = 720, 200_000, 50_000

portfolio = Portfolio(seed=5)
portfolio.add(
    "Depot",
    Building(heating=40, saving=0.2, bill_days=1, bills_before=BEFORE, bills_after=JOINED_AFTER + AWAITING),
)

# The meter is read every 30 days before the work, when the work ends, and then only once more.
readings = {*range(29, BEFORE, 30), BEFORE, BEFORE + JOINED_AFTER}
header, *rows = portfolio.bills
portfolio.bills = [f"{header},estimated"]
portfolio.bills += [f"{row},{'no' if at in readings else 'yes'}" for at, row in enumerate(rows)]

report = report_on(portfolio)
print(report)

assert report.startswith("Depot: savings established\n")
assert " 200,695 bills joined to the next, 50,000 awaiting a reading\n" in report
assert ", 24 bills, 720 days\n" in report
assert ", 1 bill, 200,000 days\n" in report
