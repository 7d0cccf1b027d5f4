#!/usr/bin/env -S python3 -B
"""Runs the built program, $PROGRAM, on 80 noisy factories whose real savings are known."""
from harness import Building, Portfolio, orders, report_on


def claims(count, later, saving):
    """Returns how many of these factories get "savings established"."""
    portfolio = Portfolio(seed=4)
    for number in range(count):
        factory = Building(base=600, heating=40, per_level=12, level=orders(number, later), saving=saving)
        portfolio.add(f"site{number}", factory)
    return report_on(portfolio).count(": savings established")


false_claims, true_claims = claims(60, later=0.75, saving=0), claims(20, later=1.1, saving=0.2)
print(f"{false_claims} false claims of 60, {true_claims} true ones of 20")

# At 95%, one site in 40 may get a false claim. This limit is two standard deviations above that.
assert false_claims <= 3

# A program that claimed nothing would pass that.
assert true_claims >= 18
