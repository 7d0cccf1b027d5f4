#!/usr/bin/env -S python3 -B
"""Runs the built program, $PROGRAM, on 240 noisy sites whose real savings are known."""
import re
from dataclasses import replace

from harness import Building, Portfolio, report_on

KINDS = [
    Building(),
    Building(heating=2),  # Its heating is hard to see through the noise.
    Building(base=0, heating=90, heats_below=15.3),
    Building(base=50, heating=90, bills_after=4),  # It's judged on the mild winter alone.
    Building(heating=40, cooling=35),
    Building(heating=40, cooling=35, bills_before=24),
]

portfolio, truth = Portfolio(seed=2), {}
for number in range(240):
    building = replace(KINDS[number % len(KINDS)], saving=0 if number < 180 else 0.2)
    truth[f"site{number}"] = portfolio.add(f"site{number}", building)

sections = report_on(portfolio).split("\n\n")
assert len(sections) == len(truth)

false_claims = true_claims = intervals = misses = 0
for section in sections:
    name, headline = section.splitlines()[0].split(": ")
    if headline == "savings established":
        true_claims += truth[name] > 0
        false_claims += truth[name] == 0
    if found := re.search(r"Reduction +(\S+) .*± (\S+)", section.replace(",", "")):
        intervals += 1
        misses += abs(float(found[1]) - truth[name]) > float(found[2])

print(f"{false_claims} false claims of 180, {true_claims} true ones of 60, {misses} misses of {intervals}")

# At 95%, one site in 40 may get a false claim, and one interval in 20 may miss. These limits are two
# standard deviations above that.
assert false_claims <= 8 and misses <= 18

# A program that claimed nothing would pass those.
assert true_claims >= 56 and intervals >= 230
