"""Makes up weather and bills. Run it with a folder's name to write a small portfolio there."""
import math
import random
import sys
from dataclasses import dataclass
from datetime import date, timedelta
from pathlib import Path


@dataclass
class Building:
    base: float = 300
    heating: float = 0
    heats_below: float = 15.5
    cooling: float = 0
    cools_above: float = 19
    noise: float = 0.04  # a bill's standard deviation, as a share of the bill
    carry: float = 0  # the correlation of one bill's noise with the next one's
    growth: float = 0  # a share per year
    saving: float = 0  # a share
    bills_before: int = 12
    bills_after: int = 12
    bill_days: float = 365 / 12


class Portfolio:
    """Each site's work takes October 2025, and the winter after it is 3 °C milder than usual."""

    WORK = date(2025, 10, 1)
    WORK_DAYS = 31

    def __init__(self, seed):
        self.random = random.Random(seed)
        self.bills = ["site,first_day,last_day,usage"]
        self.temperatures = ["site,date,temperature"]
        self.renovations = ["site,first_day,last_day"]

    def date(self, day):
        return self.WORK + timedelta(day)

    def add(self, name, building):
        """Adds a site, and returns what it really saved."""
        b, gauss = building, self.random.gauss
        edges = [round(n * b.bill_days) for n in range(-b.bills_before, 1)]
        edges += [self.WORK_DAYS + round(n * b.bill_days) for n in range(b.bills_after + 1)]
        self.renovations.append(f"{name},{self.WORK},{self.date(self.WORK_DAYS - 1)}")

        spell, error, saved = 0, gauss(), 0
        for first, end in zip(edges, edges[1:]):
            usage = 0
            for day in range(first, end):
                winter = math.cos(math.tau * (day - 106) / 365.25)
                spell = 0.7 * spell + gauss(0, 2.2)
                outdoors = round(13 - 10 * winter + spell + (3 * max(winter, 0) if day > 0 else 0), 1)
                self.temperatures.append(f"{name},{self.date(day)},{outdoors}")
                heating = b.heating * max(b.heats_below - outdoors, 0)
                cooling = b.cooling * max(outdoors - b.cools_above, 0)
                usage += (b.base + heating + cooling) * (1 + b.growth * day / 365)

            error = b.carry * error + math.sqrt(1 - b.carry**2) * gauss()
            usage *= max(1 + b.noise * error, 0)
            saving = usage * b.saving if first > 0 else 0
            saved += saving
            self.bills.append(f"{name},{self.date(first)},{self.date(end - 1)},{usage - saving:.1f}")
        return saved

    def write(self, folder):
        """Returns the three paths, in the order that the command takes them."""
        Path(folder).mkdir(parents=True, exist_ok=True)
        paths = [Path(folder, f"{name}.csv") for name in ["bills", "temperatures", "renovations"]]
        for path, rows in zip(paths, [self.bills, self.temperatures, self.renovations]):
            path.write_text("\n".join(rows) + "\n")
        return paths


if __name__ == "__main__":
    portfolio = Portfolio(seed=1)
    portfolio.add("Library", Building(heating=40, cooling=35, saving=0.15, bills_before=24))
    portfolio.add("School", Building(base=50, heating=90))  # It saves nothing, though its bills fall.
    portfolio.add("Workshop", Building(growth=-0.15, saving=0.1, bills_before=24))
    portfolio.write(sys.argv[1])
