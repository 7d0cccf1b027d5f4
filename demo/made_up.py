"""Makes up weather, activity and bills. Run it with a folder's name to write a small portfolio there."""
import math
import random
import sys
from collections.abc import Callable
from dataclasses import dataclass
from datetime import date, timedelta
from pathlib import Path


@dataclass
class Building:
    base: float = 300
    heating: float = 0
    heats_below: float = 15.5
    cooling: float = 0
    cools_above: float = 19
    noise: float = 0.04  # a bill's standard deviation, as a share of the bill
    carry: float = 0  # the correlation of one bill's noise with the next one's
    growth: float = 0  # a share per year
    saving: float = 0  # a share
    bills_before: int = 12
    bills_after: int = 12
    bill_days: float = 365 / 12
    level: Callable[[date], float] | None = None  # how busy it is on a day
    per_level: float = 0


def orders(seed, later=1):
    """Returns a factory's level: 40 to 100 tonnes a day by the month, times `later` once the work begins."""
    def level(day):
        tonnes = random.Random(f"{seed} {day:%Y-%m}").uniform(40, 100)
        return round(tonnes * (later if day >= Portfolio.WORK else 1), 1)
    return level


class Portfolio:
    """Each site's work takes October 2025, and the winter after it is 3 °C milder than usual."""

    WORK = date(2025, 10, 1)
    WORK_DAYS = 31

    def __init__(self, seed):
        self.random = random.Random(seed)
        self.bills = ["site,first_day,last_day,usage"]
        self.temperatures = ["site,date,temperature"]
        self.renovations = ["site,first_day,last_day"]
        self.activity = ["site,first_day,last_day,level"]

    def date(self, day):
        return self.WORK + timedelta(day)

    def add(self, name, building):
        """Adds a site, and returns what it really saved."""
        b, gauss = building, self.random.gauss
        edges = [round(n * b.bill_days) for n in range(-b.bills_before, 1)]
        edges += [self.WORK_DAYS + round(n * b.bill_days) for n in range(b.bills_after + 1)]
        self.renovations.append(f"{name},{self.WORK},{self.date(self.WORK_DAYS - 1)}")

        spell, error, saved = 0, gauss(), 0
        for first, end in zip(edges, edges[1:]):
            usage = 0
            for day in range(first, end):
                winter = math.cos(math.tau * (day - 106) / 365.25)
                spell = 0.7 * spell + gauss(0, 2.2)
                outdoors = round(13 - 10 * winter + spell + (3 * max(winter, 0) if day > 0 else 0), 1)
                self.temperatures.append(f"{name},{self.date(day)},{outdoors}")
                heating = b.heating * max(b.heats_below - outdoors, 0)
                cooling = b.cooling * max(outdoors - b.cools_above, 0)
                busy = 0
                if b.level:
                    level = b.level(self.date(day))
                    self.activity.append(f"{name},{self.date(day)},{self.date(day)},{level}")
                    busy = b.per_level * level
                usage += (b.base + heating + cooling + busy) * (1 + b.growth * day / 365)

            error = b.carry * error + math.sqrt(1 - b.carry**2) * gauss()
            usage *= max(1 + b.noise * error, 0)
            saving = usage * b.saving if first > 0 else 0
            saved += saving
            self.bills.append(f"{name},{self.date(first)},{self.date(end - 1)},{usage - saving:.1f}")
        return saved

    def write(self, folder):
        """Returns the command's arguments for the four files."""
        Path(folder).mkdir(parents=True, exist_ok=True)
        paths = [Path(folder, f"{name}.csv") for name in ["bills", "temperatures", "renovations", "activity"]]
        for path, rows in zip(paths, [self.bills, self.temperatures, self.renovations, self.activity]):
            path.write_text("\n".join(rows) + "\n")
        return [*paths[:3], "--activity", paths[3]]


if __name__ == "__main__":
    portfolio = Portfolio(seed=1)
    portfolio.add("Library", Building(heating=40, cooling=35, saving=0.15, bills_before=24))
    portfolio.add("School", Building(base=50, heating=90))  # It saves nothing, though its bills fall.
    portfolio.add("Workshop", Building(growth=-0.15, saving=0.1, bills_before=24))
    # It saves nothing, and makes a quarter less after the work.
    portfolio.add("Factory", Building(base=600, heating=40, per_level=12, level=orders(1, later=0.75)))
    portfolio.write(sys.argv[1])
