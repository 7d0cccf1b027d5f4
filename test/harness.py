"""Gives the scripts the made-up sites of demo/made_up.py, and runs the built program on them."""
import os
import subprocess
import sys
from pathlib import Path

sys.path.insert(0, str(Path(__file__).resolve().parent.parent / "demo"))
from made_up import Building, Portfolio, orders

__all__ = ["Building", "Portfolio", "orders", "report_on"]


def report_on(portfolio):
    """Runs the built program, $PROGRAM, which has to assess every site, and returns its report."""
    command = [os.environ["PROGRAM"], *portfolio.write(".")]
    return subprocess.run(command, check=True, capture_output=True, encoding="utf-8").stdout
