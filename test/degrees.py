#!/usr/bin/env python3
# Compares the built server's sheets in degrees with exact decimals, for random models and for the
# longest sheet of the widest names.
import csv
import random
from decimal import ROUND_CEILING, ROUND_FLOOR, ROUND_HALF_UP, Decimal

from support.random_models import check_random_models
from support.server import Integrator, serving
from support.sheets import check_widest_sheet, longest_sheets


def in_degrees(row):
    """What a row of a sheet in millidegrees should become."""
    tenth = Decimal("0.1")
    exact = {name: Decimal(row[name]) / 1000 for name in ["margin", "angle", "lower", "upper"]}
    lower, upper = exact["lower"].quantize(tenth, ROUND_CEILING), exact["upper"].quantize(tenth, ROUND_FLOOR)
    angle, margin = exact["angle"].quantize(tenth, ROUND_HALF_UP), exact["margin"].quantize(tenth, ROUND_CEILING)
    if exact["angle"] - exact["upper"] >= exact["lower"] - exact["angle"]:
        angle = max(angle, upper + tenth)
    else:
        angle = min(angle, lower - tenth)
    shown = {"margin": margin, "angle": angle, "lower": lower, "upper": upper}
    # Adding 0 turns -0.0 into 0.0.
    return [(f"{name}_deg", str(shown[name] + 0)) if name in shown else (name, row[name]) for name in row]


def check_degrees(firm):
    expected = [in_degrees(row) for row in csv.DictReader(firm.get("/violations.csv?limit=10000").splitlines())]
    assert expected
    for rows in longest_sheets(firm, "unit=degrees"):
        assert [list(row.items()) for row in rows] == expected


def main():
    with serving():
        acme, bolt = Integrator("acme"), Integrator("bolt")
        check_random_models(acme, random.Random(1))
        check_degrees(acme)
        check_widest_sheet(bolt)
        check_degrees(bolt)


if __name__ == "__main__":
    main()
