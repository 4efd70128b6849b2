#!/usr/bin/env python3
# Compares the built server's verdicts with exact fractions, for random models and the largest ones.
# Their violations have to outlast a kill.
import random

from support.random_models import check_poses, check_random_models, random_table
from support.server import Integrator, compact, serving


def check_largest_models(firm, rng):
    joints = [f"j{i}" for i in range(100)]
    for name, count, size, reach in [("long", 1, 21_000, 999_999), ("many", 13_400, 1, 9)]:
        tables = [random_table(rng, joints, reach, size) for _ in range(count)]
        model = {"name": name, "joints": joints, "tables": tables}
        assert 0.9 * 2**20 < len(compact(model)) <= 2**20, len(compact(model))
        check_poses(firm, rng, model, reach, 4)


def stored_margins(firm):
    margins, after = [], ""
    while after is not None:
        page = firm.get(f"/violations?limit=50&after={after}")
        margins += [item["margin"] for item in page["items"]]
        after = page.get("next")
    assert page["total"] == len(margins)
    return margins


if __name__ == "__main__":
    rng = random.Random(1)
    with serving():
        acme = Integrator("acme")
        margins = check_random_models(acme, rng)
        check_largest_models(Integrator("bolt"), rng)
    with serving():
        assert stored_margins(acme) == sorted(margins, reverse=True)
