#!/usr/bin/env python3
# Searches for poses that Postgres is apt to plan badly, each on the data where it does.
from urllib.parse import quote

from support.plants import Plant, check_search
from support.server import Integrator, serving_afresh


def check_other_statuses(firm):
    Plant(cells=20, points=400, uploads=6).store(firm)
    check_search(firm, 'violations.any(status != "open")', 10_000)
    check_search(firm, 'violations.any(not status = "open")', 10_000)
    check_search(firm, 'violations.any(status != "waived")', 12_000)


def check_nothing_open(firm):
    Plant(cells=1, points=50_000, bad_every=1).store(firm)
    filters = ['not violations.any(status = "open")', 'flagged and not violations.any(status = "open")']
    for filter in filters:
        check_search(firm, filter, 0)

    [pose] = firm.get("/poses?filter=" + quote('label = "P7"'))["items"]
    firm.post(f"/poses/{pose['id']}/decisions", {"joint": "wrist", "action": "waive", "reason": "Accepted"})
    for filter in filters:
        check_search(firm, filter, 1)


def check_many_cells(firm):
    Plant(cells=40, points=400, uploads=3).store(firm)
    for condition in ['joint = "wrist"', "", "margin > 1000"]:
        check_search(firm, f"violations.any({condition})", 12_000)


if __name__ == "__main__":
    for check in [check_other_statuses, check_nothing_open, check_many_cells]:
        with serving_afresh():
            check(Integrator("acme"))
