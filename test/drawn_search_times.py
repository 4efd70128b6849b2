#!/usr/bin/env python3
# However a search for poses is worded, it has to give the right total in under 5 seconds. The
# plants share a database, so Postgres's statistics are out of date for a small one that comes later.
import random
from collections import Counter
from types import SimpleNamespace

from support.plants import Plant, check_search
from support.server import Integrator, serving_afresh

ON_VIOLATION = {
    **{f'status = "{name}"': lambda v, name=name: v.status == name for name in ["open", "waived", "superseded"]},
    **{f'status != "{name}"': lambda v, name=name: v.status != name for name in ["open", "waived", "superseded"]},
    'status in ("waived", "superseded")': lambda v: v.status != "open",
    "superseded": lambda v: v.status == "superseded",
    "waived_by = null": lambda v: v.status != "waived",
    'waiver_reason contains "accept"': lambda v: v.status == "waived",
    'joint = "wrist"': lambda v: v.joint == "wrist",
    'joint contains "n"': lambda v: "n" in v.joint,
    "margin > 1000": lambda v: True,
    "margin < ^margin": lambda v: False,
    "angle > upper": lambda v: True,
}

ON_POSE = {
    "flagged": lambda pose: bool(pose.violations),
    "superseded": lambda pose: pose.superseded,
    'label starts_with "P"': lambda pose: True,
    'cell = "1"': lambda pose: pose.in_first_cell,
    '(customer contains "plant" and model != "1")': lambda pose: not pose.in_first_cell,
}


def kinds_of_pose(plant):
    """Each way that the plant's poses differ, and how many poses there are of it."""
    counts = Counter()
    for upload in range(plant.uploads):
        superseded = plant.hours_apart > 0 and upload < plant.uploads - 1
        for n in range(plant.points):
            is_bad, is_waived = n % plant.bad_every == 0, n < plant.waivers * plant.bad_every
            counts[True, superseded, is_bad, is_waived] += 1
            counts[False, superseded, is_bad, is_waived] += plant.cells - 1

    for (in_first_cell, superseded, is_bad, is_waived), count in counts.items():
        violations = []
        for joint in plant.joints if is_bad else []:
            status = "superseded" if superseded else "waived" if is_waived and joint == "wrist" else "open"
            violations.append(SimpleNamespace(joint=joint, status=status))
        yield SimpleNamespace(in_first_cell=in_first_cell, superseded=superseded, violations=violations), count


# Each of these returns a filter's text, and a function that says what it means.
def draw_joined(rng, parts):
    text, holds = parts[0]
    if rng.random() < 0.3:
        text, holds = f"not {text}", lambda row, inner=holds: not inner(row)
    if len(parts) == 1:
        return text, holds
    rest, rest_holds = draw_joined(rng, parts[1:])
    if rng.random() < 0.7:
        return f"({text} and {rest})", lambda row: holds(row) and rest_holds(row)
    return f"({text} or {rest})", lambda row: holds(row) or rest_holds(row)


def draw_any(rng, size):
    text, holds = draw_joined(rng, rng.sample(list(ON_VIOLATION.items()), size))
    return f"violations.any({text})", lambda pose: any(map(holds, pose.violations))


def draw_filter(rng):
    """It has one to three conditions on violations, and may have one on the pose."""
    sizes = rng.choice([[1], [1], [2], [3], [1, 1], [1, 2], [1, 1, 1]])
    parts = [draw_any(rng, size) for size in sizes] + rng.sample(list(ON_POSE.items()), rng.randrange(2))
    return draw_joined(rng, rng.sample(parts, len(parts)))


def check_plants(plants, rng, searches):
    with serving_afresh():
        for i, plant in enumerate(plants):
            firm, kinds = Integrator(f"firm{i}"), list(kinds_of_pose(plant))
            plant.store(firm)
            for _ in range(searches):
                text, holds = draw_filter(rng)
                check_search(firm, text, sum(count for pose, count in kinds if holds(pose)))


if __name__ == "__main__":
    plants = [
        Plant(cells=30, points=500, uploads=3, bad_every=2, joints=("wrist", "hand"), waivers=50),
        Plant(cells=1, points=990, bad_every=1, waivers=100),
        Plant(cells=40, points=24, uploads=20, bad_every=1, hours_apart=0),
    ]
    check_plants(plants, random.Random(1), searches=20)
