# Draws models and poses, and compares the server's verdicts with ones worked out in exact fractions.
import math
from fractions import Fraction

MAX_ANGLE = 10**9


def exact_limit(points, driving, side):
    driving = min(max(driving, points[0]["at"]), points[-1]["at"])
    for left, right in zip(points, points[1:]):
        if driving < right["at"]:
            share = Fraction(driving - left["at"], right["at"] - left["at"])
            return left[side] * (1 - share) + right[side] * share
    return points[-1][side]


def expected_violations(model, angles):
    found = []
    for joint in model["joints"]:
        tables = [table for table in model["tables"] if table["joint"] == joint]
        if not tables:
            continue
        lower = max(exact_limit(t["breakpoints"], angles[t["driver"]], "lower") for t in tables)
        upper = min(exact_limit(t["breakpoints"], angles[t["driver"]], "upper") for t in tables)
        angle = angles[joint]
        if not lower <= angle <= upper:
            margin = math.ceil(max(lower - angle, angle - upper))
            found.append(
                {"joint": joint, "angle": angle, "lower": math.ceil(lower), "upper": math.floor(upper), "margin": margin}
            )
    return found


def random_table(rng, joints, reach, size):
    joint, driver = rng.sample(joints, 2)
    points = []
    for at in sorted(rng.sample(range(-reach, reach + 1), size)):
        lower, upper = sorted(rng.randint(-reach, reach) for _ in range(2))
        points.append({"at": at, "lower": lower, "upper": upper})
    return {"joint": joint, "driver": driver, "breakpoints": points}


def check_poses(firm, rng, model, reach, count):
    """Stores the model, submits random poses, and returns the margins of their violations."""
    model_id = firm.post("/models", model)["id"]
    assert firm.get(f"/models/{model_id}") == {"id": model_id, **model}
    poses = [{joint: rng.randint(-reach, reach) for joint in model["joints"]} for _ in range(count)]
    margins = []
    for angles, verdict in zip(poses, firm.submit(model_id, poses)):
        expected = expected_violations(model, angles)
        assert verdict["violations"] == expected and verdict["flagged"] == bool(expected), (angles, verdict)
        worst_first = sorted(expected, key=lambda violation: (-violation["margin"], violation["joint"]))
        assert verdict["margin"] == (worst_first[0]["margin"] if expected else 0), (angles, verdict)
        stored = firm.get(f"/poses/{verdict['id']}")
        still_open = [{**violation, "status": "open"} for violation in worst_first]
        assert (stored["angles"], stored["violations"]) == (angles, still_open), (angles, stored)
        assert (stored["flagged"], stored["margin"]) == (verdict["flagged"], verdict["margin"]), (verdict, stored)
        margins += [violation["margin"] for violation in expected]
    return margins


def check_random_models(firm, rng):
    # Small angles often land on a breakpoint or a limit, and large ones would show an overflow.
    margins, joints = [], ["a", "b", "c"]
    for i, reach in enumerate([6, 6, 6, MAX_ANGLE] * 5):
        tables = [random_table(rng, joints, reach, rng.randint(1, 4)) for _ in range(rng.randint(0, 3))]
        margins += check_poses(firm, rng, {"name": f"arm {i}", "joints": joints, "tables": tables}, reach, 25)
    return margins
