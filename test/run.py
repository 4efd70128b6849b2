#!/usr/bin/env python3
# Drives the built server over a real socket: against exact fractions, at its largest sizes, under
# slow searches and across a kill. PROGRAM is its path, PORT is a free port and DATABASE_URL is an
# empty database.
import csv
import http.client
import json
import math
import os
import random
import select
import socket
import subprocess
import time
from concurrent.futures import ThreadPoolExecutor
from contextlib import contextmanager
from fractions import Fraction
from urllib.parse import quote

PORT = int(os.environ["PORT"])
PASSWORD = "a password for tests"
MAX_ANGLE = 10**9


def start():
    settings = {"OPERATOR_NAME": "operator", "OPERATOR_PASSWORD": PASSWORD}
    with open("server.log", "a") as log:
        server = subprocess.Popen([os.environ["PROGRAM"]], env={**os.environ, **settings}, stderr=log)
    while server.poll() is None:
        try:
            socket.create_connection(("127.0.0.1", PORT)).close()
            return server
        except ConnectionRefusedError:
            time.sleep(0.05)
    raise AssertionError("the server didn't start: " + open("server.log").read())


def compact(body):
    return json.dumps(body, separators=(",", ":"), ensure_ascii=False).encode()


def call(token, method, path, body=None, status=200):
    headers = {"Content-Type": "application/json"}
    if token:
        headers["Authorization"] = f"Bearer {token}"
    connection = http.client.HTTPConnection("127.0.0.1", PORT, timeout=60)
    connection.request(method, path, None if body is None else compact(body), headers)
    response = connection.getresponse()
    text = response.read().decode("utf-8-sig")
    connection.close()
    assert response.status == status, (method, path, response.status, text[:300])
    return json.loads(text) if "json" in response.getheader("content-type", "") else text


class Integrator:
    """An integrator with an admin, and one cell that has a key."""

    def __init__(self, name):
        operator = call(None, "POST", "/session", {"name": "operator", "password": PASSWORD})
        admin = call(None, "POST", "/accounts", {"name": name, "password": PASSWORD}, 201)
        added = call(operator["token"], "POST", "/integrators", {"name": name, "admin_id": admin["id"]}, 201)
        self.token, self.id, self.path = admin["token"], added["id"], f"/integrators/{added['id']}"
        self.cell_id = self.post("/cells", {"customer": "Volt", "name": "weld"})["id"]
        self.key = self.post(f"/cells/{self.cell_id}/keys", {"label": "plc", "password": PASSWORD})["key"]

    def get(self, path):
        return call(self.token, "GET", self.path + path)

    def post(self, path, body, status=201):
        return call(self.token, "POST", self.path + path, body, status)

    def submit(self, model_id, poses, **details):
        def one(angles):
            return call(self.key, "POST", "/poses", {"model_id": model_id, "angles": angles, **details}, 201)

        with ThreadPoolExecutor(4) as pool:
            return list(pool.map(one, poses))


def exact_limit(points, driving, side):
    driving = min(max(driving, points[0]["at"]), points[-1]["at"])
    for left, right in zip(points, points[1:]):
        if driving < right["at"]:
            share = Fraction(driving - left["at"], right["at"] - left["at"])
            return left[side] * (1 - share) + right[side] * share
    return points[-1][side]


def expected_violations(model, angles):
    found = []
    for joint in model["joints"]:
        tables = [table for table in model["tables"] if table["joint"] == joint]
        if not tables:
            continue
        lower = max(exact_limit(t["breakpoints"], angles[t["driver"]], "lower") for t in tables)
        upper = min(exact_limit(t["breakpoints"], angles[t["driver"]], "upper") for t in tables)
        angle = angles[joint]
        if not lower <= angle <= upper:
            margin = math.ceil(max(lower - angle, angle - upper))
            found.append(
                {"joint": joint, "angle": angle, "lower": math.ceil(lower), "upper": math.floor(upper), "margin": margin}
            )
    return found


def random_table(rng, joints, reach, size):
    joint, driver = rng.sample(joints, 2)
    points = []
    for at in sorted(rng.sample(range(-reach, reach + 1), size)):
        lower, upper = sorted(rng.randint(-reach, reach) for _ in range(2))
        points.append({"at": at, "lower": lower, "upper": upper})
    return {"joint": joint, "driver": driver, "breakpoints": points}


def check_poses(firm, rng, model, reach, count):
    """Stores the model, submits random poses, and returns the margins of their violations."""
    model_id = firm.post("/models", model)["id"]
    assert firm.get(f"/models/{model_id}") == {"id": model_id, **model}
    poses = [{joint: rng.randint(-reach, reach) for joint in model["joints"]} for _ in range(count)]
    margins = []
    for angles, verdict in zip(poses, firm.submit(model_id, poses)):
        expected = expected_violations(model, angles)
        assert verdict["violations"] == expected and verdict["flagged"] == bool(expected), (angles, verdict)
        worst_first = sorted(expected, key=lambda violation: (-violation["margin"], violation["joint"]))
        assert verdict["margin"] == (worst_first[0]["margin"] if expected else 0), (angles, verdict)
        stored = firm.get(f"/poses/{verdict['id']}")
        still_open = [{**violation, "status": "open"} for violation in worst_first]
        assert (stored["angles"], stored["violations"]) == (angles, still_open), (angles, stored)
        assert (stored["flagged"], stored["margin"]) == (verdict["flagged"], verdict["margin"]), (verdict, stored)
        margins += [violation["margin"] for violation in expected]
    return margins


def check_random_models(firm, rng):
    # Small angles often land on a breakpoint or a limit, and large ones would show an overflow.
    margins, joints = [], ["a", "b", "c"]
    for i, reach in enumerate([6, 6, 6, MAX_ANGLE] * 5):
        tables = [random_table(rng, joints, reach, rng.randint(1, 4)) for _ in range(rng.randint(0, 3))]
        margins += check_poses(firm, rng, {"name": f"arm {i}", "joints": joints, "tables": tables}, reach, 25)
    return margins


def check_largest_models(firm, rng):
    joints = [f"j{i}" for i in range(100)]
    for name, count, size, reach in [("long", 1, 21_000, 999_999), ("many", 13_400, 1, 9)]:
        tables = [random_table(rng, joints, reach, size) for _ in range(count)]
        model = {"name": name, "joints": joints, "tables": tables}
        assert 0.9 * 2**20 < len(compact(model)) <= 2**20, len(compact(model))
        check_poses(firm, rng, model, reach, 4)


def check_largest_sheet(firm):
    joints = [f"{i:03}".ljust(100, "x") for i in range(100)]
    model_id = add_pinned_model(firm, "m" * 100, joints)
    firm.submit(model_id, [{joint: n * 100 + i + 1 for i, joint in enumerate(joints)} for n in range(101)])
    rows = csv.DictReader(firm.get("/violations.csv?limit=10000").splitlines())
    assert [int(row["margin"]) for row in rows] == list(range(10_100, 100, -1))


def check_widest_sheet(firm):
    """Each name has 100 characters of four bytes, and several people download it at once."""
    wide = "\N{ROBOT FACE}" * 100
    joints = [chr(0x20000 + i) + wide[1:] for i in range(100)]
    model_id = add_pinned_model(firm, wide, joints)
    call(firm.token, "PUT", f"{firm.path}/cells/{firm.cell_id}", {"customer": wide, "name": wide}, 204)
    firm.submit(model_id, [dict.fromkeys(joints, n + 1) for n in range(100)], label=wide)
    with ThreadPoolExecutor(3) as pool:
        for sheet in pool.map(firm.get, ["/violations.csv?limit=10000"] * 3):
            assert [row["label"] for row in csv.DictReader(sheet.splitlines())] == [wide] * 10_000


def check_widest_waivers(firm):
    """The same, where each row also has the longest reason. One pose's waivers cover its 99 twins."""
    wide, reason = "\N{ROBOT FACE}" * 100, "\N{WRENCH}" * 500
    joints = [chr(0x20000 + i) + wide[1:] for i in range(100)]
    model_id = add_pinned_model(firm, wide, joints)
    call(firm.token, "PUT", f"{firm.path}/cells/{firm.cell_id}", {"customer": wide, "name": wide}, 204)
    poses = firm.submit(model_id, [dict.fromkeys(joints, 1)] * 100, label=wide, recorded_at="2026-01-01T00:00:00Z")
    for joint in joints:
        firm.post(f"/poses/{poses[0]['id']}/decisions", {"joint": joint, "action": "waive", "reason": reason})
    assert [item["joint"] for item in firm.get(f"/poses/{poses[1]['id']}/decisions")["items"]] == joints[::-1]
    with ThreadPoolExecutor(3) as pool:
        for sheet in pool.map(firm.get, ["/violations.csv?limit=10000"] * 3):
            assert [row["waiver_reason"] for row in csv.DictReader(sheet.splitlines())] == [reason] * 10_000


def psql(statements):
    subprocess.run(["psql", "-q", os.environ["DATABASE_URL"], "-c", statements], check=True)


def check_many_teachings(firm):
    """100,000 flagged poses, stored by plain SQL. Three points have 10,000 each, and 400 share the rest."""
    model_id = add_pinned_model(firm, "arm", ["a", "b"])
    psql(f"""
        insert into pose (integrator, cell_id, model_id, label, recorded_at, angles, flagged, margin)
        select integrator, '{firm.cell_id}', id,
          coalesce((array['in turn', 'at once', 'for ever'])[(n + 9999) / 10000], 'P' || n % 400),
          case when n between 10001 and 20000 then '2026-01-01' when n = 20001 then '2099-01-01'
            else timestamptz '2026-01-01' - n * interval '1 second' end,
          jsonb_build_object('a', 0, 'b', n), true, n
        from model, generate_series(1, 100000) n where id = '{model_id}';
        insert into violation
        select integrator, id, 'b', margin, 0, 0, margin from pose where model_id = '{model_id}'""")
    psql("analyze pose, violation, point")
    for item in firm.get("/violations?filter=" + quote('label = "at once"'))["items"]:
        firm.post(f"/poses/{item['pose_id']}/decisions", {"joint": "b", "action": "waive", "reason": "Accepted"})

    current, is_open = 1 + 10_000 + 2 + 400, quote('status = "open"')
    for path, total in [
        (f"/violations?filter={is_open}", current - 200),
        (f"/poses?filter=violations.any({is_open})", current - 200),
        ("/poses?filter=" + quote("not superseded"), current),
        (f"/violations.csv?limit=10000&filter={is_open}", 10_000),
    ]:
        began = time.monotonic()
        found = firm.get(path)
        assert (found.count("\n") - 1 if ".csv" in path else found["total"]) == total, path
        assert (took := time.monotonic() - began) < 5, f"{path} took {took:.0f} s"


def add_pinned_model(firm, name, joints):
    """Returns the id of a model that allows each joint no angle but 0."""
    fixed = [{"at": 0, "lower": 0, "upper": 0}]
    tables = [{"joint": joint, "driver": joints[i - 1], "breakpoints": fixed} for i, joint in enumerate(joints)]
    return firm.post("/models", {"name": name, "joints": joints, "tables": tables})["id"]


@contextmanager
def slow_searches(searches):
    """Runs its body while each (firm, path) is being searched, and fails if it outlasts one of them."""
    clients = []
    try:
        for firm, path in searches:
            client = http.client.HTTPConnection("127.0.0.1", PORT)
            client.request("GET", firm.path + path, headers={"Authorization": f"Bearer {firm.token}"})
            clients.append(client)
        time.sleep(1)
        yield
        answered, _, _ = select.select([client.sock for client in clients], [], [], 0)
        assert not answered, f"it waited for {searches[0][1][:60]}: {answered[0].recv(200)}"
    finally:
        for client in clients:
            client.close()


def endless_search():
    """Tries every way to choose eight of a pose's violations."""
    condition = " or ".join("^" * up + "margin < 0" for up in range(8))
    for up in reversed(range(8)):
        condition = "^" * up + f"violations.any({condition})"
    return "/poses?filter=" + quote(condition)


def check_slow_searches(busy, other):
    """`busy` has the largest sheet's violations, and `other` has none."""
    busy_model, other_model = (add_pinned_model(firm, "pinned", ["a", "b"]) for firm in (busy, other))
    other.submit(other_model, [{"a": 0, "b": 1}])

    def check_poses_get_through():
        busy.submit(busy_model, [{"a": 0, "b": 0}])
        other.submit(other_model, [{"a": 0, "b": 0}])

    # However one integrator searches, and however often, nobody else waits, and nor do its own poses.
    slow = " or ".join(f'joint contains "y{i}"' for i in range(499))
    saved = "/searches/" + busy.post("/searches", {"name": "slow", "filter": slow})["id"]
    for path, count in [
        (endless_search(), 600),
        ("/violations?filter=" + quote(slow), 20),
        ("/violations.csv?filter=" + quote(slow), 20),
        (saved + "/violations", 20),
        (saved + "/violations.csv", 20),
    ]:
        with slow_searches([(busy, path)] * count):
            check_poses_get_through()
            assert other.get("/violations")["total"] == 1

    # Poses get through even if many integrators do that.
    crowd, joints = [Integrator(f"crowd{i}") for i in range(6)], [f"j{i}" for i in range(100)]
    for firm in crowd:
        firm.submit(add_pinned_model(firm, "wide", joints), [dict.fromkeys(joints, 1)])
    with slow_searches([(firm, endless_search()) for firm in crowd] * 5):
        check_poses_get_through()


def stored_margins(firm):
    margins, after = [], ""
    while after is not None:
        page = firm.get(f"/violations?limit=50&after={after}")
        margins += [item["margin"] for item in page["items"]]
        after = page.get("next")
    assert page["total"] == len(margins)
    return margins


def main():
    rng = random.Random(1)
    server = start()
    try:
        acme = Integrator("acme")
        margins = check_random_models(acme, rng)
        check_largest_models(Integrator("bolt"), rng)
        cog = Integrator("cog")
        check_largest_sheet(cog)
        check_slow_searches(cog, Integrator("dyn"))
        check_widest_sheet(Integrator("eel"))
        check_widest_waivers(Integrator("fan"))
        check_many_teachings(Integrator("gear"))

        server.kill()
        server.wait()
        server = start()
        assert stored_margins(acme) == sorted(margins, reverse=True)
    finally:
        server.kill()
        server.wait()


if __name__ == "__main__":
    main()
