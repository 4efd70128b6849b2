#!/usr/bin/env python3
# Tries the built server on its largest sheets, under floods of slow searches and on many teachings.
import csv
import http.client
import select
import time
from contextlib import contextmanager
from urllib.parse import quote

from support.plants import store_flagged_poses
from support.server import PORT, Integrator, add_pinned_model, psql, serving
from support.sheets import WIDE_JOINTS, check_widest_sheet, longest_sheets, teach_widest


def check_largest_sheet(firm):
    joints = [f"{i:03}".ljust(100, "x") for i in range(100)]
    model_id = add_pinned_model(firm, "m" * 100, joints)
    firm.submit(model_id, [{joint: n * 100 + i + 1 for i, joint in enumerate(joints)} for n in range(101)])
    rows = csv.DictReader(firm.get("/violations.csv?limit=10000").splitlines())
    assert [int(row["margin"]) for row in rows] == list(range(10_100, 100, -1))


def check_widest_waivers(firm):
    """Each row of the widest sheet also has the longest reason. One pose's waivers cover its 99 twins."""
    reason = "\N{WRENCH}" * 500
    poses = teach_widest(firm, [1] * 100, recorded_at="2026-01-01T00:00:00Z")
    for joint in WIDE_JOINTS:
        firm.post(f"/poses/{poses[0]['id']}/decisions", {"joint": joint, "action": "waive", "reason": reason})
    assert [item["joint"] for item in firm.get(f"/poses/{poses[1]['id']}/decisions")["items"]] == WIDE_JOINTS[::-1]
    for rows in longest_sheets(firm):
        assert [row["waiver_reason"] for row in rows] == [reason] * 10_000


def check_many_teachings(firm):
    """100,000 flagged poses, stored by plain SQL. Three points have 10,000 each, and 400 share the rest."""
    store_flagged_poses(
        firm,
        100_000,
        label="coalesce((array['in turn', 'at once', 'for ever'])[(n + 9999) / 10000], 'P' || n % 400)",
        recorded_at="""
            case when n between 10001 and 20000 then '2026-01-01' when n = 20001 then '2099-01-01'
            else timestamptz '2026-01-01' - n * interval '1 second' end""",
    )
    psql("analyze pose, violation, point")
    for item in firm.get("/violations?filter=" + quote('label = "at once"'))["items"]:
        firm.post(f"/poses/{item['pose_id']}/decisions", {"joint": "b", "action": "waive", "reason": "Accepted"})

    current, is_open = 1 + 10_000 + 2 + 400, quote('status = "open"')
    for path, total in [
        (f"/violations?filter={is_open}", current - 200),
        (f"/poses?filter=violations.any({is_open})", current - 200),
        ("/poses?filter=" + quote("not superseded"), current),
        (f"/violations.csv?limit=10000&filter={is_open}", 10_000),
    ]:
        found = firm.get_within(5, path)
        assert (found.count("\n") - 1 if ".csv" in path else found["total"]) == total, path


@contextmanager
def slow_searches(searches):
    """Runs its body while each (firm, path) is being searched, and fails if it outlasts one of them."""
    clients = []
    try:
        for firm, path in searches:
            client = http.client.HTTPConnection("127.0.0.1", PORT)
            client.request("GET", firm.path + path, headers={"Authorization": f"Bearer {firm.token}"})
            clients.append(client)
        time.sleep(1)
        yield
        answered, _, _ = select.select([client.sock for client in clients], [], [], 0)
        assert not answered, f"it waited for {searches[0][1][:60]}: {answered[0].recv(200)}"
    finally:
        for client in clients:
            client.close()


def endless_search():
    """Tries every way to choose eight of a pose's violations."""
    condition = " or ".join("^" * up + "margin < 0" for up in range(8))
    for up in reversed(range(8)):
        condition = "^" * up + f"violations.any({condition})"
    return "/poses?filter=" + quote(condition)


def check_slow_searches(busy, other):
    """`busy` has the largest sheet's violations, and `other` has none."""
    busy_model, other_model = (add_pinned_model(firm, "pinned", ["a", "b"]) for firm in (busy, other))
    other.submit(other_model, [{"a": 0, "b": 1}])

    def check_poses_get_through():
        busy.submit(busy_model, [{"a": 0, "b": 0}])
        other.submit(other_model, [{"a": 0, "b": 0}])

    # However one integrator searches, and however often, nobody else waits, and nor do its own poses.
    slow = " or ".join(f'joint contains "y{i}"' for i in range(499))
    saved = "/searches/" + busy.post("/searches", {"name": "slow", "filter": slow})["id"]
    for path, count in [
        (endless_search(), 600),
        ("/violations?filter=" + quote(slow), 20),
        ("/violations.csv?filter=" + quote(slow), 20),
        (saved + "/violations", 20),
        (saved + "/violations.csv", 20),
    ]:
        with slow_searches([(busy, path)] * count):
            check_poses_get_through()
            assert other.get("/violations")["total"] == 1

    # Poses get through even if many integrators do that.
    crowd, joints = [Integrator(f"crowd{i}") for i in range(6)], [f"j{i}" for i in range(100)]
    for firm in crowd:
        firm.submit(add_pinned_model(firm, "wide", joints), [dict.fromkeys(joints, 1)])
    with slow_searches([(firm, endless_search()) for firm in crowd] * 5):
        check_poses_get_through()


if __name__ == "__main__":
    with serving():
        cog = Integrator("cog")
        check_largest_sheet(cog)
        check_slow_searches(cog, Integrator("dyn"))
        check_widest_sheet(Integrator("eel"))
        check_widest_waivers(Integrator("fan"))
        check_many_teachings(Integrator("gear"))
