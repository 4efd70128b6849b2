#!/usr/bin/env python3
# A new integrator's searches have to become quick on a database that's full of others' poses. This
# waits for Postgres's autovacuum, so it takes minutes. After `stet build`, run it with:
#
#   DATA=$(mktemp -d) PROGRAM=$PWD/tmp/main PORT=8091 kit/bin/with-database slow/new_integrator.py
import sys
import time
from pathlib import Path

sys.path.insert(0, str(Path(__file__).resolve().parent.parent / "test"))
from support.plants import store_flagged_poses
from support.server import Integrator, add_pinned_model, psql, serving


def main():
    with serving():
        store_flagged_poses(Integrator("old"), 150_000)
        psql("analyze pose, violation")

        new = Integrator("new")
        new.submit(add_pinned_model(new, "arm", ["a", "b"]), [{"a": 0, "b": n + 1} for n in range(10_000)])
        time.sleep(90)  # Autovacuum looks at each database once a minute.
        for path in ["/violations", "/poses?filter=violations.margin%3E0"]:
            assert new.get_within(2, path)["total"] == 10_000


if __name__ == "__main__":
    main()
