#!/usr/bin/env python3
# A new integrator's searches have to become quick on a database that's full of others' poses. This
# waits for Postgres's autovacuum, so it takes minutes. After `stet build`, run it with:
#
#   DATA=$(mktemp -d) PROGRAM=$PWD/tmp/main PORT=8091 kit/bin/with-database slow/new_integrator.py
import sys
import time
from pathlib import Path

sys.path.insert(0, str(Path(__file__).resolve().parent.parent / "test"))
from support.server import Integrator, add_pinned_model, psql, serving

OLD_POSES = """
    insert into pose (integrator, cell_id, model_id, recorded_at, angles, flagged, margin)
    select integrator, cell.id, model.id, now(), jsonb_build_object('a', 0, 'b', n), true, n
    from cell join model using (integrator), generate_series(1, 150000) n;
    insert into violation select integrator, id, 'b', margin, 0, 0, margin from pose;
    analyze pose, violation
"""


def main():
    with serving():
        add_pinned_model(Integrator("old"), "arm", ["a", "b"])
        psql(OLD_POSES)
        psql("analyze pose, violation")  # Those rows only counted as changes once they were committed.

        new = Integrator("new")
        new.submit(add_pinned_model(new, "arm", ["a", "b"]), [{"a": 0, "b": n + 1} for n in range(10_000)])
        time.sleep(90)  # Autovacuum looks at each database once a minute.
        for path in ["/violations", "/poses?filter=violations.margin%3E0"]:
            began = time.monotonic()
            assert new.get(path)["total"] == 10_000
            assert (took := time.monotonic() - began) < 2, f"{path} took {took:.0f} s"


if __name__ == "__main__":
    main()
