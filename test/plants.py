# Large sets of poses, for timing searches. They're stored by plain SQL, since sending them takes minutes.
import os
import subprocess
import time
from contextlib import contextmanager
from dataclasses import dataclass
from urllib.parse import quote

from run import psql, start

ARM_6 = '[{"at": 0, "lower": -120000, "upper": 120000}, {"at": 90000, "lower": -30000, "upper": 60000}]'


@dataclass
class Plant:
    """Each cell has its own copy of arm-6, and uploads the points P0, P1 and so on."""

    cells: int
    points: int
    uploads: int = 1
    bad_every: int = 4

    def store(self, firm):
        """Returns once the database is as it would be two minutes later."""
        psql(f"""
            insert into cell (integrator, customer, name)
            select '{firm.id}', 'Plant', place from generate_series(1, {self.cells}) place;
            insert into model (integrator, name, joints, tables)
            select '{firm.id}', place, array['elbow', 'wrist'],
              '[{{"joint": "wrist", "driver": "elbow", "breakpoints": {ARM_6}}}]'
            from generate_series(1, {self.cells}) place;
            insert into pose (integrator, cell_id, model_id, label, recorded_at, angles, flagged, margin)
            select integrator, cell.id, model.id, 'P' || n, timestamptz '2026-01-01' + upload * interval '1 hour',
              jsonb_build_object('elbow', 45000, 'wrist', 92500 * bad), bad = 1, 2500 * bad
            from cell join model using (integrator, name), generate_series(1, {self.uploads}) upload,
              generate_series(0, {self.points - 1}) n, cast(n % {self.bad_every} = 0 as int) bad
            where integrator = '{firm.id}' order by upload, name, n;
            insert into violation
            select integrator, id, 'wrist', 92500, -75000, 90000, 2500 from pose
            where integrator = '{firm.id}' and flagged""")
        autovacuum(firm)


def select_one(query):
    return subprocess.check_output(["psql", "-Atc", query, os.environ["DATABASE_URL"]], text=True).strip()


def autovacuum(firm):
    """Analyzes just the tables for which the integrator's rows would make Postgres do so."""
    for table in ["cell", "model", "pose", "violation", "point", "decision"]:
        threshold, share = (
            f"""coalesce(
              (select option_value from pg_options_to_table(reloptions) where option_name = '{name}'),
              current_setting('{name}'))::float"""
            for name in ["autovacuum_analyze_threshold", "autovacuum_analyze_scale_factor"]
        )
        added = f"(select count(*) from {table} where integrator = '{firm.id}')"
        is_due = f"select {added} > {threshold} + {share} * greatest(reltuples, 0) from pg_class"
        if select_one(f"{is_due} where oid = '{table}'::regclass") == "t":
            psql(f"vacuum analyze {table}")


@contextmanager
def empty_database():
    """Serves from a database with no rows, and no statistics of earlier ones."""
    psql("set client_min_messages = warning; drop schema public cascade; create schema public")
    server = start()
    try:
        yield
    finally:
        server.kill()
        server.wait()


def check_search(firm, filter, total):
    began = time.monotonic()
    page = firm.get("/poses?filter=" + quote(filter))
    took = time.monotonic() - began
    assert page["total"] == total, (filter, page["total"], total)
    assert took < 5, f"{filter} took {took:.0f} s"
