# Large sets of poses, for timing searches. They're stored by plain SQL, since sending them takes minutes.
import json
from dataclasses import dataclass
from urllib.parse import quote

from .server import add_pinned_model, psql, select_one

ARM_6 = [{"at": 0, "lower": -120_000, "upper": 120_000}, {"at": 90_000, "lower": -30_000, "upper": 60_000}]


def store_poses(firm, rows, joints, lower, upper, other_angles):
    """Stores an integrator's first poses, with their violations. For each, `rows` selects a cell's id, a model's
    id, a label, a time and an angle of at least `lower`. Each of `joints` has that angle, and these limits."""
    angles = ", ".join(f"'{joint}', angle" for joint in joints)
    psql(f"""
        insert into pose (integrator, cell_id, model_id, label, recorded_at, angles, flagged, margin)
        select '{firm.id}', cell_id, model_id, label, recorded_at,
          jsonb '{json.dumps(other_angles)}' || jsonb_build_object({angles}),
          angle > {upper}, greatest(angle - {upper}, 0)
        from ({rows}) taught (cell_id, model_id, label, recorded_at, angle);
        insert into violation
        select integrator, id, joint, {upper} + margin, {lower}, {upper}, margin
        from pose, unnest(array{list(joints)}) joint where integrator = '{firm.id}' and flagged""")


def store_flagged_poses(firm, count, label="null", recorded_at="now()"):
    """They're of one cell and one new model. The nth has a margin of n, and the SQL for its details may use n."""
    model_id = add_pinned_model(firm, "arm", ["a", "b"])
    rows = f"""
        select uuid '{firm.cell_id}', uuid '{model_id}', {label}, {recorded_at}, n
        from generate_series(1, {count}) n"""
    store_poses(firm, rows, ["b"], lower=0, upper=0, other_angles={"a": 0})


@dataclass
class Plant:
    """Each cell has its own copy of arm-6, and uploads the points P0, P1 and so on. A bad pose has
    each of `joints` past its limit, and the first `waivers` bad points of each cell have their wrist waived."""

    cells: int
    points: int
    uploads: int = 1
    bad_every: int = 4
    joints: tuple = ("wrist",)
    waivers: int = 0
    hours_apart: int = 1  # The time between uploads.

    def store(self, firm):
        """Returns once the database is as it would be two minutes later."""
        tables = [{"joint": joint, "driver": "elbow", "breakpoints": ARM_6} for joint in self.joints]
        psql(f"""
            insert into cell (integrator, customer, name)
            select '{firm.id}', 'Plant', place from generate_series(1, {self.cells}) place;
            insert into model (integrator, name, joints, tables)
            select '{firm.id}', place, array{["elbow", *self.joints]}, '{json.dumps(tables)}'
            from generate_series(1, {self.cells}) place""")
        rows = f"""
            select cell.id, model.id, 'P' || n, timestamptz '2026-01-01' + upload * interval '{self.hours_apart} hours',
              case n % {self.bad_every} when 0 then 92500 else 0 end
            from cell join model using (integrator, name), generate_series(1, {self.uploads}) upload,
              generate_series(0, {self.points - 1}) n
            where integrator = '{firm.id}' order by upload, name, n"""
        store_poses(firm, rows, self.joints, lower=-75_000, upper=90_000, other_angles={"elbow": 45_000})
        psql(f"""
            insert into decision
              (integrator, pose_id, joint, point, angles_hash, number, action, reason, made_by, made_at)
            select distinct on (cell_id, label) integrator, id, 'wrist', cell_id || '/' || model_id || '/' || label,
              sha256(convert_to(angles::text, 'UTF8')), 1, 'waive', 'Accepted', 'ann', now()
            from pose
            where integrator = '{firm.id}' and flagged and substr(label, 2)::int < {self.waivers * self.bad_every}""")
        autovacuum(firm)


def autovacuum(firm):
    """Analyzes just the tables for which the integrator's rows would make Postgres do so."""
    for table in ["cell", "model", "pose", "violation", "point", "decision"]:
        threshold, share = (
            f"""coalesce(
              (select option_value from pg_options_to_table(reloptions) where option_name = '{name}'),
              current_setting('{name}'))::float"""
            for name in ["autovacuum_analyze_threshold", "autovacuum_analyze_scale_factor"]
        )
        added = f"(select count(*) from {table} where integrator = '{firm.id}')"
        is_due = f"select {added} > {threshold} + {share} * greatest(reltuples, 0) from pg_class"
        if select_one(f"{is_due} where oid = '{table}'::regclass") == "t":
            psql(f"vacuum analyze {table}")


def check_search(firm, filter, total):
    page = firm.get_within(5, "/poses?filter=" + quote(filter))
    assert page["total"] == total, (filter, page["total"], total)
