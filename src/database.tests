// No route can break these rules, so the tests send plain statements, as a later bug might.
import keys
import sql { Sql }
import server/db { Schema }
import server/scenarios
import server/test_db
import ./main
import ./replies { page_field }
import ./scenes

with scenarios, Keys, keys.KeyChecks = scenes.database_password()

// What the first release could leave: a pose that's within its limits, and one with two violations.
const stored: Sql = """
  insert into integrator values ('acme', 'Acme');
  insert into cell (integrator, customer, name) values ('acme', 'Volt', 'weld');
  insert into model (integrator, name, joints, tables)
  values ('acme', 'small', array['elbow', 'wrist'], '[]'), ('acme', 'large', array['wrist'], '[]');
  insert into pose (integrator, cell_id, model_id, recorded_at, angles, flagged, margin)
  select 'acme', cell.id, model.id, now(), jsonb_build_object('wrist', margin), margin > 0, margin
  from cell, model, unnest(array[0, 50]) margin where model.name = 'small';
  insert into violation
  select 'acme', id, joint, angle, 0, 0, abs(angle)
  from pose, (values ('elbow', -10), ('wrist', 50)) found (joint, angle) where flagged
  """

// The server adds the rules as it starts, so they're also tried on the rows that were there before.
fn with_old_rows(scene: fn()) {
  test_db.run(main.main, Migrations.steps[..13], inserts: [stored], scene)
}

fn outcome_of(statement: sql.Statement) -> Text {
  with db.Pool = db.new_pool(), db.Db = test_db.of_scene() {
    _ = db.transaction(tx => tx.execute(statement)) catch e { return "{e}" }
  }

  "saved"
}

fn breaks(rule: Str, statement: sql.Statement) -> Bool {
  outcome_of(statement) == "it broke the rule {rule}"
}

test "a pose's flag and margin have to agree with its stored violations" {
  with_old_rows(() => {
    rule = "pose_has_worst_margin"
    expect breaks(rule, "update pose set margin = 10 where flagged")
    expect breaks(rule, "update pose set margin = 51 where flagged")
    expect breaks(rule, "update pose set flagged = false, margin = 0 where flagged")
    expect breaks(rule, "update pose set flagged = true, margin = 50 where not flagged")
    expect outcome_of("update pose set flagged = not flagged") == "a value is invalid"

    // A flagged pose with no violation, a violation of an unflagged one, and a worse violation.
    expect breaks(rule, """
      insert into pose (integrator, cell_id, model_id, recorded_at, angles, flagged, margin)
      select integrator, cell_id, model_id, recorded_at, angles, true, 50 from pose where flagged
      """)
    expect breaks(
      rule,
      "insert into violation select 'acme', id, 'hand', 1, 0, 0, 1 from pose where not flagged",
    )
    expect breaks(
      rule,
      "insert into violation select 'acme', id, 'hand', 51, 0, 0, 51 from pose where flagged",
    )
  })
}

test "a violation's margin is how far its angle is past its limit" {
  with_old_rows(() => {
    for (angle, margin, outcome) in [
      (12, 2, "saved"),
      (-13, 3, "saved"),
      (14, 5, "a value is invalid"),
      (-15, 4, "a value is invalid"),
      (10, 0, "a value is invalid"),
    ] {
      joint = "joint at {angle}"
      expect outcome_of("""
        insert into violation
        select 'acme', id, {joint}, {angle}, -10, 10, {margin} from pose where flagged
        """)
        == outcome
    }
  })
}

test "a stored pose keeps its model, its angles and each of its violations" {
  with_old_rows(() => {
    expect breaks(
      "pose_keeps_its_angles",
      "update pose set angles = jsonb_build_object('wrist', 7)",
    )
    expect breaks(
      "pose_keeps_its_angles",
      "update pose set model_id = (select id from model where name = 'large')",
    )
    expect breaks("violation_is_final", "update violation set joint = 'hand' where joint = 'elbow'")
    expect breaks("violation_stays_with_pose", "delete from violation where joint = 'elbow'")
    expect outcome_of("update pose set label = 'P7'") == "saved"
  })
}

test "poses that an earlier build stored are superseded too" {
  taught: Sql = """
    insert into integrator values ('tenant:' || repeat('a', 32), 'Acme');
    insert into cell (integrator, customer, name) select id, 'Volt', 'weld' from integrator;
    insert into model (integrator, name, joints, tables)
    select id, 'arm', array['wrist'], '[]' from integrator;
    insert into pose (integrator, cell_id, model_id, label, recorded_at, angles, flagged, margin)
    select integrator, cell.id, model.id, label, day::date, jsonb_build_object('wrist', 0), false, 0
    from cell join model using (integrator), (values
      ('P1', '2027-01-02'), ('P1', '2027-01-03'), ('P1', '2027-01-01'),
      ('P2', '2027-01-01'), ('P2', '2027-01-02'), ('P2', '2099-01-01'),
      (null, '2027-01-01'), (null, '2027-01-02')) taught (label, day)
    """
  test_db.run(main.main, Migrations.steps[..13], inserts: [taught], () => {
    ann = scenes.signed_up("ann")
    expect outcome_of(
      "insert into st_seat (tenant, who, role) select id, {ann.id}, 'quality' from integrator"
    ) == "saved"
    page = ann.client.get("/integrators/tenant:{"a".repeat(32)}/poses?sort=label,recorded_at")
    expect page_field<Bool>(page, "superseded")
      == [true, true, false, true, false, false, false, false]
  })
}

test "a decision can't be changed or deleted" {
  with_old_rows(() => {
    expect outcome_of("""
      insert into decision
        (integrator, pose_id, joint, point, angles_hash, number, action, reason, made_by, made_at)
      select integrator, pose_id, joint, 'P1', '', 1, 'waive', 'Cable rerouted', 'ann', now()
      from violation
      """)
      == "saved"
    expect breaks("decision_is_final", "update decision set reason = 'Another'")
    expect breaks("decision_is_kept", "delete from decision")
  })
}

// If Postgres's statistics say that an integrator has no rows, it joins them by trying every pair.
// So they can't wait for some share of a searched table to be new, or for many rows. Decisions are
// never joined, and an integrator may have just one cell and one model.
test "a table's statistics are due after a few new rows, however large it is" {
  with_old_rows(() => {
    late = test_db.rows("""
      with setting as (
        select oid, option_name as name, option_value::float as value
        from pg_class, pg_options_to_table(reloptions) where option_name like 'autovacuum_analyze%')
      select relname from pg_class join pg_attribute on attrelid = pg_class.oid
      where relkind = 'r' and attname = 'integrator'
        and relname not in ('saved_search', 'invitation', 'revoked_key')
        and 2 > (
          select count(*) from setting where setting.oid = pg_class.oid
            and (name = 'autovacuum_analyze_scale_factor' and value = 0
              or name = 'autovacuum_analyze_threshold' and value <= case
                when relname in ('cell', 'model') then 0 when relname = 'decision' then 1000
                else 50 end))
      order by relname
      """)
    expect late == []
  })
}
