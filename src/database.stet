// The tables.
import server/api_keys_sql
import server/db
import server/db_rules
import server/idempotency_sql
import server/members_sql
import server/owned
import server/session_sql

pub type Migrations {}

// At startup the server runs any of these that it hasn't run before. To change a table, add a step
// at the end, and never edit one that has run.
pub Migrations is db.Schema {
  steps = [
    db.app_id("3fde6f0c353ffb17"),
    idempotency_sql.create_table,
    members_sql.create_table,
    session_sql.create_table,
    owned.create_memberships_table,
    db.step(
      "create_integrator",
      "create table integrator (id text primary key, name text not null unique)",
    ),
    // Ids are random, here and below, since a counter would show how many rows others have added.
    db.step(
      "create_model",
      """
        create table model (
          integrator text not null references integrator,
          id uuid primary key default gen_random_uuid(),
          name text not null,
          joints text[] not null,
          tables jsonb not null,
          unique (integrator, id),
          unique (integrator, name))
        """,
    ),
    db.step(
      "create_cell",
      """
        create table cell (
          integrator text not null references integrator,
          id uuid primary key default gen_random_uuid(),
          customer text not null,
          name text not null,
          unique (integrator, id),
          unique (integrator, customer, name))
        """,
    ),
    api_keys_sql.create_table,
    // A pose's margin is that of its worst violation, or 0 if it has none.
    db.step(
      "create_pose",
      """
        create table pose (
          integrator text not null,
          id uuid primary key default gen_random_uuid(),
          cell_id uuid not null,
          model_id uuid not null,
          label text,
          recorded_at timestamptz not null,
          angles jsonb not null,
          flagged boolean not null,
          margin bigint not null,
          check (flagged = (margin > 0)),
          unique (integrator, id),
          foreign key (integrator, cell_id) references cell (integrator, id),
          foreign key (integrator, model_id) references model (integrator, id));
        create index pose_by_model on pose (integrator, model_id);
        create table violation (
          integrator text not null,
          pose_id uuid not null,
          joint text not null,
          angle bigint not null,
          lower bigint not null,
          upper bigint not null,
          margin bigint not null check (margin > 0),
          primary key (integrator, pose_id, joint),
          foreign key (integrator, pose_id) references pose (integrator, id))
        """,
    ),
    db.step(
      "index_searches",
      """
        create index pose_by_time on pose (integrator, recorded_at, id);
        create index pose_by_margin on pose (integrator, margin, id);
        create index pose_by_cell on pose (integrator, cell_id);
        create index violation_by_margin on violation (integrator, margin, pose_id, joint)
        """,
    ),
    db.step(
      "create_saved_search",
      """
        create table saved_search (
          integrator text not null references integrator,
          id uuid primary key default gen_random_uuid(),
          name text not null,
          filter text not null,
          sort text not null,
          unique (integrator, name))
        """,
    ),
    db.step(
      "create_invitation",
      """
        create table invitation (
          integrator text not null references integrator,
          code_hash bytea primary key,
          sender text not null,
          role text not null,
          expires_at timestamptz not null,
          foreign key (integrator, sender) references st_seat (tenant, who) on delete cascade);
        create index invitation_by_sender on invitation (integrator, sender)
        """,
    ),
    // Older builds keep all of the rules below, so they can still run on this schema.
    db.step(
      "add_violation_margin_check",
      """
        alter table violation add constraint margin_is_past_limit
          check (margin = greatest(lower - angle, angle - upper)) not valid
        """,
    ).ignorable(),
    db.step(
      "validate_violation_margin_check",
      "alter table violation validate constraint margin_is_past_limit",
    ).ignorable(),
    // With the check on `flagged`, this also flags a pose exactly when it has a stored violation.
    // Don't shorten it to `max(margin)`. Postgres can answer that from violation_by_margin, and
    // then reads all of the integrator's violations for each new pose.
    db_rules.always(
      "pose_has_worst_margin",
      "pose",
      """
        margin = (
          select coalesce(max(greatest(lower - angle, angle - upper)), 0) from violation
          where violation.integrator = pose.integrator and violation.pose_id = pose.id)
        """,
    ).ignorable(),
    // A pose is only checked once, so neither what was checked nor what was found may change.
    db_rules.on_update(
      "pose_keeps_its_angles",
      "pose",
      "new.model_id = old.model_id and new.angles = old.angles",
    ).ignorable(),
    db_rules.on_update("violation_is_final", "violation", "false").ignorable(),
    db_rules.on_delete(
      "violation_stays_with_pose",
      "violation",
      """
        not exists (
          select 1 from pose where pose.integrator = old.integrator and pose.id = old.pose_id)
        """,
    ).ignorable(),
    // It's null for a pose that came with no idempotency key.
    db.step("add_pose_request_hash", "alter table pose add column request_hash bytea").ignorable(),
    db.step(
      "index_pose_by_request",
      """
        create unique index concurrently if not exists pose_by_request
        on pose (integrator, cell_id, request_hash) where request_hash is not null
        """,
    ),
    // Until the statistics know of an integrator's rows, its searches try each of its poses with
    // each of its violations. By default they're only refreshed once a tenth of a table is new.
    db.step(
      "analyze_pose_often",
      """
        alter table pose
        set (autovacuum_analyze_scale_factor = 0, autovacuum_analyze_threshold = 1000)
        """,
    ).ignorable(),
    db.step(
      "analyze_violation_often",
      """
        alter table violation
        set (autovacuum_analyze_scale_factor = 0, autovacuum_analyze_threshold = 1000)
        """,
    ).ignorable(),
    // This only warns against going back. An older build doesn't sort a pose's angles for its hash,
    // so it could record a retry twice.
    db.step("hash_sorted_angles", "select 1 as hash_sorted_angles"),
    // This finds a point's next teaching, which is quicker if it begins with the uuids.
    db.step(
      "index_pose_by_point",
      """
        create index concurrently if not exists pose_by_point
        on pose (cell_id, model_id, integrator, label, recorded_at) where label is not null
        """,
    ),
    // A decision covers its joint in every pose that has its `point` and `angles_hash`, which
    // status.stet works out. `number` counts the decisions that share those two.
    db.step(
      "create_decision",
      """
        create table decision (
          integrator text not null,
          id uuid primary key default gen_random_uuid(),
          pose_id uuid not null,
          joint text not null,
          point text not null,
          angles_hash bytea not null,
          number bigint not null,
          action text not null check (action in ('waive', 'reopen')),
          reason text not null,
          made_by text not null,
          made_at timestamptz not null,
          unique (integrator, point, angles_hash, joint, number),
          foreign key (integrator, pose_id, joint) references violation)
        with (autovacuum_analyze_scale_factor = 0, autovacuum_analyze_threshold = 1000)
        """,
    ),
    db_rules.on_update("decision_is_final", "decision", "false"),
    db_rules.on_delete("decision_is_kept", "decision", "false"),
    // Each labelled point's greatest `recorded_at`, which may be in the future. It makes a search
    // by status ten times quicker. The trigger keeps it true whichever build stores a pose, and is
    // deferred so that a point's teachings only wait for each other as they commit. If the key
    // began with the integrator, Postgres might try each of a new one's points with each of its
    // poses.
    db.step(
      "create_point",
      """
        create table point (
          integrator text not null,
          cell_id uuid not null,
          model_id uuid not null,
          label text not null,
          last_taught_at timestamptz not null,
          primary key (cell_id, model_id, label, integrator),
          foreign key (integrator, cell_id) references cell (integrator, id))
        with (autovacuum_analyze_scale_factor = 0, autovacuum_analyze_threshold = 1000);
        create function teach_point() returns trigger language plpgsql as $$
        begin
          insert into point
          values (new.integrator, new.cell_id, new.model_id, new.label, new.recorded_at)
          on conflict (cell_id, model_id, label, integrator)
          do update set last_taught_at = new.recorded_at where point.last_taught_at < new.recorded_at;
          return null;
        end $$;
        create constraint trigger pose_teaches_point after insert on pose initially deferred
        for each row when (new.label is not null) execute function teach_point();
        insert into point
        select integrator, cell_id, model_id, label, max(recorded_at) from pose
        where label is not null group by integrator, cell_id, model_id, label;
        analyze point
        """,
    ),
    // This lets just one of several requests that revoke a key at once succeed.
    db.step(
      "create_revoked_key",
      """
        create table revoked_key (
          integrator text not null references integrator,
          id text not null,
          primary key (integrator, id))
        """,
    ).ignorable(),
    // Searches stall for an integrator whose few hundred poses are all news to the statistics, and
    // for one whose cells and models are. Those two tables are small, and seldom change.
    db.step("analyze_pose_sooner", "alter table pose set (autovacuum_analyze_threshold = 50)")
      .ignorable(),
    db.step(
      "analyze_violation_sooner",
      "alter table violation set (autovacuum_analyze_threshold = 50)",
    ).ignorable(),
    db.step("analyze_point_sooner", "alter table point set (autovacuum_analyze_threshold = 50)")
      .ignorable(),
    db.step(
      "analyze_cell_always",
      "alter table cell set (autovacuum_analyze_scale_factor = 0, autovacuum_analyze_threshold = 0)",
    ).ignorable(),
    db.step(
      "analyze_model_always",
      "alter table model set (autovacuum_analyze_scale_factor = 0, autovacuum_analyze_threshold = 0)",
    ).ignorable(),
  ]
}
