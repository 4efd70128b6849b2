// The tables.
import server/api_keys_sql
import server/db
import server/idempotency_sql
import server/members_sql
import server/owned
import server/session_sql

pub type Migrations {}

// At startup the server runs any of these that it hasn't run before. To change a table, add a step
// at the end, and never edit one that has run.
pub Migrations is db.Schema {
  steps = [
    db.app_id("3fde6f0c353ffb17"),
    idempotency_sql.create_table,
    members_sql.create_table,
    session_sql.create_table,
    owned.create_memberships_table,
    db.step(
      "create_integrator",
      "create table integrator (id text primary key, name text not null unique)",
    ),
    // Ids are random, here and below, since a counter would show how many rows others have added.
    db.step(
      "create_model",
      """
        create table model (
          integrator text not null references integrator,
          id uuid primary key default gen_random_uuid(),
          name text not null,
          joints text[] not null,
          tables jsonb not null,
          unique (integrator, id),
          unique (integrator, name))
        """,
    ),
    db.step(
      "create_cell",
      """
        create table cell (
          integrator text not null references integrator,
          id uuid primary key default gen_random_uuid(),
          customer text not null,
          name text not null,
          unique (integrator, id),
          unique (integrator, customer, name))
        """,
    ),
    api_keys_sql.create_table,
  ]
}
