// The tables, and the rules that the database itself keeps, whichever route or program writes.
import server/db
import server/db_rules
import server/idempotency_sql

pub type Migrations {}

// At startup the server runs any of these that it hasn't run before. To change a table, add a step
// at the end, and never edit one that has run.
pub Migrations is db.Schema {
  steps = [
    db.app_id("44bc8f2ad347d10e"),
    idempotency_sql.create_table,
    db.step(
      "create_person",
      """
        create table person (
          id bigserial primary key,
          name text not null,
          role text not null check (role in ('goldsmith', 'storekeeper', 'manager')),
          token_hash bytea unique);
        insert into person (name, role) values ('Manager', 'manager')
        """,
    ),
    db_rules.on_update("role_is_for_good", "person", "new.role = old.role"),
    db.step(
      "create_alloy",
      """
        create table alloy (
          id bigserial primary key,
          name text not null unique,
          share numeric(5, 4) not null check (share > 0 and share <= 1))
        """,
    ),
    db.step(
      "create_job",
      """
        create table job (
          id bigserial primary key,
          name text not null,
          allowed_loss_percent numeric(4, 2) not null check (allowed_loss_percent >= 0))
        """,
    ),
  ]
}
