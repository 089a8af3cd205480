// The tables, and the rules that the database itself keeps, whichever route or program writes.
import server/db
import server/db_rules
import server/idempotency_sql

pub type Migrations {}

// At startup the server runs any of these that it hasn't run before. To change a table, add a step
// at the end, and never edit one that has run.
pub Migrations is db.Schema {
  steps = [
    db.app_id("44bc8f2ad347d10e"),
    idempotency_sql.create_table,
    db.step(
      "create_person",
      """
        create table person (
          id bigserial primary key,
          name text not null,
          role text not null check (role in ('goldsmith', 'storekeeper', 'manager')),
          token_hash bytea unique);
        insert into person (name, role) values ('Manager', 'manager')
        """,
    ),
    db_rules.on_update("role_is_for_good", "person", "new.role = old.role"),
    db.step(
      "create_alloy",
      """
        create table alloy (
          id bigserial primary key,
          name text not null unique,
          share numeric(5, 4) not null check (share > 0 and share <= 1))
        """,
    ),
    db.step(
      "create_job",
      """
        create table job (
          id bigserial primary key,
          name text not null,
          allowed_loss_percent numeric(4, 2) not null check (allowed_loss_percent >= 0))
        """,
    ),
    db.step(
      "create_issue",
      """
        create table issue (
          id bigserial primary key,
          goldsmith_id bigint not null references person,
          job_id bigint not null references job,
          signed_alloy_id bigint not null references alloy,
          signed_grams numeric(10, 3) not null check (signed_grams > 0),
          signed_at timestamptz not null default now(),
          stage text not null default 'pending'
            check (stage in ('pending', 'confirmed', 'canceled')),
          canceled_by bigint references person,
          allowed_loss_percent numeric(4, 2) not null check (allowed_loss_percent >= 0),
          check ((stage = 'canceled') = (canceled_by is not null)));
        create index issue_by_goldsmith on issue (goldsmith_id, id);
        create index issue_by_job on issue (job_id, id);
        create unique index one_pending_issue on issue (goldsmith_id) where stage = 'pending'
        """,
    ),
    db_rules.on_update(
      "issue_terms_are_final",
      "issue",
      """
        (new.goldsmith_id, new.job_id, new.signed_alloy_id, new.signed_grams, new.signed_at)
          = (old.goldsmith_id, old.job_id, old.signed_alloy_id, old.signed_grams, old.signed_at)
        and new.allowed_loss_percent = old.allowed_loss_percent
        and (old.stage = 'pending' or new.stage = old.stage)
        """,
    ),
  ]
}
