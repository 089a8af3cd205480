// The tables, and the rules that the database itself keeps, whichever route or program writes.
//
// ## What's in force
// The steps below are a history, in which later ones undo some earlier ones. This is where they end
// up: each table's columns, and then its named rules. The tables also have the foreign keys and the
// checks of single rows that their steps give. database.tests compares the names in backquotes with
// a real database, so add to them when you add a step.
//
// ### person
// `id`, `name`, `role`, `token_hash`
// - `person_stays`, `person_keeps_id`, `role_is_for_good`: nobody is removed or changes role.
// - `person_starts_without_token`, `token_change_leaves_entry`: a token changes only with an entry.
//
// ### token_change
// `id`, `person_id`, `change`, `changed_by`, `changed_at`
// - `token_change_stays`, `token_change_is_final`: an entry is never removed or changed.
// - `manager_changes_tokens`: it names a manager.
//
// ### alloy
// `id`, `name`, `share`
// A name is unique. A weighing's foreign key keeps the share from changing once it has been used.
//
// ### job
// `id`, `name`, `allowed_loss_percent`
//
// ### issue
// What was signed: `id`, `goldsmith_id`, `signed_at`, `lot_count`
// Where it is now: `stage`, `canceled_by`, `job_id`, `move_count`, `allowed_loss_percent`
// Its balance: `issued_fine`, `returned_fine`, `unused_fine`, `settled_fine`, `standing`
// - `issue_stays`, `issue_keeps_id`, `issue_keeps_what_was_signed`: it's never removed, what was
//   signed never changes, and nor does its stage once it's no longer pending.
// - `one_pending_issue`: a goldsmith has at most one that's pending.
// - `issue_has_its_lots`, `issue_is_weighed_whole`: it has as many lots as it says. Each has one
//   first weighing if it's confirmed, and otherwise none has.
// - `issue_starts_unmoved`, `job_changes_by_a_move`: its job changes only by its next move.
// - `allowance_follows_a_pending_move`: its percentage changes only if it's moved while pending.
// - `issue_adds_up`, `unused_adds_up`: its totals agree with its weighings.
// - `new_issue_counts_unused`, `issue_keeps_allowance_basis`: the unused total is null just in an
//   issue from a build that didn't keep one, whose allowance is on the whole weight.
// - `issue_starts_unsettled`, `settlement_only_shrinks`: what's settled shrinks with the
//   difference, and only a new settlement raises it.
// - `standing_is_right`: its standing follows from those figures, and is null unless it's
//   confirmed. The step add_unused_to_issue has the calculation that's in force.
// - `parts_add_up`, `only_a_shortage_is_charged`: its parts agree with its weighings.
//
// ### issue_part
// `issue_id`, `goldsmith_id`, `alloy_id`, `issued_fine`, `missing_fine`
// These are written afresh at each weighing, under their issue's rules.
//
// ### issue_move
// `id`, `issue_id`, `goldsmith_id`, `number`, `from_job_id`, `to_job_id`, `reason`, `moved_by`,
// `moved_at`
// - `move_stays`, `move_is_final`: it's never removed or changed.
// - `staff_move_issues`, `move_is_to_another_job`: a storekeeper or a manager made it, to a new
//   job.
// - `moves_take_turns`, `move_is_counted`, `at_most_20_moves`: an issue's moves are numbered from 1
//   to its count, and no new one is past 20.
//
// ### metal_return
// `id`, `issue_id`, `goldsmith_id`, `kind`, `lot_count`, `declared_by`, `declared_at`, `stage`,
// `canceled_by`
// - `return_stays`, `return_keeps_id`, `only_a_pending_return_changes`: it's never removed, and is
//   final once it's confirmed or canceled.
// - `return_has_its_lots`, `return_keeps_lot_count`: it has the lots that it began with.
// - `confirmed_return_is_weighed`, `return_is_weighed_whole`: each has one first weighing if it's
//   confirmed, and otherwise none has.
//
// ### lot
// `id`, `issue_id`, `goldsmith_id`, `return_id`, `number`, `alloy_id`, `grams`
// - `lot_stays`, `lot_is_final`: it's never removed or changed.
// - `signed_lot`, `declared_lot`: its number is unique in its issue, or in its return if it has
//   one.
//
// ### weighing
// `id`, `issue_id`, `goldsmith_id`, `return_id`, `lot`, `alloy_id`, `share`, `grams`, `fine_grams`,
// `weighed_by`, `weighed_at`, `corrects_id`, `reason`
// - `weighing_stays`, `weighing_is_final`: it's never removed or changed.
// - `nothing_is_rounded`: its fine weight is exactly its weight times its share.
// - `storekeeper_confirms`, `never_their_own`: a storekeeper made it, or for a correction perhaps a
//   manager, and never the metal's goldsmith.
// - `issue_confirmed_once`, `return_confirmed_once`: a lot has only one first weighing.
// - `correction_is_of_the_same_metal`, `correction_keeps_its_lot`: a correction is of the same lot.
// - `metal_is_withheld`: no issue is confirmed while another of its goldsmith's is outstanding or
//   in surplus.
//
// ### settlement
// `id`, `issue_id`, `goldsmith_id`, `missing_fine`, `reason`, `settled_by`, `settled_at`
// - `settlement_stays`, `settlement_is_final`: it's never removed or changed.
// - `manager_settles`: it names a manager.
// - `settlement_is_exact`, `new_settlement_counts`: it's for the issue's whole difference, all of
//   which is then covered.

import server/db
import server/db_rules
import server/idempotency_sql

pub type Migrations {}

// At startup the server runs any of these that it hasn't run before. To change a table, add a step
// at the end, and never edit one that has run. If it undoes part of an earlier one, say so there.
pub Migrations is db.Schema {
  steps = [
    db.app_id("44bc8f2ad347d10e"),
    idempotency_sql.create_table,
    db.step(
      "create_person",
      """
        create table person (
          id bigserial primary key,
          name text not null,
          role text not null check (role in ('goldsmith', 'storekeeper', 'manager')),
          token_hash bytea unique);
        insert into person (name, role) values ('Manager', 'manager')
        """,
    ),
    db_rules.on_update("role_is_for_good", "person", "new.role = old.role"),
    db.step(
      "create_alloy",
      """
        create table alloy (
          id bigserial primary key,
          name text not null unique,
          share numeric(5, 4) not null check (share > 0 and share <= 1))
        """,
    ),
    db.step(
      "create_job",
      """
        create table job (
          id bigserial primary key,
          name text not null,
          allowed_loss_percent numeric(4, 2) not null check (allowed_loss_percent >= 0))
        """,
    ),

    // Dropped later: signed_alloy_id and signed_grams, by drop_single_lot_columns.
    db.step(
      "create_issue",
      """
        create table issue (
          id bigserial primary key,
          goldsmith_id bigint not null references person,
          job_id bigint not null references job,
          signed_alloy_id bigint not null references alloy,
          signed_grams numeric(10, 3) not null check (signed_grams > 0),
          signed_at timestamptz not null default now(),
          stage text not null default 'pending'
            check (stage in ('pending', 'confirmed', 'canceled')),
          canceled_by bigint references person,
          allowed_loss_percent numeric(4, 2) not null check (allowed_loss_percent >= 0),
          check ((stage = 'canceled') = (canceled_by is not null)));
        create index issue_by_goldsmith on issue (goldsmith_id, id);
        create index issue_by_job on issue (job_id, id);
        create unique index one_pending_issue on issue (goldsmith_id) where stage = 'pending'
        """,
    ),

    // Dropped later. issue_keeps_what_was_signed, job_changes_by_a_move and
    // allowance_follows_a_pending_move do its work now.
    db_rules.on_update(
      "issue_terms_are_final",
      "issue",
      """
        (new.goldsmith_id, new.job_id, new.signed_alloy_id, new.signed_grams, new.signed_at)
          = (old.goldsmith_id, old.job_id, old.signed_alloy_id, old.signed_grams, old.signed_at)
        and new.allowed_loss_percent = old.allowed_loss_percent
        and (old.stage = 'pending' or new.stage = old.stage)
        """,
    ),

    // An issue keeps its totals and its standing, so that finding what a goldsmith still owes
    // doesn't mean reading their whole history. The rules below hold those to the record.
    // Replaced later: standing_is_right, by add_unused_to_issue.
    db.step(
      "add_balance_to_issue",
      """
        alter table issue
          add issued_fine numeric(14, 7) not null default 0,
          add returned_fine numeric(14, 7) not null default 0,
          add settled_fine numeric(14, 7) not null default 0,
          add standing text,
          add unique (id, goldsmith_id),
          add constraint standing_is_right check (standing is not distinct from case
            when stage <> 'confirmed' then null
            when abs(issued_fine - returned_fine) * 100 <= issued_fine * allowed_loss_percent
              then 'matched'
            when issued_fine - returned_fine between symmetric 0 and settled_fine then 'settled'
            when returned_fine < issued_fine then 'outstanding'
            else 'surplus' end);
        create index unaccounted_issue on issue (goldsmith_id)
          where standing in ('outstanding', 'surplus')
        """,
    ),

    // Dropped later: declared_alloy_id and declared_grams, by drop_single_lot_columns.
    db.step(
      "create_metal_return",
      """
        create table metal_return (
          id bigserial primary key,
          issue_id bigint not null,
          goldsmith_id bigint not null,
          kind text not null check (kind in ('finished', 'filings', 'unused')),
          declared_alloy_id bigint not null references alloy,
          declared_grams numeric(10, 3) not null check (declared_grams > 0),
          declared_by bigint not null references person,
          declared_at timestamptz not null default now(),
          stage text not null default 'pending'
            check (stage in ('pending', 'confirmed', 'canceled')),
          canceled_by bigint references person,
          check ((stage = 'canceled') = (canceled_by is not null)),
          foreign key (issue_id, goldsmith_id) references issue (id, goldsmith_id),
          unique (issue_id, id));
        create index return_by_goldsmith on metal_return (goldsmith_id, id);
        create index pending_return on metal_return (id) where stage = 'pending'
        """,
    ),
    db_rules.on_update("only_a_pending_return_changes", "metal_return", "old.stage = 'pending'"),

    // The key to the alloy has its share too, which keeps that from changing once it has been used.
    // Replaced later: issue_confirmed_once and return_confirmed_once, by add_lot_to_weighing.
    db.step(
      "create_weighing",
      """
        alter table alloy add unique (id, share);
        create table weighing (
          id bigserial primary key,
          issue_id bigint not null,
          goldsmith_id bigint not null,
          return_id bigint,
          alloy_id bigint not null,
          share numeric(5, 4) not null,
          grams numeric(10, 3) not null check (grams >= 0),
          fine_grams numeric(14, 7) not null,
          weighed_by bigint not null references person,
          weighed_at timestamptz not null default now(),
          corrects_id bigint unique references weighing check (corrects_id < id),
          reason text,
          check ((corrects_id is null) = (reason is null)),
          foreign key (issue_id, goldsmith_id) references issue (id, goldsmith_id),
          foreign key (issue_id, return_id) references metal_return (issue_id, id),
          foreign key (alloy_id, share) references alloy (id, share),
          constraint nothing_is_rounded check (fine_grams = grams * share),
          constraint never_their_own check (weighed_by <> goldsmith_id));
        create index weighing_by_issue on weighing (issue_id, id);
        create index weighing_by_goldsmith on weighing (goldsmith_id, id);
        create unique index issue_confirmed_once on weighing (issue_id)
          where return_id is null and corrects_id is null;
        create unique index return_confirmed_once on weighing (return_id) where corrects_id is null
        """,
    ),
    db_rules.on_update("weighing_is_final", "weighing", "false"),
    db_rules.on_delete("weighing_stays", "weighing", "false"),
    db_rules.on_insert(
      "storekeeper_confirms",
      "weighing",
      """
        exists (
          select 1 from person
          where person.id = new.weighed_by
            and (role = 'storekeeper' or role = 'manager' and new.corrects_id is not null))
        """,
    ),
    db_rules.on_insert(
      "correction_is_of_the_same_metal",
      "weighing",
      """
        new.corrects_id is null or exists (
          select 1 from weighing wrong
          where wrong.id = new.corrects_id and wrong.issue_id = new.issue_id
            and wrong.return_id is not distinct from new.return_id)
        """,
    ),
    db_rules.on_insert(
      "metal_is_withheld",
      "weighing",
      """
        new.return_id is not null or new.corrects_id is not null or not exists (
          select 1 from issue
          where issue.goldsmith_id = new.goldsmith_id and issue.id <> new.issue_id
            and standing in ('outstanding', 'surplus'))
        """,
    ),
    db_rules.always(
      "issue_adds_up",
      "issue",
      """
        (stage = 'confirmed') = exists (
          select 1 from weighing where issue_id = issue.id and return_id is null)
        and issued_fine = (
          select coalesce(sum(w.fine_grams - coalesce(wrong.fine_grams, 0)), 0)
          from weighing w left join weighing wrong on wrong.id = w.corrects_id
          where w.issue_id = issue.id and w.return_id is null)
        and returned_fine = (
          select coalesce(sum(w.fine_grams - coalesce(wrong.fine_grams, 0)), 0)
          from weighing w left join weighing wrong on wrong.id = w.corrects_id
          where w.issue_id = issue.id and w.return_id is not null)
        """,
    ),
    db_rules.always(
      "confirmed_return_is_weighed",
      "metal_return",
      """
        (stage = 'confirmed') = exists (
          select 1 from weighing where return_id = metal_return.id and corrects_id is null)
        """,
    ),
    db.step(
      "create_settlement",
      """
        create table settlement (
          id bigserial primary key,
          issue_id bigint not null,
          goldsmith_id bigint not null,
          missing_fine numeric(14, 7) not null check (missing_fine <> 0),
          reason text not null,
          settled_by bigint not null references person,
          settled_at timestamptz not null default now(),
          foreign key (issue_id, goldsmith_id) references issue (id, goldsmith_id));
        create index settlement_by_issue on settlement (issue_id, id);
        create index settlement_by_goldsmith on settlement (goldsmith_id, id)
        """,
    ),
    db_rules.on_update("settlement_is_final", "settlement", "false"),
    db_rules.on_delete("settlement_stays", "settlement", "false"),
    db_rules.on_insert(
      "manager_settles",
      "settlement",
      "exists (select 1 from person where person.id = new.settled_by and role = 'manager')",
    ),
    db_rules.on_insert(
      "settlement_is_exact",
      "settlement",
      "new.missing_fine = (select issued_fine - returned_fine from issue where id = new.issue_id)",
    ),

    // Dropped later. issue_starts_unsettled, new_settlement_counts and settlement_only_shrinks do
    // its work now.
    db_rules.always(
      "latest_settlement_counts",
      "issue",
      """
        settled_fine = coalesce(
          (select missing_fine from settlement where issue_id = issue.id order by id desc limit 1),
          0)
        """,
    ),

    db.step(
      "index_issues_by_day",
      """
        create index issue_weighed_at on weighing (weighed_at)
          where return_id is null and corrects_id is null
        """,
    ),

    // A rule about updates doesn't see a row that leaves, or one that then takes its id. Nor does a
    // foreign key, if both happen in one statement.
    db_rules.on_delete("person_stays", "person", "false"),
    db_rules.on_delete("issue_stays", "issue", "false"),
    db_rules.on_delete("return_stays", "metal_return", "false"),
    db_rules.on_update("person_keeps_id", "person", "new.id = old.id"),
    db_rules.on_update("issue_keeps_id", "issue", "new.id = old.id"),
    db_rules.on_update("return_keeps_id", "metal_return", "new.id = old.id"),

    // An issue's settled_fine is what its settlement still covers. It shrinks with the difference,
    // and only a new settlement raises it. now() is the same for a whole transaction, so it picks
    // out a settlement that's being made in this one. An older build wouldn't shrink it.
    db_rules.on_insert("issue_starts_unsettled", "issue", "new.settled_fine = 0").block_rollback(),
    db_rules.on_insert(
      "new_settlement_counts",
      "settlement",
      "new.missing_fine = (select settled_fine from issue where id = new.issue_id)",
    ),
    db_rules.on_update(
      "settlement_only_shrinks",
      "issue",
      """
        new.settled_fine = greatest(
          least(old.settled_fine, 0),
          least(new.issued_fine - new.returned_fine, greatest(old.settled_fine, 0)))
        or exists (select 1 from settlement where issue_id = new.id and settled_at = now())
        """,
    ),
    db_rules.drop("latest_settlement_counts"),
    db.step(
      "shrink_settlements",
      """
        update issue
        set settled_fine = greatest(
          least(settled_fine, 0), least(issued_fine - returned_fine, greatest(settled_fine, 0)))
        where settled_fine not between symmetric 0 and issued_fine - returned_fine
        """,
    ),

    // changed_by has a rule in place of a foreign key, whose lock would deadlock two managers who
    // change each other's tokens at once. An older build would leave no entries.
    db.step(
      "create_token_change",
      """
        create table token_change (
          id bigserial primary key,
          person_id bigint not null references person,
          change text not null check (change in ('made', 'revoked')),
          changed_by bigint not null,
          changed_at timestamptz not null default now());
        create index token_change_by_person on token_change (person_id, id)
        """,
    ).block_rollback(),
    db_rules.on_update("token_change_is_final", "token_change", "false"),
    db_rules.on_delete("token_change_stays", "token_change", "false"),
    db_rules.on_insert(
      "manager_changes_tokens",
      "token_change",
      "exists (select 1 from person where person.id = new.changed_by and role = 'manager')",
    ),
    db_rules.on_insert("person_starts_without_token", "person", "new.token_hash is null"),
    db_rules.on_update(
      "token_change_leaves_entry",
      "person",
      """
        new.token_hash is not distinct from old.token_hash or exists (
          select 1 from token_change
          where person_id = new.id and changed_at = now()
            and (change = 'revoked') = (new.token_hash is null))
        """,
    ),

    // What was signed for or declared moves to a table of its own. An issue or a return says for
    // good how many lots it has, so none can be added later.
    db.step(
      "create_lot",
      """
        alter table issue add lot_count integer not null default 1 check (lot_count between 1 and 10);
        alter table metal_return
          add lot_count integer not null default 1 check (lot_count between 1 and 10);
        create table lot (
          id bigserial primary key,
          issue_id bigint not null,
          goldsmith_id bigint not null,
          return_id bigint,
          number integer not null,
          alloy_id bigint not null references alloy,
          grams numeric(10, 3) not null check (grams > 0),
          foreign key (issue_id, goldsmith_id) references issue (id, goldsmith_id),
          foreign key (issue_id, return_id) references metal_return (issue_id, id));
        insert into lot (issue_id, goldsmith_id, number, alloy_id, grams)
          select id, goldsmith_id, 1, signed_alloy_id, signed_grams from issue;
        insert into lot (issue_id, goldsmith_id, return_id, number, alloy_id, grams)
          select issue_id, goldsmith_id, id, 1, declared_alloy_id, declared_grams from metal_return;
        create unique index signed_lot on lot (issue_id, number) where return_id is null;
        create unique index declared_lot on lot (return_id, number) where return_id is not null;
        analyze lot
        """,
    ).block_rollback(),
    db_rules.on_update("lot_is_final", "lot", "false"),
    db_rules.on_delete("lot_stays", "lot", "false"),
    db_rules.always(
      "issue_has_its_lots",
      "issue",
      """
        array(select generate_series(1, lot_count)) = array(
          select number from lot where issue_id = issue.id and return_id is null order by number)
        """,
    ),
    db_rules.always(
      "return_has_its_lots",
      "metal_return",
      """
        array(select generate_series(1, lot_count)) = array(
          select number from lot where return_id = metal_return.id order by number)
        """,
    ),
    db_rules.on_update("return_keeps_lot_count", "metal_return", "new.lot_count = old.lot_count"),

    // Dropped later, like issue_terms_are_final, whose place it takes here.
    db_rules.on_update(
      "issue_keeps_its_terms",
      "issue",
      """
        (new.goldsmith_id, new.job_id, new.lot_count, new.signed_at, new.allowed_loss_percent)
          = (old.goldsmith_id, old.job_id, old.lot_count, old.signed_at, old.allowed_loss_percent)
        and (old.stage = 'pending' or new.stage = old.stage)
        """,
    ),
    db_rules.drop("issue_terms_are_final"),
    db.step(
      "drop_single_lot_columns",
      """
        alter table issue drop signed_alloy_id, drop signed_grams;
        alter table metal_return drop declared_alloy_id, drop declared_grams
        """,
    ),

    // An issue keeps its parts by alloy as it does its totals, so the report only has to add them
    // up. They're written afresh at each weighing. Until now, an issue's one alloy was the whole.
    db.step(
      "create_issue_part",
      """
        create table issue_part (
          issue_id bigint not null,
          goldsmith_id bigint not null,
          alloy_id bigint not null,
          issued_fine numeric(14, 7) not null,
          missing_fine numeric(14, 7) not null,
          primary key (issue_id, alloy_id),
          foreign key (issue_id, goldsmith_id) references issue (id, goldsmith_id));
        insert into issue_part
          select issue.id, issue.goldsmith_id, alloy_id, issued_fine, issued_fine - returned_fine
          from issue join weighing on weighing.issue_id = issue.id and return_id is null
          where not exists (select 1 from weighing later where later.corrects_id = weighing.id);
        analyze issue_part
        """,
    ).block_rollback(),
    db_rules.always(
      "parts_add_up",
      "issue",
      """
        array(
          select array[part.alloy_id, part.issued_fine] from issue_part part
          where part.issue_id = issue.id order by part.alloy_id)
        = array(
          select array[w.alloy_id, sum(w.fine_grams)] from weighing w
          where w.issue_id = issue.id and w.return_id is null
            and not exists (select 1 from weighing later where later.corrects_id = w.id)
          group by w.alloy_id order by w.alloy_id)
        and issued_fine - returned_fine = (
          select coalesce(sum(part.missing_fine), 0) from issue_part part
          where part.issue_id = issue.id)
        """,
    ),
    db_rules.always(
      "only_a_shortage_is_charged",
      "issue",
      """
        not exists (
          select 1 from issue_part part
          where part.issue_id = issue.id and part.missing_fine > 0
            and (issue.returned_fine >= issue.issued_fine or part.missing_fine > part.issued_fine - (
              select coalesce(sum(w.fine_grams), 0) from weighing w
              where w.issue_id = issue.id and w.return_id is not null and w.alloy_id = part.alloy_id
                and not exists (select 1 from weighing later where later.corrects_id = w.id))))
        """,
    ),

    // A weighing is of one lot. Until now, each issue and return had only one.
    db.step(
      "add_lot_to_weighing",
      """
        alter table weighing add lot integer not null default 1;
        drop index issue_confirmed_once, return_confirmed_once;
        create unique index issue_confirmed_once on weighing (issue_id, lot)
          where return_id is null and corrects_id is null;
        create unique index return_confirmed_once on weighing (return_id, lot)
          where corrects_id is null;
        analyze weighing
        """,
    ).block_rollback(),
    db_rules.on_insert(
      "correction_keeps_its_lot",
      "weighing",
      "new.corrects_id is null or new.lot = (select lot from weighing where id = new.corrects_id)",
    ),
    db_rules.always(
      "issue_is_weighed_whole",
      "issue",
      """
        array(select generate_series(1, lot_count) where stage = 'confirmed') = array(
          select lot from weighing
          where issue_id = issue.id and return_id is null and corrects_id is null order by lot)
        """,
    ),
    db_rules.always(
      "return_is_weighed_whole",
      "metal_return",
      """
        array(select generate_series(1, lot_count) where stage = 'confirmed') = array(
          select lot from weighing
          where return_id = metal_return.id and corrects_id is null order by lot)
        """,
    ),

    // An issue counts its moves. Its job changes only as that count goes up by one, and the move
    // with that number has to name both jobs. So each starts where the one before it ended. A move
    // is timed as it's written, since its transaction may have begun before the last one's did.
    db.step(
      "create_issue_move",
      """
        alter table issue add move_count bigint not null default 0;
        create table issue_move (
          id bigserial primary key,
          issue_id bigint not null,
          goldsmith_id bigint not null,
          number bigint not null,
          from_job_id bigint not null references job,
          to_job_id bigint not null references job,
          reason text not null,
          moved_by bigint not null references person,
          moved_at timestamptz not null default clock_timestamp(),
          foreign key (issue_id, goldsmith_id) references issue (id, goldsmith_id),
          constraint moves_take_turns unique (issue_id, number),
          constraint move_is_to_another_job check (to_job_id <> from_job_id))
        """,
    ),
    db_rules.on_update("move_is_final", "issue_move", "false"),
    db_rules.on_delete("move_stays", "issue_move", "false"),
    db_rules.on_insert(
      "staff_move_issues",
      "issue_move",
      """
        exists (
          select 1 from person
          where person.id = new.moved_by and role in ('storekeeper', 'manager'))
        """,
    ),
    db_rules.on_insert("issue_starts_unmoved", "issue", "new.move_count = 0"),
    db_rules.on_insert(
      "move_is_counted",
      "issue_move",
      "new.number between 1 and (select move_count from issue where id = new.issue_id)",
    ),
    db_rules.on_update(
      "job_changes_by_a_move",
      "issue",
      """
        (new.job_id, new.move_count) = (old.job_id, old.move_count)
        or old.stage <> 'canceled' and new.move_count = old.move_count + 1 and exists (
          select 1 from issue_move
          where issue_id = new.id and number = new.move_count
            and from_job_id = old.job_id and to_job_id = new.job_id)
        """,
    ),

    // Dropped later, like issue_keeps_its_terms, whose place it takes here.
    db_rules.on_update(
      "issue_keeps_other_terms",
      "issue",
      """
        (new.goldsmith_id, new.lot_count, new.signed_at, new.allowed_loss_percent)
          = (old.goldsmith_id, old.lot_count, old.signed_at, old.allowed_loss_percent)
        and (old.stage = 'pending' or new.stage = old.stage)
        """,
    ),
    db_rules.drop("issue_keeps_its_terms"),

    // An issue totals its unused stock, which earns no allowance. The issues that are here already
    // have null for good, so theirs stays on the whole weight. An older build wouldn't keep the
    // total.
    db.step(
      "add_unused_to_issue",
      """
        alter table issue add unused_fine numeric(14, 7);
        alter table issue
          alter unused_fine set default 0,
          drop constraint standing_is_right,
          add constraint standing_is_right check (standing is not distinct from case
            when stage <> 'confirmed' then null
            when abs(issued_fine - returned_fine) * 100
              <= greatest(issued_fine - coalesce(unused_fine, 0), 0) * allowed_loss_percent
              then 'matched'
            when issued_fine - returned_fine between symmetric 0 and settled_fine then 'settled'
            when returned_fine < issued_fine then 'outstanding'
            else 'surplus' end)
        """,
    ).block_rollback(),
    db_rules.on_insert("new_issue_counts_unused", "issue", "new.unused_fine is not null"),
    db_rules.on_update(
      "issue_keeps_allowance_basis",
      "issue",
      "(new.unused_fine is null) = (old.unused_fine is null)",
    ),
    db_rules.always(
      "unused_adds_up",
      "issue",
      """
        unused_fine is null or unused_fine = (
          select coalesce(sum(w.fine_grams), 0)
          from weighing w join metal_return back on back.id = w.return_id
          where w.issue_id = issue.id and back.issue_id = issue.id and back.kind = 'unused'
            and not exists (select 1 from weighing later where later.corrects_id = w.id))
        """,
    ),

    // A pending issue that's moved takes its new job's percentage, and nothing else changes that.
    db_rules.on_update(
      "allowance_follows_a_pending_move",
      "issue",
      """
        new.allowed_loss_percent = case
          when old.stage = 'pending' and new.job_id <> old.job_id
            then (select allowed_loss_percent from job where id = new.job_id)
          else old.allowed_loss_percent end
        """,
    ),
    db_rules.on_update(
      "issue_keeps_what_was_signed",
      "issue",
      """
        (new.goldsmith_id, new.lot_count, new.signed_at)
          = (old.goldsmith_id, old.lot_count, old.signed_at)
        and (old.stage = 'pending' or new.stage = old.stage)
        """,
    ),
    db_rules.drop("issue_keeps_other_terms"),

    // An issue is shown with all its moves. This only sees new ones, so an issue keeps any more
    // that it has already. max_moves in moves.stet has the same limit.
    db_rules.on_insert("at_most_20_moves", "issue_move", "new.number <= 20"),
  ]
}
