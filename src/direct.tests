// Helpers that write straight to the database of `workshop.open_shop`, as another program might.
// upgrade.tests doesn't share this SQL, since it has to write rows as older builds did.
import sql
import server/db
import server/test_db
import ./balance { Difference }
import ./gold { FineWeight }

// Sends a statement, and returns whether the constraint or the rule with this name refused it.
pub fn database_refuses(rule: Str, statement: Sql) -> Bool {
  with db.Pool = db.new_pool(), db.Db = test_db.of_scene() {
    _ = db.execute(db.unchecked(statement)) catch e { return "{e.detail()}".contains(rule) }
  }

  false
}

// Like `database_refuses`, for a statement that has to work.
pub fn write_directly(statement: Sql) {
  with db.Pool = db.new_pool(), db.Db = test_db.of_scene() {
    _ = db.execute(db.unchecked(statement))
  }
}

// An issue of 4 g of 18k for the ring, which is 3 g fine. The defaults are what the server writes.
pub data NewIssue {
  goldsmith_id: Int,
  move_count: Int = 0,
  settled_fine: Difference = 0,
  unused_fine: FineWeight? = 0,
}

// All that signing for it writes.
pub fn pending_issue(issue: NewIssue) -> Sql {
  "with {signing(issue, "pending", 0, none)} select id from signed"
}

// All that signing for it and confirming it write. Sam weighs it now, or else at this moment.
pub fn confirmed_issue(issue: NewIssue, weighed_at: Text? = none) -> Sql {
  """
    with {signing(issue, "confirmed", 3, "outstanding")},
      divided as (insert into issue_part select id, goldsmith_id, 1, 3, 3 from signed)
    insert into weighing
      (issue_id, goldsmith_id, alloy_id, share, grams, fine_grams, weighed_by, weighed_at)
    select id, goldsmith_id, 1, 0.75, 4, 3, 4, coalesce({weighed_at}::text::timestamptz, now())
    from signed
    """
}

// The clauses of a `with` that add the issue, as `signed`, and its lot.
fn signing(issue: NewIssue, stage: Str, issued_fine: FineWeight, standing: Text?) -> Sql {
  """
    signed as (
      insert into issue (goldsmith_id, job_id, allowed_loss_percent, stage, issued_fine, standing,
        move_count, settled_fine, unused_fine)
      values ({issue.goldsmith_id}, 1, 2, {stage}, {issued_fine}, {standing},
        {issue.move_count}, {issue.settled_fine}, {issue.unused_fine})
      returning id, goldsmith_id),
    only_lot as (
      insert into lot (issue_id, goldsmith_id, number, alloy_id, grams)
      select id, goldsmith_id, 1, 1, 4 from signed)
    """
}
