// An issue is some metal that a goldsmith has signed out for a job. This finds and saves its row.
// signing.stet adds one, weighings.stet confirms it, and issue_views.stet shows it.
import error
import json
import sql { Row }
import server/db { Tx }
import ./access { Issues, Staff, Worker }
import ./balance { Balance }
import ./lots { Lot }
import ./moves { Move }
import ./parts { Part }
import ./stage { Stage }

pub data Issue is Row {
  id: Int,
  goldsmith_id: Int,
  job_id: Int,
  signed_lots: json.AsText<List<Lot>>,
  signed_at: Moment,
  stage: Stage,
  canceled_by: Int?,
  balance: Balance,
  by_alloy: json.AsText<List<Part>>,
  moves: json.AsText<List<Move>>,
}

// Each of these rows, with what other tables hold of it.
pub fn in_full(worker: Worker, rows: sql.Writable<Issues, sql.Everyone>) -> sql.Rows<Issue> {
  """
    select issue.*,
      to_json(array(
        select shown from {lots.shown_to(worker)} lot
        where issue_id = issue.id and return_id is null order by number)) as signed_lots,
      to_json(array(
        select json_build_object(
          'alloy_id', alloy_id, 'issued_fine', issued_fine, 'missing_fine', missing_fine)
        from {access.parts_seen_by(worker)} where issue_id = issue.id order by alloy_id)) as by_alloy,
      to_json(array(
        select json_build_object('from_job_id', from_job_id, 'to_job_id', to_job_id,
          'reason', reason, 'moved_by', moved_by, 'moved_at', moved_at)
        from {access.moves_seen_by(worker)} where issue_id = issue.id order by number)) as moves
    from {rows}
    """
}

// Another goldsmith's issue gets 404, as if it didn't exist.
pub fn find(edit tx: Tx, worker: Worker, id: Int) -> Issue {
  error.found(tx.find<Issue>(in_full(worker, access.issues_of(worker)), id))
}

pub fn find_confirmed(edit tx: Tx, worker: Worker, id: Int) -> Issue {
  issue = find(edit tx, worker, id)
  if issue.stage is not :confirmed {
    fail error.conflict("That metal hasn't left the safe.", code: "not_confirmed")
  }

  issue
}

// The database checks an issue's standing against its stage and its totals, so they all have to be
// written in one statement.
pub fn save_stage_and_balance(edit tx: Tx, staff: Staff, id: Int, stage: Stage, balance: Balance) {
  tx.must_change("""
    update {access.issues_of(staff.worker)}
    set stage = {stage}, issued_fine = {balance.issued_fine},
      returned_fine = {balance.returned_fine}, settled_fine = {balance.settled_fine},
      unused_fine = {balance.unused_fine}, standing = {balance.standing()}
    where id = {id}
    """)
}
