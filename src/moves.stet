// The storekeeper or the manager moves an issue that was signed under the wrong job.
import error
import json { Json }
import server/db { Tx }
import server/http
import server/row_ids
import server/verbs { Verbs }
import ./access { Bearer, Staff }
import ./inputs { Reason }
import ./issue_views { IssueView }
import ./issues
import ./jobs

pub fn add_routes(edit router: http.Router<Bearer>) {
  router.change("POST /issues/:id/move", move_to_job)
}

pub data Move is Json {
  from_job_id: Int,
  to_job_id: Int,
  reason: Text,
  moved_by: Int,
  moved_at: Moment,
}

// A move is never deleted, so a retry may always be shown its reason.
pub Move is row_ids.Searchable { skip reason }

// The database's rule at_most_20_moves has the same limit, so a new one needs a migration too.
const max_moves = 20

data NewMove is Json { job_id: Int, reason: Reason }

// A pending issue takes the new job's percentage. A confirmed one keeps its own, or a move could
// clear a shortfall that only the manager may settle.
fn move_to_job(staff: Staff, edit tx: Tx, id: Int, new: NewMove) -> IssueView {
  worker = staff.worker
  issue = issues.find(edit tx, worker, id)
  issue.stage.must_not_be_canceled()
  job = jobs.named_by(edit tx, new.job_id)
  if job.id.value == issue.job_id {
    fail error.conflict("It's on that job already.", code: "same_job")
  }

  if issue.moves.value.size >= max_moves {
    fail error.conflict("It can't be moved any more times.", code: "too_many_moves")
  }

  percent = if issue.stage is :pending {
    job.allowed_loss_percent
  } else {
    issue.balance.allowed_loss_percent
  }

  // If two moves arrive together, the second waits at this update, and is then run again.
  number = issue.moves.value.size + 1
  tx.must_change("""
    update {access.issues_of(worker)}
    set job_id = {job.id}, move_count = {number}, allowed_loss_percent = {percent}
    where id = {id}
    """)
  tx.execute("""
    insert into {access.moves_to_add(staff)}
      (issue_id, goldsmith_id, number, from_job_id, to_job_id, reason, moved_by)
    values
      ({id}, {issue.goldsmith_id}, {number}, {issue.job_id}, {job.id}, {new.reason}, {worker.id})
    """)
  issue_views.find(edit tx, worker, id)
}
