// A goldsmith signs metal out for a job. It stays in the safe until the storekeeper has weighed it,
// and until then the issue can be canceled.
import error
import format { Flat }
import json { Json }
import server/db { Tx }
import server/http { Created }
import server/verbs { Verbs }
import ./access { Bearer, Goldsmith, Worker }
import ./issue_views { IssueView }
import ./issues { Issue }
import ./jobs
import ./lots
import ./withholding

pub fn add_routes(edit router: http.Router<Bearer>) {
  router.change("POST /issues", sign_out)
  router.change("POST /issues/:id/cancel", cancel)
}

data NewIssue is Json { job_id: Int, metal: Flat<lots.Given> }

// The issue takes the job's percentage as it is now, which is what the goldsmith signs for.
fn sign_out(goldsmith: Goldsmith, edit tx: Tx, new: NewIssue) -> Created<IssueView> {
  asked = new.metal.value.check_form()
  job = jobs.named_by(edit tx, new.job_id)
  signed = asked.find_alloys(edit tx)
  me = goldsmith.worker
  withholding.must_be_clear(edit tx, me, me.id)
  id = tx.execute_one<Int>("""
    insert into {access.issues_of(me)} (goldsmith_id, job_id, lot_count, allowed_loss_percent)
    values ({me.id}, {job.id}, {signed.size}, {job.allowed_loss_percent})
    on conflict (goldsmith_id) where stage = 'pending' do nothing returning id
    """)
    else fail error.conflict("An earlier issue is still pending.", code: "issue_pending")
  lots.save(edit tx, me, lots.Owner { issue_id: id, goldsmith_id: me.id }, signed)
  Created(issue_views.find(edit tx, me, id))
}

fn cancel(worker: Worker, edit tx: Tx, id: Int) -> IssueView {
  issue = issues.find(edit tx, worker, id)
  issue.stage.must_be_pending()
  tx.must_change("""
    update {access.issues_of(worker)} set stage = 'canceled', canceled_by = {worker.id}
    where id = {id}
    """)
  IssueView(Issue { ..issue, stage: :canceled, canceled_by: worker.id })
}
