// A goldsmith signs metal out for a job. It stays in the safe until the storekeeper has weighed it.
import error
import json { Json }
import sql { Row }
import server/db { Page, Tx }
import server/http { Created }
import server/row
import server/verbs { Verbs }
import ./access { Goldsmith, Worker }
import ./alloys
import ./gold { AllowedLoss, Weight }
import ./inputs { Lot, Paging }
import ./jobs
import ./stage { Stage }

pub fn add_routes(edit router: http.Router<Text>) {
  router.read("GET /issues", list_issues)
  router.read("GET /issues/:id", show_issue)
  router.change("POST /issues", sign_out)
  router.change("POST /issues/:id/cancel", cancel)
}

pub data Issue is Json, Row {
  id: Int,
  goldsmith_id: Int,
  job_id: Int,
  signed_alloy_id: Int,
  signed_grams: Weight,
  signed_at: Moment,
  stage: Stage,
  canceled_by: Int?,
  allowed_loss_percent: AllowedLoss,
}

data Filter is http.Query { goldsmith_id: Int?, job_id: Int?, stage: Stage? }

fn list_issues(worker: Worker, filter: Filter, paging: Paging) -> Page<Issue> {
  var rows = access.issues_of(worker)
  if filter.goldsmith_id is some(id) { rows = rows.where("goldsmith_id = {id}") }
  if filter.job_id is some(id) { rows = rows.where("job_id = {id}") }
  if filter.stage is some(wanted) { rows = rows.where("stage = {wanted}") }
  db.page<Issue>(rows, "id desc", paging.page())
}

fn show_issue(worker: Worker, id: Int) -> Issue {
  error.found(db.find<Issue>(access.issues_of(worker), id))
}

data NewIssue is Json { job_id: Int, alloy_id: Int, grams: Lot }

// The issue keeps the job's allowance as it is now, which is what the goldsmith signs for.
fn sign_out(goldsmith: Goldsmith, edit tx: Tx, new: NewIssue) -> Created<Issue> {
  job = jobs.named_by(edit tx, new.job_id)
  alloy = alloys.named_by(edit tx, new.alloy_id)
  me = goldsmith.worker
  Created(
    tx.execute_one<Issue>("""
      insert into {access.issues_of(me)}
        (goldsmith_id, job_id, signed_alloy_id, signed_grams, allowed_loss_percent)
      values ({me.id}, {job.id}, {alloy.id}, {new.grams}, {job.allowed_loss_percent})
      on conflict (goldsmith_id) where stage = 'pending' do nothing returning *
      """)
      else fail error.conflict("An earlier issue is still pending.", code: "issue_pending")
  )
}

fn cancel(worker: Worker, edit tx: Tx, id: Int) -> Issue {
  rows = access.issues_of(worker)
  error.found(tx.find<Issue>(rows, id)).stage.must_be_pending()
  row.required(tx.execute_one<Issue>("""
    update {rows} set stage = 'canceled', canceled_by = {worker.id} where id = {id} returning *
    """))
}
