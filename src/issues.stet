// A goldsmith signs metal out for a job. It stays in the safe until the storekeeper has weighed it.
import error
import json { Json }
import sql { Row }
import server/db { Page, Tx }
import server/http { Created }
import server/row
import server/verbs { Verbs }
import ./access { Bearer, Goldsmith, Staff, Worker }
import ./alloys
import ./balance { Balance, Difference, Standing }
import ./gold { AllowedLoss, FineWeight, Weight }
import ./inputs { Lot, Paging }
import ./jobs
import ./stage { Stage }

pub fn add_routes(edit router: http.Router<Bearer>) {
  router.read("GET /issues", list_issues)
  router.read("GET /issues/:id", show_issue)
  router.change("POST /issues", sign_out)
  router.change("POST /issues/:id/cancel", cancel)
}

pub data Issue is Row {
  id: Int,
  goldsmith_id: Int,
  job_id: Int,
  signed_alloy_id: Int,
  signed_grams: Weight,
  signed_at: Moment,
  stage: Stage,
  canceled_by: Int?,
  balance: Balance,
}

pub data IssueView is Json {
  id: Int,
  goldsmith_id: Int,
  job_id: Int,
  signed_alloy_id: Int,
  signed_grams: Weight,
  signed_at: Moment,
  stage: Stage,
  canceled_by: Int?,
  allowed_loss_percent: AllowedLoss,
  balance: BalanceView?,  // Only a confirmed issue has one.
}

pub data BalanceView is Json {
  issued_fine: FineWeight,
  returned_fine: FineWeight,
  missing_fine: Difference,
  allowance_fine: FineWeight,
  standing: Standing,
}

fn Issue.view(self) -> IssueView {
  IssueView {
    id: @id,
    goldsmith_id: @goldsmith_id,
    job_id: @job_id,
    signed_alloy_id: @signed_alloy_id,
    signed_grams: @signed_grams,
    signed_at: @signed_at,
    stage: @stage,
    canceled_by: @canceled_by,
    allowed_loss_percent: @balance.allowed_loss_percent,
    balance: if @stage is :confirmed { view_of(@balance) } else { none },
  }
}

fn view_of(balance: Balance) -> BalanceView {
  BalanceView {
    issued_fine: balance.issued_fine,
    returned_fine: balance.returned_fine,
    missing_fine: balance.missing(),
    allowance_fine: balance.allowance(),
    standing: balance.standing(),
  }
}

// Another goldsmith's issue gets 404, as if it didn't exist.
pub fn find(edit tx: Tx, worker: Worker, id: Int) -> Issue {
  error.found(tx.find<Issue>(access.issues_of(worker), id))
}

pub fn find_confirmed(edit tx: Tx, worker: Worker, id: Int) -> Issue {
  issue = find(edit tx, worker, id)
  if issue.stage is not :confirmed {
    fail error.conflict("That metal hasn't left the safe.", code: "not_confirmed")
  }

  issue
}

// Fails unless all the metal that this goldsmith has had is accounted for. Transactions are
// serializable, so that's still true when the caller's commits.
pub fn must_be_clear(edit tx: Tx, worker: Worker, goldsmith_id: Int) {
  unaccounted = tx.one<Int>("""
    select id from {access.issues_of(worker)}
    where goldsmith_id = {goldsmith_id} and standing in ('outstanding', 'surplus') limit 1
    """)
  if unaccounted is some(id) {
    fail error.conflict("Issue {id} isn't accounted for yet.", code: "metal_withheld")
  }
}

// An issue's first balance confirms it.
pub fn save_balance(edit tx: Tx, staff: Staff, id: Int, balance: Balance) -> IssueView {
  row.required(tx.execute_one<Issue>("""
    update {access.issues_of(staff.worker)}
    set stage = 'confirmed', issued_fine = {balance.issued_fine},
      returned_fine = {balance.returned_fine}, settled_fine = {balance.settled_fine},
      standing = {balance.standing()}
    where id = {id} returning *
    """))
    .view()
}

data Filter is http.Query { goldsmith_id: Int?, job_id: Int?, stage: Stage?, standing: Standing? }

fn list_issues(worker: Worker, filter: Filter, paging: Paging) -> Page<IssueView> {
  var rows = access.issues_of(worker)
  if filter.goldsmith_id is some(id) { rows = rows.where("goldsmith_id = {id}") }
  if filter.job_id is some(id) { rows = rows.where("job_id = {id}") }
  if filter.stage is some(wanted) { rows = rows.where("stage = {wanted}") }
  if filter.standing is some(wanted) { rows = rows.where("standing = {wanted}") }
  page = db.page<Issue>(rows, "id desc", paging.page())
  Page { items: page.items.map(issue => issue.view()), next: page.next }
}

fn show_issue(worker: Worker, id: Int) -> IssueView {
  error.found(db.find<Issue>(access.issues_of(worker), id)).view()
}

data NewIssue is Json { job_id: Int, alloy_id: Int, grams: Lot }

// The issue keeps the job's allowance as it is now, which is what the goldsmith signs for.
fn sign_out(goldsmith: Goldsmith, edit tx: Tx, new: NewIssue) -> Created<IssueView> {
  job = jobs.named_by(edit tx, new.job_id)
  alloy = alloys.named_by(edit tx, new.alloy_id)
  me = goldsmith.worker
  must_be_clear(edit tx, me, me.id)
  issue = tx.execute_one<Issue>("""
    insert into {access.issues_of(me)}
      (goldsmith_id, job_id, signed_alloy_id, signed_grams, allowed_loss_percent)
    values ({me.id}, {job.id}, {alloy.id}, {new.grams}, {job.allowed_loss_percent})
    on conflict (goldsmith_id) where stage = 'pending' do nothing returning *
    """)
    else fail error.conflict("An earlier issue is still pending.", code: "issue_pending")
  Created(issue.view())
}

fn cancel(worker: Worker, edit tx: Tx, id: Int) -> IssueView {
  find(edit tx, worker, id).stage.must_be_pending()
  row.required(tx.execute_one<Issue>("""
    update {access.issues_of(worker)} set stage = 'canceled', canceled_by = {worker.id}
    where id = {id} returning *
    """))
    .view()
}
