// A goldsmith signs metal out for a job. It stays in the safe until the storekeeper has weighed it.
import error
import format { Flat }
import json { Json }
import sql { Row }
import server/db { Page, Tx }
import server/http { Created }
import server/verbs { Verbs }
import ./access { Bearer, Goldsmith, Issues, Staff, Worker }
import ./balance { Balance, Difference, Standing }
import ./gold { AllowedLoss, FineWeight, Weight }
import ./inputs { OnlyNamesOf, Paging }
import ./jobs
import ./lots { Lot }
import ./moves { Move }
import ./parts { Part }
import ./stage { Stage }

pub fn add_routes(edit router: http.Router<Bearer>) {
  router.read("GET /issues", list_issues)
  router.read("GET /issues/:id", show_issue)
  router.change("POST /issues", sign_out)
  router.change("POST /issues/:id/cancel", cancel)
}

pub data Issue is Row {
  id: Int,
  goldsmith_id: Int,
  job_id: Int,
  signed_lots: json.AsText<List<Lot>>,
  signed_at: Moment,
  stage: Stage,
  canceled_by: Int?,
  balance: Balance,
  by_alloy: json.AsText<List<Part>>,
  moves: json.AsText<List<Move>>,
}

// Each of these rows, with what other tables hold of it.
fn in_full(worker: Worker, rows: sql.Writable<Issues, sql.Everyone>) -> sql.Rows<Issue> {
  """
    select issue.*,
      to_json(array(
        select shown from {lots.shown_to(worker)} lot
        where issue_id = issue.id and return_id is null order by number)) as signed_lots,
      to_json(array(
        select json_build_object(
          'alloy_id', alloy_id, 'issued_fine', issued_fine, 'missing_fine', missing_fine)
        from {access.parts_seen_by(worker)} where issue_id = issue.id order by alloy_id)) as by_alloy,
      to_json(array(
        select json_build_object('from_job_id', from_job_id, 'to_job_id', to_job_id,
          'reason', reason, 'moved_by', moved_by, 'moved_at', moved_at)
        from {access.moves_seen_by(worker)} where issue_id = issue.id order by number)) as moves
    from {rows}
    """
}

fn issues_seen_by(worker: Worker) -> sql.Rows<Issue> { in_full(worker, access.issues_of(worker)) }

pub data IssueView is Json {
  id: Int,
  goldsmith_id: Int,
  job_id: Int,
  signed_lots: List<Lot>,
  signed_alloy_id: Int?,  // These two are left out if there are several lots.
  signed_grams: Weight?,
  signed_at: Moment,
  stage: Stage,
  canceled_by: Int?,
  allowed_loss_percent: AllowedLoss,
  balance: BalanceView?,  // Only a confirmed issue has one.
  moves: List<Move>,      // Oldest first.
}

pub data BalanceView is Json {
  issued_fine: FineWeight,
  returned_fine: FineWeight,
  missing_fine: Difference,
  allowance_fine: FineWeight,
  standing: Standing,
  by_alloy: List<Part>,
}

pub fn Issue.view(self) -> IssueView {
  only_lot = lots.only(@signed_lots.value)
  IssueView {
    id: @id,
    goldsmith_id: @goldsmith_id,
    job_id: @job_id,
    signed_lots: @signed_lots.value,
    signed_alloy_id: only_lot?.alloy_id,
    signed_grams: only_lot?.grams,
    signed_at: @signed_at,
    stage: @stage,
    canceled_by: @canceled_by,
    allowed_loss_percent: @balance.allowed_loss_percent,
    balance: if @stage is :confirmed { view_of(@balance, @by_alloy.value) } else { none },
    moves: @moves.value,
  }
}

fn view_of(balance: Balance, by_alloy: List<Part>) -> BalanceView {
  BalanceView {
    issued_fine: balance.issued_fine,
    returned_fine: balance.returned_fine,
    missing_fine: balance.missing(),
    allowance_fine: balance.allowance(),
    standing: balance.standing(),
    by_alloy,
  }
}

// Another goldsmith's issue gets 404, as if it didn't exist.
pub fn find(edit tx: Tx, worker: Worker, id: Int) -> Issue {
  error.found(tx.find<Issue>(issues_seen_by(worker), id))
}

pub fn find_confirmed(edit tx: Tx, worker: Worker, id: Int) -> Issue {
  issue = find(edit tx, worker, id)
  if issue.stage is not :confirmed {
    fail error.conflict("That metal hasn't left the safe.", code: "not_confirmed")
  }

  issue
}

// Fails unless all the metal that this goldsmith has had is accounted for. Transactions are
// serializable, so that's still true when the caller's commits.
pub fn must_be_clear(edit tx: Tx, worker: Worker, goldsmith_id: Int) {
  unaccounted = tx.one<Int>("""
    select id from {access.issues_of(worker)}
    where goldsmith_id = {goldsmith_id} and standing in ('outstanding', 'surplus') limit 1
    """)
  if unaccounted is some(id) {
    fail error.conflict("Issue {id} isn't accounted for yet.", code: "metal_withheld")
  }
}

// An issue's first balance confirms it.
pub fn save_balance(edit tx: Tx, staff: Staff, id: Int, balance: Balance) -> IssueView {
  tx.must_change("""
    update {access.issues_of(staff.worker)}
    set stage = 'confirmed', issued_fine = {balance.issued_fine},
      returned_fine = {balance.returned_fine}, settled_fine = {balance.settled_fine},
      unused_fine = {balance.unused_fine}, standing = {balance.standing()}
    where id = {id}
    """)
  find(edit tx, staff.worker, id).view()
}

data Filter is http.Query { goldsmith_id: Int?, job_id: Int?, stage: Stage?, standing: Standing? }

fn list_issues(
  worker: Worker,
  _: OnlyNamesOf<Filter, Paging>,
  filter: Filter,
  paging: Paging,
) -> Page<IssueView> {
  var rows = access.issues_of(worker)
  if filter.goldsmith_id is some(id) { rows = rows.where("goldsmith_id = {id}") }
  if filter.job_id is some(id) { rows = rows.where("job_id = {id}") }
  if filter.stage is some(wanted) { rows = rows.where("stage = {wanted}") }
  if filter.standing is some(wanted) { rows = rows.where("standing = {wanted}") }
  page = db.page<Issue>(in_full(worker, rows), "id desc", paging.page())
  Page { items: page.items.map(issue => issue.view()), next: page.next }
}

fn show_issue(worker: Worker, id: Int) -> IssueView {
  error.found(db.find<Issue>(issues_seen_by(worker), id)).view()
}

data NewIssue is Json { job_id: Int, metal: Flat<lots.Given> }

// The issue takes the job's percentage as it is now, which is what the goldsmith signs for.
fn sign_out(goldsmith: Goldsmith, edit tx: Tx, new: NewIssue) -> Created<IssueView> {
  asked = new.metal.value.check_form()
  job = jobs.named_by(edit tx, new.job_id)
  signed = asked.find_alloys(edit tx)
  me = goldsmith.worker
  must_be_clear(edit tx, me, me.id)
  id = tx.execute_one<Int>("""
    insert into {access.issues_of(me)} (goldsmith_id, job_id, lot_count, allowed_loss_percent)
    values ({me.id}, {job.id}, {signed.size}, {job.allowed_loss_percent})
    on conflict (goldsmith_id) where stage = 'pending' do nothing returning id
    """)
    else fail error.conflict("An earlier issue is still pending.", code: "issue_pending")
  lots.save(edit tx, me, lots.Owner { issue_id: id, goldsmith_id: me.id }, signed)
  Created(find(edit tx, me, id).view())
}

fn cancel(worker: Worker, edit tx: Tx, id: Int) -> IssueView {
  issue = find(edit tx, worker, id)
  issue.stage.must_be_pending()
  tx.must_change("""
    update {access.issues_of(worker)} set stage = 'canceled', canceled_by = {worker.id}
    where id = {id}
    """)
  Issue { ..issue, stage: :canceled, canceled_by: worker.id }.view()
}
