// How a reply shows an issue, and the two routes that only read issues.
import error
import json { Json }
import server/db { Page, Tx }
import server/http
import server/verbs { Verbs }
import ./access { Bearer, Worker }
import ./balance { Balance, Difference, Standing }
import ./gold { AllowedLoss, FineWeight, Weight }
import ./inputs { OnlyNamesOf, Paging }
import ./issues { Issue }
import ./lots { Lot }
import ./moves { Move }
import ./parts { Part }
import ./stage { Stage }

pub fn add_routes(edit router: http.Router<Bearer>) {
  router.read("GET /issues", list_issues)
  router.read("GET /issues/:id", show_issue)
}

pub data IssueView is Json {
  id: Int,
  goldsmith_id: Int,
  job_id: Int,
  signed_lots: List<Lot>,
  signed_alloy_id: Int?,  // These two are left out if there are several lots.
  signed_grams: Weight?,
  signed_at: Moment,
  stage: Stage,
  canceled_by: Int?,
  allowed_loss_percent: AllowedLoss,
  balance: BalanceView?,  // Only a confirmed issue has one.
  moves: List<Move>,      // Oldest first.
}

pub data BalanceView is Json {
  issued_fine: FineWeight,
  returned_fine: FineWeight,
  missing_fine: Difference,
  allowance_fine: FineWeight,
  standing: Standing,
  by_alloy: List<Part>,
}

pub fn IssueView.new(issue: Issue) -> IssueView {
  only_lot = lots.only(issue.signed_lots.value)
  IssueView {
    id: issue.id,
    goldsmith_id: issue.goldsmith_id,
    job_id: issue.job_id,
    signed_lots: issue.signed_lots.value,
    signed_alloy_id: only_lot?.alloy_id,
    signed_grams: only_lot?.grams,
    signed_at: issue.signed_at,
    stage: issue.stage,
    canceled_by: issue.canceled_by,
    allowed_loss_percent: issue.balance.allowed_loss_percent,
    balance: if issue.stage is :confirmed {
      BalanceView(issue.balance, issue.by_alloy.value)
    } else {
      none
    },
    moves: issue.moves.value,
  }
}

fn BalanceView.new(balance: Balance, by_alloy: List<Part>) -> BalanceView {
  BalanceView {
    issued_fine: balance.issued_fine,
    returned_fine: balance.returned_fine,
    missing_fine: balance.missing(),
    allowance_fine: balance.allowance(),
    standing: balance.standing(),
    by_alloy,
  }
}

// The issue as this transaction has left it, for the reply to a change.
pub fn find(edit tx: Tx, worker: Worker, id: Int) -> IssueView {
  IssueView(issues.find(edit tx, worker, id))
}

data Filter is http.Query { goldsmith_id: Int?, job_id: Int?, stage: Stage?, standing: Standing? }

fn list_issues(
  worker: Worker,
  _: OnlyNamesOf<Filter, Paging>,
  filter: Filter,
  paging: Paging,
) -> Page<IssueView> {
  var rows = access.issues_of(worker)
  if filter.goldsmith_id is some(id) { rows = rows.where("goldsmith_id = {id}") }
  if filter.job_id is some(id) { rows = rows.where("job_id = {id}") }
  if filter.stage is some(wanted) { rows = rows.where("stage = {wanted}") }
  if filter.standing is some(wanted) { rows = rows.where("standing = {wanted}") }
  page = db.page<Issue>(issues.in_full(worker, rows), "id desc", paging.page())
  Page { items: page.items.map(issue => IssueView(issue)), next: page.next }
}

fn show_issue(worker: Worker, id: Int) -> IssueView {
  rows = issues.in_full(worker, access.issues_of(worker))
  IssueView(error.found(db.find<Issue>(rows, id)))
}
