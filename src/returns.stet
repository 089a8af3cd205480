// A goldsmith hands metal back against an issue. It counts once the storekeeper has weighed it.
import error
import format { Flat }
import json { Json }
import sql { Row }
import server/db { Page, Tx }
import server/http { Created }
import server/row
import server/verbs { Verbs }
import ./access { Bearer, Storekeeper, Worker }
import ./gold { Weight }
import ./inputs { OnlyNamesOf, Paging }
import ./issues
import ./lots { Lot }
import ./stage { Stage }

pub fn add_routes(edit router: http.Router<Bearer>) {
  router.read("GET /returns", list_returns)
  router.change("POST /issues/:id/returns", add_return)
  router.change("POST /returns/:id/cancel", cancel)
}

pub type Kind = finished | filings | unused
pub Kind is Json
pub Kind is Row

pub data Return is Row {
  id: Int,
  issue_id: Int,
  goldsmith_id: Int,
  kind: Kind,
  declared_lots: json.AsText<List<Lot>>,
  declared_by: Int,
  declared_at: Moment,
  stage: Stage,
  canceled_by: Int?,
}

// The returns that this worker reaches, each with its lots.
fn in_full(worker: Worker) -> sql.Rows<Return> {
  """
    select metal_return.*,
      to_json(array(
        select shown from {lots.shown_to(worker)} lot
        where return_id = metal_return.id order by number)) as declared_lots
    from {access.returns_of(worker)}
    """
}

data ReturnView is Json {
  id: Int,
  issue_id: Int,
  goldsmith_id: Int,
  kind: Kind,
  declared_lots: List<Lot>,
  declared_alloy_id: Int?,  // These two are left out if there are several lots.
  declared_grams: Weight?,
  declared_by: Int,
  declared_at: Moment,
  stage: Stage,
  canceled_by: Int?,
}

fn Return.view(self) -> ReturnView {
  only_lot = lots.only(@declared_lots.value)
  ReturnView {
    id: @id,
    issue_id: @issue_id,
    goldsmith_id: @goldsmith_id,
    kind: @kind,
    declared_lots: @declared_lots.value,
    declared_alloy_id: only_lot?.alloy_id,
    declared_grams: only_lot?.grams,
    declared_by: @declared_by,
    declared_at: @declared_at,
    stage: @stage,
    canceled_by: @canceled_by,
  }
}

pub fn find(edit tx: Tx, worker: Worker, id: Int) -> Return {
  error.found(tx.find<Return>(in_full(worker), id))
}

// Fails with 409 if it's no longer pending.
fn find_pending(edit tx: Tx, worker: Worker, id: Int) -> Return {
  found = find(edit tx, worker, id)
  found.stage.must_be_pending()
  found
}

// The database refuses the commit unless it also has a weighing of each of the return's lots.
pub fn mark_confirmed(edit tx: Tx, keeper: Storekeeper, id: Int) -> Return {
  worker = keeper.staff.worker
  pending = find_pending(edit tx, worker, id)
  tx.must_change("update {access.returns_of(worker)} set stage = 'confirmed' where id = {id}")
  Return { ..pending, stage: :confirmed }
}

pub fn has_pending(edit tx: Tx, worker: Worker, issue_id: Int) -> Bool {
  tx.one<Int>("""
    select id from {access.returns_of(worker)}
    where issue_id = {issue_id} and stage = 'pending' limit 1
    """)
    is not none
}

data Filter is http.Query { issue_id: Int?, stage: Stage? }

fn list_returns(
  worker: Worker,
  _: OnlyNamesOf<Filter, Paging>,
  filter: Filter,
  paging: Paging,
) -> Page<ReturnView> {
  var rows = in_full(worker)
  if filter.issue_id is some(id) { rows = rows.where("issue_id = {id}") }
  if filter.stage is some(wanted) { rows = rows.where("stage = {wanted}") }
  page = db.page<Return>(rows, "id desc", paging.page())
  Page { items: page.items.map(each => each.view()), next: page.next }
}

data NewReturn is Json { kind: Kind, metal: Flat<lots.Given> }

// Staff may declare one too, as when they clear the bench of someone who has left. An issue that's
// already accounted for still takes returns, since filings can turn up late.
fn add_return(worker: Worker, edit tx: Tx, id: Int, new: NewReturn) -> Created<ReturnView> {
  given = new.metal.value.check_form()
  issue = issues.find_confirmed(edit tx, worker, id)
  declared = given.find_alloys(edit tx)
  return_id = row.required(tx.execute_one<Int>("""
    insert into {access.returns_of(worker)} (issue_id, goldsmith_id, kind, lot_count, declared_by)
    values ({issue.id}, {issue.goldsmith_id}, {new.kind}, {declared.size}, {worker.id})
    returning id
    """))
  owner = lots.Owner { issue_id: issue.id, goldsmith_id: issue.goldsmith_id, return_id }
  lots.save(edit tx, worker, owner, declared)
  Created(find_pending(edit tx, worker, return_id).view())
}

fn cancel(worker: Worker, edit tx: Tx, id: Int) -> ReturnView {
  pending = find_pending(edit tx, worker, id)
  tx.must_change("""
    update {access.returns_of(worker)} set stage = 'canceled', canceled_by = {worker.id}
    where id = {id}
    """)
  Return { ..pending, stage: :canceled, canceled_by: worker.id }.view()
}
