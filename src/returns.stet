// A goldsmith hands metal back against an issue. It counts once the storekeeper has weighed it.
import error
import json { Json }
import sql { Row }
import server/db { Page, Tx }
import server/http { Created }
import server/row
import server/verbs { Verbs }
import ./access { Bearer, Storekeeper, Worker }
import ./alloys
import ./gold { Weight }
import ./inputs { Lot, Paging }
import ./issues
import ./stage { Stage }

pub fn add_routes(edit router: http.Router<Bearer>) {
  router.read("GET /returns", list_returns)
  router.change("POST /issues/:id/returns", add_return)
  router.change("POST /returns/:id/cancel", cancel)
}

pub type Kind = finished | filings | unused
pub Kind is Json
pub Kind is Row

pub data Return is Json, Row {
  id: Int,
  issue_id: Int,
  goldsmith_id: Int,
  kind: Kind,
  declared_alloy_id: Int,
  declared_grams: Weight,
  declared_by: Int,
  declared_at: Moment,
  stage: Stage,
  canceled_by: Int?,
}

// Fails with 409 if it's no longer pending.
fn find_pending(edit tx: Tx, worker: Worker, id: Int) -> Return {
  found = error.found(tx.find<Return>(access.returns_of(worker), id))
  found.stage.must_be_pending()
  found
}

// The database refuses the commit unless it also has the return's weighing.
pub fn mark_confirmed(edit tx: Tx, keeper: Storekeeper, id: Int) -> Return {
  pending = find_pending(edit tx, keeper.staff.worker, id)
  confirmed = Return { ..pending, stage: :confirmed }
  tx.save(access.returns_of(keeper.staff.worker), pending, confirmed)
  confirmed
}

pub fn has_pending(edit tx: Tx, worker: Worker, issue_id: Int) -> Bool {
  tx.one<Int>("""
    select id from {access.returns_of(worker)}
    where issue_id = {issue_id} and stage = 'pending' limit 1
    """)
    is not none
}

data Filter is http.Query { issue_id: Int?, stage: Stage? }

fn list_returns(worker: Worker, filter: Filter, paging: Paging) -> Page<Return> {
  var rows = access.returns_of(worker)
  if filter.issue_id is some(id) { rows = rows.where("issue_id = {id}") }
  if filter.stage is some(wanted) { rows = rows.where("stage = {wanted}") }
  db.page<Return>(rows, "id desc", paging.page())
}

data NewReturn is Json { kind: Kind, alloy_id: Int, grams: Lot }

// Staff may declare one too, as when they clear the bench of someone who has left. An issue that's
// already accounted for still takes returns, since filings can turn up late.
fn add_return(worker: Worker, edit tx: Tx, id: Int, new: NewReturn) -> Created<Return> {
  issue = issues.find_confirmed(edit tx, worker, id)
  alloy = alloys.named_by(edit tx, new.alloy_id)
  Created(row.required(tx.execute_one<Return>("""
    insert into {access.returns_of(worker)}
      (issue_id, goldsmith_id, kind, declared_alloy_id, declared_grams, declared_by)
    values ({issue.id}, {issue.goldsmith_id}, {new.kind}, {alloy.id}, {new.grams}, {worker.id})
    returning *
    """)))
}

fn cancel(worker: Worker, edit tx: Tx, id: Int) -> Return {
  pending = find_pending(edit tx, worker, id)
  canceled = Return { ..pending, stage: :canceled, canceled_by: worker.id }
  tx.save(access.returns_of(worker), pending, canceled)
  canceled
}
