// The manager settles a difference that no return or correction will close. That releases new
// metal, but moves no gold: the issue's totals stay as they were weighed.
import error
import json { Json }
import sql { Row }
import server/db { Page, Tx }
import server/http { Created }
import server/row
import server/row_ids { Id }
import server/verbs { Verbs }
import ./access { Bearer, Manager, Settlements, Worker }
import ./balance { Difference }
import ./inputs { OnlyNamesOf, Paging, Reason }
import ./issue_views { IssueView }
import ./issues
import ./returns

pub fn add_routes(edit router: http.Router<Bearer>) {
  router.read("GET /settlements", list_settlements)
  router.change("POST /issues/:id/settlements", add_settlement)
}

data Settlement is Json, Row {
  id: Id<Settlements>,
  issue_id: Int,
  missing_fine: Difference,
  reason: Text,
  settled_by: Int,
  settled_at: Moment,
}

data Filter is http.Query { issue_id: Int? }

fn list_settlements(
  worker: Worker,
  _: OnlyNamesOf<Filter, Paging>,
  filter: Filter,
  paging: Paging,
) -> Page<Settlement> {
  var rows = access.settlements_seen_by(worker)
  if filter.issue_id is some(id) { rows = rows.where("issue_id = {id}") }
  db.page<Settlement>(rows, "id desc", paging.page())
}

// The manager names the amount, so that they never settle one that changed after they looked.
data NewSettlement is Json { missing_fine: Difference, reason: Reason }

data Settled is Json { settlement: Settlement, issue: IssueView }

fn add_settlement(manager: Manager, edit tx: Tx, id: Int, new: NewSettlement) -> Created<Settled> {
  worker = manager.staff.worker
  issue = issues.find_confirmed(edit tx, worker, id)
  if returns.has_pending(edit tx, worker, id) {
    fail error.conflict("A return has yet to be confirmed or canceled.", code: "return_pending")
  }

  balance = issue.balance.with_settlement(new.missing_fine) catch refusal {
    fail match refusal {
      :nothing_to_settle => error.conflict("It's accounted for already.", code: "nothing_to_settle")
      :wrong_amount => error.conflict("That isn't the issue's missing_fine.", code: "wrong_amount")
    }
  }

  settlement = row.required(tx.execute_one<Settlement>("""
    insert into {access.settlements_to_add(manager)}
      (issue_id, goldsmith_id, missing_fine, reason, settled_by)
    values ({id}, {issue.goldsmith_id}, {new.missing_fine}, {new.reason}, {worker.id})
    returning *
    """))

  issues.save_stage_and_balance(edit tx, manager.staff, id, issue.stage, balance)
  Created(Settled { settlement, issue: issue_views.find(edit tx, worker, id) })
}
