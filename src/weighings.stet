// The storekeeper confirms weights. A weighing is the only thing that moves gold in an issue's
// balance, and once it's on record it never changes. A correction is another weighing, which counts
// in its place.
import error
import json { Json }
import sql { Row }
import server/db { Page, Tx }
import server/http { Created }
import server/row
import server/row_ids { Id }
import server/verbs { Verbs }
import ./access { Bearer, Staff, Storekeeper, Weighings, Worker }
import ./alloys
import ./balance { Difference, Side }
import ./gold { FineWeight, Share, Weight }
import ./inputs { LotWeight, Paging, Reason }
import ./issues { Issue, IssueView }
import ./parts { AlloyTotals, Part }
import ./returns

pub fn add_routes(edit router: http.Router<Bearer>) {
  router.read("GET /weighings", list_weighings)
  router.change("POST /issues/:id/confirm", confirm_issue)
  router.change("POST /returns/:id/confirm", confirm_return)
  router.change("POST /weighings/:id/corrections", correct)
}

data Weighing is Json, Row {
  id: Id<Weighings>,
  issue_id: Int,
  return_id: Int?,  // With none, this is the weight of the metal issued.
  alloy_id: Int,
  share: Share,
  grams: Weight,
  fine_grams: FineWeight,
  weighed_by: Int,
  weighed_at: Moment,
  corrects_id: Int?,
  reason: Text?,  // Only a correction has one.
}

data Filter is http.Query { issue_id: Int? }

fn list_weighings(worker: Worker, filter: Filter, paging: Paging) -> Page<Weighing> {
  var rows = access.weighings_seen_by(worker)
  if filter.issue_id is some(id) { rows = rows.where("issue_id = {id}") }
  db.page<Weighing>(rows, "id desc", paging.page())
}

// The alloy has no default, because the fine weight depends on it as much as on the scale. So
// neither is ever taken on the goldsmith's word.
data Reading is Json { alloy_id: Int, grams: LotWeight }

// A new weighing, and its issue as that left it.
data Recorded is Json { weighing: Weighing, issue: IssueView }

// This is when the metal leaves the safe.
fn confirm_issue(keeper: Storekeeper, edit tx: Tx, id: Int, reading: Reading) -> Created<Recorded> {
  issue = issues.find(edit tx, keeper.staff.worker, id)
  issue.stage.must_be_pending()
  issues.must_be_clear(edit tx, keeper.staff.worker, issue.goldsmith_id)
  entry = Entry { alloy_id: reading.alloy_id, grams: reading.grams }
  Created(record(edit tx, keeper.staff, issue, entry))
}

fn confirm_return(
  keeper: Storekeeper,
  edit tx: Tx,
  id: Int,
  reading: Reading,
) -> Created<Recorded> {
  confirmed = returns.mark_confirmed(edit tx, keeper, id)
  issue = issues.find(edit tx, keeper.staff.worker, confirmed.issue_id)
  entry = Entry { return_id: id, alloy_id: reading.alloy_id, grams: reading.grams }
  Created(record(edit tx, keeper.staff, issue, entry))
}

// A weight of 0 voids a weighing that should never have been made.
data Correction is Json { alloy_id: Int, grams: Weight, reason: Reason }

// Only the latest weighing of some metal can be corrected, so two people who correct it at once
// can't overrule each other unseen.
fn correct(staff: Staff, edit tx: Tx, id: Int, new: Correction) -> Created<Recorded> {
  rows = access.weighings_seen_by(staff.worker)
  wrong = error.found(tx.find<Weighing>(rows, id))
  if tx.one<Int>("select id from {rows} where corrects_id = {id}") is some(later) {
    fail error.conflict("Weighing {later} has corrected it already.", code: "already_corrected")
  }

  issue = issues.find(edit tx, staff.worker, wrong.issue_id)
  Created(record(edit tx, staff, issue, Entry {
    return_id: wrong.return_id,
    alloy_id: new.alloy_id,
    grams: new.grams,
    replaces: Replaced { id, fine_grams: wrong.fine_grams, reason: new.reason },
  }))
}

data Entry { return_id: Int? = none, alloy_id: Int, grams: Weight, replaces: Replaced? = none }
data Replaced { id: Int, fine_grams: FineWeight, reason: Text }

// Adds a weighing, and counts it in its issue's balance.
fn record(edit tx: Tx, staff: Staff, issue: Issue, entry: Entry) -> Recorded {
  alloy = alloys.named_by(edit tx, entry.alloy_id)
  fine = gold.fine_weight(entry.grams, alloy.share)
  side: Side = if entry.return_id is none { :issued } else { :returned }
  balance = issue.balance.with_weighing(side, fine, entry.replaces?.fine_grams else 0)
    else fail error.conflict("An issue can't total over a tonne of fine gold.", code: "too_heavy")

  weighing = row.required(tx.execute_one<Weighing>("""
    insert into {access.weighings_to_add(staff)}
      (issue_id, goldsmith_id, return_id, alloy_id, share, grams, fine_grams, weighed_by,
       corrects_id, reason)
    values
      ({issue.id}, {issue.goldsmith_id}, {entry.return_id}, {alloy.id}, {alloy.share},
       {entry.grams}, {fine}, {staff.worker.id}, {entry.replaces?.id}, {entry.replaces?.reason})
    returning *
    """))

  save_parts(edit tx, staff, issue, balance.missing())
  Recorded { weighing, issue: issues.save_balance(edit tx, staff, issue.id, balance) }
}

data StoredPart is Row { issue_id: Int, goldsmith_id: Int, part: Part }

// Divides the issue's difference afresh, by the weighings that count now.
fn save_parts(edit tx: Tx, staff: Staff, issue: Issue, missing: Difference) {
  weighings = access.weighings_seen_by(staff.worker)
  totals = tx.all<AlloyTotals>("""
    select alloy_id,
      sum(case when return_id is null then fine_grams else 0 end) as issued_fine,
      sum(case when return_id is null then 0 else fine_grams end) as returned_fine
    from {weighings}
    where issue_id = {issue.id}
      and not exists (select 1 from {weighings} later where later.corrects_id = weighing.id)
    group by alloy_id having bool_or(return_id is null) order by alloy_id
    """)
  stored = parts.divide(missing, totals).map(part => {
    StoredPart { issue_id: issue.id, goldsmith_id: issue.goldsmith_id, part }
  })

  tx.execute("delete from {access.parts_to_replace(staff)} where issue_id = {issue.id}")
  _ = tx.insert_all(access.parts_to_replace(staff), stored)
}
