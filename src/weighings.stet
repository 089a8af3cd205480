// The storekeeper confirms weights. A weighing is the only thing that moves gold in an issue's
// balance, and once it's on record it never changes. A correction is another weighing, which counts
// in its place.
import error
import json { Json }
import sql { Row }
import server/db { Page, Tx }
import server/http { Created }
import server/row
import server/row_ids { Id }
import server/verbs { Verbs }
import ./access { Bearer, Staff, Storekeeper, Weighings, Worker }
import ./alloys { Alloy }
import ./balance { Difference, Side }
import ./gold { FineWeight, Share, Weight }
import ./inputs { OnlyNamesOf, Paging, Reason }
import ./issue_views { IssueView }
import ./issues { Issue }
import ./lots { Given, KnownLot, Lot }
import ./parts { AlloyTotals, Part }
import ./returns { Return }
import ./withholding

pub fn add_routes(edit router: http.Router<Bearer>) {
  router.read("GET /weighings", list_weighings)
  router.change("POST /issues/:id/confirm", confirm_issue)
  router.change("POST /returns/:id/confirm", confirm_return)
  router.change("POST /weighings/:id/corrections", correct)
}

data Weighing is Json, Row {
  id: Id<Weighings>,
  issue_id: Int,
  return_id: Int?,  // With none, this is the weight of the metal issued.
  lot: Int,         // Numbered from 1, within that return or the issue.
  alloy_id: Int,
  share: Share,
  grams: Weight,
  fine_grams: FineWeight,
  weighed_by: Int,
  weighed_at: Moment,
  corrects_id: Int?,
  reason: Text?,  // Only a correction has one.
}

data Filter is http.Query { issue_id: Int? }

fn list_weighings(
  worker: Worker,
  _: OnlyNamesOf<Filter, Paging>,
  filter: Filter,
  paging: Paging,
) -> Page<Weighing> {
  var rows = access.weighings_seen_by(worker)
  if filter.issue_id is some(id) { rows = rows.where("issue_id = {id}") }
  db.page<Weighing>(rows, "id desc", paging.page())
}

// The new weighings, and their issue as they left it.
data Recorded is Json { weighings: List<Weighing>, weighing: Weighing?, issue: IssueView }

// This is when the metal leaves the safe.
fn confirm_issue(keeper: Storekeeper, edit tx: Tx, id: Int, given: Given) -> Created<Recorded> {
  readings = given.check_form()
  issue = issues.find(edit tx, keeper.staff.worker, id)
  issue.stage.must_be_pending()
  must_weigh_each(issue.signed_lots.value, readings)
  withholding.must_be_clear(edit tx, keeper.staff.worker, issue.goldsmith_id)
  entries = entries_for(readings.find_alloys(edit tx))
  confirmed = Issue { ..issue, stage: :confirmed }
  Created(record(edit tx, keeper.staff, confirmed, none, entries))
}

fn confirm_return(keeper: Storekeeper, edit tx: Tx, id: Int, given: Given) -> Created<Recorded> {
  readings = given.check_form()
  confirmed = returns.mark_confirmed(edit tx, keeper, id)
  must_weigh_each(confirmed.declared_lots.value, readings)
  issue = issues.find(edit tx, keeper.staff.worker, confirmed.issue_id)
  entries = entries_for(readings.find_alloys(edit tx))
  Created(record(edit tx, keeper.staff, issue, confirmed, entries))
}

fn must_weigh_each(waiting: [Lot], readings: lots.WellFormed) {
  if readings.count() != waiting.size {
    fail error.conflict("Give one reading for each lot, in order.", code: "lots_differ")
  }
}

// A reading's alloy has no default, because the fine weight depends on it as much as on the scale.
// So neither is ever taken on the goldsmith's word.
fn entries_for(readings: [KnownLot]) -> List<Entry> {
  readings.map(reading => Entry { lot: reading.number, alloy: reading.alloy, grams: reading.grams })
}

// A weight of 0 voids a weighing that should never have been made.
data Correction is Json { alloy_id: Int, grams: Weight, reason: Reason }

// Only the latest weighing of some metal can be corrected, so two people who correct it at once
// can't overrule each other unseen.
fn correct(staff: Staff, edit tx: Tx, id: Int, new: Correction) -> Created<Recorded> {
  rows = access.weighings_seen_by(staff.worker)
  wrong = error.found(tx.find<Weighing>(rows, id))
  if tx.one<Int>("select id from {rows} where corrects_id = {id}") is some(later) {
    fail error.conflict("Weighing {later} has corrected it already.", code: "already_corrected")
  }

  issue = issues.find(edit tx, staff.worker, wrong.issue_id)
  entry = Entry {
    lot: wrong.lot,
    alloy: alloys.named_by(edit tx, new.alloy_id),
    grams: new.grams,
    replaces: Replaced { id, fine_grams: wrong.fine_grams, reason: new.reason },
  }

  back = wrong.return_id.map(return_id => returns.find(edit tx, staff.worker, return_id))
  Created(record(edit tx, staff, issue, back, [entry]))
}

data Entry { lot: Int, alloy: Alloy, grams: Weight, replaces: Replaced? = none }
data Replaced { id: Int, fine_grams: FineWeight, reason: Text }

// Adds a weighing for each entry, and saves `issue` with them counted in its balance. With no
// return, they're of the metal issued.
fn record(edit tx: Tx, staff: Staff, issue: Issue, back: Return?, entries: [Entry]) -> Recorded {
  side: Side = match back?.kind {
    none => :issued
    some(:finished | :filings) => :returned
    some(:unused) => :unused
  }

  var balance = issue.balance, weighings = List<Weighing>()
  for entry in entries {
    fine = gold.fine_weight(entry.grams, entry.alloy.share)
    balance = balance.with_weighing(side, fine, entry.replaces?.fine_grams else 0)
      else fail error.conflict("An issue can't total over a tonne of fine gold.", code: "too_heavy")

    weighings.push(row.required(tx.execute_one<Weighing>("""
      insert into {access.weighings_to_add(staff)}
        (issue_id, goldsmith_id, return_id, lot, alloy_id, share, grams, fine_grams, weighed_by,
         corrects_id, reason)
      values
        ({issue.id}, {issue.goldsmith_id}, {back?.id}, {entry.lot}, {entry.alloy.id},
         {entry.alloy.share}, {entry.grams}, {fine}, {staff.worker.id}, {entry.replaces?.id},
         {entry.replaces?.reason})
      returning *
      """)))
  }

  save_parts(edit tx, staff, issue, balance.missing())
  issues.save_stage_and_balance(edit tx, staff, issue.id, issue.stage, balance)
  saved = issue_views.find(edit tx, staff.worker, issue.id)
  Recorded { weighings, weighing: lots.only(weighings), issue: saved }
}

data StoredPart is Row { issue_id: Int, goldsmith_id: Int, part: Part }

// Divides the issue's difference afresh, by the weighings that count now.
fn save_parts(edit tx: Tx, staff: Staff, issue: Issue, missing: Difference) {
  weighings = access.weighings_seen_by(staff.worker)
  totals = tx.all<AlloyTotals>("""
    select alloy_id,
      sum(case when return_id is null then fine_grams else 0 end) as issued_fine,
      sum(case when return_id is null then 0 else fine_grams end) as returned_fine
    from {weighings}
    where issue_id = {issue.id}
      and not exists (select 1 from {weighings} later where later.corrects_id = weighing.id)
    group by alloy_id having bool_or(return_id is null) order by alloy_id
    """)
  stored = parts.divide(missing, totals).map(part => {
    StoredPart { issue_id: issue.id, goldsmith_id: issue.goldsmith_id, part }
  })

  tx.execute("delete from {access.parts_to_replace(staff)} where issue_id = {issue.id}")
  _ = tx.insert_all(access.parts_to_replace(staff), stored)
}
