// The manager's report of who lost the most fine gold over a period, by job and alloy.
import error
import json { Json }
import sql { Row }
import time { Date }
import server/db
import server/http
import server/verbs { Verbs }
import ./access { Manager }
import ./gold { FineGrams }

pub fn add_routes(edit router: http.Router<Text>) {
  // A report on 100,000 jobs takes about a second, so the usual CPU limit could stop it.
  router.with(http.Options { cpu: 5s }, group => group.read("GET /reports/losses", report))
}

// What was issued, less what was returned, is what was lost or is outstanding, less any surplus.
// A surplus is kept apart, so that one on one issue can't hide a loss on another.
data Totals is Json, Row {
  issues: Int,
  issued_fine: FineGrams,
  returned_fine: FineGrams,
  lost_fine: FineGrams,         // Missing from issues that are matched or settled.
  outstanding_fine: FineGrams,  // Still at the bench, or short and not yet settled.
  surplus_fine: FineGrams,
}

// One goldsmith's issues of one alloy for one job.
data Line is Json, Row { job_id: Int, job: Text, alloy_id: Int, alloy: Text, totals: Totals }
data GoldsmithLine is Row { goldsmith_id: Int, goldsmith: Text, line: Line }

data Goldsmith is Json { id: Int, name: Text, totals: Totals, by_job_and_alloy: List<Line> }
data Report is Json { from: Date, to: Date, goldsmiths: List<Goldsmith> }

// Both days are included.
data Question is http.Query { from: Date, to: Date, job_id: Int?, alloy_id: Int? }

fn report(manager: Manager, question: Question) -> Report {
  if question.to < question.from { fail error.bad_request("The period ends before it begins.") }
  Report { from: question.from, to: question.to, goldsmiths: rank(find_lines(manager, question)) }
}

// An issue belongs to the day of its first weighing, and to the alloy of its latest, which differ
// if it has been corrected.
fn find_lines(manager: Manager, question: Question) -> List<GoldsmithLine> {
  worker = manager.staff.worker
  var issues = access.issues_of(worker)
  if question.job_id is some(id) { issues = issues.where("job_id = {id}") }
  var alloys = access.alloys()
  if question.alloy_id is some(id) { alloys = alloys.where("id = {id}") }
  weighings = access.weighings_seen_by(worker)

  db.all<GoldsmithLine>("""
    select person.id as goldsmith_id, person.name as goldsmith, job.id as job_id, job.name as job,
      alloy.id as alloy_id, alloy.name as alloy, count(*) as issues,
      sum(issued_fine) as issued_fine,
      sum(returned_fine) as returned_fine,
      sum(case when standing in ('matched', 'settled')
        then greatest(issued_fine - returned_fine, 0) else 0 end) as lost_fine,
      sum(case when standing = 'outstanding'
        then issued_fine - returned_fine else 0 end) as outstanding_fine,
      sum(greatest(returned_fine - issued_fine, 0)) as surplus_fine
    from {issues}
      join {weighings} earliest on earliest.issue_id = issue.id
        and earliest.return_id is null and earliest.corrects_id is null
      join {weighings} latest on latest.issue_id = issue.id and latest.return_id is null
        and not exists (select 1 from {weighings} later where later.corrects_id = latest.id)
      join {access.people_seen_by(worker)} on person.id = issue.goldsmith_id
      join {access.jobs()} on job.id = issue.job_id
      join {alloys} on alloy.id = latest.alloy_id
    where earliest.weighed_at >= {question.from}::date::timestamp at time zone 'UTC'
      and earliest.weighed_at < ({question.to}::date + 1)::timestamp at time zone 'UTC'
    group by person.id, person.name, job.id, job.name, alloy.id, alloy.name
    order by lost_fine desc, outstanding_fine desc, job.id, alloy.id
    """)
}

// Each goldsmith's lines keep their order.
fn rank(lines: [GoldsmithLine]) -> List<Goldsmith> {
  claim every i in 1..result.size { result[i - 1].totals.lost_fine >= result[i].totals.lost_fine }

  var goldsmiths = lines
    .group_by(each => (each.goldsmith_id, each.goldsmith))
    .map(((id, name), own) => {
      by_job_and_alloy = own.map(each => each.line)
      Goldsmith { id, name, totals: add_up(by_job_and_alloy), by_job_and_alloy }
    })

  goldsmiths.sort_by(each => (-each.totals.lost_fine, -each.totals.outstanding_fine, each.id))
  goldsmiths
}

fn add_up(lines: [Line]) -> Totals {
  Totals {
    issues: lines.sum(line => line.totals.issues),
    issued_fine: lines.sum(line => line.totals.issued_fine),
    returned_fine: lines.sum(line => line.totals.returned_fine),
    lost_fine: lines.sum(line => line.totals.lost_fine),
    outstanding_fine: lines.sum(line => line.totals.outstanding_fine),
    surplus_fine: lines.sum(line => line.totals.surplus_fine),
  }
}
