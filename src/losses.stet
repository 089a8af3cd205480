// The manager's report of who lost the most fine gold over a period, by job and alloy.
import error
import json { Json }
import sql { Row }
import time { Date }
import server/db
import server/http
import server/verbs { Verbs }
import ./access { Bearer, Manager }
import ./gold { FineGrams }
import ./inputs { OnlyNamesOf }

pub fn add_routes(edit router: http.Router<Bearer>) {
  // 100,000 issues can make a million lines, which the usual limits would stop. README.md says how
  // much time and memory they take.
  limits = http.Options { time_limit: 2m, cpu: 20s, memory: 2560 << 20 }
  router.with(limits, group => group.read("GET /reports/losses", report))
}

// A surplus is kept apart, so that one on one issue can't hide a loss on another.
type Totals is Json, Row {
  issues: Int,
  issued_fine: FineGrams,
  returned_fine: FineGrams,
  lost_fine: FineGrams,         // Missing from issues that are matched or settled.
  outstanding_fine: FineGrams,  // Still at the bench, or short and not yet settled.
  surplus_fine: FineGrams,
}
  // Every gram issued shows. A line's totals are tested for this as they're read from the database.
  claim @issued_fine - @returned_fine == @lost_fine + @outstanding_fine - @surplus_fine
  claim @lost_fine >= 0 and @outstanding_fine >= 0 and @surplus_fine >= 0

// One alloy's part of one goldsmith's issues for one job.
data Line is Json, Row { job_id: Int, job: Text, alloy_id: Int, alloy: Text, totals: Totals }

// An issue can be in several of a goldsmith's lines, and goldsmith_issues counts each of them once.
data GoldsmithLine is Row { goldsmith_id: Int, goldsmith: Text, goldsmith_issues: Int, line: Line }

data Goldsmith is Json { id: Int, name: Text, totals: Totals, by_job_and_alloy: List<Line> }
data Report is Json { from: Date, to: Date, goldsmiths: List<Goldsmith> }

// What's missing is what's lost and what's outstanding, so it includes work in progress.
type Ranking = lost | missing

// Both days are included.
data Question is http.Query {
  from: Date,
  to: Date,
  job_id: Int?,
  alloy_id: Int?,
  rank: Ranking = :lost,
}

fn report(manager: Manager, _: OnlyNamesOf<Question>, question: Question) -> Report {
  // The reply is made from all the lines that were found for this question.
  claim if succeeds {
    any find_lines(_, asked) returned lines {
      asked == question and result.goldsmiths == rank(lines, question.rank)
    }
  }

  if question.to < question.from { fail error.bad_request("The period ends before it begins.") }
  goldsmiths = rank(find_lines(manager, question), question.rank)
  Report { from: question.from, to: question.to, goldsmiths }
}

// `stet test` tries a statement with every fragment of the type that it takes. So those that order
// the lines have a type of their own, which only serves to tell them from any others.
type LineOrder {}

// An issue belongs to the day of its first weighing, and has a part in one line for each alloy.
fn find_lines(manager: Manager, question: Question) -> List<GoldsmithLine> {
  worker = manager.staff.worker
  var issues = access.issues_of(worker)
  if question.job_id is some(id) { issues = issues.where("job_id = {id}") }
  var parts = access.parts_seen_by(worker)
  if question.alloy_id is some(id) {
    parts = parts.where("alloy_id = {id}")
    issues = issues.where("exists (select 1 from {parts} part where part.issue_id = issue.id)")
  }

  ranked_by: sql.Fragment<LineOrder> = match question.rank {
    :lost => "lost_fine"
    :missing => "sum(greatest(missing_fine, 0))"  // lost_fine + outstanding_fine
  }

  db.all<GoldsmithLine>("""
    with chosen as (
      select issue.id, issue.goldsmith_id, job_id, standing,
        count(*) over (partition by issue.goldsmith_id) as goldsmith_issues
      from {issues}
        join {access.weighings_seen_by(worker)} earliest on earliest.issue_id = issue.id
          and earliest.return_id is null and earliest.corrects_id is null and earliest.lot = 1
      where earliest.weighed_at >= {question.from}::date::timestamp at time zone 'UTC'
        and earliest.weighed_at < ({question.to}::date + 1)::timestamp at time zone 'UTC')
    select person.id as goldsmith_id, person.name as goldsmith, goldsmith_issues,
      job.id as job_id, job.name as job, alloy.id as alloy_id, alloy.name as alloy,
      count(*) as issues,
      sum(issued_fine) as issued_fine,
      sum(issued_fine - missing_fine) as returned_fine,
      sum(case when standing in ('matched', 'settled')
        then greatest(missing_fine, 0) else 0 end) as lost_fine,
      sum(case when standing = 'outstanding' then missing_fine else 0 end) as outstanding_fine,
      sum(greatest(-missing_fine, 0)) as surplus_fine
    from chosen
      join {parts} on issue_part.issue_id = chosen.id
      join {access.people_seen_by(worker)} on person.id = chosen.goldsmith_id
      join {access.jobs()} on job.id = chosen.job_id
      join {access.alloys()} on alloy.id = issue_part.alloy_id
    group by person.id, person.name, goldsmith_issues, job.id, job.name, alloy.id, alloy.name
    order by {ranked_by} desc, lost_fine desc, outstanding_fine desc, job.id, alloy.id
    """)
}

spec fn has_weights_of(totals: Totals, lines: [Line]) -> Bool {
  totals.issued_fine == lines.sum(line => line.totals.issued_fine)
    and totals.returned_fine == lines.sum(line => line.totals.returned_fine)
    and totals.lost_fine == lines.sum(line => line.totals.lost_fine)
    and totals.outstanding_fine == lines.sum(line => line.totals.outstanding_fine)
    and totals.surplus_fine == lines.sum(line => line.totals.surplus_fine)
}

// They have their own name and count of issues, exactly their own lines in the same order, and the
// sums of those lines' weights.
spec fn is_entry_for(listed: Goldsmith, lines: [GoldsmithLine]) -> Bool {
  own = lines.filter(each => each.goldsmith_id == listed.id)
  own.size > 0
    and listed.name == own[0].goldsmith
    and listed.totals.issues == own[0].goldsmith_issues
    and listed.by_job_and_alloy == own.map(each => each.line)
    and has_weights_of(listed.totals, listed.by_job_and_alloy)
}

spec fn missing_units(totals: Totals) -> Int {
  totals.lost_fine.units + totals.outstanding_fine.units
}

spec fn ranks_before(first: Goldsmith, second: Goldsmith, ranking: Ranking) -> Bool {
  (a, b) = (first.totals, second.totals)
  if ranking is :missing and missing_units(a) != missing_units(b) {
    return missing_units(a) > missing_units(b)
  }

  if a.lost_fine != b.lost_fine { return a.lost_fine > b.lost_fine }
  if a.outstanding_fine != b.outstanding_fine { return a.outstanding_fine > b.outstanding_fine }
  first.id < second.id
}

fn rank(lines: [GoldsmithLine], ranking: Ranking) -> List<Goldsmith> {
  // Everyone who has a line is listed, and only once.
  claim every each in lines {
    any listed in result { listed.id == each.goldsmith_id }
  }

  claim every i in 0..result.size {
    every j in 0..i { result[i].id != result[j].id }
  }

  claim every listed in result { is_entry_for(listed, lines) }

  // They go by the measure that the manager chose, worst first.
  claim every i in 1..result.size { ranks_before(result[i - 1], result[i], ranking) }

  // No loss drops out of the report, or is counted twice.
  claim result.sum(listed => listed.totals.lost_fine.units)
    == lines.sum(each => each.line.totals.lost_fine.units)

  by_goldsmith = lines.group_by(each => each.goldsmith_id)
  spec groups = by_goldsmith.entry_list()
  var goldsmiths = List<Goldsmith>()
  for id, own in by_goldsmith {
    invariant goldsmiths.size + _rest.size() == groups.size
    invariant every i, listed in goldsmiths {
      listed.id == groups[i].key and is_entry_for(listed, lines)
    }

    invariant goldsmiths.sum(listed => listed.totals.lost_fine.units)
      == groups[..goldsmiths.size].sum(
        done => done.value.sum(each => each.line.totals.lost_fine.units)
      )

    by_job_and_alloy = own.map(each => each.line)
    totals = add_up(by_job_and_alloy, own[0].goldsmith_issues)
    goldsmiths.push(Goldsmith { id, name: own[0].goldsmith, totals, by_job_and_alloy })
  }

  proof sum_by_groups(
    lines,
    each => each.goldsmith_id,
    by_goldsmith,
    each => each.line.totals.lost_fine.units,
  )
  goldsmiths.sort_by(each => {
    totals = each.totals
    (-totals.ranked_by(ranking), -totals.lost_fine, -totals.outstanding_fine, each.id)
  })

  goldsmiths
}

fn Totals.ranked_by(self, ranking: Ranking) -> FineGrams {
  match ranking {
    :lost => @lost_fine
    :missing => @lost_fine + @outstanding_fine
  }
}

// Only the weights are sums. An issue can be in several lines, so the count of issues is given.
fn add_up(lines: [Line], issues: Int) -> Totals {
  claim has_weights_of(result, lines) and result.issues == issues

  var sum = Totals {
    issues,
    issued_fine: 0,
    returned_fine: 0,
    lost_fine: 0,
    outstanding_fine: 0,
    surplus_fine: 0,
  }

  for line in lines { sum = sum.plus_weights(line.totals) }

  sum
}

fn Totals.plus_weights(self, other: Totals) -> Totals {
  Totals {
    issues: @issues,
    issued_fine: @issued_fine + other.issued_fine,
    returned_fine: @returned_fine + other.returned_fine,
    lost_fine: @lost_fine + other.lost_fine,
    outstanding_fine: @outstanding_fine + other.outstanding_fine,
    surplus_fine: @surplus_fine + other.surplus_fine,
  }
}
