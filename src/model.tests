// Runs generated days in the workshop on both the server and a plain model, which is written from
// the spec and NOTES.md, in whole numbers, and calls none of the server's code.
import json { Json }
import keys
import server/scenarios { TestClient, move_clock }
import ./workshop {
  Shop, ask_for, confirm, correct_to, declare, hand_back, manager, settle, with_workshop,
}

with scenarios, Keys, keys.KeyChecks = workshop.test_keys()

table Smith | id: Int {
  ann       | 2
  bo        | 3
}

table Alloy | id: Int | title: Str | ten_thousandths: Int {
  rich      | 1       | "18k"      | 7500
  poor      | 2       | "14k"      | 5850
}

table Job | id: Int | percent: Int {
  ring    | 1       | 2
  chain   | 2       | 0
}

// These lie on both sides of 2% of the first.
table Amount  | milligrams: Int {
  whole       | 100_000
  just_enough | 98_000
  just_short  | 97_999
  scraps      | 2_000
  speck       | 1
}

data Metal { alloy: Alloy, amount: Amount }

// Counts back from the latest issue or weighing, and wraps around.
type Back = Int where 0 <= it <= 2

type Action =
  | sign_out(Smith, Job)
  | confirm_issue(Smith, Metal)
  | give_back(Back, Metal)
  | declare_only(Back)
  | correct(Back, Metal)
  | settle(Back)
  | next_day

type Actions = List<Action> where it.size <= 24

// Fine weights are in ten-millionths of a gram.
fn Metal.fine(self) -> Int { @amount.milligrams * @alloy.ten_thousandths }
fn Metal.grams(self) -> Text { decimal(@amount.milligrams, 3) }

fn decimal(units: Int, places: Int) -> Text {
  (sign, one) = (if units < 0 { "-" } else { "" }, 10.pow(places))
  "{sign}{units.abs() / one}.{(units.abs() % one).zero_pad(places)}"
}

// Days are those of March 2027.
const last_day = 3

data Issue {
  id: Int,
  smith: Smith,
  job: Job,
  day_weighed: Int = 0,
  settled: Int = 0,
  has_unweighed_return: Bool = false,
}

// Only the latest weighing of each lot of metal.
data Weighing { id: Int, issue_id: Int, is_return: Bool, metal: Metal }

data Model {
  today: Int = 1,
  requests: List<Issue> = [],
  issues: List<Issue> = [],
  weighings: List<Weighing> = [],
}

fn Model.total(self, issue: Issue, is_return: Bool) -> Int {
  @weighings
    .filter(each => each.issue_id == issue.id and each.is_return == is_return)
    .sum(each => each.metal.fine())
}

fn Model.missing(self, issue: Issue) -> Int { @total(issue, false) - @total(issue, true) }

fn Model.is_accounted_for(self, issue: Issue) -> Bool {
  missing = @missing(issue)
  missing.abs() * 100 <= @total(issue, false) * issue.job.percent
    or (missing.sign() == issue.settled.sign() and missing.abs() <= issue.settled.abs())
}

fn Model.is_clear(self, smith: Smith) -> Bool {
  @issues.all(issue => issue.smith != smith or @is_accounted_for(issue))
}

fn client(shop: Shop, smith: Smith) -> TestClient {
  if smith is :ann { shop.ann } else { shop.bo }
}

fn position(size: Int, back: Back) -> Int? {
  if size == 0 { none } else { size - 1 - back % size }
}

fn Model.act(edit self, shop: Shop, action: Action) {
  match action {
    :sign_out(smith, job) => {
      is_allowed = @is_clear(smith) and not @requests.any(request => request.smith == smith)
      reply = ask_for(client(shop, smith), "1", job_id: job.id)
      expect reply.status() == if is_allowed { 201 } else { 409 }
      if is_allowed { @requests.push(Issue { id: reply.int_at("id"), smith, job }) }
    }
    :confirm_issue(smith, metal) => {
      at = @requests.find_where(request => request.smith == smith) else return
      issue_id = @requests[at].id
      reply = confirm(shop.sam, "/issues/{issue_id}", metal.grams(), metal.alloy.id)
      expect reply.status() == if @is_clear(smith) { 201 } else { 409 }
      if not @is_clear(smith) { return }
      @issues.push(Issue { ..@requests.remove(at), day_weighed: @today })
      @weighings.push(Weighing {
        id: reply.int_at("weighing.id"),
        issue_id,
        is_return: false,
        metal,
      })
    }
    :give_back(back, metal) => {
      issue = @issues[position(@issues.size, back) else return]
      reply = hand_back(shop, client(shop, issue.smith), issue.id, metal.grams(), metal.alloy.id)
      id = reply.int_at("weighing.id")
      @weighings.push(Weighing { id, issue_id: issue.id, is_return: true, metal })
    }
    :declare_only(back) => {
      edit issue = @issues[position(@issues.size, back) else return]
      expect declare(client(shop, issue.smith), issue.id, "100").status() == 201
      issue.has_unweighed_return = true
    }
    :correct(back, metal) => {
      edit weighing = @weighings[position(@weighings.size, back) else return]
      reply = correct_to(shop.sam, weighing.id, metal.grams(), metal.alloy.id)
      weighing.id = reply.int_at("weighing.id")
      weighing.metal = metal
    }
    :settle(back) => {
      at = position(@issues.size, back) else return
      missing = @missing(@issues[at])
      is_allowed = not @is_accounted_for(@issues[at]) and not @issues[at].has_unweighed_return
      reply = settle(manager(), @issues[at].id, decimal(missing, 7))
      expect reply.status() == if is_allowed { 201 } else { 409 }
      if is_allowed { @issues[at].settled = missing }
    }
    :next_day => if @today < last_day {
      move_clock(24h)
      @today += 1
    }
  }
}

// ## The report

type Fine = Decimal(7)

data Totals is Json {
  issues: Int,
  issued_fine: Fine,
  returned_fine: Fine,
  lost_fine: Fine,
  outstanding_fine: Fine,
  surplus_fine: Fine,
}

data Line is Json { job_id: Int, job: Text, alloy_id: Int, alloy: Text, totals: Totals }
data Entry is Json { id: Int, name: Text, totals: Totals, by_job_and_alloy: List<Line> }

data Question { from: Int = 1, to: Int = last_day, job: Job? = none, alloy: Alloy? = none }

fn Model.alloy_of(self, issue: Issue) -> Alloy {
  @weighings.first_where(each => each.issue_id == issue.id and not each.is_return)?.metal.alloy
    else panic("an issue is weighed as it's confirmed")
}

fn Model.totals(self, issues: [Issue]) -> Totals {
  short = issues.filter(issue => @missing(issue) > 0)
  Totals {
    issues: issues.size,
    issued_fine: Fine.units(issues.sum(issue => @total(issue, false))),
    returned_fine: Fine.units(issues.sum(issue => @total(issue, true))),
    lost_fine: Fine.units(
      short.filter(issue => @is_accounted_for(issue)).sum(issue => @missing(issue))
    ),
    outstanding_fine: Fine.units(
      short.filter(issue => not @is_accounted_for(issue)).sum(issue => @missing(issue))
    ),
    surplus_fine: Fine.units(issues.sum(issue => max(-@missing(issue), 0))),
  }
}

// The sorts are stable, so what's tied on both figures stays in the order of its ids.
fn Totals.worst_first(self) -> (Fine, Fine) { (-@lost_fine, -@outstanding_fine) }

fn Model.lines(self, issues: [Issue]) -> List<Line> {
  var lines = List<Line>()
  for job in Job.all {
    for alloy in Alloy.all {
      own = issues.filter(issue => issue.job == job and @alloy_of(issue) == alloy)
      if own.is_empty() { continue }
      totals = @totals(own)
      lines.push(Line {
        job_id: job.id,
        job: job.name,
        alloy_id: alloy.id,
        alloy: alloy.title,
        totals,
      })
    }
  }

  lines.sorted_by(line => line.totals.worst_first())
}

fn Model.report(self, question: Question) -> List<Entry> {
  asked_for = @issues.filter(issue => {
    question.from <= issue.day_weighed <= question.to
      and (question.job is none or question.job == issue.job)
      and (question.alloy is none or question.alloy == @alloy_of(issue))
  })

  var entries = List<Entry>()
  for smith in Smith.all {
    own = asked_for.filter(issue => issue.smith == smith)
    if own.is_empty() { continue }
    entries.push(Entry {
      id: smith.id,
      name: smith.name,
      totals: @totals(own),
      by_job_and_alloy: @lines(own),
    })
  }

  entries.sorted_by(entry => entry.totals.worst_first())
}

fn Model.expect_same_report(self, question: Question) {
  var path = "/reports/losses?from=2027-03-0{question.from}&to=2027-03-0{question.to}"
  if question.job is some(job) { path.add("&job_id={job.id}") }
  if question.alloy is some(alloy) { path.add("&alloy_id={alloy.id}") }
  expect manager().get(path).json_at("goldsmiths") == json.encode(@report(question))
}

fn every_question() -> List<Question> {
  jobs: List<Job?> = [none, :ring, :chain]
  alloys: List<Alloy?> = [none, :rich, :poor]
  var questions = List<Question>()
  for from in 1..=last_day {
    for to in from..=last_day {
      for job in jobs {
        questions.append(alloys.map(alloy => Question { from, to, job, alloy }))
      }
    }
  }

  questions
}

// ## The tests

// Ann starts with metal at her bench, so that most actions have something to act on.
const opening: List<Action> = [
  :sign_out(:ann, :ring),
  :confirm_issue(:ann, Metal { alloy: :rich, amount: :whole }),
  :sign_out(:bo, :chain),
]

fn compare(actions: [Action]) {
  with_workshop(shop => {
    var model = Model {}
    for action in opening + actions {
      model.act(shop, action)
      model.expect_same_report(Question {})
    }

    for smith in Smith.all { model.act(shop, :sign_out(smith, :ring)) }
    for question in every_question() { model.expect_same_report(question) }
  })
}

test "the server agrees with a plain model of the workshop" (actions: Actions) {
  set_time_limit(5m)
  compare(actions)
}

fn rich(amount: Amount) -> Metal { Metal { alloy: :rich, amount } }
fn poor(amount: Amount) -> Metal { Metal { alloy: :poor, amount } }

// Generated actions seldom clear a goldsmith often enough to give them several lines.
test "the report agrees with the model when a goldsmith has a line for each job and alloy" {
  compare([
    :give_back(0, rich(:just_enough)),
    :sign_out(:ann, :chain),
    :next_day,
    :confirm_issue(:ann, poor(:whole)),
    :give_back(0, poor(:whole)),
    :sign_out(:ann, :chain),
    :confirm_issue(:ann, rich(:whole)),
    :give_back(0, rich(:whole)),  // Her two lines for the chain are now tied.
    :sign_out(:ann, :ring),
    :confirm_issue(:ann, rich(:scraps)),
    :next_day,
    :correct(0, poor(:scraps)),
    :settle(0),
    :sign_out(:ann, :ring),
    :confirm_issue(:ann, rich(:just_enough)),
    :give_back(0, rich(:just_short)),  // This is a second issue on her first line.
    :give_back(2, poor(:speck)),
    :confirm_issue(:bo, poor(:scraps)),
    :give_back(0, rich(:scraps)),
    :settle(0),
  ])
}
