// Runs generated days in the workshop on both the server and a plain model, which is written from
// the spec and NOTES.md, in whole numbers, and calls none of the server's code.
import json { Json }
import keys
import server/scenarios { Reply, TestClient, move_clock }
import ./workshop {
  Shop, ask_for, conflict, confirm, correct_to, declare, hand_back, manager, settle, with_workshop,
}

with scenarios, Keys, keys.KeyChecks = workshop.test_keys()

table Smith | id: Int {
  ann       | 2
  bo        | 3
}

table Alloy | id: Int | title: Str {
  rich      | 1       | "18k"
  poor      | 2       | "14k"
}

table Share | ten_thousandths: Int {
  k14       | 5850
  k18       | 7500
  k22       | 9167
}

table Job | id: Int {
  ring    | 1
  chain   | 2
}

type Percent = Int where 0 <= it <= 3

// These lie on both sides of 2% of the first.
table Amount  | milligrams: Int {
  whole       | 100_000
  just_enough | 98_000
  just_short  | 97_999
  scraps      | 2_000
  speck       | 1
}

data Metal { alloy: Alloy, amount: Amount }

// Counts back from the latest issue, return or weighing, and wraps around.
type Back = Int where 0 <= it <= 3

type Action =
  | sign_out(Smith, Job)
  | confirm_issue(Smith, Metal)
  | cancel_issue(Smith)
  | give_back(Back, Metal)
  | declare_only(Back)
  | confirm_return(Back, Metal)
  | cancel_return(Back)
  | correct(Back, Metal)
  | void(Back)
  | settle(Back)
  | set_share(Alloy, Share)
  | set_allowance(Job, Percent)
  | next_day

type Actions = List<Action> where it.size <= 32

fn Metal.grams(self) -> Text { decimal(@amount.milligrams, 3) }

fn decimal(units: Int, places: Int) -> Text {
  (sign, one) = (if units < 0 { "-" } else { "" }, 10.pow(places))
  "{sign}{units.abs() / one}.{(units.abs() % one).zero_pad(places)}"
}

// Days are those of March 2027.
const last_day = 3

data Issue {
  id: Int,
  smith: Smith,
  job: Job,
  percent: Int,
  day_weighed: Int = 0,
  since_settled: List<Int> = [],  // Each difference that it has had, from its latest settlement on.
}

data Return { id: Int, issue_id: Int, is_confirmed: Bool = false, is_canceled: Bool = false }

fn Return.is_pending(self) -> Bool { not @is_confirmed and not @is_canceled }

fn Return.refusals(self) -> List<(Text, Bool)> {
  [("already_confirmed", @is_confirmed), ("canceled", @is_canceled)]
}

// Only the latest weighing of each lot of metal. Fine weights are in ten-millionths of a gram.
data Weighing { id: Int, issue_id: Int, is_return: Bool, alloy: Alloy, fine: Int }

data Model {
  today: Int = 1,
  shares: Map<Alloy, Share> = Map.of_pairs([(Alloy.rich, Share.k18), (Alloy.poor, Share.k14)]),
  percents: Map<Job, Int> = Map.of_pairs([(Job.ring, 2), (Job.chain, 0)]),
  ever_weighed: Set<Alloy> = Set(),
  requests: List<Issue> = [],
  issues: List<Issue> = [],
  returns: List<Return> = [],
  weighings: List<Weighing> = [],
}

fn Model.total(self, issue: Issue, is_return: Bool) -> Int {
  @weighings
    .filter(each => each.issue_id == issue.id and each.is_return == is_return)
    .sum(each => each.fine)
}

fn Model.missing(self, issue: Issue) -> Int { @total(issue, false) - @total(issue, true) }

fn Model.standing(self, issue: Issue) -> Str {
  missing = @missing(issue)
  if missing.abs() * 100 <= @total(issue, false) * issue.percent { return "matched" }
  is_smallest_yet =
    issue.since_settled.all(past => past.sign() == missing.sign() and missing.abs() <= past.abs())
  if not issue.since_settled.is_empty() and is_smallest_yet { return "settled" }

  if missing > 0 { "outstanding" } else { "surplus" }
}

fn Model.is_accounted_for(self, issue: Issue) -> Bool { @standing(issue) is "matched" | "settled" }

fn Model.is_clear(self, smith: Smith) -> Bool {
  @issues.all(issue => issue.smith != smith or @is_accounted_for(issue))
}

fn client(shop: Shop, smith: Smith) -> TestClient {
  if smith is :ann { shop.ann } else { shop.bo }
}

fn position(size: Int, back: Back) -> Int? {
  if size == 0 { none } else { size - 1 - back % size }
}

// Expects the request to be refused with the first of these codes that applies, or else to get
// `status`. Returns whether it was accepted.
fn is_accepted(reply: Reply, status: Int, refusals: [(Text, Bool)]) -> Bool {
  if refusals.first_where(((_, applies)) => applies) is some((code, _)) {
    expect conflict(reply) == code
    return false
  }

  expect reply.status() == status
  true
}

// Takes only the new weighing's id from the reply.
fn Model.weigh(
  edit self,
  reply: Reply,
  issue_id: Int,
  is_return: Bool,
  alloy: Alloy,
  milligrams: Int,
) {
  fine = milligrams * @shares[alloy].ten_thousandths
  @weighings.push(Weighing { id: reply.int_at("weighing.id"), issue_id, is_return, alloy, fine })
  @ever_weighed.add(alloy)
  at = @issues.find_where(issue => issue.id == issue_id) else panic("its issue is confirmed")
  missing = @missing(@issues[at])
  if not @issues[at].since_settled.is_empty() { @issues[at].since_settled.push(missing) }
}

fn Model.correct(edit self, shop: Shop, back: Back, alloy: Alloy, milligrams: Int) {
  wrong = @weighings.remove(position(@weighings.size, back) else return)
  reply = correct_to(shop.sam, wrong.id, decimal(milligrams, 3), alloy.id)
  @weigh(reply, wrong.issue_id, wrong.is_return, alloy, milligrams)
}

fn Model.act(edit self, shop: Shop, action: Action) {
  match action {
    :sign_out(smith, job) => {
      reply = ask_for(client(shop, smith), "1", job_id: job.id)
      is_waiting = @requests.any(request => request.smith == smith)
      if is_accepted(reply, 201, [
        ("metal_withheld", not @is_clear(smith)),
        ("issue_pending", is_waiting),
      ]) {
        @requests.push(Issue { id: reply.int_at("id"), smith, job, percent: @percents[job] })
      }
    }
    :confirm_issue(smith, metal) => {
      at = @requests.find_where(request => request.smith == smith) else return
      id = @requests[at].id
      reply = confirm(shop.sam, "/issues/{id}", metal.grams(), metal.alloy.id)
      if is_accepted(reply, 201, [("metal_withheld", not @is_clear(smith))]) {
        @issues.push(Issue { ..@requests.remove(at), day_weighed: @today })
        @weigh(reply, id, false, metal.alloy, metal.amount.milligrams)
      }
    }
    :cancel_issue(smith) => {
      // With no request waiting, they try to be rid of metal that they've had.
      at = @requests.find_where(request => request.smith == smith)
      id = if at is some(found) {
        @requests.remove(found).id
      } else {
        @issues.last_where(issue => issue.smith == smith)?.id else return
      }

      reply = client(shop, smith).post("/issues/{id}/cancel", "")
      _ = is_accepted(reply, 200, [("already_confirmed", at is none)])
    }
    :give_back(back, metal) => {
      @act(shop, :declare_only(back))
      @act(shop, :confirm_return(0, metal))
    }
    :declare_only(back) => {
      issue = @issues[position(@issues.size, back) else return]
      id = declare(client(shop, issue.smith), issue.id, "100").int_at("id")
      @returns.push(Return { id, issue_id: issue.id })
    }
    :confirm_return(back, metal) => {
      at = position(@returns.size, back) else return
      reply = confirm(shop.sam, "/returns/{@returns[at].id}", metal.grams(), metal.alloy.id)
      if is_accepted(reply, 201, @returns[at].refusals()) {
        @returns[at].is_confirmed = true
        @weigh(reply, @returns[at].issue_id, true, metal.alloy, metal.amount.milligrams)
      }
    }
    :cancel_return(back) => {
      edit declared = @returns[position(@returns.size, back) else return]
      reply = shop.sam.post("/returns/{declared.id}/cancel", "")
      if is_accepted(reply, 200, declared.refusals()) { declared.is_canceled = true }
    }
    :correct(back, metal) => @correct(shop, back, metal.alloy, metal.amount.milligrams)
    :void(back) => @correct(shop, back, :rich, 0)
    :settle(back) => {
      at = position(@issues.size, back) else return
      (id, missing) = (@issues[at].id, @missing(@issues[at]))
      refusals: List<(Text, Bool)> = [
        ("return_pending", @returns.any(each => each.issue_id == id and each.is_pending())),
        ("nothing_to_settle", @is_accounted_for(@issues[at])),
      ]
      if is_accepted(settle(manager(), id, decimal(missing, 7)), 201, refusals) {
        @issues[at].since_settled = [missing]
      }
    }
    :set_share(alloy, share) => {
      body = "\{\"name\":\"{alloy.title}\",\"share\":{decimal(share.ten_thousandths, 4)}}"
      is_in_use = @ever_weighed.has(alloy) and share != @shares[alloy]
      reply = manager().put("/alloys/{alloy.id}", body)
      if is_accepted(reply, 200, [("share_in_use", is_in_use)]) { @shares[alloy] = share }
    }
    :set_allowance(job, percent) => {
      body = "\{\"name\":\"{job.name}\",\"allowed_loss_percent\":{percent}}"
      expect manager().put("/jobs/{job.id}", body).status() == 200
      @percents[job] = percent
    }
    :next_day => if @today < last_day {
      move_clock(24h)
      @today += 1
    }
  }
}

fn Model.expect_same_issues(self) {
  listed = manager().get("/issues?stage=confirmed")
  expect listed.int_at("items.size") == @issues.size
  for at, issue in @issues.sorted_by(issue => -issue.id) {
    expect listed.json_at("items.{at}.allowed_loss_percent") == "{issue.percent}.00"
    expect listed.json_at("items.{at}.balance.missing_fine") == decimal(@missing(issue), 7)
    expect listed.text_at("items.{at}.balance.standing") == @standing(issue)
  }
}

// ## The report

type Fine = Decimal(7)

data Totals is Json {
  issues: Int,
  issued_fine: Fine,
  returned_fine: Fine,
  lost_fine: Fine,
  outstanding_fine: Fine,
  surplus_fine: Fine,
}

data Line is Json { job_id: Int, job: Text, alloy_id: Int, alloy: Text, totals: Totals }
data Entry is Json { id: Int, name: Text, totals: Totals, by_job_and_alloy: List<Line> }

type Rank = lost | missing

data Question {
  from: Int = 1,
  to: Int = last_day,
  job: Job? = none,
  alloy: Alloy? = none,
  rank: Rank? = none,
}

fn Model.alloy_of(self, issue: Issue) -> Alloy {
  @weighings.first_where(each => each.issue_id == issue.id and not each.is_return)?.alloy
    else panic("an issue is weighed as it's confirmed")
}

fn Model.totals(self, issues: [Issue]) -> Totals {
  short = issues.filter(issue => @missing(issue) > 0)
  Totals {
    issues: issues.size,
    issued_fine: Fine.units(issues.sum(issue => @total(issue, false))),
    returned_fine: Fine.units(issues.sum(issue => @total(issue, true))),
    lost_fine: Fine.units(
      short.filter(issue => @is_accounted_for(issue)).sum(issue => @missing(issue))
    ),
    outstanding_fine: Fine.units(
      short.filter(issue => not @is_accounted_for(issue)).sum(issue => @missing(issue))
    ),
    surplus_fine: Fine.units(issues.sum(issue => max(-@missing(issue), 0))),
  }
}

// The sorts are stable, so what's tied on every figure stays in the order of its ids.
fn Totals.worst_first(self, rank: Rank?) -> List<Fine> {
  usual: List<Fine> = [-@lost_fine, -@outstanding_fine]
  if rank == :missing { [-@lost_fine - @outstanding_fine] + usual } else { usual }
}

fn Model.lines(self, issues: [Issue], rank: Rank?) -> List<Line> {
  var lines = List<Line>()
  for job in Job.all {
    for alloy in Alloy.all {
      own = issues.filter(issue => issue.job == job and @alloy_of(issue) == alloy)
      if own.is_empty() { continue }
      totals = @totals(own)
      lines.push(Line {
        job_id: job.id,
        job: job.name,
        alloy_id: alloy.id,
        alloy: alloy.title,
        totals,
      })
    }
  }

  lines.sorted_by(line => line.totals.worst_first(rank))
}

fn Model.report(self, question: Question) -> List<Entry> {
  asked_for = @issues.filter(issue => {
    question.from <= issue.day_weighed <= question.to
      and (question.job is none or question.job == issue.job)
      and (question.alloy is none or question.alloy == @alloy_of(issue))
  })

  var entries = List<Entry>()
  for smith in Smith.all {
    own = asked_for.filter(issue => issue.smith == smith)
    if own.is_empty() { continue }
    entries.push(Entry {
      id: smith.id,
      name: smith.name,
      totals: @totals(own),
      by_job_and_alloy: @lines(own, question.rank),
    })
  }

  entries.sorted_by(entry => entry.totals.worst_first(question.rank))
}

fn Model.expect_same_report(self, question: Question) {
  var path = "/reports/losses?from=2027-03-0{question.from}&to=2027-03-0{question.to}"
  if question.job is some(job) { path.add("&job_id={job.id}") }
  if question.alloy is some(alloy) { path.add("&alloy_id={alloy.id}") }
  if question.rank is some(rank) { path.add("&rank={rank.name}") }
  expect manager().get(path).json_at("goldsmiths") == json.encode(@report(question))
}

fn every_question() -> List<Question> {
  jobs: List<Job?> = [none, :ring, :chain]
  alloys: List<Alloy?> = [none, :rich, :poor]
  var questions = List<Question>()
  for from in 1..=last_day {
    for to in from..=last_day {
      for job in jobs {
        for rank in Rank.all {
          questions.append(alloys.map(alloy => Question { from, to, job, alloy, rank }))
        }
      }
    }
  }

  questions
}

// ## The tests

// Ann starts with metal at her bench, so that most actions have something to act on.
const opening: List<Action> = [
  :sign_out(:ann, :ring),
  :confirm_issue(:ann, Metal { alloy: :rich, amount: :whole }),
  :sign_out(:bo, :chain),
]

fn compare(actions: [Action]) {
  with_workshop(shop => {
    var model = Model {}
    for action in opening + actions {
      model.act(shop, action)
      model.expect_same_issues()
      model.expect_same_report(Question {})
      model.expect_same_report(Question { rank: :missing })
    }

    for smith in Smith.all { model.act(shop, :sign_out(smith, :ring)) }
    for question in every_question() { model.expect_same_report(question) }
  })
}

test "the server agrees with a plain model of the workshop" (actions: Actions) {
  set_time_limit(5m)
  compare(actions)
}

fn rich(amount: Amount) -> Metal { Metal { alloy: :rich, amount } }
fn poor(amount: Amount) -> Metal { Metal { alloy: :poor, amount } }

// What can move an issue's difference, or settle it.
type Turn = give_back(Metal) | correct(Back, Metal) | void(Back) | settle
type Turns = List<Turn> where it.size <= 12

// Generated days seldom settle an issue and then move its difference both ways.
test "the server agrees with the model about all that follows a settlement" (
  first: Metal,
  turns: Turns,
) {
  set_time_limit(5m)
  start: List<Action> = [:give_back(0, first), :give_back(0, poor(:scraps)), :settle(0)]
  compare(
    start + turns.map(turn => match turn {
      :give_back(metal) => Action.give_back(0, metal)
      :correct(back, metal) => Action.correct(back, metal)
      :void(back) => Action.void(back)
      :settle => Action.settle(0)
    })
  )
}

// Generated actions seldom clear a goldsmith often enough to give them several lines.
test "the report agrees with the model when a goldsmith has a line for each job and alloy" {
  compare([
    :give_back(0, rich(:just_enough)),
    :sign_out(:ann, :chain),
    :next_day,
    :confirm_issue(:ann, rich(:whole)),
    :give_back(0, rich(:whole)),
    :sign_out(:ann, :chain),
    :confirm_issue(:ann, poor(:whole)),  // Her two lines for the chain are tied on loss,
    :give_back(0, poor(:whole)),         // and now on what's outstanding too.
    :sign_out(:ann, :ring),
    :confirm_issue(:ann, rich(:scraps)),
    :next_day,
    :correct(0, poor(:scraps)),
    :settle(0),
    :sign_out(:ann, :ring),
    :confirm_issue(:ann, rich(:just_enough)),
    :give_back(0, rich(:just_short)),  // This is a second issue on her first line.
    :give_back(2, poor(:speck)),
    :confirm_issue(:bo, poor(:scraps)),
    :give_back(0, rich(:scraps)),
    :settle(0),
  ])
}

test "the server agrees with the model when terms change and records are canceled" {
  compare([
    :set_share(:poor, :k22),
    :set_share(:rich, :k22),    // Ann has some of this.
    :set_allowance(:ring, 3),   // Her issue keeps its 2%.
    :set_allowance(:chain, 3),  // Bo has signed for 0%, though it isn't confirmed.
    :give_back(0, rich(:just_short)),
    :confirm_issue(:bo, poor(:whole)),
    :give_back(0, poor(:just_enough)),
    :cancel_issue(:bo),
    :declare_only(1),
    :settle(1),
    :settle(0),  // Ann's pending return doesn't hold up Bo's settlement.
    :cancel_return(0),
    :confirm_return(0, rich(:scraps)),
    :cancel_return(1),
    :settle(1),
    :sign_out(:bo, :chain),
    :cancel_issue(:bo),
    :sign_out(:bo, :chain),
    :confirm_issue(:bo, rich(:whole)),
    :give_back(0, rich(:just_short)),
    :void(2),
    :void(3),
    :set_share(:poor, :k14),  // No weighing of it counts now, but they're still on record.
  ])
}
