// Runs generated days in the workshop on both the server and a plain model, which is written from
// the spec and NOTES.md, in whole numbers, and calls none of the server's code.
import json { Json }
import keys
import server/scenarios { Reply, TestClient, move_clock }
import ./workshop {
  Shop, ask_for_lots, confirm, confirm_lots, conflict, correct_to, declare_lots, losses, manager,
  move_to, replace_job, settle, with_workshop,
}

with scenarios, Keys, keys.KeyChecks = workshop.test_keys()

table Smith | id: Int {
  ann       | 2
  bo        | 3
}

table Alloy | id: Int | title: Str {
  rich      | 1       | "18k"
  poor      | 2       | "14k"
  solder    | 3       | "solder"
}

table Share | ten_thousandths: Int {
  k9        | 3750
  k14       | 5850
  k18       | 7500
  k22       | 9167
}

table Job | id: Int {
  ring    | 1
  chain   | 2
}

type Kind = finished | filings | unused
type Percent = Int where 0 <= it <= 3

// These lie on both sides of 2% of the first.
table Amount  | milligrams: Int {
  whole       | 100_000
  just_enough | 98_000
  just_short  | 97_999
  scraps      | 2_000
  speck       | 1
}

data Metal { alloy: Alloy, amount: Amount }
type Lots = List<Metal> where 1 <= it.size <= 4

// Counts back from the latest issue, return or weighing, and wraps around.
type Back = Int where 0 <= it <= 3

type Action =
  | sign_out(Smith, Job)
  | confirm_issue(Smith, Metal)
  | take_out_lots(Smith, Job, Lots)
  | cancel_issue(Smith)
  | give_back(Back, Metal)
  | give_back_lots(Back, Lots)
  | give_back_as(Kind, Back, Lots)
  | declare_only(Back, Kind)
  | confirm_return(Back, Metal)
  | cancel_return(Back)
  | correct(Back, Metal)
  | void(Back)
  | settle(Back)
  | move_issue(Back, Job)
  | move_request(Smith, Job)
  | set_share(Alloy, Share)
  | set_allowance(Job, Percent)
  | next_day

type Actions = List<Action> where it.size <= 32

fn Metal.grams(self) -> Text { decimal(@amount.milligrams, 3) }

fn decimal(units: Int, places: Int) -> Text {
  (sign, one) = (if units < 0 { "-" } else { "" }, 10.pow(places))
  "{sign}{units.abs() / one}.{(units.abs() % one).zero_pad(places)}"
}

// Days are those of March 2027.
const last_day = 3

data Issue {
  id: Int,
  smith: Smith,
  job: Job,
  lot_count: Int,
  percent: Int,
  day_weighed: Int = 0,
  since_settled: List<Int> = [],  // Each difference that it has had, from its latest settlement on.
  earlier_jobs: List<Job> = [],
}

// It keeps all but its job and its percent, which becomes this one.
fn Issue.move(edit self, shop: Shop, job: Job, percent: Int) {
  if is_accepted(move_to(shop.sam, @id, job.id), 200, [
    ("same_job", job == @job),
    ("too_many_moves", @earlier_jobs.size >= 20),
  ]) {
    @earlier_jobs.push(@job)
    @job = job
    @percent = percent
  }
}

data Return {
  id: Int,
  issue_id: Int,
  kind: Kind,
  lot_count: Int,
  is_confirmed: Bool = false,
  is_canceled: Bool = false,
}

fn Return.is_pending(self) -> Bool { not @is_confirmed and not @is_canceled }

fn Return.refusals(self) -> List<(Text, Bool)> {
  [("already_confirmed", @is_confirmed), ("canceled", @is_canceled)]
}

// Only the latest weighing of each lot of metal. Fine weights are in ten-millionths of a gram.
data Weighing { id: Int, place: Place, alloy: Alloy, fine: Int }
data Place { issue_id: Int, returned_as: Kind?, lot: Int }

data Model {
  today: Int = 1,
  shares: Map<Alloy, Share> =
    Map.of_pairs([(Alloy.rich, Share.k18), (Alloy.poor, Share.k14), (Alloy.solder, Share.k9)]),
  percents: Map<Job, Int> = Map.of_pairs([(Job.ring, 2), (Job.chain, 0)]),
  ever_weighed: Set<Alloy> = Set(),
  requests: List<Issue> = [],
  issues: List<Issue> = [],
  returns: List<Return> = [],
  weighings: List<Weighing> = [],
}

fn Model.weighed(self, issue: Issue, is_return: Bool) -> List<Weighing> {
  @weighings.filter(each => {
    each.place.issue_id == issue.id and (each.place.returned_as is not none) == is_return
  })
}

fn Model.total(self, issue: Issue, is_return: Bool) -> Int {
  @weighed(issue, is_return).sum(each => each.fine)
}

fn Model.missing(self, issue: Issue) -> Int { @total(issue, false) - @total(issue, true) }

fn Model.worked(self, issue: Issue) -> Int {
  unused = @weighed(issue, true).filter(each => each.place.returned_as == :unused)
  max(@total(issue, false) - unused.sum(each => each.fine), 0)
}

fn Model.total_in(self, issue: Issue, is_return: Bool, alloy: Alloy) -> Int {
  @weighed(issue, is_return).filter(each => each.alloy == alloy).sum(each => each.fine)
}

fn Model.has_alloy(self, issue: Issue, alloy: Alloy) -> Bool {
  @weighed(issue, false).any(each => each.alloy == alloy)
}

fn Model.shortage(self, issue: Issue, alloy: Alloy) -> Int {
  max(@total_in(issue, false, alloy) - @total_in(issue, true, alloy), 0)
}

data Part { alloy: Alloy, issued: Int, missing: Int }

// Each alloy is charged with what the shortages ahead of it leave. The sorts are stable, so a tie
// goes to the alloy that was added first.
fn Model.parts(self, issue: Issue) -> List<Part> {
  alloys = Alloy.all.filter(alloy => @has_alloy(issue, alloy))
  by_issued = alloys.sorted_by(alloy => -@total_in(issue, false, alloy))
  by_shortage = alloys.sorted_by(alloy => -@shortage(issue, alloy))
  alloys.map(alloy => {
    ahead = by_shortage[..by_shortage.find(alloy) else panic("it's one of them")]
    left = @missing(issue) - ahead.sum(other => @shortage(issue, other))
    is_surplus = @missing(issue) < 0 and alloy == by_issued[0]
    missing = if is_surplus { @missing(issue) } else { left.clamp(0, @shortage(issue, alloy)) }
    Part { alloy, issued: @total_in(issue, false, alloy), missing }
  })
}

fn Model.standing(self, issue: Issue) -> Str {
  missing = @missing(issue)
  if missing.abs() * 100 <= @worked(issue) * issue.percent { return "matched" }
  is_smallest_yet =
    issue.since_settled.all(past => past.sign() == missing.sign() and missing.abs() <= past.abs())
  if not issue.since_settled.is_empty() and is_smallest_yet { return "settled" }

  if missing > 0 { "outstanding" } else { "surplus" }
}

fn Model.is_accounted_for(self, issue: Issue) -> Bool { @standing(issue) is "matched" | "settled" }

fn Model.is_clear(self, smith: Smith) -> Bool {
  @issues.all(issue => issue.smith != smith or @is_accounted_for(issue))
}

fn client(shop: Shop, smith: Smith) -> TestClient {
  if smith is :ann { shop.ann } else { shop.bo }
}

fn position(size: Int, back: Back) -> Int? {
  if size == 0 { none } else { size - 1 - back % size }
}

// Expects the request to be refused with the first of these codes that applies, or else to get
// `status`. Returns whether it was accepted.
fn is_accepted(reply: Reply, status: Int, refusals: [(Text, Bool)]) -> Bool {
  if refusals.first_where(((_, applies)) => applies) is some((code, _)) {
    expect conflict(reply) == code
    return false
  }

  expect reply.status() == status
  true
}

// Takes only the weighing's id from the reply, in which it's at `path`.
fn Model.weigh(edit self, reply: Reply, path: Str, place: Place, alloy: Alloy, milligrams: Int) {
  expect reply.int_at("{path}.lot") == place.lot
  fine = milligrams * @shares[alloy].ten_thousandths
  @weighings.push(Weighing { id: reply.int_at("{path}.id"), place, alloy, fine })
  @ever_weighed.add(alloy)
}

// All that one request weighs makes one new difference.
fn Model.note_difference(edit self, issue_id: Int) {
  at = @issues.find_where(issue => issue.id == issue_id) else panic("its issue is confirmed")
  missing = @missing(@issues[at])
  if not @issues[at].since_settled.is_empty() { @issues[at].since_settled.push(missing) }
}

fn Model.weigh_lots(edit self, reply: Reply, issue_id: Int, returned_as: Kind?, lots: [Metal]) {
  for at, metal in lots {
    place = Place { issue_id, returned_as, lot: at + 1 }
    @weigh(reply, "weighings.{at}", place, metal.alloy, metal.amount.milligrams)
  }

  @note_difference(issue_id)
}

fn Model.correct(edit self, shop: Shop, back: Back, alloy: Alloy, milligrams: Int) {
  wrong = @weighings.remove(position(@weighings.size, back) else return)
  reply = correct_to(shop.sam, wrong.id, decimal(milligrams, 3), alloy.id)
  @weigh(reply, "weighing", wrong.place, alloy, milligrams)
  @note_difference(wrong.place.issue_id)
}

// What's signed for or declared doesn't count, apart from how many lots it is.
fn some_lots(count: Int) -> workshop.Metal { List.filled(count, (Alloy.rich.id, "1")) }

fn send_readings(shop: Shop, path: Str, lots: [Metal]) -> Reply {
  if lots is [metal] {
    return confirm(shop.sam, path, metal.grams(), metal.alloy.id)
  }

  confirm_lots(shop.sam, path, lots.map(metal => (metal.alloy.id, metal.grams())))
}

fn Model.sign_out(edit self, shop: Shop, smith: Smith, job: Job, lot_count: Int) {
  reply = ask_for_lots(client(shop, smith), some_lots(lot_count), job.id)
  is_waiting = @requests.any(request => request.smith == smith)
  if is_accepted(reply, 201, [
    ("metal_withheld", not @is_clear(smith)),
    ("issue_pending", is_waiting),
  ]) {
    @requests.push(Issue { id: reply.int_at("id"), smith, job, lot_count, percent: @percents[job] })
  }
}

fn Model.confirm_issue(edit self, shop: Shop, smith: Smith, lots: [Metal]) {
  at = @requests.find_where(request => request.smith == smith) else return
  id = @requests[at].id
  reply = send_readings(shop, "/issues/{id}", lots)
  if is_accepted(reply, 201, [
    ("lots_differ", lots.size != @requests[at].lot_count),
    ("metal_withheld", not @is_clear(smith)),
  ]) {
    @issues.push(Issue { ..@requests.remove(at), day_weighed: @today })
    @weigh_lots(reply, id, none, lots)
  }
}

fn Model.declare(edit self, shop: Shop, back: Back, kind: Kind, lot_count: Int) {
  issue = @issues[position(@issues.size, back) else return]
  reply = declare_lots(client(shop, issue.smith), issue.id, some_lots(lot_count), kind.name)
  @returns.push(Return { id: reply.int_at("id"), issue_id: issue.id, kind, lot_count })
}

fn Model.confirm_return(edit self, shop: Shop, back: Back, lots: [Metal]) {
  at = position(@returns.size, back) else return
  reply = send_readings(shop, "/returns/{@returns[at].id}", lots)
  refusals = @returns[at].refusals() + [("lots_differ", lots.size != @returns[at].lot_count)]
  if is_accepted(reply, 201, refusals) {
    @returns[at].is_confirmed = true
    @weigh_lots(reply, @returns[at].issue_id, @returns[at].kind, lots)
  }
}

fn Model.act(edit self, shop: Shop, action: Action) {
  match action {
    :sign_out(smith, job) => @sign_out(shop, smith, job, 1)
    :confirm_issue(smith, metal) => @confirm_issue(shop, smith, [metal])
    :take_out_lots(smith, job, lots) => {
      @sign_out(shop, smith, job, lots.size)
      @confirm_issue(shop, smith, lots)
    }
    :cancel_issue(smith) => {
      // With no request waiting, they try to be rid of metal that they've had.
      at = @requests.find_where(request => request.smith == smith)
      id = if at is some(found) {
        @requests.remove(found).id
      } else {
        @issues.last_where(issue => issue.smith == smith)?.id else return
      }

      reply = client(shop, smith).post("/issues/{id}/cancel", "")
      _ = is_accepted(reply, 200, [("already_confirmed", at is none)])
    }
    :give_back(back, metal) => @act(shop, :give_back_lots(back, [metal]))
    :give_back_lots(back, lots) => @act(shop, :give_back_as(:finished, back, lots))
    :give_back_as(kind, back, lots) => {
      @declare(shop, back, kind, lots.size)
      @confirm_return(shop, 0, lots)
    }
    :declare_only(back, kind) => @declare(shop, back, kind, 1)
    :confirm_return(back, metal) => @confirm_return(shop, back, [metal])
    :cancel_return(back) => {
      edit declared = @returns[position(@returns.size, back) else return]
      reply = shop.sam.post("/returns/{declared.id}/cancel", "")
      if is_accepted(reply, 200, declared.refusals()) { declared.is_canceled = true }
    }
    :correct(back, metal) => @correct(shop, back, metal.alloy, metal.amount.milligrams)
    :void(back) => @correct(shop, back, :rich, 0)
    :settle(back) => {
      at = position(@issues.size, back) else return
      (id, missing) = (@issues[at].id, @missing(@issues[at]))
      refusals: List<(Text, Bool)> = [
        ("return_pending", @returns.any(each => each.issue_id == id and each.is_pending())),
        ("nothing_to_settle", @is_accounted_for(@issues[at])),
      ]
      if is_accepted(settle(manager(), id, decimal(missing, 7)), 201, refusals) {
        @issues[at].since_settled = [missing]
      }
    }
    :move_issue(back, job) => {
      edit issue = @issues[position(@issues.size, back) else return]
      issue.move(shop, job, issue.percent)
    }
    :move_request(smith, job) => {
      at = @requests.find_where(request => request.smith == smith) else return
      @requests[at].move(shop, job, @percents[job])
    }
    :set_share(alloy, share) => {
      body = "\{\"name\":\"{alloy.title}\",\"share\":{decimal(share.ten_thousandths, 4)}}"
      is_in_use = @ever_weighed.has(alloy) and share != @shares[alloy]
      reply = manager().put("/alloys/{alloy.id}", body)
      if is_accepted(reply, 200, [("share_in_use", is_in_use)]) { @shares[alloy] = share }
    }
    :set_allowance(job, percent) => {
      replace_job(job.id, job.name, "{percent}")
      @percents[job] = percent
    }
    :next_day => if @today < last_day {
      move_clock(24h)
      @today += 1
    }
  }
}

type Fine = Decimal(7)

data PartView is Json { alloy_id: Int, issued_fine: Fine, missing_fine: Fine }

fn Model.expect_same_issues(self) {
  listed = manager().get("/issues?stage=confirmed")
  expect listed.int_at("items.size") == @issues.size
  for at, issue in @issues.sorted_by(issue => -issue.id) {
    expect listed.json_at("items.{at}.allowed_loss_percent") == "{issue.percent}.00"
    expect listed.json_at("items.{at}.balance.missing_fine") == decimal(@missing(issue), 7)
    allowance = @worked(issue) * issue.percent / 100
    expect listed.json_at("items.{at}.balance.allowance_fine") == decimal(allowance, 7)
    expect listed.text_at("items.{at}.balance.standing") == @standing(issue)
    jobs = issue.earlier_jobs + [issue.job]
    expect listed.int_at("items.{at}.job_id") == issue.job.id
    expect listed.int_at("items.{at}.moves.size") == issue.earlier_jobs.size
    for step in 0..issue.earlier_jobs.size {
      expect listed.int_at("items.{at}.moves.{step}.from_job_id") == jobs[step].id
      expect listed.int_at("items.{at}.moves.{step}.to_job_id") == jobs[step + 1].id
    }

    by_alloy = @parts(issue).map(part => PartView {
      alloy_id: part.alloy.id,
      issued_fine: Fine.units(part.issued),
      missing_fine: Fine.units(part.missing),
    })

    expect listed.json_at("items.{at}.balance.by_alloy") == json.encode(by_alloy)
  }
}

// ## The report

data Totals is Json {
  issues: Int,
  issued_fine: Fine,
  returned_fine: Fine,
  lost_fine: Fine,
  outstanding_fine: Fine,
  surplus_fine: Fine,
}

data Line is Json { job_id: Int, job: Text, alloy_id: Int, alloy: Text, totals: Totals }
data Entry is Json { id: Int, name: Text, totals: Totals, by_job_and_alloy: List<Line> }

type Rank = lost | missing

data Question {
  from: Int = 1,
  to: Int = last_day,
  job: Job? = none,
  alloy: Alloy? = none,
  rank: Rank? = none,
}

// Each of these issues' parts, or only those of one alloy.
fn Model.totals(self, issues: [Issue], alloy: Alloy?) -> Totals {
  var issued = 0, returned = 0, lost = 0, outstanding = 0, surplus = 0
  for issue in issues {
    for part in @parts(issue) {
      if alloy is not none and alloy != part.alloy { continue }
      issued += part.issued
      returned += part.issued - part.missing
      if part.missing < 0 {
        surplus -= part.missing
      } else if @is_accounted_for(issue) {
        lost += part.missing
      } else {
        outstanding += part.missing
      }
    }
  }

  Totals {
    issues: issues.size,
    issued_fine: Fine.units(issued),
    returned_fine: Fine.units(returned),
    lost_fine: Fine.units(lost),
    outstanding_fine: Fine.units(outstanding),
    surplus_fine: Fine.units(surplus),
  }
}

// The sorts are stable, so what's tied on every figure stays in the order of its ids.
fn Totals.worst_first(self, rank: Rank?) -> List<Fine> {
  usual: List<Fine> = [-@lost_fine, -@outstanding_fine]
  if rank == :missing { [-@lost_fine - @outstanding_fine] + usual } else { usual }
}

fn Model.lines(self, issues: [Issue], question: Question) -> List<Line> {
  var lines = List<Line>()
  for job in Job.all {
    for alloy in Alloy.all {
      own = issues.filter(issue => issue.job == job and @has_alloy(issue, alloy))
      if own.is_empty() or (question.alloy is not none and question.alloy != alloy) { continue }
      totals = @totals(own, alloy)
      lines.push(Line {
        job_id: job.id,
        job: job.name,
        alloy_id: alloy.id,
        alloy: alloy.title,
        totals,
      })
    }
  }

  lines.sorted_by(line => line.totals.worst_first(question.rank))
}

fn Model.report(self, question: Question) -> List<Entry> {
  asked_for = @issues.filter(issue => {
    question.from <= issue.day_weighed <= question.to
      and (question.job is none or question.job == issue.job)
      and (question.alloy is not some(alloy) or @has_alloy(issue, alloy))
  })

  var entries = List<Entry>()
  for smith in Smith.all {
    own = asked_for.filter(issue => issue.smith == smith)
    if own.is_empty() { continue }
    entries.push(Entry {
      id: smith.id,
      name: smith.name,
      totals: @totals(own, question.alloy),
      by_job_and_alloy: @lines(own, question),
    })
  }

  entries.sorted_by(entry => entry.totals.worst_first(question.rank))
}

fn Model.expect_same_report(self, question: Question) {
  var filters = List<Text>()
  if question.job is some(job) { filters.push("job_id={job.id}") }
  if question.alloy is some(alloy) { filters.push("alloy_id={alloy.id}") }
  if question.rank is some(rank) { filters.push("rank={rank.name}") }
  report = losses(filters.join("&"), "2027-03-0{question.from}", "2027-03-0{question.to}")
  expect report.json_at("goldsmiths") == json.encode(@report(question))
}

fn every_question() -> List<Question> {
  jobs: List<Job?> = [none, :ring, :chain]
  alloys: List<Alloy?> = [none, :rich, :poor, :solder]
  var questions = List<Question>()
  for from in 1..=last_day {
    for to in from..=last_day {
      for job in jobs {
        for rank in Rank.all {
          questions.append(alloys.map(alloy => Question { from, to, job, alloy, rank }))
        }
      }
    }
  }

  questions
}

// ## The tests

// Ann starts with metal at her bench, so that most actions have something to act on.
const opening: List<Action> = [
  :sign_out(:ann, :ring),
  :confirm_issue(:ann, Metal { alloy: :rich, amount: :whole }),
  :sign_out(:bo, :chain),
]

fn compare(actions: [Action]) {
  with_workshop(shop => {
    expect manager().post("/alloys", `{"name":"solder","share":0.375}`).status() == 201
    var model = Model {}
    for action in opening + actions {
      model.act(shop, action)
      model.expect_same_issues()
      model.expect_same_report(Question {})
      model.expect_same_report(Question { rank: :missing })
    }

    for smith in Smith.all { model.act(shop, :sign_out(smith, :ring)) }
    for question in every_question() { model.expect_same_report(question) }
  })
}

test "the server agrees with a plain model of the workshop" (actions: Actions) {
  set_time_limit(5m)
  compare(actions)
}

fn rich(amount: Amount) -> Metal { Metal { alloy: :rich, amount } }
fn poor(amount: Amount) -> Metal { Metal { alloy: :poor, amount } }
fn solder(amount: Amount) -> Metal { Metal { alloy: :solder, amount } }

// What can move an issue's difference, or settle it.
type Turn = give_back(Kind, Lots) | correct(Back, Metal) | void(Back) | settle
type Turns = List<Turn> where it.size <= 12

fn Turn.action(self) -> Action {
  match self {
    :give_back(kind, lots) => :give_back_as(kind, 0, lots)
    :correct(back, metal) => :correct(back, metal)
    :void(back) => :void(back)
    :settle => :settle(0)
  }
}

// Generated days seldom settle an issue and then move its difference both ways.
test "the server agrees with the model about all that follows a settlement" (
  first: Metal,
  turns: Turns,
) {
  set_time_limit(5m)
  start: List<Action> = [:give_back(0, first), :give_back(0, poor(:scraps)), :settle(0)]
  compare(start + turns.map(turn => turn.action()))
}

test "the server agrees with the model about all that follows an issue of several lots" (
  lots: Lots,
  turns: Turns,
) {
  set_time_limit(5m)
  start: List<Action> = [:cancel_issue(:bo), :take_out_lots(:bo, :ring, lots)]
  compare(start + turns.map(turn => turn.action()))
}

test "the server agrees with the model about all that follows a return of unused stock" (
  unused: Metal,
  turns: Turns,
) {
  set_time_limit(5m)
  start: List<Action> = [:give_back_as(:unused, 0, [unused, poor(:scraps)])]
  compare(start + turns.map(turn => turn.action()))
}

// What might change the allowance of Bo's issue, before it's confirmed or after.
type Terms = move_to(Job) | set_allowance(Job, Percent)
type TermsChanges = List<Terms> where it.size <= 6

fn Terms.action(self, is_pending: Bool) -> Action {
  match self {
    :move_to(job) => if is_pending { :move_request(:bo, job) } else { :move_issue(0, job) }
    :set_allowance(job, percent) => :set_allowance(job, percent)
  }
}

test "the server agrees with the model about any moves and new allowances around a confirmation" (
  before: TermsChanges,
  after: TermsChanges,
) {
  set_time_limit(5m)
  moved: List<Action> = [:move_request(:bo, :ring)]
  weighed: List<Action> = [:confirm_issue(:bo, rich(:whole)), :give_back(0, rich(:just_enough))]
  compare(
    moved + before.map(each => each.action(true)) + weighed + after.map(each => each.action(false))
  )
}

test "the report agrees with the model when a goldsmith's issues share only some of their lines" {
  compare([
    :give_back(0, rich(:just_enough)),
    :take_out_lots(:bo, :ring, [poor(:whole), solder(:scraps)]),  // He has signed for one lot.
    :take_out_lots(:ann, :ring, [solder(:scraps), rich(:whole), rich(:scraps)]),
    :give_back_lots(0, [rich(:whole), poor(:scraps)]),
    :next_day,
    :take_out_lots(:ann, :ring, [poor(:whole), solder(:whole)]),
    :give_back_lots(0, [poor(:just_enough), solder(:scraps)]),
    :settle(0),
    :take_out_lots(:ann, :chain, [poor(:scraps), rich(:scraps)]),
    :give_back(0, solder(:whole)),
    :give_back_lots(1, [solder(:just_short), solder(:speck)]),
  ])
}

// Generated actions seldom clear a goldsmith often enough to give them several lines.
test "the report agrees with the model when a goldsmith has a line for each job and alloy" {
  compare([
    :give_back(0, rich(:just_enough)),
    :sign_out(:ann, :chain),
    :next_day,
    :confirm_issue(:ann, rich(:whole)),
    :give_back(0, rich(:whole)),
    :sign_out(:ann, :chain),
    :confirm_issue(:ann, poor(:whole)),  // Her two lines for the chain are tied on loss,
    :give_back(0, poor(:whole)),         // and now on what's outstanding too.
    :sign_out(:ann, :ring),
    :confirm_issue(:ann, rich(:scraps)),
    :next_day,
    :correct(0, poor(:scraps)),
    :settle(0),
    :sign_out(:ann, :ring),
    :confirm_issue(:ann, rich(:just_enough)),
    :give_back(0, rich(:just_short)),  // This is a second issue on her first line.
    :give_back(2, poor(:speck)),
    :confirm_issue(:bo, poor(:scraps)),
    :give_back(0, rich(:scraps)),
    :settle(0),
  ])
}

test "the server agrees with the model when terms change and records are canceled" {
  compare([
    :set_share(:poor, :k22),
    :set_share(:rich, :k22),    // Ann has some of this.
    :set_allowance(:ring, 3),   // Her issue keeps its 2%.
    :set_allowance(:chain, 3),  // Bo has signed for 0%, though it isn't confirmed.
    :give_back(0, rich(:just_short)),
    :confirm_issue(:bo, poor(:whole)),
    :give_back(0, poor(:just_enough)),
    :cancel_issue(:bo),
    :declare_only(1, :unused),
    :settle(1),
    :settle(0),  // Ann's pending return doesn't hold up Bo's settlement.
    :cancel_return(0),
    :confirm_return(0, rich(:scraps)),
    :cancel_return(1),
    :settle(1),
    :sign_out(:bo, :chain),
    :cancel_issue(:bo),
    :sign_out(:bo, :chain),
    :confirm_issue(:bo, rich(:whole)),
    :give_back(0, rich(:just_short)),
    :void(2),
    :void(3),
    :set_share(:poor, :k14),  // No weighing of it counts now, but they're still on record.
  ])
}

test "the server agrees with the model when issues move between jobs with different allowances" {
  compare([
    :move_request(:bo, :chain),  // He has signed for that job,
    :move_request(:bo, :ring),   // and now takes this one's 2%.
    :give_back(0, rich(:just_enough)),
    :next_day,
    :confirm_issue(:bo, poor(:whole)),
    :give_back(0, poor(:just_enough)),
    :move_issue(1, :chain),
    :take_out_lots(:ann, :chain, [rich(:whole), solder(:scraps)]),
    :next_day,
    :set_allowance(:ring, 3),
    :move_issue(0, :ring),
    :give_back(0, rich(:whole)),
    :settle(0),
    :move_issue(2, :ring),
    :move_issue(1, :chain),
    :correct(0, poor(:whole)),
  ])
}

// Generated days are too short to reach the limit.
test "the server agrees with the model when an issue's moves run out after it's confirmed" {
  jobs: List<Job> = List.filled_by(12, at => if at % 2 == 0 { :ring } else { :chain })
  weighed: List<Action> = [:confirm_issue(:bo, rich(:whole))]
  compare(
    jobs.map(job => Action.move_request(:bo, job))
      + weighed
      + jobs.map(job => Action.move_issue(0, job))
  )
}
