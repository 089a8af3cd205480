// Runs generated days in the workshop on both the server and a plain model, which is written from
// the spec and NOTES.md, in whole numbers, and calls none of the server's code.
import keys
import server/scenarios { TestClient }
import ./workshop {
  Shop, ask_for, confirm, correct_to, declare, hand_back, manager, settle, with_workshop,
}

with scenarios, Keys, keys.KeyChecks = workshop.test_keys()

type Smith = ann | bo

table Alloy | id: Int | ten_thousandths: Int {
  rich      | 1       | 7500
  poor      | 2       | 5850
}

table Job | id: Int | percent: Int {
  ring    | 1       | 2
  chain   | 2       | 0
}

// These lie on both sides of 2% of the first.
table Amount  | milligrams: Int {
  whole       | 100_000
  just_enough | 98_000
  just_short  | 97_999
  scraps      | 2_000
  speck       | 1
}

data Metal { alloy: Alloy, amount: Amount }

// Counts back from the latest issue or weighing, and wraps around.
type Back = Int where 0 <= it <= 2

type Action =
  | sign_out(Smith, Job)
  | confirm_issue(Smith, Metal)
  | give_back(Back, Metal)
  | declare_only(Back)
  | correct(Back, Metal)
  | settle(Back)

type Actions = List<Action> where it.size <= 24

// Fine weights are in ten-millionths of a gram.
fn Metal.fine(self) -> Int { @amount.milligrams * @alloy.ten_thousandths }
fn Metal.grams(self) -> Text { decimal(@amount.milligrams, 3) }

fn decimal(units: Int, places: Int) -> Text {
  (sign, one) = (if units < 0 { "-" } else { "" }, 10.pow(places))
  "{sign}{units.abs() / one}.{(units.abs() % one).zero_pad(places)}"
}

data Issue { id: Int, smith: Smith, job: Job, settled: Int = 0, has_unweighed_return: Bool = false }

// Only the latest weighing of each lot of metal.
data Weighing { id: Int, issue_id: Int, is_return: Bool, metal: Metal }

data Model { requests: List<Issue> = [], issues: List<Issue> = [], weighings: List<Weighing> = [] }

fn Model.total(self, issue: Issue, is_return: Bool) -> Int {
  @weighings
    .filter(each => each.issue_id == issue.id and each.is_return == is_return)
    .sum(each => each.metal.fine())
}

fn Model.missing(self, issue: Issue) -> Int { @total(issue, false) - @total(issue, true) }

fn Model.is_accounted_for(self, issue: Issue) -> Bool {
  missing = @missing(issue)
  missing.abs() * 100 <= @total(issue, false) * issue.job.percent
    or (missing.sign() == issue.settled.sign() and missing.abs() <= issue.settled.abs())
}

fn Model.is_clear(self, smith: Smith) -> Bool {
  @issues.all(issue => issue.smith != smith or @is_accounted_for(issue))
}

fn Model.lost(self, smith: Smith) -> Int {
  @issues
    .filter(issue => issue.smith == smith and @is_accounted_for(issue))
    .sum(issue => max(@missing(issue), 0))
}

fn client(shop: Shop, smith: Smith) -> TestClient {
  if smith is :ann { shop.ann } else { shop.bo }
}

fn position(size: Int, back: Back) -> Int? {
  if size == 0 { none } else { size - 1 - back % size }
}

fn Model.act(edit self, shop: Shop, action: Action) {
  match action {
    :sign_out(smith, job) => {
      is_allowed = @is_clear(smith) and not @requests.any(request => request.smith == smith)
      reply = ask_for(client(shop, smith), "1", job_id: job.id)
      expect reply.status() == if is_allowed { 201 } else { 409 }
      if is_allowed { @requests.push(Issue { id: reply.int_at("id"), smith, job }) }
    }
    :confirm_issue(smith, metal) => {
      at = @requests.find_where(request => request.smith == smith) else return
      issue_id = @requests[at].id
      reply = confirm(shop.sam, "/issues/{issue_id}", metal.grams(), metal.alloy.id)
      expect reply.status() == if @is_clear(smith) { 201 } else { 409 }
      if not @is_clear(smith) { return }
      @issues.push(@requests.remove(at))
      @weighings.push(Weighing {
        id: reply.int_at("weighing.id"),
        issue_id,
        is_return: false,
        metal,
      })
    }
    :give_back(back, metal) => {
      issue = @issues[position(@issues.size, back) else return]
      reply = hand_back(shop, client(shop, issue.smith), issue.id, metal.grams(), metal.alloy.id)
      id = reply.int_at("weighing.id")
      @weighings.push(Weighing { id, issue_id: issue.id, is_return: true, metal })
    }
    :declare_only(back) => {
      edit issue = @issues[position(@issues.size, back) else return]
      expect declare(client(shop, issue.smith), issue.id, "100").status() == 201
      issue.has_unweighed_return = true
    }
    :correct(back, metal) => {
      edit weighing = @weighings[position(@weighings.size, back) else return]
      reply = correct_to(shop.sam, weighing.id, metal.grams(), metal.alloy.id)
      weighing.id = reply.int_at("weighing.id")
      weighing.metal = metal
    }
    :settle(back) => {
      at = position(@issues.size, back) else return
      missing = @missing(@issues[at])
      is_allowed = not @is_accounted_for(@issues[at]) and not @issues[at].has_unweighed_return
      reply = settle(manager(), @issues[at].id, decimal(missing, 7))
      expect reply.status() == if is_allowed { 201 } else { 409 }
      if is_allowed { @issues[at].settled = missing }
    }
  }
}

fn Model.expect_same_report(self) {
  report = manager().get("/reports/losses?from=2027-03-01&to=2027-03-01")
  smiths = Smith.all.filter(smith => @issues.any(issue => issue.smith == smith))
  expect report.int_at("goldsmiths.size") == smiths.size
  for rank, most in smiths.map(smith => @lost(smith)).sorted().reversed() {
    smith = Smith.from_name(report.text_at("goldsmiths.{rank}.name")) else panic("a stranger")
    own = @issues.filter(issue => issue.smith == smith)
    issued = own.sum(issue => @total(issue, false))
    returned = own.sum(issue => @total(issue, true))
    surplus = own.sum(issue => max(-@missing(issue), 0))
    expect @lost(smith) == most
    for (field, units) in [
      ("issued_fine", issued),
      ("returned_fine", returned),
      ("lost_fine", most),
      ("surplus_fine", surplus),
      ("outstanding_fine", issued + surplus - returned - most),
    ] {
      expect report.json_at("goldsmiths.{rank}.totals.{field}") == decimal(units, 7)
    }
  }
}

// Ann starts with metal at her bench, so that most actions have something to act on.
const opening: List<Action> = [
  :sign_out(:ann, :ring),
  :confirm_issue(:ann, Metal { alloy: :rich, amount: :whole }),
  :sign_out(:bo, :chain),
]

test "the server agrees with a plain model of the workshop" (actions: Actions) {
  set_time_limit(5m)
  with_workshop(shop => {
    var model = Model {}
    for action in opening + actions {
      model.act(shop, action)
      model.expect_same_report()
    }

    for smith in Smith.all { model.act(shop, :sign_out(smith, :ring)) }
  })
}
