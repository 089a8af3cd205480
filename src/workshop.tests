// What the tests of the routes share. Each runs the real server beside an empty database, on a
// simulated network and a clock that starts on 2027-03-01.
import json
import keys { FakeKeys }
import server/db { Schema }
import server/scenarios { Reply, TestClient, as_user }
import server/test_db
import ./access { Role }
import ./database
import ./gold { FineGrams }
import ./main

const manager_token: Str = "the manager's token for tests"

// The test database accepts any client, so its password is empty.
pub fn test_keys() -> FakeKeys {
  FakeKeys.with_keys([("DATABASE_URL", "".bytes), ("MANAGER_TOKEN", manager_token.bytes)])
}

pub fn with_server(scene: fn()) { test_db.run(main.main, database.Migrations.steps, scene) }

pub fn with_token(name: Str, token: Str) -> TestClient {
  as_user(name).with_header("authorization", "Bearer {token}")
}

pub fn manager() -> TestClient { with_token("manager", manager_token) }

// Returns their id.
pub fn add_person(name: Str, role: Role) -> Int {
  body = json.object().text("name", name).text("role", role.name).finish()
  manager().post("/people", body).int_at("id")
}

pub fn hire(name: Str, role: Role) -> TestClient {
  with_token(name, manager().post("/people/{add_person(name, role)}/token", "").text_at("token"))
}

// The entries that this query finds, newest first, each as in "3 revoked by 1".
pub fn token_changes(query: Str = "") -> List<Text> {
  page = manager().get("/token-changes?{query}")
  List.filled_by(page.int_at("items.size"), at => {
    (person_id, by) = (page.int_at("items.{at}.person_id"), page.int_at("items.{at}.changed_by"))
    "{person_id} {page.text_at("items.{at}.change")} by {by}"
  })
}

// The body that adds or replaces a job.
pub fn job_json(name: Str, percent: Str) -> Text {
  "\{\"name\":\"{name}\",\"allowed_loss_percent\":{percent}}"
}

// Returns its id.
pub fn add_job(name: Str, percent: Str) -> Int {
  added = manager().post("/jobs", job_json(name, percent))
  expect added.status() == 201
  added.int_at("id")
}

pub fn replace_job(id: Int, name: Str, percent: Str) {
  expect manager().put("/jobs/{id}", job_json(name, percent)).status() == 200
}

// Ann (2) and Bo (3) are goldsmiths, and Sam (4) is the storekeeper.
pub data Shop { ann: TestClient, bo: TestClient, sam: TestClient }

pub const gold_18k = 1  // 0.7500
pub const gold_14k = 2  // 0.5850
pub const ring = 1      // 2% may be lost.
pub const chain = 2     // Nothing may be lost.

pub fn open_shop() -> Shop {
  for alloy in [`{"name":"18k","share":0.75}`, `{"name":"14k","share":0.585}`] {
    expect manager().post("/alloys", alloy).status() == 201
  }

  expect add_job("ring", "2") == ring and add_job("chain", "0") == chain
  Shop { ann: hire("ann", :goldsmith), bo: hire("bo", :goldsmith), sam: hire("sam", :storekeeper) }
}

pub fn with_workshop(scene: fn(Shop)) { with_server(() => scene(open_shop())) }

pub fn ask_for(
  goldsmith: TestClient,
  grams: Str,
  alloy_id: Int = gold_18k,
  job_id: Int = ring,
) -> Reply {
  goldsmith.post("/issues", "\{\"job_id\":{job_id},\"alloy_id\":{alloy_id},\"grams\":{grams}}")
}

// `path` is an issue's or a return's.
pub fn confirm(client: TestClient, path: Str, grams: Str, alloy_id: Int = gold_18k) -> Reply {
  client.post("{path}/confirm", "\{\"alloy_id\":{alloy_id},\"grams\":{grams}}")
}

// Signs metal out and has it confirmed. Returns the issue's id.
pub fn hand_out(
  keeper: TestClient,
  goldsmith: TestClient,
  grams: Str,
  alloy_id: Int = gold_18k,
  job_id: Int = ring,
) -> Int {
  id = ask_for(goldsmith, grams, alloy_id, job_id).int_at("id")
  confirm(keeper, "/issues/{id}", grams, alloy_id).int_at("issue.id")
}

pub fn declare(
  client: TestClient,
  issue_id: Int,
  grams: Str,
  alloy_id: Int = gold_18k,
  kind: Str = "finished",
) -> Reply {
  body = "\{\"kind\":\"{kind}\",\"alloy_id\":{alloy_id},\"grams\":{grams}}"
  client.post("/issues/{issue_id}/returns", body)
}

// Declares a return and has it confirmed. The reply has its `weighing` and its `issue`.
pub fn hand_back(
  keeper: TestClient,
  goldsmith: TestClient,
  issue_id: Int,
  grams: Str,
  alloy_id: Int = gold_18k,
  kind: Str = "finished",
) -> Reply {
  id = declare(goldsmith, issue_id, grams, alloy_id, kind).int_at("id")
  confirm(keeper, "/returns/{id}", grams, alloy_id)
}

// Leaves the goldsmith an issue with 1.5 g of fine gold missing, and returns its id. That takes two
// weighings: 10 g issued, and then 8 g returned.
pub fn leave_short(keeper: TestClient, goldsmith: TestClient) -> Int {
  hand_back(keeper, goldsmith, hand_out(keeper, goldsmith, "10"), "8").int_at("issue.id")
}

// Some lots, each as its alloy's id and its grams.
pub type Metal = List<(Int, Text)>

// The member `lots` of a request's body.
pub fn lots_json(metal: Metal) -> Text {
  items = metal.map(((alloy_id, grams)) => "\{\"alloy_id\":{alloy_id},\"grams\":{grams}}")
  "\"lots\":[{items.join(",")}]"
}

pub fn ask_for_lots(goldsmith: TestClient, metal: Metal, job_id: Int = ring) -> Reply {
  goldsmith.post("/issues", "\{\"job_id\":{job_id},{lots_json(metal)}}")
}

pub fn declare_lots(
  client: TestClient,
  issue_id: Int,
  metal: Metal,
  kind: Str = "finished",
) -> Reply {
  client.post("/issues/{issue_id}/returns", "\{\"kind\":\"{kind}\",{lots_json(metal)}}")
}

pub fn confirm_lots(client: TestClient, path: Str, metal: Metal) -> Reply {
  client.post("{path}/confirm", "\{{lots_json(metal)}}")
}

// Signs these lots out and has them confirmed. The reply has their `weighings` and their `issue`.
pub fn hand_out_lots(keeper: TestClient, goldsmith: TestClient, metal: Metal) -> Reply {
  confirm_lots(keeper, "/issues/{ask_for_lots(goldsmith, metal).int_at("id")}", metal)
}

// The same for a return.
pub fn hand_back_lots(
  keeper: TestClient,
  goldsmith: TestClient,
  issue_id: Int,
  metal: Metal,
  kind: Str = "finished",
) -> Reply {
  id = declare_lots(goldsmith, issue_id, metal, kind).int_at("id")
  confirm_lots(keeper, "/returns/{id}", metal)
}

pub fn correct_to(
  client: TestClient,
  weighing_id: Int,
  grams: Str,
  alloy_id: Int = gold_18k,
) -> Reply {
  body = "\{\"alloy_id\":{alloy_id},\"grams\":{grams},\"reason\":\"misread\"}"
  client.post("/weighings/{weighing_id}/corrections", body)
}

pub fn settle(client: TestClient, issue_id: Int, missing_fine: Str) -> Reply {
  body = "\{\"missing_fine\":{missing_fine},\"reason\":\"lost in the polishing\"}"
  client.post("/issues/{issue_id}/settlements", body)
}

pub fn move_to(client: TestClient, issue_id: Int, job_id: Int, reason: Str = "wrong job") -> Reply {
  body = json.object().put("job_id", job_id).text("reason", reason).finish()
  client.post("/issues/{issue_id}/move", body)
}

// Moves an issue that's on the ring to the chain, and back, and so on, until it has this many
// moves.
pub fn move_to_and_fro(keeper: TestClient, issue_id: Int, count: Int) {
  for number in 1..=count {
    expect move_to(keeper, issue_id, if number % 2 == 1 { chain } else { ring }).status() == 200
  }
}

// The standing of the issue in a change's reply.
pub fn standing(reply: Reply) -> Text { reply.text_at("issue.balance.standing") }

// That issue's standing and its missing_fine, as in "settled 1.5000000".
pub fn outcome(reply: Reply) -> Text {
  "{standing(reply)} {reply.json_at("issue.balance.missing_fine")}"
}

// How an issue stands now, as in "matched: 0.15 missing, 0.3 allowed".
pub fn verdict(issue_id: Int) -> Text {
  issue = manager().get("/issues/{issue_id}")
  missing = fine_at(issue, "balance.missing_fine")
  allowed = fine_at(issue, "balance.allowance_fine")
  "{issue.text_at("balance.standing")}: {missing} missing, {allowed} allowed"
}

// An issue's by_alloy, each entry as in "alloy 1: 0.15 of 9" for what's missing and what was
// issued.
pub fn by_alloy(issue_id: Int) -> List<Text> {
  issue = manager().get("/issues/{issue_id}")
  List.filled_by(issue.int_at("balance.by_alloy.size"), at => {
    path = "balance.by_alloy.{at}"
    (missing, issued) =
      (fine_at(issue, "{path}.missing_fine"), fine_at(issue, "{path}.issued_fine"))
    "alloy {issue.int_at("{path}.alloy_id")}: {missing} of {issued}"
  })
}

// An issue's moves, oldest first, each as in "1 to 2 by 4" for its jobs and who made it.
pub fn moves(issue_id: Int) -> List<Text> {
  issue = manager().get("/issues/{issue_id}")
  List.filled_by(issue.int_at("moves.size"), at => {
    (from, to) = (issue.int_at("moves.{at}.from_job_id"), issue.int_at("moves.{at}.to_job_id"))
    "{from} to {to} by {issue.int_at("moves.{at}.moved_by")}"
  })
}

// The report's path, which is for March unless it's given other days. `filter` is as in "job_id=1".
pub fn losses_path(filter: Str = "", from: Str = "2027-03-01", to: Str = "2027-03-31") -> Text {
  path = "/reports/losses?from={from}&to={to}"
  if filter.is_empty() { path } else { "{path}&{filter}" }
}

pub fn losses(filter: Str = "", from: Str = "2027-03-01", to: Str = "2027-03-31") -> Reply {
  manager().get(losses_path(filter, from, to))
}

// The first goldsmith's lines in the report for March, and then their totals. Each is as in
// "18k: issues 1, issued 9, returned 8.85, lost 0.15", without the weights that are 0.
pub fn reported(filter: Str = "") -> List<Text> {
  report = losses(filter)
  lines = List.filled_by(report.int_at("goldsmiths.0.by_job_and_alloy.size"), at => {
    path = "goldsmiths.0.by_job_and_alloy.{at}"
    "{report.text_at("{path}.alloy")}: {totals_at(report, "{path}.totals")}"
  })

  lines + ["total: {totals_at(report, "goldsmiths.0.totals")}"]
}

fn totals_at(report: Reply, path: Str) -> Text {
  var text = "issues {report.int_at("{path}.issues")}"
  for name in ["issued", "returned", "lost", "outstanding", "surplus"] {
    fine = fine_at(report, "{path}.{name}_fine")
    if fine != "0" { text.add(", {name} {fine}") }
  }

  text
}

// A fine weight, without its trailing zeros.
pub fn fine_at(reply: Reply, path: Str) -> Text {
  json.decode<FineGrams>(reply.json_at(path)).text().without_trailing_zeros()
}

pub fn ids_in(page: Reply) -> List<Int> {
  List.filled_by(page.int_at("items.size"), at => page.int_at("items.{at}.id"))
}

// Reads a whole list, one item to a page. `filter` is empty or begins with &.
pub fn ids_by_pages(client: TestClient, path: Str, filter: Str = "") -> List<Int> {
  var ids = List<Int>(), after = ""
  loop {
    page = client.get("{path}?limit=1&after={after}{filter}")
    ids.append(ids_in(page))
    if not page.body.contains(`"next":"`) { return ids }
    after = page.text_at("next")
  }
}

// The code of a 409.
pub fn conflict(reply: Reply) -> Text {
  expect reply.status() == 409
  reply.text_at("code")
}

// The field that a 400 names.
pub fn refused_field(reply: Reply) -> Text {
  expect reply.status() == 400
  reply.text_at("field")
}
