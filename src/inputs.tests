// What the report and the lists take in a query.
import keys
import server/scenarios { anonymous, served_routes }
import ./workshop {
  ask_for, ids_by_pages, ids_in, losses_path, manager, refused_field, with_server, with_workshop,
}

with scenarios, Keys, keys.KeyChecks = workshop.test_keys()

test "a filter that's misspelled, or belongs to another list, is refused by name" {
  with_workshop(_ => {
    asked: List<(Text, Text)> = [
      (losses_path("job=2"), "job"),
      (losses_path("limit=5"), "limit"),
      ("/reports/losses?form=2027-03-01&to=2027-03-31", "form"),
      ("/returns?goldsmith_id=2", "goldsmith_id"),
      ("/issues?status=outstanding", "status"),
      ("/weighings?issue=1", "issue"),
      ("/people?role=", "role"),
      ("/jobs?Limit=1", "Limit"),
    ]
    for (path, name) in asked { expect refused_field(manager().get(path)) == name }
  })
}

test "a name is judged as it's decoded, and a value with no name is refused" {
  with_workshop(shop => {
    _ = ask_for(shop.bo, "5")
    expect manager().get("/issues?job%5Fid=2&&").json_at("items") == "[]"
    expect refused_field(manager().get("/issues?limit=5&job+id=2")) == "job id"
    expect manager().get("/issues?=2").status() == 400
  })
}

test "a caller who may not ask is told that first" {
  with_workshop(shop => {
    for path in [losses_path("job=2"), "/token-changes?person=2"] {
      expect shop.bo.get(path).status() == 403 and anonymous().get(path).status() == 401
    }
  })
}

test "a list takes its own names even if they're empty, and other routes take any" {
  with_workshop(shop => {
    expect shop.bo.post("/issues?x=1", `{"job_id":1,"alloy_id":1,"grams":5}`).status() == 201
    expect manager().get("/issues?job_id=&limit=5").int_at("items.size") == 1
    for path in ["/me?x=1", "/issues/1?x=1", "/healthz?x=1"] {
      expect manager().get(path).status() == 200
    }
  })
}

test "people and alloys are listed oldest first and jobs newest first, up to 100 to a page" {
  with_workshop(_ => {
    lists: List<(Text, List<Text>, List<Int>)> = [
      ("/people", ["Manager", "ann", "bo", "sam"], [1, 2, 3, 4]),
      ("/alloys", ["18k", "14k"], [1, 2]),
      ("/jobs", ["chain", "ring"], [2, 1]),
    ]
    for (path, names, ids) in lists {
      page = manager().get(path)
      expect List.filled_by(page.int_at("items.size"), at => page.text_at("items.{at}.name"))
        == names
      expect ids_in(page) == ids and ids_by_pages(manager(), path) == ids
      expect manager().get("{path}?limit=100").status() == 200
      for limit in [0, 101] {
        expect refused_field(manager().get("{path}?limit={limit}")) == "limit"
      }
    }
  })
}

// ## Every route that reads

// The names that each takes, as README.md has them, or none if it isn't a list or the report. A
// route that's missing here fails the tests.
fn names_for(pattern: Str) -> List<Str>? {
  filters: List<Str> = match pattern {
    "/me" | "/issues/:id" | "/healthz" => return none
    "/reports/losses" => return ["from", "to", "job_id", "alloy_id", "rank"]
    "/issues" => ["goldsmith_id", "job_id", "standing", "stage"]
    "/returns" => ["issue_id", "stage"]
    "/weighings" | "/settlements" => ["issue_id"]
    "/token-changes" => ["person_id"]
    "/people" | "/alloys" | "/jobs" => []
    else => panic("say here which names {pattern} takes")
  }

  filters + ["after", "limit"]
}

fn lists() -> List<Text> {
  served_routes().filter_map(((method, pattern)) => {
    if method == "GET" and names_for(pattern) is not none { pattern } else { none }
  })
}

// The name is either taken or refused, and never ignored. No name has "?" as a good value, so one
// that's read gets 400 for that too.
fn expect_not_ignored(pattern: Str, name: Str) {
  start = if pattern == "/reports/losses" { "{losses_path()}&" } else { "{pattern}?" }
  asked = "{start}{name.percent_encode()}"
  expect (asked, manager().get("{asked}=%3F").status()) == (asked, 400)
  if names_for(pattern)?.has(name) == true { return }

  for ending in ["", "=", "=1"] { expect refused_field(manager().get(asked + ending)) == name }
}

test "no list ignores one of its own names, or another list's" {
  with_server(() => {
    names = Set.of(lists().flat_map(pattern => names_for(pattern) else []))
    for pattern in lists() {
      for name in names { expect_not_ignored(pattern, name) }
    }
  })
}

type QueryName = Text where 1 <= it.size <= 100

test "no list ignores any other name" (name: QueryName) {
  set_time_limit(2m)
  with_server(() => {
    for pattern in lists() { expect_not_ignored(pattern, name) }
  })
}

test "every list takes each of its own names" {
  with_server(() => {
    for pattern in lists() {
      query = names_for(pattern)?.map(name => match name {
        "from" | "to" => "{name}=2027-03-01"
        "rank" => "rank=lost"
        "limit" => "limit=5"
        else => "{name}="
      })

      expect (pattern, manager().get("{pattern}?{query?.join("&") else ""}").status())
        == (pattern, 200)
    }
  })
}
