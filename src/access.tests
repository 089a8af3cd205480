import keys
import tasks
import server/scenarios { TestClient, anonymous, served_routes, wait }
import server/test_db
import server/two_worlds
import ./workshop {
  Shop, ask_for, correct_to, declare, hand_back, hand_out, hire, ids_by_pages, ids_in, leave_short,
  manager, move_to, open_shop, settle, with_server, with_token, with_workshop,
}

with scenarios, Keys, keys.KeyChecks = workshop.test_keys()

const everyone: List<Role> = [:goldsmith, :storekeeper, :manager]

// Who may call each route, as README.md has it. A route that's missing here fails the test.
fn roles_for(route: Str) -> List<Role> {
  match route {
    "POST /people" | "POST /people/:id/token" | "DELETE /people/:id/token" => [:manager]
    "POST /alloys" | "PUT /alloys/:id" | "POST /jobs" | "PUT /jobs/:id" => [:manager]
    "POST /issues/:id/settlements" | "GET /reports/losses" | "GET /token-changes" => [:manager]
    "POST /issues" => [:goldsmith]
    "POST /issues/:id/confirm" | "POST /returns/:id/confirm" => [:storekeeper]
    "POST /weighings/:id/corrections" | "POST /issues/:id/move" => [:storekeeper, :manager]
    "POST /issues/:id/returns" | "POST /issues/:id/cancel" | "POST /returns/:id/cancel" => everyone
    "GET /issues" | "GET /issues/:id" | "GET /returns" | "GET /weighings" => everyone
    "GET /settlements" | "GET /me" | "GET /people" | "GET /alloys" | "GET /jobs" => everyone
    else => panic("say here who may call {route}")
  }
}

// The access test in main.tests takes a 401 for a refusal, so a token that had stopped working
// would pass there. This one tells the two apart.
test "every route lets in exactly its own roles, and nobody who has left" {
  with_workshop(shop => {
    leaver = hire("former manager", :manager)
    expect manager().delete("/people/{leaver.get("/me").int_at("id")}/token").status() == 204
    workers = [(Role.goldsmith, shop.ann), (Role.storekeeper, shop.sam), (Role.manager, manager())]

    for (method, pattern) in served_routes() {
      if pattern == "/healthz" { continue }
      (route, path) = ("{method} {pattern}", pattern.replace(":id", "99"))
      for outsider in [anonymous(), leaver] {
        expect outsider.call(method, path, "").status() == 401
      }

      // With no body and no such record, a caller who's let in may still get a 400 or a 404.
      statuses = workers.map(((role, client)) => (role, client.call(method, path, "").status()))
      expect statuses.all(((_, status)) => status is 200 | 400 | 403 | 404)
      admitted = statuses.filter(((_, status)) => status != 403).map(((role, _)) => role)
      expect (route, admitted) == (route, roles_for(route))
    }
  })
}

// These only work once, so the access test in main.tests can't replay them as somebody else.
table OneOff | path: Str                    | body: Str {
  issue      | "/issues/:id/confirm"        | `{"alloy_id":1,"grams":5}`
  returned   | "/returns/:id/confirm"       | `{"alloy_id":1,"grams":1}`
  correction | "/weighings/:id/corrections" | `{"alloy_id":1,"grams":10,"reason":"misread"}`
  settlement | "/issues/:id/settlements"    | `{"missing_fine":1.5,"reason":"paid for"}`
  moved      | "/issues/:id/move"           | `{"job_id":2,"reason":"wrong job"}`
}

// Gives Ann a record that the route would change, and returns its id.
fn OneOff.prepare(self, shop: Shop) -> Int {
  if self is :issue { return ask_for(shop.ann, "5").int_at("id") }
  id = leave_short(shop.sam, shop.ann)
  match self {
    :returned => declare(shop.ann, id, "1").int_at("id")
    :correction => 2  // The return's weighing.
    else => id
  }
}

fn rows_of(tables: List<Text>) -> List<List<List<Text?>>> {
  tables.map(name => test_db.rows("""
    select query_to_xml(format('select * from %I order by 1, 2, 3', {name}::text), true, false, '')::text
    """))
}

test "a good request to confirm, correct, settle or move does and shows nothing from the wrong role" {
  route = each(OneOff.all)
  managers_tables: List<Text> = ["alloy", "job", "person", "settlement", "token_change"]
  all_tables =
    managers_tables + ["issue", "issue_move", "issue_part", "lot", "metal_return", "weighing"]
  with_workshop(shop => {
    path = route.path.replace(":id", "{route.prepare(shop)}")
    allowed = roles_for("POST {route.path}")
    (before, managers_before) = (rows_of(all_tables), rows_of(managers_tables))
    workers: List<(Role, TestClient)> = [
      (:goldsmith, shop.ann),
      (:goldsmith, shop.bo),
      (:storekeeper, shop.sam),
      (:manager, manager()),
    ]
    for (role, client) in workers {
      if allowed.has(role) { continue }
      refusal = client.post(path, route.body)
      expect refusal.status() == 403
      expect refusal.body == client.post(route.path.replace(":id", "99"), route.body).body
      expect rows_of(all_tables) == before
    }

    // The request was good, and the storekeeper's leaves what's the manager's alone.
    is_keepers = allowed.has(:storekeeper)
    accepted = (if is_keepers { shop.sam } else { manager() }).post(path, route.body)
    expect accepted.status() == if route is :moved { 200 } else { 201 }
    expect rows_of(all_tables) != before
    expect (rows_of(managers_tables) == managers_before) == is_keepers
  })
}

// The request's headers arrive while its token is good, and the end of its body once it isn't. With
// such a body, a caller who's let in would get a 2xx, a 400 or a 404.
test "no route lets in a token that has ended since the request began" {
  set_time_limit(2m)
  ending = each("DELETE", "POST")
  with_server(() => {
    for (method, pattern) in served_routes() {
      if pattern == "/healthz" { continue }
      route = "{method} {pattern}"
      for role in roles_for(route) {
        leaver = hire("leaver", role)
        id = leaver.get("/me").int_at("id")
        (late, ended) = tasks.all(
          () => leaver.with_slow_body(600ms).call(method, pattern.replace(":id", "{id}"), "\{   }"),
          () => {
            wait(200ms)
            manager().call(ending, "/people/{id}/token", "")
          },
        )

        expect ended.status() == if ending == "DELETE" { 204 } else { 201 }
        expect (route, role, late.status()) == (route, role, 401)
      }
    }
  })
}

test "every page of a list has only the goldsmith's own records, and none is skipped" {
  with_workshop(shop => {
    for goldsmith in [shop.bo, shop.ann, shop.bo, shop.ann, shop.bo] {
      expect settle(manager(), leave_short(shop.sam, goldsmith), "1.5").status() == 201
    }

    lists: List<(Text, List<Int>, List<Int>)> = [
      ("/issues", [4, 2], [5, 3, 1]),
      ("/returns", [4, 2], [5, 3, 1]),
      ("/settlements", [4, 2], [5, 3, 1]),
      ("/weighings", [8, 7, 4, 3], [10, 9, 6, 5, 2, 1]),
    ]

    for (path, anns, bos) in lists {
      expect ids_by_pages(shop.ann, path) == anns and ids_by_pages(shop.bo, path) == bos
      expect ids_by_pages(shop.sam, path) == (anns + bos).sorted().reversed()

      // A cursor that was given to someone else brings none of their rights with it.
      for other in [shop.bo, shop.sam] {
        after = other.get("{path}?limit=1").text_at("next")
        expect ids_in(shop.ann.get("{path}?after={after}")) == anns
      }
    }

    for path in ["/returns", "/settlements", "/weighings"] {
      expect ids_by_pages(shop.ann, path, "&issue_id=3").is_empty()
    }

    expect ids_by_pages(shop.bo, "/weighings", "&issue_id=3") == [6, 5]
    expect ids_by_pages(shop.bo, "/returns", "&issue_id=3") == [3]
    expect ids_by_pages(shop.bo, "/settlements", "&issue_id=3") == [3]
  })
}

test "a goldsmith who reuses another's idempotency key isn't sent their reply" {
  with_workshop(shop => {
    expect ask_for(shop.ann.with_header("idempotency-key", "k"), "10").int_at("goldsmith_id") == 2
    expect ask_for(shop.bo.with_header("idempotency-key", "k"), "10").int_at("goldsmith_id") == 3
  })
}

test "a retry with a new token gets the first reply, and one with the old token gets nothing" {
  with_workshop(shop => {
    first = ask_for(shop.ann.with_header("idempotency-key", "k"), "10")
    ann = with_token("ann", manager().post("/people/2/token", "").text_at("token"))
    expect ask_for(ann.with_header("idempotency-key", "k"), "10").body == first.body
    expect ask_for(shop.ann.with_header("idempotency-key", "k"), "10").status() == 401
  })
}

// Ids count everyone's records, so that Ann has some isn't a secret. What's in them is. So both
// worlds have as many of each kind, but differ in weights, alloys, stages and standings.
test "nothing that Bo is sent, even a refusal, depends on what's in Ann's records" {
  set_time_limit(5m)
  two_worlds.run(with_server, worlds => {
    shop = open_shop()
    expect settle(manager(), leave_short(shop.sam, shop.bo), "1.5").status() == 201
    _ = worlds.secretly_either(
      owner: shop.ann,
      outsiders: [shop.bo, anonymous()],
      () => {
        id = leave_short(shop.sam, shop.ann)
        _ = settle(manager(), id, "1.5")
        next = ask_for(shop.ann, "5")
        _ = declare(shop.ann, id, "1")
        _ = correct_to(shop.sam, 4, "9")
        _ = move_to(shop.sam, id, workshop.chain)
        next
      },
      () => {
        id = hand_out(shop.sam, shop.ann, "20", workshop.gold_14k, workshop.chain)
        _ = hand_back(shop.sam, shop.ann, id, "30", workshop.gold_14k)
        _ = settle(manager(), id, "-5.85")
        next = shop.ann.post("/issues/{ask_for(shop.ann, "7").int_at("id")}/cancel", "")
        _ = shop.ann.post("/returns/{declare(shop.ann, id, "2").int_at("id")}/cancel", "")
        _ = correct_to(shop.sam, 4, "3")
        _ = move_to(shop.sam, id, workshop.ring, "it was a ring")
        next
      },
    )

    for id in 1..=3 {
      _ = declare(shop.bo, id, "1")
      _ = move_to(shop.bo, id, workshop.chain)
      _ = shop.bo.post("/issues/{id}/cancel", "")
      _ = shop.bo.post("/returns/{id}/cancel", "")
    }

    _ = ask_for(shop.bo, "1")
    worlds.also_get(["/issues?standing=outstanding", "/issues?stage=pending", "/returns?limit=1"])
  })
}
