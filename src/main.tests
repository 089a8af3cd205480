// Tests of the server as a whole, which find each route by themselves or make things fail.
import keys
import sim
import server/access_test { Customer }
import server/request_search
import server/scenarios
import server/test_db
import ./workshop {
  Metal, ask_for, ask_for_lots, confirm, correct_to, declare, declare_lots, gold_14k, gold_18k,
  hand_back, hand_out, hire, losses, manager, move_to, settle, with_server, with_workshop,
}

with scenarios, Keys, keys.KeyChecks = workshop.test_keys()

fn with_open_shop(scene: fn()) { with_workshop(_ => scene()) }

// Takes a goldsmith through every kind of record, and leaves an issue and a return pending.
fn set_up_goldsmith(name: Str) -> Customer {
  // The access test copies the set-up's first request to each route, and before it tries a read,
  // repeats the write that came just before that read here. If that's POST /people/:id/token, it
  // signs the first person hired out. So that has to be someone whom the test doesn't need.
  spare_id = hire("spare", :goldsmith).get("/me").int_at("id")
  _ = manager().delete("/people/{spare_id}/token")

  (goldsmith, keeper) = (hire(name, :goldsmith), hire("keeper", :storekeeper))
  expect keeper.get("/me").text_at("role") == "storekeeper"
  alloy = "\{\"name\":\"{name} gold\",\"share\":0.5}"
  _ = manager().put("/alloys/{manager().post("/alloys", alloy).int_at("id")}", alloy)

  id = hand_out(keeper, goldsmith, "10")
  _ = correct_to(keeper, hand_back(keeper, goldsmith, id, "7").int_at("weighing.id"), "8")
  _ = settle(manager(), id, "1.5")
  _ = move_to(keeper, id, workshop.chain)
  _ = goldsmith.post("/returns/{declare(goldsmith, id, "1").int_at("id")}/cancel", "")
  two_lots: Metal = [(gold_18k, "1"), (gold_14k, "2")]
  _ = declare_lots(goldsmith, id, two_lots)
  _ = goldsmith.post("/issues/{ask_for(goldsmith, "5").int_at("id")}/cancel", "")
  _ = ask_for_lots(goldsmith, two_lots)
  _ = losses()
  _ = manager().get("/token-changes")

  Customer {
    people: [goldsmith],
    staff: [manager(), keeper],
    staff_only: [
      "POST DELETE /people/*",
      "POST PUT /alloys/*",
      "POST PUT /jobs/*",
      "/issues/:id/confirm",
      "/returns/:id/confirm",
      "/weighings/:id/corrections",
      "/issues/:id/settlements",
      "/issues/:id/move",
      "/reports/*",
      "/token-changes",
    ],
    never_changes: [
      ([goldsmith], "select * from weighing"),
      ([goldsmith], "select * from issue_part"),
      ([goldsmith], "select * from issue_move"),
      ([goldsmith], "select * from issue where stage = 'confirmed'"),
      ([goldsmith, keeper], "select * from settlement"),
      ([goldsmith, keeper], "select * from alloy"),
      ([goldsmith, keeper], "select * from job"),
      ([goldsmith, keeper], "select id, name, role, token_hash::text from person"),
      ([goldsmith, keeper], "select * from token_change"),
    ],
  }
}

test "each route keeps goldsmiths apart, and each role to its own work" {
  set_time_limit(5m)
  access_test.run(with_open_shop, set_up_goldsmith, read_rows: test_db.rows, [
    :shared("GET /alloys"),
    :shared("GET /jobs"),
  ])
}

test "no request breaks one of the database's rules, or gets a 500" (seed: sim.Seed) {
  set_time_limit(5m)
  request_search.run(with_open_shop, seed, set_up_goldsmith)
}

test "whatever fails, a return that's confirmed again counts once" {
  set_time_limit(5m)
  with_workshop(shop => {
    id = hand_out(shop.sam, shop.ann, "10")
    path = "/returns/{declare(shop.ann, id, "10").int_at("id")}"
    sam = shop.sam.with_header("idempotency-key", "k")
    _ = simulate(() => confirm(sam, path, "10"))

    expect confirm(sam, path, "10").status() == 201
    expect shop.ann.get("/weighings").int_at("items.size") == 2
    expect shop.ann.get("/issues/{id}").json_at("balance.returned_fine") == "7.5000000"
  })
}

test "whatever fails, a move that's sent again is made once" {
  set_time_limit(5m)
  with_workshop(shop => {
    id = hand_out(shop.sam, shop.ann, "10")
    sam = shop.sam.with_header("idempotency-key", "k")
    _ = simulate(() => move_to(sam, id, workshop.chain))

    expect move_to(sam, id, workshop.chain).body == shop.ann.get("/issues/{id}").body
    expect workshop.moves(id) == ["1 to 2 by 4"]
  })
}

test "whatever fails, a token is changed exactly if there's an entry for it" {
  set_time_limit(5m)
  method = each("POST", "DELETE")
  with_server(() => {
    ann = hire("ann", :goldsmith)
    reply = simulate(() => manager().call(method, "/people/2/token", ""))

    has_ended = ann.get("/me").status() == 401
    if reply.end is :status(201 | 204) { expect has_ended }
    expect manager().get("/token-changes").int_at("items.size") == if has_ended { 2 } else { 1 }
  })
}
