import keys
import server/scenarios
import ./direct { database_refuses }
import ./workshop { ask_for, conflict, declare, hand_out, with_workshop }

with scenarios, Keys, keys.KeyChecks = workshop.test_keys()

test "a declared return counts for nothing by itself" {
  with_workshop(shop => {
    id = hand_out(shop.sam, shop.ann, "10")
    expect declare(shop.ann, id, "10").text_at("stage") == "pending"
    expect shop.ann.get("/issues/{id}").json_at("balance.returned_fine") == "0.0000000"
    expect conflict(ask_for(shop.ann, "1")) == "metal_withheld"
    expect shop.sam.get("/returns?stage=pending").int_at("items.size") == 1
  })
}

test "a return is for metal that has left the safe" {
  with_workshop(shop => {
    id = ask_for(shop.ann, "10").int_at("id")
    expect conflict(declare(shop.ann, id, "10")) == "not_confirmed"
    expect declare(shop.ann, 99, "10").status() == 404
  })
}

test "the storekeeper may declare or cancel a goldsmith's return, and another goldsmith may not" {
  with_workshop(shop => {
    id = hand_out(shop.sam, shop.ann, "10")
    expect declare(shop.bo, id, "1").status() == 404
    declared = declare(shop.sam, id, "1")
    expect declared.int_at("goldsmith_id") == 2 and declared.int_at("declared_by") == 4

    path = "/returns/{declared.int_at("id")}/cancel"
    expect shop.bo.get("/returns").int_at("items.size") == 0
    expect shop.bo.post(path, "").status() == 404
    expect shop.sam.post(path, "").int_at("canceled_by") == 4
    expect conflict(shop.ann.post(path, "")) == "canceled"
    expect shop.ann.get("/returns?issue_id={id}").text_at("items.0.stage") == "canceled"
  })
}

test "the database never lets a canceled return be revived, or one be put on another's issue" {
  with_workshop(shop => {
    _ = declare(shop.ann, hand_out(shop.sam, shop.ann, "10"), "1")
    expect database_refuses(
      "metal_return_issue_id_goldsmith_id_fkey",
      "update metal_return set goldsmith_id = 3",
    )
    expect shop.ann.post("/returns/1/cancel", "").status() == 200
    expect database_refuses(
      "only_a_pending_return_changes",
      "update metal_return set stage = 'pending', canceled_by = null",
    )
  })
}

test "a retry doesn't declare a return twice, even if a reply is lost" {
  with_workshop(shop => {
    id = hand_out(shop.sam, shop.ann, "10")
    ann = shop.ann.with_header("idempotency-key", "k")
    _ = simulate(only: [:lost_reply], () => declare(ann, id, "5"))
    expect declare(ann, id, "5").status() == 201
    expect ann.get("/returns").int_at("items.size") == 1
  })
}
