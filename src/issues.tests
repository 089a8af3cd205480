import keys
import tasks
import server/scenarios
import ./direct { database_refuses }
import ./workshop {
  ask_for, conflict, hand_back, hand_out, manager, replace_job, ring, with_workshop,
}

with scenarios, Keys, keys.KeyChecks = workshop.test_keys()

test "only a goldsmith signs metal out, and only some metal that exists" {
  with_workshop(shop => {
    expect ask_for(shop.sam, "10").status() == 403 and ask_for(manager(), "10").status() == 403
    for grams in ["0", "-1", "1.0005", "1000000.001"] {
      expect ask_for(shop.ann, grams).text_at("field") == "grams"
    }

    expect ask_for(shop.ann, "10", alloy_id: 99).text_at("field") == "alloy_id"
    expect ask_for(shop.ann, "10", job_id: 99).text_at("field") == "job_id"
    expect ask_for(shop.ann, "10").text_at("stage") == "pending"
  })
}

test "of requests that arrive together, only one is taken" {
  with_workshop(shop => {
    statuses = tasks.map_index(4, _ => ask_for(shop.ann, "10").status())
    expect statuses.sorted() == [201, 409, 409, 409]
    expect ask_for(shop.bo, "10").status() == 201
  })
}

test "a canceled issue stays on record, and makes way for another" {
  with_workshop(shop => {
    id = ask_for(shop.ann, "10").int_at("id")
    expect conflict(ask_for(shop.ann, "12")) == "issue_pending"
    expect shop.sam.post("/issues/{id}/cancel", "").int_at("canceled_by") == 4
    expect conflict(shop.ann.post("/issues/{id}/cancel", "")) == "canceled"
    expect ask_for(shop.ann, "12").status() == 201
    expect shop.ann.get("/issues").int_at("items.size") == 2
    expect shop.sam.get("/issues?stage=pending").json_at("items.0.signed_grams") == "12.000"
  })
}

test "a goldsmith can't see or cancel another's issue" {
  with_workshop(shop => {
    id = ask_for(shop.ann, "10").int_at("id")
    expect shop.bo.get("/issues/{id}").status() == 404
    expect shop.bo.get("/issues?goldsmith_id=2").int_at("items.size") == 0
    expect shop.bo.post("/issues/{id}/cancel", "").status() == 404
    expect shop.sam.get("/issues?goldsmith_id=2").int_at("items.size") == 1
  })
}

test "a new allowance applies only to later issues" {
  with_workshop(shop => {
    id = ask_for(shop.ann, "10").int_at("id")
    replace_job(ring, "ring", "5")
    expect shop.ann.get("/issues/{id}").json_at("allowed_loss_percent") == "2.00"
    expect ask_for(shop.bo, "10").json_at("allowed_loss_percent") == "5.00"
    expect database_refuses(
      "allowance_follows_a_pending_move",
      "update issue set allowed_loss_percent = 9",
    )
  })
}

test "the database doesn't let an issue be put back with a larger allowance" {
  with_workshop(shop => {
    _ = hand_back(shop.sam, shop.ann, hand_out(shop.sam, shop.ann, "10"), "1")
    is_refused = database_refuses(
      "issue_stays",
      """
        with gone as (delete from issue returning *)
        insert into issue (id, goldsmith_id, job_id, stage,
          issued_fine, returned_fine, allowed_loss_percent, standing)
        select id, goldsmith_id, job_id, stage,
          issued_fine, returned_fine, 99, 'matched' from gone
        """,
    )

    expect conflict(ask_for(shop.ann, "1")) == "metal_withheld"
    expect is_refused
  })
}

test "a list comes in pages, newest first, and the next page is still only the caller's" {
  with_workshop(shop => {
    for goldsmith in [shop.ann, shop.bo, shop.ann] {
      _ = goldsmith.post("/issues/{ask_for(goldsmith, "1").int_at("id")}/cancel", "")
    }

    first = shop.ann.get("/issues?limit=1")
    rest = shop.ann.get("/issues?after={first.text_at("next")}")
    expect first.int_at("items.0.id") == 3
    expect rest.int_at("items.size") == 1 and rest.int_at("items.0.id") == 1
  })
}
