import keys
import tasks
import server/scenarios
import ./direct { NewIssue, confirmed_issue, database_refuses, write_directly }
import ./workshop {
  ask_for, by_alloy, chain, confirm, conflict, correct_to, declare, gold_14k, hand_back, hand_out,
  hire, manager, standing, with_workshop,
}

with scenarios, Keys, keys.KeyChecks = workshop.test_keys()

test "the storekeeper's reading counts, and not what the goldsmith signed for" {
  with_workshop(shop => {
    id = ask_for(shop.ann, "10").int_at("id")
    expect not shop.ann.get("/issues/{id}").contains("standing")
    expect confirm(shop.sam, "/issues/{id}", "10.123", gold_14k).status() == 201

    issue = shop.ann.get("/issues/{id}")
    expect issue.json_at("signed_grams") == "10.000"
    expect issue.json_at("balance.issued_fine") == "5.9219550"
    expect issue.json_at("balance.allowance_fine") == "0.1184391"
    expect issue.text_at("balance.standing") == "outstanding"
    expect shop.ann.get("/weighings?issue_id={id}").int_at("items.0.weighed_by") == 4
    expect shop.bo.get("/weighings?issue_id={id}").int_at("items.size") == 0
  })
}

test "only the storekeeper confirms an issue, and only while it's pending" {
  with_workshop(shop => {
    path = "/issues/{ask_for(shop.ann, "10").int_at("id")}"
    for other in [shop.ann, shop.bo, manager()] { expect confirm(other, path, "1").status() == 403 }
    expect shop.ann.post("{path}/cancel", "").status() == 200
    expect conflict(confirm(shop.sam, path, "10")) == "canceled"

    id = hand_out(shop.sam, shop.ann, "10")
    expect conflict(confirm(shop.sam, "/issues/{id}", "9")) == "already_confirmed"
    expect conflict(shop.ann.post("/issues/{id}/cancel", "")) == "already_confirmed"
  })
}

test "metal is withheld from a goldsmith who has some outstanding, and from nobody else" {
  with_workshop(shop => {
    id = hand_out(shop.sam, shop.ann, "10")
    refusal = ask_for(shop.ann, "1")
    expect conflict(refusal) == "metal_withheld" and refusal.contains("Issue {id} ")
    expect ask_for(shop.bo, "1").status() == 201
    expect shop.sam.get("/issues?standing=outstanding").int_at("items.size") == 1
  })
}

test "two storekeepers and a second request, all at once, make one issue" {
  with_workshop(shop => {
    keepers = [shop.sam, hire("sue", :storekeeper)]
    path = "/issues/{ask_for(shop.ann, "10").int_at("id")}"
    statuses = simulate(only: [], () => tasks.map_index(3, i => {
      if i < 2 { confirm(keepers[i], path, "10").status() } else { ask_for(shop.ann, "5").status() }
    }))

    expect statuses.sorted() == [201, 409, 409]
    expect shop.ann.get("/issues").int_at("items.size") == 1
    expect shop.ann.get("/weighings").int_at("items.size") == 1
  })
}

test "an alloy's share is fixed once some of it has been weighed" {
  with_workshop(shop => {
    _ = hand_out(shop.sam, shop.ann, "10")
    expect conflict(manager().put("/alloys/1", `{"name":"18k","share":0.76}`)) == "share_in_use"
    expect database_refuses("weighing_alloy_id_share_fkey", "update alloy set share = 0.76")
    expect manager().put("/alloys/1", `{"name":"18k yellow","share":0.75}`).status() == 200
    expect manager().put("/alloys/2", `{"name":"14k","share":0.5833}`).status() == 200
  })
}

test "the database keeps a confirmed weight, and a balance that agrees with it" {
  with_workshop(shop => {
    _ = hand_out(shop.sam, shop.ann, "10")
    expect database_refuses("weighing_is_final", "update weighing set weighed_at = now()")
    expect database_refuses(
      "weighing_stays",
      """
        with gone as (delete from weighing), unsigned as (delete from lot),
          undivided as (delete from issue_part)
        delete from issue
        """,
    )
    expect database_refuses("issue_adds_up", "update issue set issued_fine = 7")
    expect database_refuses("standing_is_right", "update issue set standing = 'matched'")
  })
}

test "the database withholds metal by itself" {
  with_workshop(shop => {
    _ = hand_out(shop.sam, shop.ann, "10")
    expect database_refuses("metal_is_withheld", confirmed_issue(NewIssue { goldsmith_id: 2 }))
  })
}

// 65 g is worked, so 1.3 g may be missing.
test "metal is released at the very milligram that brings the loss within the allowance" {
  with_workshop(shop => {
    id = hand_out(shop.sam, shop.ann, "100")
    expect standing(hand_back(shop.sam, shop.ann, id, "60")) == "outstanding"
    expect standing(hand_back(shop.sam, shop.ann, id, "35", kind: "unused")) == "outstanding"
    expect standing(hand_back(shop.sam, shop.ann, id, "3.699", kind: "filings")) == "outstanding"
    expect conflict(ask_for(shop.ann, "1")) == "metal_withheld"
    expect standing(hand_back(shop.sam, shop.ann, id, "0.001", kind: "filings")) == "matched"
    expect ask_for(shop.ann, "1").status() == 201
  })
}

// The database works out each standing again, so if it disagreed, one of these would get a 500.
test "a surplus withholds metal from the very milligram that takes it over the allowance" {
  with_workshop(shop => {
    id = hand_out(shop.sam, shop.ann, "100")
    expect standing(hand_back(shop.sam, shop.ann, id, "102")) == "matched"
    expect standing(hand_back(shop.sam, shop.ann, id, "0.001", kind: "filings")) == "surplus"
    expect conflict(ask_for(shop.ann, "1")) == "metal_withheld"
  })
}

test "returns are compared by fine weight, and not by the scale" {
  with_workshop(shop => {
    id = hand_out(shop.sam, shop.ann, "58.5", job_id: chain)
    expect standing(hand_back(shop.sam, shop.ann, id, "58.5", gold_14k)) == "outstanding"
    last = hand_back(shop.sam, shop.ann, id, "16.5", gold_14k)
    expect standing(last) == "matched" and last.json_at("issue.balance.missing_fine") == "0.0000000"
  })
}

test "metal that comes back in crumbs adds up to exactly what went out" {
  with_workshop(shop => {
    id = hand_out(shop.sam, shop.ann, "0.007", gold_14k, chain)
    standings =
      List.filled_by(8, _ => standing(hand_back(shop.sam, shop.ann, id, "0.001", gold_14k)))
    expect standings[5..] == ["outstanding", "matched", "surplus"]
  })
}

test "a surplus withholds metal, even if it comes after the request" {
  with_workshop(shop => {
    first = hand_out(shop.sam, shop.ann, "10")
    _ = hand_back(shop.sam, shop.ann, first, "10")
    second = ask_for(shop.ann, "10").int_at("id")
    expect standing(hand_back(shop.sam, shop.ann, first, "1")) == "surplus"
    expect conflict(confirm(shop.sam, "/issues/{second}", "10")) == "metal_withheld"
  })
}

test "only the storekeeper confirms a return, and their reading counts" {
  with_workshop(shop => {
    path = "/returns/{declare(shop.ann, hand_out(shop.sam, shop.ann, "10"), "10").int_at("id")}"
    for other in [shop.ann, shop.bo, manager()] {
      expect confirm(other, path, "10").status() == 403
    }

    expect confirm(shop.sam, path, "10", alloy_id: 99).status() == 400
    expect confirm(shop.sam, path, "8").json_at("issue.balance.returned_fine") == "6.0000000"
    expect conflict(shop.ann.post("{path}/cancel", "")) == "already_confirmed"
    expect conflict(confirm(shop.sam, path, "10")) == "already_confirmed"
  })
}

test "returns that are confirmed together each count once" {
  with_workshop(shop => {
    id = hand_out(shop.sam, shop.ann, "10")
    paths = List.filled_by(2, _ => "/returns/{declare(shop.ann, id, "4").int_at("id")}")
    statuses = simulate(only: [], () => {
      tasks.map_index(4, i => confirm(shop.sam, paths[i % 2], "4").status())
    })

    expect statuses.sorted() == [201, 201, 409, 409]
    expect shop.ann.get("/issues/{id}").json_at("balance.returned_fine") == "6.0000000"
  })
}

test "an issue's returns can't total more than a tonne of fine gold" {
  with_workshop(shop => {
    id = hand_out(shop.sam, shop.ann, "1000000")
    expect standing(hand_back(shop.sam, shop.ann, id, "1000000")) == "matched"
    expect conflict(hand_back(shop.sam, shop.ann, id, "1000000")) == "too_heavy"
    expect shop.sam.get("/returns?stage=pending").int_at("items.size") == 1
  })
}

// All that confirming Ann's return of 4 g writes, but with this fine weight and by this person.
fn confirmation(fine: FineWeight, person_id: Int) -> Sql {
  """
    with confirmed as (update metal_return set stage = 'confirmed'),
      counted as (update issue set returned_fine = {fine}),
      divided as (update issue_part set missing_fine = issued_fine - {fine})
    insert into weighing
      (issue_id, goldsmith_id, return_id, alloy_id, share, grams, fine_grams, weighed_by)
    values (1, 2, 1, 1, 0.75, 4, {fine}, {person_id})
    """
}

test "the database takes a return's weight only from a storekeeper, and only unrounded" {
  with_workshop(shop => {
    _ = declare(shop.ann, hand_out(shop.sam, shop.ann, "10"), "4")
    expect database_refuses("never_their_own", confirmation(3, 2))
    expect database_refuses("storekeeper_confirms", confirmation(3, 3))
    expect database_refuses("storekeeper_confirms", confirmation(3, 1))
    expect database_refuses("nothing_is_rounded", confirmation(3.0000001, 4))
    expect database_refuses("issue_adds_up", "update issue set returned_fine = 3")
    expect database_refuses("return_is_weighed", "update metal_return set stage = 'confirmed'")
  })
}

test "a correction counts in place of the confirmed weight, which stays on record" {
  with_workshop(shop => {
    id = hand_out(shop.sam, shop.ann, "10")
    wrong = hand_back(shop.sam, shop.ann, id, "1")
    correction = correct_to(shop.sam, wrong.int_at("weighing.id"), "10")
    expect correction.json_at("issue.balance.returned_fine") == "7.5000000"
    expect ask_for(shop.ann, "1").status() == 201

    record = shop.ann.get("/weighings?issue_id={id}")
    expect record.json_at("items.1") == wrong.json_at("weighing")
    expect record.int_at("items.0.corrects_id") == wrong.int_at("weighing.id")
    expect record.text_at("items.0.reason") == "misread"
  })
}

test "a correction to an old issue withholds metal again" {
  with_workshop(shop => {
    first = hand_out(shop.sam, shop.ann, "10")
    weighing_id = hand_back(shop.sam, shop.ann, first, "10").int_at("weighing.id")
    second = hand_out(shop.sam, shop.ann, "5")
    expect standing(correct_to(manager(), weighing_id, "10", gold_14k)) == "outstanding"
    expect standing(hand_back(shop.sam, shop.ann, second, "5")) == "matched"
    expect conflict(ask_for(shop.ann, "1")) == "metal_withheld"
  })
}

test "the weight issued can be corrected, and so can a correction" {
  with_workshop(shop => {
    _ = hand_out(shop.sam, shop.ann, "10")
    expect correct_to(shop.sam, 1, "12").json_at("issue.balance.issued_fine") == "9.0000000"
    expect conflict(correct_to(shop.sam, 1, "11")) == "already_corrected"
    expect standing(correct_to(shop.sam, 2, "0")) == "matched"
  })
}

test "a correction needs a reason, and never comes from a goldsmith" {
  with_workshop(shop => {
    _ = hand_out(shop.sam, shop.ann, "10")
    expect correct_to(shop.ann, 1, "1").status() == 403
      and correct_to(shop.bo, 1, "1").status() == 403
    blank = shop.sam.post("/weighings/1/corrections", `{"alloy_id":1,"grams":1,"reason":" "}`)
    expect blank.text_at("field") == "reason"
    expect correct_to(shop.sam, 99, "1").status() == 404
  })
}

test "of two corrections that arrive together, one is refused" {
  with_workshop(shop => {
    id = hand_out(shop.sam, shop.ann, "10")
    statuses =
      simulate(only: [], () => tasks.map_index(2, _ => correct_to(shop.sam, 1, "12").status()))
    expect statuses.sorted() == [201, 409]
    expect shop.ann.get("/issues/{id}").json_at("balance.issued_fine") == "9.0000000"
  })
}

test "the database doesn't let a return stand as a correction of the weight issued" {
  with_workshop(shop => {
    _ = hand_back(shop.sam, shop.ann, hand_out(shop.sam, shop.ann, "10"), "1")
    expect database_refuses(
      "correction_is_of_the_same_metal",
      """
        insert into weighing (issue_id, goldsmith_id, return_id, alloy_id, share, grams, fine_grams,
          weighed_by, corrects_id, reason)
        values (1, 2, 1, 1, 0.75, 10, 7.5, 4, 1, 'misread')
        """,
    )
  })
}

fn correction(corrects_id: Int, person_id: Int, reason: Text?) -> Sql {
  """
    insert into weighing (issue_id, goldsmith_id, alloy_id, share, grams, fine_grams, weighed_by,
      corrects_id, reason)
    values (1, 2, 1, 0.75, 10, 7.5, {person_id}, {corrects_id}, {reason})
    """
}

test "the database takes a correction only from staff, with a reason, and only one of a weighing" {
  with_workshop(shop => {
    _ = hand_out(shop.sam, shop.ann, "10")
    expect database_refuses("never_their_own", correction(1, 2, "misread"))
    expect database_refuses("storekeeper_confirms", correction(1, 3, "misread"))
    expect database_refuses("weighing_check", correction(1, 4, none))
    write_directly(correction(1, 4, "misread"))
    expect database_refuses("weighing_corrects_id_key", correction(1, 4, "misread"))
  })
}

test "a correction says who made it, and leaves who confirmed the weight on record" {
  with_workshop(shop => {
    _ = hand_out(shop.sam, shop.ann, "10")
    _ = correct_to(manager(), 1, "12")
    record = shop.ann.get("/weighings")
    expect record.int_at("items.0.weighed_by") == 1 and record.int_at("items.1.weighed_by") == 4
  })
}

test "a balance's by_alloy follows the alloy that was weighed out, and not those that came back" {
  with_workshop(shop => {
    id = hand_out(shop.sam, shop.ann, "40")
    expect by_alloy(id) == ["alloy 1: 30 of 30"]
    back = hand_back(shop.sam, shop.ann, id, "30", gold_14k)
    expect back.json_at("issue.balance.by_alloy")
      == `[{"alloy_id":1,"issued_fine":30.0000000,"missing_fine":12.4500000}]`
    expect shop.ann.get("/issues").json_at("items.0") == back.json_at("issue")
    _ = correct_to(shop.sam, 1, "20", gold_14k)
    expect by_alloy(id) == ["alloy 2: -5.85 of 11.7"]
  })
}

test "the database keeps an issue's parts equal to the issue" {
  with_workshop(shop => {
    _ = hand_back(shop.sam, shop.ann, hand_out(shop.sam, shop.ann, "10"), "4")
    wrongs: List<Sql> = [
      "update issue_part set missing_fine = missing_fine - 0.0000001",
      "update issue_part set issued_fine = issued_fine + 0.0000001",
      "update issue_part set alloy_id = 2",
      "insert into issue_part values (1, 2, 2, 0, 0)",
      "delete from issue_part",
    ]
    for wrong in wrongs { expect database_refuses("parts_add_up", wrong) }
    expect database_refuses("", "truncate issue_part")
  })
}
