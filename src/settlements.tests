import keys
import server/scenarios
import ./direct { NewIssue, database_refuses, pending_issue, write_directly }
import ./gold { Weight }
import ./workshop {
  Shop, ask_for, conflict, correct_to, declare, gold_14k, hand_back, hand_out, leave_short, losses,
  manager, outcome, settle, standing, with_workshop,
}

with scenarios, Keys, keys.KeyChecks = workshop.test_keys()

test "settling a shortfall releases metal, and leaves the shortfall on record" {
  with_workshop(shop => {
    id = leave_short(shop.sam, shop.ann)
    for other in [shop.ann, shop.sam] { expect settle(other, id, "1.5").status() == 403 }
    expect conflict(settle(manager(), id, "1.4999999")) == "wrong_amount"
    expect conflict(ask_for(shop.ann, "1")) == "metal_withheld"

    settled = settle(manager(), id, "1.5")
    expect standing(settled) == "settled"
    expect settled.json_at("issue.balance.missing_fine") == "1.5000000"
    expect conflict(settle(manager(), id, "1.5")) == "nothing_to_settle"
    expect ask_for(shop.ann, "1").status() == 201
    expect shop.ann.get("/settlements?issue_id={id}").int_at("items.0.settled_by") == 1
    expect shop.bo.get("/settlements").int_at("items.size") == 0
  })
}

test "a surplus is settled by its negative amount" {
  with_workshop(shop => {
    id = hand_back(shop.sam, shop.ann, hand_out(shop.sam, shop.ann, "10"), "12").int_at("issue.id")
    expect conflict(settle(manager(), id, "1.5")) == "wrong_amount"
    expect standing(settle(manager(), id, "-1.5")) == "settled"
  })
}

test "gold that's waiting to be weighed isn't written off" {
  with_workshop(shop => {
    id = leave_short(shop.sam, shop.ann)
    return_id = declare(shop.ann, id, "2").int_at("id")
    expect conflict(settle(manager(), id, "1.5")) == "return_pending"
    expect shop.sam.post("/returns/{return_id}/cancel", "").status() == 200
    expect settle(manager(), id, "1.5").status() == 201
    expect conflict(settle(manager(), ask_for(shop.bo, "1").int_at("id"), "0")) == "not_confirmed"
  })
}

test "a settlement still holds if gold turns up, but not if more is found missing" {
  with_workshop(shop => {
    id = leave_short(shop.sam, shop.ann)
    _ = settle(manager(), id, "1.5")
    expect standing(hand_back(shop.sam, shop.ann, id, "1", kind: "filings")) == "settled"
    expect standing(correct_to(shop.sam, 2, "6.999")) == "outstanding"
    expect conflict(ask_for(shop.ann, "1")) == "metal_withheld"
    expect standing(settle(manager(), id, "1.50075")) == "settled"
    expect manager().get("/settlements").int_at("items.size") == 2
  })
}

// Ann is issued 40 g, which is weighing 1, and returns 30 g. The 7.5 g of fine gold is settled.
fn settled_issue(shop: Shop) -> Int {
  id = hand_back(shop.sam, shop.ann, hand_out(shop.sam, shop.ann, "40"), "30").int_at("issue.id")
  expect standing(settle(manager(), id, "7.5")) == "settled"
  id
}

test "a settlement whose gold has turned up doesn't excuse a later shortfall" {
  with_workshop(shop => {
    id = settled_issue(shop)
    expect standing(hand_back(shop.sam, shop.ann, id, "10")) == "matched"
    expect outcome(correct_to(shop.sam, 1, "48")) == "outstanding 6.0000000"
    expect conflict(ask_for(shop.ann, "1")) == "metal_withheld"
    report = losses(to: "2027-03-01")
    expect report.json_at("goldsmiths.0.totals.outstanding_fine") == "6.0000000"
    expect report.json_at("goldsmiths.0.totals.lost_fine") == "0.0000000"

    expect standing(settle(manager(), id, "6")) == "settled"
    record = manager().get("/settlements?issue_id={id}")
    expect record.int_at("items.size") == 2
    expect record.json_at("items.0.missing_fine") == "6.0000000"
    expect record.json_at("items.1.missing_fine") == "7.5000000"
  })
}

test "a difference that widens is settled again once it's back to what's still covered" {
  with_workshop(shop => {
    found = hand_back(shop.sam, shop.ann, settled_issue(shop), "4")
    expect outcome(found) == "settled 4.5000000"
    wider = correct_to(shop.sam, found.int_at("weighing.id"), "3.999")
    expect outcome(wider) == "outstanding 4.5007500"
    expect outcome(correct_to(shop.sam, wider.int_at("weighing.id"), "4")) == "settled 4.5000000"
    expect manager().get("/settlements").int_at("items.size") == 1
  })
}

test "a settlement covers nothing once the difference has changed side" {
  with_workshop(shop => {
    misread = hand_back(shop.sam, shop.ann, settled_issue(shop), "20")
    expect outcome(misread) == "surplus -7.5000000"
    corrected = correct_to(shop.sam, misread.int_at("weighing.id"), "2")
    expect outcome(corrected) == "outstanding 6.0000000"
  })
}

test "the order of two corrections decides whether a settlement outlasts them" {
  is_return_first = each(true, false)
  with_workshop(shop => {
    id = hand_out(shop.sam, shop.bo, "40")
    _ = hand_back(shop.sam, shop.bo, id, "32")
    expect standing(settle(manager(), id, "6")) == "settled"

    if is_return_first {
      expect outcome(correct_to(shop.sam, 2, "32", gold_14k)) == "outstanding 11.2800000"
      expect outcome(correct_to(shop.sam, 1, "40", gold_14k)) == "settled 4.6800000"
    } else {
      expect outcome(correct_to(shop.sam, 1, "40", gold_14k)) == "surplus -0.6000000"
      expect outcome(correct_to(shop.sam, 2, "32", gold_14k)) == "outstanding 4.6800000"
    }
  })
}

test "a settled surplus shrinks too" {
  with_workshop(shop => {
    id = hand_back(shop.sam, shop.ann, hand_out(shop.sam, shop.ann, "40"), "44").int_at("issue.id")
    expect standing(settle(manager(), id, "-3")) == "settled"
    expect outcome(correct_to(shop.sam, 2, "42")) == "settled -1.5000000"
    expect outcome(correct_to(shop.sam, 3, "43")) == "surplus -2.2500000"
  })
}

fn settlement(missing: Difference, person_id: Int) -> Sql {
  """
    with settled as (update issue set settled_fine = {missing}, standing = 'settled')
    insert into settlement (issue_id, goldsmith_id, missing_fine, reason, settled_by)
    values (1, 2, {missing}, 'spilled', {person_id})
    """
}

test "the database takes a settlement only from a manager, for what's missing, and keeps it" {
  with_workshop(shop => {
    id = leave_short(shop.sam, shop.ann)
    expect database_refuses("manager_settles", settlement(1.5, 4))
    expect database_refuses("settlement_is_exact", settlement(2, 1))
    expect database_refuses(
      "settlement_only_shrinks",
      "update issue set settled_fine = 1.5, standing = 'settled'",
    )

    _ = settle(manager(), id, "1.5")
    expect database_refuses("settlement_is_final", "update settlement set reason = 'other'")
    expect database_refuses(
      "settlement_stays",
      """
        with reopened as (update issue set settled_fine = 0, standing = 'outstanding')
        delete from settlement
        """,
    )
  })
}

// All that correcting the weight issued writes, but with this much left covered.
fn correction(grams: Weight, covered: Difference, standing: Str) -> Sql {
  """
    with counted as (
        update issue set issued_fine = {grams} * 0.75, settled_fine = {covered}, standing = {standing}
        returning *),
      divided as (
        update issue_part set (issued_fine, missing_fine)
          = (select issued_fine, issued_fine - returned_fine from counted))
    insert into weighing (issue_id, goldsmith_id, alloy_id, share, grams, fine_grams, weighed_by,
      corrects_id, reason)
    values (1, 2, 1, 0.75, {grams}, {grams} * 0.75, 4, 1, 'misread')
    """
}

test "the database has a settlement shrink by just what's accounted for, and never grow" {
  with_workshop(shop => {
    _ = hand_back(shop.sam, shop.ann, settled_issue(shop), "4")  // 4.5 g is still covered.
    for wrong in [
      correction(38, 4.5, "settled"),
      correction(38, 0, "outstanding"),
      correction(30, 4.5, "surplus"),
      correction(30, -3, "settled"),
      correction(44, 7.5, "settled"),
    ] {
      expect database_refuses("settlement_only_shrinks", wrong)
    }

    write_directly(correction(38, 3, "settled"))
  })
}

test "the database has an issue covered only by a settlement, and by all of a new one" {
  with_workshop(shop => {
    _ = leave_short(shop.sam, shop.ann)
    expect database_refuses(
      "new_settlement_counts",
      """
        with settled as (update issue set settled_fine = 2, standing = 'settled')
        insert into settlement (issue_id, goldsmith_id, missing_fine, reason, settled_by)
        values (1, 2, 1.5, 'spilled', 1)
        """,
    )
    expect database_refuses("issue_starts_unsettled", pending_issue(NewIssue {
      goldsmith_id: 3,
      settled_fine: 3,
    }))
  })
}
