// The allowance is on the metal that's worked, so unused stock earns none.
import keys
import server/scenarios
import ./direct { NewIssue, database_refuses, pending_issue }
import ./workshop {
  Metal, ask_for, by_alloy, confirm, conflict, correct_to, declare, gold_14k, gold_18k, hand_back,
  hand_back_lots, hand_out, hand_out_lots, manager, reported, settle, standing, verdict,
  with_workshop,
}

with scenarios, Keys, keys.KeyChecks = workshop.test_keys()

test "extra metal that comes back unused doesn't hide a shortfall" {
  with_workshop(shop => {
    id = hand_out(shop.sam, shop.bo, "1000")
    _ = hand_back(shop.sam, shop.bo, id, "970", kind: "unused")
    _ = hand_back(shop.sam, shop.bo, id, "10")

    expect verdict(id) == "outstanding: 15 missing, 0.45 allowed"
    expect conflict(ask_for(shop.bo, "1")) == "metal_withheld"
    expect reported()[0] == "18k: issues 1, issued 750, returned 735, outstanding 15"
    expect standing(settle(manager(), id, "15")) == "settled"
  })
}

test "the allowance follows the unused stock that's confirmed, after corrections" {
  with_workshop(shop => {
    id = hand_out(shop.sam, shop.bo, "50")
    path = "/returns/{declare(shop.bo, id, "40", kind: "unused").int_at("id")}"
    expect verdict(id) == "outstanding: 37.5 missing, 0.75 allowed"
    unused = confirm(shop.sam, path, "40").int_at("weighing.id")
    expect verdict(id) == "outstanding: 7.5 missing, 0.15 allowed"

    finished = hand_back(shop.sam, shop.bo, id, "9.8").int_at("weighing.id")
    expect verdict(id) == "matched: 0.15 missing, 0.15 allowed"
    _ = correct_to(shop.sam, finished, "9.799")
    expect verdict(id) == "outstanding: 0.15075 missing, 0.15 allowed"

    corrected = correct_to(shop.sam, unused, "40.1").int_at("weighing.id")
    expect verdict(id) == "matched: 0.07575 missing, 0.1485 allowed"
    _ = correct_to(shop.sam, corrected, "0")
    expect verdict(id) == "outstanding: 30.15075 missing, 0.75 allowed"
    _ = hand_back(shop.sam, shop.bo, id, "40", kind: "filings")
    expect verdict(id) == "matched: 0.15075 missing, 0.75 allowed"
  })
}

test "an issue that comes back only as unused stock has to come back exactly" {
  (grams, expected) = each(
    ("20", "matched: 0 missing, 0 allowed"),
    ("19.999", "outstanding: 0.00075 missing, 0.000015 allowed"),
    ("20.001", "surplus: -0.00075 missing, 0 allowed"),
  )
  with_workshop(shop => {
    id = hand_out(shop.sam, shop.bo, "20")
    _ = hand_back(shop.sam, shop.bo, id, grams, kind: "unused")
    expect verdict(id) == expected
  })
}

test "unused stock of every alloy comes off the weight worked" {
  with_workshop(shop => {
    id = hand_out_lots(shop.sam, shop.bo, [(gold_18k, "12"), (gold_14k, "4")]).int_at("issue.id")
    _ = hand_back_lots(shop.sam, shop.bo, id, [(gold_18k, "2"), (gold_14k, "1")], "unused")
    expect verdict(id) == "outstanding: 9.255 missing, 0.1851 allowed"
  })
}

test "a return of the wrong kind is put right by voiding it and declaring it again" {
  with_workshop(shop => {
    id = hand_out(shop.sam, shop.bo, "50")
    filings = hand_back(shop.sam, shop.bo, id, "40", kind: "filings").int_at("weighing.id")
    _ = hand_back(shop.sam, shop.bo, id, "9.5")
    expect verdict(id) == "matched: 0.375 missing, 0.75 allowed"

    _ = correct_to(shop.sam, filings, "0")
    _ = hand_back(shop.sam, shop.bo, id, "40", kind: "unused")
    expect verdict(id) == "outstanding: 0.375 missing, 0.15 allowed"
    expect shop.bo.get("/returns?issue_id={id}").int_at("items.size") == 3
    expect shop.bo.get("/weighings?issue_id={id}").int_at("items.size") == 5
  })
}

test "unused stock of an alloy that wasn't issued comes off by its fine weight" {
  with_workshop(shop => {
    id = hand_out(shop.sam, shop.bo, "20")
    unused = hand_back(shop.sam, shop.bo, id, "4", gold_14k, "unused").int_at("weighing.id")
    _ = hand_back(shop.sam, shop.bo, id, "16.6")
    expect verdict(id) == "matched: 0.21 missing, 0.2532 allowed"
    expect by_alloy(id) == ["alloy 1: 0.21 of 15"]

    _ = correct_to(shop.sam, unused, "4", gold_18k)
    expect verdict(id) == "surplus: -0.45 missing, 0.24 allowed"
  })
}

test "the database keeps an issue's unused total, and its standing by the weight worked" {
  with_workshop(shop => {
    id = hand_out(shop.sam, shop.bo, "1000")
    _ = hand_back(shop.sam, shop.bo, id, "970", kind: "unused")
    _ = hand_back(shop.sam, shop.bo, id, "10")

    expect database_refuses("standing_is_right", "update issue set standing = 'matched'")
    expect database_refuses(
      "unused_adds_up",
      "update issue set unused_fine = 0, standing = 'matched'",
    )
    expect database_refuses(
      "issue_keeps_allowance_basis",
      "update issue set unused_fine = null, standing = 'matched'",
    )
    expect database_refuses("new_issue_counts_unused", pending_issue(NewIssue {
      goldsmith_id: 2,
      unused_fine: none,
    }))
  })
}

// ## Any amount of extra metal

type Grams = Decimal(3)
type Amount = Grams where 0.001 <= it <= 1000

test "extra metal that comes back unused leaves an issue as it would be without it" (
  needed: Amount,
  finished: Amount,
  extra: Amount,
  is_extra_white: Bool,
  is_extra_back_first: Bool,
) {
  set_time_limit(2m)
  with_workshop(shop => {
    plain = hand_out(shop.sam, shop.ann, "{needed}")
    _ = hand_back(shop.sam, shop.ann, plain, "{finished}")

    alloy_id = if is_extra_white { gold_14k } else { gold_18k }
    metal: Metal = [(gold_18k, "{needed}"), (alloy_id, "{extra}")]
    padded = hand_out_lots(shop.sam, shop.bo, metal).int_at("issue.id")
    if not is_extra_back_first { _ = hand_back(shop.sam, shop.bo, padded, "{finished}") }
    _ = hand_back(shop.sam, shop.bo, padded, "{extra}", alloy_id, "unused")
    if is_extra_back_first { _ = hand_back(shop.sam, shop.bo, padded, "{finished}") }

    expect verdict(padded) == verdict(plain)
    expect ask_for(shop.bo, "1").status() == ask_for(shop.ann, "1").status()
  })
}
