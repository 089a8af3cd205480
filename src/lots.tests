import keys
import tasks
import server/scenarios { Reply }
import ./direct { database_refuses, write_directly }
import ./gold { FineGrams }
import ./workshop {
  Metal, Shop, ask_for, ask_for_lots, by_alloy, confirm, confirm_lots, conflict, correct_to,
  declare, declare_lots, fine_at, gold_14k, hand_back_lots, hand_out, hand_out_lots, hire,
  lots_json, manager, outcome, refused_field, reported, settle, standing, with_workshop,
}

with scenarios, Keys, keys.KeyChecks = workshop.test_keys()

test "an alloy and a weight are one lot, which is also shown by itself" {
  with_workshop(shop => {
    signed = ask_for(shop.bo, "12.5", gold_14k)
    expect signed.json_at("signed_lots") == `[{"alloy_id":2,"grams":12.500}]`
    expect signed.int_at("signed_alloy_id") == 2 and signed.json_at("signed_grams") == "12.500"

    declared = declare(shop.ann, hand_out(shop.sam, shop.ann, "10"), "3", gold_14k)
    expect declared.json_at("declared_lots") == `[{"alloy_id":2,"grams":3.000}]`
    expect declared.int_at("declared_alloy_id") == 2
    expect declared.json_at("declared_grams") == "3.000"
    expect shop.ann.get("/returns").json_at("items.0") == declared.body
  })
}

const yellow = 1
const white = 2
const solder = 3
const the_ring: Metal = [(yellow, "12"), (white, "4"), (solder, "0.4")]

fn with_three_alloys(scene: fn(Shop)) {
  with_workshop(shop => {
    _ = manager().put("/alloys/{yellow}", `{"name":"yellow","share":0.75}`)
    _ = manager().put("/alloys/{white}", `{"name":"white","share":0.585}`)
    expect manager().post("/alloys", `{"name":"solder","share":0.375}`).int_at("id") == solder
    scene(shop)
  })
}

// Each new weighing's lot and fine weight.
fn weighed(reply: Reply) -> List<(Int, Text)> {
  List.filled_by(reply.int_at("weighings.size"), at => {
    (reply.int_at("weighings.{at}.lot"), fine_at(reply, "weighings.{at}.fine_grams"))
  })
}

test "lots keep their order, may repeat an alloy, and aren't shown singly if there are several" {
  with_three_alloys(shop => {
    metal: Metal = [(white, "4.000"), (yellow, "2.000"), (white, "1.000")]
    signed = ask_for_lots(shop.ann, metal)
    expect signed.contains("signed_{lots_json(metal)[1..]}")
    expect not signed.contains("signed_alloy_id") and not signed.contains("signed_grams")

    // The storekeeper's readings count, and not what was signed for.
    confirmed = confirm_lots(shop.sam, "/issues/1", [(white, "4"), (solder, "2"), (white, "2")])
    expect weighed(confirmed) == [(1, "2.34"), (2, "0.75"), (3, "1.17")]
    expect not confirmed.contains(`"weighing"`)
    expect confirmed.json_at("issue.signed_lots") == signed.json_at("signed_lots")
    expect by_alloy(1) == ["alloy 2: 3.51 of 3.51", "alloy 3: 0.75 of 0.75"]

    declared = declare_lots(shop.ann, 1, metal)
    expect declared.json_at("declared_lots") == signed.json_at("signed_lots")
    expect not declared.contains("declared_alloy_id") and not declared.contains("declared_grams")
    expect weighed(confirm_lots(shop.sam, "/returns/1", metal))
      == [(1, "2.34"), (2, "1.5"), (3, "0.585")]
  })
}

test "one lot is the same in either form" {
  is_signed_as_list = each(true, false)
  with_workshop(shop => {
    metal: Metal = [(yellow, "10")]
    signed = if is_signed_as_list { ask_for_lots(shop.ann, metal) } else { ask_for(shop.ann, "10") }
    expect signed.json_at("signed_grams") == "10.000"
    confirmed = if is_signed_as_list {
      confirm(shop.sam, "/issues/1", "10")
    } else {
      confirm_lots(shop.sam, "/issues/1", metal)
    }

    expect weighed(confirmed) == [(1, "7.5")]
    expect confirmed.json_at("weighing") == confirmed.json_at("weighings.0")
  })
}

test "a request has 1 to 10 lots, in just one of the two forms" {
  (path, others) = each(
    ("/issues", `"job_id":1,`),
    ("/issues/1/returns", `"kind":"unused",`),
    ("/issues/2/confirm", ""),
    ("/returns/1/confirm", ""),
  )
  with_workshop(shop => {
    ten: Metal = List.filled(10, (yellow, "1"))
    _ = declare_lots(shop.ann, hand_out(shop.sam, shop.ann, "10"), ten)
    _ = ask_for_lots(hire("cy", :goldsmith), ten)
    client = if path.ends_with("confirm") {
      shop.sam
    } else if path == "/issues" {
      shop.bo
    } else {
      shop.ann
    }

    refusals: List<(Text, Text)> = [
      ("", "alloy_id"),
      (`"alloy_id":1`, "grams"),
      (lots_json([]), "lots"),
      (lots_json(ten + [(yellow, "1")]), "lots"),
      (lots_json(ten) + `,"grams":1`, "lots"),
      (lots_json(ten) + `,"alloy_id":1`, "lots"),
      (lots_json(ten) + `,"alloy_id":1,"grams":1`, "lots"),
      (`"lots":null,"alloy_id":1,"grams":1`, "lots"),
      (lots_json(ten[1..] + [(yellow, "0")]), "lots[9].grams"),
      (lots_json(ten[1..] + [(99, "1")]), "lots[9].alloy_id"),
      (lots_json(ten) + `,"gems":1`, "gems"),
    ]
    for (metal, field) in refusals {
      refusal = client.post(path, "\{{(others + metal).trim_suffix(",")}}")
      expect (metal, refusal.status(), refusal.text_at("field")) == (metal, 400, field)
    }

    expect client.post(path, "\{{others}{lots_json(ten)}}").status() == 201
  })
}

test "the form of a request's lots is refused first, and an unknown alloy much later" {
  with_workshop(shop => {
    _ = hand_out(shop.sam, shop.bo, "20")
    pending = ask_for(shop.ann, "5").int_at("id")
    expect refused_field(ask_for(shop.bo, "1", alloy_id: 99, job_id: 99)) == "job_id"
    expect refused_field(ask_for(shop.bo, "1", alloy_id: 99)) == "alloy_id"
    expect conflict(ask_for(shop.bo, "1")) == "metal_withheld"
    expect conflict(declare(shop.sam, pending, "1", alloy_id: 99)) == "not_confirmed"

    both_forms = lots_json([(yellow, "1")]) + `,"alloy_id":1,"grams":1`
    for (path, others) in [
      ("/issues/99/confirm", ""),
      ("/returns/99/confirm", ""),
      ("/issues/99/returns", `"kind":"unused",`),
    ] {
      expect refused_field(shop.sam.post(path, "\{{others}{both_forms}}")) == "lots"
    }

    issue = "/issues/{pending}"
    expect conflict(confirm_lots(shop.sam, issue, [(99, "1"), (99, "1")])) == "lots_differ"
    expect refused_field(confirm_lots(shop.sam, issue, [(99, "1")])) == "lots[0].alloy_id"
  })
}

test "a confirmation that's refused leaves every lot unweighed" {
  is_return = each(false, true)
  with_three_alloys(shop => {
    if is_return {
      _ = declare_lots(shop.ann, hand_out(shop.sam, shop.ann, "10"), the_ring)
    } else {
      _ = ask_for_lots(shop.ann, the_ring)
    }

    list = if is_return { "/returns" } else { "/issues" }
    path = "{list}/1"
    before = ["/issues", "/returns", "/weighings"].map(each => shop.sam.get(each).body)
    expect conflict(confirm_lots(shop.sam, path, the_ring[..2])) == "lots_differ"
    expect conflict(confirm_lots(shop.sam, path, the_ring + [(yellow, "1")])) == "lots_differ"
    expect conflict(confirm(shop.sam, path, "12")) == "lots_differ"
    expect confirm_lots(shop.sam, path, the_ring[..2] + [(99, "0.4")]).status() == 400
    heavy: Metal = List.filled(3, (yellow, "700000"))
    expect conflict(confirm_lots(shop.sam, path, heavy)) == "too_heavy"
    expect shop.sam.get(list).text_at("items.0.stage") == "pending"
    expect ["/issues", "/returns", "/weighings"].map(each => shop.sam.get(each).body) == before

    expect confirm_lots(shop.sam, path, the_ring).status() == 201
    expect conflict(confirm(shop.sam, path, "12")) == "already_confirmed"
  })
}

test "a correction is of one lot, and keeps its number" {
  with_three_alloys(shop => {
    _ = hand_out_lots(shop.sam, shop.ann, the_ring)
    first = correct_to(shop.sam, 2, "5", white)
    expect weighed(first) == [(2, "2.925")]
    second = correct_to(shop.sam, first.int_at("weighing.id"), "1", solder)
    expect second.int_at("weighing.lot") == 2
    expect by_alloy(1) == ["alloy 1: 9 of 9", "alloy 3: 0.525 of 0.525"]
  })
}

test "an issue of three alloys has one balance, and three lines in the report" {
  with_three_alloys(shop => {
    issued = hand_out_lots(shop.sam, shop.ann, the_ring)
    expect weighed(issued) == [(1, "9"), (2, "2.34"), (3, "0.15")]
    expect fine_at(issued, "issue.balance.allowance_fine") == "0.2298"
    expect fine_at(issued, "issue.balance.issued_fine") == "11.49"
    expect standing(issued) == "outstanding"
    expect conflict(ask_for(shop.ann, "1")) == "metal_withheld"
    expect reported() == [
      "yellow: issues 1, issued 9, outstanding 9",
      "white: issues 1, issued 2.34, outstanding 2.34",
      "solder: issues 1, issued 0.15, outstanding 0.15",
      "total: issues 1, issued 11.49, outstanding 11.49",
    ]
  })
}

test "the allowance is for the whole issue, though one alloy is short by more" {
  with_three_alloys(shop => {
    _ = hand_out_lots(shop.sam, shop.ann, the_ring)
    back =
      hand_back_lots(shop.sam, shop.ann, 1, [(yellow, "11.8"), (white, "3.9"), (solder, "0.4")])
    expect outcome(back) == "matched 0.2085000"
    expect by_alloy(1) == ["alloy 1: 0.15 of 9", "alloy 2: 0.0585 of 2.34", "alloy 3: 0 of 0.15"]
    expect reported("alloy_id={white}") == [
      "white: issues 1, issued 2.34, returned 2.2815, lost 0.0585",
      "total: issues 1, issued 2.34, returned 2.2815, lost 0.0585",
    ]
  })
}

test "metal that comes back as one alloy makes up for the smallest shortage, or is its surplus" {
  with_three_alloys(shop => {
    _ = hand_out_lots(shop.sam, shop.ann, the_ring)
    back = hand_back_lots(shop.sam, shop.ann, 1, [(yellow, "12.1")])
    expect outcome(back) == "outstanding 2.4150000"
    expect by_alloy(1) == ["alloy 1: 0 of 9", "alloy 2: 2.34 of 2.34", "alloy 3: 0.075 of 0.15"]
    expect reported() == [
      "white: issues 1, issued 2.34, outstanding 2.34",
      "solder: issues 1, issued 0.15, returned 0.075, outstanding 0.075",
      "yellow: issues 1, issued 9, returned 9",
      "total: issues 1, issued 11.49, returned 9.075, outstanding 2.415",
    ]

    expect standing(correct_to(shop.sam, back.int_at("weighing.id"), "16")) == "surplus"
    expect by_alloy(1) == ["alloy 1: -0.51 of 9", "alloy 2: 0 of 2.34", "alloy 3: 0 of 0.15"]
    expect reported()[0] == "yellow: issues 1, issued 9, returned 9.51, surplus 0.51"
  })
}

test "each alloy's charge is lost or outstanding by the whole issue's standing" {
  with_three_alloys(shop => {
    _ = hand_out_lots(shop.sam, shop.ann, the_ring)
    _ = hand_back_lots(shop.sam, shop.ann, 1, [(yellow, "10"), (white, "4"), (solder, "0.4")])
    expect standing(settle(manager(), 1, "1.5")) == "settled"
    expect reported()[0] == "yellow: issues 1, issued 9, returned 7.5, lost 1.5"

    corrected = correct_to(shop.sam, 3, "0.8", solder)
    expect corrected.int_at("weighing.lot") == 3 and outcome(corrected) == "outstanding 1.6500000"
    expect reported() == [
      "yellow: issues 1, issued 9, returned 7.5, outstanding 1.5",
      "solder: issues 1, issued 0.3, returned 0.15, outstanding 0.15",
      "white: issues 1, issued 2.34, returned 2.34",
      "total: issues 1, issued 11.64, returned 9.99, outstanding 1.65",
    ]
  })
}

test "an alloy that's corrected away loses its entry, and one that's voided keeps it" {
  with_three_alloys(shop => {
    _ = hand_out_lots(shop.sam, shop.ann, the_ring)
    _ = correct_to(shop.sam, 2, "4", yellow)
    _ = correct_to(shop.sam, 3, "0", solder)
    expect by_alloy(1) == ["alloy 1: 12 of 12", "alloy 3: 0 of 0"]
    expect reported() == [
      "yellow: issues 1, issued 12, outstanding 12",
      "solder: issues 1",
      "total: issues 1, issued 12, outstanding 12",
    ]
  })
}

test "a tie goes to the alloy that was added first, and one that wasn't issued has no line" {
  with_three_alloys(shop => {
    _ = hand_out_lots(shop.sam, shop.ann, [(solder, "10"), (yellow, "5")])
    expect outcome(hand_back_lots(shop.sam, shop.ann, 1, [(white, "2")])) == "outstanding 6.3300000"
    expect by_alloy(1) == ["alloy 1: 3.75 of 3.75", "alloy 3: 2.58 of 3.75"]
    expect reported() == [
      "yellow: issues 1, issued 3.75, outstanding 3.75",
      "solder: issues 1, issued 3.75, returned 1.17, outstanding 2.58",
      "total: issues 1, issued 7.5, returned 1.17, outstanding 6.33",
    ]
  })
}

fn second_lot(return_id: Int?) -> Sql {
  """
    insert into lot (issue_id, goldsmith_id, return_id, number, alloy_id, grams)
    values (1, 2, {return_id}, 2, 1, 5)
    """
}

test "the database lets no lot be added to an issue or a return afterwards, or be changed" {
  with_workshop(shop => {
    _ = declare(shop.ann, hand_out(shop.sam, shop.ann, "10"), "3")
    expect database_refuses("issue_has_its_lots", second_lot(none))
    expect database_refuses("return_has_its_lots", second_lot(1))
    expect database_refuses("lot_is_final", "update lot set grams = 11")

    _ = ask_for(shop.bo, "10")
    expect database_refuses(
      "issue_keeps_what_was_signed",
      """
        with counted as (update issue set lot_count = 2 where id = 2)
        insert into lot (issue_id, goldsmith_id, number, alloy_id, grams) values (2, 3, 2, 1, 5)
        """,
    )
    expect database_refuses(
      "return_keeps_lot_count",
      """
        with counted as (update metal_return set lot_count = 2)
        insert into lot (issue_id, goldsmith_id, return_id, number, alloy_id, grams)
        values (1, 2, 1, 2, 1, 5)
        """,
    )
  })
}

// All that confirming Ann's issue writes, but with a weighing of 4 g of yellow for each of these
// lots.
fn issue_confirmation(numbers: List<Int>) -> Sql {
  fine = 3 * numbers.size
  """
    with counted as (
        update issue set stage = 'confirmed', issued_fine = {fine}, standing = 'outstanding'),
      divided as (insert into issue_part values (1, 2, 1, {fine}, {fine}))
    insert into weighing (issue_id, goldsmith_id, lot, alloy_id, share, grams, fine_grams, weighed_by)
    select 1, 2, number, 1, 0.75, 4, 3, 4 from unnest({numbers}::bigint[]) number
    """
}

// The same for her return. These weigh nothing, so they needn't be counted.
fn return_confirmation(numbers: List<Int>) -> Sql {
  """
    with confirmed as (update metal_return set stage = 'confirmed' where stage = 'pending')
    insert into weighing
      (issue_id, goldsmith_id, return_id, lot, alloy_id, share, grams, fine_grams, weighed_by)
    select 1, 2, 1, number, 1, 0.75, 0, 0, 4 from unnest({numbers}::bigint[]) number
    """
}

test "the database has lots weighed all together, and once each" {
  with_three_alloys(shop => {
    wrongs: List<List<Int>> = [[1, 2], [1, 2, 4], [1, 2, 3, 4]]
    _ = ask_for_lots(shop.ann, the_ring)
    for numbers in wrongs {
      expect database_refuses("issue_is_weighed_whole", issue_confirmation(numbers))
    }

    expect database_refuses("issue_confirmed_once", issue_confirmation([1, 2, 2]))
    write_directly(issue_confirmation([1, 2, 3]))

    _ = declare_lots(shop.ann, 1, the_ring)
    for numbers in wrongs {
      expect database_refuses("return_is_weighed_whole", return_confirmation(numbers))
    }

    expect database_refuses("return_confirmed_once", return_confirmation([1, 2, 2]))
    write_directly(return_confirmation([1, 2, 3]))
    expect database_refuses("return_is_weighed_whole", return_confirmation([4]))
  })
}

test "the database doesn't let a correction move to another lot" {
  with_three_alloys(shop => {
    _ = hand_out_lots(shop.sam, shop.ann, the_ring)
    expect database_refuses(
      "correction_keeps_its_lot",
      """
        insert into weighing (issue_id, goldsmith_id, lot, alloy_id, share, grams, fine_grams,
          weighed_by, corrects_id, reason)
        values (1, 2, 2, 1, 0.75, 12, 9, 4, 1, 'misread')
        """,
    )
  })
}

// These add up to the issue's 1.5 g either way.
fn charge(to_yellow: FineGrams) -> Sql {
  """
    update issue_part set missing_fine = case alloy_id when 1 then {to_yellow} else 1.5 - {to_yellow} end
    """
}

test "the database charges no alloy with more than its shortage" {
  with_three_alloys(shop => {
    _ = hand_out_lots(shop.sam, shop.ann, [(yellow, "4"), (solder, "4")])
    _ = hand_back_lots(shop.sam, shop.ann, 1, [(yellow, "4")])
    expect database_refuses("only_a_shortage_is_charged", charge(0.0000001))
    expect database_refuses("only_a_shortage_is_charged", charge(-0.0000001))
    write_directly(charge(0))
  })
}

test "of two storekeepers who confirm at once, all the readings are one's" {
  with_three_alloys(shop => {
    keepers = [shop.sam, hire("sue", :storekeeper)]
    readings: List<Metal> = [the_ring, List.filled(3, (solder, "1"))]
    _ = ask_for_lots(shop.ann, the_ring)
    replies = simulate(only: [], () => {
      tasks.map_index(2, i => confirm_lots(keepers[i], "/issues/1", readings[i]))
    })

    taken = replies.find_where(reply => reply.status() == 201) else panic("one came first")
    expect conflict(replies[1 - taken]) == "already_confirmed"
    record = shop.ann.get("/weighings")
    expect record.int_at("items.size") == 3
    for at in 0..3 {
      expect record.json_at("items.{2 - at}") == replies[taken].json_at("weighings.{at}")
    }
  })
}

test "corrections of different lots that arrive together both count, in every part" {
  with_three_alloys(shop => {
    _ = hand_out_lots(shop.sam, shop.ann, the_ring)
    _ = hand_back_lots(shop.sam, shop.ann, 1, [(yellow, "12.1")])
    (first, second) = simulate(only: [], () => {
      tasks.all(
        () => correct_to(shop.sam, 2, "4", yellow),
        () => correct_to(manager(), 3, "8", solder),
      )
    })

    expect first.status() == 201 and second.status() == 201
    expect by_alloy(1) == ["alloy 1: 2.925 of 12", "alloy 3: 3 of 3"]
  })
}

test "whatever fails, a return's lots are all weighed or none is" {
  set_time_limit(5m)
  with_three_alloys(shop => {
    _ = hand_out_lots(shop.sam, shop.ann, the_ring)
    _ = declare_lots(shop.ann, 1, the_ring)
    reply = simulate(() => confirm_lots(shop.sam, "/returns/1", the_ring))

    is_confirmed = shop.ann.get("/returns").text_at("items.0.stage") == "confirmed"
    if reply.end is :status(201) { expect is_confirmed }
    expect shop.ann.get("/weighings").int_at("items.size") == if is_confirmed { 6 } else { 3 }
    expect by_alloy(1)[2]
      == if is_confirmed { "alloy 3: 0 of 0.15" } else { "alloy 3: 0.15 of 0.15" }
  })
}
