import keys
import server/scenarios
import ./workshop { ask_for, database_refuses, declare, gold_14k, hand_out, with_workshop }

with scenarios, Keys, keys.KeyChecks = workshop.test_keys()

test "an alloy and a weight are one lot, which is also shown by itself" {
  with_workshop(shop => {
    signed = ask_for(shop.bo, "12.5", gold_14k)
    expect signed.json_at("signed_lots") == `[{"alloy_id":2,"grams":12.500}]`
    expect signed.int_at("signed_alloy_id") == 2 and signed.json_at("signed_grams") == "12.500"

    declared = declare(shop.ann, hand_out(shop, shop.ann, "10"), "3", gold_14k)
    expect declared.json_at("declared_lots") == `[{"alloy_id":2,"grams":3.000}]`
    expect declared.int_at("declared_alloy_id") == 2
    expect declared.json_at("declared_grams") == "3.000"
    expect shop.ann.get("/returns").json_at("items.0") == declared.body
  })
}

fn second_lot(return_id: Int?) -> Sql {
  """
    insert into lot (issue_id, goldsmith_id, return_id, number, alloy_id, grams)
    values (1, 2, {return_id}, 2, 1, 5)
    """
}

test "the database lets no lot be added to an issue or a return afterwards, or be changed" {
  with_workshop(shop => {
    _ = declare(shop.ann, hand_out(shop, shop.ann, "10"), "3")
    expect database_refuses("issue_has_its_lots", second_lot(none))
    expect database_refuses("return_has_its_lots", second_lot(1))
    expect database_refuses("lot_is_final", "update lot set grams = 11")

    _ = ask_for(shop.bo, "10")
    expect database_refuses(
      "issue_keeps_its_terms",
      """
        with counted as (update issue set lot_count = 2 where id = 2)
        insert into lot (issue_id, goldsmith_id, number, alloy_id, grams) values (2, 3, 2, 1, 5)
        """,
    )
    expect database_refuses(
      "return_keeps_lot_count",
      """
        with counted as (update metal_return set lot_count = 2)
        insert into lot (issue_id, goldsmith_id, return_id, number, alloy_id, grams)
        values (1, 2, 1, 2, 1, 5)
        """,
    )
  })
}
