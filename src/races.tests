// Races between unlike requests. Each has to end as it would if one had come before the other.
import keys
import sql
import tasks
import server/db
import server/scenarios { Reply, wait }
import server/test_db
import ./workshop {
  Shop, add_job, ask_for, chain, confirm, conflict, correct_to, declare, hand_back, hand_out, hire,
  job_json, leave_short, manager, move_to, move_to_and_fro, moves, reported, ring, settle, standing,
  token_changes, with_server, with_token, with_workshop,
}

with scenarios, Keys, keys.KeyChecks = workshop.test_keys()

fn is_anyone_held_up() -> Bool {
  not test_db.rows("""
    select pid from pg_stat_activity where datname = current_database() and wait_event_type = 'Lock'
    """)
    .is_empty()
}

// Forces the worst order, which a simulation may not find. `slow` makes its checks, and then waits
// at its write for `lock`. That's only released once `fast` has been answered.
fn overtake(lock: Sql, slow: concurrent fn() -> Reply, fast: fn() -> Reply) -> (Reply, Reply) {
  (fast_reply, slow_reply, _) = tasks.all(
    () => {
      wait(1s)
      expect is_anyone_held_up()
      reply = fast()
      expect is_anyone_held_up()
      reply
    },
    () => {
      wait(500ms)
      slow()
    },
    () => hold_for_2s(lock),
  )

  (slow_reply, fast_reply)
}

fn hold_for_2s(lock: Sql) {
  with db.Pool = db.new_pool(), db.Db = test_db.of_scene() {
    db.transaction_no_retry(tx => {
      _ = tx.execute_and_count(db.unchecked(lock))
      _ = tasks.sleep(2s)
    })
  }
}

// Sends both at once, in each order of tasks that the simulation tries.
fn together(first: fn() -> Reply, second: concurrent fn() -> Reply) -> (Reply, Reply) {
  simulate(only: [], () => tasks.all(first, second))
}

// ## New metal, against a change to an old issue

// Ann's first issue is matched, by weighing 2, and her second is pending.
fn clear_and_waiting(shop: Shop) {
  expect standing(hand_back(shop.sam, shop.ann, hand_out(shop.sam, shop.ann, "10"), "10"))
    == "matched"
  expect ask_for(shop.ann, "5").int_at("id") == 2
}

test "no metal leaves once a weighing that reopens an old issue has been answered" {
  is_correction = each(true, false)
  with_workshop(shop => {
    clear_and_waiting(shop)
    (confirmed, reopened) = overtake(
      "select id from issue where id = 2 for update",
      () => confirm(shop.sam, "/issues/2", "5"),
      () => if is_correction {
        correct_to(manager(), 2, "1")
      } else {
        hand_back(shop.sam, shop.ann, 1, "1")
      },
    )

    expect standing(reopened) == if is_correction { "outstanding" } else { "surplus" }
    expect conflict(confirmed) == "metal_withheld"
    expect shop.ann.get("/issues/2").text_at("stage") == "pending"
  })
}

test "a correction still reopens an old issue if new metal leaves just before it" {
  with_workshop(shop => {
    clear_and_waiting(shop)
    (corrected, confirmed) = overtake(
      "select id from issue where id = 1 for update",
      () => correct_to(manager(), 2, "1"),
      () => confirm(shop.sam, "/issues/2", "5"),
    )

    expect confirmed.status() == 201 and standing(corrected) == "outstanding"
    expect standing(hand_back(shop.sam, shop.ann, confirmed.int_at("issue.id"), "5")) == "matched"
    expect conflict(ask_for(shop.ann, "1")) == "metal_withheld"
  })
}

test "when a correction and a confirmation arrive together, the record agrees with both replies" {
  with_workshop(shop => {
    clear_and_waiting(shop)
    (confirmed, corrected) =
      together(() => confirm(shop.sam, "/issues/2", "5"), () => correct_to(manager(), 2, "1"))

    expect standing(corrected) == "outstanding"
    has_left = shop.ann.get("/issues/2").text_at("stage") == "confirmed"
    expect if has_left {
      confirmed.status() == 201
    } else {
      conflict(confirmed) == "metal_withheld"
    }

    expect conflict(ask_for(shop.ann, "1")) == "metal_withheld"
  })
}

// ## A settlement, against a return or a correction

// What can happen to the issue that `leave_short` leaves Ann, whose return is weighing 2, and how a
// settlement of its 1.5 g ends if it comes after or before.
table Rival      | refusal: Str        | missing: Str | standing_if_settled: Str {
  declared       | "return_pending"    | "1.5000000"  | "settled"
  handed_back    | "wrong_amount"      | "0.7500000"  | "settled"
  corrected_up   | "nothing_to_settle" | "0.0000000"  | "matched"
  corrected_down | "wrong_amount"      | "2.2500000"  | "outstanding"
}

fn Rival.send(self, shop: Shop) -> Reply {
  match self {
    :declared => declare(shop.ann, 1, "1")
    :handed_back => hand_back(shop.sam, shop.ann, 1, "1")
    :corrected_up => correct_to(shop.sam, 2, "10")
    :corrected_down => correct_to(shop.sam, 2, "7")
  }
}

// Whichever came first, the rival counts in full, and only a settlement that was accepted does.
fn expect_outcome(rival: Rival, rival_reply: Reply, is_settled: Bool) {
  expect rival_reply.status() == 201
  expect manager().get("/settlements").int_at("items.size") == if is_settled { 1 } else { 0 }
  issue = manager().get("/issues/1")
  expect issue.json_at("balance.missing_fine") == rival.missing
  unsettled = if rival is :corrected_up { "matched" } else { "outstanding" }
  expect issue.text_at("balance.standing")
    == if is_settled { rival.standing_if_settled } else { unsettled }
}

test "a settlement is refused if a return or a correction overtakes it" {
  rival = each(Rival.all)
  with_workshop(shop => {
    _ = leave_short(shop.sam, shop.ann)
    (settled, rival_reply) = overtake(
      "lock table settlement in share mode",
      () => settle(manager(), 1, "1.5"),
      () => rival.send(shop),
    )

    expect conflict(settled) == rival.refusal
    expect_outcome(rival, rival_reply, false)
  })
}

test "a return or a correction that a settlement overtakes still counts, and doesn't undo it" {
  rival = each(Rival.all)
  with_workshop(shop => {
    _ = leave_short(shop.sam, shop.ann)
    lock: Sql = match rival {
      :declared | :handed_back => "lock table metal_return in share mode"
      :corrected_up | :corrected_down => "lock table weighing in share mode"
    }

    (rival_reply, settled) =
      overtake(lock, () => rival.send(shop), () => settle(manager(), 1, "1.5"))
    expect standing(settled) == "settled"
    expect_outcome(rival, rival_reply, true)
  })
}

test "a settlement that arrives together with a return or a correction comes before it or after" {
  rival = each(Rival.declared, :corrected_up, :corrected_down)
  with_workshop(shop => {
    _ = leave_short(shop.sam, shop.ann)
    (settled, rival_reply) = together(() => settle(manager(), 1, "1.5"), () => rival.send(shop))
    is_settled = settled.status() == 201
    expect is_settled or conflict(settled) == rival.refusal
    expect_outcome(rival, rival_reply, is_settled)
  })
}

// ## A new share, against the alloy's first weighing

fn raise_share() -> Reply { manager().put("/alloys/1", `{"name":"18k","share":0.8}`) }

// The alloy, the weighing of 10 g and the issue all have the same share.
fn expect_share(confirmed: Reply, share: Str, fine: Str) {
  expect manager().get("/alloys").json_at("items.0.share") == share
  expect manager().get("/weighings").json_at("items.0") == confirmed.json_at("weighing")
  expect confirmed.json_at("weighing.share") == share
  expect manager().get("/issues/1").json_at("balance.issued_fine") == fine
}

test "a first weighing that a new share overtakes is worked out at the new share" {
  with_workshop(shop => {
    _ = ask_for(shop.ann, "10")
    (confirmed, changed) = overtake(
      "lock table weighing in share mode",
      () => confirm(shop.sam, "/issues/1", "10"),
      () => raise_share(),
    )

    expect changed.status() == 200
    expect_share(confirmed, "0.8000", "8.0000000")
  })
}

test "a new share that the first weighing overtakes is refused" {
  with_workshop(shop => {
    _ = ask_for(shop.ann, "10")
    (changed, confirmed) = overtake(
      "lock table alloy in share mode",
      () => raise_share(),
      () => confirm(shop.sam, "/issues/1", "10"),
    )

    expect conflict(changed) == "share_in_use"
    expect_share(confirmed, "0.7500", "7.5000000")
  })
}

test "a new share that arrives together with the first weighing comes before it or is refused" {
  with_workshop(shop => {
    _ = ask_for(shop.ann, "10")
    (changed, confirmed) = together(() => raise_share(), () => confirm(shop.sam, "/issues/1", "10"))
    if changed.status() == 200 { return expect_share(confirmed, "0.8000", "8.0000000") }
    expect conflict(changed) == "share_in_use"
    expect_share(confirmed, "0.7500", "7.5000000")
  })
}

// ## A confirmation, against a cancellation

test "metal is either confirmed or canceled, and never both" {
  is_return = each(false, true)
  with_workshop(shop => {
    if is_return {
      _ = declare(shop.ann, hand_out(shop.sam, shop.ann, "10"), "10")
    } else {
      _ = ask_for(shop.ann, "10")
    }

    list = if is_return { "/returns" } else { "/issues" }
    before = shop.sam.get("/weighings").int_at("items.size")
    (confirmed, canceled) = together(
      () => confirm(shop.sam, "{list}/1", "10"),
      () => shop.ann.post("{list}/1/cancel", ""),
    )

    weighed = shop.sam.get("/weighings").int_at("items.size") - before
    if shop.sam.get(list).text_at("items.0.stage") == "confirmed" {
      expect confirmed.status() == 201
        and conflict(canceled) == "already_confirmed"
        and weighed == 1
    } else {
      expect canceled.status() == 200 and conflict(confirmed) == "canceled" and weighed == 0
    }
  })
}

// The confirmation has found the issue pending, and waits to add its weighing.
test "no metal leaves on an issue whose cancellation has been answered" {
  with_workshop(shop => {
    _ = ask_for(shop.ann, "10")
    (confirmed, canceled) = overtake(
      "lock table weighing in share mode",
      () => confirm(shop.sam, "/issues/1", "10"),
      () => shop.ann.post("/issues/1/cancel", ""),
    )

    expect canceled.status() == 200 and conflict(confirmed) == "canceled"
    expect shop.sam.get("/issues/1").text_at("stage") == "canceled"
    expect shop.sam.get("/weighings").int_at("items.size") == 0
  })
}

// ## A move, against another change to its issue

test "two moves that arrive together follow one another, unless they're to the same job" {
  other_job = each(3, chain)
  with_workshop(shop => {
    _ = add_job("brooch", "2")
    id = hand_out(shop.sam, shop.ann, "20")
    (by_sam, by_manager) =
      together(() => move_to(shop.sam, id, chain), () => move_to(manager(), id, other_job))

    job_id = shop.ann.get("/issues/{id}").int_at("job_id")
    if other_job == chain {
      (taken, refused) = if by_sam.status() == 200 {
        (by_sam, by_manager)
      } else {
        (by_manager, by_sam)
      }

      expect conflict(refused) == "same_job" and job_id == chain
      expect moves(id) == ["1 to 2 by {taken.int_at("moves.0.moved_by")}"]
      return
    }

    expect by_sam.status() == 200 and by_manager.status() == 200
    expect (job_id, moves(id)) == (3, ["1 to 2 by 4", "2 to 3 by 1"])
      or (job_id, moves(id)) == (2, ["1 to 3 by 1", "3 to 2 by 4"])
  })
}

test "of two moves that arrive together at an issue with 19, one is too many" {
  with_workshop(shop => {
    _ = add_job("brooch", "2")
    id = hand_out(shop.sam, shop.ann, "20")
    move_to_and_fro(shop.sam, id, 19)
    (a, b) = together(() => move_to(shop.sam, id, ring), () => move_to(manager(), id, 3))

    (taken, refused) = if a.status() == 200 { (a, b) } else { (b, a) }
    expect conflict(refused) == "too_many_moves"
    expect shop.ann.get("/issues/{id}").body == taken.body and moves(id).size == 20
  })
}

test "a weighing that a move overtakes counts under the new job" {
  is_return = each(false, true)
  with_workshop(shop => {
    if is_return {
      _ = declare(shop.ann, hand_out(shop.sam, shop.ann, "10"), "10")
    } else {
      _ = ask_for(shop.ann, "10")
    }

    (confirmed, moved) = overtake(
      "lock table weighing in share mode",
      () => confirm(shop.sam, if is_return { "/returns/1" } else { "/issues/1" }, "10"),
      () => move_to(manager(), 1, chain),
    )

    expect moved.status() == 200 and confirmed.int_at("issue.job_id") == chain
    rest = if is_return { "returned" } else { "outstanding" }
    expect reported("job_id={chain}")[0] == "18k: issues 1, issued 7.5, {rest} 7.5"
  })
}

// Bo has signed for 20 g under job 3, which allows 10%.
fn sign_for_casting(shop: Shop) {
  _ = add_job("casting", "10")
  expect ask_for(shop.bo, "20", job_id: 3).int_at("id") == 1
}

test "a move that arrives together with a confirmation sets the allowance only if it comes first" {
  with_workshop(shop => {
    sign_for_casting(shop)
    (moved, confirmed) =
      together(() => move_to(manager(), 1, ring), () => confirm(shop.sam, "/issues/1", "20"))

    expect moved.status() == 200 and confirmed.status() == 201
    percent = if moved.text_at("stage") == "pending" { "2.00" } else { "10.00" }
    expect confirmed.json_at("issue.allowed_loss_percent") == percent
    expect shop.bo.get("/issues/1").json_at("allowed_loss_percent") == percent
  })
}

test "a confirmation that a move overtakes has the new job's allowance" {
  with_workshop(shop => {
    sign_for_casting(shop)
    (confirmed, moved) = overtake(
      "lock table weighing in share mode",
      () => confirm(shop.sam, "/issues/1", "20"),
      () => move_to(manager(), 1, ring),
    )

    expect moved.text_at("stage") == "pending"
    expect confirmed.json_at("issue.balance.allowance_fine") == "0.3000000"
  })
}

// Both find the issue pending, and then wait for its row, with the confirmation first in line.
test "a move that queues behind a confirmation leaves the allowance alone" {
  with_workshop(shop => {
    sign_for_casting(shop)
    (confirmed, moved, _) = tasks.all(
      () => {
        wait(500ms)
        confirm(shop.sam, "/issues/1", "20")
      },
      () => {
        wait(1s)
        expect is_anyone_held_up()
        move_to(manager(), 1, ring)
      },
      () => hold_for_2s("select id from issue for no key update"),
    )

    expect moved.int_at("job_id") == ring and moved.json_at("allowed_loss_percent") == "10.00"
    expect moved.json_at("balance") == confirmed.json_at("issue.balance")
  })
}

test "a move that arrives together with a new allowance for its job keeps the one that it shows" {
  with_workshop(shop => {
    sign_for_casting(shop)
    (moved, changed) = together(
      () => move_to(shop.sam, 1, ring),
      () => manager().put("/jobs/{ring}", job_json("ring", "1")),
    )

    expect changed.status() == 200 and moved.json_at("allowed_loss_percent") is "2.00" | "1.00"
    expect shop.bo.get("/issues/1").body == moved.body
  })
}

test "a move that arrives together with a cancellation comes before it or is refused" {
  with_workshop(shop => {
    _ = ask_for(shop.ann, "10")
    (moved, canceled) =
      together(() => move_to(shop.sam, 1, chain), () => shop.ann.post("/issues/1/cancel", ""))

    expect canceled.body == shop.ann.get("/issues/1").body
    if moved.status() == 200 {
      expect moves(1) == ["1 to 2 by 4"]
    } else {
      expect conflict(moved) == "canceled" and moves(1).is_empty()
    }
  })
}

// ## A revocation, against its own token's request

test "a manager who renews their token as it's revoked is left with none that works" {
  with_server(() => {
    leaver = hire("max", :manager)
    (revoked, renewed) =
      together(() => manager().delete("/people/2/token"), () => leaver.post("/people/2/token", ""))

    expect revoked.status() == 204 and leaver.get("/me").status() == 401
    if renewed.status() == 401 { return }
    expect with_token("max", renewed.text_at("token")).get("/me").status() == 401
  })
}

test "of two managers who dismiss each other at once, one stays" {
  with_server(() => {
    (max, may) = (hire("max", :manager), hire("may", :manager))
    (by_max, by_may) =
      together(() => max.delete("/people/3/token"), () => may.delete("/people/2/token"))

    outcome = [by_max, max.get("/me"), by_may, may.get("/me")].map(reply => reply.status())
    expect outcome == [204, 200, 401, 401] or outcome == [401, 401, 204, 200]
    dismissal = if by_max.status() == 204 { "3 revoked by 2" } else { "2 revoked by 3" }
    expect token_changes() == [dismissal, "3 made by 1", "2 made by 1"]
  })
}

// ## A new token, against another manager's revocation

test "a token that's made and revoked at once has both entries, and the newest is the one in force" {
  with_server(() => {
    (_, mo) = (hire("sam", :storekeeper), hire("mo", :manager))
    (made, revoked) =
      together(() => manager().post("/people/2/token", ""), () => mo.delete("/people/2/token"))

    expect revoked.status() == 204
    works = with_token("sam", made.text_at("token")).get("/me").status() == 200
    expect token_changes("person_id=2")
      == if works {
        ["2 made by 1", "2 revoked by 3", "2 made by 1"]
      } else {
        ["2 revoked by 3", "2 made by 1", "2 made by 1"]
      }
  })
}
