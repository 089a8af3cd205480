import keys
import sql
import server/scenarios { move_clock }
import ./direct { NewIssue, database_refuses, pending_issue, write_directly }
import ./workshop {
  Metal, Shop, add_job, ask_for, chain, confirm, conflict, gold_14k, gold_18k, hand_back, hand_out,
  hand_out_lots, losses, manager, move_to, move_to_and_fro, moves, replace_job, reported, ring,
  settle, verdict, with_workshop,
}

with scenarios, Keys, keys.KeyChecks = workshop.test_keys()

const brooch = 3

// Ring, Chain and Brooch each allow 2%.
fn with_three_jobs(scene: fn(Shop)) {
  with_workshop(shop => {
    replace_job(chain, "chain", "2")
    expect add_job("brooch", "2") == brooch
    scene(shop)
  })
}

// How many goldsmiths the report has for this job.
fn reported_for(job_id: Int) -> Int { losses("job_id={job_id}").int_at("goldsmiths.size") }

test "a moved issue is listed and reported only under its new job" {
  with_three_jobs(shop => {
    id = hand_out(shop.sam, shop.ann, "20")
    expect hand_back(shop.sam, shop.ann, id, "19.8").json_at("issue.moves") == "[]"

    moved = move_to(shop.sam, id, chain)
    expect moved.status() == 200 and moved.int_at("job_id") == chain
    expect moves(id) == ["1 to 2 by 4"] and moved.text_at("moves.0.reason") == "wrong job"
    expect shop.ann.get("/issues/{id}").body == moved.body

    expect shop.sam.get("/issues?job_id={ring}").json_at("items") == "[]"
      and reported_for(ring) == 0
    expect shop.sam.get("/issues?job_id={chain}").json_at("items") == "[{moved.body}]"
    expect reported("job_id={chain}") == [
      "18k: issues 1, issued 15, returned 14.85, lost 0.15",
      "total: issues 1, issued 15, returned 14.85, lost 0.15",
    ]
  })
}

test "all of an issue's parts move, and its metal is still withheld" {
  with_three_jobs(shop => {
    metal: Metal = [(gold_18k, "12"), (gold_14k, "4")]
    id = hand_out_lots(shop.sam, shop.ann, metal).int_at("issue.id")
    expect move_to(shop.sam, id, chain).status() == 200

    expect reported() == reported("job_id={chain}")
    expect reported() == [
      "18k: issues 1, issued 9, outstanding 9",
      "14k: issues 1, issued 2.34, outstanding 2.34",
      "total: issues 1, issued 11.34, outstanding 11.34",
    ]
    expect conflict(ask_for(shop.ann, "1")) == "metal_withheld"
  })
}

test "a moved issue joins the line that its new job already has" {
  with_three_jobs(shop => {
    for job_id in [ring, chain] {
      _ = hand_back(shop.sam, shop.ann, hand_out(shop.sam, shop.ann, "20", job_id: job_id), "19.8")
    }

    expect move_to(manager(), 1, chain).status() == 200
    expect reported() == [
      "18k: issues 2, issued 30, returned 29.7, lost 0.3",
      "total: issues 2, issued 30, returned 29.7, lost 0.3",
    ]
  })
}

test "a pending issue can be moved, and counts under its new job once it's confirmed" {
  with_three_jobs(shop => {
    id = ask_for(shop.ann, "20").int_at("id")
    expect move_to(shop.sam, id, chain).text_at("stage") == "pending"
    expect [ring, chain].map(job_id => reported_for(job_id)) == [0, 0]

    expect confirm(shop.sam, "/issues/{id}", "20").int_at("issue.moves.size") == 1
    expect reported("job_id={chain}")[0] == "18k: issues 1, issued 15, outstanding 15"
  })
}

test "a settled issue that's moved there and back keeps both moves and its settlement" {
  with_three_jobs(shop => {
    id = hand_out(shop.sam, shop.ann, "40")
    _ = hand_back(shop.sam, shop.ann, id, "30")
    _ = settle(manager(), id, "7.5")
    _ = move_to(shop.sam, id, chain)

    expect move_to(manager(), id, ring).text_at("balance.standing") == "settled"
    expect moves(id) == ["1 to 2 by 4", "2 to 1 by 1"]
    expect manager().get("/settlements?issue_id={id}").int_at("items.size") == 1
    expect reported("job_id={ring}")[0] == "18k: issues 1, issued 30, returned 22.5, lost 7.5"
    expect reported_for(chain) == 0
  })
}

test "a refused move leaves the issue where it was, with no move" {
  with_three_jobs(shop => {
    id = hand_out(shop.sam, shop.ann, "20")
    expect move_to(shop.ann, id, chain).status() == 403
    expect conflict(move_to(shop.sam, id, ring)) == "same_job"
    for (field, refusal) in [
      ("job_id", move_to(shop.sam, id, 99)),
      ("reason", move_to(shop.sam, id, chain, " ")),
      ("reason", move_to(shop.sam, id, chain, "x".repeat(2001))),
    ] {
      expect refusal.status() == 400 and refusal.text_at("field") == field
    }

    expect shop.ann.get("/issues/{id}").int_at("job_id") == ring and moves(id).is_empty()

    // These two come before any refusal of the job.
    canceled = shop.bo.post("/issues/{ask_for(shop.bo, "20").int_at("id")}/cancel", "").int_at("id")
    for job_id in [chain, ring, 99] {
      expect move_to(shop.sam, 99, job_id).status() == 404
      expect conflict(move_to(shop.sam, canceled, job_id)) == "canceled"
    }

    expect moves(canceled).is_empty()
  })
}

test "an issue takes 20 moves, and the refusal of one more comes after the others" {
  with_three_jobs(shop => {
    replace_job(brooch, "brooch", "10")
    id = ask_for(shop.ann, "20").int_at("id")
    move_to_and_fro(shop.sam, id, 20)
    before = shop.ann.get("/issues/{id}").body
    expect conflict(move_to(shop.sam, id, chain)) == "too_many_moves"
    expect conflict(move_to(manager(), id, brooch)) == "too_many_moves"
    expect shop.ann.get("/issues/{id}").body == before

    expect conflict(move_to(shop.sam, id, ring)) == "same_job"
    expect move_to(shop.sam, id, 99).status() == 400
    expect move_to(shop.sam, ask_for(shop.bo, "20").int_at("id"), chain).status() == 200
    _ = shop.ann.post("/issues/{id}/cancel", "")
    expect conflict(move_to(shop.sam, id, chain)) == "canceled"
  })
}

// ## A pending issue's allowance

test "an issue that's moved before it's confirmed is judged by its new job's allowance, for good" {
  with_three_jobs(shop => {
    replace_job(brooch, "brooch", "10")
    id = ask_for(shop.bo, "20", job_id: brooch).int_at("id")
    expect move_to(shop.sam, id, ring).json_at("allowed_loss_percent") == "2.00"
    _ = confirm(shop.sam, "/issues/{id}", "20")
    _ = hand_back(shop.sam, shop.bo, id, "18")
    expect verdict(id) == "outstanding: 1.5 missing, 0.3 allowed"
    expect conflict(ask_for(shop.bo, "1")) == "metal_withheld"

    expect move_to(manager(), id, brooch).json_at("allowed_loss_percent") == "2.00"
    expect verdict(id) == "outstanding: 1.5 missing, 0.3 allowed"
  })
}

test "a pending issue takes the allowance that its new job has at the move, whoever moves it" {
  is_by_manager = each(false, true)
  with_three_jobs(shop => {
    replace_job(brooch, "brooch", "10")
    id = ask_for(shop.ann, "20").int_at("id")
    _ = move_to(if is_by_manager { manager() } else { shop.sam }, id, brooch)
    replace_job(brooch, "brooch", "1")
    _ = confirm(shop.sam, "/issues/{id}", "20")
    expect hand_back(shop.sam, shop.ann, id, "19").json_at("issue.allowed_loss_percent") == "10.00"
    expect verdict(id) == "matched: 0.75 missing, 1.5 allowed"
  })
}

test "a pending issue that's moved away and back takes the percentage that its job has by then" {
  with_workshop(shop => {
    casting = add_job("casting", "10")
    id = ask_for(shop.bo, "20").int_at("id")
    replace_job(ring, "ring", "3")
    expect shop.bo.get("/issues/{id}").json_at("allowed_loss_percent") == "2.00"
    expect move_to(shop.sam, id, casting).json_at("allowed_loss_percent") == "10.00"
    expect move_to(shop.sam, id, ring).json_at("allowed_loss_percent") == "3.00"
  })
}

// ## What a move leaves alone

test "no move clears a shortfall, whether to a job that allows more or back to a new allowance" {
  is_by_manager = each(false, true)
  with_three_jobs(shop => {
    mover = if is_by_manager { manager() } else { shop.sam }
    replace_job(chain, "chain", "50")
    id = hand_out(shop.sam, shop.ann, "40")
    balance = hand_back(shop.sam, shop.ann, id, "30").json_at("issue.balance")
    replace_job(ring, "ring", "50")

    for job_id in [chain, ring] {
      moved = move_to(mover, id, job_id)
      expect moved.json_at("allowed_loss_percent") == "2.00" and moved.json_at("balance") == balance
      expect conflict(ask_for(shop.ann, "1")) == "metal_withheld"
    }
  })
}

test "a confirmed issue that's moved to a job which allows less is judged as before" {
  with_three_jobs(shop => {
    replace_job(chain, "chain", "0")
    replace_job(brooch, "brooch", "0")
    id = hand_out(shop.sam, shop.ann, "20")
    expect move_to(shop.sam, id, chain).json_at("allowed_loss_percent") == "2.00"
    _ = hand_back(shop.sam, shop.ann, id, "19.8")
    expect move_to(shop.sam, id, brooch).text_at("balance.standing") == "matched"
  })
}

test "a move a year later keeps the issue's records, and the day on which it's reported" {
  with_three_jobs(shop => {
    id = hand_out(shop.sam, shop.ann, "40")
    _ = hand_back(shop.sam, shop.ann, id, "30")
    before = settle(manager(), id, "7.5")
    lists = ["/returns", "/weighings", "/settlements"]
    (records, lines) = (lists.map(path => manager().get(path).body), reported())

    move_clock(366 * 24h)
    moved = move_to(shop.sam, id, chain)
    expect moved.text_at("moves.0.moved_at").starts_with("2028-03-01T09:")
    for field in ["id", "goldsmith_id", "signed_lots", "signed_at", "stage", "balance"] {
      expect moved.json_at(field) == before.json_at("issue.{field}")
    }

    expect lists.map(path => manager().get(path).body) == records
    expect reported("job_id={chain}") == lines
  })
}

test "a move's reason comes back as it was sent, even once the issue is canceled" {
  with_three_jobs(shop => {
    id = ask_for(shop.ann, "20").int_at("id")
    reason = "a \"ring\",\n\\ not a 💍"
    expect move_to(shop.sam, id, chain, "a\u{0}b").status() == 400
    _ = move_to(shop.sam, id, chain, reason)
    expect shop.ann.post("/issues/{id}/cancel", "").text_at("moves.0.reason") == reason
  })
}

// ## What another program can write

// Adds a move of Ann's issue 1, and updates that issue to agree with it. The `issue_` parameters
// give the issue something else. Without one, it keeps its percentage.
fn move_sql(
  number: Int,
  from: Int,
  to: Int,
  by: Int = 4,
  issue_job: Int? = none,
  issue_count: Int? = none,
  issue_percent: Int? = none,
) -> Sql {
  """
    with moved as (
      update issue set job_id = {issue_job else to}, move_count = {issue_count else number},
        allowed_loss_percent = coalesce({issue_percent}, allowed_loss_percent)
      where id = 1)
    insert into issue_move
      (issue_id, goldsmith_id, number, from_job_id, to_job_id, reason, moved_by)
    values (1, 2, {number}, {from}, {to}, 'wrong job', {by})
    """
}

test "an issue shows its own moves, oldest first" {
  with_three_jobs(shop => {
    expect ask_for(shop.ann, "20").json_at("moves") == "[]"
    _ = ask_for(shop.bo, "20")
    write_directly(move_sql(1, from: ring, to: brooch))
    write_directly(move_sql(2, from: brooch, to: chain, by: 1))

    expect moves(1) == ["1 to 3 by 4", "3 to 2 by 1"] and moves(2).is_empty()
    expect shop.ann.get("/issues").json_at("items.0") == manager().get("/issues/1").body
  })
}

test "the database changes an issue's job only by a move from where it is" {
  has_moved = each(false, true)
  with_three_jobs(shop => {
    _ = hand_out(shop.sam, shop.ann, "20", job_id: if has_moved { chain } else { ring })
    if has_moved { write_directly(move_sql(1, from: chain, to: ring)) }

    next = if has_moved { 2 } else { 1 }

    unrecorded: List<Sql> = [
      "update issue set job_id = {chain}",
      "update issue set job_id = {chain}, move_count = {next}",
      "update issue set move_count = move_count - 1",
      move_sql(next, from: brooch, to: chain),
      move_sql(next, from: ring, to: brooch, issue_job: chain),
      move_sql(next, from: chain, to: ring),
      move_sql(next + 1, from: ring, to: chain),
    ]
    for statement in unrecorded { expect database_refuses("job_changes_by_a_move", statement) }

    for number in [0, next] {
      expect database_refuses(
        "move_is_counted",
        move_sql(number, from: chain, to: ring, issue_count: next - 1),
      )
    }

    expect database_refuses("move_is_to_another_job", move_sql(next, from: ring, to: ring))
    expect database_refuses("staff_move_issues", move_sql(next, from: ring, to: chain, by: 2))

    write_directly(move_sql(next, from: ring, to: chain))
    expect database_refuses(
      "moves_take_turns",
      move_sql(next, from: ring, to: brooch, issue_job: chain),
    )
    expect database_refuses("move_is_final", "update issue_move set reason = 'another'")
    expect database_refuses("move_stays", "delete from issue_move")
  })
}

test "the database takes an issue's 20th move, and not its 21st" {
  with_three_jobs(shop => {
    move_to_and_fro(shop.sam, hand_out(shop.sam, shop.ann, "20"), 19)
    write_directly(move_sql(20, from: chain, to: ring))
    expect database_refuses("at_most_20_moves", move_sql(21, from: ring, to: chain))
  })
}

test "the database gives a moved issue its new job's percentage exactly if it's pending" {
  is_pending = each(true, false)
  with_three_jobs(shop => {
    replace_job(chain, "chain", "10")
    _ = ask_for(shop.ann, "20")
    if not is_pending { _ = confirm(shop.sam, "/issues/1", "20") }
    replace_job(ring, "ring", "5")

    (right, wrong) = if is_pending { (10, 2) } else { (2, 10) }
    wrongs: List<Sql> = [
      move_sql(1, from: ring, to: chain, issue_percent: wrong),
      move_sql(1, from: ring, to: chain, issue_percent: 5),
      "update issue set allowed_loss_percent = 5",
    ]
    for statement in wrongs {
      expect database_refuses("allowance_follows_a_pending_move", statement)
    }

    write_directly(move_sql(1, from: ring, to: chain, issue_percent: right))
    expect database_refuses("issue_keeps_what_was_signed", "update issue set signed_at = 'epoch'")
  })
}

test "the database doesn't let a canceled issue move, or a new one begin with moves" {
  with_three_jobs(shop => {
    _ = shop.ann.post("/issues/{ask_for(shop.ann, "20").int_at("id")}/cancel", "")
    expect database_refuses("job_changes_by_a_move", move_sql(1, from: ring, to: chain))
    expect database_refuses("issue_starts_unmoved", pending_issue(NewIssue {
      goldsmith_id: 2,
      move_count: 1,
    }))
  })
}
