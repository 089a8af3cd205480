// Moving an issue to another job.
import keys
import sql
import server/scenarios
import ./workshop {
  Shop, ask_for, chain, database_refuses, hand_out, manager, moves, ring, with_workshop,
  write_directly,
}

with scenarios, Keys, keys.KeyChecks = workshop.test_keys()

const brooch = 3

// Ring, Chain and Brooch each allow 2%.
fn with_three_jobs(scene: fn(Shop)) {
  with_workshop(shop => {
    expect manager().put("/jobs/{chain}", `{"name":"chain","allowed_loss_percent":2}`).status()
      == 200
    expect manager().post("/jobs", `{"name":"brooch","allowed_loss_percent":2}`).int_at("id")
      == brooch
    scene(shop)
  })
}

// ## What another program can write

// Adds a move of Ann's issue 1, and gives that issue this job and this count of moves.
fn written(number: Int, from: Int, to: Int, job_id: Int, count: Int, by: Int = 4) -> Sql {
  """
    with moved as (update issue set job_id = {job_id}, move_count = {count} where id = 1)
    insert into issue_move
      (issue_id, goldsmith_id, number, from_job_id, to_job_id, reason, moved_by)
    values (1, 2, {number}, {from}, {to}, 'wrong job', {by})
    """
}

test "an issue shows its own moves, oldest first" {
  with_three_jobs(shop => {
    expect ask_for(shop.ann, "20").json_at("moves") == "[]"
    _ = ask_for(shop.bo, "20")
    write_directly(written(1, ring, brooch, job_id: brooch, count: 1))
    write_directly(written(2, brooch, chain, job_id: chain, count: 2, by: 1))

    expect moves(1) == ["1 to 3 by 4", "3 to 2 by 1"] and moves(2).is_empty()
    expect shop.ann.get("/issues").json_at("items.0") == manager().get("/issues/1").body
  })
}

test "the database changes an issue's job only by a move from where it is" {
  has_moved = each(false, true)
  with_three_jobs(shop => {
    _ = hand_out(shop, shop.ann, "20", job_id: if has_moved { chain } else { ring })
    if has_moved {
      write_directly(written(1, chain, ring, job_id: ring, count: 1))
    }

    next = if has_moved { 2 } else { 1 }

    unrecorded: List<Sql> = [
      "update issue set job_id = {chain}",
      "update issue set job_id = {chain}, move_count = {next}",
      "update issue set move_count = move_count - 1",
      written(next, brooch, chain, job_id: chain, count: next),
      written(next, ring, brooch, job_id: chain, count: next),
      written(next, chain, ring, job_id: ring, count: next),
      written(next + 1, ring, chain, job_id: chain, count: next + 1),
    ]
    for statement in unrecorded { expect database_refuses("job_changes_by_a_move", statement) }

    for number in [0, next] {
      expect database_refuses("move_is_counted", written(number, chain, ring, ring, next - 1))
    }

    expect database_refuses("move_is_to_another_job", written(next, ring, ring, ring, next))
    expect database_refuses("staff_move_issues", written(next, ring, chain, chain, next, by: 2))

    write_directly(written(next, ring, chain, job_id: chain, count: next))
    expect database_refuses("moves_take_turns", written(next, ring, brooch, chain, next))
    expect database_refuses("move_is_final", "update issue_move set reason = 'another'")
    expect database_refuses("move_stays", "delete from issue_move")
  })
}

test "the database doesn't let a canceled issue move, or a new one begin with moves" {
  with_three_jobs(shop => {
    _ = shop.ann.post("/issues/{ask_for(shop.ann, "20").int_at("id")}/cancel", "")
    expect database_refuses("job_changes_by_a_move", written(1, ring, chain, chain, 1))
    expect database_refuses(
      "issue_starts_unmoved",
      """
        with signed as (
          insert into issue (goldsmith_id, job_id, allowed_loss_percent, move_count)
          values (2, 1, 2, 1) returning id)
        insert into lot (issue_id, goldsmith_id, number, alloy_id, grams)
        select id, 2, 1, 1, 20 from signed
        """,
    )
  })
}
