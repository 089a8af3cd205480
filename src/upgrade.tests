// Opens databases from older builds. Their rows are written as those programs wrote them, under the
// rules that they had.
import keys
import sql
import server/db { Schema }
import server/scenarios { TestClient, anonymous, becomes_true, start }
import server/test_db
import ./database
import ./direct { database_refuses }
import ./gold { Weight }
import ./main
import ./workshop {
  by_alloy, confirm, conflict, correct_to, hand_back, hand_out, hire, manager, move_to, moves,
  outcome, reported, token_changes, verdict, with_token,
}

with scenarios, Keys, keys.KeyChecks = workshop.test_keys()

// How many migrations each older build had.
const before_settlements_shrank = 32
const before_lots = 43
const before_moves_were_limited = 68

// Person 2 is the storekeeper.
const old_shop: Sql = """
  with keeper as (insert into person (name, role) values ('sam', 'storekeeper')),
    gold as (insert into alloy (name, share) values ('18k', 0.75))
  insert into job (name, allowed_loss_percent) values ('ring', 2)
  """

fn issue_grams(grams: Weight) -> Sql {
  """
    with smith as (insert into person (name, role) values ('smith', 'goldsmith') returning id),
      issued as (
        insert into issue (goldsmith_id, job_id, signed_alloy_id, signed_grams,
          allowed_loss_percent, stage, issued_fine, standing)
        select id, 1, 1, {grams}, 2, 'confirmed', {grams} * 0.75, 'outstanding' from smith
        returning *)
    insert into weighing (issue_id, goldsmith_id, alloy_id, share, grams, fine_grams, weighed_by)
    select id, goldsmith_id, 1, 0.75, signed_grams, issued_fine, 2 from issued
    """
}

fn take_back(id: Int, grams: Weight, standing: Str, kind: Str = "finished") -> Sql {
  """
    with counted as (
        update issue set returned_fine = returned_fine + {grams} * 0.75, standing = {standing}
        where id = {id} returning *),
      back as (
        insert into metal_return
          (issue_id, goldsmith_id, kind, declared_alloy_id, declared_grams, declared_by, stage)
        select id, goldsmith_id, {kind}, 1, {grams}, 2, 'confirmed' from counted returning *)
    insert into weighing
      (issue_id, goldsmith_id, return_id, alloy_id, share, grams, fine_grams, weighed_by)
    select issue_id, goldsmith_id, id, 1, 0.75, declared_grams, declared_grams * 0.75, 2 from back
    """
}

fn settle(id: Int) -> Sql {
  """
    with settled as (
      update issue set settled_fine = issued_fine - returned_fine, standing = 'settled'
      where id = {id} returning *)
    insert into settlement (issue_id, goldsmith_id, missing_fine, reason, settled_by)
    select id, goldsmith_id, settled_fine, 'written off', 1 from settled
    """
}

fn correct_issued(id: Int, grams: Weight, standing: Str) -> Sql {
  """
    with counted as (
      update issue set issued_fine = {grams} * 0.75, standing = {standing} where id = {id})
    insert into weighing (issue_id, goldsmith_id, alloy_id, share, grams, fine_grams, weighed_by,
      corrects_id, reason)
    select issue_id, goldsmith_id, 1, 0.75, {grams}, {grams} * 0.75, 2, id, 'misread'
    from weighing where issue_id = {id} and return_id is null
    """
}

// 7.5 g of fine gold is missing, and settled.
fn settled_shortfall(id: Int) -> List<Sql> {
  [issue_grams(40), take_back(id, 30, "outstanding"), settle(id)]
}

// 3 g too much has come back, and is settled.
fn settled_surplus(id: Int) -> List<Sql> {
  [issue_grams(40), take_back(id, 44, "surplus"), settle(id)]
}

// A migration takes about 0.2 s on the simulated network, so the oldest database needs more than
// the 10 s that `run` would wait for the server.
fn with_old_database(step_count: Int, rows: List<Sql>, scene: fn()) {
  steps = database.Migrations.steps[..step_count]
  test_db.run(main.main, steps, autostart: false, inserts: [old_shop] + rows, () => {
    start([])
    expect becomes_true(30s, () => anonymous().get("/healthz").end is :status(200))
    scene()
  })
}

fn standing_of(id: Int) -> Text { manager().get("/issues/{id}").text_at("balance.standing") }

fn after_correcting_issued(id: Int, grams: Str) -> Text {
  latest = test_db.rows("select max(id) from weighing where issue_id = {id} and return_id is null")
  weighing_id = latest[0][0]?.to_int() else panic("the issue has been weighed")
  outcome(correct_to(manager(), weighing_id, grams))
}

test "an old settlement keeps its issue's standing, and shrinks from the difference that it has" {
  rows = settled_shortfall(1)
    + [take_back(1, 10, "matched")]
    + settled_shortfall(2)
    + [take_back(2, 10, "matched"), correct_issued(2, 48, "settled")]
  with_old_database(before_settlements_shrank, rows, () => {
    expect standing_of(1) == "matched" and standing_of(2) == "settled"
    for id in [1, 2] {
      expect after_correcting_issued(id, "49") == "outstanding 6.7500000"
    }

    expect after_correcting_issued(1, "48") == "outstanding 6.0000000"
    expect after_correcting_issued(2, "48") == "settled 6.0000000"
    expect manager().get("/settlements?issue_id=2").json_at("items.0.missing_fine") == "7.5000000"
  })
}

test "an old settlement doesn't grow to a wider difference, or outlast a change of side" {
  rows = settled_shortfall(1)
    + [correct_issued(1, 42, "outstanding")]
    + settled_shortfall(2)
    + [take_back(2, 20, "surplus")]
    + settled_surplus(3)
    + [correct_issued(3, 42, "settled")]
  with_old_database(before_settlements_shrank, rows, () => {
    expect [1, 2, 3].map(id => standing_of(id)) == ["outstanding", "surplus", "settled"]
    expect after_correcting_issued(1, "41") == "outstanding 8.2500000"
    expect after_correcting_issued(1, "40") == "settled 7.5000000"
    expect after_correcting_issued(2, "58") == "outstanding 6.0000000"
    expect after_correcting_issued(3, "41") == "surplus -2.2500000"
    expect after_correcting_issued(3, "42") == "settled -1.5000000"
  })
}

test "an old token still works, and has no entry until it's changed" {
  rows: List<Sql> = ["update person set token_hash = sha256('an old token') where id = 2"]
  with_old_database(before_settlements_shrank, rows, () => {
    expect with_token("sam", "an old token").get("/me").status() == 200
    expect token_changes().is_empty()
    expect manager().delete("/people/2/token").status() == 204
    expect token_changes() == ["2 revoked by 1"]
  })
}

test "an old issue or return opens as one lot, whatever its stage" {
  rows: List<Sql> = [
    issue_grams(40),
    take_back(1, 30, "outstanding"),
    """
      insert into metal_return
        (issue_id, goldsmith_id, kind, declared_alloy_id, declared_grams, declared_by)
      values (1, 3, 'filings', 1, 10, 3)
      """,
    """
      insert into issue (goldsmith_id, job_id, signed_alloy_id, signed_grams, allowed_loss_percent,
        stage, canceled_by)
      values (3, 1, 1, 5, 2, 'canceled', 3), (3, 1, 1, 6, 2, 'pending', null)
      """,
  ]
  with_old_database(before_lots, rows, () => {
    for (id, grams) in [(1, "40.000"), (2, "5.000"), (3, "6.000")] {
      issue = manager().get("/issues/{id}")
      expect issue.json_at("signed_lots") == "[\{\"alloy_id\":1,\"grams\":{grams}}]"
      expect issue.int_at("signed_alloy_id") == 1 and issue.json_at("signed_grams") == grams
    }

    returns = manager().get("/returns")
    expect returns.json_at("items.0.declared_lots") == `[{"alloy_id":1,"grams":10.000}]`
    expect returns.json_at("items.1.declared_lots") == `[{"alloy_id":1,"grams":30.000}]`

    keeper = hire("sue", :storekeeper)
    expect outcome(confirm(keeper, "/returns/2", "10")) == "matched 0.0000000"
    expect outcome(confirm(keeper, "/issues/3", "6")) == "outstanding 4.5000000"
  })
}

test "an old issue is all one part, under its corrected alloy" {
  rows: List<Sql> = [
    "insert into alloy (name, share) values ('yellow', 0.75)",
    issue_grams(40),
    take_back(1, 44, "surplus"),
    """
      insert into weighing (issue_id, goldsmith_id, alloy_id, share, grams, fine_grams, weighed_by,
        corrects_id, reason)
      values (1, 3, 2, 0.75, 40, 30, 2, 1, 'misread')
      """,
    issue_grams(40),
    correct_issued(2, 0, "matched"),
  ]
  with_old_database(before_lots, rows, () => {
    expect by_alloy(1) == ["alloy 2: -3 of 30"] and by_alloy(2) == ["alloy 1: 0 of 0"]
  })
}

test "an old issue that came back as another alloy has the figures that it had" {
  rows: List<Sql> = [
    "insert into alloy (name, share) values ('white', 0.585)",
    issue_grams(40),
    """
      with counted as (update issue set returned_fine = 17.55),
        back as (
          insert into metal_return
            (issue_id, goldsmith_id, kind, declared_alloy_id, declared_grams, declared_by, stage)
          values (1, 3, 'finished', 2, 30, 3, 'confirmed') returning id)
      insert into weighing
        (issue_id, goldsmith_id, return_id, alloy_id, share, grams, fine_grams, weighed_by)
      select 1, 3, id, 2, 0.585, 30, 17.55, 2 from back
      """,
  ]
  with_old_database(before_lots, rows, () => {
    issue = manager().get("/issues/1")
    expect issue.int_at("signed_lots.size") == 1 and issue.json_at("signed_grams") == "40.000"
    weighings = manager().get("/weighings")
    expect weighings.int_at("items.0.lot") == 1 and weighings.int_at("items.1.lot") == 1
    expect by_alloy(1) == ["alloy 1: 12.45 of 30"]
    expect reported() == [
      "18k: issues 1, issued 30, returned 17.55, outstanding 12.45",
      "total: issues 1, issued 30, returned 17.55, outstanding 12.45",
    ]
  })
}

test "an old issue opens with no moves, and can be moved" {
  new_job: List<Sql> = ["insert into job (name, allowed_loss_percent) values ('chain', 2)"]
  with_old_database(before_lots, new_job + settled_shortfall(1), () => {
    expect manager().get("/issues/1").json_at("moves") == "[]"
    expect move_to(manager(), 1, 2).text_at("balance.standing") == "settled"
    expect moves(1) == ["1 to 2 by 1"]
    expect reported("job_id=2")[0] == "18k: issues 1, issued 30, returned 22.5, lost 7.5"
  })
}

// The first goldsmith of an old database is person 3, and any second is person 4.
fn old_goldsmith(id: Int) -> TestClient {
  with_token("smith {id}", manager().post("/people/{id}/token", "").text_at("token"))
}

test "an old issue keeps its allowance on the whole weight, and the next has it on what's worked" {
  rows: List<Sql> = [
    issue_grams(1000),
    take_back(1, 970, "outstanding", "unused"),
    take_back(1, 10, "matched"),
    issue_grams(50),
  ]
  with_old_database(before_lots, rows, () => {
    expect verdict(1) == "matched: 15 missing, 15 allowed"
    _ = correct_to(manager(), 2, "971")
    expect verdict(1) == "matched: 14.25 missing, 15 allowed"

    (cy, sue) = (old_goldsmith(4), hire("sue", :storekeeper))
    _ = hand_back(sue, cy, 2, "40", kind: "unused")
    _ = hand_back(sue, cy, 2, "9")
    expect verdict(2) == "matched: 0.75 missing, 0.75 allowed"
    expect database_refuses(
      "issue_keeps_allowance_basis",
      "update issue set unused_fine = 30, standing = 'outstanding' where id = 2",
    )

    next = hand_out(sue, cy, "50")
    _ = hand_back(sue, cy, next, "40", kind: "unused")
    _ = hand_back(sue, cy, next, "9")
    expect verdict(next) == "outstanding: 0.75 missing, 0.15 allowed"
  })
}

test "an old issue that's still pending has its allowance on the whole weight too" {
  rows: List<Sql> = [
    "insert into person (name, role) values ('smith', 'goldsmith')",
    """
      insert into issue (goldsmith_id, job_id, signed_alloy_id, signed_grams, allowed_loss_percent)
      values (3, 1, 1, 50, 2)
      """,
  ]
  with_old_database(before_lots, rows, () => {
    (cy, sue) = (old_goldsmith(3), hire("sue", :storekeeper))
    _ = confirm(sue, "/issues/1", "50")
    _ = hand_back(sue, cy, 1, "40", kind: "unused")
    expect verdict(1) == "outstanding: 7.5 missing, 0.75 allowed"
  })
}

// Moves issue 1 between jobs 1 and 2, and leaves its percentage alone.
fn old_move() -> Sql {
  """
    with moved as (update issue set job_id = 3 - job_id, move_count = move_count + 1 returning *)
    insert into issue_move
      (issue_id, goldsmith_id, number, from_job_id, to_job_id, reason, moved_by)
    select id, goldsmith_id, move_count, 3 - job_id, job_id, 'wrong job', 2 from moved
    """
}

test "an old issue keeps its moves and the percentage that they left, and takes no more than 20" {
  count = each(19, 21)
  signed: List<Sql> = [
    "insert into person (name, role) values ('smith', 'goldsmith')",
    "insert into job (name, allowed_loss_percent) values ('casting', 10), ('chain', 1)",
    """
      with signed as (
        insert into issue (goldsmith_id, job_id, allowed_loss_percent) values (3, 1, 2) returning id)
      insert into lot (issue_id, goldsmith_id, number, alloy_id, grams)
      select id, 3, 1, 1, 20 from signed
      """,
  ]
  with_old_database(
    before_moves_were_limited,
    signed + List.filled_by(count, _ => old_move()),
    () => {
      issue = manager().get("/issues/1")
      expect issue.int_at("job_id") == 2 and issue.json_at("allowed_loss_percent") == "2.00"
      if count == 19 {
        expect move_to(manager(), 1, 3).json_at("allowed_loss_percent") == "1.00"
      }

      expect conflict(move_to(manager(), 1, 1)) == "too_many_moves"

      confirmed = confirm(hire("sue", :storekeeper), "/issues/1", "20")
      expect confirmed.int_at("issue.moves.size") == max(count, 20)
    },
  )
}
