import keys
import tasks
import server/scenarios { anonymous, move_clock, wait }
import ./direct { database_refuses, write_directly }
import ./workshop { conflict, hire, manager, token_changes, with_server, with_token }

with scenarios, Keys, keys.KeyChecks = workshop.test_keys()

test "the manager signs in by token, and a stranger can't" {
  with_server(() => {
    expect manager().get("/me").body == `{"id":1,"name":"Manager","role":"manager"}`
    expect anonymous().get("/me").status() == 401
    expect with_token("thief", "a token that was never issued").get("/me").status() == 401
  })
}

test "only the manager adds people and hands out tokens" {
  with_server(() => {
    for worker in [hire("ann", :goldsmith), hire("sam", :storekeeper)] {
      expect worker.post("/people", `{"name":"me again","role":"storekeeper"}`).status() == 403
      expect worker.post("/people/3/token", "").status() == 403
      expect worker.delete("/people/3/token").status() == 403
    }

    expect manager().post("/people", `{"name":" ","role":"goldsmith"}`).status() == 400
    expect manager().post("/people", `{"name":"bo","role":"owner"}`).status() == 400
    expect manager().post("/people/99/token", "").status() == 404
  })
}

test "a token ends when it's replaced or revoked" {
  with_server(() => {
    (ann, bo) = (hire("ann", :goldsmith), hire("bo", :goldsmith))
    expect manager().post("/people/2/token", "").status() == 201
    expect ann.get("/me").status() == 401 and bo.get("/me").status() == 200
    expect manager().delete("/people/3/token").status() == 204
    expect bo.get("/me").status() == 401
    expect conflict(manager().delete("/people/1/token")) == "token_is_a_setting"
    expect conflict(manager().post("/people/1/token", "")) == "token_is_a_setting"
  })
}

test "a dismissed manager can't get a new token by a request that they had kept open" {
  with_server(() => {
    leaver = hire("max", :manager)
    (renewed, revoked) = tasks.all(
      () => leaver.with_slow_body(600ms).post("/people/2/token", "\{   }"),
      () => {
        wait(200ms)
        manager().delete("/people/2/token")
      },
    )

    expect revoked.status() == 204
    expect renewed.status() == 401
    expect token_changes() == ["2 revoked by 1", "2 made by 1"]
  })
}

test "a goldsmith sees only themselves, and the storekeeper everyone" {
  with_server(() => {
    (ann, sam) = (hire("ann", :goldsmith), hire("sam", :storekeeper))
    expect ann.get("/people").json_at("items") == `[{"id":2,"name":"ann","role":"goldsmith"}]`
    expect sam.get("/people").int_at("items.size") == 3
  })
}

test "the database never lets a goldsmith become the storekeeper" {
  with_server(() => {
    _ = hire("ann", :goldsmith)
    expect database_refuses("role_is_for_good", "update person set role = 'storekeeper'")
  })
}

test "each token that's made or revoked leaves an entry, which only a manager sees" {
  with_server(() => {
    (sam, mo, ann) = (hire("sam", :storekeeper), hire("mo", :manager), hire("ann", :goldsmith))
    for other in [sam, ann] { expect other.get("/token-changes").status() == 403 }
    expect mo.post("/people/2/token", "").status() == 201
    expect mo.delete("/people/2/token").status() == 204

    expect token_changes("person_id=2") == ["2 revoked by 3", "2 made by 3", "2 made by 1"]
    expect token_changes()
      == ["2 revoked by 3", "2 made by 3", "4 made by 1", "3 made by 1", "2 made by 1"]
    expect token_changes("person_id=1").is_empty()

    page = mo.get("/token-changes?person_id=2&limit=1")
    expect token_changes("person_id=2&after={page.text_at("next")}")
      == ["2 made by 3", "2 made by 1"]
  })
}

test "an entry says when the change was made, and has nothing of the token" {
  with_server(() => {
    _ = hire("sam", :storekeeper)
    move_clock(24h)
    _ = manager().post("/people/2/token", "")
    page = manager().get("/token-changes")
    at = page.text_at("items.0.changed_at")
    expect at.starts_with("2027-03-02T09:0")
    expect page.json_at("items.0")
      == `{"id":2,"person_id":2,"change":"made","changed_by":1,"changed_at":"` + at + `"}`
  })
}

test "a revocation leaves an entry even with no token to revoke, and a refusal leaves none" {
  with_server(() => {
    ann = hire("ann", :goldsmith)
    for method in ["POST", "DELETE"] {
      expect conflict(manager().call(method, "/people/1/token", "")) == "token_is_a_setting"
      expect manager().call(method, "/people/99/token", "").status() == 404
      expect ann.call(method, "/people/2/token", "").status() == 403
      expect anonymous().call(method, "/people/2/token", "").status() == 401
    }

    expect manager().post("/people", `{"name":"bo","role":"goldsmith"}`).int_at("id") == 3
    expect token_changes() == ["2 made by 1"]
    for _ in 0..2 { expect manager().delete("/people/3/token").status() == 204 }
    expect token_changes() == ["3 revoked by 1", "3 revoked by 1", "2 made by 1"]
  })
}

test "a retry leaves another entry only if it makes another token" {
  with_server(() => {
    _ = hire("ann", :goldsmith)
    for method in ["POST", "POST", "DELETE", "DELETE"] {
      retrying = manager().with_header("idempotency-key", method)
      expect retrying.call(method, "/people/2/token", "").status() is 201 | 204
    }

    expect token_changes() == ["2 revoked by 1", "2 made by 1", "2 made by 1", "2 made by 1"]
  })
}

// Gives Ann a new token, with this entry.
fn new_token(person_id: Int, change: Change, changed_by: Int) -> Sql {
  """
    with changed as (update person set token_hash = 'new' where id = 2)
    insert into token_change (person_id, change, changed_by)
    values ({person_id}, {change}, {changed_by})
    """
}

test "the database changes a token only with a manager's entry for it, and keeps that" {
  with_server(() => {
    _ = (hire("ann", :goldsmith), hire("sam", :storekeeper))
    unrecorded: List<Sql> = [
      "update person set token_hash = 'new' where id = 2",
      "update person set token_hash = null where id = 2",
      new_token(3, :made, 1),
      new_token(2, :revoked, 1),
    ]
    for statement in unrecorded {
      expect database_refuses("token_change_leaves_entry", statement)
    }

    for changed_by in [3, 99] {
      expect database_refuses("manager_changes_tokens", new_token(2, :made, changed_by))
    }

    expect database_refuses(
      "person_starts_without_token",
      "insert into person (name, role, token_hash) values ('max', 'manager', 'new')",
    )
    expect database_refuses("token_change_is_final", "update token_change set changed_at = now()")
    expect database_refuses("token_change_stays", "delete from token_change")
    write_directly(new_token(2, :made, 1))
  })
}
