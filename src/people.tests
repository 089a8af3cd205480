import keys
import tasks
import server/scenarios { anonymous, wait }
import ./workshop { conflict, database_refuses, hire, manager, with_server, with_token }

with scenarios, Keys, keys.KeyChecks = workshop.test_keys()

test "the manager signs in by token, and a stranger can't" {
  with_server(() => {
    expect manager().get("/me").body == `{"id":1,"name":"Manager","role":"manager"}`
    expect anonymous().get("/me").status() == 401
    expect with_token("thief", "a token that was never issued").get("/me").status() == 401
  })
}

test "only the manager adds people and hands out tokens" {
  with_server(() => {
    for worker in [hire("ann", :goldsmith), hire("sam", :storekeeper)] {
      expect worker.post("/people", `{"name":"me again","role":"storekeeper"}`).status() == 403
      expect worker.post("/people/3/token", "").status() == 403
      expect worker.delete("/people/3/token").status() == 403
    }

    expect manager().post("/people", `{"name":" ","role":"goldsmith"}`).status() == 400
    expect manager().post("/people", `{"name":"bo","role":"owner"}`).status() == 400
    expect manager().post("/people/99/token", "").status() == 404
  })
}

test "a token ends when it's replaced or revoked" {
  with_server(() => {
    (ann, bo) = (hire("ann", :goldsmith), hire("bo", :goldsmith))
    expect manager().post("/people/2/token", "").status() == 201
    expect ann.get("/me").status() == 401 and bo.get("/me").status() == 200
    expect manager().delete("/people/3/token").status() == 204
    expect bo.get("/me").status() == 401
    expect conflict(manager().delete("/people/1/token")) == "token_is_a_setting"
    expect conflict(manager().post("/people/1/token", "")) == "token_is_a_setting"
  })
}

test "a dismissed manager can't get a new token by a request that they had kept open" {
  with_server(() => {
    leaver = hire("max", :manager)
    (renewed, revoked) = tasks.all(
      () => leaver.with_slow_body(600ms).post("/people/2/token", "\{   }"),
      () => {
        wait(200ms)
        manager().delete("/people/2/token")
      },
    )

    expect revoked.status() == 204
    expect renewed.status() == 401
  })
}

test "a goldsmith sees only themselves, and the storekeeper everyone" {
  with_server(() => {
    (ann, sam) = (hire("ann", :goldsmith), hire("sam", :storekeeper))
    expect ann.get("/people").json_at("items") == `[{"id":2,"name":"ann","role":"goldsmith"}]`
    expect sam.get("/people").int_at("items.size") == 3
  })
}

test "the database never lets a goldsmith become the storekeeper" {
  with_server(() => {
    _ = hire("ann", :goldsmith)
    expect database_refuses("role_is_for_good", "update person set role = 'storekeeper'")
  })
}
