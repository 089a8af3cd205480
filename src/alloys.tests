import keys
import server/scenarios
import ./workshop { hire, manager, refused_field, with_server }

with scenarios, Keys, keys.KeyChecks = workshop.test_keys()

test "only the manager sets a share, and everyone can read it" {
  with_server(() => {
    expect manager().post("/alloys", `{"name":"18k","share":0.075}`).status() == 201
    expect manager().put("/alloys/1", `{"name":"18k","share":0.75}`).status() == 200
    for worker in [hire("ann", :goldsmith), hire("sam", :storekeeper)] {
      expect worker.post("/alloys", `{"name":"mine","share":1}`).status() == 403
      expect worker.put("/alloys/1", `{"name":"18k","share":1}`).status() == 403
      expect worker.get("/alloys").json_at("items") == `[{"id":1,"name":"18k","share":0.7500}]`
    }

    expect manager().post("/alloys", `{"name":"18k","share":0.76}`).status() == 409
    expect manager().put("/alloys/2", `{"name":"14k","share":0.585}`).status() == 404
  })
}

test "a share that's out of range, or would have to be rounded, is refused" {
  with_server(() => {
    for share in ["0", "-0.5", "1.0001", "750", "0.91666"] {
      reply = manager().post("/alloys", "\{\"name\":\"22k\",\"share\":{share}}")
      expect reply.status() == 400 and reply.text_at("field") == "share"
    }
  })
}

fn named(name: Str) -> Text { "\{\"name\":\"{name}\",\"share\":0.585}" }

test "a name has up to 200 characters, and is unique by its exact spelling" {
  with_server(() => {
    for name in ["yellow", "white", "Yellow", "é".repeat(200)] {
      expect manager().post("/alloys", named(name)).status() == 201
    }

    expect refused_field(manager().post("/alloys", named("é".repeat(201)))) == "name"
    expect manager().put("/alloys/2", named("yellow")).status() == 409
    expect manager().get("/alloys").text_at("items.1.name") == "white"
  })
}
