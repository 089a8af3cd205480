import keys
import server/scenarios { anonymous }
import ./workshop { manager, with_server, with_token }

with scenarios, Keys, keys.KeyChecks = workshop.test_keys()

test "the manager signs in by token, and a stranger can't" {
  with_server(() => {
    expect manager().get("/me").body == `{"id":1,"name":"Manager","role":"manager"}`
    expect anonymous().get("/me").status() == 401
    expect with_token("thief", "a token that was never issued").get("/me").status() == 401
  })
}
