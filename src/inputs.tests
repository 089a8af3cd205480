// The names that the report and the lists take in a query.
import keys
import server/scenarios { Reply, anonymous }
import ./workshop { manager, with_workshop }

with scenarios, Keys, keys.KeyChecks = workshop.test_keys()

const march: Str = "/reports/losses?from=2027-03-01&to=2027-03-31"

// The field that a 400 names.
fn refused_field(reply: Reply) -> Text {
  expect reply.status() == 400
  reply.text_at("field")
}

test "a filter that's misspelled, or belongs to another list, is refused by name" {
  with_workshop(_ => {
    asked: List<(Text, Text)> = [
      ("{march}&job=2", "job"),
      ("{march}&limit=5", "limit"),
      ("/reports/losses?form=2027-03-01&to=2027-03-31", "form"),
      ("/returns?goldsmith_id=2", "goldsmith_id"),
      ("/issues?status=outstanding", "status"),
      ("/weighings?issue=1", "issue"),
      ("/people?role=", "role"),
      ("/jobs?Limit=1", "Limit"),
    ]
    for (path, name) in asked { expect refused_field(manager().get(path)) == name }
  })
}

test "a caller who may not ask is told that first" {
  with_workshop(shop => {
    for path in ["{march}&job=2", "/token-changes?person=2"] {
      expect shop.bo.get(path).status() == 403 and anonymous().get(path).status() == 401
    }
  })
}

test "a list takes its own names even if they're empty, and other routes take any" {
  with_workshop(shop => {
    expect shop.bo.post("/issues?x=1", `{"job_id":1,"alloy_id":1,"grams":5}`).status() == 201
    expect manager().get("/issues?job_id=&limit=5").int_at("items.size") == 1
    for path in ["/me?x=1", "/issues/1?x=1", "/healthz?x=1"] {
      expect manager().get(path).status() == 200
    }
  })
}
