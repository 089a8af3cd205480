import keys
import server/scenarios { anonymous, served_routes }
import ./workshop { hire, manager, with_workshop }

with scenarios, Keys, keys.KeyChecks = workshop.test_keys()

const everyone: List<Role> = [:goldsmith, :storekeeper, :manager]

// Who may call each route, as README.md has it. A route that's missing here fails the test.
fn roles_for(route: Str) -> List<Role> {
  match route {
    "POST /people" | "POST /people/:id/token" | "DELETE /people/:id/token" => [:manager]
    "POST /alloys" | "PUT /alloys/:id" | "POST /jobs" | "PUT /jobs/:id" => [:manager]
    "POST /issues/:id/settlements" | "GET /reports/losses" => [:manager]
    "POST /issues" => [:goldsmith]
    "POST /issues/:id/confirm" | "POST /returns/:id/confirm" => [:storekeeper]
    "POST /weighings/:id/corrections" => [:storekeeper, :manager]
    "POST /issues/:id/returns" | "POST /issues/:id/cancel" | "POST /returns/:id/cancel" => everyone
    "GET /issues" | "GET /issues/:id" | "GET /returns" | "GET /weighings" => everyone
    "GET /settlements" | "GET /me" | "GET /people" | "GET /alloys" | "GET /jobs" => everyone
    else => panic("say here who may call {route}")
  }
}

// The access test in main.tests takes a 401 for a refusal, so a token that had stopped working
// would pass there. This one tells the two apart.
test "every route lets in exactly its own roles, and nobody who has left" {
  with_workshop(shop => {
    leaver = hire("former manager", :manager)
    expect manager().delete("/people/{leaver.get("/me").int_at("id")}/token").status() == 204
    workers = [(Role.goldsmith, shop.ann), (Role.storekeeper, shop.sam), (Role.manager, manager())]

    for (method, pattern) in served_routes() {
      if pattern == "/healthz" { continue }
      (route, path) = ("{method} {pattern}", pattern.replace(":id", "99"))
      for outsider in [anonymous(), leaver] {
        expect outsider.call(method, path, "").status() == 401
      }

      // With no body and no such record, a caller who's let in may still get a 400 or a 404.
      statuses = workers.map(((role, client)) => (role, client.call(method, path, "").status()))
      expect statuses.all(((_, status)) => status is 200 | 400 | 403 | 404)
      admitted = statuses.filter(((_, status)) => status != 403).map(((role, _)) => role)
      expect (route, admitted) == (route, roles_for(route))
    }
  })
}
