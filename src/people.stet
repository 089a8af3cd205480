// The people of the workshop.
import error
import json { Json }
import sql { Row }
import server/db
import server/http
import server/row_ids { Id }
import server/verbs { Verbs }
import ./access { People, Role, Worker }

pub fn add_routes(edit router: http.Router<Text>) { router.read("GET /me", show_me) }

data Person is Json, Row { id: Id<People>, name: Text, role: Role }

fn show_me(worker: Worker) -> Person {
  error.found(db.find<Person>(access.people_seen_by(worker), worker.id))
}
