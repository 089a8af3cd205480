// The manager adds the people of the workshop, and hands out their tokens. Each change of token
// leaves an entry, which shows who held the means to act in someone's name, and since when.
import error
import json { Json }
import sql { Row }
import server/auth
import server/db { Page, Tx }
import server/http { Created }
import server/row
import server/row_ids { Id }
import server/verbs { Verbs }
import ./access { Bearer, Manager, People, Role, Worker }
import ./inputs { Name, OnlyNamesOf, Paging }

pub fn add_routes(edit router: http.Router<Bearer>) {
  router.read("GET /me", show_me)
  router.read("GET /people", list_people)
  router.change("POST /people", add_person)

  // A token is never stored, so a retry can't be sent the same one. It gets a new one.
  router.change("POST /people/:id/token", replace_token, key: :ignored)
  router.change("DELETE /people/:id/token", revoke_token)
  router.read("GET /token-changes", list_token_changes)
}

data Person is Json, Row { id: Id<People>, name: Text, role: Role }

fn show_me(worker: Worker) -> Person {
  error.found(db.find<Person>(access.people_seen_by(worker), worker.id))
}

fn list_people(worker: Worker, _: OnlyNamesOf<Paging>, paging: Paging) -> Page<Person> {
  db.page<Person>(access.people_seen_by(worker), "id", paging.page())
}

data NewPerson is Json { name: Name, role: Role }

fn add_person(manager: Manager, edit tx: Tx, new: NewPerson) -> Created<Person> {
  Created(row.required(tx.execute_one<Person>("""
    insert into {access.people_to_manage(manager)} (name, role) values ({new.name}, {new.role})
    returning *
    """)))
}

// The person's last token stops working.
fn replace_token(manager: Manager, edit tx: Tx, id: Int) -> http.Response {
  token = auth.new_token()
  set_token(edit tx, manager, id, token.hash)
  http.json_with_token(201, "token", token)
}

// This is for someone who leaves. Their records stay.
fn revoke_token(manager: Manager, edit tx: Tx, id: Int) { set_token(edit tx, manager, id, none) }

// The entry is added once the person's row is locked, so their entries' ids are in the order in
// which the changes took effect.
fn set_token(edit tx: Tx, manager: Manager, id: Int, hash: [u8; 32]?) {
  refuse_first_manager(id)
  tx.must_change(
    "update {access.people_to_manage(manager)} set token_hash = {hash} where id = {id}"
  )
  change: Change = if hash is none { :revoked } else { :made }
  tx.execute("""
    insert into {access.token_changes(manager)} (person_id, change, changed_by)
    values ({id}, {change}, {manager.staff.worker.id})
    """)
}

// MANAGER_TOKEN would go on working, so the reply mustn't suggest that it has ended.
fn refuse_first_manager(id: Int) {
  if id == access.first_manager_id {
    fail error.conflict("This token is the setting MANAGER_TOKEN.", code: "token_is_a_setting")
  }
}

type Change = made | revoked
Change is Json
Change is Row

data TokenChange is Json, Row {
  id: Int,
  person_id: Int,
  change: Change,
  changed_by: Int,
  changed_at: Moment,
}

data Filter is http.Query { person_id: Int? }

fn list_token_changes(
  manager: Manager,
  _: OnlyNamesOf<Filter, Paging>,
  filter: Filter,
  paging: Paging,
) -> Page<TokenChange> {
  var rows = access.token_changes(manager)
  if filter.person_id is some(id) { rows = rows.where("person_id = {id}") }
  db.page<TokenChange>(rows, "id desc", paging.page())
}
