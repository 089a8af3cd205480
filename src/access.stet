// Who is calling, and which rows they may reach. A statement takes each table from one of these
// functions, so a handler can't reach rows that its caller may not.
import error
import json { Json }
import keys
import sql { Row }
import server/auth
import server/db { Tx }
import server/http { SignedIn }
import server/row_ids
import server/tables
import server/verbs

// ## Signing in

// The library knows a role by its position here.
pub type Role = goldsmith | storekeeper | manager
pub Role is Json
pub Role is Row

// The first migration adds this person, whose token is the setting MANAGER_TOKEN.
pub const first_manager_id = 1

// Who signed in, and with which stored token. MANAGER_TOKEN isn't one.
pub type Bearer { id: Int, role: Role, token_hash: [u8; 32]? }

data TokenOwner is Row { id: Int, role: Role }

// Every other token is stored, as its hash.
pub fn sign_in(request: http.SignInRequest, manager_token: keys.Key) -> auth.SignIn<Bearer> {
  proof = auth.verify_key("MANAGER_TOKEN", request.bearer(), manager_token) catch e {
    return auth.key_unavailable(e)
  }

  if proof is not none {
    first_manager = Bearer { id: first_manager_id, role: :manager, token_hash: none }
    return auth.by_proof_lookup_with_id(proof, _ => found(first_manager), account_of)
  }

  auth.by_hash_with_id(request.bearer(), find_bearer, account_of)
}

fn find_bearer(hash: [u8; 32]) -> auth.LookupResult<Bearer> {
  owner = People.whole().find_by_token<TokenOwner>("token_hash", hash) else return :unknown
  found(Bearer { id: owner.id, role: owner.role, token_hash: hash })
}

fn found(bearer: Bearer) -> auth.LookupResult<Bearer> { :found(bearer, Int(bearer.role)) }

// Idempotency keys go by this, so they outlast a change of token.
fn account_of(bearer: Bearer) -> Text { "{bearer.id}" }

// ## Callers
// A handler's first parameter is one of these. A person's role never changes, so the one that
// sign-in read is still right when the handler runs.

// Anyone who works here.
pub check Worker { pub id: Int, pub role: Role }

pub Worker is verbs.Caller<Bearer> {
  checks = []
  fn admit(take by: SignedIn<Bearer>, _given: (), edit tx: Tx) -> Worker {
    let_in(edit tx, by.id, Role.all)
  }
}

pub check Goldsmith { pub worker: Worker }

pub Goldsmith is verbs.Caller<Bearer> {
  checks = ["not storekeeper", "not manager"]
  fn admit(take by: SignedIn<Bearer>, _given: (), edit tx: Tx) -> Goldsmith {
    Goldsmith { worker: let_in(edit tx, by.id, [:goldsmith]) }
  }
}

// A storekeeper or a manager.
pub check Staff { pub worker: Worker }

pub Staff is verbs.Caller<Bearer> {
  checks = ["not goldsmith"]
  fn admit(take by: SignedIn<Bearer>, _given: (), edit tx: Tx) -> Staff {
    Staff { worker: let_in(edit tx, by.id, [:storekeeper, :manager]) }
  }
}

pub check Storekeeper { pub staff: Staff }

pub Storekeeper is verbs.Caller<Bearer> {
  checks = ["not goldsmith", "not manager"]
  fn admit(take by: SignedIn<Bearer>, _given: (), edit tx: Tx) -> Storekeeper {
    Storekeeper { staff: Staff { worker: let_in(edit tx, by.id, [:storekeeper]) } }
  }
}

pub check Manager { pub staff: Staff }

pub Manager is verbs.Caller<Bearer> {
  checks = ["not goldsmith", "not storekeeper"]
  fn admit(take by: SignedIn<Bearer>, _given: (), edit tx: Tx) -> Manager {
    Manager { staff: Staff { worker: let_in(edit tx, by.id, [:manager]) } }
  }
}

// A token can end after sign-in, as while a request's body is arriving. So it's looked up again in
// the change's own transaction, which then comes wholly before a revocation or is refused.
fn let_in(edit tx: Tx, bearer: Bearer, allowed: [Role]) -> Worker {
  if bearer.token_hash is some(hash) {
    holder = tx.one<Int>("select id from {People.rows()} where token_hash = {hash}")
    if holder != bearer.id { fail error.new(401, "This token has ended.") }
  }

  if not allowed.has(bearer.role) { fail error.forbidden("Your role may not do this.") }
  Worker { id: bearer.id, role: bearer.role }
}

// ## Tables
// A function's name says what its rows are for:
// - `_seen_by` gives those that a worker may read.
// - `_of` gives those that they may read and write.
// - `_to_add`, `_to_manage` and `_to_replace` give a whole table, to the role that writes it.
// - A table's plain name gives all of it, to whoever may reach any of it.

// A goldsmith reaches only their own rows, and can't write one that would be another's. The
// storekeeper and the manager reach everyone's.
fn within_reach<T: tables.Shared>(
  worker: Worker,
  is_own: sql.Where<T>,
) -> sql.Writable<T, sql.Everyone> {
  if worker.role == :goldsmith { T.rows().restrict_to(is_own) } else { T.rows() }
}

// The same for a table whose rows each name their goldsmith.
fn records_of<T: tables.Shared>(worker: Worker) -> sql.Writable<T, sql.Everyone> {
  within_reach<T>(worker, "goldsmith_id = {worker.id}")
}

pub type People {}

People is tables.Shared {
  name = "person"
  fixed = ["role"]
}

pub fn people_seen_by(worker: Worker) -> sql.Rows<People> {
  within_reach<People>(worker, "id = {worker.id}").read_only()
}

pub fn people_to_manage(_: Manager) -> sql.Writable<People, sql.Everyone> { People.rows() }

pub type TokenChanges {}
TokenChanges is tables.Shared { name = "token_change" }

pub fn token_changes(_: Manager) -> sql.Writable<TokenChanges, sql.Everyone> { TokenChanges.rows() }

pub type Alloys {}
Alloys is tables.Shared { name = "alloy" }

pub fn alloys() -> sql.Rows<Alloys> { Alloys.rows().read_only() }
pub fn alloys_to_manage(_: Manager) -> sql.Writable<Alloys, sql.Everyone> { Alloys.rows() }

pub type Jobs {}
Jobs is tables.Shared { name = "job" }

pub fn jobs() -> sql.Rows<Jobs> { Jobs.rows().read_only() }
pub fn jobs_to_manage(_: Manager) -> sql.Writable<Jobs, sql.Everyone> { Jobs.rows() }

pub type Issues {}
Issues is tables.Shared { name = "issue" }

pub fn issues_of(worker: Worker) -> sql.Writable<Issues, sql.Everyone> {
  records_of<Issues>(worker)
}

pub type Returns {}
Returns is tables.Shared { name = "metal_return" }

pub fn returns_of(worker: Worker) -> sql.Writable<Returns, sql.Everyone> {
  records_of<Returns>(worker)
}

pub type Lots {}
Lots is tables.Shared { name = "lot" }

pub fn lots_of(worker: Worker) -> sql.Writable<Lots, sql.Everyone> { records_of<Lots>(worker) }

pub type Weighings {}
Weighings is tables.Shared { name = "weighing" }

pub fn weighings_seen_by(worker: Worker) -> sql.Rows<Weighings> {
  records_of<Weighings>(worker).read_only()
}

pub fn weighings_to_add(_: Staff) -> sql.Writable<Weighings, sql.Everyone> { Weighings.rows() }

pub type Parts {}
Parts is tables.Shared { name = "issue_part" }

pub fn parts_seen_by(worker: Worker) -> sql.Rows<Parts> { records_of<Parts>(worker).read_only() }

pub fn parts_to_replace(_: Staff) -> sql.Writable<Parts, sql.Everyone> { Parts.rows() }

pub type Settlements {}
Settlements is tables.Shared { name = "settlement" }

pub fn settlements_seen_by(worker: Worker) -> sql.Rows<Settlements> {
  records_of<Settlements>(worker).read_only()
}

pub fn settlements_to_add(_: Manager) -> sql.Writable<Settlements, sql.Everyone> {
  Settlements.rows()
}

pub type Moves {}
Moves is tables.Shared { name = "issue_move" }

pub fn moves_seen_by(worker: Worker) -> sql.Rows<Moves> { records_of<Moves>(worker).read_only() }

pub fn moves_to_add(_: Staff) -> sql.Writable<Moves, sql.Everyone> { Moves.rows() }

// ## Ids
// A change that replies with a row's text has to name the row by its `Id`.

pub People is row_ids.Table {
  Key = Int
  fn column() -> row_ids.Column { People.whole().ids_in("id") }
}

pub Alloys is row_ids.Table {
  Key = Int
  fn column() -> row_ids.Column { Alloys.whole().ids_in("id") }
}

pub Jobs is row_ids.Table {
  Key = Int
  fn column() -> row_ids.Column { Jobs.whole().ids_in("id") }
}

pub Weighings is row_ids.Table {
  Key = Int
  fn column() -> row_ids.Column { Weighings.whole().ids_in("id") }
}

pub Settlements is row_ids.Table {
  Key = Int
  fn column() -> row_ids.Column { Settlements.whole().ids_in("id") }
}
