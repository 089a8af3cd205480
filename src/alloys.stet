// The manager supplies each alloy's share of pure gold.
import error
import json { Json }
import sql { Row }
import server/db { Page, Tx }
import server/http { Created }
import server/row
import server/row_ids { Id }
import server/verbs { Verbs }
import ./access { Alloys, Bearer, Manager, Worker }
import ./gold { Share }
import ./inputs { Name, OnlyNamesOf, Paging }

pub fn add_routes(edit router: http.Router<Bearer>) {
  router.read("GET /alloys", list_alloys)
  router.change("POST /alloys", add_alloy)
  router.change("PUT /alloys/:id", replace_alloy)
}

pub data Alloy is Json, Row { id: Id<Alloys>, name: Text, share: Share }

// Finds an alloy that a request's body names in this field.
pub fn named_by(edit tx: Tx, alloy_id: Int, field: Str = "alloy_id") -> Alloy {
  error.check_field(field, tx.find<Alloy>(access.alloys(), alloy_id), "isn't an alloy")
}

fn list_alloys(_: Worker, _: OnlyNamesOf<Paging>, paging: Paging) -> Page<Alloy> {
  db.page<Alloy>(access.alloys(), "id", paging.page())
}

data AlloyDetails is Json { name: Name, share: Share }

// A name that's taken gets a 409 from the unique key.
fn add_alloy(manager: Manager, edit tx: Tx, new: AlloyDetails) -> Created<Alloy> {
  Created(row.required(tx.execute_one<Alloy>("""
    insert into {access.alloys_to_manage(manager)} (name, share) values ({new.name}, {new.share})
    returning *
    """)))
}

// A new share for metal that has been weighed would make gold appear or vanish.
fn replace_alloy(manager: Manager, edit tx: Tx, id: Int, new: AlloyDetails) -> Alloy {
  weighed_otherwise = tx.one<Int>("""
    select id from {access.weighings_seen_by(manager.staff.worker)}
    where alloy_id = {id} and share <> {new.share} limit 1
    """)
  if weighed_otherwise is not none {
    fail error.conflict("It has been weighed at its share. Add a new alloy.", code: "share_in_use")
  }

  error.found(tx.execute_one<Alloy>("""
    update {access.alloys_to_manage(manager)} set name = {new.name}, share = {new.share}
    where id = {id} returning *
    """))
}
