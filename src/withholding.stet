// Nobody gets new metal until their earlier metal is accounted for. That's checked when they sign
// and again when the storekeeper confirms, where the database's rule metal_is_withheld checks it
// too.
import error
import server/db { Tx }
import ./access { Worker }

// Fails unless all the metal that this goldsmith has had is accounted for. Transactions are
// serializable, so that's still true when the caller's commits.
pub fn must_be_clear(edit tx: Tx, worker: Worker, goldsmith_id: Int) {
  unaccounted = tx.one<Int>("""
    select id from {access.issues_of(worker)}
    where goldsmith_id = {goldsmith_id} and standing in ('outstanding', 'surplus') limit 1
    """)
  if unaccounted is some(id) {
    fail error.conflict("Issue {id} isn't accounted for yet.", code: "metal_withheld")
  }
}
