// An issue or a return is signed for or declared in lots, each a weight of one alloy. They're only
// what was asked for or claimed. What counts is the storekeeper's weighing of each.
import json { Json }
import sql { Row }
import server/db { Tx }
import ./access { Worker }
import ./inputs { LotWeight }

pub data Lot is Json { alloy_id: Int, grams: LotWeight }

// What a row of the table `lot` belongs to. With no return, it was signed for with the issue.
pub data Owner is Row { issue_id: Int, goldsmith_id: Int, return_id: Int? = none }

data NewLot is Row { owner: Owner, number: Int, alloy_id: Int, grams: LotWeight }

// The database refuses the commit unless their owner's lot_count says that it has this many.
pub fn save(edit tx: Tx, worker: Worker, owner: Owner, lots: [Lot]) {
  rows = List.filled_by(lots.size, at => {
    NewLot { owner, number: at + 1, alloy_id: lots[at].alloy_id, grams: lots[at].grams }
  })

  _ = tx.insert_all(access.lots_of(worker), rows)
}

// A reply shows a single item by itself too, as it did before there could be several.
pub fn only<T: Copy>(items: [T]) -> T? {
  if items is [item] { item } else { none }
}
