// An issue or a return is signed for or declared in lots, each a weight of one alloy. They're only
// what was asked for or claimed. What counts is the storekeeper's weighing of each.
import error
import json { Json }
import sql { Row }
import server/db { Tx }
import ./access { Worker }
import ./alloys { Alloy }
import ./inputs { LotWeight }

pub data Lot is Json { alloy_id: Int, grams: LotWeight }

type Lots = List<Lot> where 1 <= it.size <= 10

// A request has either a list of lots, or the alloy and the weight of its only one.
pub type Given { lots: Lots?, alloy_id: Int?, grams: LotWeight? }
pub Given is Json { null_is_none = false }

// Fails with 400 if the request has both forms, or neither.
pub fn Given.list(self) -> Lots {
  if @lots is some(lots) {
    if @alloy_id is none and @grams is none { return lots }
    fail error.with_field(error.bad_request("can't be sent with alloy_id or grams"), "lots")
  }

  alloy_id = error.check_field("alloy_id", @alloy_id, "is needed")
  [Lot { alloy_id, grams: error.check_field("grams", @grams, "is needed") }]
}

// Each lot's alloy, in order. Fails with 400 if one is unknown.
pub fn Given.find_alloys(self, edit tx: Tx) -> List<Alloy> {
  var found = List<Alloy>()
  for at, lot in @list() {
    field = if @lots is none { "alloy_id" } else { "lots[{at}].alloy_id" }
    found.push(alloys.named_by(edit tx, lot.alloy_id, field))
  }

  found
}

// What a row of the table `lot` belongs to. With no return, it was signed for with the issue.
pub data Owner is Row { issue_id: Int, goldsmith_id: Int, return_id: Int? = none }

data NewLot is Row { owner: Owner, number: Int, alloy_id: Int, grams: LotWeight }

// The database refuses the commit unless their owner's lot_count says that it has this many.
pub fn save(edit tx: Tx, worker: Worker, owner: Owner, lots: [Lot]) {
  rows = List.filled_by(lots.size, at => {
    NewLot { owner, number: at + 1, alloy_id: lots[at].alloy_id, grams: lots[at].grams }
  })

  _ = tx.insert_all(access.lots_of(worker), rows)
}

// A reply shows a single item by itself too, as it did before there could be several.
pub fn only<T: Copy>(items: [T]) -> T? {
  if items is [item] { item } else { none }
}
