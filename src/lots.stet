// An issue or a return is signed for or declared in lots, each a weight of one alloy. They're only
// what was asked for or claimed. What counts is the storekeeper's weighing of each.
import error
import json { Json }
import sql { Row }
import server/db { Tx }
import ./access { Worker }
import ./alloys { Alloy }
import ./inputs { LotWeight }

pub data Lot is Json { alloy_id: Int, grams: LotWeight }

type Lots = List<Lot> where 1 <= it.size <= 10

// A request has either a list of lots, or the alloy and the weight of its only one.
//
// A handler reads them in two steps, since their order decides which refusal a caller gets. It
// calls `check_form` first, so a malformed body gets 400 whatever record it's about. It only calls
// `find_alloys` once it has found the job, the issue or the return, so those refusals come before
// that of an unknown alloy. NOTES.md has each route's order.
pub type Given { lots: Lots?, alloy_id: Int?, grams: LotWeight? }
pub Given is Json { null_is_none = false }

// A request's lots, whose alloys may not exist.
pub type WellFormed { lots: Lots, was_list: Bool }

// Fails with 400 if the request has both forms, or neither.
pub fn Given.check_form(self) -> WellFormed {
  if @lots is some(lots) {
    if @alloy_id is none and @grams is none { return WellFormed { lots, was_list: true } }
    fail error.with_field(error.bad_request("can't be sent with alloy_id or grams"), "lots")
  }

  alloy_id = error.check_field("alloy_id", @alloy_id, "is needed")
  grams = error.check_field("grams", @grams, "is needed")
  WellFormed { lots: [Lot { alloy_id, grams }], was_list: false }
}

pub fn WellFormed.count(self) -> Int { @lots.size }

// A lot whose alloy has been found. Lots are numbered from 1.
pub data KnownLot { number: Int, alloy: Alloy, grams: LotWeight }

// Fails with 400 if an alloy is unknown, and names its field as the request had it.
pub fn WellFormed.find_alloys(self, edit tx: Tx) -> List<KnownLot> {
  var known = List<KnownLot>()
  for at, lot in @lots {
    field = if @was_list { "lots[{at}].alloy_id" } else { "alloy_id" }
    alloy = alloys.named_by(edit tx, lot.alloy_id, field)
    known.push(KnownLot { number: at + 1, alloy, grams: lot.grams })
  }

  known
}

// What a row of the table `lot` belongs to. With no return, it was signed for with the issue.
pub data Owner is Row { issue_id: Int, goldsmith_id: Int, return_id: Int? = none }

data NewLot is Row { owner: Owner, number: Int, alloy_id: Int, grams: LotWeight }

// The database refuses the commit unless their owner's lot_count says that it has this many.
pub fn save(edit tx: Tx, worker: Worker, owner: Owner, lots: [KnownLot]) {
  rows = lots.map(lot => {
    NewLot { owner, number: lot.number, alloy_id: lot.alloy.id.value, grams: lot.grams }
  })

  _ = tx.insert_all(access.lots_of(worker), rows)
}

// A lot as a reply shows it, with the columns by which an issue or a return gathers its own.
pub data ShownLot is Row { issue_id: Int, return_id: Int?, number: Int, shown: json.AsText<Lot> }

pub fn shown_to(worker: Worker) -> sql.Rows<ShownLot> {
  """
    select issue_id, return_id, number,
      json_build_object('alloy_id', alloy_id, 'grams', grams) as shown
    from {access.lots_of(worker)}
    """
}

// A reply shows a single item by itself too, as it did before there could be several.
pub fn only<T: Copy>(items: [T]) -> T? {
  if items is [item] { item } else { none }
}
