// Divides an issue's difference between its alloys, to show which one the gold went missing from.
import json { Json }
import sql { Row }
import ./balance { Difference }
import ./gold { FineWeight }

// The fine gold that went out as one of an issue's alloys, and what came back under that name.
pub data AlloyTotals is Row { alloy_id: Int, issued_fine: FineWeight, returned_fine: FineWeight }

pub data Part is Json, Row { alloy_id: Int, issued_fine: FineWeight, missing_fine: Difference }

fn AlloyTotals.shortage(self) -> FineWeight { max(@issued_fine - @returned_fine, 0) }

spec fn shortage_units(alloy: AlloyTotals) -> Int {
  if alloy.returned_fine >= alloy.issued_fine { return 0 }
  alloy.issued_fine.units - alloy.returned_fine.units
}

// Whether the amount at position i comes before the one at j. The greater does, or else the
// earlier.
spec fn comes_before(amount_i: Int, i: Int, amount_j: Int, j: Int) -> Bool {
  amount_i > amount_j or (amount_i == amount_j and i < j)
}

// Nothing is charged to an alloy until each that comes before it has been charged in full.
spec fn is_charged_in_turn(parts: [Part], alloys: [AlloyTotals]) -> Bool {
  parts.size == alloys.size and every i in 0..alloys.size {
    every j in 0..alloys.size {
      if parts[j].missing_fine > 0
          and comes_before(shortage_units(alloys[i]), i, shortage_units(alloys[j]), j) {
        parts[i].missing_fine.units == shortage_units(alloys[i])
      }
    }
  }
}

// `alloys` are those that the issue's lots have, in the order in which they were added. Less may be
// missing than they're short by together, if metal came back as an alloy that wasn't issued.
pub fn divide(missing: Difference, alloys: [AlloyTotals]) -> List<Part> {
  require not alloys.is_empty()
  require missing.units <= alloys.sum(alloy => alloy.issued_fine.units - alloy.returned_fine.units)

  claim terminates
  claim result.size == alloys.size and every i, part in result {
    part.alloy_id == alloys[i].alloy_id and part.issued_fine == alloys[i].issued_fine
  }

  // No gold appears or vanishes, and no alloy is blamed for gold that came back in it.
  claim result.sum(part => part.missing_fine.units) == missing.units
  claim every i, part in result { part.missing_fine.units <= shortage_units(alloys[i]) }

  // One alloy never shows a loss that a surplus in another makes up for.
  claim every part in result {
    if missing >= 0 { part.missing_fine >= 0 } else { part.missing_fine <= 0 }
  }

  claim is_charged_in_turn(result, alloys)

  // Only the alloy that had the most issued has a surplus.
  claim every i, part in result {
    every j, other in alloys {
      if part.missing_fine < 0 and j != i {
        comes_before(part.issued_fine.units, i, other.issued_fine.units, j)
      }
    }
  }

  var parts = alloys.map(alloy => {
    Part { alloy_id: alloy.alloy_id, issued_fine: alloy.issued_fine, missing_fine: 0 }
  })

  if missing < 0 {
    most = alloys.find_max_by(alloy => alloy.issued_fine) else panic("there's an alloy")
    parts[most].missing_fine = missing
    return parts
  }

  var uncharged = alloys.map(alloy => alloy.shortage()), left = missing
  while left > 0 {
    invariant every i, part in parts {
      part.alloy_id == alloys[i].alloy_id
        and part.issued_fine == alloys[i].issued_fine
        and part.missing_fine >= 0
        and part.missing_fine.units + uncharged[i].units == shortage_units(alloys[i])
        and (left == 0 or part.missing_fine == 0 or uncharged[i] == 0)
    }

    invariant left >= 0 and parts.sum(part => part.missing_fine.units) + left.units == missing.units

    // The shortages always have room for the rest, so each turn charges something.
    invariant left.units <= uncharged.sum(shortage => shortage.units)
    decreases left.units

    at = uncharged.find_max_by(shortage => shortage) else panic("there's an alloy")
    charge = min(left, uncharged[at])
    parts[at].missing_fine += charge
    uncharged[at] -= charge
    left -= charge
  }

  parts
}
