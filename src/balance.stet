// The account of one issue: the fine gold that went out, what came back, and whether they match.
must not panic

import json { Json }
import sql { Row }
import ./gold { AllowedLoss, FineGrams, FineWeight }

// Positive for a shortfall, and negative for a surplus.
pub type Difference = FineGrams where -1_000_000 <= it <= 1_000_000

pub data Balance {
  allowed_loss_percent: AllowedLoss,
  issued_fine: FineWeight = 0,
  returned_fine: FineWeight = 0,
}

pub Balance is Row

// Metal that's still at the bench is outstanding, and so is a shortfall.
pub type Standing = outstanding | surplus | matched
pub Standing is Json
pub Standing is Row

pub fn Balance.missing(self) -> Difference { @issued_fine - @returned_fine }

pub fn Balance.allowance(self) -> FineWeight { gold.allowance(@issued_fine, @allowed_loss_percent) }

// The rule in exact arithmetic, with no division.
spec fn is_within_allowance(balance: Balance) -> Bool {
  gap = (balance.issued_fine.units - balance.returned_fine.units).abs()
  gap * 10_000 <= balance.issued_fine.units * balance.allowed_loss_percent.units
}

pub fn Balance.standing(self) -> Standing {
  claim (result is :matched) == is_within_allowance(self)
  claim if result is :outstanding { @returned_fine < @issued_fine }
  claim if result is :surplus { @returned_fine > @issued_fine }

  // Someone who hands back everything is never held up, and someone who keeps it all always is.
  claim if @returned_fine == @issued_fine { result is :matched }
  claim if @returned_fine == 0 and @issued_fine > 0 { result is :outstanding }

  missing = @missing()
  if missing.abs() <= @allowance() { return :matched }
  if missing > 0 { :outstanding } else { :surplus }
}

pub type Side = issued | returned

// Counts a weighing of `added` in place of one of `removed`, which is 0 unless this is a
// correction. Returns none if the total would be out of range.
pub fn Balance.with_weighing(self, side: Side, added: FineWeight, removed: FineWeight) -> Balance? {
  spec total = if side is :issued { @issued_fine } else { @returned_fine }
  claim (result is not none) == (0 <= total + added - removed <= 1_000_000)

  // That side moves by exactly the change in weight, and nothing else moves.
  claim if result is some(after) {
    match side {
      :issued => after == Balance { ..self, issued_fine: total + added - removed }
      :returned => after == Balance { ..self, returned_fine: total + added - removed }
    }
  }

  change = added - removed
  match side {
    :issued => Balance { ..self, issued_fine: try FineWeight.of(@issued_fine + change) }
    :returned => Balance { ..self, returned_fine: try FineWeight.of(@returned_fine + change) }
  }
}
