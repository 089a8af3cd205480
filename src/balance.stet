// The account of one issue: the fine gold that went out, what came back, and whether they match.
must not panic

import json { Json }
import sql { Row }
import ./gold { AllowedLoss, FineGrams, FineWeight }

// Positive for a shortfall, and negative for a surplus.
pub type Difference = FineGrams where -1_000_000 <= it <= 1_000_000

pub type Balance {
  pub readonly allowed_loss_percent: AllowedLoss,
  pub readonly issued_fine: FineWeight = 0,
  pub readonly returned_fine: FineWeight = 0,
  pub readonly settled_fine: Difference = 0,  // What the manager's latest settlement still covers.
  // The part of returned_fine that's unused stock. An issue from a build that didn't count it has
  // none, for good, and so keeps an allowance on the whole weight issued.
  pub readonly unused_fine: FineWeight? = 0,
}
  // A settlement never covers gold that's accounted for, so none is left over to excuse a later
  // loss.
  claim 0 <= @settled_fine <= @issued_fine - @returned_fine
    or @issued_fine - @returned_fine <= @settled_fine <= 0

pub Balance is Row

// Metal that's still at the bench is outstanding, and so is a shortfall.
pub type Standing = outstanding | surplus | matched | settled
pub Standing is Json
pub Standing is Row

pub fn Balance.missing(self) -> Difference { @issued_fine - @returned_fine }

fn Balance.worked(self) -> FineWeight {
  unused = @unused_fine else return @issued_fine
  max(@issued_fine - unused, 0)
}

pub fn Balance.allowance(self) -> FineWeight { gold.allowance(@worked(), @allowed_loss_percent) }

// The rule in exact arithmetic, with no division.
spec fn is_within_allowance(balance: Balance) -> Bool {
  gap = (balance.issued_fine.units - balance.returned_fine.units).abs()
  worked = balance.issued_fine.units - (balance.unused_fine?.units else 0)
  gap == 0 or gap * 10_000 <= worked * balance.allowed_loss_percent.units
}

// An amount covers itself, and anything less on the same side.
spec fn covers(amount: Difference, gap: Int) -> Bool {
  0 < gap <= amount.units or amount.units <= gap < 0
}

spec fn is_covered_by_settlement(balance: Balance) -> Bool {
  covers(balance.settled_fine, balance.issued_fine.units - balance.returned_fine.units)
}

// How much of this difference the settlement covers, which is none of one on the other side.
fn Balance.covered_part(self, missing: Difference) -> Difference {
  max(min(@settled_fine, 0), min(missing, max(@settled_fine, 0)))
}

pub fn Balance.standing(self) -> Standing {
  claim (result is :matched) == is_within_allowance(self)
  claim (result is :settled) == (not is_within_allowance(self) and is_covered_by_settlement(self))
  claim if result is :outstanding { @returned_fine < @issued_fine }
  claim if result is :surplus { @returned_fine > @issued_fine }

  // Someone who hands back everything is never held up. Someone who keeps it all always is, until
  // the manager has settled for the whole of it.
  claim if @returned_fine == @issued_fine { result is :matched }
  claim if @returned_fine == 0 and @issued_fine > max(@settled_fine, 0) { result is :outstanding }

  missing = @missing()
  if missing.abs() <= @allowance() { return :matched }
  if @covered_part(missing) == missing { return :settled }
  if missing > 0 { :outstanding } else { :surplus }
}

// Unused stock counts as returned too.
pub type Side = issued | returned | unused

// Counts a weighing of `added` in place of one of `removed`, which is 0 unless this is a
// correction. Returns none if a total would be out of range.
pub fn Balance.with_weighing(self, side: Side, added: FineWeight, removed: FineWeight) -> Balance? {
  spec total = if side is :issued { @issued_fine } else { @returned_fine }
  spec unused = if side is :unused {
    @unused_fine.map(fine => fine + added - removed)
  } else {
    @unused_fine
  }

  claim (result is not none)
    == (0 <= total + added - removed <= 1_000_000 and 0 <= (unused else 0) <= 1_000_000)

  // That side moves by exactly the change in weight, and the other side and the allowed loss stay.
  claim if result is some(after) {
    after.allowed_loss_percent == @allowed_loss_percent and match side {
      :issued =>
        after.issued_fine == total + added - removed and after.returned_fine == @returned_fine
      :returned | :unused =>
        after.returned_fine == total + added - removed and after.issued_fine == @issued_fine
    }
  }

  // Only unused stock moves its own total, and only in an issue that has one.
  claim if result is some(after) { after.unused_fine == unused }

  // The settlement goes on covering just what it covered before and is still unaccounted for.
  claim if result is some(after) {
    every gap: Int {
      covers(after.settled_fine, gap)
        == (covers(@settled_fine, gap) and covers(after.missing(), gap))
    }
  }

  var issued_fine = @issued_fine, returned_fine = @returned_fine, unused_fine = @unused_fine
  change = added - removed
  match side {
    :issued => issued_fine = try FineWeight.of(issued_fine + change)
    :returned | :unused => returned_fine = try FineWeight.of(returned_fine + change)
  }

  if side is :unused and @unused_fine is some(before) {
    unused_fine = try FineWeight.of(before + change)
  }

  settled_fine = @covered_part(issued_fine - returned_fine)
  Balance { ..self, issued_fine, returned_fine, settled_fine, unused_fine }
}

// Drawing extra metal and handing it back unused gains nothing, whatever else has been weighed.
pub proof fn extra_metal_gains_nothing(plain: Balance, extra: FineWeight) {
  require plain.unused_fine is not none
  claim if plain.with_weighing(:issued, extra, 0)?.with_weighing(:unused, extra, 0)
      is some(padded) {
    padded.allowance() == plain.allowance()
      and padded.missing() == plain.missing()
      and (padded.standing() is :matched) == (plain.standing() is :matched)
  }
}

pub type SettlementRefusal = nothing_to_settle | wrong_amount

pub fn Balance.with_settlement(self, amount: Difference) -> Balance {
  spec is_open = not is_within_allowance(self) and not is_covered_by_settlement(self)
  claim succeeds == (is_open and amount == @issued_fine - @returned_fine)

  // It always ends the hold, and never changes what went out or came back.
  claim if succeeds {
    result.standing() is :settled and result == Balance { ..self, settled_fine: amount }
  }

  if @standing() is :matched | :settled { fail SettlementRefusal.nothing_to_settle }
  if amount != @missing() { fail SettlementRefusal.wrong_amount }
  Balance { ..self, settled_fine: amount }
}
