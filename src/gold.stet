// Weights and fine weights. A fine weight has as many decimal places as a weight and a share have
// together, so working one out never rounds.
must not panic

pub type Grams = Decimal(3)
pub type Fraction = Decimal(4)
pub type FineGrams = Decimal(7)
pub type Percent = Decimal(2)

// What a scale shows, to the milligram. The limit of a tonne keeps all arithmetic within an Int.
pub type Weight = Grams where 0 <= it <= 1_000_000

// An alloy's share of pure gold, such as 0.7500 for 18 karat.
pub type Share = Fraction where 0 < it <= 1

pub type FineWeight = FineGrams where 0 <= it <= 1_000_000

// The part of the fine weight worked that may be lost. At 100, nothing would have to come back.
pub type AllowedLoss = Percent where 0 <= it < 100

pub fn fine_weight(weight: Weight, share: Share) -> FineWeight {
  claim result.units == weight.units * share.units

  FineGrams.units(weight.units * share.units)
}

// Weighing metal in two lots makes no gold appear or vanish.
pub proof fn lots_add_up(whole: Weight, first: Weight, second: Weight, share: Share) {
  require whole == first + second
  claim fine_weight(whole, share) == fine_weight(first, share) + fine_weight(second, share)
}

// The largest loss that's allowed. Cutting off the last places decides no case differently, since
// a loss is itself a whole number of FineGrams' units.
pub fn allowance(worked: FineWeight, allowed: AllowedLoss) -> FineWeight {
  claim every loss: Int {
    (loss <= result.units) == (loss * 10_000 <= worked.units * allowed.units)
  }

  FineGrams.units(worked.units * allowed.units / 10_000)
}
