// What an offer says, and what that comes to in live animals.
import ./measures {
  Amount, Count, CountUnit, Glaze, Money, Quantity, Rate, WeightUnit, Yield, whole,
}
import ./sizing { Grade, Sizing }

pub data Cut { code: Text, meaning: Text, cut_yield: Yield, usual_unit: CountUnit? }

// A word that describes the goods and changes no figure, such as IQF.
pub data Term { code: Text, meaning: Text }

pub data Currency { code: Text, rate: Rate }

// Whether something is weighed with its ice on.
pub type Basis = glazed | deglazed

// A carton of equal blocks or bags, such as 6x1.8kg.
pub data Pack { blocks: Count, quantity: Quantity, unit: WeightUnit }

pub data Packing {
  pack: Pack? = none,
  glaze: Glaze = 0,
  weighed: Basis = :glazed,    // for the pack, the limits and the price
  counted: Basis = :deglazed,  // for the grade
  terms: List<Term> = [],
}

// What a price buys.
pub type Lot = weight(WeightUnit) | block(Pack) | carton(Pack)

pub data Price { amount: Amount, currency: Currency, lot: Lot }

// The least or the most that a buyer takes. A weight is on the same basis as the pack's.
pub type Limit = cartons(Count) | weight(Count, WeightUnit)

pub data Limits {
  minimum: Limit? = none,
  maximum: Limit? = none,
  pallet: Count? = none,  // the cartons on a pallet, if the buyer collects only full ones
}

pub data Offer {
  cut: Cut,
  grade: Grade,
  count_unit: CountUnit?,
  packing: Packing,
  price: Price?,
  limits: Limits = Limits {},
}

// The units as the law defines them: a pound is 453.59237 grams, and has 16 ounces.
spec fn picograms_in(unit: WeightUnit) -> Int {
  gram = 1_000_000_000_000
  pound = gram * 45_359_237 / 100_000
  match unit {
    :g => gram
    :kg => 1000 * gram
    :lb => pound
    :oz => pound / 16
  }
}

// A Quantity is in thousandths, so a picogram measures any lot exactly.
pub fn Lot.picograms(self) -> i128 {
  claim match self {
    :weight(unit) => result == picograms_in(unit)
    :block(pack) => result * 1000 == pack.quantity.units * picograms_in(pack.unit)
    :carton(pack) => result * 1000 == pack.blocks * pack.quantity.units * picograms_in(pack.unit)
  }

  match self {
    :weight(unit) => i128(unit.nanograms) * 1000
    :block(pack) => i128(pack.unit.nanograms) * pack.quantity.units
    :carton(pack) => i128(pack.unit.nanograms) * pack.quantity.units * pack.blocks
  }
}

// With no pack, shrimp is sold by the whole kilogram.
pub fn Packing.carton(self) -> Lot {
  :carton(@pack else Pack { blocks: 1, quantity: 1, unit: :kg })
}

pub spec fn Limit.picograms(self, carton: Lot) -> Int {
  match self {
    :cartons(count) => count * carton.picograms()
    :weight(count, unit) => count * picograms_in(unit)
  }
}

// A limit in whole cartons. It has ice in it just when the carton does, so no glaze comes off.
pub fn Limit.in_cartons(self, carton: Lot, rounding: Round) -> i128 {
  spec excess = result * carton.picograms() - @picograms(carton)
  claim if rounding is :floor { -carton.picograms() < excess <= 0 }
  claim if rounding is :ceiling { 0 <= excess < carton.picograms() }

  match self {
    :cartons(count) => count
    :weight(count, unit) =>
      (Lot.weight(unit).picograms() * count).div_round(carton.picograms(), rounding) else never
  }
}

// Compares exact weights, without working out that of many cartons, which may not fit in an i128.
pub fn Limit.is_above(self, other: Limit, carton: Lot) -> Bool {
  claim result == (@picograms(carton) > other.picograms(carton))

  if self is :weight(count, unit) and other is :weight(other_count, other_unit) {
    return i128(count) * unit.nanograms > i128(other_count) * other_unit.nanograms
  }

  @in_cartons(carton, :ceiling) > other.in_cartons(carton, :floor)
}

fn Packing.ice(self, basis: Basis) -> Glaze {
  match basis {
    :glazed => @glaze
    :deglazed => 0
  }
}

// The shrimp in a lot, in ten-thousandths of a picogram.
pub fn Packing.shrimp_in(self, lot: Lot) -> i128 {
  // The shrimp and the ice add up to the stated weight, unless that already leaves the ice out.
  claim if @weighed is :glazed {
    result + lot.picograms() * @glaze.units == lot.picograms() * 10_000
  } else {
    result == lot.picograms() * 10_000
  }

  claim result >= 1

  lot.picograms() * (whole - @ice(@weighed).units)
}

// The shrimp in a carton. It's rounded down, so that not even a gram of ice is counted.
pub fn Packing.shrimp_grams(self, pack: Pack) -> i128 {
  claim 0 <= @shrimp_in(:carton(pack)) - result * shrimp_gram < shrimp_gram

  @shrimp_in(:carton(pack)) / shrimp_gram
}

// A gram, in the units of `shrimp_in`.
pub const shrimp_gram = 10_000_000_000_000_000

// Returns none if the count unit is unknown.
pub fn Offer.sizing(self) -> Sizing? {
  claim (result is none) == (@count_unit is none)
  claim if result is some(sizing) {
    sizing.grade == @grade
      and @count_unit == sizing.unit
      and sizing.cut_yield == @cut.cut_yield
      and sizing.ice == if @packing.counted is :glazed { @packing.glaze } else { 0 }
  }

  Sizing {
    grade: @grade,
    unit: try @count_unit,
    cut_yield: @cut.cut_yield,
    ice: @packing.ice(@packing.counted),
  }
}

// What `price` pays for the product of one live kilogram, in the farm's currency. Returns none if
// that's too large for Money.
pub fn Offer.per_live_kilogram(self, price: Price) -> Money? {
  // It's the nearest Money to: amount × rate × yield ÷ the kilograms of shrimp in the lot.
  spec paid =
    price.amount.units * price.currency.rate.units * @cut.cut_yield.units * 1000 * shrimp_gram
  spec shrimp = @packing.shrimp_in(price.lot) * 100_000_000 * 10_000
  claim if result is some(live) { -shrimp <= 2 * (live.units * shrimp - paid) <= shrimp }
  claim if result is none { paid >= shrimp * Int.max_value() }

  scale = 10_000_000  // the picograms in a kilogram, over the units in a Rate of 1
  value = i128(price.amount.units) * price.currency.rate.units * @cut.cut_yield.units
  units = try value.mul_div(scale, @packing.shrimp_in(price.lot), :half_up)
  prove 2 * (units * shrimp - paid) <= shrimp
  Money.units(try Int.of(units))
}
