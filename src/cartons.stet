// How many cartons an offer takes, and what they come to in live shrimp and in money.
import ./measures { Cost, whole }
import ./offer { Offer, Price, shrimp_gram }

// Both of these are in the units of `shrimp_in`.
fn shrimp_per_carton(offer: Offer) -> i128 { offer.packing.shrimp_in(offer.packing.carton()) }

fn shrimp_per_live_gram(offer: Offer) -> i128 {
  i128(shrimp_gram / whole) * offer.cut.cut_yield.units
}

// Whether so many live grams yield the shrimp that's in the cartons.
pub spec fn fills(grams: Int, offer: Offer, cartons: Int) -> Bool {
  grams * 1_000_000_000_000 * offer.cut.cut_yield.units
    >= cartons * offer.packing.shrimp_in(offer.packing.carton())
}

spec fn is_too_many(offer: Offer, cartons: Int) -> Bool {
  carton = offer.packing.carton()
  offer.limits.maximum is some(limit) and cartons * carton.picograms() > limit.picograms(carton)
}

spec fn is_too_few(offer: Offer, cartons: Int) -> Bool {
  carton = offer.packing.carton()
  offer.limits.minimum is some(limit) and cartons * carton.picograms() < limit.picograms(carton)
}

pub spec fn is_within_limits(offer: Offer, cartons: Int) -> Bool {
  not is_too_few(offer, cartons) and not is_too_many(offer, cartons)
}

pub spec fn has_no_part_pallet(offer: Offer, cartons: Int) -> Bool {
  offer.limits.pallet is not some(pallet) or cartons % pallet == 0
}

// The most whole cartons, or whole pallets of them, that the maximum allows and so many live grams
// can fill, or 0 if that's below the minimum.
pub fn cartons_taken(offer: Offer, unsold_grams: i128) -> i128 {
  require unsold_grams >= 0

  claim result >= 0 and fills(unsold_grams, offer, result)
  claim result == 0 or is_within_limits(offer, result)
  claim has_no_part_pallet(offer, result)

  // No larger amount would do.
  claim every more: Int {
    if more > result and has_no_part_pallet(offer, more) {
      not (fills(unsold_grams, offer, more) and is_within_limits(offer, more))
    }
  }

  carton = offer.packing.carton()
  var cartons = unsold_grams * shrimp_per_live_gram(offer) / shrimp_per_carton(offer)
  if offer.limits.maximum is some(limit) {
    cartons = min(cartons, limit.in_cartons(carton, :floor))
  }

  // This comes before the minimum is checked, since rounding down may fall short of it.
  if offer.limits.pallet is some(pallet) {
    prove every more: Int {
      if more % pallet == 0 and more > cartons - cartons % pallet { more > cartons }
    }

    cartons -= cartons % pallet
  }

  if offer.limits.minimum is some(limit) and cartons < limit.in_cartons(carton, :ceiling) {
    return 0
  }

  cartons
}

// The live weight that fills the cartons, rounded up.
pub fn grams_used(offer: Offer, cartons: i128) -> i128 {
  claim fills(result, offer, cartons) and not fills(result - 1, offer, cartons)

  (cartons * shrimp_per_carton(offer)).div_round(shrimp_per_live_gram(offer), :ceiling) else never
}

// What the cartons fetch, in hundredths of the farm's currency.
pub fn cents_paid(offer: Offer, price: Price, cartons: i128) -> i128 {
  cent = 10_000_000_000  // in the units of an Amount times a Rate
  per_lot = i128(price.amount.units) * price.currency.rate.units
  per_lot.mul_div(
    cartons * offer.packing.carton().picograms(),
    price.lot.picograms() * cent,
    :half_up,
  ) else panic("a ranked price for a whole harvest fits")
}

// It's the cost of the cartons' shrimp, without their ice, to the nearest cent, with halves up.
pub spec fn is_cost_of(cents: Int, offer: Offer, cost: Cost, cartons: Int) -> Bool {
  exact = cartons * offer.packing.shrimp_in(offer.packing.carton()) * cost.units
  cent = 1000 * shrimp_gram * 100
  cent >= 2 * (cents * cent - exact) > -cent
}

// What it costs to process and ship the shrimp in the cartons, in the same unit.
pub fn cents_spent(offer: Offer, cost: Cost, cartons: i128) -> i128 {
  require cartons >= 0

  claim is_cost_of(result, offer, cost, cartons)

  cent = 100  // in the units of a Cost
  (cartons * shrimp_per_carton(offer)).mul_div(
    cost.units,
    i128(shrimp_gram) * 1000 * cent,
    :half_up,
  ) else panic("the cost of a whole harvest fits")
}
