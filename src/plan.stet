// Plans the sale of a whole harvest.
import ./cartons {
  cartons_taken, cents_paid, cents_spent, fills, grams_used, has_no_part_pallet, is_cost_of,
  is_within_limits,
}
import ./costs { Costs }
import ./entries { Bid }
import ./measures { Count, Grams, whole }
import ./pond { Batch, Pond, parts_weighing }
import ./sample { how_many }

// The money is in hundredths of the farm's currency.
pub data Sale {
  bid: Bid,
  cartons: i128,
  grams: i128,
  batches: List<Batch>,  // the animals that fill the cartons
  paid: i128,
  cost: i128,
}

// The batches make the offer's grade, and are enough for its cartons.
spec fn Sale.is_filled(self, parts_per_gram: Int) -> Bool {
  fills(@grams, @bid.offer, @cartons)
    and @batches.sum(batch => batch.parts) == @grams * parts_per_gram
    and every batch in @batches { @bid.sizing.fits(batch.weight) }
}

spec fn Sale.keeps_to_terms(self, costs: Costs) -> Bool {
  @cartons >= 1
    and is_within_limits(@bid.offer, @cartons)
    and has_no_part_pallet(@bid.offer, @cartons)
    and is_cost_of(@cost, @bid.offer, costs.of_cut(@bid.offer.cut), @cartons)
}

// The weights are live grams.
pub data Plan { sales: List<Sale>, left_over: i128, fit_none: i128, harvest: i128 }

// What a live kilogram clears, in ten-thousandths of Money's unit, so that it isn't rounded.
fn margin(bid: Bid, costs: Costs) -> i128 {
  cut = bid.offer.cut
  i128(bid.live_price.units) * whole - i128(costs.of_cut(cut).units) * cut.cut_yield.units
}

// The sort is stable, so ties keep the ranking's order.
fn serving_order(bids: [Bid], costs: Costs) -> List<Bid> {
  bids.filter(bid => margin(bid, costs) > 0).sorted_by(bid => -margin(bid, costs))
}

fn serve(edit pond: Pond, bid: Bid, costs: Costs) -> Sale? {
  claim pond.parts_per_gram == old pond.parts_per_gram
  claim if result is none { pond == old pond }
  claim if result is some(sale) {
    sale.bid == bid and sale.is_filled(pond.parts_per_gram) and sale.keeps_to_terms(costs)
  }

  claim if result is some(sale) {
    every weight: Grams {
      parts_weighing(pond.batches, weight) + parts_weighing(sale.batches, weight)
        == parts_weighing(old pond.batches, weight)
    }
  }

  offer = bid.offer
  cartons = cartons_taken(offer, pond.grams_fitting(bid.sizing))
  if cartons == 0 { return none }
  grams = grams_used(offer, cartons)
  Sale {
    bid,
    cartons,
    grams,
    batches: pond.draw(bid.sizing, grams),
    paid: cents_paid(offer, bid.price, cartons),
    cost: cents_spent(offer, costs.of_cut(offer.cut), cartons),
  }
}

fn grams_fitting_none(take pond: Pond, bids: [Bid]) -> i128 {
  for bid in bids { pond.discard(bid.sizing) }
  pond.grams()
}

pub fn Plan.new(bids: [Bid], costs: Costs, animals: [Grams], kilograms: Count) -> Plan {
  // All the cartons can be filled at once: together, they use no more of the animals of any weight
  // than those animals' share of the harvest.
  claim every sale in result.sales { sale.is_filled(animals.sum(animal => animal.units)) }
  claim every weight: Grams {
    result.sales.sum(sale => parts_weighing(sale.batches, weight))
      <= kilograms * 1000 * weight.units * how_many(animals, weight)
  }

  // No offer gets past its limits, in one sale or by being served twice, or gets part of a pallet.
  claim every sale in result.sales { sale.keeps_to_terms(costs) }
  claim every line: Int {
    result.sales.count(sale => sale.bid.line == line) <= bids.count(bid => bid.line == line)
  }

  claim every sale in result.sales { bids.has(sale.bid) }

  harvest = i128(kilograms) * 1000
  var pond = Pond(animals, harvest), sales = List<Sale>()
  fit_none = grams_fitting_none(pond, bids)
  queue = serving_order(bids, costs)
  for at, bid in queue {
    invariant every weight: Grams {
      sales.sum(sale => parts_weighing(sale.batches, weight)) + parts_weighing(pond.batches, weight)
        == harvest * weight.units * how_many(animals, weight)
    }

    invariant every line: Int {
      sales.count(sale => sale.bid.line == line) <= queue[..at].count(served => served.line == line)
    }

    if serve(edit pond, bid, costs) is some(sale) { sales.push(sale) }
  }

  left_over = harvest - fit_none - sales.sum(sale => sale.grams)
  Plan { sales, left_over, fit_none, harvest }
}
