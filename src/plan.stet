// Plans the sale of a whole harvest.
import ./cartons { cartons_taken, cents_paid, cents_spent, grams_used }
import ./farm { Costs }
import ./measures { Count, Grams, whole }
import ./offer { Offer }
import ./pond { Batch, Pond }
import ./ranking { Bid }

// The money is in hundredths of the farm's currency.
pub data Sale {
  bid: Bid,
  cartons: i128,
  grams: i128,
  batches: List<Batch>,  // the animals that fill the cartons
  paid: i128,
  cost: i128,
}

// The weights are live grams.
pub data Plan { sales: List<Sale>, left_over: i128, fit_none: i128, harvest: i128 }

// What a live kilogram clears, in ten-thousandths of Money's unit, so that it isn't rounded.
fn margin(bid: Bid, costs: Costs) -> i128 {
  cut = bid.offer().cut
  i128(bid.live_price.units) * whole - i128(costs.of_cut(cut).units) * cut.cut_yield.units
}

// The sort is stable, so ties keep the ranking's order.
fn serving_order(bids: [Bid], costs: Costs) -> List<Bid> {
  bids.filter(bid => margin(bid, costs) > 0).sorted_by(bid => -margin(bid, costs))
}

fn serve(edit pond: Pond, bid: Bid, costs: Costs) -> Sale? {
  offer = bid.offer()
  cartons = cartons_taken(offer, pond.grams_fitting(bid.sizing))
  if cartons == 0 { return none }
  grams = grams_used(offer, cartons)
  price = offer.price else panic("a ranked offer has a price")
  Sale {
    bid,
    cartons,
    grams,
    batches: pond.draw(bid.sizing, grams),
    paid: cents_paid(offer, price, cartons),
    cost: cents_spent(offer, costs.of_cut(offer.cut), cartons),
  }
}

fn grams_fitting_none(take pond: Pond, bids: [Bid]) -> i128 {
  for bid in bids { pond.discard(bid.sizing) }
  pond.grams()
}

pub fn Plan.new(bids: [Bid], costs: Costs, animals: [Grams], kilograms: Count) -> Plan {
  harvest = i128(kilograms) * 1000
  var pond = Pond(animals, harvest), sales = List<Sale>()
  fit_none = grams_fitting_none(pond, bids)
  for bid in serving_order(bids, costs) {
    if serve(edit pond, bid, costs) is some(sale) { sales.push(sale) }
  }

  left_over = harvest - fit_none - sales.sum(sale => sale.grams)
  Plan { sales, left_over, fit_none, harvest }
}
