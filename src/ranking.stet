// Puts offers in order of what they pay per live kilogram.
import ./entries { Bid, Entry, Flag, is_in_line_order }
import ./measures { Count }
import ./offer { Limits, Offer, Price }

pub data LeftOut { entry: Entry, flag: Flag }

pub type Ranking { pub readonly bids: List<Bid>, pub readonly left_out: List<LeftOut> }
  // No bid is above one that pays more.
  claim every j in 0..@bids.size {
    every i in 0..j { @bids[i].live_price >= @bids[j].live_price }
  }

// The figures that a bid is ranked and matched by are those of its own offer.
pub spec fn is_faithful(bid: Bid) -> Bool {
  bid.offer.sizing() == bid.sizing
    and bid.offer.price == bid.price
    and bid.offer.per_live_kilogram(bid.price) == bid.live_price
}

pub spec fn lacks_count_unit(entry: Entry) -> Bool {
  entry.reading is :offer(offer) and offer.count_unit is none
}

pub spec fn is_complete(entry: Entry) -> Bool {
  entry.reading is :offer(offer)
    and offer.count_unit is not none
    and offer.price is some(price)
    and offer.per_live_kilogram(price) is not none
}

// An offer's pallet doesn't change the figures that it's ranked and matched by.
pub proof fn pallet_is_ignored(offer: Offer, pallet: Count?, price: Price) {
  spec palleted = Offer { ..offer, limits: Limits { ..offer.limits, pallet } }
  claim palleted.sizing() == offer.sizing()
  claim palleted.per_live_kilogram(price) == offer.per_live_kilogram(price)
}

// The best price comes first, and the earlier line wins a tie.
pub fn rank(entries: [Entry]) -> Ranking {
  // An offer whose count unit is unknown is flagged, and isn't ranked.
  claim every entry in entries {
    if lacks_count_unit(entry) {
      result.left_out.has(LeftOut { entry, flag: :unknown_count_unit })
    }
  }

  claim every bid in result.bids { is_faithful(bid) and not lacks_count_unit(bid.entry()) }

  // Every line is accounted for, and a complete offer is never left out.
  claim result.bids.size + result.left_out.size == entries.size
  claim every entry in entries {
    result.bids.any(bid => bid.entry() == entry) or result.left_out.any(left => left.entry == entry)
  }

  claim every left in result.left_out { not is_complete(left.entry) }

  // `decode` passes just the offers that are ranked, and those that lack only a price.
  claim every bid in result.bids { bid.entry().is_fully_decoded() }
  claim every left in result.left_out { left.entry.is_fully_decoded() == (left.flag is :no_price) }

  // Nothing is made up.
  claim every bid in result.bids { entries.has(bid.entry()) }
  claim every left in result.left_out { entries.has(left.entry) }

  // Bids that pay the same stay in the order of their lines.
  claim if is_in_line_order(entries) {
    every j in 0..result.bids.size {
      every i in 0..j {
        result.bids[i].live_price > result.bids[j].live_price
          or result.bids[i].line < result.bids[j].line
      }
    }
  }

  var bids = List<Bid>(), left_out = List<LeftOut>()
  for at, entry in entries {
    invariant if is_in_line_order(entries) {
      every bid in bids {
        every later in entries[at..] { bid.line < later.line }
      }
    }

    invariant if is_in_line_order(entries) {
      every j in 0..bids.size {
        every i in 0..j { bids[i].line < bids[j].line }
      }
    }

    bids.push(Bid(entry)) catch flag { left_out.push(LeftOut { entry, flag }) }
  }

  bids.sort_by(bid => -i128(bid.live_price.units))
  Ranking { bids, left_out }
}
