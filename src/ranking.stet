// Puts offers in order of what they pay per live kilogram.
import ./entries { Entry, is_in_line_order }
import ./measures { Count, Money }
import ./offer { Limits, Offer, Price }
import ./sizing { Sizing }

// An offer that can be compared with others.
pub data Bid { entry: Entry, sizing: Sizing, live_price: Money }

pub fn Bid.offer(self) -> read Offer {
  :offer(offer) = @entry.reading else panic("only an offer that was read is ranked")
  offer
}

pub type Flag = unreadable(reason: Text) | unknown_count_unit | no_price | price_too_large
pub data LeftOut { entry: Entry, flag: Flag }

pub type Ranking { pub readonly bids: List<Bid>, pub readonly left_out: List<LeftOut> }
  // No bid is above one that pays more.
  claim every j in 0..@bids.size {
    every i in 0..j { @bids[i].live_price >= @bids[j].live_price }
  }

type Verdict = ranked(Bid) | flagged(LeftOut)

// The figures that a bid is ranked and matched by are those of its own offer.
pub spec fn Bid.is_faithful(self) -> Bool {
  @entry.reading is :offer(offer)
    and offer.sizing() == @sizing
    and offer.price is some(price)
    and offer.per_live_kilogram(price) == @live_price
}

pub spec fn lacks_count_unit(entry: Entry) -> Bool {
  entry.reading is :offer(offer) and offer.count_unit is none
}

pub spec fn is_complete(entry: Entry) -> Bool {
  entry.reading is :offer(offer)
    and offer.count_unit is not none
    and offer.price is some(price)
    and offer.per_live_kilogram(price) is not none
}

fn judge(entry: Entry) -> Verdict {
  offer = match entry.reading {
    :offer(found) => found
    :unreadable(reason) => return :flagged(LeftOut { entry, flag: :unreadable(reason) })
  }

  sizing = offer.sizing() else return :flagged(LeftOut { entry, flag: :unknown_count_unit })
  price = offer.price else return :flagged(LeftOut { entry, flag: :no_price })
  live_price =
    offer.per_live_kilogram(price) else return :flagged(LeftOut { entry, flag: :price_too_large })
  :ranked(Bid { entry, sizing, live_price })
}

// An offer's pallet doesn't change the figures that it's ranked and matched by.
pub proof fn pallet_is_ignored(offer: Offer, pallet: Count?, price: Price) {
  spec palleted = Offer { ..offer, limits: Limits { ..offer.limits, pallet } }
  claim palleted.sizing() == offer.sizing()
  claim palleted.per_live_kilogram(price) == offer.per_live_kilogram(price)
}

// The best price comes first, and the earlier line wins a tie.
pub fn rank(entries: [Entry]) -> Ranking {
  // An offer whose count unit is unknown is flagged, and isn't ranked.
  claim every entry in entries {
    if lacks_count_unit(entry) {
      result.left_out.has(LeftOut { entry, flag: :unknown_count_unit })
    }
  }

  claim every bid in result.bids { bid.is_faithful() and not lacks_count_unit(bid.entry) }

  // Every line is accounted for, and a complete offer is never left out.
  claim result.bids.size + result.left_out.size == entries.size
  claim every entry in entries {
    result.bids.any(bid => bid.entry == entry) or result.left_out.any(left => left.entry == entry)
  }

  claim every left in result.left_out { not is_complete(left.entry) }

  // `decode` passes just the offers that are ranked, and those that lack only a price.
  claim every bid in result.bids { bid.entry.is_fully_decoded() }
  claim every left in result.left_out { left.entry.is_fully_decoded() == (left.flag is :no_price) }

  // Nothing is made up.
  claim every bid in result.bids { entries.has(bid.entry) }
  claim every left in result.left_out { entries.has(left.entry) }

  // Bids that pay the same stay in the order of their lines.
  claim if is_in_line_order(entries) {
    every j in 0..result.bids.size {
      every i in 0..j {
        result.bids[i].live_price > result.bids[j].live_price
          or result.bids[i].entry.line < result.bids[j].entry.line
      }
    }
  }

  var bids = List<Bid>(), left_out = List<LeftOut>()
  for at, entry in entries {
    invariant if is_in_line_order(entries) {
      every bid in bids {
        every later in entries[at..] { bid.entry.line < later.line }
      }
    }

    invariant if is_in_line_order(entries) {
      every j in 0..bids.size {
        every i in 0..j { bids[i].entry.line < bids[j].entry.line }
      }
    }

    match judge(entry) {
      :ranked(bid) => bids.push(bid)
      :flagged(left) => left_out.push(left)
    }
  }

  bids.sort_by(bid => -i128(bid.live_price.units))
  Ranking { bids, left_out }
}
