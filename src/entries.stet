// A file of offers, one to a line, and why any of them is flagged. An offer's flag is the first of
// these that applies:
//
// 1. Its buyer isn't listed, and the line can't be read with that name in it.
// 2. It has a stray invisible character. A later reason would puzzle someone who can't see that.
// 3. Its shorthand can't be read.
// 4. Its count unit is unknown.
// 5. Its price is too large to work out.
// 6. It has a comma that could begin a number.
// 7. It has no price, which `decode` doesn't mind.
import ./farm { Farm }
import ./invisible { has_invisible }
import ./lines { Line, content_lines }
import ./measures { Money }
import ./offer { Offer, Price }
import ./punctuation { refuse_leading_comma }
import ./shorthand
import ./sizing { Sizing }
import ./unreadable { Unreadable, not_understood }

pub type Flag = unreadable(reason: Text) | unknown_count_unit | price_too_large | no_price

pub type Reading = offer(Offer) | unreadable(reason: Text)

pub data Entry { line: Int, text: Text, reading: Reading }

pub spec fn is_in_line_order(entries: [Entry]) -> Bool {
  every j in 0..entries.size {
    every i in 0..j { entries[i].line < entries[j].line }
  }
}

pub fn read_entries(farm: Farm, text: Str) -> List<Entry> {
  // Each line that isn't blank or a comment has one entry.
  claim result.map(entry => entry.line) == content_lines(text).map(line => line.number)
  claim is_in_line_order(result)

  content_lines(text).map(line => read_entry(farm, line))
}

fn read_entry(farm: Farm, line: Line) -> Entry {
  claim result.line == line.number

  reading = Reading.offer(read_line(farm, line.text)) catch e { Reading.unreadable(e.reason) }
  Entry { line: line.number, text: single_spaced(line.text), reading }
}

fn single_spaced(text: Str) -> Text { text.words().list().join(" ") }

fn read_line(farm: Farm, text: Str) -> Offer {
  unnamed = farm.buyers.without_name(farm.vocabulary, text)
  offer = {
    refuse_invisibles(farm, unnamed)
    shorthand.read_offer(farm, unnamed)
  } catch e {
    name = farm.buyers.unlisted_name(farm.vocabulary, text) else fail e
    fail Unreadable { reason: "\"{single_spaced(name)}\" isn't a listed buyer" }
  }

  // Only a listed name is trusted to have such a comma. A flag for the figures comes before it.
  refuse_leading_comma(if farm.buyers.is_empty() { text } else { unnamed }) catch e {
    if has_figures(offer) { fail e }
  }

  offer
}

fn refuse_invisibles(farm: Farm, text: Str) {
  if not has_invisible(text) { return }
  for word in farm.vocabulary.words_of(text) {
    if has_invisible(word) and not farm.vocabulary.knows(word) { fail not_understood(word) }
  }
}

// What an offer comes to in live shrimp. It has a live price just when it has a price.
data Figures { sizing: Sizing, live_price: Money? }

fn figures_of(offer: Offer) -> Figures {
  sizing = sizing_of(offer)
  price = offer.price else return Figures { sizing, live_price: none }
  Figures { sizing, live_price: live_price_of(offer, price) }
}

pub fn sizing_of(offer: Offer) -> Sizing { offer.sizing() else fail Flag.unknown_count_unit }

pub fn live_price_of(offer: Offer, price: Price) -> Money {
  offer.per_live_kilogram(price) else fail Flag.price_too_large
}

fn has_figures(offer: Offer) -> Bool {
  // An offer passes just when it has a count unit, and any price that it has can be worked out.
  spec is_too_large = offer.price is some(price) and offer.per_live_kilogram(price) is none
  claim result == (offer.count_unit is not none and not is_too_large)

  _ = figures_of(offer) catch _ { return false }
  true
}

// Whether `decode` shows the entry with no flag.
pub fn Entry.is_fully_decoded(self) -> Bool { @reading is :offer(offer) and has_figures(offer) }

// An entry that has no flag, with all that's needed to rank its offer and to serve it.
pub data Bid {
  line: Int,
  text: Text,
  offer: Offer,
  price: Price,
  sizing: Sizing,
  live_price: Money,
}

// Fails with the entry's flag, if it has one.
pub fn Bid.new(entry: Entry) -> Bid {
  offer = match entry.reading {
    :offer(found) => found
    :unreadable(reason) => fail Flag.unreadable(reason)
  }

  figures = figures_of(offer)
  (some(price), some(live_price)) = (offer.price, figures.live_price) else fail Flag.no_price
  Bid { line: entry.line, text: entry.text, offer, price, sizing: figures.sizing, live_price }
}

// The entry that the bid was made from.
pub spec fn Bid.entry(self) -> Entry { Entry { line: @line, text: @text, reading: :offer(@offer) } }
