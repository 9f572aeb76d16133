// A file of offers, one to a line. A line that can't be read doesn't stop the others.
import ./buyer { unlisted_buyer, without_buyer }
import ./farm { Farm }
import ./offer { Offer }
import ./shorthand
import ./words { Line, content_lines, has_leading_comma, not_understood }

pub type Reading = offer(Offer) | unreadable(reason: Text)

pub data Entry { line: Int, text: Text, reading: Reading }

pub spec fn is_in_line_order(entries: [Entry]) -> Bool {
  every j in 0..entries.size {
    every i in 0..j { entries[i].line < entries[j].line }
  }
}

pub fn read_entries(farm: Farm, text: Str) -> List<Entry> {
  // Each line that isn't blank or a comment has one entry.
  claim result.map(entry => entry.line) == content_lines(text).map(line => line.number)
  claim is_in_line_order(result)

  content_lines(text).map(line => read_entry(farm, line))
}

fn read_entry(farm: Farm, line: Line) -> Entry {
  claim result.line == line.number

  text = line.text.words().list().join(" ")
  unnamed = without_buyer(farm, line.text)
  reading = Reading.offer(shorthand.read_offer(farm, unnamed)) catch e {
    match unlisted_buyer(farm, text) {
      some(name) => Reading.unreadable("\"{name}\" isn't a listed buyer")
      none => Reading.unreadable(e.reason)
    }
  }

  entry = Entry { line: line.number, text, reading }

  // The comma is the reason only if there's no other. Only a listed name is trusted to have one.
  has_comma = has_leading_comma(if farm.buyers.is_empty() { line.text } else { unnamed })
  if has_comma and entry.is_fully_decoded() {
    return Entry { ..entry, reading: :unreadable(not_understood(",").reason) }
  }

  entry
}

pub fn Entry.is_fully_decoded(self) -> Bool {
  :offer(offer) = @reading else return false
  is_price_too_large = offer.price is some(price) and offer.per_live_kilogram(price) is none
  offer.count_unit is not none and not is_price_too_large
}
