// A file of offers, one to a line. A line that can't be read doesn't stop the others.
import ./farm { Farm }
import ./offer { Offer }
import ./shorthand
import ./words { Line, content_lines }

pub type Reading = offer(Offer) | unreadable(reason: Text)

pub data Entry { line: Int, text: Text, reading: Reading }

pub fn read_entries(farm: Farm, text: Str) -> List<Entry> {
  content_lines(text).map(line => read_entry(farm, line))
}

fn read_entry(farm: Farm, line: Line) -> Entry {
  reading = Reading.offer(shorthand.read_offer(farm, without_buyer(farm, line.text))) catch e {
    Reading.unreadable(e.reason)
  }

  Entry { line: line.number, text: line.text.words().list().join(" "), reading }
}

// What comes before a colon is the buyer's name, unless it reads as part of the offer.
fn without_buyer(farm: Farm, text: Str) -> Text {
  (name, some(rest)) = text.cut(':') else return text
  head = farm.vocabulary.words_of(name)
  names_cut = head.all(word => farm.vocabulary.knows(word))
    and head.any(word => farm.vocabulary.meaning(word) is some(:cut(_)))
  if names_cut or head.any(word => changes_figures(farm, word)) { text } else { rest }
}

// Without one of these words an offer could still be read, but with the wrong size or price.
fn changes_figures(farm: Farm, word: Str) -> Bool {
  word is "%" | "glaze" | "glazed" | "weight" | "count" | "per" | "kg" | "kgs" | "lb" | "lbs"
    or farm.vocabulary.meaning(word) is some(:currency(_))
}

pub fn Entry.is_fully_decoded(self) -> Bool {
  @reading is :offer(offer) and offer.count_unit is not none
}
