// A file of offers, one to a line. A line that can't be read doesn't stop the others.
import ./farm { Farm }
import ./offer { Offer }
import ./shorthand
import ./words { Line, content_lines }

pub type Reading = offer(Offer) | unreadable(reason: Text)

pub data Entry { line: Int, text: Text, reading: Reading }

pub fn read_entries(farm: Farm, text: Str) -> List<Entry> {
  content_lines(text).map(line => read_entry(farm, line))
}

fn read_entry(farm: Farm, line: Line) -> Entry {
  reading = Reading.offer(shorthand.read_offer(farm, without_buyer(farm, line.text))) catch e {
    Reading.unreadable(e.reason)
  }

  Entry { line: line.number, text: line.text.words().list().join(" "), reading }
}

// What comes before a colon is the buyer's name, unless dropping it could hide the cut or the
// glaze.
fn without_buyer(farm: Farm, text: Str) -> Text {
  (name, some(rest)) = text.cut(':') else return text
  is_shorthand = farm.vocabulary.words_of(name)
    .any(word => word is "%" | "glaze" | "glazed" or farm.vocabulary.meaning(word) is some(:cut(_)))
  if is_shorthand { text } else { rest }
}

pub fn Entry.is_fully_decoded(self) -> Bool {
  @reading is :offer(offer) and offer.count_unit is not none
}
