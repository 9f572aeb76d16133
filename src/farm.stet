// The farm's abbreviations, yields, costs and buyers.
import unicode
import ./costs { Costs }
import ./ladder { Ladder }
import ./offer { Currency }
import ./vocabulary { Vocabulary }
import ./words { Unreadable }

// The buyers that the farm lists. Their names aren't words of its vocabulary.
pub type Buyers { keys: Set<Text> = Set() }

pub fn Buyers.new() -> Buyers { Buyers {} }

pub fn Buyers.is_empty(self) -> Bool { @keys.is_empty() }

pub fn Buyers.has(self, name: Str) -> Bool { @keys.has(buyer_key(name)) }

// Case and extra spaces make no difference to a name.
fn buyer_key(name: Str) -> Text { unicode.name_key(unicode.words(name).join(" ")) }

pub fn Buyers.add(edit self, name: Str) {
  if name.is_empty() { fail Unreadable { reason: "the name is missing" } }
  if name.starts_with("#") {
    fail Unreadable { reason: "a buyer's name can't begin with #" }
  }

  if name.has(':') or name.has('=') {
    fail Unreadable { reason: "a buyer's name can't have : or =" }
  }

  if not @keys.add(buyer_key(name)) { fail Unreadable { reason: "\"{name}\" is listed twice" } }
}

pub data Farm {
  vocabulary: Vocabulary,
  currency: Currency,
  ladders: List<Ladder>,
  buyers: Buyers,
  costs: Costs,
}

// The ladder of the cut that's named, or else the first in the file.
pub fn Farm.ladder(self, cut_name: Str?) -> Ladder {
  name = cut_name else {
    return @ladders.first() else fail Unreadable { reason: "the farm file lists no grades" }
  }

  cut = @vocabulary.cut_named(name)
  @ladders.first_where(ladder => ladder.cut == cut)
    else fail Unreadable { reason: "the farm file lists no grades for {cut.code}" }
}
