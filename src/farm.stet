// The farm's abbreviations, yields, costs and buyers.
import unicode
import ./costs { Costs }
import ./ladder { Ladder }
import ./offer { Currency, Cut, Term }
import ./words { Unreadable, has_invisible, is_number, split, without_invisibles }

// The words that shorthand.stet reads by itself.
const built_in = Set.of(
  split(
    "g kg kgs oz lb lbs per pcs pieces ct count u x × % glaze glazed no net gross weight frozen real"
      + " block bag carton cartons min max pallet @ / - , ; : ( )"
  )
)

pub type Meaning = cut(Cut) | term(Term) | currency(Currency) | alias(List<Text>)

// A name may be several words, such as P&D. Its key is those words, joined by spaces.
pub type Vocabulary { meanings: Map<Text, Meaning> = Map(), longest_name: Size = 1 }

// The buyers that the farm lists. Their names aren't words of its vocabulary.
pub type Buyers { keys: Set<Text> = Set() }

pub fn Buyers.new() -> Buyers { Buyers {} }

pub fn Buyers.is_empty(self) -> Bool { @keys.is_empty() }

pub fn Buyers.has(self, name: Str) -> Bool { @keys.has(buyer_key(name)) }

// Case and extra spaces make no difference to a name.
fn buyer_key(name: Str) -> Text { unicode.name_key(unicode.words(name).join(" ")) }

pub fn Buyers.add(edit self, name: Str) {
  if name.is_empty() { fail Unreadable { reason: "the name is missing" } }
  if name.starts_with("#") {
    fail Unreadable { reason: "a buyer's name can't begin with #" }
  }

  if name.has(':') or name.has('=') {
    fail Unreadable { reason: "a buyer's name can't have : or =" }
  }

  if not @keys.add(buyer_key(name)) { fail Unreadable { reason: "\"{name}\" is listed twice" } }
}

// The farm's names that have invisible characters, each under an alias that lacks them.
pub type Spellings { aliases: Vocabulary = Vocabulary {} }

pub fn Spellings.new() -> Spellings { Spellings {} }

// The text with just the invisible characters that those names have, if there are any such names.
pub fn Spellings.respell(self, text: Str) -> Text? {
  if @aliases.meanings.is_empty() { return none }
  @aliases.words_of(without_invisibles(text)).join(" ")
}

pub fn Spellings.add(edit self, name: Str) {
  if has_invisible(name) {
    @aliases.put(split(without_invisibles(name)), :alias(split(name)))
  }
}

pub data Farm {
  vocabulary: Vocabulary,
  spellings: Spellings,
  currency: Currency,
  ladders: List<Ladder>,
  buyers: Buyers,
  costs: Costs,
}

// The ladder of the cut that's named, or else the first in the file.
pub fn Farm.ladder(self, cut_name: Str?) -> Ladder {
  name = cut_name else {
    return @ladders.first() else fail Unreadable { reason: "the farm file lists no grades" }
  }

  cut = @vocabulary.cut_named(name)
  @ladders.first_where(ladder => ladder.cut == cut)
    else fail Unreadable { reason: "the farm file lists no grades for {cut.code}" }
}

pub fn Vocabulary.new() -> Vocabulary { Vocabulary {} }

// What a word from `words_of` stands for.
pub fn Vocabulary.meaning(self, word: Str) -> read Meaning? { @meanings.get(word) }

pub fn Vocabulary.knows(self, word: Str) -> Bool { is_built_in(word) or @meanings.has(word) }

// Splits text into words, with each of the farm's names as one word, and each alias spelled out.
pub fn Vocabulary.words_of(self, text: Str) -> List<Text> {
  raw = split(text)
  var expanded = List<Text>(), at = 0
  while at < raw.size {
    size = @name_size(raw[at..])
    key = raw[at..at + size].join(" ")
    if @meanings.get(key) is some(:alias(full)) {
      expanded.extend(full)
    } else {
      expanded.push(key)
    }

    at += size
  }

  expanded
}

// How many words make up the longest name that `raw` begins with, or else 1.
fn Vocabulary.name_size(self, raw: [Text]) -> Int {
  var size = min(@longest_name, raw.size)
  while size > 1 and not @meanings.has(raw[..size].join(" ")) { size -= 1 }
  size
}

pub fn Vocabulary.cut_named(self, name: Str) -> Cut {
  if @words_of(name) is [word] and @meanings.get(word) is some(:cut(cut)) { return cut }
  fail Unreadable { reason: "\"{name}\" hasn't been defined as a cut" }
}

fn is_built_in(word: Str) -> Bool { is_number(word) or built_in.has(word) }

pub fn Vocabulary.define(edit self, name: Str, take meaning: Meaning) {
  parts = split(name)
  if parts.is_empty() { fail Unreadable { reason: "the name is missing" } }
  if parts.all(word => is_built_in(word)) {
    fail Unreadable { reason: "\"{name}\" is built in, and can't be redefined" }
  }

  if @meanings.has(parts.join(" ")) { fail Unreadable { reason: "\"{name}\" is defined twice" } }
  @put(parts, meaning)
}

fn Vocabulary.put(edit self, parts: [Text], take meaning: Meaning) {
  @meanings[parts.join(" ")] = meaning
  @longest_name = max(@longest_name, parts.size)
}
