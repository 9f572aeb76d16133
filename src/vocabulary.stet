// The words that a farm understands: the built-in ones, and the names that its file defines.
import ./invisible { has_invisible, without_invisibles }
import ./offer { Currency, Cut, Term }
import ./splitting { is_number, split }
import ./unreadable { Unreadable }

pub type Meaning = cut(Cut) | term(Term) | currency(Currency) | alias(List<Text>)

pub type Vocabulary {
  built_in_words: Set<Text>,
  names: NameTable = NameTable {},

  // A name that has invisible characters looks the same without them, so people type it that way.
  // This finds each such name by how it looks, for `respell`.
  names_by_look: NameTable = NameTable {},
}

pub fn Vocabulary.new(take built_in_words: Set<Text>) -> Vocabulary {
  Vocabulary { built_in_words }
}

// Splits text into words, with each of the farm's names as one word, and each alias spelled out.
pub fn Vocabulary.words_of(self, text: Str) -> List<Text> { @names.words_of(text) }

// What a word from `words_of` stands for.
pub fn Vocabulary.meaning(self, word: Str) -> read Meaning? { @names.meanings.get(word) }

pub fn Vocabulary.knows(self, word: Str) -> Bool { @is_built_in(word) or @names.meanings.has(word) }

fn Vocabulary.is_built_in(self, word: Str) -> Bool { is_number(word) or @built_in_words.has(word) }

pub fn Vocabulary.cut_named(self, name: Str) -> Cut {
  if @words_of(name) is [word] and @meaning(word) is some(:cut(cut)) { return cut }
  fail Unreadable { reason: "\"{name}\" hasn't been defined as a cut" }
}

// The text with just the invisible characters that the farm's names have, or none if no name has
// any.
pub fn Vocabulary.respell(self, text: Str) -> Text? {
  if @names_by_look.meanings.is_empty() { return none }
  @names_by_look.words_of(without_invisibles(text)).join(" ")
}

pub fn Vocabulary.define(edit self, name: Str, take meaning: Meaning) {
  parts = split(name)
  if parts.is_empty() { fail Unreadable { reason: "the name is missing" } }
  if parts.all(word => @is_built_in(word)) {
    fail Unreadable { reason: "\"{name}\" is built in, and can't be redefined" }
  }

  if @names.meanings.has(parts.join(" ")) {
    fail Unreadable { reason: "\"{name}\" is defined twice" }
  }

  @names.put(parts, meaning)
  if has_invisible(name) {
    @names_by_look.put(split(without_invisibles(name)), :alias(parts))
  }
}

// A name may be several words, such as P&D. Its key is those words, joined by spaces.
type NameTable { meanings: Map<Text, Meaning> = Map(), longest_name: Size = 1 }

fn NameTable.put(edit self, parts: [Text], take meaning: Meaning) {
  @meanings[parts.join(" ")] = meaning
  @longest_name = max(@longest_name, parts.size)
}

fn NameTable.words_of(self, text: Str) -> List<Text> {
  raw = split(text)
  var expanded = List<Text>(), at = 0
  while at < raw.size {
    size = @name_size(raw[at..])
    key = raw[at..at + size].join(" ")
    if @meanings.get(key) is some(:alias(full)) {
      expanded.extend(full)
    } else {
      expanded.push(key)
    }

    at += size
  }

  expanded
}

// How many words make up the longest name that `raw` begins with, or else 1.
fn NameTable.name_size(self, raw: [Text]) -> Int {
  var size = min(@longest_name, raw.size)
  while size > 1 and not @meanings.has(raw[..size].join(" ")) { size -= 1 }
  size
}
