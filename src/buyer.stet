// Tells a buyer's name from the start of an offer. Unless the farm lists its buyers, this can't be
// exact. In doubt the text is kept, since a flag gets noticed and a dropped unit doesn't.
import unicode
import ./invisible { has_invisible, without_invisibles }
import ./measures { weight_unit }
import ./splitting { is_number, split }
import ./unreadable { Unreadable }
import ./vocabulary { Vocabulary }
import ./words { Words }

// The buyers that the farm lists. Their names aren't words of its vocabulary.
pub type Buyers { keys: Set<Text> = Set() }

pub fn Buyers.new() -> Buyers { Buyers {} }

pub fn Buyers.is_empty(self) -> Bool { @keys.is_empty() }

pub fn Buyers.has(self, name: Str) -> Bool { @keys.has(buyer_key(name)) }

// Case and extra spaces make no difference to a name.
fn buyer_key(name: Str) -> Text { unicode.name_key(unicode.words(name).join(" ")) }

pub fn Buyers.add(edit self, name: Str) {
  if name.is_empty() { fail Unreadable { reason: "the name is missing" } }
  if name.starts_with("#") {
    fail Unreadable { reason: "a buyer's name can't begin with #" }
  }

  if name.has(':') or name.has('=') {
    fail Unreadable { reason: "a buyer's name can't have : or =" }
  }

  if not @keys.add(buyer_key(name)) { fail Unreadable { reason: "\"{name}\" is listed twice" } }
}

// An offer's line, less its buyer's name if it begins with one.
pub fn Buyers.without_name(self, vocabulary: Vocabulary, text: Str) -> Str {
  (name, some(rest)) = text.cut(':') else return text
  is_name = if @is_empty() { passes_for_name(vocabulary, name) } else { @has(name) }
  if is_name { rest } else { text }
}

// The text before the first colon, if it may be a buyer that's missing from the list.
pub fn Buyers.unlisted_name(self, vocabulary: Vocabulary, text: Str) -> Str? {
  (name, some(_)) = text.cut(':') else return none
  if @is_empty() or @has(name) { return none }
  if vocabulary.words_of(name).all(word => vocabulary.knows(word)) { return none }
  unicode.trim(name)
}

// With no list, what comes before a colon is a name unless it reads as part of the offer. An
// invisible character mustn't hide that, whether it's in the text or in one of the farm's words.
fn passes_for_name(vocabulary: Vocabulary, name: Str) -> Bool {
  if has_invisible(name) and reads_as_offer(vocabulary, without_invisibles(name)) { return false }
  if vocabulary.respell(name) is some(respelled) and reads_as_offer(vocabulary, respelled) {
    return false
  }

  not reads_as_offer(vocabulary, name)
}

fn reads_as_offer(vocabulary: Vocabulary, name: Str) -> Bool {
  head = vocabulary.words_of(name).flat_map(word => plainly(vocabulary, word))
  has_figures = head.any(word => changes_figures(vocabulary, word)) or has_unit_slash(head)
  names_goods(vocabulary, head) or has_figures or has_limit(head) or ends_with_remark(head)
}

// Spells out the likes of ㎏ and ％. It leaves the farm's own names, and signs such as ₨.
fn plainly(vocabulary: Vocabulary, word: Text) -> List<Text> {
  if vocabulary.knows(word) or is_sign(word, :currency_symbol) { return [word] }
  vocabulary.words_of(unicode.nfkc(word))
}

// Without a number after it, the word may be part of a name, as in Max Foods.
fn has_limit(head: [Text]) -> Bool {
  for index in 1..head.size {
    if head[index - 1] is "min" | "max" | "pallet" and is_number(head[index]) { return true }
  }

  false
}

// Whatever is in the brackets of "Acme (libras)" may be about the offer.
fn ends_with_remark(head: [Text]) -> Bool {
  head.last() is some(word) and is_sign(word, :close_punctuation)
}

fn is_sign(word: Str, kind: unicode.Category) -> Bool {
  word.char_list() is [sign] and unicode.category(sign) == kind
}

// Among other words, a cut or a grade alone may be part of a name, as in PD Seafoods or 7-11 Foods.
fn names_goods(vocabulary: Vocabulary, head: [Text]) -> Bool {
  has_cut = head.any(word => vocabulary.meaning(word) is some(:cut(_)))
  is_all_known = head.all(word => vocabulary.knows(word))
  if is_all_known { has_cut or has_grade(head) } else { has_cut and has_grade(head) }
}

// A date such as 7/1/2027 isn't a grade, and nor is a U that has no count.
fn has_grade(head: [Text]) -> Bool {
  if not head.any(word => is_number(word)) { return false }
  var line = Words(head)
  while not line.is_at_end() {
    if not line.begins_grade() {
      line.skip()
    } else if line.peek(3) == line.peek(1) and is_number(line.peek(4)) {
      line.skip(5)
    } else {
      return true
    }
  }

  false
}

// An offer can only use these through an alias, but a buyer who writes one still means it.
const spelled_out = Set.of(
  split(
    "pound pounds kilo kilos kilogram kilograms kilogramme kilogrammes gram grams gramme grammes"
      + " ounce ounces catty catties percent pct glazing deglazed nett dollars euros"
  )
)

// Without one of these words an offer could still be read, but with the wrong size or price.
fn changes_figures(vocabulary: Vocabulary, word: Str) -> Bool {
  word is "%" | "glaze" | "glazed" | "net" | "weight" | "count" | "per"
    or weight_unit(word) is not none
    or vocabulary.meaning(word) is some(:currency(_))
    or is_sign(word, :currency_symbol)
    or spelled_out.has(word)
}

// A slash may bring in any count unit, as in /catty, unless it's one of those in A/S or 7/1/2027.
fn has_unit_slash(head: [Text]) -> Bool {
  for index, word in head {
    if word != "/" { continue }
    (some(left), some(right)) = (head.get(index - 1), head.get(index + 1)) else return true
    is_in_name = (is_initial(left) and is_initial(right)) or (is_number(left) and is_number(right))
    if not is_in_name { return true }
  }

  false
}

fn is_initial(word: Str) -> Bool { word.char_list() is [letter] and unicode.is_letter(letter) }
