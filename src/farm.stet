// The farm's abbreviations, yields, costs and buyers. Each line of its file is `KIND NAME = VALUE`.
import unicode
import ./measures { Cost, CountUnit, Factor, Money, Rate, Yield }
import ./offer { Currency, Cut, Term }
import ./sizing { Grade }
import ./words {
  BadLine, Unreadable, Words, content_lines, has_invisible, has_leading_comma, is_number,
  not_understood, split, trimmed, without_invisibles,
}

// The words that shorthand.stet reads by itself.
const built_in = Set.of(
  split(
    "g kg kgs oz lb lbs per pcs pieces ct count u x × % glaze glazed no net gross weight frozen real"
      + " block bag carton cartons min max pallet @ / - , ; : ( )"
  )
)

pub type Meaning = cut(Cut) | term(Term) | currency(Currency) | alias(List<Text>)

// A name may be several words, such as P&D. Its key is those words, joined by spaces.
pub type Vocabulary { meanings: Map<Text, Meaning> = Map(), longest_name: Size = 1 }

// The grades that a cut is sold in, from the largest shrimp down.
pub type Ladder {
  pub readonly cut: Cut,
  pub readonly unit: CountUnit,
  pub readonly grades: List<Grade>,
}
  claim every j in 0..@grades.size {
    every i in 0..j { not @grades[j].is_larger_than(@grades[i]) }
  }

// Where grades overlap the first one wins, and that mustn't depend on the order in the file.
fn Ladder.new(cut: Cut, unit: CountUnit, grades: [Grade]) -> Ladder {
  claim result.cut == cut and result.unit == unit and is_permutation(result.grades, grades)

  Ladder { cut, unit, grades: grades.sorted_by(grade => (grade.most, -(grade.fewest else 0))) }
}

// The order that the file lists the grades in makes no difference.
pub proof fn file_order_is_ignored(cut: Cut, unit: CountUnit, grades: [Grade], shuffled: [Grade]) {
  require is_permutation(grades, shuffled)

  claim Ladder(cut, unit, grades).grades == Ladder(cut, unit, shuffled).grades
}

// The buyers that the farm lists. Their names aren't words of its vocabulary.
pub type Buyers { keys: Set<Text> = Set() }

pub fn Buyers.is_empty(self) -> Bool { @keys.is_empty() }

pub fn Buyers.has(self, name: Str) -> Bool { @keys.has(buyer_key(name)) }

// Case and extra spaces make no difference to a name.
fn buyer_key(name: Str) -> Text { unicode.name_key(unicode.words(name).join(" ")) }

fn Buyers.add(edit self, name: Str) {
  if name.is_empty() { fail Unreadable { reason: "the name is missing" } }
  if name.starts_with("#") {
    fail Unreadable { reason: "a buyer's name can't begin with #" }
  }

  if name.has(':') or name.has('=') {
    fail Unreadable { reason: "a buyer's name can't have : or =" }
  }

  if not @keys.add(buyer_key(name)) { fail Unreadable { reason: "\"{name}\" is listed twice" } }
}

// The farm's names that have invisible characters, each under an alias that lacks them.
pub type Spellings { aliases: Vocabulary = Vocabulary {} }

// The text with just the invisible characters that those names have, if there are any such names.
pub fn Spellings.respell(self, text: Str) -> Text? {
  if @aliases.meanings.is_empty() { return none }
  @aliases.words_of(without_invisibles(text)).join(" ")
}

fn Spellings.add(edit self, name: Str) {
  if has_invisible(name) {
    @aliases.put(split(without_invisibles(name)), :alias(split(name)))
  }
}

pub type Costs { by_code: Map<Text, Cost> = Map() }

pub fn Costs.of_cut(self, cut: Cut) -> Cost { @by_code.get(cut.code) else 0 }

fn Costs.add(edit self, cut: Cut, cost: Cost) {
  if @by_code.has(cut.code) { fail Unreadable { reason: "{cut.code} already has a cost" } }
  @by_code[cut.code] = cost
}

pub data Farm {
  vocabulary: Vocabulary,
  spellings: Spellings,
  currency: Currency,
  ladders: List<Ladder>,
  buyers: Buyers,
  costs: Costs,
}

// The ladder of the cut that's named, or else the first in the file.
pub fn Farm.ladder(self, cut_name: Str?) -> Ladder {
  name = cut_name else {
    return @ladders.first() else fail Unreadable { reason: "the farm file lists no grades" }
  }

  cut = @vocabulary.cut_named(name)
  @ladders.first_where(ladder => ladder.cut == cut)
    else fail Unreadable { reason: "the farm file lists no grades for {cut.code}" }
}

// What a word from `words_of` stands for.
pub fn Vocabulary.meaning(self, word: Str) -> read Meaning? { @meanings.get(word) }

pub fn Vocabulary.knows(self, word: Str) -> Bool { is_built_in(word) or @meanings.has(word) }

// Splits text into words, with each of the farm's names as one word, and each alias spelled out.
pub fn Vocabulary.words_of(self, text: Str) -> List<Text> {
  raw = split(text)
  var expanded = List<Text>(), at = 0
  while at < raw.size {
    size = @name_size(raw[at..])
    key = raw[at..at + size].join(" ")
    if @meanings.get(key) is some(:alias(full)) {
      expanded.extend(full)
    } else {
      expanded.push(key)
    }

    at += size
  }

  expanded
}

// How many words make up the longest name that `raw` begins with, or else 1.
fn Vocabulary.name_size(self, raw: [Text]) -> Int {
  var size = min(@longest_name, raw.size)
  while size > 1 and not @meanings.has(raw[..size].join(" ")) { size -= 1 }
  size
}

fn Vocabulary.cut_named(self, name: Str) -> Cut {
  if @words_of(name) is [word] and @meanings.get(word) is some(:cut(cut)) { return cut }
  fail Unreadable { reason: "\"{name}\" hasn't been defined as a cut" }
}

fn is_built_in(word: Str) -> Bool { is_number(word) or built_in.has(word) }

fn Vocabulary.define(edit self, name: Str, take meaning: Meaning) {
  parts = split(name)
  if parts.is_empty() { fail Unreadable { reason: "the name is missing" } }
  if parts.all(word => is_built_in(word)) {
    fail Unreadable { reason: "\"{name}\" is built in, and can't be redefined" }
  }

  if @meanings.has(parts.join(" ")) { fail Unreadable { reason: "\"{name}\" is defined twice" } }
  @put(parts, meaning)
}

fn Vocabulary.put(edit self, parts: [Text], take meaning: Meaning) {
  @meanings[parts.join(" ")] = meaning
  @longest_name = max(@longest_name, parts.size)
}

fn Vocabulary.read_alias(self, value: Str) -> List<Text> {
  full = @words_of(value)
  if full.is_empty() { fail Unreadable { reason: "the alias stands for nothing" } }
  if full.first_where(word => not @knows(word)) is some(unknown) {
    fail Unreadable { reason: "\"{unknown}\" isn't defined above this line" }
  }

  if has_leading_comma(value) { fail not_understood(",") }
  full
}

fn read_meaning(text: Str?) -> Text {
  meaning = unicode.trim(text else "")
  if meaning.is_empty() { fail Unreadable { reason: "the meaning is missing" } }
  meaning
}

// Reads `65% per lb: headless, shell on`, where the unit may be left out.
fn read_cut(code: Str, value: Str) -> Cut {
  (figures, meaning) = value.cut(':')
  var line = Words(split(figures))
  cut_yield = Yield.of(line.read_percent())
    else fail Unreadable { reason: "a yield must be above 0% and at most 100%" }

  var usual_unit: CountUnit? = none
  if line.eat(["per", "/"]) {
    unit = CountUnit.from_name(line.peek()) else fail line.expected("lb or kg")
    usual_unit = unit
    line.skip()
  }

  if not line.is_at_end() { fail line.expected("a colon and the cut's meaning") }
  Cut { code, meaning: read_meaning(meaning), cut_yield, usual_unit }
}

fn read_rate(value: Str) -> Rate {
  bad = Unreadable { reason: "a rate must be above 0 and below a billion, with at most 8 decimals" }
  factor = Factor.read(unicode.trim(value)) else fail bad
  Rate.of(factor) else fail bad
}

fn read_cost(value: Str) -> Cost {
  bad = Unreadable {
    reason: "a cost must be 0 or more and below a billion, with at most 4 decimals",
  }

  money = Money.read(unicode.trim(value)) else fail bad
  Cost.of(money) else fail bad
}

// A farm whose file is still being read.
type Draft {
  vocabulary: Vocabulary = Vocabulary {},
  spellings: Spellings = Spellings {},
  currency: Currency? = none,
  ladders: List<Ladder> = [],
  buyers: Buyers = Buyers {},
  costs: Costs = Costs {},
}

fn Draft.define(edit self, name: Str, take meaning: Meaning) {
  @vocabulary.define(name, meaning)
  @spellings.add(name)
}

// The currency that has no rate is the farm's own.
fn Draft.add_currency(edit self, code: Str, rate: Str?) {
  currency = Currency { code, rate: if rate is some(text) { read_rate(text) } else { 1 } }
  if rate is none {
    if @currency is some(own) {
      fail Unreadable { reason: "{code} needs its rate in {own.code}" }
    }

    @currency = currency
  }

  @define(code, :currency(currency))
}

fn Draft.add_ladder(edit self, name: Str, value: Str) {
  cut = @vocabulary.cut_named(name)
  unit = cut.usual_unit
    else fail Unreadable { reason: "{cut.code} has no unit to count its grades in" }
  if @ladders.any(ladder => ladder.cut == cut) {
    fail Unreadable { reason: "{cut.code} already has grades" }
  }

  var line = Words(split(value))
  var grades: List<Grade> = [line.read_grade()]
  while not line.is_at_end() {
    _ = line.eat([","])
    grades.push_unique(line.read_grade())
  }

  @ladders.push(Ladder(cut, unit, grades))
}

fn Draft.add_line(edit self, line: Str) {
  (head, value) = line.cut('=')
  kind = head.words().first() else ""
  name = unicode.trim(head.trim_prefix(kind))
  match kind {
    "currency" => @add_currency(name, value)
    "cut" => @define(name, :cut(read_cut(name, value else "")))
    "grades" => @add_ladder(name, value else "")
    "cost" => @costs.add(@vocabulary.cut_named(name), read_cost(value else ""))
    "term" => @define(name, :term(Term { code: name, meaning: read_meaning(value) }))
    "alias" => @define(name, :alias(@vocabulary.read_alias(value else "")))
    "buyer" => @buyers.add(trimmed(line.trim_prefix(kind)))
    else => fail Unreadable {
      reason: "a line must begin with currency, cut, grades, cost, term, alias or buyer",
    }
  }
}

pub fn Farm.parse(text: Str) -> Farm {
  var draft = Draft {}
  for line in content_lines(text) {
    draft.add_line(line.text) catch e { fail BadLine { number: line.number, reason: e.reason } }
  }

  currency = draft.currency
    else fail Unreadable { reason: "it needs the farm's own currency, as in \"currency USD\"" }
  Farm {
    vocabulary: draft.vocabulary,
    spellings: draft.spellings,
    currency,
    ladders: draft.ladders,
    buyers: draft.buyers,
    costs: draft.costs,
  }
}
