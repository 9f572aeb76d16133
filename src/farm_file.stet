// Reads the farm file. Most lines are `KIND NAME = VALUE`, but a buyer and the farm's own currency
// have no value. examples/farm.txt shows each kind.
import unicode
import ./buyer { Buyers }
import ./costs { Costs }
import ./farm { Farm }
import ./invisible { trimmed }
import ./ladder { Ladder }
import ./lines { content_lines }
import ./measures { Cost, CountUnit, Factor, Money, Rate, Yield }
import ./offer { Currency, Cut, Term }
import ./punctuation { refuse_leading_comma }
import ./shorthand { built_in }
import ./sizing { Grade }
import ./splitting { split }
import ./unreadable { BadLine, Unreadable }
import ./vocabulary { Vocabulary }
import ./words { Words }

fn read_alias(vocabulary: Vocabulary, value: Str) -> List<Text> {
  full = vocabulary.words_of(value)
  if full.is_empty() { fail Unreadable { reason: "the alias stands for nothing" } }
  if full.first_where(word => not vocabulary.knows(word)) is some(unknown) {
    fail Unreadable { reason: "\"{unknown}\" isn't defined above this line" }
  }

  refuse_leading_comma(value)
  full
}

fn read_meaning(text: Str?) -> Text {
  meaning = unicode.trim(text else "")
  if meaning.is_empty() { fail Unreadable { reason: "the meaning is missing" } }
  meaning
}

// Reads `65% per lb: headless, shell on`, where the unit may be left out.
fn read_cut(code: Str, value: Str) -> Cut {
  (figures, meaning) = value.cut(':')
  var line = Words(split(figures))
  cut_yield = Yield.of(line.read_percent())
    else fail Unreadable { reason: "a yield must be above 0% and at most 100%" }

  var usual_unit: CountUnit? = none
  if line.eat(["per", "/"]) {
    unit = CountUnit.from_name(line.peek()) else fail line.expected("lb or kg")
    usual_unit = unit
    line.skip()
  }

  if not line.is_at_end() { fail line.expected("a colon and the cut's meaning") }
  Cut { code, meaning: read_meaning(meaning), cut_yield, usual_unit }
}

fn read_rate(value: Str) -> Rate {
  bad = Unreadable { reason: "a rate must be above 0 and below a billion, with at most 8 decimals" }
  factor = Factor.read(unicode.trim(value)) else fail bad
  Rate.of(factor) else fail bad
}

fn read_cost(value: Str) -> Cost {
  bad = Unreadable {
    reason: "a cost must be 0 or more and below a billion, with at most 4 decimals",
  }

  money = Money.read(unicode.trim(value)) else fail bad
  Cost.of(money) else fail bad
}

// A farm whose file is still being read.
type Draft {
  vocabulary: Vocabulary = Vocabulary(built_in),
  currency: Currency? = none,
  ladders: List<Ladder> = [],
  buyers: Buyers = Buyers(),
  costs: Costs = Costs(),
}

// The currency that has no rate is the farm's own.
fn Draft.add_currency(edit self, code: Str, rate: Str?) {
  currency = Currency { code, rate: if rate is some(text) { read_rate(text) } else { 1 } }
  if rate is none {
    if @currency is some(own) {
      fail Unreadable { reason: "{code} needs its rate in {own.code}" }
    }

    @currency = currency
  }

  @vocabulary.define(code, :currency(currency))
}

fn Draft.add_ladder(edit self, name: Str, value: Str) {
  cut = @vocabulary.cut_named(name)
  unit = cut.usual_unit
    else fail Unreadable { reason: "{cut.code} has no unit to count its grades in" }
  if @ladders.any(ladder => ladder.cut == cut) {
    fail Unreadable { reason: "{cut.code} already has grades" }
  }

  var line = Words(split(value))
  var grades: List<Grade> = [line.read_grade()]
  while not line.is_at_end() {
    _ = line.eat([","])
    grades.push_unique(line.read_grade())
  }

  @ladders.push(Ladder(cut, unit, grades))
}

fn Draft.add_line(edit self, line: Str) {
  (head, value) = line.cut('=')
  kind = head.words().first() else ""
  name = unicode.trim(head.trim_prefix(kind))
  match kind {
    "currency" => @add_currency(name, value)
    "cut" => @vocabulary.define(name, :cut(read_cut(name, value else "")))
    "grades" => @add_ladder(name, value else "")
    "cost" => @costs.add(@vocabulary.cut_named(name), read_cost(value else ""))
    "term" => @vocabulary.define(name, :term(Term { code: name, meaning: read_meaning(value) }))
    "alias" => @vocabulary.define(name, :alias(read_alias(@vocabulary, value else "")))
    "buyer" => @buyers.add(trimmed(line.trim_prefix(kind)))
    else => fail Unreadable {
      reason: "a line must begin with currency, cut, grades, cost, term, alias or buyer",
    }
  }
}

pub fn parse_farm(text: Str) -> Farm {
  var draft = Draft {}
  for line in content_lines(text) {
    draft.add_line(line.text) catch e { fail BadLine { number: line.number, reason: e.reason } }
  }

  currency = draft.currency
    else fail Unreadable { reason: "it needs the farm's own currency, as in \"currency USD\"" }
  Farm {
    vocabulary: draft.vocabulary,
    currency,
    ladders: draft.ladders,
    buyers: draft.buyers,
    costs: draft.costs,
  }
}
