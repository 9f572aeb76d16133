// Reads an offer line, whose parts may come in any order. A word that isn't understood refuses the
// whole line, since it might have changed the size or the price.
import ./farm { Farm }
import ./measures { Amount, Count, CountUnit, Glaze, Money, WeightUnit, weight_unit }
import ./offer { Currency, Cut, Limit, Limits, Lot, Offer, Pack, Packing, Price }
import ./punctuation { after_minus_signs, refuse_leading_comma }
import ./sizing { Grade }
import ./splitting { is_number, split }
import ./unreadable { Unreadable, not_understood }
import ./words { Words }

// The words that an offer can use without the farm file, which therefore can't redefine them.
pub const built_in = Set.of(
  split(
    "g kg kgs oz lb lbs per pcs pieces ct count u x × % glaze glazed no net gross weight frozen real"
      + " block bag carton cartons min max pallet @ / - , ; : ( )"
  )
)

table Part | title: Str {
  cut      | "the cut"
  grade    | "the grade"
  pack     | "the pack"
  glaze    | "the glaze"
  weighed  | "net or gross weight"
  counted  | "real or frozen count"
  term     | "a term"
  price    | "the price"
  minimum  | "the minimum"
  maximum  | "the maximum"
  pallet   | "the pallet"
}

// A price as it's written. The pack that it refers to may come later in the line.
data Quote { amount: Amount, currency: Currency, per: Per }
type Per = weight(WeightUnit) | block | carton

// What a line has said so far.
data Draft {
  given: List<Part> = [],
  cut: Cut? = none,
  grade: Grade? = none,
  count_unit: StatedUnit = :unstated,
  packing: Packing = Packing {},
  quote: Quote? = none,
  limits: Limits = Limits {},
}

type StatedUnit = unstated | known(CountUnit) | unknown

// The cut's usual unit never stands in for one that the line names.
fn count_unit(stated: StatedUnit, cut: Cut) -> CountUnit? {
  match stated {
    :unstated => cut.usual_unit
    :known(unit) => unit
    :unknown => none
  }
}

pub fn read_offer(farm: Farm, text: Str) -> Offer {
  draft = read_parts(farm, text)
  cut = draft.cut else fail Unreadable { reason: "no cut is given" }
  grade = draft.grade else fail Unreadable { reason: "no grade is given" }

  var price: Price? = none
  if draft.quote is some(quote) {
    if after_minus_signs(text).any(rest => starts_with_quote(farm, rest)) {
      fail Unreadable { reason: "a price can't have a minus sign" }
    }

    lot = priced_lot(quote.per, draft.packing.pack)
      else fail Unreadable { reason: "a price per block or carton needs a pack, such as 6x1.8kg" }
    price = Price { amount: quote.amount, currency: quote.currency, lot }
  }

  check_limits(draft.limits, draft.packing)
  Offer {
    cut,
    grade,
    count_unit: count_unit(draft.count_unit, cut),
    packing: draft.packing,
    price,
    limits: draft.limits,
  }
}

fn check_limits(limits: Limits, packing: Packing) {
  has_cartons = limits.minimum is some(:cartons(_)) or limits.maximum is some(:cartons(_))
  if has_cartons and packing.pack is none {
    fail Unreadable { reason: "a limit in cartons needs a pack" }
  }

  if limits.pallet is not none and packing.pack is none {
    fail Unreadable { reason: "a pallet needs a pack" }
  }

  (some(minimum), some(maximum)) = (limits.minimum, limits.maximum) else return
  if minimum.is_above(maximum, packing.carton()) {
    fail Unreadable { reason: "the minimum is above the maximum" }
  }
}

// Reads just the packing of an offer, such as `6x1.8kg 10% glaze`.
pub fn read_packing(farm: Farm, text: Str) -> Packing {
  draft = read_parts(farm, text)
  if draft.given.first_where(part => part is :cut | :grade | :price | :minimum | :maximum | :pallet)
      is some(extra) {
    fail Unreadable { reason: "{extra.title} isn't part of the packing" }
  }

  refuse_leading_comma(text)
  draft.packing
}

fn priced_lot(per: Per, pack: Pack?) -> Lot? {
  match per {
    :weight(unit) => Lot.weight(unit)
    :block => Lot.block(try pack)
    :carton => Lot.carton(try pack)
  }
}

fn read_parts(farm: Farm, text: Str) -> Draft {
  var line = Words(farm.vocabulary.words_of(text)), draft = Draft {}
  while not line.is_at_end() {
    if line.eat([",", ";", ":", "-", "(", ")"]) { continue }
    part = draft.read_part(farm, edit line)
    if part is not :term and draft.given.has(part) {
      fail Unreadable { reason: "{part.title} is given twice" }
    }

    draft.given.push_unique(part)
  }

  is_gross = draft.given.has(:weighed) and draft.packing.weighed is :glazed
  if (is_gross or draft.packing.counted is :glazed) and not draft.given.has(:glaze) {
    fail Unreadable { reason: "a gross weight or a frozen count needs the glaze's percentage" }
  }

  draft
}

// Reads the next part of the line, and says which it was.
fn Draft.read_part(edit self, farm: Farm, edit line: Words) -> Part {
  match farm.vocabulary.meaning(line.peek()) {
    some(:cut(cut)) => {
      @cut = cut
      line.skip()
      return :cut
    }
    some(:term(term)) => {
      @packing.terms.push_unique(term)
      line.skip()
      return :term
    }
    else => {}
  }

  if begins_price(farm, line) {
    @quote = read_quote(farm, edit line)
    return :price
  }

  match (line.peek(), line.peek(1)) {
    ("net" | "gross", "weight") => {
      @packing.weighed = if line.peek() == "net" { :deglazed } else { :glazed }
      line.skip(2)
      :weighed
    }
    ("real" | "frozen", "count") => {
      @packing.counted = if line.peek() == "real" { :deglazed } else { :glazed }
      line.skip(2)
      :counted
    }
    ("min", _) => {
      @limits.minimum = read_limit(edit line)
      :minimum
    }
    ("max", _) => {
      @limits.maximum = read_limit(edit line)
      :maximum
    }
    ("pallet", _) => {
      @limits.pallet = read_pallet(edit line)
      :pallet
    }
    ("no", "glaze") | ("glaze" | "glazed", _) | (_, "%") => {
      @packing.glaze = read_glaze(edit line)
      :glaze
    }
    (_, "x" | "×") => {
      @packing.pack = read_pack(edit line)
      :pack
    }
    _ if line.begins_grade() => {
      @grade = line.read_grade()
      @count_unit = read_count_unit(edit line)
      :grade
    }
    else => fail not_understood(line.peek())
  }
}

fn begins_price(farm: Farm, line: Words) -> Bool {
  after_amount = if is_number(line.peek()) { 1 } else { 0 }
  line.peek() == "@" or farm.vocabulary.meaning(line.peek(after_amount)) is some(:currency(_))
}

// Reads what follows a grade: nothing, or the likes of `/kg`, `lb` and `pcs per lb`.
fn read_count_unit(edit line: Words) -> StatedUnit {
  _ = line.eat(["pcs", "pieces", "ct", "count"])
  has_per = line.eat(["per", "/"])
  unit = weight_unit(line.peek())
  if not has_per and unit is none { return :unstated }

  // A unit such as "500 g" takes two words.
  line.skip(if is_number(line.peek()) and weight_unit(line.peek(1)) is not none { 2 } else { 1 })
  match unit {
    some(:lb) => :known(:lb)
    some(:kg) => :known(:kg)
    else => :unknown
  }
}

// A buyer who writes 150.000 may mean 150000.
fn refuse_thousands_point(number: Str) {
  (_, some(decimals)) = number.cut('.') else return
  if decimals.size == 3 and decimals.ends_with("0") {
    fail Unreadable { reason: "the point in \"{number}\" may mark thousands" }
  }
}

// Reads `6x1.8kg`.
fn read_pack(edit line: Words) -> Pack {
  blocks = line.read_count()
  line.skip()
  written = copy line.peek()
  quantity = line.read_quantity()
  unit = weight_unit(line.peek()) else fail line.expected("the pack's kg, g, lb or oz")
  if unit is :g { refuse_thousands_point(written) }
  line.skip()
  Pack { blocks, quantity, unit }
}

// Reads `min 50 cartons` or `max 2000 kg`.
fn read_limit(edit line: Words) -> Limit {
  line.skip()
  count = line.read_count()
  if line.eat(["carton", "cartons"]) { return :cartons(count) }
  unit = weight_unit(line.peek()) else fail line.expected("the limit's cartons, kg, g, lb or oz")
  line.skip()
  :weight(count, unit)
}

// Reads `pallet 40 cartons`.
fn read_pallet(edit line: Words) -> Count {
  line.skip()
  count = line.read_count()
  if not line.eat(["carton", "cartons"]) { fail line.expected("the pallet's cartons") }
  count
}

// Reads `10% glaze`, `glaze 10%` or `no glaze`.
fn read_glaze(edit line: Words) -> Glaze {
  if line.peek() == "no" and line.peek(1) == "glaze" {
    line.skip(2)
    return 0
  }

  is_named_first = line.eat(["glaze", "glazed"])
  _ = line.eat([":"])
  percent = line.read_percent()
  if not is_named_first and not line.eat(["glaze", "glazed"]) {
    fail line.expected("\"glaze\" after the percentage")
  }

  Glaze.of(percent) else fail Unreadable { reason: "the glaze must be below 100%" }
}

// Reads `USD 9/kg`, `9 USD per carton` or, in the farm's own currency, `@ 9/kg`.
fn read_quote(farm: Farm, edit line: Words) -> Quote {
  _ = line.eat(["@"])
  leading = read_currency(farm, edit line)
  wanted = "a price such as 9.50, above 0 and below a billion, with at most 4 decimals"
  money = Money.read(line.peek()) else fail line.expected(wanted)
  amount = Amount.of(money) else fail line.expected(wanted)
  refuse_thousands_point(line.peek())
  line.skip()
  currency = leading else read_currency(farm, edit line) else farm.currency

  wanted_lot = "what the price is for, such as /kg, /lb, /block or /carton"
  if not line.eat(["per", "/"]) { fail line.expected(wanted_lot) }
  per: Per = match line.peek() {
    "block" | "bag" => :block
    "carton" => :carton
    word => :weight(weight_unit(word) else fail line.expected(wanted_lot))
  }

  line.skip()
  Quote { amount, currency, per }
}

fn starts_with_quote(farm: Farm, text: Str) -> Bool {
  var line = Words(farm.vocabulary.words_of(text))
  if not begins_price(farm, line) { return false }
  _ = read_quote(farm, edit line) catch _ { return false }
  true
}

fn read_currency(farm: Farm, edit line: Words) -> Currency? {
  some(:currency(currency)) = farm.vocabulary.meaning(line.peek()) else return none
  line.skip()
  currency
}
