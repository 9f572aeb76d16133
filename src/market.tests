// A random market of offers, and what the commands should print for it. It's written from SPEC.md,
// the tickets and NOTES.md in exact fractions, and mustn't use any of the program's code.
import random { Rng }

table Unit | nanograms: Int    | in_words: Str {
  g        | 1_000_000_000     | ""
  kg       | 1_000_000_000_000 | " per kilogram"
  oz       | 28_349_523_125    | ""
  lb       | 453_592_370_000   | " per pound"
}

// Yields and glazes are in tenths of a percent, and costs in ten-thousandths of a dollar.
table Product | code: Str | share: Int | usual_unit: Unit? | cost: Int {
  head_on     | "HOSO"    | 1000       | :kg               | 0
  headless    | "HLSO"    | 650        | :lb               | 8000
  tail_on     | "PDTO"    | 565        | :lb               | 123_457
  peeled      | "PUD"     | 540        | none              | 400_000
}

// A U grade runs from 0.
data Counts { low: Int, high: Int }

data Carton {
  blocks: Int,
  tenths: Int,
  unit: Unit,
  ice: Int,
  is_net: Bool,
  is_frozen_count: Bool,
  is_stated: Bool = true,  // an offer with no pack is sold as 1x1kg
}

data Goods { product: Product, counts: Counts, stated_unit: Unit?, carton: Carton }

type PricedBy = weight(Unit) | block | carton
data Quote { cents: Int, is_in_euros: Bool, by: PricedBy }

// With no unit, it's a number of cartons.
data Bound { number: Int, unit: Unit? }
data Bounds { least: Bound?, most: Bound?, pallet: Int? }

data Posting { line: Int, text: Text, goods: Goods, quote: Quote?, bounds: Bounds }

pub type Market { postings: List<Posting>, pub readonly offers_file: Text }

fn farm_file() -> Text {
  cuts = Product.all.map(product => {
    unit: Text = if product.usual_unit is some(usual) { " per {usual.name}" } else { "" }
    cost: Text = if product.cost > 0 {
      "cost {product.code} = {decimal(product.cost, 4)}\n"
    } else {
      ""
    }

    "cut {product.code} = {decimal(product.share, 1)}%{unit}: {product.name}\n{cost}"
  })

  "currency USD\ncurrency EUR = 1.0825\n" + cuts.join("")
}

const buyer_names = ["Acme", "Nord A/S"]

// Listing the market's buyers, as half of these files do, changes nothing that's printed.
pub fn random_farm_file(edit rng: Rng) -> Text {
  if rng.chance(0.5) { return farm_file() }
  farm_file() + buyer_names.map(name => "buyer {name}\n").join("")
}

// Writes `units` with so many decimal places.
fn fixed(units: Int, places: Int) -> Text {
  scale = Int(10).pow(places)
  "{units / scale}.{(units % scale).zero_pad(places)}"
}

fn decimal(units: Int, places: Int) -> Text { fixed(units, places).without_trailing_zeros() }

fn pick<T: Copy>(edit rng: Rng, choices: [T]) -> T { choices[rng.below(choices.size)] }

// There are few enough counts that grades often overlap, touch or end alike.
fn random_counts(edit rng: Rng) -> Counts {
  high = 5 * rng.between(2, 12)
  Counts { low: pick(edit rng, [0, high, high - 4, high - 4, high - 5, high - 9]), high }
}

fn random_carton(edit rng: Rng) -> Carton {
  Carton {
    blocks: rng.between(1, 12),
    tenths: rng.between(1, 60),
    unit: pick(edit rng, Unit.all),
    ice: pick(edit rng, [0, 100, 125, 200, 999]),
    is_net: rng.chance(0.4),
    is_frozen_count: rng.chance(0.4),
  }
}

fn random_goods(edit rng: Rng) -> Goods {
  units: List<Unit?> = [none, none, none, :lb, :lb, :kg, :kg, :g, :oz]
  Goods {
    product: pick(edit rng, Product.all),
    counts: random_counts(edit rng),
    stated_unit: pick(edit rng, units),
    carton: random_carton(edit rng),
  }
}

fn random_quote(edit rng: Rng) -> Quote? {
  if rng.chance(0.1) { return none }
  by_weight = PricedBy.weight(pick(edit rng, Unit.all))
  Quote {
    cents: rng.between(1, 9999),
    is_in_euros: rng.chance(0.3),
    by: pick(edit rng, [by_weight, by_weight, :block, :carton]),
  }
}

// The stated weight, in tenths of a nanogram.
fn Bound.weight(self, carton: Carton) -> i128 {
  i128(@number) * match @unit {
    some(unit) => 10 * unit.nanograms
    none => carton.blocks * carton.tenths * carton.unit.nanograms
  }
}

fn random_bound(edit rng: Rng, carton: Carton) -> Bound? {
  if rng.chance(0.5) { return none }
  var units: List<Unit?> = [:kg, :kg, :lb, :g, :oz]
  if carton.is_stated { units.append([none, none]) }
  largest = pick(edit rng, [5, 100, 5000])
  Bound { number: rng.between(1, largest), unit: pick(edit rng, units) }
}

fn random_pallet(edit rng: Rng, carton: Carton) -> Int? {
  if not carton.is_stated or rng.chance(0.6) { return none }
  largest = pick(edit rng, [3, 50, 50, 999_999_999])
  rng.between(1, largest)
}

fn random_bounds(edit rng: Rng, carton: Carton) -> Bounds {
  pallet = random_pallet(edit rng, carton)
  (least, most) = (random_bound(edit rng, carton), random_bound(edit rng, carton))
  if least is some(low) and most is some(high) and low.weight(carton) > high.weight(carton) {
    return Bounds { least: most, most: least, pallet }
  }

  Bounds { least, most, pallet }
}

fn Bound.spelled(self, edit rng: Rng) -> Text {
  unit = @unit else return "{@number} {pick(edit rng, ["carton", "cartons"])}"
  "{@number}{pick(edit rng, ["", " "])}{unit.spelled(edit rng)}"
}

fn Unit.spelled(self, edit rng: Rng) -> Text {
  if self is :kg | :lb and rng.chance(0.5) { "{@name}s" } else { @name }
}

fn Counts.spelled(self, edit rng: Rng) -> Text {
  if @low == 0 { return "U{pick(edit rng, ["/", "-", ""])}{@high}" }
  "{@low}{pick(edit rng, ["/", "-"])}{@high}"
}

fn Carton.parts(self, edit rng: Rng) -> List<Text> {
  percent = "{decimal(@ice, 1)}%"
  var parts: List<Text> = [
    "{@blocks}{pick(edit rng, ["x", " × "])}{decimal(@tenths, 1)}{@unit.spelled(edit rng)}",
    pick(edit rng, ["{percent} glaze", "{percent} glazed", "glaze {percent}", "glaze: {percent}"]),
  ]
  if not @is_stated { _ = parts.remove(0) }
  if @is_net { parts.push("net weight") } else if rng.chance(0.3) { parts.push("gross weight") }
  if @is_frozen_count {
    parts.push("frozen count")
  } else if rng.chance(0.3) {
    parts.push("real count")
  }

  parts
}

fn Quote.currency(self) -> Str {
  if @is_in_euros { "EUR" } else { "USD" }
}

fn Quote.spelled(self, edit rng: Rng) -> Text {
  amount = fixed(@cents, 2)
  var amounts: List<Text> = ["{@currency()} {amount}", "{amount} {@currency()}"]
  if not @is_in_euros { amounts.push("@{amount}") }
  lot: Text = match @by {
    :weight(unit) => unit.spelled(edit rng)
    :block => pick(edit rng, ["block", "bag"])
    :carton => "carton"
  }

  pick(edit rng, amounts) + pick(edit rng, ["/", " per "]) + lot
}

// An offer's parts in any order, and in any of their spellings.
fn offer_parts(edit rng: Rng, goods: Goods, quote: Quote?, bounds: Bounds) -> List<Text> {
  var size = goods.counts.spelled(edit rng)
  if goods.stated_unit is some(unit) {
    size += pick(edit rng, ["/", " ", " per ", " pcs/", " count per "]) + unit.spelled(edit rng)
  }

  var parts = goods.carton.parts(edit rng)
  parts.push(goods.product.code)
  parts.push(size)
  if quote is some(price) { parts.push(price.spelled(edit rng)) }
  if bounds.least is some(bound) { parts.push("min {bound.spelled(edit rng)}") }
  if bounds.most is some(bound) { parts.push("max {bound.spelled(edit rng)}") }
  if bounds.pallet is some(number) {
    parts.push("pallet {number} {pick(edit rng, ["carton", "cartons"])}")
  }

  rng.shuffle(edit parts)
  parts
}

pub fn random_parts(edit rng: Rng) -> List<Text> {
  (goods, quote) = (random_goods(edit rng), random_quote(edit rng))
  bounds = random_bounds(edit rng, goods.carton)
  offer_parts(edit rng, goods, quote, bounds)
}

fn offer_text(edit rng: Rng, goods: Goods, quote: Quote?, bounds: Bounds) -> Text {
  parts = offer_parts(edit rng, goods, quote, bounds)
  name: Text = if rng.chance(0.3) { "" } else { "{pick(edit rng, buyer_names)}: " }
  text = name + parts.join(pick(edit rng, [" ", ", ", "; ", " - "]))
  if rng.chance(0.3) { text.upper_ascii() } else { text }
}

pub fn random_market(edit rng: Rng) -> Market {
  var postings = List<Posting>(), lines = List<Text>()
  for _ in 0..rng.between(0, 24) {
    if rng.chance(0.2) { lines.push(pick(edit rng, ["", "# HLSO 21/25 @99/kg"])) }
    var goods = random_goods(edit rng), quote = random_quote(edit rng)

    // A vast price for a speck of shrimp may be too large to work out.
    if rng.chance(0.05) {
      goods.carton = Carton { ..goods.carton, tenths: 1, unit: :g, ice: 999 }
      quote = Quote { cents: rng.between(1, 99_999_999_999), is_in_euros: false, by: :block }
    }

    // Only a price by weight can do without a pack.
    if rng.chance(0.3) and quote?.by is some(:weight(_)) {
      goods.carton = Carton { ..goods.carton, blocks: 1, tenths: 10, unit: :kg, is_stated: false }
    }

    // The same goods and price in another size make a tie.
    if rng.chance(0.3) and rng.choice(postings) is some(earlier) {
      goods = Goods { ..earlier.goods, counts: goods.counts }
      quote = earlier.quote
    }

    bounds = random_bounds(edit rng, goods.carton)
    text = offer_text(edit rng, goods, quote, bounds)
    lines.push(text)
    postings.push(Posting { line: lines.size, text, goods, quote, bounds })
  }

  Market { postings, offers_file: lines.join("\n") }
}

fn Goods.count_unit(self) -> Unit? {
  unit = try (@stated_unit else @product.usual_unit)
  if unit is :lb | :kg { unit } else { none }
}

// The live animals that make one counted pound or kilogram weigh `top / bottom` milligrams.
fn Goods.live_milligrams(self) -> (Int, Int) {
  unit = @count_unit() else panic("only goods with a unit are sized")
  shrimp = if @carton.is_frozen_count { 1000 - @carton.ice } else { 1000 }
  (unit.nanograms * shrimp, 1_000_000 * @product.share)
}

// The lightest animal that runs no more than `pieces` to the unit, in milligrams.
fn Goods.lightest(self, pieces: Int) -> Int {
  (top, bottom) = @live_milligrams()
  top.ceil_div(bottom * pieces)
}

// The shrimp in a lot, in ten-thousandths of a nanogram.
fn Carton.shrimp(self, by: PricedBy) -> i128 {
  tenths_of_nanograms = match by {
    :weight(unit) => 10 * unit.nanograms
    :block => @tenths * @unit.nanograms
    :carton => @blocks * @tenths * @unit.nanograms
  }

  i128(tenths_of_nanograms) * if @is_net { 1000 } else { 1000 - @ice }
}

// In ten-thousandths of a dollar, or none if that's too large.
fn Posting.workable_price(self) -> Int? {
  quote = @quote else panic("only an offer with a price is priced")
  microdollars = i128(quote.cents) * if quote.is_in_euros { 10_825 } else { 10_000 }
  shrimp_per_live_kilogram = i128(@goods.product.share) * 10_000_000_000_000
  (top, bottom) = (microdollars * shrimp_per_live_kilogram, @goods.carton.shrimp(quote.by) * 100)
  Int.of((2 * top + bottom) / (2 * bottom))
}

fn Posting.live_price(self) -> Int { @workable_price() else panic("the price isn't too large") }

fn Posting.is_overpriced(self) -> Bool { @quote is not none and @workable_price() is none }

const unknown_unit = "the count unit is unknown: ask whether it's per lb or per kg"
const too_large = "the price is too large to work out"

fn Posting.flag(self) -> Str? {
  if @goods.count_unit() is none { return unknown_unit }
  if @is_overpriced() { return too_large }
  if @quote is none { "no price is given" } else { none }
}

fn Market.best_first(self) -> List<Posting> {
  @postings
    .filter(posting => posting.flag() is none)
    .sorted_by(posting => (-posting.live_price(), posting.line))
}

fn Goods.size_in_words(self) -> Text {
  low: Text = if @counts.low == 0 { "up" } else { "{@counts.low}" }
  "{low} to {@counts.high} pieces{@count_unit()?.in_words else ""}"
}

fn Goods.live_weights(self) -> Text {
  lightest = fixed(@lightest(@counts.high), 3)
  if @counts.low == 0 { return "{lightest} g or more" }
  "{lightest} to {fixed(@lightest(@counts.low), 3)} g"
}

// What a command prints, without its blank lines and with one space between words.
pub data Printed { exit_code: Int, lines: List<Text>, error: Text = "" }

fn Bound.in_words(self) -> Text {
  "{@number} {@unit?.name else if @number == 1 { "carton" } else { "cartons" }}"
}

fn Posting.decoded(self) -> List<Text> {
  (product, carton) = (@goods.product, @goods.carton)
  blocks = "{carton.blocks} block{if carton.blocks == 1 { "" } else { "s" }}"
  kilograms = decimal(Int(carton.shrimp(:carton) / 10_000_000_000_000), 3)
  place = if carton.is_net { "on top of" } else { "included in" }
  counted = if carton.is_frozen_count { "with" } else { "without" }
  ice = "{decimal(carton.ice, 1)}% ice, {place} the stated weight; pieces are counted {counted} it"
  var lines: List<Text> = [
    "Line {@line}: {@text}",
    "cut {product.name} ({decimal(product.share, 1)}% of the live weight)",
    "size {@goods.size_in_words()}",
  ]
  if carton.is_stated {
    block = "{decimal(carton.tenths, 1)} {carton.unit.name}"
    lines.push("packing {blocks} of {block}, with {kilograms} kg of shrimp in all")
  }

  lines.push(if carton.ice == 0 { "glaze none" } else { "glaze {ice}" })

  match (@bounds.least, @bounds.most) {
    (some(least), some(most)) =>
      lines.push("amount at least {least.in_words()}, at most {most.in_words()}")
    (some(least), none) => lines.push("amount at least {least.in_words()}")
    (none, some(most)) => lines.push("amount at most {most.in_words()}")
    (none, none) => {}
  }

  if @bounds.pallet is some(number) {
    pallets = "in pallets of {number} carton{if number == 1 { "" } else { "s" }}"
    if @bounds.least is none and @bounds.most is none {
      lines.push("amount {pallets}")
    } else {
      lines[lines.size - 1] += ", {pallets}"
    }
  }

  if @quote is some(quote) {
    lot = match quote.by {
      :weight(unit) => unit.name
      :block => "block"
      :carton => "carton"
    }

    lines.push("price {quote.currency()} {decimal(quote.cents, 2)} per {lot}")
    lines.push(match @workable_price() {
      some(price) => "live price USD {fixed(price, 4)} per kg"
      none => "FLAGGED {too_large}"
    })
  }

  if @goods.count_unit() is none { return lines + ["FLAGGED {unknown_unit}"] }
  lines + ["live weight {@goods.live_weights()} per animal"]
}

pub fn Market.decode(self) -> Printed {
  has_flags =
    @postings.any(posting => posting.goods.count_unit() is none or posting.is_overpriced())
  Printed {
    exit_code: if has_flags { 1 } else { 0 },
    lines: @postings.flat_map(posting => posting.decoded()),
  }
}

fn Market.with_flags(self, take lines: List<Text>) -> Printed {
  flagged = @postings.filter(posting => posting.flag() is not none)
  if flagged.is_empty() { return Printed { exit_code: 0, lines } }
  lines.push("FLAGGED, and left out of the ranking:")
  for posting in flagged {
    lines.push("Line {posting.line}: {posting.text}")
    lines.push(posting.flag() else never)
  }

  Printed { exit_code: 1, lines }
}

pub fn Market.rank(self) -> Printed {
  ranked = @best_first()
  if ranked.is_empty() { return @with_flags(["There are no offers to rank."]) }
  var lines: List<Text> = ["Rank USD/live kg Live weight Line Offer"]
  for index, posting in ranked {
    price = fixed(posting.live_price(), 4)
    lines.push("{index + 1} {price} {posting.goods.live_weights()} {posting.line} {posting.text}")
  }

  @with_flags(lines)
}

// How many pieces an animal runs to the unit, rounded up, has to be within the grade.
fn Goods.takes(self, milligrams: Int) -> Bool {
  (top, bottom) = @live_milligrams()
  pieces = top.ceil_div(bottom * milligrams)
  @counts.low <= pieces <= @counts.high
}

// The heaviest animal that no more than half of the sample is lighter than.
fn median(animals: [Int]) -> Int {
  animals.filter(animal => 2 * animals.count(other => other < animal) <= animals.size).max()
    else panic("a sample has animals")
}

fn first_doubted(animals: [Int]) -> Int? {
  limit = 5 * median(animals)
  animals.first_where(animal => animal > limit)
}

// Half of the animals are on the edge of a grade, or a milligram to either side of it.
fn random_animals(edit rng: Rng, grades: [Goods]) -> List<Int> {
  var animals = List.filled_by(rng.between(1, 40), _ => {
    if rng.chance(0.5) and rng.choice(grades) is some(goods) {
      (low, high) = (goods.counts.low, goods.counts.high)
      edge = pick(edit rng, [high, low, low - 1].filter(pieces => pieces > 0))
      return goods.lightest(edge) + rng.between(-1, 1)
    }

    rng.between(5000, 90_000)
  })

  // Most samples that would be refused get more animals, until their median is just heavy enough.
  if rng.chance(0.8) {
    while first_doubted(animals) is some(heavy) { animals.push(heavy.ceil_div(5)) }
  }

  animals
}

fn sample_text(animals: [Int]) -> Text { animals.map(animal => fixed(animal, 3)).join(" ") }

fn sample_row(animals: [Int], whole_sample: [Int], title: Str) -> Text {
  total = whole_sample.sum()
  permille = (2000 * animals.sum() + total) / (2 * total)
  in_order = animals.sorted()
  weights = "{fixed(in_order[0], 3)} to {fixed(in_order[in_order.size - 1], 3)} g"
  "{animals.size} {fixed(permille, 1)}% {weights} {title}"
}

data Outlet { goods: Goods, title: Text }

// Each outlet in turn takes all that it can of what's left. Returns the table, and the outlets
// that got something.
fn sell(outlets: [Outlet], animals: [Int], heading: Str) -> (List<Text>, List<Outlet>) {
  var lines: List<Text> = ["Animals By weight Sampled weights {heading}"]
  var left = copy animals, served = List<Outlet>()
  for outlet in outlets {
    taken = left.filter(animal => outlet.goods.takes(animal))
    if taken.is_empty() { continue }
    left.retain(animal => not taken.has(animal))
    lines.push(sample_row(taken, animals, outlet.title))
    served.push(outlet)
  }

  if not left.is_empty() { lines.push(sample_row(left, animals, "(fit none)")) }
  lines.push(sample_row(animals, animals, "(whole sample)"))
  (lines, served)
}

// A command's input, and what it should print.
pub data Trial { sample: Text, printed: Printed }

fn Trial.new(animals: [Int], if_trusted: Printed) -> Trial {
  sample = sample_text(animals)
  heavy = first_doubted(animals) else return Trial { sample, printed: if_trusted }
  error = "shrimp: standard input, line 1: {decimal(heavy, 3)} g is more than five times the"
    + " median, {decimal(median(animals), 3)} g\n"
  Trial { sample, printed: Printed { exit_code: 2, lines: [], error } }
}

pub fn Market.buyers(self, edit rng: Rng) -> Trial {
  outlets = @best_first().map(posting => Outlet {
    goods: posting.goods,
    title: "{posting.text} (USD {fixed(posting.live_price(), 4)}/live kg)",
  })

  animals = random_animals(edit rng, outlets.map(outlet => outlet.goods))
  Trial(animals, @with_flags(sell(outlets, animals, "Best offer").0))
}

// In ten-millionths of a dollar for each live kilogram.
fn Posting.margin(self) -> i128 {
  i128(@live_price()) * 1000 - @goods.product.cost * @goods.product.share
}

fn Goods.live_grams(self, cartons: i128) -> i128 {
  per_gram = i128(@product.share) * 10_000_000_000
  (cartons * @carton.shrimp(:carton) + per_gram - 1) / per_gram
}

fn Carton.weight(self, cartons: i128) -> i128 { cartons * @blocks * @tenths * @unit.nanograms }

// Finds the most cartons by trial, where the program divides. There are `top / bottom` grams.
// They're added in whole pallets, where the program rounds down.
fn Posting.cartons(self, top: i128, bottom: Int) -> i128 {
  carton = @goods.carton
  var cartons = i128(0)
  for bit in reverse 0..56 {
    more = cartons + (i128(1) << bit) * (@bounds.pallet else 1)
    if more >= 1 << 56 { continue }  // No harvest fills so many, and their weight could overflow.
    is_allowed = @bounds.most is not some(most) or carton.weight(more) <= most.weight(carton)
    if is_allowed and @goods.live_grams(more) * bottom <= top { cartons = more }
  }

  if @bounds.least is some(least) and carton.weight(cartons) < least.weight(carton) { return 0 }
  cartons
}

fn nearest(top: i128, bottom: i128) -> i128 { (2 * top + bottom) / (2 * bottom) }

fn Posting.cents_paid(self, cartons: i128) -> i128 {
  quote = @quote else panic("only an offer with a price is served")
  microdollars = i128(quote.cents) * if quote.is_in_euros { 10_825 } else { 10_000 }
  match quote.by {
    :carton => nearest(microdollars * cartons, 10_000)
    :block => nearest(microdollars * cartons * @goods.carton.blocks, 10_000)
    :weight(unit) => nearest(microdollars * @goods.carton.weight(cartons), 100_000 * unit.nanograms)
  }
}

fn Goods.cents_spent(self, cartons: i128) -> i128 {
  nearest(cartons * @carton.shrimp(:carton) * @product.cost, 1_000_000_000_000_000_000)
}

fn dollars(cents: i128) -> Text {
  digits = "{cents.abs()}".pad_start(3, '0')
  "{if cents < 0 { "-" } else { "" }}{digits[..digits.size - 2]}.{digits[digits.size - 2..]}"
}

fn figures(grams: i128, paid: i128, cost: i128) -> Text {
  "{fixed(Int(grams), 3)} {dollars(paid)} {dollars(cost)} {dollars(paid - cost)}"
}

pub fn Market.harvest(self, edit rng: Rng, kilograms: Int) -> Trial {
  ranked = @best_first()
  sampled = random_animals(edit rng, ranked.map(posting => posting.goods))
  (animals, grams, total) = (sampled.sorted(), i128(kilograms) * 1000, sampled.sum())

  // What's left of each animal's share is this many grams, over `total`.
  var unsold = animals.map(animal => grams * animal)
  var lines: List<Text> = ["Cartons Live kg USD paid USD cost USD net Offer"]
  var sold = i128(0), all_paid = i128(0), all_cost = i128(0)
  for posting in ranked.sorted_by(posting => -posting.margin()) {
    goods = posting.goods
    fitting = List.filled_by(animals.size, at => at).filter(at => goods.takes(animals[at]))
    cartons = posting.cartons(fitting.sum(at => unsold[at]), total)
    if posting.margin() <= 0 or cartons == 0 { continue }
    used = goods.live_grams(cartons)
    var wanted = used * total
    for at in fitting {
      taken = min(wanted, unsold[at])
      unsold[at] -= taken
      wanted -= taken
    }

    (paid, cost) = (posting.cents_paid(cartons), goods.cents_spent(cartons))
    count: Text = if goods.carton.is_stated { "{cartons}" } else { "-" }
    lines.push("{count} {figures(used, paid, cost)} {posting.text}")
    sold += used
    all_paid += paid
    all_cost += cost
  }

  misfits = animals.filter(animal => not ranked.any(posting => posting.goods.takes(animal)))
  unfit = grams * misfits.sum() / total
  if sold + unfit != grams {
    lines.push("{fixed(Int(grams - sold - unfit), 3)} (left over)")
  }

  if unfit != 0 { lines.push("{fixed(Int(unfit), 3)} (fit none)") }
  lines.push("{figures(grams, all_paid, all_cost)} (whole harvest)")
  Trial(sampled, @with_flags(lines))
}

// A farm with grades for each cut that has a unit, and the cut and packing to grade a pond for.
pub type Grading { grades: List<Goods>, pub readonly farm_file: Text, pub readonly options: Text }

pub fn random_grading(edit rng: Rng) -> Grading {
  var products = Product.all.filter(product => product.usual_unit is not none)
  rng.shuffle(edit products)
  product = pick(edit rng, products)
  carton = random_carton(edit rng)

  var file = random_farm_file(edit rng), grades = List<Goods>()
  for listed in products {
    ladder = List.filled_by(rng.between(1, 10), _ => random_counts(edit rng))
    file += "grades {listed.code} = {ladder.map(counts => counts.spelled(edit rng)).join(" ")}\n"
    if listed == product {
      grades = ladder.map(counts => Goods { product, counts, stated_unit: none, carton })
    }
  }

  var options = "--packing '{carton.parts(edit rng).join(" ")}'"
  if product != products[0] { options += " --cut {product.code}" }
  Grading { grades, farm_file: file, options }
}

fn Goods.offer_line(self) -> Text {
  low: Text = if @counts.low == 0 { "U" } else { "{@counts.low}" }
  unit = @count_unit() else never
  var line = "{@product.code} {low}/{@counts.high} per {unit.name}"
  line += " {@carton.blocks}x{decimal(@carton.tenths, 1)}{@carton.unit.name}"
  if @carton.ice > 0 or @carton.is_frozen_count { line += " {decimal(@carton.ice, 1)}% glaze" }
  if @carton.is_net { line += " net weight" }
  if @carton.is_frozen_count { line += " frozen count" }
  line
}

pub fn Grading.fit(self, edit rng: Rng) -> Trial {
  // The largest shrimp come first, and of two grades that end alike, the narrower.
  outlets = @grades
    .sorted_by(goods => (goods.counts.high, goods.counts.high - goods.counts.low))
    .map(goods => Outlet { goods, title: "{goods.product.code}, {goods.size_in_words()}" })
  animals = random_animals(edit rng, @grades)
  (table_lines, served) = sell(outlets, animals, "Grade")
  var lines = table_lines
  if not served.is_empty() { lines.push("Offer lines:") }
  for outlet in served { lines.push(outlet.goods.offer_line()) }
  Trial(animals, Printed { exit_code: 0, lines })
}
