// Words the results. Text from a file always goes through `format_table`, which disarms any control
// characters in it.
import unicode { format_table }
import ./crop { Fit }
import ./entries { Bid, Entry, Flag, live_price_of, sizing_of }
import ./farm { Farm }
import ./invisible { is_invisible }
import ./measures { Grams, short_text }
import ./offer { Limit, Limits, Offer, Packing, Price }
import ./plan { Plan }
import ./ranking { LeftOut, Ranking }
import ./sizing { Sizing }

fn paragraph(text: Str) -> Text { format_table([[text]], []) }

fn in_kilograms(grams: i128) -> Text { "{grams / 1000}.{Int(grams % 1000).zero_pad(3)}" }

// Spells out each offer.
pub fn decoded(farm: Farm, entries: [Entry]) -> Text {
  entries.map(entry => decoded_entry(farm, entry)).join("\n")
}

fn decoded_entry(farm: Farm, entry: Entry) -> Text {
  rows: List<List<Text>> = match entry.reading {
    :offer(offer) => offer_rows(farm, offer)
    :unreadable(reason) => [flag_row(:unreadable(reason))]
  }

  paragraph("Line {entry.line}: {entry.text}") + format_table(rows, [])
}

fn offer_rows(farm: Farm, offer: Offer) -> List<List<Text>> {
  var rows: List<List<Text>> = [
    ["  cut", "{offer.cut.meaning} ({short_text(offer.cut.cut_yield)}% of the live weight)"],
    ["  size", size_in_words(offer)],
  ]
  rows.append(packing_rows(offer.packing))
  if limits_in_words(offer.limits) is some(amount) { rows.push(["  amount", amount]) }
  if offer.price is some(price) {
    rows.push(["  price", price_in_words(price)])
    rows.push(live_price_row(farm, offer, price))
  }

  rows.push(live_weight_row(offer))
  rows
}

fn live_price_row(farm: Farm, offer: Offer, price: Price) -> List<Text> {
  live_price = live_price_of(offer, price) catch flag { return flag_row(flag) }
  ["  live price", "{farm.currency.code} {live_price} per kg"]
}

fn live_weight_row(offer: Offer) -> List<Text> {
  sizing = sizing_of(offer) catch flag { return flag_row(flag) }
  ["  live weight", "{live_weight(sizing)} per animal"]
}

fn flag_row(flag: Flag) -> List<Text> { ["  FLAGGED", explained(flag)] }

fn explained(flag: Flag) -> Text {
  match flag {
    :unreadable(reason) => made_visible(reason)
    :unknown_count_unit => "the count unit is unknown: ask whether it's per lb or per kg"
    :no_price => "no price is given"
    :price_too_large => "the price is too large to work out"
  }
}

// Writes each invisible format character by its code, such as <U+200E>.
fn made_visible(text: Str) -> Text {
  var shown = ""
  for c in text.chars {
    if is_invisible(c) { shown += "<U+{Int(c).hex(4).upper_ascii()}>" } else { shown.push_char(c) }
  }

  shown
}

fn size_in_words(offer: Offer) -> Text {
  start = if offer.grade.fewest is some(fewest) { "{fewest}" } else { "up" }
  "{start} to {offer.grade.most} pieces" + match offer.count_unit {
    some(:lb) => " per pound"
    some(:kg) => " per kilogram"
    none => ""
  }
}

fn packing_rows(packing: Packing) -> List<List<Text>> {
  var rows = List<List<Text>>()
  if packing.pack is some(pack) {
    blocks =
      "{pack.blocks.with_noun("block", "blocks")} of {short_text(pack.quantity)} {pack.unit.name}"
    kilograms = in_kilograms(packing.shrimp_grams(pack)).without_trailing_zeros()
    rows.push(["  packing", "{blocks}, with {kilograms} kg of shrimp in all"])
  }

  rows.push(["  glaze", glaze_in_words(packing)])
  for term in packing.terms { rows.push(["  {term.code}", term.meaning]) }
  rows
}

fn glaze_in_words(packing: Packing) -> Text {
  if packing.glaze == 0 { return "none" }
  weights = if packing.weighed is :glazed { "included in" } else { "on top of" }
  counts = if packing.counted is :glazed { "with" } else { "without" }
  "{short_text(packing.glaze)}% ice, {weights} the stated weight; pieces are counted {counts} it"
}

fn limits_in_words(limits: Limits) -> Text? {
  var phrases = List<Text>()
  if limits.minimum is some(limit) { phrases.push("at least {limit_in_words(limit)}") }
  if limits.maximum is some(limit) { phrases.push("at most {limit_in_words(limit)}") }
  if limits.pallet is some(size) {
    phrases.push("in pallets of {limit_in_words(:cartons(size))}")
  }

  if phrases.is_empty() { none } else { phrases.join(", ") }
}

fn limit_in_words(limit: Limit) -> Text {
  match limit {
    :cartons(count) => if count == 1 { "1 carton" } else { "{count} cartons" }
    :weight(count, unit) => "{count} {unit.name}"
  }
}

fn price_in_words(price: Price) -> Text {
  "{price.currency.code} {short_text(price.amount)} per " + match price.lot {
    :weight(unit) => unit.name
    :block(_) => "block"
    :carton(_) => "carton"
  }
}

// The animals that the two ends of a grade come from.
fn live_weight(sizing: Sizing) -> Text {
  lightest = sizing.live_grams(sizing.grade.most)
  fewest = sizing.grade.fewest else return "{lightest} g or more"
  "{lightest} to {sizing.live_grams(fewest)} g"
}

pub fn ranked(farm: Farm, ranking: Ranking) -> Text {
  var rows: List<List<Text>> = [
    ["Rank", "{farm.currency.code}/live kg", "Live weight", "Line", "Offer"],
  ]
  for index, bid in ranking.bids {
    rows.push(["{index + 1}", "{bid.live_price}", live_weight(bid.sizing), "{bid.line}", bid.text])
  }

  listing: Text = if ranking.bids.is_empty() {
    "There are no offers to rank.\n"
  } else {
    format_table(rows, [:right, :right, :left, :right])
  }

  listing + left_out_section(ranking.left_out)
}

fn left_out_section(left_out: [LeftOut]) -> Text {
  if left_out.is_empty() { return "" }
  var section = "\nFLAGGED, and left out of the ranking:\n"
  for left in left_out {
    section += paragraph("  Line {left.entry.line}: {left.entry.text}")
    section += paragraph("    {explained(left.flag)}")
  }

  section
}

// Shows how a sample falls into the farm's grades.
pub fn graded(animals: [Grams], fit: Fit<Offer>) -> Text {
  fit_table(animals, fit, "Grade", offer => "{offer.cut.code}, {size_in_words(offer)}")
}

pub fn offer_lines(lines: [Text]) -> Text {
  if lines.is_empty() { return "" }
  "\nOffer lines:\n" + lines.map(line => paragraph(line)).join("")
}

// Shows how a sample is best shared among the ranked offers.
pub fn buyers(farm: Farm, animals: [Grams], fit: Fit<Bid>, left_out: [LeftOut]) -> Text {
  listing = fit_table(animals, fit, "Best offer", bid => {
    "{bid.text} ({farm.currency.code} {bid.live_price}/live kg)"
  })

  listing + left_out_section(left_out)
}

fn fit_table<T>(animals: [Grams], fit: Fit<T>, heading: Str, title: fn(T) -> Text) -> Text {
  total = milligrams(animals)
  var rows: List<List<Text>> = [["Animals", "By weight", "Sampled weights", heading]]
  for share in fit.shares {
    rows.push(fit_row(share.animals, total, title(share.outlet)))
  }

  if not fit.ungraded.is_empty() { rows.push(fit_row(fit.ungraded, total, "(fit none)")) }
  rows.push(fit_row(animals, total, "(whole sample)"))
  format_table(rows, [:right, :right])
}

fn fit_row(animals: [Grams], sample_milligrams: i128, title: Str) -> List<Text> {
  (some(lightest), some(heaviest)) = (animals.min(), animals.max()) else panic("a row has animals")
  permille = (milligrams(animals) * 1000).div_round(sample_milligrams, :half_up)
    else panic("a sample has weight")
  ["{animals.size}", "{permille / 10}.{permille % 10}%", "{lightest} to {heaviest} g", title]
}

fn milligrams(animals: [Grams]) -> i128 { animals.sum(animal => i128(animal.units)) }

// Shows what each buyer is promised, and what the harvest clears.
pub fn harvest(farm: Farm, plan: Plan, left_out: [LeftOut]) -> Text {
  code = farm.currency.code
  var rows: List<List<Text>> = [
    ["Cartons", "Live kg", "{code} paid", "{code} cost", "{code} net", "Offer"],
  ]
  for sale in plan.sales {
    cartons: Text = if sale.bid.offer.packing.pack is none { "-" } else { "{sale.cartons}" }
    rows.push(sold_row(cartons, sale.grams, sale.paid, sale.cost, sale.bid.text))
  }

  for (grams, title) in [(plan.left_over, "(left over)"), (plan.fit_none, "(fit none)")] {
    if grams != 0 { rows.push(["", in_kilograms(grams), "", "", "", title]) }
  }

  (paid, cost) = (plan.sales.sum(sale => sale.paid), plan.sales.sum(sale => sale.cost))
  rows.push(sold_row("", plan.harvest, paid, cost, "(whole harvest)"))
  format_table(rows, [:right, :right, :right, :right, :right]) + left_out_section(left_out)
}

fn sold_row(cartons: Str, grams: i128, paid: i128, cost: i128, title: Str) -> List<Text> {
  [cartons, in_kilograms(grams), in_money(paid), in_money(cost), in_money(paid - cost), title]
}

fn in_money(cents: i128) -> Text {
  sign = if cents < 0 { "-" } else { "" }
  "{sign}{cents.abs() / 100}.{Int(cents.abs() % 100).zero_pad(2)}"
}
