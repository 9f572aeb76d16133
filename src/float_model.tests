// Compares whole offer lines with plain floating-point arithmetic, written from the spec. This
// arithmetic mustn't share any code with the program, or with the exact model in market.tests.
import ./entries { read_entries }
import ./helpers { example_farm }
import ./ranking { rank }

table Product | code: Str | share: F64 {
  head_on     | "HOSO"    | 1.0
  headless    | "H/L"     | 0.65
  peeled      | "PUD"     | 0.54
}

table Unit | grams: F64 {
  lb       | 453.59237
  kg       | 1000.0
  oz       | 28.349523125
  g        | 1.0
}

type PricedBy = weight | block | carton
type Small = Int where 1 <= it <= 999
type Ice = Int where 0 <= it <= 99

data Story {
  product: Product,
  pieces: Small,
  count_unit: Unit,
  blocks: Small,
  block_weight: Small,
  unit: Unit,
  ice: Ice,
  is_net: Bool,
  is_frozen_count: Bool,
  euros: Small,
  priced_by: PricedBy,
}

fn Story.line(self) -> Text {
  lot = if @priced_by is :weight { @unit.name } else { @priced_by.name }
  var line = "{@product.code} U/{@pieces} per {@count_unit.name} "
  line += "{@blocks}x{@block_weight}{@unit.name} {@ice}% glaze €{@euros}/{lot}"
  if @is_net { line += " NW" }
  if @is_frozen_count { line += " FC" }
  line
}

test "the live weight and price match plain floating-point arithmetic" (story: Story) {
  bids = rank(read_entries(example_farm(), story.line())).bids
  if story.count_unit is :oz | :g {
    expect bids.is_empty()
    return
  }

  not_ice = 1.0 - F64(story.ice) / 100.0
  counted_grams = story.count_unit.grams * if story.is_frozen_count { not_ice } else { 1.0 }
  animal_grams = counted_grams / F64(story.pieces) / story.product.share

  units_bought = match story.priced_by {
    :weight => 1
    :block => story.block_weight
    :carton => story.block_weight * story.blocks
  }

  shrimp_grams = F64(units_bought) * story.unit.grams * if story.is_net { 1.0 } else { not_ice }
  dollars = F64(story.euros) * 1.08 / (shrimp_grams / story.product.share / 1000.0)

  // The program rounds a weight up to a milligram, and a price to the nearest 0.0001.
  [bid] = bids else panic("the offer should be ranked")
  expect -1e-7 < F64(bid.sizing.live_grams(bid.sizing.grade.most)) - animal_grams < 0.001
  expect (F64(bid.live_price) - dollars).abs() < 0.000_051
}
