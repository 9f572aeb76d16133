import ./helpers { example_farm }

fn decoded(text: Str) -> Offer { read_offer(example_farm(), text) }

fn refusal(text: Str) -> Text {
  _ = decoded(text) catch e { return e.reason }
  "accepted"
}

test "the spec's example" {
  found = decoded("HLSO 21/25 6x1.8kg 10% glaze")
  expect found.cut.meaning == "headless, shell on"
  expect found.grade == Grade { fewest: 21, most: 25 }
  expect found.count_unit == :lb
  expect found.packing == Packing { pack: Pack { blocks: 6, quantity: 1.8, unit: :kg }, glaze: 10 }
  expect found.price is none
}

test "order, case, spacing and aliases don't matter" {
  expect decoded(
    each(
      "9.5 usd per MC, glaze: 10%, 6 × 1.80 KGS, 21-25 pcs/lb, h/l",
      "HLSO - 21/25 lb - (6X1.8kg) - 10 % GLZ @9.50/carton.",
    )
  ) == decoded("HLSO 21/25 6x1.8kg 10% glaze $9.50/carton")
}

test "the line's count unit comes before the cut's" {
  expect decoded("HLSO 21/25{each("/kg", " kg", " count per kilo")}").count_unit == :kg
  expect decoded("PUD 21/25/lb").count_unit == :lb
  expect decoded("HOSO 40/50 $3/lb").count_unit == :kg
}

test "an unknown count unit isn't guessed from the cut, the pack or the price" {
  expect decoded("PUD 41/50 10x1kg $7/kg").count_unit is none
  unit = each("per catty", "/500g", "/2kg", "pcs/block", "oz", "g", "per")
  expect decoded("$9/kg HLSO 21/25 {unit}").count_unit is none
}

test "net weight and frozen count" {
  expect decoded("HLSO 21/25 20% glaze NW FC").packing
    == Packing { glaze: 20, weighed: :deglazed, counted: :glazed }
  expect decoded("HLSO 21/25 no glaze gross weight RC").packing == Packing {}
}

test "a line that hints at ice has to say how much" {
  hint = each("glazed", "10%", "10-20% glaze", "10%-20% glaze", ".5% glaze", "FC", "gross weight")
  expect decoded("HLSO 21/25 {hint}") fails Unreadable { .. }
  expect refusal("HLSO 21/25 100% glaze") == "the glaze must be below 100%"
}

test "a doubtful line is refused, with the reason" {
  expect refusal("21/25") == "no cut is given"
  expect refusal("HLSO") == "no grade is given"
  expect refusal("HLSO 21/25 26/30") == "the grade is given twice"
  expect refusal("HLSO 21/25 cooked") == "can't tell what \"cooked\" means here"
  expect refusal("HLSO 21/25 9/kg") == "can't tell what \"9\" means here"
  expect refusal("HLSO 21/25 6x1.8") == "expected the pack's kg, g, lb or oz, but found nothing"
  expect refusal("HLSO 21/25 $90/carton").starts_with("a price per block or carton needs a pack")
  expect refusal("HLSO 21/25 ${each("9,50", "0", "-9", "1.00001")}/kg")
    .starts_with("expected a price")
  expect refusal("HLSO 21/25 {each("$9", "@9 GBP/kg")}")
    .starts_with("expected what the price is for")
}
