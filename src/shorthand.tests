import random
import ./helpers { example_farm, example_farm_plus }
import ./market { random_parts }
import ./measures { Thousandths }
import ./offer { Basis }

fn decoded(text: Str) -> Offer { read_offer(example_farm(), text) }

fn refusal(text: Str) -> Text {
  _ = decoded(text) catch e { return e.reason }
  "accepted"
}

test "the spec's example" {
  found = decoded("HLSO 21/25 6x1.8kg 10% glaze")
  expect found.cut.meaning == "headless, shell on"
  expect found.grade == Grade { fewest: 21, most: 25 }
  expect found.count_unit == :lb
  expect found.packing == Packing { pack: Pack { blocks: 6, quantity: 1.8, unit: :kg }, glaze: 10 }
  expect found.price is none
}

test "order, case, spacing and aliases don't matter" {
  expect decoded(
    each(
      "9.5 usd per MC, glaze: 10%, 6 × 1.80 KGS, 21-25 pcs/lb, h/l",
      "HLSO - 21/25 lb - (6X1.8kg) - 10 % GLZ @9.50/carton.",
    )
  ) == decoded("HLSO 21/25 6x1.8kg 10% glaze $9.50/carton")
}

test "the line's count unit comes before the cut's" {
  expect decoded("HLSO 21/25{each("/kg", " kg", " count per kilo")}").count_unit == :kg
  expect decoded("PUD 21/25/lb").count_unit == :lb
  expect decoded("HOSO 40/50 $3/lb").count_unit == :kg
}

test "an unknown count unit isn't guessed from the cut, the pack or the price" {
  expect decoded("PUD 41/50 10x1kg $7/kg").count_unit is none
  unit = each("per catty", "/500g", "/2kg", "pcs/block", "oz", "g", "per")
  expect decoded("$9/kg HLSO 21/25 {unit}").count_unit is none
}

test "each spelling of a weight unit means the same in a pack, a price and a count" {
  spellings: List<(Str, WeightUnit, CountUnit?)> = [
    ("g", :g, none),
    ("kg", :kg, :kg),
    ("kgs", :kg, :kg),
    ("oz", :oz, none),
    ("lb", :lb, :lb),
    ("lbs", :lb, :lb),
  ]
  (word, unit, counted_in) = spellings[each(0..spellings.size)]
  per = each("/", " per ")
  found = decoded("{each("HLSO", "HOSO", "PUD")} 21/25{per}{word} 6x2{word} $9{per}{word}")
  expect found.count_unit == counted_in
  expect found.packing.pack == Pack { blocks: 6, quantity: 2, unit }
  expect found.price?.lot == Lot.weight(unit)
}

test "a word for the pieces doesn't change the count unit" {
  pieces = each("pcs", "pieces", "ct", "count")
  expect decoded("HLSO 21/25 {pieces}").count_unit == :lb
  expect decoded("HLSO 21/25 {pieces}/kg").count_unit == :kg
  expect decoded("PUD 21/25 {pieces}").count_unit is none
}

test "a bag is one block, and a carton is all of them" {
  pack = Pack { blocks: 6, quantity: 2, unit: :kg }
  expect decoded("HLSO 21/25 6x2kg $9/{each("block", "bag")}").price?.lot == Lot.block(pack)
  expect decoded("HLSO 21/25 6x2kg $9/{each("carton", "MC")}").price?.lot == Lot.carton(pack)
}

test "a currency may come before or after the amount, and is the farm's own only if there's none" {
  expect decoded("HLSO 21/25 {each("EUR 9", "9 EUR", "@ €9", "@9€")}/kg").price?.currency
    == Currency { code: "EUR", rate: 1.08 }
  expect decoded("HLSO 21/25 @9/kg").price?.currency == Currency { code: "USD", rate: 1 }
  expect decoded("HLSO 21/25 $9 EUR/kg") fails Unreadable { .. }
}

test "each way to state the glaze" {
  glaze = each("12.5% glaze", "12.5% glazed", "glaze 12.5%", "glazed: 12.5%")
  expect decoded("HLSO 21/25 {glaze}").packing == Packing { glaze: 12.5 }
}

test "how the pack is weighed and how the pieces are counted are separate" {
  weighed = each(("", Basis.glazed), ("gross weight", Basis.glazed), ("net weight", Basis.deglazed))
  counted =
    each(("", Basis.deglazed), ("real count", Basis.deglazed), ("frozen count", Basis.glazed))
  expect decoded("HLSO 21/25 20% glaze {weighed.0} {counted.0}").packing
    == Packing { glaze: 20, weighed: weighed.1, counted: counted.1 }
}

test "no part may be given twice, though a term may" {
  line = "HLSO 21/25 6x2kg 10% glaze NW FC IQF $9/kg"
  again = each("HOSO", "U15", "10x1kg", "no glaze", "gross weight", "RC", "$8/kg")
  expect refusal("{line} {again}").ends_with(" is given twice")
  expect decoded("{line} IQF") == decoded(line)
}

test "a packing has no cut, grade or price" {
  expect read_packing(
    example_farm(),
    "10% glaze {each("HLSO", "21/25", "$9/kg")}",
  ) fails Unreadable { .. }
}

test "net weight and frozen count" {
  expect decoded("HLSO 21/25 20% glaze NW FC").packing
    == Packing { glaze: 20, weighed: :deglazed, counted: :glazed }
  expect decoded("HLSO 21/25 no glaze gross weight RC").packing == Packing {}
}

test "a line that hints at ice has to say how much" {
  hint = each("glazed", "10%", "10-20% glaze", "10%-20% glaze", ".5% glaze", "FC", "gross weight")
  expect decoded("HLSO 21/25 {hint}") fails Unreadable { .. }
  expect refusal("HLSO 21/25 100% glaze") == "the glaze must be below 100%"
}

test "a doubtful line is refused, with the reason" {
  expect refusal("21/25") == "no cut is given"
  expect refusal("HLSO") == "no grade is given"
  expect refusal("HLSO 21/25 26/30") == "the grade is given twice"
  expect refusal("HLSO 21/25 cooked") == "can't tell what \"cooked\" means here"
  expect refusal("HLSO 21/25 9/kg") == "can't tell what \"9\" means here"
  expect refusal("HLSO 21/25 6x1.8") == "expected the pack's kg, g, lb or oz, but found nothing"
  expect refusal("HLSO 21/25 $90/carton").starts_with("a price per block or carton needs a pack")
  expect refusal("HLSO 21/25 ${each("9,50", "0", "-9", "1.00001")}/kg")
    .starts_with("expected a price")
  expect refusal("HLSO 21/25 {each("$9", "@9 GBP/kg")}")
    .starts_with("expected what the price is for")
}

test "a price with a minus sign isn't read as positive" {
  expect refusal("HLSO 21/25 {each("-9 USD", "-$0.50")}/kg") == "a price can't have a minus sign"

  // U+037E is another way to type a semicolon.
  expect refusal("HLSO 21/25\u{37e}-$9/kg") == "a price can't have a minus sign"
}

test "a dash only separates parts, unless it's the sign of the price" (seed: u64) {
  dashing = example_farm_plus("alias – = -\nalias − = -")
  var rng = random.new(seed)
  parts = random_parts(edit rng)
  dash = rng.choice(["-", "–", "−"]) else never
  plain = read_offer(dashing, parts.join(" "))
  for between in [" {dash} ", "{dash}", "{dash} ", "{dash}{dash}"] {
    expect read_offer(dashing, parts.join(between)) == plain
  }

  for index, part in parts {
    is_price = ["USD", "EUR", "@"].any(mark => part.contains(mark))
    for gap in [" ", "\u{a0}", ",", ";", ":", "(", " - "] {
      signed = "{parts[..index].join(" ")}{gap}{dash}{parts[index..].join(" ")}"
      if is_price {
        expect read_offer(dashing, signed) fails Unreadable { .. }
      } else {
        expect read_offer(dashing, signed) == plain
      }
    }
  }
}

test "the dash of a grade isn't the sign of the price after it" {
  expect decoded("HLSO 21 -25 {each("USD 9", "$9")}/kg") == decoded("HLSO 21/25 $9/kg")
}

type BeforePoint = Int where 1 <= it <= 999_999_999
type TwoDigits = Int where 0 <= it <= 99

test "just the prices and packs in grams with three decimals that end in 0 are flagged" (
  before_point: BeforePoint,
  digits: TwoDigits,
) {
  for ending in ["", "0", "1", "5", "9", "00", "50"] {
    number = "{before_point}.{digits.zero_pad(2)}{ending}"
    reason = "the point in \"{number}\" may mark thousands"
    for price in ["${number}/kg", "{number} EUR per lb", "@{number}/carton", "{number}€/g"] {
      line = "HLSO 21/25 6x2kg {price}"
      if ending == "0" {
        expect refusal(line) == reason
      } else {
        expect decoded(line).price?.amount == Money.read(number)
      }
    }

    for unit in ["g", " G", "kg", "kgs", "kilo", "oz", "lb", "lbs"] {
      line = "HLSO 21/25 6x{number}{unit}"
      if ending == "0" and unit is "g" | " G" {
        expect refusal(line) == reason
      } else {
        expect decoded(line).packing.pack?.quantity == Thousandths.read(number)
      }
    }
  }
}

test "an alias doesn't hide a point that may mark thousands" {
  aliasing = example_farm_plus("alias gr = g\nalias usual = 6x1.800g")
  expect read_packing(aliasing, each("6x1.800gr", "usual")) fails Unreadable {
    reason: "the point in \"1.800\" may mark thousands",
  }
}

test "a limit is a whole number of cartons, or of any weight unit" {
  (text, limit) = each(
    ("1 carton", Limit.cartons(1)),
    ("999999999CARTONS", Limit.cartons(999_999_999)),
    ("5 MC", Limit.cartons(5)),
    ("5kgs", Limit.weight(5, :kg)),
    ("5 g", Limit.weight(5, :g)),
    ("5 lbs", Limit.weight(5, :lb)),
    ("5 oz", Limit.weight(5, :oz)),
  )
  expect decoded("HLSO 21/25 min {text} 6x2kg").limits == Limits { minimum: limit }
  expect decoded("Max. {text} HLSO 21/25 6x2kg").limits == Limits { maximum: limit }
}

test "a limit's unit isn't taken for the count unit" {
  expect decoded("PUD 41/50 max 100 kg").count_unit is none
}

test "a doubtful limit is refused, with the reason" {
  (word, title) = each(("min", "minimum"), ("max", "maximum"))
  for number in ["", "0", "-5", "1.5", "2.000", "2,000", "1000000000"] {
    expect refusal("HLSO 21/25 {word} {number} kg").starts_with("expected a whole number from 1")
  }

  for unit in ["", "block", "tons", "000 kg", "% glaze", "x2kg"] {
    expect refusal("HLSO 21/25 {word} 5 {unit}").starts_with("expected the limit's cartons, kg")
  }

  expect refusal("HLSO 21/25 {word} 5 cartons") == "a limit in cartons needs a pack"
  expect refusal("HLSO 21/25 {word} 5 kg {word} 5 kg") == "the {title} is given twice"
}

test "a minimum and a maximum are compared by their exact weights" {
  line = "HLSO 21/25 {each("", "20% glaze", "20% glaze NW")}"
  vast = "999999999x999999999kg"
  for limits in [
    "10x2kg min 50 cartons max 1000 kg",
    "10x2kg min 1000 kg max 50 cartons",
    "10x2kg min 101 kg max 119 kg",
    "min 16 oz max 1 lb",
    "{vast} min 999999999 cartons max 999999999 cartons",
  ] {
    expect refusal("{line} {limits}") == "accepted"
  }

  for limits in [
    "10x2kg min 50 cartons max 999999 g",
    "10x2kg min 1000001 g max 50 cartons",
    "min 454 g max 1 lb",
    "{vast} min 999999999 cartons max 999999998 cartons",
  ] {
    expect refusal("{line} {limits}") == "the minimum is above the maximum"
  }
}

test "a pallet is a whole number of cartons, anywhere in the line" {
  (text, pallet) = each(
    ("pallet 1 carton", 1),
    ("pallet 40 carton", 40),
    ("PALLET 48 MC", 48),
    ("Pallet999999999cartons", 999_999_999),
  )
  parts = ["HLSO", "21/25", "6x2kg", "10% glaze", "9 USD/carton"]
  at = each(0..=parts.size)
  expect decoded("{parts[..at].join(" ")} {text} {parts[at..].join(" ")}")
    == Offer { ..decoded(parts.join(" ")), limits: Limits { pallet: Count(pallet) } }
}

test "a doubtful pallet is refused, with the reason" {
  line = "HLSO 21/25 6x2kg pallet"
  for number in ["", "0", "-5", "1.5", "2.000", "2,000", "1000000000", "of 40"] {
    expect refusal("{line} {number} cartons").starts_with("expected a whole number from 1")
  }

  for unit in ["", "kg", "lb", "block", "000 cartons", "% glaze", "x2kg"] {
    expect refusal("{line} 800 {unit}").starts_with("expected the pallet's cartons, but found")
  }

  expect refusal("{line} 40 cartons pallet {each(40, 20)} cartons") == "the pallet is given twice"
  expect refusal("HLSO 21/25 pallet 40 cartons {each("", "min 5 kg max 9 kg")}")
    == "a pallet needs a pack"
}
