import ./helpers { example_farm }
import ./shorthand { read_offer }

fn headless(parts: Str) -> Offer { read_offer(example_farm(), "HLSO 21/25 {parts}") }

const plenty = 1_000_000_000

test "the live weight is rounded up once, and has to be there in full" {
  glazed = headless("6x1.8kg 10% glaze")
  expect grams_used(glazed, 1) == 14_954 and grams_used(glazed, 100) == 1_495_385
  expect cartons_taken(glazed, 1_495_385) == 100 and cartons_taken(glazed, 1_495_384) == 99
}

test "a limit by weight has ice in it just when the pack does" {
  expect cartons_taken(headless("10x1kg 20% glaze {each("", "NW")} max 1005 kg"), plenty) == 100
}

test "with no pack, an offer takes whole kilograms" {
  loose = headless("10% glaze max 1000 lb")
  expect cartons_taken(loose, plenty) == 453 and grams_used(loose, 453) == 627_231
}

test "an offer takes nothing short of its minimum" {
  limited = headless("13x1kg min {each("5 cartons", "65 kg", "52001 g")}")
  expect cartons_taken(limited, 100_000) == 5 and cartons_taken(limited, 99_999) == 0
  expect cartons_taken(headless("10x2kg min 101 kg max 119 kg"), plenty) == 0
}

test "an offer with a pallet takes only full ones" {
  palleted = headless("13x1kg pallet 40 cartons")
  expect cartons_taken(palleted, 799_999) == 0 and cartons_taken(palleted, 800_000) == 40
  expect cartons_taken(palleted, 2_440_000) == 120
}

test "a maximum is rounded down to full pallets" {
  expect cartons_taken(headless("13x1kg pallet 40 cartons max 119 cartons"), plenty) == 80
  expect cartons_taken(headless("13x1kg pallet 40 cartons max 519 kg"), plenty) == 0
}

test "full pallets have to reach the minimum by themselves" {
  limited = headless("13x1kg pallet 40 cartons min {each("121 cartons", "1561 kg")}")
  expect cartons_taken(limited, 2_440_000) == 0 and cartons_taken(limited, 3_200_000) == 160
  expect cartons_taken(headless("13x1kg pallet 40 cartons min 120 cartons"), 2_440_000) == 120
}

fn paid(parts: Str, cartons: Int) -> i128 {
  priced = headless(parts)
  cents_paid(priced, priced.price else panic("it has a price"), cartons)
}

test "what's paid is the offer's own price, however the lot is named" {
  expect paid("6x1.8kg 10% glaze €{each("9/kg", "16.2/block", "97.2/carton")}", 100) == 1_049_760
}

test "ice costs nothing to process" {
  expect cents_spent(headless("10x1kg 20% glaze"), 0.8, 100) == 64_000
  expect cents_spent(headless("10x1kg 20% glaze NW"), 0.8, 100) == 80_000
}

test "half a cent is rounded up" {
  expect paid("$0.0025/kg", 10) == 3 and paid("$0.0249/kg", 1) == 2
  expect cents_spent(headless(""), 0.0025, 10) == 3 and cents_spent(headless(""), 0.0249, 1) == 2
}
