import ./helpers { example_farm, example_farm_plus, reading_by }
import ./measures { CountUnit }
import ./offer { Packing }
import ./shorthand { read_offer }
import ./sizing { Grade }

test "any grade and packing can be written, and reads back the same" (
  grade: Grade,
  count_unit: CountUnit,
  packing: Packing,
) {
  example = example_farm()
  base = read_offer(example, each("HLSO 1/2", "P&D 1/2 IQF vannamei"))
  wanted = Offer {
    ..base,
    grade,
    count_unit,
    packing: Packing { ..packing, terms: base.packing.terms },
  }

  expect read_offer(example, offer_line(example, wanted)) == wanted
}

test "a line that an alias would change isn't written" {
  odd = example_farm_plus("alias HLSO 21 = HOSO 21")
  expect offer_line(odd, read_offer(odd, "21/25 HLSO")) fails Unreadable { .. }
}

test "a line reads back the same with a list of buyers, even one that has the line's own words" (
  grade: Grade,
  packing: Packing,
) {
  example = example_farm()
  base = read_offer(example, "HLSO 1/2")
  wanted = Offer { ..base, grade, packing: Packing { ..packing, terms: [] } }
  line = offer_line(example, wanted)
  listing = example_farm_plus("buyer HLSO\nbuyer {line}")
  expect offer_line(listing, wanted) == line
  expect reading_by(listing, line) == :offer(wanted)
}

test "a line whose start would pass for a listed buyer isn't written" {
  odd = example_farm_plus("cut A:HLSO = 50% per lb: a cut\nbuyer A")
  expect offer_line(odd, read_offer(odd, "A:HLSO 21/25")) fails Unreadable { .. }
}
