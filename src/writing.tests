import ./helpers { example_farm, farm_text }
import ./measures { CountUnit }
import ./offer { Packing }
import ./shorthand { read_offer }
import ./sizing { Grade }

test "any grade and packing can be written, and reads back the same" (
  grade: Grade,
  count_unit: CountUnit,
  packing: Packing,
) {
  example = example_farm()
  base = read_offer(example, each("HLSO 1/2", "P&D 1/2 IQF vannamei"))
  wanted = Offer {
    ..base,
    grade,
    count_unit,
    packing: Packing { ..packing, terms: base.packing.terms },
  }

  expect read_offer(example, offer_line(example, wanted)) == wanted
}

test "a line that an alias would change isn't written" {
  odd = Farm.parse(farm_text() + "alias HLSO 21 = HOSO 21")
  expect offer_line(odd, read_offer(odd, "21/25 HLSO")) fails Unreadable { .. }
}
