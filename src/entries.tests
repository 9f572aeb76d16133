import ./helpers { example_farm }

fn reading_of(text: Str) -> Reading { read_entries(example_farm(), text)[0].reading }

test "a buyer's name is passed over" {
  expect reading_of("{each("Nord A/S 2", "PD Seafoods", "X")}: HLSO 21/25") is :offer(_)
}

test "glaze before a colon isn't taken for a name" {
  line = each("20% GLZ: HLSO 21/25", "HLSO 21/25 glaze: 20%", "HLSO: 21/25 20% glaze")
  expect reading_of(line) is :offer(found) and found.packing.glaze == 20
}

test "nor is anything else that changes the figures" {
  head = each("NW", "FC")
  expect reading_of("{head}: HLSO 21/25 10% glaze") == reading_of("HLSO 21/25 10% glaze {head}")
  expect reading_of("{each("Acme (per kg)", "per catty", "EUR")}: HLSO 21/25 @9/kg")
    is :unreadable(_)
}
