import ./farm { Farm }

const farm_bytes: [u8] = embed "../examples/farm.txt"

pub fn farm_text() -> Text { farm_bytes.utf8() else panic("the example is UTF-8") }

pub fn example_farm() -> Farm {
  Farm.parse(farm_text()) catch _ { panic("the example is valid") }
}
