import random { Rng }
import unicode
import ./entries { Reading, read_entries }
import ./farm { Farm }
import ./farm_file { parse_farm }
import ./measures { Count }
import ./sizing { Grade, Sizing }

const farm_bytes: [u8] = embed "../examples/farm.txt"

pub fn farm_text() -> Text { farm_bytes.utf8() else panic("the example is UTF-8") }

pub fn example_farm() -> Farm {
  parse_farm(farm_text()) catch _ { panic("the example is valid") }
}

pub fn buyer_lines(names: [Text]) -> Text { names.map(name => "buyer {name}\n").join("") }

// The example farm, with more lines at the end of its file.
pub fn example_farm_plus(lines: Str) -> Farm { parse_farm(farm_text() + lines) }

pub fn farm_listing(names: [Text]) -> Farm { example_farm_plus(buyer_lines(names)) }

// How a farm reads one offer.
pub fn reading_by(farm: Farm, line: Str) -> Reading { read_entries(farm, line)[0].reading }

pub fn reading_of(line: Str) -> Reading { reading_by(example_farm(), line) }

pub fn flagged_for(c: Char) -> Reading { :unreadable("can't tell what \"{c}\" means here") }

// Any character of Unicode's class Cf.
pub fn random_invisible(edit rng: Rng) -> Char {
  ranges = unicode.category_ranges("Cf") else panic("Cf is a class")
  at = 2 * rng.below(ranges.size / 2)
  Char.of(u32(rng.between(ranges[at], ranges[at + 1]))) else panic("a class holds characters")
}

// Spaces and invisible characters, in any mix.
pub fn random_indent(edit rng: Rng) -> Text {
  var indent = ""
  for _ in 0..rng.below(5) {
    indent.push_char(
      if rng.chance(0.5) {
        random_invisible(edit rng)
      } else {
        rng.choice(" \t\u{a0}".char_list()) else never
      }
    )
  }

  indent
}

// A grade of whole shrimp, counted by the kilogram.
pub fn head_on(fewest: Count?, most: Count) -> Sizing {
  Sizing { grade: Grade { fewest, most }, unit: :kg, cut_yield: 100, ice: 0 }
}
