// Reads a pond sample, and refuses one that has a mistyped weight.
import ./lines { Line, content_lines }
import ./measures { Grams, short_text }
import ./punctuation { has_number_ending_in_point, refuse_leading_comma }
import ./splitting { split }
import ./unreadable { BadLine, Unreadable }
import ./words { Words }

pub spec fn dwarfs_most(weight: Grams, animals: [Grams]) -> Bool {
  2 * animals.count(animal => 5 * animal.units < weight.units) > animals.size
}

// Reads the live weights of single animals, in grams, with any number of them on a line.
pub fn read_sample(text: Str) -> List<Grams> {
  // No animal is more than five times as heavy as most of the sample.
  claim if succeeds {
    every animal in result { not dwarfs_most(animal, result) }
  }

  var weighings = List<Weighing>()
  for line in content_lines(text) {
    add_weighings(edit weighings, line) catch e {
      fail BadLine { number: line.number, reason: e.reason }
    }
  }

  if weighings.is_empty() { fail Unreadable { reason: "the sample has no weights" } }
  trusted_weights(weighings)
}

// A weight, and the number of the line that it's on.
data Weighing { weight: Grams, line: Int }

fn add_weighings(edit weighings: List<Weighing>, line: Line) {
  if has_number_ending_in_point(line.text) {
    fail Unreadable { reason: "a number that ends with a point may be a row number" }
  }

  var words = Words(split(line.text))
  while not words.is_at_end() {
    weighings.push(Weighing { weight: words.read_quantity(), line: line.number })
    _ = words.eat(["g"])
    _ = words.eat([",", ";"])
  }

  refuse_leading_comma(line.text)
}

// Fails at the first weight that's too heavy for the rest.
fn trusted_weights(weighings: [Weighing]) -> List<Grams> {
  animals = weighings.map(weighing => weighing.weight)
  index = find_too_heavy(animals) else return animals
  (heavy, middle) = (short_text(animals[index]), short_text(median(animals)))
  reason = "{heavy} g is more than five times the median, {middle} g"
  fail BadLine { number: weighings[index].line, reason }
}

// Of two middle weights, this is the heavier.
fn median(animals: [Grams]) -> Grams {
  require not animals.is_empty()

  claim every weight: Grams {
    (weight.units > 5 * result.units) == dwarfs_most(weight, animals)
  }

  in_order = animals.sorted()
  middle = in_order[animals.size / 2]
  prove every weight: Grams {
    (weight.units > 5 * middle.units) == dwarfs_most(weight, animals)
  } by {
    middle_decides(weight, animals, in_order)
  }

  middle
}

proof fn middle_decides(weight: Grams, animals: [Grams], in_order: [Grams]) {
  require not animals.is_empty(), is_permutation(in_order, animals)
  require every j in 0..in_order.size {
    every i in 0..j { in_order[i] <= in_order[j] }
  }

  claim (weight.units > 5 * in_order[animals.size / 2].units) == dwarfs_most(weight, animals)

  prove dwarfs_most(weight, in_order) == (weight.units > 5 * in_order[animals.size / 2].units)
}

// The first weight that was probably mistyped, as 283 is for 28.3.
fn find_too_heavy(animals: [Grams]) -> Int? {
  require not animals.is_empty()

  claim result == animals.find_where(animal => dwarfs_most(animal, animals))

  limit = 5 * median(animals).units
  animals.find_where(animal => animal.units > limit)
}

pub spec fn how_many(animals: [Grams], weight: Grams) -> Int {
  animals.count(animal => animal == weight)
}
