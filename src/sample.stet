// A pond sample, and how its animals are shared out among grades.
import ./measures { Grams }
import ./sizing { Sizing }
import ./words { BadLine, Unreadable, Words, content_lines, has_number_ending_in_point, split }

pub spec fn dwarfs_most(weight: Grams, animals: [Grams]) -> Bool {
  2 * animals.count(animal => 5 * animal.units < weight.units) > animals.size
}

// Reads the live weights of single animals, in grams, with any number of them on a line.
pub fn read_sample(text: Str) -> List<Grams> {
  // No animal is more than five times as heavy as most of the sample.
  claim if succeeds {
    every animal in result { not dwarfs_most(animal, result) }
  }

  var animals = List<Grams>()
  for line in content_lines(text) {
    if has_number_ending_in_point(line.text) {
      reason = "a number that ends with a point may be a row number"
      fail BadLine { number: line.number, reason }
    }

    var weights = Words(split(line.text))
    while not weights.is_at_end() {
      animal = weights.read_quantity() catch e {
        fail BadLine { number: line.number, reason: e.reason }
      }

      animals.push(animal)
      _ = weights.eat(["g"])
      _ = weights.eat([",", ";"])
    }
  }

  if animals.is_empty() { fail Unreadable { reason: "the sample has no weights" } }
  animals
}

// `groups` has the animals of each grade, in the order of the grades.
pub data Tally { groups: List<List<Grams>>, ungraded: List<Grams> }

pub spec fn how_many(animals: [Grams], weight: Grams) -> Int {
  animals.count(animal => animal == weight)
}

// Gives each animal to the first grade that it fits.
pub fn tally(grades: [Sizing], animals: [Grams]) -> Tally {
  claim result.groups.size == grades.size

  // No animal is counted twice, lost or made up.
  claim every weight: Grams {
    result.groups.sum(group => how_many(group, weight)) + how_many(result.ungraded, weight)
      == how_many(animals, weight)
  }

  // An animal's weight alone decides where it goes.
  claim every i in 0..grades.size {
    every animal in result.groups[i] {
      grades[i].fits(animal) and every j in 0..i { not grades[j].fits(animal) }
    }
  }

  claim every animal in result.ungraded {
    every grade in grades { not grade.fits(animal) }
  }

  var groups = List.filled(grades.size, List<Grams>()), ungraded = List<Grams>()
  for animal in animals {
    match grades.find_where(grade => grade.fits(animal)) {
      some(index) => groups[index].push(animal)
      none => ungraded.push(animal)
    }
  }

  Tally { groups, ungraded }
}
