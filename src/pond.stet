// The unsold shrimp of a harvest. They're counted in parts, and a gram has as many parts as the
// sample has milligrams, so each sampled animal's share is a whole number of them.
import ./measures { Grams }
import ./sample { how_many }
import ./sizing { Sizing }

// An amount of animals that all weigh the same.
pub data Batch { weight: Grams, parts: i128 } where parts >= 0

pub spec fn parts_weighing(batches: [Batch], weight: Grams) -> Int {
  batches.sum(batch => if batch.weight == weight { batch.parts } else { 0 })
}

pub spec fn parts_fitting(batches: [Batch], sizing: Sizing) -> Int {
  batches.sum(batch => if sizing.fits(batch.weight) { batch.parts } else { 0 })
}

pub type Pond { pub readonly batches: List<Batch>, pub readonly parts_per_gram: i128 }
  claim @parts_per_gram >= 1

  // The lightest animals come first.
  claim every j in 0..@batches.size {
    every i in 0..j { @batches[i].weight <= @batches[j].weight }
  }

pub fn Pond.new(animals: [Grams], harvest_grams: i128) -> Pond {
  require not animals.is_empty(), harvest_grams >= 0

  // Each sampled animal stands for its exact share, by weight, of the harvest.
  claim result.parts_per_gram == animals.sum(animal => animal.units)
  claim every weight: Grams {
    parts_weighing(result.batches, weight)
      == harvest_grams * weight.units * how_many(animals, weight)
  }

  in_order = animals.sorted()
  var batches = List<Batch>()
  for at, weight in in_order {
    invariant every other: Grams {
      parts_weighing(batches, other)
        == harvest_grams * other.units * how_many(in_order[..at], other)
    }

    invariant every batch in batches {
      every later in in_order[at..] { batch.weight <= later }
    }

    parts = harvest_grams * weight.units
    if edit batches.last() is some(last) and last.weight == weight {
      last.parts += parts
    } else {
      batches.push(Batch { weight, parts })
    }
  }

  Pond { batches, parts_per_gram: animals.sum(animal => i128(animal.units)) }
}

// Where the batches that make a grade start and end.
fn Pond.span(self, sizing: Sizing) -> (Int, Int) {
  claim 0 <= result.0 <= result.1 <= @batches.size
  claim every at in 0..@batches.size {
    sizing.fits(@batches[at].weight) == (result.0 <= at < result.1)
  }

  claim @batches[result.0..result.1].sum(batch => batch.parts) == parts_fitting(@batches, sizing)

  lightest = sizing.live_grams(sizing.grade.most)
  start = @batches.partition_point(batch => batch.weight < lightest)
  end = @batches.partition_point(batch => batch.weight < lightest or sizing.fits(batch.weight))
  (start, end)
}

// All that's left, rounded down.
pub fn Pond.grams(self) -> i128 { @batches.sum(batch => batch.parts) / @parts_per_gram }

// What's left that makes a grade, rounded down.
pub fn Pond.grams_fitting(self, sizing: Sizing) -> i128 {
  claim result >= 0
  claim 0 <= parts_fitting(@batches, sizing) - result * @parts_per_gram < @parts_per_gram

  (start, end) = @span(sizing)
  @batches[start..end].sum(batch => batch.parts) / @parts_per_gram
}

// Takes out so many grams of a grade, the lightest animals first.
pub fn Pond.draw(edit self, sizing: Sizing, grams: i128) -> List<Batch> {
  proved require 0 <= grams * @parts_per_gram <= parts_fitting(@batches, sizing)

  claim result.sum(batch => batch.parts) == grams * @parts_per_gram
  claim every batch in result { sizing.fits(batch.weight) }

  // What's drawn is gone from the pond, and nothing else is.
  claim every weight: Grams {
    parts_weighing(@batches, weight) + parts_weighing(result, weight)
      == parts_weighing(old @batches, weight)
  }

  (start, end) = @span(sizing)
  var drawn = List<Batch>(), wanted = grams * @parts_per_gram
  for at in start..end {
    invariant wanted >= 0 and drawn.sum(batch => batch.parts) + wanted == grams * @parts_per_gram
    invariant wanted <= (old @batches)[at..end].sum(batch => batch.parts)

    if wanted == 0 { break }
    parts = min(wanted, @batches[at].parts)
    if parts == 0 { continue }
    @batches[at].parts -= parts
    wanted -= parts
    drawn.push(Batch { weight: @batches[at].weight, parts })
  }

  drawn
}

// Takes out all of a grade, to the last fraction of a gram.
pub fn Pond.discard(edit self, sizing: Sizing) {
  (start, end) = @span(sizing)
  @batches.remove_range(start, end)
}
