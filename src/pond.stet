// The unsold shrimp of a harvest. They're counted in parts, and a gram has as many parts as the
// sample has milligrams, so each sampled animal's share is a whole number of them.
import ./measures { Grams }
import ./sizing { Sizing }

// An amount of animals that all weigh the same.
pub data Batch { weight: Grams, parts: i128 }

// The lightest animals come first.
pub type Pond { batches: List<Batch>, parts_per_gram: i128 }

pub fn Pond.new(animals: [Grams], harvest_grams: i128) -> Pond {
  require not animals.is_empty(), harvest_grams >= 0

  var batches = List<Batch>()
  for weight in animals.sorted() {
    parts = harvest_grams * weight.units
    if edit batches.last() is some(last) and last.weight == weight {
      last.parts += parts
    } else {
      batches.push(Batch { weight, parts })
    }
  }

  Pond { batches, parts_per_gram: animals.sum(animal => i128(animal.units)) }
}

// Where the batches that make a grade start and end.
fn Pond.span(self, sizing: Sizing) -> (Int, Int) {
  lightest = sizing.live_grams(sizing.grade.most)
  start = @batches.partition_point(batch => batch.weight < lightest)
  end = @batches.partition_point(batch => batch.weight < lightest or sizing.fits(batch.weight))
  (start, end)
}

// All that's left, rounded down.
pub fn Pond.grams(self) -> i128 { @batches.sum(batch => batch.parts) / @parts_per_gram }

// What's left that makes a grade, rounded down.
pub fn Pond.grams_fitting(self, sizing: Sizing) -> i128 {
  (start, end) = @span(sizing)
  @batches[start..end].sum(batch => batch.parts) / @parts_per_gram
}

// Takes out so many grams of a grade, the lightest animals first.
pub fn Pond.draw(edit self, sizing: Sizing, grams: i128) -> List<Batch> {
  (start, end) = @span(sizing)
  var drawn = List<Batch>(), wanted = grams * @parts_per_gram
  for at in start..end {
    parts = min(wanted, @batches[at].parts)
    if parts == 0 { continue }
    @batches[at].parts -= parts
    wanted -= parts
    drawn.push(Batch { weight: @batches[at].weight, parts })
  }

  drawn
}

// Takes out all of a grade, to the last fraction of a gram.
pub fn Pond.discard(edit self, sizing: Sizing) {
  (start, end) = @span(sizing)
  @batches.remove_range(start, end)
}
