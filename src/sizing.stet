// Converts between pieces per pound or kilogram, and the weight of a live animal.
import ./measures { Count, CountUnit, Glaze, Grams, Thousandths, Yield, whole }

const nanograms_per_milligram = 1_000_000

// 21/25 is from 21 to 25 pieces. U/15 is up to 15, and has no `fewest`.
pub data Grade { fewest: Count?, most: Count } where (fewest else 1) <= most

pub fn Grade.code(self) -> Text {
  if @fewest is some(fewest) { "{fewest}/{@most}" } else { "U/{@most}" }
}

// The grade with the lower top count is for larger shrimp. If that's the same, the narrower one
// counts as larger, since U/15 would otherwise leave 13/15 nothing.
pub spec fn Grade.is_larger_than(self, other: Grade) -> Bool {
  @most < other.most or (@most == other.most and (@fewest else 0) > (other.fewest else 0))
}

// A grade, with all that's needed to say which live animals make it.
pub data Sizing {
  grade: Grade,
  unit: CountUnit,
  cut_yield: Yield,
  ice: Glaze,  // on the pieces when they're counted
}

// The shrimp in the pound or kilogram that's counted, in ten-thousandths of a nanogram.
fn Sizing.counted_shrimp(self) -> i128 { i128(@unit.weight.nanograms) * (whole - @ice.units) }

// What each milligram of a live animal leaves in its piece, in the same unit.
fn Sizing.piece_per_milligram(self) -> i128 { i128(nanograms_per_milligram) * @cut_yield.units }

// Whether so many pieces, cut from animals of this weight, are enough to make up the pound or the
// kilogram once its ice is left out.
pub spec fn Sizing.fills_unit(self, pieces: Int, milligrams: Int) -> Bool {
  unit_nanograms = match @unit {
    :lb => 453_592_370_000
    :kg => 1_000_000_000_000
  }

  pieces * milligrams * 1_000_000 * @cut_yield.units >= unit_nanograms * (10_000 - @ice.units)
}

// The lightest animal, to the milligram, whose pieces run no more than `pieces` to the unit.
pub fn Sizing.live_grams(self, pieces: Count) -> Thousandths {
  claim @fills_unit(pieces, result.units) and not @fills_unit(pieces, result.units - 1)

  milligrams = @counted_shrimp().div_round(@piece_per_milligram() * pieces, :ceiling) else never
  Thousandths.units(Int(milligrams))
}

// Whether an animal makes this grade. Its count is rounded up to whole pieces, which closes the gap
// between 21/25 and 26/30 without ever passing an animal off as larger than it is.
pub fn Sizing.fits(self, animal: Grams) -> Bool {
  claim result
    == (@fills_unit(@grade.most, animal.units)
      and not @fills_unit((@grade.fewest else 1) - 1, animal.units))

  piece = @piece_per_milligram() * animal.units
  too_few = (@grade.fewest else 1) - 1
  piece * too_few < @counted_shrimp() <= piece * @grade.most
}

// No animal makes a grade while it's below the lightest weight that's reported for that grade.
pub proof fn never_too_light(sizing: Sizing, animal: Grams) {
  require sizing.fits(animal)

  claim animal >= sizing.live_grams(sizing.grade.most)
}

// Between neighbors such as 21/25 and 26/30, no animal makes both and none falls through.
pub proof fn neighbors_meet(larger: Sizing, next: Grade, animal: Grams) {
  require next.fewest is some(fewest) and fewest == larger.grade.most + 1

  spec smaller = Sizing { ..larger, grade: next }
  spec both = Sizing { ..larger, grade: Grade { fewest: larger.grade.fewest, most: next.most } }
  claim not (larger.fits(animal) and smaller.fits(animal))
  claim both.fits(animal) == (larger.fits(animal) or smaller.fits(animal))
}
