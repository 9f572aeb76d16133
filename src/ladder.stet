// The grades that the farm sells, in the order that animals are tried against them.
import ./measures { CountUnit }
import ./offer { Cut }
import ./sizing { Grade }

// The grades that a cut is sold in, from the largest shrimp down.
pub type Ladder {
  pub readonly cut: Cut,
  pub readonly unit: CountUnit,
  pub readonly grades: List<Grade>,
}
  claim every j in 0..@grades.size {
    every i in 0..j { not @grades[j].is_larger_than(@grades[i]) }
  }

// Where grades overlap the first one wins, and that mustn't depend on the order in the file.
pub fn Ladder.new(cut: Cut, unit: CountUnit, grades: [Grade]) -> Ladder {
  claim result.cut == cut and result.unit == unit and is_permutation(result.grades, grades)

  Ladder { cut, unit, grades: grades.sorted_by(grade => (grade.most, -(grade.fewest else 0))) }
}

// The order that the file lists the grades in makes no difference.
pub proof fn file_order_is_ignored(cut: Cut, unit: CountUnit, grades: [Grade], shuffled: [Grade]) {
  require is_permutation(grades, shuffled)

  claim Ladder(cut, unit, grades).grades == Ladder(cut, unit, shuffled).grades
}
