import ./helpers { head_on }

fn headless(fewest: Count?, most: Count) -> Sizing {
  Sizing { grade: Grade { fewest, most }, unit: :lb, cut_yield: 65, ice: 0 }
}

test "a count becomes a live weight by the cut's yield" {
  expect headless(21, 25).live_grams(25) == 27.914  // 453.59237 / 25 / 0.65 = 27.9134
  expect headless(21, 25).live_grams(21) == 33.231
  expect head_on(40, 50).live_grams(50) == 20
}

test "pieces that are counted with their ice come from lighter animals" {
  expect Sizing { ..head_on(40, 50), ice: 20 }.live_grams(50) == 16
}

test "an animal exactly on a boundary makes the grade, and one a milligram short doesn't" {
  expect head_on(41, 50).fits(20) and not head_on(51, 60).fits(20)
  expect head_on(51, 60).fits(19.999) and not head_on(41, 50).fits(19.999)
}

test "a U grade has no heaviest animal" {
  expect headless(none, 15).fits(999_999_999.999)
  expect not headless(none, 15).fits(46.5)
}
