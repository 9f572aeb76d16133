import ./helpers { head_on }

test "an animal that fits two grades goes only to the first" {
  // 25 g is exactly 40 to the kilogram, and 20 g is exactly 50.
  sizings = [head_on(30, 40), head_on(40, 50)]
  fit = share_out([1, 2], sizings, [25, 24.999, 20, 19.999, 25, 50])
  expect fit.shares.map(share => share.outlet) == [1, 2]
  expect fit.shares[0].animals == [25, 25] and fit.shares[1].animals == [24.999, 20]
  expect fit.ungraded == [19.999, 50]
}
