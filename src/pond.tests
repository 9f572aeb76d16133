import ./helpers { head_on }

test "an animal's share is by weight, and shares are added before they're rounded" {
  pond = Pond([30, 20, 20, 25], 1000)
  expect pond.grams() == 1000
  expect pond.grams_fitting(head_on(41, 50)) == 421
  expect pond.grams_fitting(head_on(30, 40)) == 578
  for count in [10, 45, 90] { expect pond.grams_fitting(head_on(count, count)) == 0 }
}

test "the lightest animals that fit are drawn first, and a share may be split" {
  var pond = Pond([30, 10, 20, 40], 1000)
  expect pond.draw(head_on(25, 50), 250)
    == [Batch { weight: 20, parts: 200 * 100_000 }, Batch { weight: 30, parts: 50 * 100_000 }]
  expect pond.grams_fitting(head_on(41, 50)) == 0
  expect pond.grams_fitting(head_on(30, 40)) == 250
  expect pond.grams() == 750
}

test "discarding a grade leaves no fraction of it" {
  var pond = Pond([20, 10, 30, 10], 2)
  pond.discard(head_on(41, 50))
  expect pond.grams() == 1
  pond.discard(head_on(30, 40))
  expect pond.grams() == 0
}
