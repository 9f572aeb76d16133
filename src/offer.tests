const six_blocks = Pack { blocks: 6, quantity: 1.8, unit: :kg }

fn headless(packing: Packing) -> Offer {
  cut = Cut { code: "HLSO", meaning: "headless", cut_yield: 65, usual_unit: :lb }
  Offer { cut, grade: Grade { fewest: 21, most: 25 }, count_unit: :lb, packing, price: none }
}

fn live_price(packing: Packing, amount: Amount, lot: Lot, rate: Rate = 1) -> Money? {
  headless(packing).per_live_kilogram(Price { amount, currency: Currency { code: "X", rate }, lot })
}

test "a price is spread over the live weight that makes the cut" {
  expect live_price(Packing {}, 10, :weight(:kg)) == 6.5
  expect live_price(Packing {}, 4, :weight(:lb)) == 5.732
  expect live_price(Packing {}, 10, :weight(:kg), rate: 1.08) == 7.02
}

test "a price for glazed weight buys less shrimp, however the lot is named" {
  glazed = Packing { glaze: 10 }
  expect live_price(glazed, 9, :weight(:kg)) == 6.5
  expect live_price(glazed, 16.2, :block(six_blocks)) == 6.5
  expect live_price(glazed, 97.2, :carton(six_blocks)) == 6.5
  expect glazed.shrimp_grams(six_blocks) == 9720
}

test "glaze isn't taken off a weight that is already net" {
  net = Packing { glaze: 10, weighed: :deglazed }
  expect live_price(net, 10, :weight(:kg)) == 6.5
  expect net.shrimp_grams(six_blocks) == 10_800
}

test "glaze changes the size only in a frozen count" {
  expect headless(Packing { glaze: 10 }).sizing()?.ice == 0
  expect headless(Packing { glaze: 10, counted: :glazed }).sizing()?.ice == 10
}

test "a price too large to hold is none" {
  speck = Pack { blocks: 1, quantity: 0.001, unit: :g }
  expect live_price(Packing { glaze: 99.99 }, 999_999_999, :block(speck), 999_999_999) is none
}
