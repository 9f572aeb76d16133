import ./entries { read_entries }
import ./helpers { example_farm }

fn ranked(lines: [Str]) -> Ranking { rank(read_entries(example_farm(), lines.join("\n"))) }

test "the highest quote isn't the best offer, and ties keep their order" {
  found = ranked([
    "PD 31/40 $12/kg",             // 6.24 per live kg
    "HLSO 21/25 $10/kg",           // 6.50
    "HOSO 30/40 €6.10/kg",         // 6.588
    "HLSO 21/25 10% glaze $9/kg",  // 6.50
  ])
  expect found.bids.map(bid => bid.line) == [3, 2, 4, 1]
}

test "an offer with its count unit before the colon isn't ranked by the cut's usual unit" {
  found = ranked(["Acme /500g: HLSO 21/25 @9/kg"])
  expect found.bids.is_empty() and found.left_out.size == 1
}

test "each offer that can't be compared is left out, with its reason" {
  found = ranked([
    "PUD 41/50 $99/kg",
    "HLSO 21/25 per catty $99/kg",
    "HLSO 21/25",
    "HLSO 21/25 1x0.001g 99% glaze $999999999/block",
    "HLSO",
  ])
  expect found.bids.is_empty()
  expect found.left_out.map(left => left.flag) == [
    :unknown_count_unit,
    :unknown_count_unit,
    :no_price,
    :price_too_large,
    :unreadable("no grade is given"),
  ]
}
