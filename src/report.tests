import ./entries { read_entries }
import ./helpers { example_farm_plus }
import ./ranking { rank }

// Tries each kind of reason that quotes an offer, in both of the places that print one.
fn expect_quoted_as(farm: Farm, c: Char, shown: Str) {
  found = read_entries(farm, "HLSO {c}21/25\nHLSO 21/25 6x2{c} kg\nA{c}cme{c}: HLSO 21/25")
  for output in [decoded(farm, found), ranked(farm, rank(found))] {
    unknown = output.count(" can't tell what \"{shown}\" means here\n")
    in_pack = output.count(" expected the pack's kg, g, lb or oz, but found \"{shown}\"\n")
    expect (unknown, in_pack) == if unicode.category(c) is :format { (2, 0) } else { (1, 1) }
    expect output.contains(" \"A{shown}cme{shown}\" isn't a listed buyer\n")
  }
}

test "a reason shows every format character by its code, and visible ones as they are" {
  listing = example_farm_plus("buyer Acme")
  for code in 0..=0x10ffff {
    c = Char.of(u32(code)) else continue
    if unicode.category(c) is :format {
      expect_quoted_as(listing, c, "<U+{code.hex(4).upper_ascii()}>")
    }
  }

  expect_quoted_as(listing, '\u{ad}', "<U+00AD>")
  expect_quoted_as(listing, '\u{e007f}', "<U+E007F>")
  for c in "?ñ£虾🦐".chars { expect_quoted_as(listing, c, "{c}") }
}
