// Tests that jumbled lines and the largest numbers can't crash reading, ranking or reporting.
import ./entries { read_entries }
import ./helpers { example_farm }
import ./ranking { rank }
import ./report

table Piece | text: Str {
  cut       | "HLSO"
  grade     | "21/25"
  under     | "U"
  slash     | "/"
  times     | "x"
  percent   | "%"
  glaze     | "99.99% glaze"
  zero      | "0"
  largest   | "999999999"
  huge      | "99999999999999999999"
  point     | "."
  kg        | "kg"
  pack      | "999999999x999999999.999kg"
  price     | "€999999999/"
  carton    | "carton"
  colon     | ":"
  space     | " "
  newline   | "\n"
}

test "any jumble of shorthand is decoded or flagged" (pieces: List<Piece>, noise: Text) {
  example = example_farm()
  text = "HOSO 1/999999999 " + pieces.map(piece => piece.text).join("") + "\n" + noise
  found = read_entries(example, text)
  expect report.decoded(example, found).lines().count(line => line.starts_with("Line "))
    == found.size
  expect not report.ranked(example, rank(found)).is_empty()
}

test "the largest numbers that can be read don't overflow" {
  example = example_farm()
  line = "HOSO 1/999999999 999999999x999999999.999kg €999999999.9999/carton"
  expect report.decoded(example, read_entries(example, line))
    .contains("with 999999998999000000.001 kg of shrimp")
}
