test "weights may be in a row or a column" {
  expect read_sample("# pond 4\n28.5 30g, 31 g; 9\n12.125\n") == [28.5, 30, 31, 9, 12.125]
}

test "one bad weight refuses the sample" {
  weight = each("0", "-3", "28,5", ".5", "1 oz", "1e3", "2.0001", "28-30")
  expect read_sample("30\n{weight}") fails BadLine { number: 2, .. }
  expect read_sample("# nothing") fails Unreadable { .. }
}

test "a weight in another unit isn't taken for grams" {
  expect read_sample("30 {each("kg", "lb", "oz", "mg")}") fails BadLine { number: 1, .. }
}

table Ending | text: Str {
  space      | " "
  comma      | ", "
  semicolon  | ";"
  unit       | "g "
  unit_point | " g. "
  full_stop  | "g.\n"
  line_end   | "\n"
  comment    | "\n# Pond 4.\n"
}

fn sample_text(weights: [(Grams, Ending)]) -> Text {
  weights.map(((weight, ending)) => short_text(weight) + ending.text).join("")
}

test "a point at the end of any number refuses the sample, and no other point does" (
  weights: List<(Grams, Ending)>,
) {
  // Without as many again of the heaviest, the sample could be refused for its weights.
  heaviest = weights.max_by(((weight, _)) => weight) else return
  sampled = weights + List.filled(weights.size, heaviest)
  expect read_sample(sample_text(sampled)) == sampled.map(((weight, _)) => weight)
  for index, (weight, ending) in weights {
    (head, tail) = (sample_text(sampled[..index]), sample_text(sampled[index + 1..]))
    animals = read_sample("{head}{short_text(weight)}.{ending.text}{tail}") catch BadLine(bad) {
      expect bad.number == head.count("\n") + 1
      continue
    }

    panic("the sample was read as {animals}")
  }
}

test "a comma that could begin any weight refuses the sample" (weight: Grams, ending: Ending) {
  (first, second) = (short_text(weight) + ending.text, short_text(weight))
  expect read_sample("{first}{each("", "\u{a0}")},{second}") fails BadLine { .. }
  expect read_sample("{second}g,{second} , {second}") == [weight, weight, weight]
}

test "the first weight that's too heavy is named, unless a line can't be read" {
  text = "30 31\n\n29 200.50\n900 28\n"
  expect read_sample(text) fails BadLine {
    number: 3,
    reason: "200.5 g is more than five times the median, 31 g",
  }

  expect read_sample(text + each("28,5", "30. 29")) fails BadLine { number: 5, .. }
}
