import ./helpers { example_farm }

test "a cut has its yield, and may have a usual unit" {
  vocabulary = example_farm().vocabulary
  expect vocabulary.meaning("hlso") == Meaning.cut(Cut {
    code: "HLSO",
    meaning: "headless, shell on",
    cut_yield: 65,
    usual_unit: :lb,
  })

  expect vocabulary.meaning("pud") is some(:cut(Cut { usual_unit: none, .. }))
}

test "aliases are spelled out, and the longest name wins" {
  vocabulary = example_farm().vocabulary
  expect vocabulary.words_of("h/l NW US$9") == ["hlso", "net", "weight", "usd", "9"]
  expect vocabulary.words_of("PD tail on") == ["pdto"]
  expect vocabulary.words_of("PD tail") == ["p & d", "tail"]
}

fn refusal(line: Str) -> Text {
  _ = Farm.parse("currency USD\ncut A = 50% per lb: a cut\n{line}") catch BadLine(bad) {
    expect bad.number == 3
    return bad.reason
  }

  "accepted"
}

test "a mistake in the file is refused, with its line" {
  expect refusal("cut B = {each(0, 101)}%: b") == "a yield must be above 0% and at most 100%"
  expect refusal("cut B = 0.65: b") == "expected %, but found nothing"
  expect refusal("cut B = 65% per oz: b") == "expected lb or kg, but found \"oz\""
  expect refusal("cut B = 65% lb: b") == "expected a colon and the cut's meaning, but found \"lb\""
  expect refusal("cut B = 65%") == "the meaning is missing"
  expect refusal("term a = again") == "\"a\" is defined twice"
  expect refusal("term = nameless") == "the name is missing"
  expect refusal("alias KG = lb") == "\"KG\" is built in, and can't be redefined"
  expect refusal("alias B = B") == "\"b\" isn't defined above this line"
  expect refusal("alias B =") == "the alias stands for nothing"
  expect refusal("currency EUR") == "EUR needs its rate in USD"
  expect refusal("currency EUR = 0").starts_with("a rate must be above 0")
  expect refusal("grades B = 21/25") == "\"B\" hasn't been defined as a cut"
  expect refusal("grades A = 21/25 26") == "expected the / of a grade, but found nothing"
  expect refusal("yield A = 5").starts_with("a line must begin with")
}

test "the farm's own currency is required" {
  expect Farm.parse("currency EUR = 1.08") fails Unreadable { .. }
}

test "grades are put in order of size, and need a count unit" {
  text = "currency USD\ncut A = 50% per lb: a cut\ngrades A = 21/25, U/15, 16/20, 13/15, U/10"
  expect Farm.parse(text).ladder(none).grades.map(grade => grade.code()).join(" ")
    == "U/10 13/15 U/15 16/20 21/25"
  expect Farm.parse(text.replace(" per lb", "")) fails BadLine { number: 3, .. }
}
