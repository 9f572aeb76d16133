import random
import ./helpers { example_farm, farm_text, random_indent }
import ./vocabulary { Meaning }

test "a cut has its yield, and may have a usual unit" {
  vocabulary = example_farm().vocabulary
  expect vocabulary.meaning("hlso") == Meaning.cut(Cut {
    code: "HLSO",
    meaning: "headless, shell on",
    cut_yield: 65,
    usual_unit: :lb,
  })

  expect vocabulary.meaning("pud") is some(:cut(Cut { usual_unit: none, .. }))
}

fn refusal(line: Str) -> Text {
  _ = parse_farm("currency USD\ncut A = 50% per lb: a cut\n{line}") catch BadLine(bad) {
    expect bad.number == 3
    return bad.reason
  }

  "accepted"
}

test "a mistake in the file is refused, with its line" {
  expect refusal("cut B = {each(0, 101)}%: b") == "a yield must be above 0% and at most 100%"
  expect refusal("cut B = 0.65: b") == "expected %, but found nothing"
  expect refusal("cut B = 65% per oz: b") == "expected lb or kg, but found \"oz\""
  expect refusal("cut B = 65% lb: b") == "expected a colon and the cut's meaning, but found \"lb\""
  expect refusal("cut B = 65%") == "the meaning is missing"
  expect refusal("term a = again") == "\"a\" is defined twice"
  expect refusal("term = nameless") == "the name is missing"
  expect refusal("alias KG = lb") == "\"KG\" is built in, and can't be redefined"
  expect refusal("alias B = B") == "\"b\" isn't defined above this line"
  expect refusal("alias B =") == "the alias stands for nothing"
  expect refusal("currency EUR") == "EUR needs its rate in USD"
  expect refusal("currency EUR = 0").starts_with("a rate must be above 0")
  expect refusal("grades B = 21/25") == "\"B\" hasn't been defined as a cut"
  expect refusal("grades A = 21/25 26") == "expected the / of a grade, but found nothing"
  expect refusal("yield A = 5").starts_with("a line must begin with")
}

test "an alias can't hide a comma that could begin a number" {
  expect refusal("alias usual ={each(",95 USD/lb", " 6x2kg (,5% glaze)")}")
    == "can't tell what \",\" means here"
  expect refusal(each("alias usual = 6x2kg,5% glaze", "grades A = 21/25 ,26/30")) == "accepted"
}

test "the farm's own currency is required" {
  expect parse_farm("currency EUR = 1.08") fails Unreadable { .. }
}

test "grades are put in order of size, and need a count unit" {
  text = "currency USD\ncut A = 50% per lb: a cut\ngrades A = 21/25, U/15, 16/20, 13/15, U/10"
  expect parse_farm(text).ladder(none).grades.map(grade => grade.code()).join(" ")
    == "U/10 13/15 U/15 16/20 21/25"
  expect parse_farm(text.replace(" per lb", "")) fails BadLine { number: 3, .. }
}

test "a cut's unit is read as it's written, and is that of its grades" {
  unit = each(CountUnit.all)
  text = "currency USD\ncut A = 62.5% {each("per ", "/")}{unit.name}: a cut\ngrades A = 21/25"
  ladder = parse_farm(text).ladder("a")
  expect ladder.cut == Cut { code: "A", meaning: "a cut", cut_yield: 62.5, usual_unit: unit }
  expect ladder.unit == unit
}

test "no word that an offer is read by can be redefined" {
  words = "g kg kgs oz lb lbs per pcs pieces ct count u x × % glaze glazed no net gross weight"
    + " frozen real block bag carton cartons min max pallet @ / - , ; : ( ) 10"
  for word in words.words() {
    expect refusal("term {word} = other") == "\"{word}\" is built in, and can't be redefined"
  }
}

test "a cut has one line of grades, and a rate is a plain number" {
  expect parse_farm(farm_text() + "grades H/L = 8/12") fails BadLine {
    reason: "HLSO already has grades",
    ..,
  }

  expect refusal("currency EUR = {each("1,08", "", "1.000000001")}").starts_with("a rate must be")
  expect parse_farm("currency USD").ladder(none) fails Unreadable { .. }
}

test "a buyer's name has to be one that can begin an offer, and is listed once" {
  expect refusal("buyer") == "the name is missing"
  expect refusal("buyer #1 Seafoods") == "a buyer's name can't begin with #"
  expect refusal("buyer {each("Acme:", "A:B", "Acme = a buyer", "Acme=", "=")}")
    == "a buyer's name can't have : or ="
  expect parse_farm("currency USD\nbuyer Peña Ltd\nbuyer  PEN\u{303}A\u{a0} ltd") fails BadLine {
    number: 3,
    ..,
  }
}

test "invisible characters before a line or a buyer's name make no difference" (seed: u64) {
  var rng = random.new(seed)
  indent = random_indent(edit rng)
  expect parse_farm(farm_text().replace("\n", "\n{indent}") + "buyer {indent}Acme")
    == parse_farm(farm_text() + "buyer Acme")
  expect refusal("buyer {indent}") == "the name is missing"
  expect refusal("buyer {indent}#1 Seafoods") == "a buyer's name can't begin with #"
}

test "listing a buyer defines no word, and clashes with none" {
  name = each("HLSO", "kg", "USD", "head on", "21", "Acme #2")
  text = each("buyer {name}\n{farm_text()}", "{farm_text()}buyer {name}")
  expect parse_farm(text).vocabulary == example_farm().vocabulary
}

test "a cut has the cost on its line, or else 0" {
  (text, cost) = each(("0", Money.units(0)), ("999999999.9999", Money.units(9_999_999_999_999)))
  costing = parse_farm(farm_text() + "cost {each("P&D", "pd")} = {text}")
  expect costing.costs.of_cut(costing.vocabulary.cut_named("P&D")) == cost
  expect costing.costs.of_cut(costing.vocabulary.cut_named("HLSO")) == 0.8
  expect costing.costs.of_cut(costing.vocabulary.cut_named("PUD")) == 0
}

test "a cost is a plain number, and comes once, below its cut" {
  value = each("", "=", "= -1", "= 1000000000", "= 0.00001", "= 0,80", "= USD 1", "= 1/kg")
  expect refusal("cost A {value}").starts_with("a cost must be 0 or more")
  expect refusal("cost B = 1\ncut B = 50%: b") == "\"B\" hasn't been defined as a cut"
  expect parse_farm(farm_text() + "cost P&D = 0\ncost PD = 0") fails BadLine {
    reason: "P&D already has a cost",
    ..,
  }
}
