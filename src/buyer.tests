import random
import ./entries { Entry, read_entries }
import ./farm { Farm }
import ./farm_file { parse_farm }
import ./helpers {
  example_farm, example_farm_plus, farm_listing, flagged_for, reading_by, reading_of,
}
import ./market { random_parts }
import ./offer { Offer }
import ./shorthand

fn is_passed_over(farm: Farm, name: Str) -> Bool {
  read_entries(farm, "{name}: HOSO 21/25 @9/kg") is [Entry { reading: :offer(_), .. }]
}

test "a buyer's name is passed over" {
  expect reading_of("{each("Nord A/S 2", "PD Seafoods", "X")}: HLSO 21/25") is :offer(_)
}

test "glaze before a colon isn't taken for a name" {
  line = each("20% GLZ: HLSO 21/25", "HLSO 21/25 glaze: 20%", "HLSO: 21/25 20% glaze")
  expect reading_of(line) is :offer(found) and found.packing.glaze == 20
}

test "a basis, a unit or a currency before a colon isn't taken for a name" {
  head = each("NW", "FC")
  expect reading_of("{head}: HLSO 21/25 10% glaze") == reading_of("HLSO 21/25 10% glaze {head}")
  expect reading_of("{each("Acme (per kg)", "per catty", "EUR")}: HLSO 21/25 @9/kg")
    is :unreadable(_)
}

test "a count unit before the colon is never dropped with the name" {
  unit = each("kg", "kgs", "lb", "lbs", "g", "oz", "kilo")
  head = each("{unit}", "Acme {unit}", "Acme ({unit})", "Acme 500{unit}", "Acme A/S /500{unit}")
  expect reading_of("{head}: HLSO 21/25 @9/kg") is :unreadable(_)
}

test "an unknown unit after a slash is never dropped with the name" {
  head = each("Acme /catty", "Acme/catty", "/catty", "Acme pcs/block", "A/S/catty", "A/500", "A /")
  expect reading_of("{head}: HLSO 21/25 @9/kg") is :unreadable(_)
}

test "a slash needs an initial or a number on both sides to be part of a name" {
  head = each("Acme 40/catty", "Acme /t", "Acme (/t)", "Acme A/1")
  expect reading_of("{head}: HLSO 21/25 @9/kg") is :unreadable(_)
}

test "each word that sets a figure keeps the text before the colon, even by itself" {
  word = each("%", "glaze", "glazed", "net", "weight", "count", "per", "USD", "€")
  expect reading_of("Acme {word}: HLSO 21/25 10% glaze @9/kg") is :unreadable(_)
}

test "a name may have initials, a date or a word that sets no figure" {
  name = each("c/o Acme", "Acme 7/1/2027", "Frozen Block Co.", "Goz & Sons", "IQF", "")
  expect reading_of("{name}: HLSO 21/25 @9/kg") == reading_of("HLSO 21/25 @9/kg")
}

test "a date, a U or a name that has a grade in it is passed over" {
  name = each("7/1/2027", "1/7/27", "2027-01-07", "U", "7-11 Foods", "PD Seafoods 7/1/2027")
  expect reading_of("{name}: HLSO 21/25 @9/kg") == reading_of("HLSO 21/25 @9/kg")
}

test "a limit before the colon isn't taken for a name, but Max and Min are" {
  for head in ["Acme max 50 cartons", "Acme MIN50", "Acme max. 50 boxes", "Acme ｍａｘ ５０"] {
    expect reading_of("{head}: HLSO 21/25 6x2kg") is :unreadable(_)
  }

  for name in ["Max", "Min", "Max Foods 2", "2 Min", "Climax 5", "Cartons"] {
    expect reading_of("{name}: HLSO 21/25") == reading_of("HLSO 21/25")
  }
}

test "a pallet before the colon isn't taken for a name, but Pallet Foods is" {
  line = "HLSO 21/25 6x2kg"
  expect reading_of("pallet 40 cartons: {line}") == reading_of("{line} pallet 40 cartons")
  for head in [
    "Acme pallet 40 cartons",
    "Acme PALLET40",
    "Acme pallet 8 t",
    "Acme ｐａｌｌｅｔ ４０",
  ] {
    expect reading_of("{head}: {line}") is :unreadable(_)
  }

  for name in ["Pallet", "Pallet Foods 2", "2 Pallet", "Europallet 5"] {
    expect reading_of("{name}: {line}") == reading_of(line)
  }
}

test "a grade before the colon isn't taken for a name" {
  expect reading_of("21/25: HLSO $9/kg") == reading_of("HLSO 21/25 $9/kg")
  expect reading_of("21/25: HLSO 26/30 $9/kg") == :unreadable("the grade is given twice")
  expect reading_of("Acme HLSO 21/25: HOSO 30/40 $5/kg") is :unreadable(_)
}

test "no part of an offer is lost by putting a colon after it" (seed: u64) {
  var rng = random.new(seed)
  parts = random_parts(edit rng)
  line = parts.join(" ")
  expect reading_of(line) is :offer(_)
  for colon in 1..=parts.size {
    (head, tail) = (parts[..colon].join(" "), parts[colon..].join(" "))
    expect reading_of("{head}: {tail}") == reading_of(line)
    expect reading_of("{head}: {line}") is :unreadable(_)

    // One part may pass for some of a name, as in "PD Seafoods", but two can't.
    if colon > 1 { expect reading_of("Acme {head}: {line}") is :unreadable(_) }
  }
}

test "a unit, a glaze or a currency before the colon isn't dropped for its spelling" {
  head = each("(pounds)", "pounds", "(libras)", "㎏", "20 percent glazing", "20％ ice", "£")
  expect reading_of("Acme {head}: HOSO 21/25 @9/kg") is :unreadable(_)
}

test "a remark in brackets isn't passed over, whatever it says" (remark: List<Char>) {
  (open, close) = each(("(", ")"), ("[", "]"), ("\{", "}"), ("（", "）"), ("【", "】"))
  letters = remark.filter(c => unicode.is_letter(c)).map(c => "{c}").join("")
  expect not is_passed_over(example_farm(), "Acme {open}{letters}{close}")
}

test "no currency sign is passed over, and no other way to type what isn't" {
  example = example_farm()
  for code in 0..0x20000 {
    c = Char.of(u32(code)) else continue
    plain = unicode.nfkc("{c}")
    is_figure = unicode.category(c) is :currency_symbol
      or (plain != "{c}" and plain.is_ascii() and not is_passed_over(example, "Acme {plain} Ltd"))

    // A colon would end the name, so it isn't a way to type any of it.
    if is_figure and not plain.contains(":") { expect not is_passed_over(example, "Acme {c} Ltd") }
  }
}

test "no English word for a unit, the glaze or a currency is passed over" {
  words = "pound pounds kilo kilos kilogram kilograms kilogramme kilogrammes gram grams gramme"
    + " grammes ounce ounces catty catties percent pct glazing deglazed nett dollars euros"
  bare = parse_farm("currency USD\ncut HOSO = 100% per kg: whole")
  for word in words.words() { expect not is_passed_over(bare, "Acme {word} Ltd") }
}

test "ordinary names in any script are passed over" {
  name = each(
    "Acme (Thailand) Ltd",
    "Euro Ice & Sons™",
    "O'Neil-Smith, Inc.",
    "joe@acme.example",
    "\u{200e}Mariscos Pen\u{303}a 🦐",
    "ร้านกุ้งน้ำจืด",
    "ＡＢＣ水産",
  )
  expect is_passed_over(example_farm(), name)
}

test "a doubtful name is passed over once the farm file has it as a term" {
  name = each("Oz Seafoods", "J. G. Smith", "Smith/Jones", "Acme (UK)", "Pound & Sons")
  listed = example_farm_plus("term {name} = a buyer")
  expect not is_passed_over(example_farm(), name)
  expect is_passed_over(listed, name) and not is_passed_over(listed, "{name} (pounds)")
}

test "a limit isn't taken for a name because only the farm's word has an invisible character" {
  word = each("\u{200e}upto", "up\u{200c}to", "upto\u{200e}")
  marked = example_farm_plus("alias {word} = max")
  expect not is_passed_over(marked, "{each("", "\u{200e}")}upto 50 cartons")
  expect is_passed_over(marked, "Upto Foods")
}

test "how an accent is typed doesn't decide what's a name" {
  name = each("Cá Vàng", "Perú Mar", "É/S", "Ôg")
  expect is_passed_over(example_farm(), each(unicode.nfc(name), unicode.nfd(name)))
}

// Most of these mean something in an offer or in the farm file.
const name_words = "Acme Peña Straße Γαρίδες 水産 libras GBP £ $ EUR HOSO PD tail on IQF NW kg per"
  + " net 10% glaze 21/25 6x2kg @9/kg - (UK) A/S Co. Co . No#1 buyer"

fn random_name(edit rng: random.Rng) -> Text {
  choices = name_words.words().list()
  List.filled_by(rng.between(1, 3), _ => choices[rng.below(choices.size)]).join(" ")
}

// The same name in any case, with any spaces between its words and around them.
fn retyped(edit rng: random.Rng, name: Str) -> Text {
  var typed = ""
  for word in name.words() {
    typed += rng.choice([" ", "  ", "\t", "\u{a0}"]) else never
    typed += if rng.chance(0.5) { unicode.upper(word) } else { unicode.lower(word) }
  }

  typed + " ".repeat(rng.below(2))
}

test "a listed name never changes what its offer means, or gets it flagged" (seed: u64) {
  var rng = random.new(seed)
  names = Set.of(List.filled_by(8, _ => random_name(edit rng))).keys()
  listing = farm_listing(names.map(name => retyped(edit rng, name)))
  for name in names {
    line = random_parts(edit rng).join(" ")
    expect reading_of(line) is :offer(_)
    expect reading_by(listing, "{retyped(edit rng, name)}: {line}") == reading_of(line)
  }
}

test "once buyers are listed, every other line is read whole" (seed: u64) {
  var rng = random.new(seed)
  name = random_name(edit rng)
  (example, listing) = (example_farm(), farm_listing(["{name} Ltd"]))
  other = random_name(edit rng)
  for head in ["", name, other, "{name} Ltd {other}", "{other} {name} Ltd", "{name}Ltd"] {
    line = "{head}: {random_parts(edit rng).join(" ")}"
    match reading_by(listing, line) {
      :offer(found) => expect shorthand.read_offer(example, line) == found
      :unreadable(_) => expect shorthand.read_offer(example, line) fails _
    }
  }
}

test "a flag blames the name only if it has an unknown word, and the line can't be read" {
  (line, reason) = each(
    ("Acme\t Ltd. : HLSO 21/25", "\"Acme Ltd.\" isn't a listed buyer"),
    ("PD Seafoods: HLSO 21/25 glaze: 10%", "\"PD Seafoods\" isn't a listed buyer"),
    ("HLSO 21/25 jumbo glaze: 10%", "\"HLSO 21/25 jumbo glaze\" isn't a listed buyer"),
    ("head on, IQF: HLSO 21/25", "the cut is given twice"),
    ("Acme Ltd HLSO 21/25", "can't tell what \"acme\" means here"),
    ("Acme Ltd: Acme Ltd: HLSO 21/25", "can't tell what \"acme\" means here"),
    (": HLSO", "no grade is given"),
  )
  listing = farm_listing(["Acme Ltd"])
  expect reading_by(listing, line) == :unreadable(reason)
  expect reading_by(listing, "21/25 per catty: HLSO") is :offer(Offer { count_unit: none, .. })
}

test "a comma that could begin a number is passed over only in a listed name" {
  name = each("Acme ,5 Ltd", "Acme max ,50 cartons", "Acme max \u{200e},\u{200e}50 cartons")
  expect reading_of("{name}: HOSO 30/40") == flagged_for(',')
  expect is_passed_over(farm_listing([name]), name)
}
