import random
import unicode
import ./helpers {
  example_farm, example_farm_plus, farm_listing, flagged_for, random_invisible, reading_by,
  reading_of,
}
import ./market { random_parts }

test "a # inside a line doesn't make it a comment" {
  expect read_entries(example_farm(), "Acme #2: HLSO 21/25\nHLSO 21/25 # net weight")
    is [Entry { reading: :offer(_), .. }, Entry { reading: :unreadable(_), .. }]
}

test "wherever an invisible character goes, the offer is flagged or means the same" (seed: u64) {
  var rng = random.new(seed)
  joining = example_farm_plus("alias up\u{200c}to = max")
  parts = random_parts(edit rng)
    .map(part => if rng.chance(0.5) { part.replace("max", "up\u{200c}to") } else { part })
  line = "{rng.choice(["", "Acme "]) else never}{parts[0]}: {parts[1..].join(" ")}"
  plain = reading_by(joining, line)
  for (at, _) in unicode.char_indices(line) {
    marked = "{line[..at]}{random_invisible(edit rng)}{line[at..]}"
    reading = reading_by(joining, marked)
    expect reading is :unreadable(_) or reading == plain
  }
}

test "the first invisible character after the name is the reason, whatever else is wrong" (
  seed: u64,
) {
  var rng = random.new(seed)
  name = "Acme{random_invisible(edit rng)}"
  listing = farm_listing(if rng.chance(0.5) { [name] } else { [] })
  line =
    (rng.choice(["", "jumbo ", "HOSO ", "-$9/kg "]) else never) + random_parts(edit rng).join(" ")
  for (at, _) in unicode.char_indices("{line} ") {
    (first, second) = (random_invisible(edit rng), random_invisible(edit rng))
    marked = "{name}:{line[..at]}{first}{line[at..]}"
    expect read_entries(listing, "{marked}\n{marked}{second}").map(entry => entry.reading)
      == [flagged_for(first), flagged_for(first)]
  }
}

test "an unlisted buyer is a reason before an invisible character is" {
  expect reading_by(farm_listing(["Acme"]), "Nord: HOSO \u{200e}30/40")
    == :unreadable("\"Nord\" isn't a listed buyer")
}

test "a comma only separates parts, unless it could begin a number" (seed: u64) {
  var rng = random.new(seed)
  parts = random_parts(edit rng)
  listing = farm_listing(if rng.chance(0.5) { ["Acme"] } else { [] })
  plain = reading_of(parts.join(" "))
  has_other_flag = plain is :offer(Offer { count_unit: none, .. })
  for index, part in parts {
    (head, tail) = (parts[..index].join(" "), parts[index..].join(" "))
    wanted = if part[0].is_digit() and not has_other_flag { flagged_for(',') } else { plain }
    for gap in [" ", "\t", "\u{a0}", ":", "("] {
      expect read_entries(listing, "Acme: {head}{gap},{tail}\nAcme: {head}{gap}, {tail}")
          .map(entry => entry.reading)
        == [wanted, plain]
    }

    for start in ["", "\u{200e}", "Acme:"] {
      expect reading_by(listing, "{start},{tail} {head}") == wanted
    }

    expect reading_by(listing, "{head} IQF,{tail}") == reading_of("{head} IQF {tail}")
  }
}

test "a comma that could begin a number is the reason only if there's no other" {
  expect reading_of("HOSO 30/40 ,95 USD/lb jumbo")
    == :unreadable("can't tell what \"jumbo\" means here")
  expect reading_of("30/40 ,95 USD/lb") == :unreadable("no cut is given")
  expect reading_of("PUD 30/40 ,95 USD/lb") is :offer(Offer { count_unit: none, .. })
  expect reading_of("HOSO 30/40 ,5% glaze") == flagged_for(',')
}
