import unicode
import ./farm_file { parse_farm }
import ./helpers { example_farm, example_farm_plus, flagged_for, reading_by, reading_of }

test "aliases are spelled out, and the longest name wins" {
  vocabulary = example_farm().vocabulary
  expect vocabulary.words_of("h/l NW US$9") == ["hlso", "net", "weight", "usd", "9"]
  expect vocabulary.words_of("PD tail on") == ["pdto"]
  expect vocabulary.words_of("PD tail") == ["p & d", "tail"]
}

test "an invisible character may be part of a farm's word" {
  joining = example_farm_plus("alias up\u{200c}to = max")
  line = "50 cartons: HOSO 30/40 10x2kg"
  expect reading_by(joining, "up\u{200c}to {line}") == reading_of("max {line}")
  expect reading_by(joining, "up\u{200c}to \u{200e}{line}") == flagged_for('\u{200e}')
}

test "an accented letter makes the same word, however it's typed" {
  for code in 0x80..0x3100 {
    c = Char.of(u32(code)) else continue
    (joined, apart) = ("q{c}z", unicode.nfd("q{c}z"))
    if joined == apart or not unicode.is_letter(c) { continue }
    for (defined, typed) in [(joined, apart), (apart, joined)] {
      file = "currency USD\ncut HOSO = 100% per kg: whole\nalias {defined} = max\n"
      expect reading_by(parse_farm(file), "{typed} 5 cartons: HOSO 30/40 1x2kg") is :offer(found)
        and found.limits.maximum is some(:cartons(5))
      expect parse_farm(file + "term {typed} = again") fails _
    }
  }
}

test "an accent counts in a word, but its order among others and its letter's case don't" {
  accented = example_farm_plus("alias l\u{1ed9}t = PUD\nalias \u{1f0} = PUD")
  for word in ["lo\u{323}\u{302}t", "lo\u{302}\u{323}t", "L\u{d4}\u{323}T", "J\u{30c}"] {
    expect reading_by(accented, "{word} 30/40") == reading_of("PUD 30/40")
  }

  expect reading_by(accented, "{each("lot", "lo\u{302}t")} 30/40") is :unreadable(_)
}
