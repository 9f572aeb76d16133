// Splits a line into words.
import unicode

type Kind = space | number | letter | symbol

// A comma stays inside a number, so that 9,50 is refused and not read as 9 and then 50.
fn kind_of(c: Char, follows_number: Bool, precedes_digit: Bool) -> Kind {
  if c.is_digit() or (c is '.' | ',' and follows_number and precedes_digit) { return :number }
  if c.is_space() or (c == '.' and not precedes_digit) { return :space }
  if unicode.is_letter(c) { :letter } else { :symbol }
}

// Splits text into numbers, runs of letters and single symbols, in lower case. An accent gives the
// same words whether or not it's typed as its own character.
pub fn split(text: Str) -> List<Text> {
  chars = unicode.nfc(unicode.lower(text)).char_list()
  var words = List<Text>(), previous = Kind.space
  for index, c in chars {
    precedes_digit = chars.get(index + 1) is some(next) and next.is_digit()
    kind = kind_of(c, previous is :number, precedes_digit)
    if kind is not :space {
      if kind != previous or kind is :symbol { words.push("") }
      words[words.size - 1].push_char(c)
    }

    previous = kind
  }

  words
}

pub fn is_number(word: Str) -> Bool { word.get(0) is some(byte) and byte.is_digit() }
