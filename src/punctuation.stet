// Punctuation whose meaning depends on the spaces around it, which are gone once a line is split.
import unicode
import ./invisible { without_invisibles }

// The text from each minus sign up to the next. That's a dash that touches only what follows it,
// which can't be seen once the text is split.
pub fn after_minus_signs(text: Str) -> List<Text> {
  chars = unicode.nfc(text).char_list()
  var pieces = List<Text>(), previous = Char(' ')
  for index, c in chars {
    is_minus = (c == '−' or unicode.category(c) is :dash_punctuation)
      and (previous.is_space() or previous is ',' | ';' | ':' | '(')
      and chars.get(index + 1) is some(next)
      and not next.is_space()
    if is_minus { pieces.push("") } else if edit pieces.last() is some(piece) { piece.push_char(c) }

    previous = c
  }

  pieces
}

// Whether the text has the likes of "30.", whose point is dropped when the text is split.
pub fn has_number_ending_in_point(text: Str) -> Bool {
  for at, byte in text.bytes {
    if byte == '.' and has_digit_at(text, at - 1) and not has_digit_at(text, at + 1) { return true }
  }

  false
}

// Whether the text has the likes of ",95", whose comma passes for a separator once the text is
// split.
pub fn has_leading_comma(text: Str) -> Bool {
  if not text.has(',') { return false }
  visible = without_invisibles(text)
  var previous = Char(' ')
  for (at, c) in unicode.char_indices(visible) {
    follows_gap = previous.is_space() or previous is ':' | '('
    if c == ',' and follows_gap and has_digit_at(visible, at + 1) { return true }
    previous = c
  }

  false
}

fn has_digit_at(text: Str, at: Int) -> Bool { text.get(at) is some(byte) and byte.is_digit() }
