// Punctuation whose meaning depends on the spaces around it, which are gone once a line is split.
import unicode
import ./invisible { without_invisibles }
import ./unreadable { not_understood }

// The text from each minus sign up to the next. That's a dash that touches only what follows it.
pub fn after_minus_signs(text: Str) -> List<Text> {
  // There's more than one way to type a semicolon, and `split` takes them as the same.
  plain = unicode.nfc(text)
  after_marks(plain, is_dash, (left, right) => is_gap_before_dash(left) and not right.is_space())
}

// Whether the text has the likes of "30.", whose point is dropped when the text is split.
pub fn has_number_ending_in_point(text: Str) -> Bool {
  has_mark(text, '.', (left, right) => left.is_digit() and not right.is_digit())
}

// Refuses the likes of ",95", whose comma may be a decimal point but would pass for a separator.
pub fn refuse_leading_comma(text: Str) {
  if not text.has(',') { return }
  visible = without_invisibles(text)
  if has_mark(visible, ',', (left, right) => is_gap_before_comma(left) and right.is_digit()) {
    fail not_understood(",")
  }
}

// Most text is ASCII, which is quicker to test than to look up.
fn is_dash(c: Char) -> Bool {
  if c.utf8_size() == 1 { c == '-' } else { c == '−' or unicode.category(c) is :dash_punctuation }
}

// These two have to differ. Right after a comma or a semicolon, a dash is still a sign, as in
// "30/40;-$9/kg". But the owner has settled that a comma there is just one more separator.
fn is_gap_before_comma(c: Char) -> Bool { c.is_space() or c is ':' | '(' }
fn is_gap_before_dash(c: Char) -> Bool { is_gap_before_comma(c) or c is ',' | ';' }

fn has_mark(text: Str, sign: Char, is_between: fn(Char, Char) -> Bool) -> Bool {
  not after_marks(text, c => c == sign, is_between).is_empty()
}

// The text from each mark up to the next. A mark is a sign whose two neighbors pass `is_between`,
// and the ends of the text count as spaces.
fn after_marks(
  text: Str,
  is_sign: fn(Char) -> Bool,
  is_between: fn(Char, Char) -> Bool,
) -> List<Text> {
  var pieces = List<Text>(), left = Char(' ')
  for (at, c) in unicode.char_indices(text) {
    if is_sign(c) and is_between(left, char_or_space(text, at + c.utf8_size())) {
      pieces.push("")
    } else if edit pieces.last() is some(piece) {
      piece.push_char(c)
    }

    left = c
  }

  pieces
}

fn char_or_space(text: Str, at: Int) -> Char {
  if text.bytes.decode_char(at) is some((c, _)) { c } else { ' ' }
}
