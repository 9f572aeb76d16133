// Splits input into lines and words. The farm file, offers and samples are all read this way.
import unicode
import ./measures { Count, Percent, Quantity, Thousandths }
import ./sizing { Grade }

// Why a line can't be read.
pub data Unreadable { reason: Text }

// The same, for a line of a file that's no use unless all of it can be read.
pub data BadLine { number: Int, reason: Text }

pub fn not_understood(word: Str) -> Unreadable {
  Unreadable { reason: "can't tell what \"{word}\" means here" }
}

pub data Line { number: Int, text: Text }

// The lines of a file, apart from blank ones and those that begin with #.
pub fn content_lines(text: Str) -> List<Line> {
  claim every j in 0..result.size {
    every i in 0..j { result[i].number < result[j].number }
  }

  var lines = List<Line>()
  plain = text.replace("\r\n", "\n")
  for index, raw in unicode.split_where(plain, is_line_end) {
    line = trimmed(raw)
    if line.is_empty() or line.starts_with("#") { continue }
    lines.push(Line { number: index + 1, text: line })
  }

  lines
}

// A format character, such as a byte order mark or a left-to-right mark.
pub fn is_invisible(c: Char) -> Bool { unicode.category(c) is :format }

pub fn has_invisible(text: Str) -> Bool {
  not text.is_ascii() and text.chars.any(c => is_invisible(c))
}

pub fn without_invisibles(text: Str) -> Text { unicode.split_where(text, is_invisible).join("") }

// Drops the spaces around text. At its start, invisible characters count as spaces.
pub fn trimmed(text: Str) -> Str {
  (_, rest) = unicode.split_prefix_where(text, c => c.is_space() or is_invisible(c))
  unicode.trim(rest)
}

// These are all of Unicode's line ends. With fewer, a comment could swallow the lines after it.
fn is_line_end(c: Char) -> Bool {
  c is '\n' | '\r' | '\u{b}' | '\u{c}' | '\u{85}' | '\u{2028}' | '\u{2029}'
}

type Kind = space | number | letter | symbol

// A comma stays inside a number, so that 9,50 is refused and not read as 9 and then 50.
fn kind_of(c: Char, follows_number: Bool, precedes_digit: Bool) -> Kind {
  if c.is_digit() or (c is '.' | ',' and follows_number and precedes_digit) { return :number }
  if c.is_space() or (c == '.' and not precedes_digit) { return :space }
  if unicode.is_letter(c) { :letter } else { :symbol }
}

// Splits text into numbers, runs of letters and single symbols, in lower case. An accent gives the
// same words whether or not it's typed as its own character.
pub fn split(text: Str) -> List<Text> {
  chars = unicode.nfc(unicode.lower(text)).char_list()
  var words = List<Text>(), previous = Kind.space
  for index, c in chars {
    precedes_digit = chars.get(index + 1) is some(next) and next.is_digit()
    kind = kind_of(c, previous is :number, precedes_digit)
    if kind is not :space {
      if kind != previous or kind is :symbol { words.push("") }
      words[words.size - 1].push_char(c)
    }

    previous = kind
  }

  words
}

// The text from each minus sign up to the next. That's a dash that touches only what follows it,
// which can't be seen once the text is split.
pub fn after_minus_signs(text: Str) -> List<Text> {
  chars = unicode.nfc(text).char_list()
  var pieces = List<Text>(), previous = Char(' ')
  for index, c in chars {
    is_minus = (c == '−' or unicode.category(c) is :dash_punctuation)
      and (previous.is_space() or previous is ',' | ';' | ':' | '(')
      and chars.get(index + 1) is some(next)
      and not next.is_space()
    if is_minus { pieces.push("") } else if edit pieces.last() is some(piece) { piece.push_char(c) }

    previous = c
  }

  pieces
}

// Whether the text has the likes of "30.", whose point is dropped when the text is split.
pub fn has_number_ending_in_point(text: Str) -> Bool {
  for at, byte in text.bytes {
    if byte == '.' and has_digit_at(text, at - 1) and not has_digit_at(text, at + 1) { return true }
  }

  false
}

// Whether the text has the likes of ",95", whose comma passes for a separator once the text is
// split.
pub fn has_leading_comma(text: Str) -> Bool {
  if not text.has(',') { return false }
  visible = without_invisibles(text)
  var previous = Char(' ')
  for (at, c) in unicode.char_indices(visible) {
    follows_gap = previous.is_space() or previous is ':' | '('
    if c == ',' and follows_gap and has_digit_at(visible, at + 1) { return true }
    previous = c
  }

  false
}

fn has_digit_at(text: Str, at: Int) -> Bool { text.get(at) is some(byte) and byte.is_digit() }

pub fn is_number(word: Str) -> Bool { has_digit_at(word, 0) }

// The words of a line that haven't been read yet.
pub type Words { items: List<Text>, at: Size = 0 }

pub fn Words.new(take items: List<Text>) -> Words { Words { items } }

pub fn Words.is_at_end(self) -> Bool { @at >= @items.size }

// Past the end of the line, the word is empty.
pub fn Words.peek(self, ahead: Size = 0) -> Str {
  if @at + ahead < @items.size { @items[@at + ahead] } else { "" }
}

pub fn Words.skip(edit self, count: Size = 1) { @at += count }

// Reads the next word if it's one of `choices`.
pub fn Words.eat(edit self, choices: [Str]) -> Bool {
  is_found = choices.has(@peek())
  if is_found { @skip() }
  is_found
}

// The failure for when the next word isn't what's `wanted`.
pub fn Words.expected(self, wanted: Str) -> Unreadable {
  found = if @is_at_end() { "nothing" } else { "\"{@peek()}\"" }
  Unreadable { reason: "expected {wanted}, but found {found}" }
}

pub fn Words.read_count(edit self) -> Count {
  wanted = "a whole number from 1 to 999999999"
  number = @peek().to_int() else fail @expected(wanted)
  count = Count.of(number) else fail @expected(wanted)
  @skip()
  count
}

pub fn Words.read_quantity(edit self) -> Quantity {
  wanted = "a weight such as 1.8, above 0 and below a billion, with at most 3 decimals"
  number = Thousandths.read(@peek()) else fail @expected(wanted)
  quantity = Quantity.of(number) else fail @expected(wanted)
  @skip()
  quantity
}

pub fn Words.read_percent(edit self) -> Percent {
  percent = Percent.read(@peek()) else fail @expected("a percentage with at most 2 decimals")
  @skip()
  if not @eat(["%"]) { fail @expected("%") }
  percent
}

pub fn Words.begins_grade(self) -> Bool {
  @peek() == "u" or (is_number(@peek()) and @peek(1) is "/" | "-" and is_number(@peek(2)))
}

// Reads 21/25, 21-25, U/15, U-15 or U15.
pub fn Words.read_grade(edit self) -> Grade {
  if @eat(["u"]) {
    _ = @eat(["/", "-"])
    return Grade { fewest: none, most: @read_count() }
  }

  fewest = @read_count()
  if not @eat(["/", "-"]) { fail @expected("the / of a grade") }
  most = @read_count()
  if fewest > most {
    fail Unreadable { reason: "the grade {fewest}/{most} runs backward" }
  }

  Grade { fewest, most }
}
