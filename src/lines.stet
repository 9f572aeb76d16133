// Splits a file into lines. The farm file, offers and samples are all read this way.
import unicode
import ./invisible { trimmed }

pub data Line { number: Int, text: Text }

// The lines of a file, apart from blank ones and those that begin with #.
pub fn content_lines(text: Str) -> List<Line> {
  claim every j in 0..result.size {
    every i in 0..j { result[i].number < result[j].number }
  }

  var lines = List<Line>()
  plain = text.replace("\r\n", "\n")
  for index, raw in unicode.split_where(plain, is_line_end) {
    line = trimmed(raw)
    if line.is_empty() or line.starts_with("#") { continue }
    lines.push(Line { number: index + 1, text: line })
  }

  lines
}

// These are all of Unicode's line ends. With fewer, a comment could swallow the lines after it.
fn is_line_end(c: Char) -> Bool {
  c is '\n' | '\r' | '\u{b}' | '\u{c}' | '\u{85}' | '\u{2028}' | '\u{2029}'
}
