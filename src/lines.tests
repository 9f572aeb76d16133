import random
import ./helpers { random_indent }

test "lines keep their numbers past comments and blanks" {
  expect content_lines("\u{feff}# note\r\n\r\n a \r\n") == [Line { number: 3, text: "a" }]
}

// Every way that Unicode ends a line.
table LineEnd | text: Str {
  lf          | "\n"
  cr_lf       | "\r\n"
  cr          | "\r"
  vertical    | "\u{b}"
  page        | "\u{c}"
  next_line   | "\u{85}"
  line        | "\u{2028}"
  paragraph   | "\u{2029}"
}

type LineKind = blank | comment | content

test "each line with content is kept, with its number, however the lines end" (
  lines: List<(LineKind, LineEnd)>,
) {
  var file = "", wanted = List<Line>()
  for index, (kind, end) in lines {
    text = "line\t#{index}\u{a0}of the file"
    match kind {
      :blank => file += " "
      :comment => file += " # {text}"
      :content => {
        file += text
        wanted.push(Line { number: index + 1, text })
      }
    }

    file += end.text
  }

  expect content_lines(file) == wanted
  expect content_lines(file + "last") == wanted + [Line { number: lines.size + 1, text: "last" }]
}

test "invisible characters at the start of any line make no difference" (seed: u64) {
  var rng = random.new(seed)
  var lines: List<Text> = [
    "",
    "#",
    "# Gone: HOSO 30/40",
    "> # Gone:",
    "30 31",
    "a\u{200e} b\u{200b}",
  ]
  rng.shuffle(edit lines)
  found = content_lines(lines.map(line => random_indent(edit rng) + line).join("\n"))
  expect found == content_lines(lines.join("\n"))
  expect found.map(line => line.text).sorted() == ["30 31", "> # Gone:", "a\u{200e} b\u{200b}"]
}
