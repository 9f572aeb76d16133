// Characters that can't be seen, which come along when text is pasted or files are joined.
import unicode

// A format character, such as a byte order mark or a left-to-right mark.
pub fn is_invisible(c: Char) -> Bool { unicode.category(c) is :format }

pub fn has_invisible(text: Str) -> Bool {
  not text.is_ascii() and text.chars.any(c => is_invisible(c))
}

pub fn without_invisibles(text: Str) -> Text { unicode.split_where(text, is_invisible).join("") }

// Drops the spaces around text. At its start, invisible characters count as spaces.
pub fn trimmed(text: Str) -> Str {
  (_, rest) = unicode.split_prefix_where(text, c => c.is_space() or is_invisible(c))
  unicode.trim(rest)
}
