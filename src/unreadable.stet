// How reading fails.

// Why a line can't be read.
pub data Unreadable { reason: Text }

// The same, for a line of a file that's no use unless all of it can be read.
pub data BadLine { number: Int, reason: Text }

pub fn not_understood(word: Str) -> Unreadable {
  Unreadable { reason: "can't tell what \"{word}\" means here" }
}
