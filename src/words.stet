// Reads a line's words in order, and the numbers and grades that they spell.
import ./measures { Count, Percent, Quantity, Thousandths }
import ./sizing { Grade }
import ./splitting { is_number }
import ./unreadable { Unreadable }

// The words of a line that haven't been read yet.
pub type Words { items: List<Text>, at: Size = 0 }

pub fn Words.new(take items: List<Text>) -> Words { Words { items } }

pub fn Words.is_at_end(self) -> Bool { @at >= @items.size }

// Past the end of the line, the word is empty.
pub fn Words.peek(self, ahead: Size = 0) -> Str {
  if @at + ahead < @items.size { @items[@at + ahead] } else { "" }
}

pub fn Words.skip(edit self, count: Size = 1) { @at += count }

// Reads the next word if it's one of `choices`.
pub fn Words.eat(edit self, choices: [Str]) -> Bool {
  is_found = choices.has(@peek())
  if is_found { @skip() }
  is_found
}

// The failure for when the next word isn't what's `wanted`.
pub fn Words.expected(self, wanted: Str) -> Unreadable {
  found = if @is_at_end() { "nothing" } else { "\"{@peek()}\"" }
  Unreadable { reason: "expected {wanted}, but found {found}" }
}

pub fn Words.read_count(edit self) -> Count {
  wanted = "a whole number from 1 to 999999999"
  number = @peek().to_int() else fail @expected(wanted)
  count = Count.of(number) else fail @expected(wanted)
  @skip()
  count
}

pub fn Words.read_quantity(edit self) -> Quantity {
  wanted = "a weight such as 1.8, above 0 and below a billion, with at most 3 decimals"
  number = Thousandths.read(@peek()) else fail @expected(wanted)
  quantity = Quantity.of(number) else fail @expected(wanted)
  @skip()
  quantity
}

pub fn Words.read_percent(edit self) -> Percent {
  percent = Percent.read(@peek()) else fail @expected("a percentage with at most 2 decimals")
  @skip()
  if not @eat(["%"]) { fail @expected("%") }
  percent
}

pub fn Words.begins_grade(self) -> Bool {
  @peek() == "u" or (is_number(@peek()) and @peek(1) is "/" | "-" and is_number(@peek(2)))
}

// Reads 21/25, 21-25, U/15, U-15 or U15.
pub fn Words.read_grade(edit self) -> Grade {
  if @eat(["u"]) {
    _ = @eat(["/", "-"])
    return Grade { fewest: none, most: @read_count() }
  }

  fewest = @read_count()
  if not @eat(["/", "-"]) { fail @expected("the / of a grade") }
  most = @read_count()
  if fewest > most {
    fail Unreadable { reason: "the grade {fewest}/{most} runs backward" }
  }

  Grade { fewest, most }
}
