import ./splitting { split }

fn grade_in(text: Str) -> Grade {
  var words = Words(split(text))
  words.read_grade()
}

test "a grade reads back from its code" (grade: Grade) { expect grade_in(grade.code()) == grade }

test "a grade may have a dash or a U, and a malformed one is refused" {
  expect grade_in("21-25").code() == "21/25"
  expect grade_in(each("U15", "u-15")).code() == "U/15"
  expect grade_in(each("25/21", "0/5", "21", "21/", "2.5/3", "1/1000000000")) fails Unreadable {
    ..,
  }
}
