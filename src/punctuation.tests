test "after a space, a colon or a bracket that opens, a dash is a sign and a comma is refused" {
  gap = each("", "a ", "a\u{a0}", "a:", "a(")
  expect after_minus_signs("{gap}-9") == ["9"]
  expect refuse_leading_comma("{gap},9") fails _
}

test "after a comma or a semicolon, a dash is a sign but a comma is a separator" {
  gap = each("a,", "a;", "a\u{37e}")
  expect after_minus_signs("{gap}-9") == ["9"]
  expect refuse_leading_comma("{gap},9") succeeds
}

test "after a word, a dash or a bracket that closes, a dash and a comma are both separators" {
  start = each("a", "a-", "a)")
  expect after_minus_signs("{start}-9").is_empty()
  expect refuse_leading_comma("{start},9") succeeds
}
