test "words need no spaces between them" {
  expect split("HLSO21/25 6x1.8kg") == ["hlso", "21", "/", "25", "6", "x", "1.8", "kg"]
  expect split("Cola\u{a0}€9/lb.") == ["cola", "€", "9", "/", "lb"]
}

test "a doubtful number is never split into good ones" {
  expect split("9,50") == ["9,50"]
  expect split("9, 50") == ["9", ",", "50"]
  expect split(".5") == [".", "5"]
}
