// A digit is 14 pixels wide, and a space is 7.
test "a title breaks between words, and only where it has to" {
  expect wrap("12 34 56", 98) == ["12 34 56"]
  expect wrap("12 34 56", 97) == ["12 34 ", "56"]
}

test "a word that's longer than a line is cut" {
  expect wrap("1234567 8 90", 42) == ["123", "456", "7 8 ", "90"]
}
