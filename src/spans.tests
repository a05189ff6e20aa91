test "a quote is found only where it stands" {
  expect locate("one two", 4, "two") == Span { start: 4, end: 7 }
  expect locate("one two", 3, "two") is none
  expect locate("one two", 4, "twos") is none
}

test "an empty quote is a place between two characters, or at either end" {
  expect locate("", 0, "") == Span { start: 0, end: 0 }
  expect locate("é", 2, "") == Span { start: 2, end: 2 }
  expect locate("é", 1, "") is none
  expect locate("é", 3, "") is none
}
