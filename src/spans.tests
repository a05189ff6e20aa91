test "a quote is found only where it stands" {
  expect span_of_quote("one two", 4, "two") == Span { start: 4, end: 7 }
  expect span_of_quote("one two", 3, "two") is none
  expect span_of_quote("one two", 4, "twos") is none
}

test "an empty quote is a place between two characters, or at either end" {
  expect span_of_quote("", 0, "") == Span { start: 0, end: 0 }
  expect span_of_quote("é", 2, "") == Span { start: 2, end: 2 }
  expect span_of_quote("é", 1, "") is none
  expect span_of_quote("é", 3, "") is none
}

fn span(start: Offset, end: Offset) -> Span { Span { start, end } }

test "spans overlap when they share text, or one is a place inside the other" {
  for other in [span(2, 5), span(0, 3), span(4, 9), span(3, 4), span(0, 9), span(3, 3)] {
    expect span(2, 5).overlaps(other) and other.overlaps(span(2, 5))
  }

  for other in [span(0, 2), span(5, 9), span(2, 2), span(5, 5), span(7, 8)] {
    expect not span(2, 5).overlaps(other) and not other.overlaps(span(2, 5))
  }
}

test "a span moves as earlier text grows or shrinks, and not with later text" {
  expect span(4, 7).after_edit(span(0, 3), 5) == span(6, 9)
  expect span(4, 7).after_edit(span(0, 4), 0) == span(0, 3)
  expect span(4, 7).after_edit(span(7, 9), 5) == span(4, 7)
}

test "text that's inserted at a span's edge stays outside it" {
  expect span(4, 7).after_edit(span(4, 4), 2) == span(6, 9)
  expect span(4, 7).after_edit(span(7, 7), 2) == span(4, 7)
}

test "a span takes in the wording of an edit that overlaps it" {
  expect span(4, 7).after_edit(span(6, 9), 1) == span(4, 7)
  expect span(4, 7).after_edit(span(5, 5), 2) == span(4, 9)
  expect span(4, 7).after_edit(span(2, 9), 0) == span(2, 2)
}
