fn span(start: spans.Offset, end: spans.Offset) -> Span { Span { start, end } }

test "a manuscript has at most 10,000 queries" {
  var markup = Markup()
  for index in 0..10_000 { expect markup.raise(span(0, 1)) == index }
  expect markup.raise(span(0, 1)) fails :too_many_queries
  expect markup.open_count() == 10_000
}
