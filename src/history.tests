fn span(start: Offset, end: Offset) -> Span { Span { start, end } }

// A text, and the edits that led to it.
data Draft { text: Prose, edits: List<Edit> = [] }

fn Draft.edited(self, start: Offset, end: Offset, wording: Prose) -> Draft {
  made = Edit { replaced: span(start, end), removed: @text[start..end], size: wording.size }
  Draft { text: "{@text[..start]}{wording}{@text[end..]}", edits: @edits + [made] }
}

fn Draft.find(self, start: Offset, quote: Str) -> Span { locate(@text, @edits, start, quote) }

test "a quote follows the edits before it, and not those after it" {
  draft = Draft { text: "one two three" }.edited(8, 13, "3").edited(0, 3, "“1”")
  expect draft.find(4, "two") == span(8, 11)
  expect draft.find(3, " two ") == span(7, 12)
}

test "an edit may touch a quote or a place to insert, and stays outside it" {
  draft = Draft { text: "one two" }
  expect draft.edited(7, 7, ")").edited(4, 4, "(").find(4, "two") == span(5, 8)
  expect draft.edited(0, 3, "1").find(0, "") == span(0, 0)
  expect draft.edited(0, 3, "1").find(3, "") == span(1, 1)
}

test "a quote is stale once an edit has changed it, even if the same words are there now" {
  for (start, end) in [(4, 7), (3, 5), (6, 9), (5, 5), (0, 13)] {
    draft = Draft { text: "one two three" }.edited(start, end, each("2", "two two"))
    expect draft.find(4, "two") fails :stale_revision
  }
}

test "a place to insert is stale once an edit has covered it or inserted there" {
  draft = Draft { text: "one two" }
  expect draft.edited(0, 3, each("", "1")).find(1, "") fails :stale_revision
  expect draft.edited(3, 3, ",").find(3, "") fails :stale_revision
  expect draft.edited(3, 7, "").edited(3, 3, "!").find(7, "") fails :stale_revision
}

test "a place that the old text didn't have is a wrong quote, however far out it is" {
  draft = Draft { text: "a é" }.edited(0, 1, "a longer")
  expect draft.find(each(3, 5, 4_000_000), "") fails :wrong_quote
  expect draft.find(4_000_000, "é") fails :wrong_quote
}

test "a miscount is a wrong quote, even if it runs into words that were edited" {
  draft = Draft { text: "one twö three" }.edited(4, 8, "2").edited(0, 1, "O")
  expect draft.find(0, "one twö three") fails :stale_revision
  expect draft.find(
    0,
    each("ine twö three", "one-twö three", "one twä three", "one twö threx"),
  ) fails :wrong_quote
  expect draft.find(each(7, 8), "three") fails :wrong_quote
  expect draft.find(4, "2") fails :wrong_quote
  expect draft.find(7, "") fails :wrong_quote
}
