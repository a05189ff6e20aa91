fn span(start: spans.Offset, end: spans.Offset) -> Span { Span { start, end } }

test "a manuscript has at most 10,000 queries" {
  var markup = Markup()
  for index in 0..10_000 { expect markup.raise(span(0, 1)) == index }
  expect markup.raise(span(0, 1)) fails :too_many_queries
  expect markup.open_count() == 10_000
}

// A text and its markup.
data Desk { text: Prose, markup: Markup = Markup() }

fn Desk.raise(edit self, start: spans.Offset, end: spans.Offset) -> Int {
  @markup.raise(span(start, end))
}

fn Desk.accept(edit self, index: Int, wording: Prose) {
  _ = @markup.accept(edit @text, index, wording)
}

fn Desk.words(self, span: Span) -> Str { @text[span.start..span.end] }

test "accepting returns the edit, with the words that it removed" {
  var desk = Desk { text: "one two three" }
  (first, second) = (desk.raise(0, 3), desk.raise(4, 7))
  desk.accept(first, "1")
  expect desk.markup.accept(edit desk.text, second, "deux")
    == Edit { replaced: span(2, 5), removed: "two", size: 4 }
}

test "edits that only touch can all be accepted, in any order" {
  var desk = Desk { text: "one two" }
  edits = [(desk.raise(0, 3), ""), (desk.raise(3, 3), "1,"), (desk.raise(3, 7), " deux")]
  for at in each([0, 1, 2], [0, 2, 1], [1, 0, 2], [1, 2, 0], [2, 0, 1], [2, 1, 0]) {
    desk.accept(edits[at].0, edits[at].1)
  }

  expect desk.text == "1, deux" and desk.markup.revision == 3
  for (index, wording) in edits { expect desk.words(desk.markup.marks[index].span) == wording }
}

test "an edit that overlaps an accepted one is refused, even if that deleted its words" {
  var desk = Desk { text: "one two three" }
  (first, second) = (desk.raise(4, 8), each(desk.raise(0, 5), desk.raise(5, 6), desk.raise(7, 13)))
  desk.accept(first, each("", "2 "))
  before = copy desk
  expect desk.accept(second, "x") fails :overlaps_edit
  expect desk == before
}

test "a later query can't replace accepted wording, or reach across an accepted deletion" {
  var desk = Desk { text: "one two three" }
  desk.accept(desk.raise(4, 8), each("", "2 "))
  expect desk.accept(desk.raise(3, 5), "x") fails :overlaps_edit
}

test "of two suggestions to insert at one place, only one is accepted" {
  var desk = Desk { text: "one two" }
  (comma, colon) = (desk.raise(3, 3), desk.raise(3, 3))
  desk.accept(comma, ",")
  expect desk.accept(colon, ":") fails :overlaps_edit

  // Whoever raises this one has seen the comma.
  desk.accept(desk.raise(4, 4), " and")
  expect desk.text == "one, and two"
}

test "an edit is accepted once, and not after it's rejected" {
  var desk = Desk { text: "one two" }
  (accepted, rejected) = (desk.raise(0, 0), desk.raise(4, 7))
  desk.accept(accepted, "zero ")
  desk.markup.close(rejected, :rejected)
  expect desk.accept(each(accepted, rejected), "x") fails :already_settled
  expect desk.markup.close(accepted, :rejected) fails :already_settled
}

test "an edit can fill the text to its limit, but no further" {
  var desk = Desk { text: "a".repeat(3_999_999) }
  index = desk.raise(0, 1)
  expect desk.accept(index, "bbb") fails :too_long
  desk.accept(index, "bb")
  expect desk.text.size == 4_000_000
}

test "text can be inserted at either edge of a stet, but not inside it" {
  var desk = Desk { text: "one two" }
  desk.markup.mark_stet(span(4, 7))
  expect desk.accept(desk.raise(5, 5), "x") fails :overlaps_stet
  desk.accept(desk.raise(7, 7), ")")
  desk.accept(desk.raise(4, 4), "(")
  expect desk.text == "one (two)" and desk.markup.stets == [span(5, 8)]
}

test "a manuscript has at most 10,000 stets" {
  var markup = Markup()
  for start in 0..10_000 { markup.mark_stet(span(start, start + 1)) }
  markup.mark_stet(span(0, 1))
  expect markup.mark_stet(span(0, 2)) fails :too_many_stets
}
