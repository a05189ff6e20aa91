// Makes an edit to a saved text, checks that it reads back, and returns how many pages it changed.
fn pages_changed(original: Prose, start: Offset, end: Offset, wording: Prose) -> Int {
  reader = private_rows.read_as("m")
  var pages: Pages = store.Table()
  save_new(edit pages, reader, original)
  expect load(pages, reader) == original

  before = copy pages
  edited = "{original[..start]}{wording}{original[end..]}"
  save_edited(edit pages, reader, edited, Span { start, end }, wording.size)
  expect load(pages, reader) == edited
  pages.all().keys().count(key => pages.get(key) != before.get(key))
}

test "an edit saves only the pages that it touches" {
  text = "0123456".repeat(30_000)
  expect pages_changed(text, 5, 9, "x") == 1
  expect pages_changed(text, 62_500, 62_500, "x") == 1
  expect pages_changed(text, 62_499, 62_501, "x") == 2
  expect pages_changed(text, 60_000, 130_000, "") == 3
  expect pages_changed(text, text.size, text.size, "x") == 1
  expect pages_changed("", 0, 0, "x") == 1
}

test "a page is never cut inside a character" {
  expect pages_changed("“".repeat(1_333_333), 62_496, 62_502, "é") == 2
}
