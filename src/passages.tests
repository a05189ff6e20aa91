import error
import server/private_rows { Private }
import server/saved_state
import ./spans { Prose }
import ./state { Seat }

// Finds `quote` in a book that went from "one two three" to "1 two three" before edits were
// recorded, and then to "1 2 three".
fn locate_in_older_book(revision: Int, start: Offset, quote: Str) -> Span {
  var state = State {}, markup = Markup(), text: Prose = "one two three"
  _ = markup.accept(edit text, markup.raise(Span { start: 0, end: 3 }), "1")
  made = markup.accept(edit text, markup.raise(Span { start: 2, end: 5 }), "2")
  state.edits.put(("m", 1), Private("m", made))
  state.pages.put(("m", 0), Private<Text>("m", text))
  state.seats.put(("m", "ed"), Seat { role: :editor })
  viewer = access.writer_for(state, saved_state.fake_tx("ed", Moment.epoch()), "m")
  locate(state, viewer, markup, revision, start, quote)
}

test "an older book can be followed from the revision that it had when recording began" {
  expect locate_in_older_book(2, 4, "three") == Span { start: 4, end: 9 }
  expect locate_in_older_book(1, 6, "three") == Span { start: 4, end: 9 }
  expect locate_in_older_book(0, each(4, 6, 8), "three") fails error.Error {
    code: "stale_revision",
    ..,
  }
}
