// The edits that have been accepted, which lead from each revision of a text to the next.
import ./markup { Refusal }
import ./spans { Offset, Prose, Span }

// The words `removed` stood at `replaced`, and gave way to `size` bytes of others.
pub data Edit { replaced: Span, removed: Prose, size: Offset }

fn Edit.growth(self) -> Int { @size - (@replaced.end - @replaced.start) }

// Returns the span in `text` that a client means, who read it before `edits` were made. The quote
// is followed and never searched for, since the same words may stand elsewhere.
pub fn locate(text: Prose, edits: [Edit], start: Offset, quote: Str) -> Span {
  moved = follow(edits, start, quote.size) else fail Refusal.stale_revision
  at = Offset.of(moved) else fail Refusal.wrong_quote
  spans.locate(text, at, quote) else fail Refusal.wrong_quote
}

// Returns where the `size` bytes at `start` have moved to, or none if an edit would have overtaken
// a query on them. They aren't a Span yet, since a miscount may put them past the longest text.
fn follow(edits: [Edit], start: Offset, size: Size) -> Int? {
  var at: Int = start
  for made in edits {
    if at == made.replaced.start and at + size == made.replaced.end { return none }
    if at + size <= made.replaced.start { continue }
    if at < made.replaced.end { return none }
    at += made.growth()
  }

  at
}
