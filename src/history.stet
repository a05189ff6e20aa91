// The edits that have been accepted, which lead from each revision of a text to the next.
import ./markup { Refusal }
import ./spans { Offset, Prose, Span }

// The words `removed` stood at `replaced`, and gave way to `size` bytes of others.
pub data Edit { replaced: Span, removed: Prose, size: Offset }

fn Edit.growth(self) -> Int { @size - (@replaced.end - @replaced.start) }

// Returns the span in `text` that a client means, who read it before `edits` were made. The quote
// is followed and never searched for, since the same words may stand elsewhere.
pub fn locate(text: Prose, edits: [Edit], start: Offset, quote: Str) -> Span {
  moved = follow(edits, start, quote.size) else {
    if had_quote(text, edits, start, quote) { fail Refusal.stale_revision }
    fail Refusal.wrong_quote
  }

  at = Offset.of(moved) else fail Refusal.wrong_quote
  spans.locate(text, at, quote) else fail Refusal.wrong_quote
}

// Returns where the `size` bytes at `start` have moved to, or none if an edit would have overtaken
// a query on them. They aren't a Span yet, since a miscount may put them past the longest text.
fn follow(edits: [Edit], start: Offset, size: Size) -> Int? {
  var at: Int = start
  for made in edits {
    if at == made.replaced.start and at + size == made.replaced.end { return none }
    if at + size <= made.replaced.start { continue }
    if at < made.replaced.end { return none }
    at += made.growth()
  }

  at
}

// Part of a quote, and where it would start in the text that `edits[next]` was made to.
data Piece { words: Str, start: Int, next: Size }

// Whether the quote was at `start` before `edits` were made. Undoing thousands of them in a whole
// book would take too long. So each edit that overlaps the quote is compared with that part of it,
// and the pieces on either side are followed on to the latest text.
fn had_quote(text: Prose, edits: [Edit], start: Offset, quote: Str) -> Bool {
  var pieces: List<Piece> = [Piece { words: quote, start, next: 0 }]
  while pieces.pop() is some(piece) {
    var words = piece.words, at = piece.start
    for index in piece.next..edits.size {
      made = edits[index]
      (from, to) = (made.replaced.start - at, made.replaced.end - at)
      if from >= words.size { continue }
      if to <= 0 {
        at += made.growth()
        continue
      }

      (low, high) = (max(from, 0), min(to, words.size))
      covered = words.slice(low, high) else return false
      if made.removed.slice(low - from, high - from) != covered { return false }
      wording_end = made.replaced.start + made.size
      pieces.push(Piece { words: words[high..], start: wording_end, next: index + 1 })
      words = words[..low]
      at = min(at, made.replaced.start)
    }

    if text.slice(at, at + words.size) != words { return false }
  }

  true
}
