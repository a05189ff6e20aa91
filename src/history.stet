// The edits that have been accepted, which lead from each revision of a text to the next.
import ./refusals { Refusal }
import ./spans { has_quote, Offset, Prose, Span }

// The words `removed` stood at `replaced`, and gave way to `size` bytes of others.
pub data Edit { replaced: Span, removed: Prose, size: Offset }

fn Edit.growth(self) -> Int { @size - (@replaced.end - @replaced.start) }

// Returns the span in `text` that a client means, who read it before `edits` were made. The quote
// is followed and never searched for, since the same words may stand elsewhere.
pub fn follow_quote(text: Prose, edits: [Edit], start: Offset, quote: Str) -> Span {
  spec place = place_of(text.bytes, edits, start, quote.bytes)
  claim succeeds == (place is not none)
  claim if succeeds {
    place == result.start and result.end == result.start + quote.size
  }

  // Edits elsewhere never make a quote stale, even a miscounted one.
  claim if fails :stale_revision { followed(edits, start, quote.size) is none }

  moved = follow(edits, start, quote.size) else {
    if had_quote(text, edits, start, quote) { fail Refusal.stale_revision }
    fail Refusal.wrong_quote
  }

  at = Offset.of(moved) else fail Refusal.wrong_quote
  spans.span_of_quote(text, at, quote) else fail Refusal.wrong_quote
}

// Returns where the `size` bytes at `start` have moved to, or none if an edit would have overtaken
// a query on them. They aren't a Span yet, since a miscount may put them past the longest text.
fn follow(edits: [Edit], start: Offset, size: Size) -> Int? {
  claim result == followed(edits, start, size)

  var at: Int = start
  for index, made in edits {
    invariant followed(edits[..index], start, size) == at

    if at == made.replaced.start and at + size == made.replaced.end { return none }
    if at + size <= made.replaced.start { continue }
    if at < made.replaced.end { return none }
    at += made.growth()
  }

  at
}

// Part of a quote, and where it would start in the text that `edits[next]` was made to.
data Piece { words: Str, start: Int, next: Size }

// Whether the quote was at `start` before `edits` were made. Undoing thousands of them in a whole
// book would take too long. So each edit that overlaps the quote is compared with that part of it,
// and the pieces on either side are followed on to the latest text.
fn had_quote(text: Prose, edits: [Edit], start: Offset, quote: Str) -> Bool {
  var pieces: List<Piece> = [Piece { words: quote, start, next: 0 }]
  while pieces.pop() is some(piece) {
    var words = piece.words, at = piece.start
    for index in piece.next..edits.size {
      made = edits[index]
      (from, to) = (made.replaced.start - at, made.replaced.end - at)
      if from >= words.size { continue }
      if to <= 0 {
        at += made.growth()
        continue
      }

      (low, high) = (max(from, 0), min(to, words.size))
      covered = words.slice(low, high) else return false
      if made.removed.slice(low - from, high - from) != covered { return false }
      wording_end = made.replaced.start + made.size
      pieces.push(Piece { words: words[high..], start: wording_end, next: index + 1 })
      words = words[..low]
      at = min(at, made.replaced.start)
    }

    if text.slice(at, at + words.size) != words { return false }
  }

  true
}

// The terms that claims use. They don't call the code above.

// Whether an edit leaves the words from `start` to `end` alone, and doesn't take their place.
pub spec fn is_elsewhere(replaced: Span, start: Int, end: Int) -> Bool {
  (end <= replaced.start or replaced.end <= start)
    and not (start == replaced.start and end == replaced.end)
}

// Where words that started at `start` do once an edit has been made elsewhere.
pub spec fn shifted(replaced: Span, size: Int, start: Int, end: Int) -> Int {
  if end <= replaced.start { start } else { replaced.start + size + (start - replaced.end) }
}

spec fn followed(edits: [Edit], start: Int, size: Int) -> Int? {
  last = edits.last() else return start
  at = try followed(edits[..edits.size - 1], start, size)
  if not is_elsewhere(last.replaced, at, at + size) { return none }
  shifted(last.replaced, last.size, at, at + size)
}

// Where `text` has a quote that was read before `edits`, if those were all elsewhere.
pub spec fn place_of(text: [u8], edits: [Edit], start: Int, quote: [u8]) -> Int? {
  at = try followed(edits, start, quote.size)
  if has_quote(text, at, quote) { at } else { none }
}

// After one more edit, a quote is found exactly if it was found before and that edit was elsewhere.
pub proof fn one_more_edit(
  was: [u8],
  now: [u8],
  edits: [Edit],
  made: Edit,
  wording: [u8],
  start: Int,
  quote: [u8],
) {
  require was.is_boundary(made.replaced.start), was.is_boundary(made.replaced.end)
  require now == was[..made.replaced.start] + wording + was[made.replaced.end..]
  require made.size == wording.size, has_quote(now, made.replaced.start, wording)

  claim place_of(now, edits + [made], start, quote)
    == if place_of(was, edits, start, quote) is some(at)
        and is_elsewhere(made.replaced, at, at + quote.size) {
          some(shifted(made.replaced, made.size, at, at + quote.size))
        } else {
          none
        }
}
