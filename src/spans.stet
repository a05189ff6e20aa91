// Stretches of a manuscript's text. Offsets count the bytes of its UTF-8.

// War and Peace is about 3.2 MB.
pub const max_text_size = 4_000_000

pub type Prose = Text where it.size <= max_text_size
pub type Offset = Int where 0 <= it <= max_text_size

// The text from `start` up to but not including `end`. An empty span is a place to insert.
pub data Span { start: Offset, end: Offset } where start <= end

// Returns the span of `quote` if that's what the text has at `start`. Clients send the words and
// not just their offsets, so that a miscount is refused and doesn't mark the wrong ones.
pub fn span_of_quote(text: Prose, start: Offset, quote: Str) -> Span? {
  claim (result is not none) == has_quote(text.bytes, start, quote.bytes)
  claim if result is some(span) { span.start == start and reads(text.bytes, span, quote.bytes) }

  end = start + quote.size
  if (try text.slice(start, end)) == quote { Span { start, end } } else { none }
}

// Spans that only touch don't overlap, and an empty span overlaps only one that it's strictly
// inside.
pub fn Span.overlaps(self, other: Span) -> Bool { @start < other.end and other.start < @end }

// Returns where this span is once the words in `replaced` have given way to `size` bytes of others.
// Text that's inserted at its edge stays outside it. If the two overlap, it takes in the new words.
pub fn Span.after_edit(self, replaced: Span, size: Offset) -> Span {
  claim keeps_place(self, result, replaced, size)

  growth = size - (replaced.end - replaced.start)
  if @end <= replaced.start { return self }
  if @start >= replaced.end { return Span { start: @start + growth, end: @end + growth } }
  Span { start: min(@start, replaced.start), end: max(@end, replaced.end) + growth }
}

// The terms that claims use. They don't call the code above, so that a slip there can't hide.

// Whether `span` is inside `text` and has just these words.
pub spec fn reads(text: [u8], span: Span, words: [u8]) -> Bool {
  span.end <= text.size and text[span.start..span.end] == words
}

// Whether the text has `quote` at `start`, in whole characters.
pub spec fn has_quote(text: [u8], start: Int, quote: [u8]) -> Bool {
  end = start + quote.size
  text.is_boundary(start) and text.is_boundary(end) and text[start..end] == quote
}

// Whether `now` has the words in the new text that `was` had in the old one, if it was inside that.
pub spec fn same_words(old_text: [u8], was: Span, new_text: [u8], now: Span) -> Bool {
  if was.end <= old_text.size { reads(new_text, now, old_text[was.start..was.end]) }
}

// Whether neither span is wholly before the other.
pub spec fn share_text(a: Span, b: Span) -> Bool { not (a.end <= b.start or b.end <= a.start) }

// Whether `now` is the very place that `was` had, once `edited` has given way to `size` bytes.
// Equal words aren't enough for that, since a text has "the" in many places and "" in every one.
pub spec fn keeps_place(was: Span, now: Span, edited: Span, size: Int) -> Bool {
  wording_end = edited.start + size
  if was.end <= edited.start {
    now == was
  } else if edited.end <= was.start {
    now.start - wording_end == was.start - edited.end
      and now.end - wording_end == was.end - edited.end
  } else {
    now.start == min(was.start, edited.start)
      and now.end - wording_end == max(was.end - edited.end, 0)
  }
}

// What `keeps_place` means to a reader. Each byte that the edit spares is still before the span,
// inside it or after it, as it was. The new wording is inside only a span that it overlapped.
pub proof fn no_byte_changes_sides(was: Span, now: Span, edited: Span, size: Offset, at: Offset) {
  require keeps_place(was, now, edited, size)

  claim if at < edited.start { side(now, at) == side(was, at) }
  claim if at >= edited.end {
    side(now, at - edited.end + edited.start + size) == side(was, at)
  }

  claim if at < size {
    (side(now, edited.start + at) is :inside) == share_text(was, edited)
  }
}

type Side = before | inside | after

spec fn side(span: Span, at: Int) -> Side {
  if at < span.start { :before } else if at < span.end { :inside } else { :after }
}

// A place to insert has no bytes to hold it, so this says that it can't hop over a neighbor.
pub proof fn spans_keep_their_order(was: [Span; 2], now: [Span; 2], edited: Span, size: Offset) {
  require every i in 0..2 {
    keeps_place(was[i], now[i], edited, size) and not share_text(was[i], edited)
  }

  claim if was[0].end <= was[1].start { now[0].end <= now[1].start }
}
