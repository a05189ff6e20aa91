// Stretches of a manuscript's text. Offsets count the bytes of its UTF-8.

// War and Peace is about 3.2 MB.
pub const max_text_size = 4_000_000

pub type Prose = Text where it.size <= max_text_size
pub type Offset = Int where 0 <= it <= max_text_size

// The text from `start` up to but not including `end`. An empty span is a place to insert.
pub data Span { start: Offset, end: Offset } where start <= end

// Returns the span of `quote` if that's what the text has at `start`. Clients send the words and
// not just their offsets, so that a miscount is refused and doesn't mark the wrong ones.
pub fn locate(text: Prose, start: Offset, quote: Str) -> Span? {
  claim if result is some(span) {
    span.start == start and span.end <= text.size and text.bytes[start..span.end] == quote.bytes
  }

  end = start + quote.size
  if (try text.slice(start, end)) == quote { Span { start, end } } else { none }
}
