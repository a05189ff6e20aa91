// The edits that have been accepted, which lead from each revision of a text to the next.
import ./spans { Offset, Prose, Span }

// The words `removed` stood at `replaced`, and gave way to `size` bytes of others.
pub data Edit { replaced: Span, removed: Prose, size: Offset }
