// Where a manuscript's queries and stets stand in its text, and which queries are open. This is
// kept apart from the text and the queries' words, so that it's cheap to save after every change.
import server/store
import ./history { Edit }
import ./refusals { Refusal }
import ./spans { has_quote, keeps_place, max_text_size, Prose, reads, same_words, share_text, Span }

pub const max_queries = 10_000
pub const max_stets = 10_000

pub type Status = open | accepted | rejected | answered | withdrawn

// A query's place in the text as it is now. For an accepted query, that's its wording.
//
// A query is overtaken once another's edit has changed its words, or has inserted at the very place
// where it was waiting to insert. That has to be remembered, since after a deletion or a rival's
// insertion the two spans may only touch.
pub data Mark { span: Span, status: Status = :open, is_overtaken: Bool = false }

// A query's number is one more than the index of its mark. `revision` counts the accepted edits.
pub type Markup {
  pub readonly marks: List<Mark> = [],
  pub readonly stets: List<Span> = [],
  pub readonly revision: Int = 0,
}

pub Markup is store.Row
pub Markup is Equal

pub fn Markup.new() -> Markup { Markup {} }

pub fn Markup.open_count(self) -> Int { @marks.count(mark => mark.status is :open) }

// Adds an open query, and returns its index.
pub fn Markup.raise(edit self, span: Span) -> Int {
  claim if succeeds {
    result == old @marks.size
      and @marks == old @marks + [Mark { span, status: :open, is_overtaken: false }]
  }

  if @marks.size >= max_queries { fail Refusal.too_many_queries }
  @marks.push(Mark { span })
  @marks.size - 1
}

pub fn Markup.mark_stet(edit self, span: Span) {
  claim if succeeds {
    @stets == if (old @stets).has(span) { old @stets } else { old @stets + [span] }
  }

  claim @marks == old @marks

  if @stets.has(span) { return }
  if @stets.size >= max_stets { fail Refusal.too_many_stets }
  @stets.push(span)
}

pub fn Markup.check_open(self, index: Int) {
  require 0 <= index < @marks.size

  if @marks[index].status is not :open { fail Refusal.already_settled }
}

// Fails if no wording could ever be accepted for this query.
pub fn Markup.check_conflicts(self, index: Int) {
  require 0 <= index < @marks.size

  target = @marks[index]
  if @stets.any(stet => stet.overlaps(target.span)) { fail Refusal.overlaps_stet }
  if @overlaps_edit(target) { fail Refusal.overlaps_edit }
}

// Settles a query without changing the text.
pub fn Markup.close(edit self, index: Int, status: Status) {
  require 0 <= index < @marks.size, status is :rejected | :answered | :withdrawn
  claim succeeds == ((old @marks)[index].status is :open)
  claim every i, mark in old @marks {
    @marks[i] == if succeeds and i == index { Mark { ..mark, status } } else { mark }
  }

  @check_open(index)
  @marks[index].status = status
}

// Puts `wording` in place of a query's words, and moves every mark and stet to suit. Returns the
// edit that it made.
pub fn Markup.accept(edit self, edit text: Prose, index: Int, wording: Prose) -> Edit {
  require 0 <= index < @marks.size

  spec edited = (old @marks)[index].span
  spec was = old text

  // The wording takes the place of the query's words, and the rest of the text is as it was.
  claim if succeeds {
    text.bytes == was.bytes[..edited.start] + wording.bytes + was.bytes[edited.end..]
  }

  claim if succeeds {
    (result.replaced, result.size) == (edited, wording.size)
      and result.removed.size == edited.end - edited.start
      and has_quote(was.bytes, edited.start, result.removed.bytes)
      and has_quote(text.bytes, edited.start, wording.bytes)
  }

  // The query is accepted and points at its wording. No other query's status changes.
  claim @marks.size == old @marks.size and @stets.size == old @stets.size
  claim if succeeds {
    @marks[index].status is :accepted and reads(text.bytes, @marks[index].span, wording.bytes)
  }

  claim every i, mark in old @marks { i == index or @marks[i].status == mark.status }

  // The revision goes up, so offsets into the old text aren't mistaken for the new one's.
  claim if succeeds { @revision == old @revision + 1 }

  // Every query that the edit doesn't overlap points at the same words.
  claim every i, mark in old @marks {
    if i != index and not share_text(mark.span, edited) {
      same_words(was.bytes, mark.span, text.bytes, @marks[i].span)
    }
  }

  // Every span keeps its own place, and just the right queries are overtaken.
  claim if succeeds { follows_edit(old self, self, index, wording.size) }

  // Whatever the edit is, stet words and accepted wording stay as written.
  claim every i, stet in old @stets { same_words(was.bytes, stet, text.bytes, @stets[i]) }
  claim every i, mark in old @marks {
    if mark.status is :accepted { same_words(was.bytes, mark.span, text.bytes, @marks[i].span) }
  }

  // An edit is refused for just these reasons, and then nothing changes.
  claim fails
    == ((old @marks)[index].status is not :open
      or has_conflict(old self, index)
      or was.size - (edited.end - edited.start) + wording.size > 4_000_000)
  claim if fails { identical(self, old self) and text == was }

  @check_open(index)
  @check_conflicts(index)
  replaced = copy @marks[index].span
  if text.size - (replaced.end - replaced.start) + wording.size > max_text_size {
    fail Refusal.too_long
  }

  made = Edit { replaced, removed: text[replaced.start..replaced.end], size: wording.size }
  text.replace_range(replaced.start, replaced.end, wording)
  @marks = @marks.map(mark => mark.after_edit(replaced, wording.size))
  @stets = @stets.map(stet => stet.after_edit(replaced, wording.size))
  span = Span { start: replaced.start, end: replaced.start + wording.size }
  @marks[index] = Mark { span, status: :accepted }
  @revision += 1
  made
}

fn Markup.overlaps_edit(self, mark: Mark) -> Bool {
  mark.is_overtaken
    or @marks.any(other => other.status is :accepted and other.span.overlaps(mark.span))
}

fn Mark.after_edit(self, replaced: Span, size: spans.Offset) -> Mark {
  // Two suggestions to insert at one place are rivals, though their spans don't overlap.
  is_rival = @status is :open and @span == replaced
  Mark {
    span: @span.after_edit(replaced, size),
    status: @status,
    is_overtaken: @is_overtaken or is_rival or @span.overlaps(replaced),
  }
}

// The terms that claims use, here and in `State.rules`. They don't call the code above.

// Whether a query overlaps a stet or an accepted edit, or has lost its place to one.
pub spec fn has_conflict(markup: Markup, index: Int) -> Bool {
  target = markup.marks.get(index) else return false
  target.is_overtaken
    or (any stet in markup.stets { share_text(stet, target.span) })
    or any mark in markup.marks {
      mark.status is :accepted and share_text(mark.span, target.span)
    }
}

// Whether `now` is what `was` becomes when one query's words give way to `size` bytes. No span
// slides to equal words elsewhere, and the edit overtakes the queries that it overlaps and its open
// rivals, and no others.
pub spec fn follows_edit(was: Markup, now: Markup, index: Int, size: Int) -> Bool {
  edited = was.marks.get(index)?.span else return false
  was.marks.size <= now.marks.size
    and was.stets.size <= now.stets.size
    and now.marks[index].span.start == edited.start
    and now.marks[index].span.end == edited.start + size
    and (every i, stet in was.stets { keeps_place(stet, now.stets[i], edited, size) })
    and every i, mark in was.marks {
      if i != index {
        keeps_place(mark.span, now.marks[i].span, edited, size)
          and now.marks[i].status == mark.status
          and now.marks[i].is_overtaken
            == (mark.is_overtaken
              or share_text(mark.span, edited)
              or (mark.status is :open and mark.span == edited))
      }
    }
}
