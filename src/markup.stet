// Where a manuscript's queries stand in its text, and which are still open. This is kept apart from
// the text and from the queries' words, so that it's cheap to save after every change.
import server/store
import ./spans { Span }

pub const max_queries = 10_000

pub type Status = open | accepted | rejected | answered

// A query's place in the text as it is now.
pub data Mark { span: Span, status: Status = :open }

// A query's number is one more than the index of its mark.
pub type Markup { pub readonly marks: List<Mark> = [] }
pub Markup is store.Row
pub Markup is Equal

pub type Refusal = wrong_quote | too_many_queries | already_settled | no_wording

pub fn Markup.new() -> Markup { Markup {} }

pub fn Markup.open_count(self) -> Int { @marks.count(mark => mark.status is :open) }

// Adds an open query, and returns its index.
pub fn Markup.raise(edit self, span: Span) -> Int {
  if @marks.size >= max_queries { fail Refusal.too_many_queries }
  @marks.push(Mark { span })
  @marks.size - 1
}

// Settles a query without changing the text.
pub fn Markup.close(edit self, index: Int, status: Status) {
  require 0 <= index < @marks.size, status is :rejected | :answered

  if @marks[index].status is not :open { fail Refusal.already_settled }
  @marks[index].status = status
}
