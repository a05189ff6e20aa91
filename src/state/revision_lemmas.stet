// Proves what `State.place` means to a reader: words are found where they stand in the latest
// revision, and are followed from there past every edit that's elsewhere.
part of state

// Words that are named in the latest revision are found just where they're said to be.
pub proof fn latest_words_are_found(state: State, id: Str, revision: Int, start: Int, quote: Str) {
  require state.markup(id)?.revision == revision

  claim state.place(id, revision, start, quote)
    == if has_quote(stored_text(state.pages, id), start, quote.bytes) { some(start) } else { none }
}

// Words that were named in any revision so far are found after an edit exactly when they were found
// before it and it was elsewhere. They've then moved as a query on them would have.
pub proof fn edit_elsewhere_costs_nothing(
  before: State,
  after: State,
  id: Str,
  index: Int,
  revision: Int,
  start: Int,
  quote: Str,
) {
  // `State.rules` shows all this of every change that accepts the query at `index`.
  require before.markup(id) is some(was)
    and after.markup(id) is some(now)
    and was.marks.get(index)?.status == :open
    and now.marks.get(index)?.status == :accepted
    and now.revision == was.revision + 1
    and saves_exact_edit(before, after, id, index)
    and (every earlier in revision..was.revision {
      after.edit_to(id, earlier) == before.edit_to(id, earlier)
    })
    and revision <= was.revision

  claim before.markup(id)?.marks.get(index)?.span is some(edited)
    and before.wording(id, index + 1) is some(wording)
    and after.place(id, revision, start, quote)
      == if before.place(id, revision, start, quote) is some(at)
          and is_elsewhere(edited, at, at + quote.size) {
            some(shifted(edited, wording.size, at, at + quote.size))
          } else {
            none
          }

  latest = before.markup(id)?.revision else return
  wording = before.wording(id, index + 1) else return
  made = after.edit_to(id, latest) else return
  since = before.edits_between(id, revision, latest)
  same_edits(before, after, id, revision, latest)
  prove after.edits_between(id, revision, latest + 1)
    == after.edits_between(id, revision, latest) + [made]
  history.one_more_edit(
    stored_text(before.pages, id),
    stored_text(after.pages, id),
    since,
    made,
    wording.bytes,
    start,
    quote.bytes,
  )
}

proof fn same_edits(a: State, b: State, id: Str, from: Int, to: Int) {
  require from <= to,
    every revision in from..to { a.edit_to(id, revision) == b.edit_to(id, revision) }
  claim a.edits_between(id, from, to) == b.edits_between(id, from, to)
  decreases to - from

  if from < to { same_edits(a, b, id, from, to - 1) }
}
