// The store's rules about the words that each span holds. They would read too much to run at every
// change, so they're only proved.
part of state

// A manuscript's stet words and accepted wording are the same after a change as before it.
spec fn keeps_protected_words(before: State, after: State, id: Str) -> Bool {
  was = before.markup(id) else return true
  now = after.markup(id) else return false
  (old_text, new_text) = (stored_text(before.pages, id), stored_text(after.pages, id))
  was.stets.size <= now.stets.size
    and was.marks.size <= now.marks.size
    and (every i, stet in was.stets { same_words(old_text, stet, new_text, now.stets[i]) })
    and every i, mark in was.marks {
      if mark.status is :accepted { same_words(old_text, mark.span, new_text, now.marks[i].span) }
    }
}

// If a change accepts this query, it saves just what the latest offer makes of the text and the
// markup, and a true record of that edit.
spec fn saves_exact_edit(before: State, after: State, id: Str, index: Int) -> Bool {
  was = before.markup(id) else return true
  now = after.markup(id) else return false
  target = was.marks.get(index) else return true
  if target.status is not :open or now.marks.get(index)?.status != :accepted { return true }

  if before.query(id, index + 1) is none { return false }
  wording = before.wording(id, index + 1) else return false
  (old_text, edited) = (stored_text(before.pages, id), target.span)
  edited.end <= old_text.size
    and stored_text(after.pages, id)
      == old_text[..edited.start] + wording.bytes + old_text[edited.end..]
    and not has_conflict(was, index)
    and follows_edit(was, now, index, wording.size)
    and after.edit_to(id, was.revision) is some(made)
    and (made.replaced, made.size) == (edited, wording.size)
    and has_quote(old_text, edited.start, made.removed.bytes)
    and made.removed.size == edited.end - edited.start
    and has_quote(stored_text(after.pages, id), edited.start, wording.bytes)
}

// An accepted query's span holds its latest offer. Any other's holds the words that its editor
// quoted, unless an edit has overtaken it.
spec fn State.query_has_its_words(self, id: Str, number: Int) -> Bool {
  stored = @queries.row((id, number)) else return true
  query = stored.read(private_rows.read_as(id)) else return false
  mark = @markup(id)?.marks.get(number - 1) else return false
  text = stored_text(@pages, id)
  if mark.status is :accepted {
    @wording(id, number) is some(wording) and reads(text, mark.span, wording.bytes)
  } else {
    mark.is_overtaken or reads(text, mark.span, query.quote.bytes)
  }
}

spec fn State.queries_have_their_words(self) -> Bool {
  every id: Text, number: Int { @query_has_its_words(id, number) }
}

// An open mark holds typesetters back, and without a query nobody could settle it.
spec fn State.marks_have_queries(self) -> Bool {
  every id: Text, number: Int {
    if @markup(id) is some(saved) and 1 <= number <= saved.marks.size {
      @query(id, number) is not none
    }
  }
}

pub proof fn new_state_is_valid() {
  claim State {}.queries_have_their_words() and State {}.marks_have_queries()
}
