// The store's rules about what only an accepted edit may do to a text, its revision and its spans.
part of state

fn text_follows_edits(before: State, after: State) -> Bool {
  after.pages.all_changes(before.pages, ((id, _), _, _) => {
    not before.markups.has(id)
      or compare_rows(id, before.markups.get(id), after.markups.get(id), accepts_an_edit)
  })
}

fn accepts_an_edit(before: Markup, after: Markup) -> Bool {
  any index, mark in before.marks {
    mark.status is :open and after.marks.get(index)?.status == :accepted
  }
}

fn revision_counts_edits(before: State, after: State) -> Bool {
  after.markups.all_changes(before.markups, (id, was, now) => {
    compare_rows(id, was, now, counts_edits)
  })
}

fn counts_edits(before: Markup, after: Markup) -> Bool {
  i128(after.revision) - i128(before.revision) == if accepts_an_edit(before, after) { 1 } else { 0 }
}

fn history_is_fixed(before: State, after: State) -> Bool {
  after.edits.all_changes(before.edits, ((id, revision), was, _) => {
    was is none
      and compare_rows(id, before.markups.get(id), after.markups.get(id), (earlier, later) => {
        earlier.revision == revision and later.revision > revision
      })
  })
}

fn spans_follow_edits(before: State, after: State) -> Bool {
  after.markups.all_changes(before.markups, (id, was, now) => {
    compare_rows(id, was, now, accepts_an_edit) or compare_rows(id, was, now, moves_nothing)
  })
}

fn moves_nothing(before: Markup, after: Markup) -> Bool {
  (every index, stet in before.stets { after.stets.get(index) == stet })
    and every index, mark in before.marks {
      after.marks.get(index) is some(now)
        and now.span == mark.span
        and now.is_overtaken == mark.is_overtaken
    }
}

fn queries_start_open(before: State, after: State) -> Bool {
  after.markups.all_changes(before.markups, (id, was, now) => {
    compare_rows(id, was, now, adds_only_open_marks)
  })
}

fn adds_only_open_marks(before: Markup, after: Markup) -> Bool {
  every index, mark in after.marks {
    index < before.marks.size or (mark.status is :open and not mark.is_overtaken)
  }
}
