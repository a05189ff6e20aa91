// The store's rules about who settles a query or marks a stet, and that neither is undone.
part of state

fn settlements_are_final(before: State, after: State) -> Bool {
  after.markups.all_changes(before.markups, (id, was, now) => {
    compare_rows(id, was, now, keeps_settlements)
  })
}

fn keeps_settlements(before: Markup, after: Markup) -> Bool {
  before.stets.size <= after.stets.size
    and before.marks.size <= after.marks.size
    and every index, mark in before.marks {
      mark.status is :open or after.marks[index].status == mark.status
    }
}

fn author_settles(before: State, after: State, tx: Tx) -> Bool {
  after.markups.all_changes(before.markups, (id, was, now) => {
    before.role(id, tx.user_id) == :author or compare_rows(id, was, now, at_most_withdraws)
  })
}

fn at_most_withdraws(before: Markup, after: Markup) -> Bool {
  after.stets == before.stets and every index, mark in after.marks {
    mark.status is :withdrawn or mark.status == (before.marks.get(index)?.status else :open)
  }
}

fn raiser_withdraws(before: State, after: State, tx: Tx) -> Bool {
  name = tx.members.get(tx.user_id)?.name
  after.markups.all_changes(before.markups, (id, was, now) => {
    editor = if before.role(id, tx.user_id) == :editor { name } else { none }
    compare_rows(id, was, now, (earlier, later) => {
      withdraws_only_own(before, id, editor, earlier, later)
    })
  })
}

fn withdraws_only_own(state: State, id: Str, editor: Text?, before: Markup, after: Markup) -> Bool {
  every index, mark in before.marks {
    mark.status is not :open
      or after.marks.get(index)?.status != :withdrawn
      or is_raised_by(state, id, index + 1, editor)
  }
}

fn is_raised_by(state: State, id: Str, number: Int, name: Text?) -> Bool {
  query = state.queries.get((id, number))?.read(private_rows.read_as(id)) else return false
  name == query.raised_by
}

fn author_keeps_say(before: State, after: State, tx: Tx) -> Bool {
  after.markups.all_changes(before.markups, (id, was, now) => {
    before.role(id, tx.user_id) == :author or compare_rows(id, was, now, (earlier, later) => {
      settles_none_replied_to(after, id, earlier, later)
    })
  })
}

fn settles_none_replied_to(state: State, id: Str, before: Markup, after: Markup) -> Bool {
  every index, mark in before.marks {
    after.marks.get(index)?.status == mark.status or not has_author_reply(state, id, index + 1)
  }
}

fn has_author_reply(state: State, id: Str, number: Int) -> Bool {
  thread = state.threads.get((id, number))?.read(private_rows.read_as(id)) else return false
  thread.replies.any(reply => reply.side is :author)
}
