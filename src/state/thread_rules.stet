// The store's rules about what's said on a query: who may say it, and that it never changes.
part of state

fn editors_raise(before: State, after: State, tx: Tx) -> Bool {
  after.queries.all_changes(before.queries, ((id, _), was, _) => {
    was is none and before.role(id, tx.user_id) == :editor
  })
}

fn author_answers(before: State, after: State, tx: Tx) -> Bool {
  after.answers.all_changes(before.answers, ((id, _), was, _) => {
    was is none and before.role(id, tx.user_id) == :author
  })
}

fn replies_are_fixed(before: State, after: State) -> Bool {
  after.threads.all_changes(before.threads, ((id, _), was, now) => {
    compare_rows(id, was, now, keeps_replies)
  })
}

fn keeps_replies(before: Thread, after: Thread) -> Bool {
  before.replies.size <= after.replies.size
    and every index, reply in before.replies { after.replies[index] == reply }
}

fn sides_reply_for_themselves(before: State, after: State, tx: Tx) -> Bool {
  after.threads.all_changes(before.threads, ((id, number), was, now) => {
    role = before.role(id, tx.user_id)
    is_open(before, id, number)
      and compare_rows(id, was, now, (earlier, later) => adds_only_for(role, earlier, later))
  })
}

fn is_open(state: State, id: Str, number: Int) -> Bool {
  markup = state.markups.get(id)?.read(private_rows.read_as(id)) else return false
  1 <= number <= markup.marks.size and markup.marks[number - 1].status is :open
}

fn adds_only_for(role: Role?, before: Thread, after: Thread) -> Bool {
  every index, reply in after.replies {
    index < before.replies.size or match reply.side {
      :author => role == :author
      :editor => role == :editor
    }
  }
}
