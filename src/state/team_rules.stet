// The store's rules about a manuscript's title and team.
part of state

fn titles_are_fixed(before: State, after: State) -> Bool {
  after.titles.all_old_rows(before.titles, _ => false)
}

fn author_is_uploader(before: State, after: State, tx: Tx) -> Bool {
  after.seats.all_changes(before.seats, ((id, member), was, now) => {
    is_upload = not before.titles.has(id) and member == tx.user_id
    was?.role != :author and (now?.role != :author or is_upload)
  })
}

fn author_chooses_team(before: State, after: State, tx: Tx) -> Bool {
  after.seats.all_changes(before.seats, ((id, _), _, _) => {
    after.role(id, tx.user_id) == :author
  })
}
