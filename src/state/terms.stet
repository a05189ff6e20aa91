// A manuscript's rows, in the terms that claims use. None of this runs, and it doesn't call the
// code that the claims are about.
part of state

pub spec fn State.title(self, id: Str) -> Text? { @titles.row(id)?.read(private_rows.read_as(id)) }

pub spec fn State.markup(self, id: Str) -> Markup? {
  @markups.row(id)?.read(private_rows.read_as(id))
}

pub spec fn State.query(self, id: Str, number: Int) -> Query? {
  @queries.row((id, number))?.read(private_rows.read_as(id))
}

pub spec fn State.answer(self, id: Str, number: Int) -> Text? {
  @answers.row((id, number))?.read(private_rows.read_as(id))
}

pub spec fn State.replies(self, id: Str, number: Int) -> [Frozen<Entry>] {
  thread = @threads.row((id, number))?.read(private_rows.read_as(id)) else return []
  thread.replies
}

// The wording of one of a query's entries, if it has such an entry and that's an offer.
pub spec fn State.offered(self, id: Str, number: Int, entry: Int) -> Text? {
  if entry == 0 {
    @query(id, number)?.wording
  } else {
    @replies(id, number).get(entry - 1)?.wording
  }
}

// The number of a query's last reply that has wording, or else 0.
pub spec fn State.last_offer(self, id: Str, number: Int) -> Int {
  last_with_wording(@replies(id, number))
}

spec fn last_with_wording(replies: [Frozen<Entry>]) -> Int {
  claim 0 <= result <= replies.size and (result == 0 or replies[result - 1].wording is not none)
  claim every index in result..replies.size { replies[index].wording is none }

  last = replies.last() else return 0
  if last.wording is not none {
    replies.size
  } else {
    last_with_wording(replies[..replies.size - 1])
  }
}

// What `last_offer` means to a reader: each offer replaces the one before, and a note doesn't.
pub proof fn no_offer_comes_later(state: State, id: Str, number: Int, entry: Int) {
  claim if state.offered(id, number, entry) is not none {
    entry <= state.last_offer(id, number) and state.wording(id, number) is not none
  }
}

pub spec fn State.wording(self, id: Str, number: Int) -> Text? {
  @offered(id, number, @last_offer(id, number))
}

pub spec fn State.has_open_query(self, id: Str) -> Bool {
  @markup(id) is some(saved) and any mark in saved.marks { mark.status is :open }
}

pub spec fn State.edit_to(self, id: Str, revision: Int) -> Edit? {
  @edits.row((id, revision))?.read(private_rows.read_as(id))
}

// Whether every edit that leads from one revision to another is on record.
pub spec fn State.has_edits(self, id: Str, from: Int, to: Int) -> Bool {
  from <= to and every revision in from..to { @edit_to(id, revision) is not none }
}

pub spec fn State.edits_between(self, id: Str, from: Int, to: Int) -> [Edit] {
  range_list(from, to).filter_map(revision => @edit_to(id, revision))
}

// Where the latest text has the words that a client names, if they can be followed there.
pub spec fn State.place(self, id: Str, revision: Int, start: Int, quote: Str) -> Int? {
  latest = try @markup(id)?.revision
  if not @has_edits(id, revision, latest) { return none }
  place_of(stored_text(@pages, id), @edits_between(id, revision, latest), start, quote.bytes)
}
