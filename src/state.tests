// These tests break each of `State.rules` on purpose. The routes never do, so nothing else would
// notice if a rule were weakened. They name the rule, or another that also refuses would hide that.

import server/members

// Returns the first rule that `tx` would break by making this edit to `before`.
fn first_broken_rule(before: State, take tx: Tx, make_edit: fn(edit State)) -> Text? {
  var after = copy before
  make_edit(edit after)
  saved_state.run_rules(before, after, edit tx)
  "{try tx.broken_rule}"
}

fn tx_for(user_id: Str) -> Tx { saved_state.fake_tx(user_id, Moment.epoch()) }

// Returns the first rule that `user_id` would break by making this edit to a State with one
// manuscript, "m", whose author is Ann and whose editor is Ed.
fn broken_by(user_id: Str, make_edit: fn(edit State)) -> Text? {
  var before = State {}
  put_text(edit before, "one two")
  before.titles.put("m", Private<Title>("m", "Numbers"))
  seat(edit before, "m", "ann", :author)
  seat(edit before, "m", "ed", :editor)
  put_query(edit before, 1, "1")
  put_markup(edit before, [:open, :rejected])
  put_answer(edit before, 1, "Yes.")
  put_thread(edit before, 1, [(:editor, "Well?")])
  first_broken_rule(before, tx_for(user_id), make_edit)
}

fn seat(edit state: State, id: Str, member: Str, role: Role) {
  state.seats.put((id, member), Seat { role })
}

test "a title never changes" {
  rule = "a title never changes"
  expect broken_by("ann", state => state.titles.put("m", Private<Title>("m", "Words"))) == rule
}

test "a manuscript's author is whoever uploaded it, for good" {
  rule = "a manuscript's author is whoever uploaded it, for good"
  expect broken_by("bo", state => seat(edit state, "n", "bo", :author)) is none
  expect broken_by("bo", state => seat(edit state, "n", "cy", :author)) == rule
  expect broken_by("bo", state => seat(edit state, "m", "bo", :author)) == rule
  expect broken_by("ann", state => seat(edit state, "m", "ann", :editor)) == rule
  expect broken_by("ann", state => state.seats.remove(("m", "ann"))) == rule
}

test "only its author chooses a manuscript's team" {
  rule = "only its author chooses a manuscript's team"
  expect broken_by("ann", state => seat(edit state, "m", "bo", :editor)) is none
  expect broken_by("ann", state => state.seats.remove(("m", "ed"))) is none
  expect broken_by("ed", state => seat(edit state, "m", "bo", :editor)) == rule
  expect broken_by("bo", state => state.seats.remove(("m", "ed"))) == rule
}

fn put_query(edit state: State, number: Int, wording: Words) {
  query = Query { quote: "one", question: "Better?", wording, raised_by: "ed" }
  state.queries.put(("m", number), Private("m", query))
}

test "only an editor raises a query, and its words never change" {
  rule = "only an editor raises a query, and its words never change"
  expect broken_by("ed", state => put_query(edit state, 2, "uno")) is none
  expect broken_by("ann", state => put_query(edit state, 2, "uno")) == rule
  expect broken_by("ed", state => put_query(edit state, 1, "uno")) == rule
  expect broken_by("ed", state => state.queries.remove(("m", 1))) == rule
}

fn put_answer(edit state: State, number: Int, answer: Remark) {
  state.answers.put(("m", number), Private("m", answer))
}

test "only the author answers a query, and the answer never changes" {
  rule = "only the author answers a query, and the answer never changes"
  expect broken_by("ann", state => put_answer(edit state, 2, "No.")) is none
  expect broken_by("ed", state => put_answer(edit state, 2, "No.")) == rule
  expect broken_by("ann", state => put_answer(edit state, 1, "No.")) == rule
}

fn put_thread(edit state: State, number: Int, replies: [(threads.Side, Remark)]) {
  var thread = Thread()
  for (side, note) in replies {
    thread.add(threads.Entry { by: side.name, side, note, wording: none }) catch _ {
      panic("there's room")
    }
  }

  state.threads.put(("m", number), Private("m", thread))
}

fn add_reply(edit state: State, side: threads.Side) {
  put_thread(edit state, 1, [(:editor, "Well?"), (side, "Hm.")])
}

test "a reply is never changed or lost" {
  rule = "a reply is never changed or lost"
  expect broken_by("ed", state => put_thread(edit state, 1, [(:editor, "Hm.")])) == rule
  expect broken_by("ann", state => put_thread(edit state, 1, [(:author, "Well?")])) == rule
  expect broken_by("ann", state => put_thread(edit state, 1, [])) == rule
  expect broken_by("ann", state => state.threads.remove(("m", 1))) == rule
}

test "the author and editors reply for their own side, to open queries" {
  rule = "the author and editors reply for their own side, to open queries"
  expect broken_by("ann", state => add_reply(edit state, :author)) is none
  expect broken_by("ed", state => add_reply(edit state, :editor)) is none
  expect broken_by("ann", state => add_reply(edit state, :editor)) == rule
  expect broken_by("ed", state => add_reply(edit state, :author)) == rule
  expect broken_by("bo", state => add_reply(edit state, :editor)) == rule
  expect broken_by("ed", state => put_thread(edit state, each(2, 3), [(:editor, "Hm.")])) == rule
}

// Returns a markup with one query on "one" for each status, and a stet on one letter at each
// offset.
fn markup_with(statuses: [markup.Status], stets: [spans.Offset] = [6]) -> Markup {
  var made = Markup()
  for start in stets {
    made.mark_stet(spans.Span { start, end: start + 1 }) catch _ { panic("there's room") }
  }

  for status in statuses {
    index = made.raise(spans.Span { start: 0, end: 3 }) catch _ { panic("there's room") }
    if status is not :open {
      made.close(index, status) catch _ { panic("it's open") }
    }
  }

  made
}

fn put_markup(edit state: State, statuses: [markup.Status]) {
  state.markups.put("m", Private("m", markup_with(statuses)))
}

fn put_stets(edit state: State, stets: [spans.Offset]) {
  state.markups.put("m", Private("m", markup_with([:open, :rejected], stets)))
}

test "no query or stet is dropped, and a query is settled once" {
  rule = "no query or stet is dropped, and a query is settled once"
  expect broken_by("ann", state => put_stets(edit state, [])) == rule
  expect broken_by("ann", state => put_markup(edit state, [:answered, :rejected])) is none
  expect broken_by("ann", state => put_markup(edit state, [:open, each(:open, :answered)])) == rule
  expect broken_by("ann", state => put_markup(edit state, [:open])) == rule
  expect broken_by("ann", state => state.markups.remove("m")) == rule
}

test "only the author accepts, rejects, answers or marks a stet" {
  rule = "only the author accepts, rejects, answers or marks a stet"
  expect broken_by("ann", state => put_stets(edit state, [6, 5])) is none
  expect broken_by("ed", state => put_stets(edit state, [6, 5])) == rule
  expect broken_by("ed", state => put_markup(edit state, [:open, :rejected, :open])) is none
  expect broken_by("ed", state => put_markup(edit state, [:answered, :rejected])) == rule
  expect broken_by("ed", state => put_markup(edit state, [:open, :rejected, :rejected])) == rule
}

// Returns the first rule that the member called `name` would break, in `role`, by withdrawing a
// query that ed raised, and that has one reply from `side`.
fn broken_by_withdrawal(name: Str, role: Role, side: threads.Side) -> Text? {
  var signing_up = tx_for("")
  member = members.add_account(edit signing_up, name, members.no_password(), database)
  var tx = tx_for(member.id)
  tx.members = signing_up.members

  var before = State {}
  seat(edit before, "m", member.id, role)
  put_query(edit before, 1, "1")
  put_markup(edit before, [:open])
  put_thread(edit before, 1, [(side, "Hm.")])
  first_broken_rule(before, tx, state => put_markup(edit state, [:withdrawn]))
}

test "only the editor who raised a query withdraws it" {
  rule = "only the editor who raised a query withdraws it"
  expect broken_by_withdrawal("ed", :editor, :editor) is none
  expect broken_by_withdrawal("flo", :editor, :editor) == rule
  expect broken_by_withdrawal("ed", each(:author, :typesetter), :editor) == rule
}

test "once the author has replied, nobody else settles a query" {
  rule = "once the author has replied, nobody else settles a query"
  expect broken_by_withdrawal("ed", :editor, :author) == rule
}

fn put_text(edit state: State, text: Text) { state.pages.put(("m", 0), Private("m", text)) }

fn accept_first_query(edit state: State) {
  var made = markup_with([:open, :rejected]), text: spans.Prose = "one two"
  _ = made.accept(edit text, 0, "1") catch _ { panic("nothing is in its way") }
  state.markups.put("m", Private("m", made))
  put_text(edit state, text)
}

test "a text changes only when an edit is accepted" {
  rule = "a text changes only when an edit is accepted"
  expect broken_by("ann", accept_first_query) is none
  expect broken_by("ed", accept_first_query)
    == "only the author accepts, rejects, answers or marks a stet"
  expect broken_by("ann", state => put_text(edit state, "1 two")) == rule
  expect broken_by("ann", state => state.pages.remove(("m", 0))) == rule
}

fn put_edit(edit state: State, revision: Int, size: spans.Offset = 1) {
  made = Edit { replaced: spans.Span { start: 0, end: 3 }, removed: "one", size }
  state.edits.put(("m", revision), Private("m", made))
}

// Returns the first rule that the author would break by accepting an edit to revision 0 and also
// making `make_edit`, in a State that has a record for each of `recorded`.
fn broken_by_accepting(recorded: [Int], make_edit: fn(edit State)) -> Text? {
  var before = State {}
  seat(edit before, "m", "ann", :author)
  put_markup(edit before, [:open, :rejected])
  for revision in recorded { put_edit(edit before, revision) }
  first_broken_rule(before, tx_for("ann"), state => {
    accept_first_query(edit state)
    make_edit(edit state)
  })
}

test "an edit is recorded as it's accepted, and never changed" {
  rule = "an edit is recorded as it's accepted, and never changed"
  expect broken_by_accepting([], state => put_edit(edit state, 0)) is none
  expect broken_by_accepting([], state => put_edit(edit state, each(-1, 1))) == rule
  expect broken_by_accepting([0], state => put_edit(edit state, 0, size: 2)) == rule
  expect broken_by_accepting([0], state => state.edits.remove(("m", 0))) == rule
  expect broken_by("ann", state => put_edit(edit state, 0)) == rule
}

// Returns a markup of "one two" with a query on each span, once those at `accepted` have been
// accepted in turn with the wording "1".
fn edited(queried: [(spans.Offset, spans.Offset)], accepted: [Int]) -> Markup {
  var made = Markup(), text: spans.Prose = "one two"
  for (start, end) in queried {
    _ = made.raise(spans.Span { start, end }) catch _ { panic("there's room") }
  }

  for index in accepted {
    _ = made.accept(edit text, index, "1") catch _ { panic("nothing is in its way") }
  }

  made
}

// Returns the first rule that the author would break by saving `now` in place of `was`.
fn broken_by_markup(was: Markup, now: Markup) -> Text? {
  var before = State {}
  seat(edit before, "m", "ann", :author)
  before.markups.put("m", Private("m", was))
  first_broken_rule(before, tx_for("ann"), state => state.markups.put("m", Private("m", now)))
}

test "the revision goes up exactly when an edit is accepted" {
  rule = "the revision goes up exactly when an edit is accepted"
  (none_yet, first) = (edited([(0, 3), (4, 7)], []), edited([(0, 3), (4, 7)], [0]))
  expect broken_by_markup(none_yet, first) is none
  expect broken_by_markup(none_yet, edited([(0, 3), (4, 7)], [0, 1])) == rule
  expect broken_by_markup(edited([(0, 3)], []), edited([(0, 3), (4, 7)], [1])) == rule
  expect not counts_edits(first, edited([(0, 3), (4, 7)], [1]))
}

// Returns a markup whose first query was accepted, and whose second is on that wording. If it was
// raised before the edit, it's overtaken, and otherwise the two are the same.
fn with_second_query(is_overtaken: Bool) -> Markup {
  if is_overtaken { return edited([(0, 3), (0, 3)], [0]) }
  var made = edited([(0, 3)], [0])
  _ = made.raise(spans.Span { start: 0, end: 1 }) catch _ { panic("there's room") }
  made
}

test "only an accepted edit moves a span or overtakes a query" {
  rule = "only an accepted edit moves a span or overtakes a query"
  expect broken_by_markup(edited([(0, 3), (0, 3)], []), with_second_query(is_overtaken: true))
    is none
  expect broken_by_markup(edited([(0, 0)], []), edited([each((4, 4), (0, 3))], [])) == rule
  expect broken_by_markup(markup_with([], [6]), markup_with([], [2])) == rule

  is_overtaken = each(true, false)
  expect broken_by_markup(with_second_query(is_overtaken), with_second_query(not is_overtaken))
    == rule
}

test "a new query is open, and isn't overtaken" {
  rule = "a new query is open, and isn't overtaken"
  expect broken_by_markup(edited([(0, 3)], [0]), with_second_query(is_overtaken: false)) is none
  expect broken_by_markup(edited([(0, 3)], [0]), with_second_query(is_overtaken: true)) == rule
  expect broken_by_markup(markup_with([]), markup_with([:rejected])) == rule
}
