// The routes by which an author settles queries, and an editor withdraws one. Each checks and acts
// in one change, and the store makes changes one after another, so requests that arrive together
// can't both pass a check.
import json { Json }
import server/http { Request, Response, SignedIn }
import server/private_rows { Private }
import server/saved_state { Tx }
import server/verbs { Verbs }
import ./access { Viewer }
import ./inputs { NoQueryString, NothingSent }
import ./markup { has_conflict, Markup, Status }
import ./pages { stored_text }
import ./queries { ShownQuery }
import ./refusals
import ./spans { Prose, reads }
import ./state { database, Remark, State, Words }

pub fn add_routes(edit router: http.Router<Text>) {
  router.write("POST /manuscripts/:id/queries/:number/accept", accept)
  router.write("POST /manuscripts/:id/queries/:number/reject", reject)
  router.write("POST /manuscripts/:id/queries/:number/answer", answer)
  router.write("POST /manuscripts/:id/queries/:number/withdraw", withdraw)
}

// The offer that an author is accepting or rejecting, and the last entry that they read. If they
// name no offer, it's the query as raised.
pub data Seen is Json { offer: Int = 0, last_reply: Int? = none }

// The library would refuse an empty body, which here means that both fields are left out.
pub Seen is http.Input {
  source = :body

  fn read(request: Request, _name: Str) -> Seen { inputs.only_body<Seen>(request) else Seen {} }
}

fn accept(caller: SignedIn<Text>, request: Request, id: Str, number: Int, seen: Seen) -> Response {
  database.write(request, caller, (state, tx) => {
    http.json_of(200, accept_wording(edit state, tx, id, number, seen))
  })
}

// This is proved like the other ways to settle, but its claims are on `claims_of_accept_wording`.
pub fn accept_wording(edit state: State, tx: Tx, id: Str, number: Int, seen: Seen) -> ShownQuery {
  viewer = access.writer_for(state, tx, id)
  var markup = access.markup(state, viewer, :settle_query)
  var text: Prose = access.text(state, viewer)
  wording = offered_wording(state, viewer, markup, number, seen.offer)
  made = markup.accept(edit text, number - 1, wording) catch e { fail refusals.explain(e) }
  check_last_reply(state, viewer, number, seen.last_reply)
  access.save_edited_text(edit state, viewer, text, made.replaced, made.size)
  state.edits.insert((id, markup.revision - 1), Private(id, made))
  state.markups.put(id, Private(id, markup))
  queries.describe(state, viewer, markup, number)
}

// This is only a proof, and nothing calls it. If `accept_wording` had these claims itself, the
// prover would stop reading its body, which the proofs of `State.rules` need. Those rules say what
// an accepted edit does to the text and the spans.
fn claims_of_accept_wording(edit state: State, tx: Tx, id: Str, number: Int, seen: Seen) {
  // The author can accept the latest offer if it has no conflict and fits. A refusal changes
  // nothing.
  claim succeeds
    == (may_settle(old state, tx.user_id, id, number)
      and seen.offer == (old state).last_offer(id, number)
      and is_up_to_date(old state, id, number, seen.last_reply)
      and (old state).wording(id, number) is some(words)
      and (old state).markup(id) is some(was)
      and not has_conflict(was, number - 1)
      and was.marks.get(number - 1)?.span is some(edited)
      and stored_text(old state.pages, id).size - (edited.end - edited.start) + words.size
        <= 4_000_000)
  claim if succeeds { settles_just(old state, state, id, number, :accepted) }
  claim if fails { identical(state, old state) }

  // What goes into the text is the wording of the very entry that the author named.
  claim if succeeds {
    (old state).offered(id, number, seen.offer) is some(words)
      and state.markup(id)?.marks.get(number - 1) is some(mark)
      and reads(stored_text(state.pages, id), mark.span, words.bytes)
  }

  _ = accept_wording(edit state, tx, id, number, seen)
}

fn reject(caller: SignedIn<Text>, request: Request, id: Str, number: Int, seen: Seen) -> Response {
  database.write(request, caller, (state, tx) => {
    http.json_of(200, reject_wording(edit state, tx, id, number, seen))
  })
}

pub fn reject_wording(edit state: State, tx: Tx, id: Str, number: Int, seen: Seen) -> ShownQuery {
  claim succeeds
    == (may_settle(old state, tx.user_id, id, number)
      and seen.offer == (old state).last_offer(id, number)
      and is_up_to_date(old state, id, number, seen.last_reply)
      and (old state).wording(id, number) is not none)
  claim if succeeds { settles_just(old state, state, id, number, :rejected) }

  viewer = access.writer_for(state, tx, id)
  var markup = access.markup(state, viewer, :settle_query)
  _ = offered_wording(state, viewer, markup, number, seen.offer)
  markup.close(number - 1, :rejected) catch e { fail refusals.explain(e) }
  check_last_reply(state, viewer, number, seen.last_reply)
  state.markups.put(id, Private(id, markup))
  queries.describe(state, viewer, markup, number)
}

// Returns the wording of `offer`, if that's the latest on an open query. So an author never settles
// an offer that came in after they last looked.
fn offered_wording(state: State, viewer: Viewer, markup: Markup, number: Int, offer: Int) -> Words {
  query = access.query(state, viewer, number)
  latest =
    access.thread(state, viewer, number).latest_offer(query) else fail refusals.explain(:no_wording)
  markup.check_open(number - 1) catch e { fail refusals.explain(e) }
  if latest.number != offer { fail refusals.explain(:stale_offer) }
  latest.wording
}

// An author who says which entry they last read never settles a query that has a later one. Every
// other refusal comes first, so call this just before saving.
fn check_last_reply(state: State, viewer: Viewer, number: Int, last_reply: Int?) {
  named = last_reply else return
  if named != access.thread(state, viewer, number).last_reply() {
    fail refusals.explain(:stale_reply)
  }
}

pub data Answer is Json { answer: Remark, last_reply: Int? }

fn answer(
  caller: SignedIn<Text>,
  request: Request,
  id: Str,
  number: Int,
  new: Answer,
  _: NoQueryString,
) -> Response {
  database.write(request, caller, (state, tx) => {
    http.json_of(200, save_answer(edit state, tx, id, number, new))
  })
}

pub fn save_answer(edit state: State, tx: Tx, id: Str, number: Int, new: Answer) -> ShownQuery {
  // Any open query can be answered, so no conflict can hold up the typesetters for good.
  claim succeeds
    == (may_settle(old state, tx.user_id, id, number)
      and is_up_to_date(old state, id, number, new.last_reply))
  claim if succeeds {
    settles_just(old state, state, id, number, :answered)
      and state.answer(id, number) == new.answer
      and result.answer == new.answer
  }

  viewer = access.writer_for(state, tx, id)
  var markup = access.markup(state, viewer, :settle_query)
  _ = access.query(state, viewer, number)  // This fails if there's no such query.
  markup.close(number - 1, :answered) catch e { fail refusals.explain(e) }
  check_last_reply(state, viewer, number, new.last_reply)
  state.markups.put(id, Private(id, markup))
  state.answers.insert((id, number), Private(id, new.answer))
  queries.describe(state, viewer, markup, number)
}

fn withdraw(
  caller: SignedIn<Text>,
  request: Request,
  id: Str,
  number: Int,
  _: NothingSent,
) -> Response {
  access.write_if_permitted(request, caller, id, :withdraw_query, (state, tx) => {
    http.json_of(200, withdraw_query(edit state, tx, id, number))
  })
}

pub fn withdraw_query(edit state: State, tx: Tx, id: Str, number: Int) -> ShownQuery {
  claim succeeds
    == ((old state).role(id, tx.user_id) == :editor
      and (old state).query(id, number) is some(query)
      and tx.members.get(tx.user_id)?.name == query.raised_by
      and (old state).markup(id)?.marks.get(number - 1)?.status == :open
      and every reply in (old state).replies(id, number) { reply.side is :editor })
  claim if succeeds { settles_just(old state, state, id, number, :withdrawn) }

  viewer = access.writer_for(state, tx, id)
  var markup = access.markup(state, viewer, :withdraw_query)
  access.permit_only_raiser(tx, access.query(state, viewer, number))
  markup.close(number - 1, :withdrawn) catch e { fail refusals.explain(e) }
  if access.thread(state, viewer, number).author_has_replied() {
    fail refusals.explain(:author_replied)
  }

  state.markups.put(id, Private(id, markup))
  queries.describe(state, viewer, markup, number)
}

// Whether this is an open query on the member's own book.
spec fn may_settle(state: State, member: Str, id: Str, number: Int) -> Bool {
  state.role(id, member) == :author
    and state.query(id, number) is not none
    and state.markup(id)?.marks.get(number - 1)?.status == :open
}

// Whether the author named the query's latest entry, or named none.
spec fn is_up_to_date(state: State, id: Str, number: Int, last_reply: Int?) -> Bool {
  last_reply is none or last_reply == state.replies(id, number).size
}

// Whether this query now has `status`, and every other query, on any book, has the one that it had.
spec fn settles_just(before: State, after: State, id: Str, number: Int, status: Status) -> Bool {
  was = before.markup(id) else return false
  now = after.markup(id) else return false
  (every other: Text { other == id or after.markup(other) == before.markup(other) })
    and now.marks.size == was.marks.size
    and every index, mark in was.marks {
      now.marks[index].status == if index == number - 1 { status } else { mark.status }
    }
}
