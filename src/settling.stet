// The routes by which an author settles queries. Each checks and acts in one change, and the store
// makes changes one after another, so requests that arrive together can't both pass a check.
import json { Json }
import server/http { Request, Response, SignedIn }
import server/private_rows { Private }
import server/verbs { Verbs }
import ./access
import ./queries
import ./refusals
import ./spans { Prose }
import ./state { database, Remark }

pub fn add_routes(edit router: http.Router<Text>) {
  router.write("POST /manuscripts/:id/queries/:number/accept", accept)
  router.write("POST /manuscripts/:id/queries/:number/reject", reject)
  router.write("POST /manuscripts/:id/queries/:number/answer", answer)
}

fn accept(caller: SignedIn<Text>, request: Request, id: Str, number: Int) -> Response {
  database.write(request, caller, (state, tx) => {
    viewer = access.writer_for(state, tx, id)
    var markup = access.markup(state, viewer, :settle_query)
    var text: Prose = access.text(state, viewer)
    wording = access.query(state, viewer, number).wording else fail refusals.explain(:no_wording)
    replaced = copy markup.marks[number - 1].span
    markup.accept(edit text, number - 1, wording) catch e { fail refusals.explain(e) }
    access.save_edited_text(edit state, viewer, text, replaced, wording.size)
    state.markups.put(id, Private(id, markup))
    http.json_of(200, queries.describe(state, viewer, markup, number))
  })
}

fn reject(caller: SignedIn<Text>, request: Request, id: Str, number: Int) -> Response {
  database.write(request, caller, (state, tx) => {
    viewer = access.writer_for(state, tx, id)
    var markup = access.markup(state, viewer, :settle_query)
    query = access.query(state, viewer, number)
    if query.wording is none { fail refusals.explain(:no_wording) }
    markup.close(number - 1, :rejected) catch e { fail refusals.explain(e) }
    state.markups.put(id, Private(id, markup))
    http.json_of(200, queries.describe(state, viewer, markup, number))
  })
}

data Answer is Json { answer: Remark }

fn answer(caller: SignedIn<Text>, request: Request, id: Str, number: Int, new: Answer) -> Response {
  database.write(request, caller, (state, tx) => {
    viewer = access.writer_for(state, tx, id)
    var markup = access.markup(state, viewer, :settle_query)
    _ = access.query(state, viewer, number)  // This fails if there's no such query.
    markup.close(number - 1, :answered) catch e { fail refusals.explain(e) }
    state.markups.put(id, Private(id, markup))
    state.answers.insert((id, number), Private(id, new.answer))
    http.json_of(200, queries.describe(state, viewer, markup, number))
  })
}
