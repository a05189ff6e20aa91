// The routes for the spans that an author has marked stet, which must stay as written.
import json { Json }
import server/http { Created, Reply, Request, Response, SignedIn }
import server/private_rows { Private }
import server/verbs { Verbs }
import ./access
import ./manuscripts { whole_book }
import ./refusals
import ./spans { Offset, Prose, Span }
import ./state { database }

pub fn add_routes(edit router: http.Router<Text>) {
  router.with(whole_book, group => group.write("POST /manuscripts/:id/stets", mark))
  router.read("GET /manuscripts/:id/stets", list)
}

data Stet is Json { start: Int, end: Int }

fn describe(span: Span) -> Stet { Stet { start: span.start, end: span.end } }

data NewStet is Json { revision: Int, start: Offset, quote: Prose }
  where not quote.is_empty(), "the quote can't be empty"

fn mark(caller: SignedIn<Text>, request: Request, id: Str, new: NewStet) -> Response {
  database.write(request, caller, (state, tx) => {
    viewer = access.writer_for(state, tx, id)
    var markup = access.markup(state, viewer, :mark_stet)
    text = access.text(state, viewer)
    span = markup.locate(text, new.revision, new.start, new.quote) catch e {
      fail refusals.explain(e)
    }

    markup.mark_stet(span) catch e { fail refusals.explain(e) }
    state.markups.put(id, Private(id, markup))
    Created(describe(span)).respond()
  })
}

data Stets is Json { revision: Int, stets: List<Stet> }

fn list(caller: SignedIn<Text>, request: Request, id: Str) -> Stets {
  database.read(request, state => {
    markup = access.markup(state, access.viewer_for(state, caller, id), :read_markup)
    Stets { revision: markup.revision, stets: markup.stets.map(describe) }
  })
}
