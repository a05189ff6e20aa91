// The routes for the spans that an author has marked stet, which must stay as written.
import json { Json }
import server/http { Created, Reply, Request, Response, SignedIn }
import server/private_rows { Private }
import server/saved_state { Tx }
import server/verbs { Verbs }
import ./access
import ./inputs { NoQueryString }
import ./manuscripts { whole_book }
import ./markup { Markup }
import ./passages
import ./refusals
import ./spans { Offset, Prose, Span }
import ./state { database, State }

pub fn add_routes(edit router: http.Router<Text>) {
  router.with(whole_book, group => group.write("POST /manuscripts/:id/stets", mark))
  router.read("GET /manuscripts/:id/stets", list)
}

pub data Stet is Json { start: Int, end: Int }

fn describe(span: Span) -> Stet { Stet { start: span.start, end: span.end } }

pub data NewStet is Json { revision: Int, start: Offset, quote: Prose }
  where not quote.is_empty(), "the quote can't be empty"

fn mark(
  caller: SignedIn<Text>,
  request: Request,
  id: Str,
  new: NewStet,
  _: NoQueryString,
) -> Response {
  database.write(request, caller, (state, tx) => Created(add(edit state, tx, id, new)).respond())
}

pub fn add(edit state: State, tx: Tx, id: Str, new: NewStet) -> Stet {
  spec place = (old state).place(id, new.revision, new.start, new.quote)

  // The author can always mark words that can be followed to the latest text, up to the limit.
  claim succeeds
    == ((old state).role(id, tx.user_id) == :author
      and place is some(start)
      and (old state).markup(id) is some(was)
      and (was.stets.size < 10_000 or is_marked(was, start, start + new.quote.size)))

  // The stet is saved where the named words now stand, and the response says where that is.
  claim if succeeds {
    place == result.start
      and result.end == result.start + new.quote.size
      and state.markup(id) is some(now)
      and is_marked(now, result.start, result.end)
  }

  // A stet can't be lifted, so no other words may get one. Nor may it settle a query, since that
  // could release the text to typesetters.
  claim if succeeds {
    (old state).markup(id) is some(was)
      and state.markup(id) is some(now)
      and now.marks == was.marks
      and every stet in now.stets {
        was.stets.has(stet) or (stet.start == result.start and stet.end == result.end)
      }
  }

  // No text or revision changes.
  claim identical(state, State { ..old state, markups: state.markups })
  claim every book: Text {
    state.markup(book)?.revision == (old state).markup(book)?.revision
  }

  viewer = access.writer_for(state, tx, id)
  var markup = access.markup(state, viewer, :mark_stet)
  span = passages.locate(state, viewer, markup, new.revision, new.start, new.quote)
  markup.mark_stet(span) catch e { fail refusals.explain(e) }
  state.markups.put(id, Private(id, markup))
  describe(span)
}

spec fn is_marked(markup: Markup, start: Int, end: Int) -> Bool {
  any stet in markup.stets { stet.start == start and stet.end == end }
}

pub data Stets is Json { revision: Int, stets: List<Stet> }

fn list(caller: SignedIn<Text>, request: Request, id: Str, _: NoQueryString) -> Stets {
  database.read(request, state => read_all(state, caller, id))
}

pub fn read_all(state: State, caller: SignedIn<Text>, id: Str) -> Stets {
  markup = access.markup(state, access.viewer_for(state, caller, id), :read_markup)
  Stets { revision: markup.revision, stets: markup.stets.map(describe) }
}
