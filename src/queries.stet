// The routes that raise queries and show them.
import format
import json { Json }
import server/http { Created, Reply, Request, Response, SignedIn }
import server/private_rows { Private }
import server/saved_state { Tx }
import server/verbs { Verbs }
import ./access { Viewer }
import ./inputs { NoQueryString }
import ./markup { Markup, Status }
import ./paged_lists { Paging }
import ./passages
import ./refusals
import ./spans { Offset }
import ./state { database, Query, Remark, State, Words }
import ./threads { Side }

pub fn add_routes(edit router: http.Router<Text>) {
  router.write("POST /manuscripts/:id/queries", raise)
  router.read("GET /manuscripts/:id/queries", list)
  router.read("GET /manuscripts/:id/queries/:number", show)
}

// `start` and `end` are where the query stands in the latest `revision` of the text, and
// `quote` is what it was raised on. `wording` is the latest offer's, and `offer` is its number.
// `last_reply` is the number of the latest entry.
pub data ShownQuery {
  number: Int,
  status: Status,
  waiting_for: Side?,
  revision: Int,
  start: Int,
  end: Int,
  quote: Text,
  question: Text,
  wording: Text?,
  offer: Int?,
  last_reply: Int,
  raised_by: Text,
  answer: Text?,
}

pub ShownQuery is Json { writes_null = true }

pub fn describe(state: State, viewer: Viewer, markup: Markup, number: Int) -> ShownQuery {
  query = access.query(state, viewer, number)
  mark = markup.marks[number - 1]
  thread = access.thread(state, viewer, number)
  offer = thread.latest_offer(query)
  ShownQuery {
    number,
    status: mark.status,
    waiting_for: waiting_for(state, viewer, markup, number),
    revision: markup.revision,
    start: mark.span.start,
    end: mark.span.end,
    quote: query.quote,
    question: query.question,
    wording: offer?.wording,
    offer: offer?.number,
    last_reply: thread.last_reply(),
    raised_by: query.raised_by,
    answer: access.answer(state, viewer, number),
  }
}

fn waiting_for(state: State, viewer: Viewer, markup: Markup, number: Int) -> Side? {
  if markup.marks[number - 1].status is not :open { return none }
  access.thread(state, viewer, number).waiting_for()
}

pub data NewQuery is Json {
  revision: Int,
  start: Offset,
  quote: Words,
  question: Remark,
  wording: Words?,
} where wording != quote, "the wording must differ from the quote"

fn raise(
  caller: SignedIn<Text>,
  request: Request,
  id: Str,
  new: NewQuery,
  _: NoQueryString,
) -> Response {
  access.write_if_permitted(request, caller, id, :raise_query, (state, tx) => {
    Created(add(edit state, tx, id, new)).respond()
  })
}

pub fn add(edit state: State, tx: Tx, id: Str, new: NewQuery) -> ShownQuery {
  spec place = (old state).place(id, new.revision, new.start, new.quote)

  // An editor can always query words that can be followed to the latest text, up to the limit.
  claim succeeds
    == ((old state).role(id, tx.user_id) == :editor
      and place is not none
      and (old state).markup(id) is some(was)
      and was.marks.size < 10_000)

  // The query is saved where the named words now stand, with the editor's words.
  claim if succeeds {
    state.markup(id) is some(now)
      and result.number == now.marks.size
      and (old state).markup(id)?.marks.size == result.number - 1
      and now.marks.last() is some(mark)
      and mark.status is :open
      and not mark.is_overtaken
      and place == mark.span.start
      and mark.span.end == mark.span.start + new.quote.size
      and (result.revision, result.start, result.end)
        == (now.revision, mark.span.start, mark.span.end)
      and state.query(id, result.number) is some(saved)
      and (saved.quote, saved.question, saved.wording) == (new.quote, new.question, new.wording)
  }

  // The queries that were already there keep their places, statuses and offers.
  claim if succeeds {
    (old state).markup(id) is some(was)
      and state.markup(id) is some(now)
      and (now.revision, now.stets) == (was.revision, was.stets)
      and (every index, mark in was.marks { now.marks.get(index) == mark })
      and state.markups.differs_only_at(old state.markups, id)
  }

  claim every book: Text, earlier: Int {
    (old state).query(book, earlier) is none
      or state.wording(book, earlier) == (old state).wording(book, earlier)
  }

  // No text changes. The revision is kept above.
  claim identical(state, State { ..old state, markups: state.markups, queries: state.queries })

  viewer = access.writer_for(state, tx, id)
  var markup = access.markup(state, viewer, :raise_query)
  span = passages.locate(state, viewer, markup, new.revision, new.start, new.quote)
  index = markup.raise(span) catch e { fail refusals.explain(e) }
  number = index + 1
  query = Query {
    quote: new.quote,
    question: new.question,
    wording: new.wording,
    raised_by: access.writer_name(tx),
  }

  state.markups.put(id, Private(id, markup))
  state.queries.insert((id, number), Private(id, query))
  describe(state, viewer, markup, number)
}

pub data Wanted is http.Query { status: Status?, waiting_for: Side?, paging: format.Flat<Paging> }

pub data ShownQueries { queries: List<ShownQuery>, next: Text? }
ShownQueries is Json { writes_null = true }

fn list(caller: SignedIn<Text>, request: Request, id: Str, wanted: Wanted) -> ShownQueries {
  inputs.refuse_other_names<Wanted>(request)
  database.read(request, state => read_page(state, caller, id, wanted))
}

pub fn read_page(state: State, caller: SignedIn<Text>, id: Str, wanted: Wanted) -> ShownQueries {
  viewer = access.viewer_for(state, caller, id)
  markup = access.markup(state, viewer, :read_markup)
  list_name = "queries on {id}"
  paging = wanted.paging.value
  last_number = paging.follows(list_name, key => key.to_int()) else 0
  rest = state.queries.all().under(id).after((id, last_number))
  page = paging.page(
    list_name,
    rest,
    query => "{query.number}",
    ((_, number), _) => {
      if wanted.status is some(status) and markup.marks[number - 1].status != status { return none }
      if wanted.waiting_for is some(side) and waiting_for(state, viewer, markup, number) != side {
        return none
      }

      describe(state, viewer, markup, number)
    },
  )

  ShownQueries { queries: page.items, next: page.next }
}

fn show(
  caller: SignedIn<Text>,
  request: Request,
  id: Str,
  number: Int,
  _: NoQueryString,
) -> ShownQuery {
  database.read(request, state => read_one(state, caller, id, number))
}

pub fn read_one(state: State, caller: SignedIn<Text>, id: Str, number: Int) -> ShownQuery {
  claim succeeds
    == (state.role(id, caller.id) is some(:author | :editor)
      and state.query(id, number) is not none)

  // The response has the query's own words, and says where it stands in the latest revision.
  claim if succeeds {
    state.query(id, number) is some(saved)
      and (result.quote, result.wording) == (saved.quote, state.wording(id, number))
      and (result.question, result.raised_by) == (saved.question, saved.raised_by)
      and result.answer == state.answer(id, number)
      and state.markup(id) is some(now)
      and result.revision == now.revision
      and now.marks.get(number - 1) is some(mark)
      and (result.status, result.start, result.end) == (mark.status, mark.span.start, mark.span.end)
  }

  // The numbers that an author would send back are those of the latest entry and the latest offer.
  claim if succeeds { result.last_reply == state.replies(id, number).size }
  claim if succeeds {
    if result.offer is some(offer) {
      result.wording is not none and offer == state.last_offer(id, number)
    } else {
      result.wording is none
    }
  }

  claim if succeeds {
    (result.waiting_for is none) == (result.status is not :open)
      and (result.waiting_for == :editor)
        == (result.status is :open and state.replies(id, number).last()?.side == :author)
  }

  viewer = access.viewer_for(state, caller, id)
  markup = access.markup(state, viewer, :read_markup)
  describe(state, viewer, markup, number)
}
