// The routes that take in a manuscript and give out its text.
import error
import json { Json }
import server/http { Created, Reply, Request, Response, SignedIn }
import server/private_rows { Private }
import server/saved_state { Tx }
import server/verbs { Verbs }
import ./access { Viewer }
import ./inputs { NoQueryString }
import ./markup { Markup }
import ./paged_lists { Paging }
import ./pages { stored_text }
import ./spans { max_text_size, Prose }
import ./state { database, max_manuscripts_per_author, Role, Seat, State, Title }

// For a body that may hold a whole manuscript. JSON's escapes take up to six bytes for one.
pub const whole_book = http.Options { max_body: 6 * max_text_size + 65_536, cpu: 2s }

pub fn add_routes(edit router: http.Router<Text>) {
  router.read("GET /manuscripts", list)
  router.with(whole_book, group => {
    group.write("POST /manuscripts", create)
    group.read("GET /manuscripts/:id", show)
  })
}

// What anyone on the team may know of a manuscript. `role` is the caller's.
data Summary is Json { id: Text, title: Text, role: Role, open_queries: Int }

fn summary(state: State, viewer: Viewer) -> Summary {
  Summary {
    id: viewer.manuscript(),
    title: access.title(state, viewer),
    role: viewer.role,
    open_queries: access.progress(state, viewer).open_queries,
  }
}

data Upload is Json { title: Title, text: Prose }

fn create(caller: SignedIn<Text>, request: Request, new: Upload, _: NoQueryString) -> Response {
  database.write(request, caller, (state, tx) => Created(add(edit state, edit tx, new)).respond())
}

fn add(edit state: State, edit tx: Tx, new: Upload) -> Summary {
  claim if succeeds {
    state.title(result.id) == new.title and stored_text(state.pages, result.id) == new.text.bytes
  }

  if state.seats.count_by(it => it.author, tx.user_id) >= max_manuscripts_per_author {
    fail error.conflict("You have too many manuscripts.", code: "too_many_manuscripts")
  }

  id = tx.new_id()
  state.titles.insert(id, Private(id, new.title))
  state.markups.insert(id, Private(id, Markup()))
  state.seats.insert((id, tx.user_id), Seat { role: :author })
  viewer = access.writer_for(state, tx, id)
  access.save_new_text(edit state, viewer, new.text)
  summary(state, viewer)
}

data Summaries { manuscripts: List<Summary>, next: Text? }
Summaries is Json { writes_null = true }

fn list(caller: SignedIn<Text>, request: Request, paging: Paging) -> Summaries {
  // A typesetter may list a book that's held back.
  claim never uses access.text
  claim never uses access.Viewer.open except [access.title, access.progress]

  inputs.refuse_other_names<Paging>(request)
  list_name = "manuscripts of {caller.id}"
  last_id = paging.follows<Text>(list_name, id => id)
  database.read(request, state => {
    seats = state.seats.all_with_key(it => it.member, caller.id).after(last_id)
    page = paging.page(
      list_name,
      seats,
      book => book.id,
      ((id, _), _) => { summary(state, access.viewer_for(state, caller, id)) },
    )

    Summaries { manuscripts: page.items, next: page.next }
  })
}

pub data Manuscript is Json { id: Text, title: Text, revision: Int, text: Text }

fn show(caller: SignedIn<Text>, request: Request, id: Str, _: NoQueryString) -> Manuscript {
  database.read(request, state => read_one(state, caller, id))
}

pub fn read_one(state: State, caller: SignedIn<Text>, id: Str) -> Manuscript {
  // Everyone on the team gets the text, except a typesetter while a query is open.
  claim succeeds
    == (state.role(id, caller.id) is some(role)
      and not (role is :typesetter and state.has_open_query(id)))

  claim if succeeds { state.title(id) == result.title }

  // Offsets into this text are sent back with this revision, so the two have to match.
  claim if succeeds {
    result.text.bytes == stored_text(state.pages, id)
      and state.markup(id)?.revision == result.revision
  }

  viewer = access.viewer_for(state, caller, id)
  Manuscript {
    id,
    title: access.title(state, viewer),
    revision: access.progress(state, viewer).revision,
    text: access.text(state, viewer),
  }
}
