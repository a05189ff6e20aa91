// Who may do what. Handlers look inside a manuscript's rows only through these functions.
import error
import server/http
import server/private_rows { Private, Reader }
import server/saved_state { Tx }
import ./history { Edit }
import ./markup { Markup }
import ./pages
import ./spans { Offset, Prose, Span }
import ./state { database, Query, Remark, Role, State, Title }
import ./threads { Thread }

// A member of one manuscript's team. Its Reader is private, so handlers can't read rows themselves.
pub check Viewer { reader: Reader, pub readonly role: Role }

pub fn viewer_for(state: State, caller: http.SignedIn<Text>, manuscript: Str) -> Viewer {
  claim succeeds == (state.role(manuscript, caller.id) is not none)
  claim if succeeds {
    result.reader.owner == manuscript and state.role(manuscript, caller.id) == result.role
  }

  admit(state, caller.id, manuscript)
}

// The member that a change is made for, which a handler can't set.
pub fn writer_for(state: State, tx: Tx, manuscript: Str) -> Viewer {
  claim succeeds == (state.role(manuscript, tx.user_id) is not none)
  claim if succeeds {
    result.reader.owner == manuscript and state.role(manuscript, tx.user_id) == result.role
  }

  admit(state, tx.user_id, manuscript)
}

pub fn writer_name(tx: Tx) -> Text {
  member = tx.members.get(tx.user_id) else panic("accounts are never removed")
  member.name
}

// Someone who isn't on the team gets 404, as if the manuscript didn't exist.
fn admit(state: State, member: Str, manuscript: Str) -> Viewer {
  role = error.found(state.role(manuscript, member))
  Viewer { reader: private_rows.read_as(manuscript), role }
}

pub type Action =
  | choose_team
  | raise_query
  | withdraw_query
  | read_markup
  | reply
  | settle_query
  | mark_stet

table may(role: Role, action: Action) -> Bool {
  :author            | :choose_team or :settle_query or :mark_stet => true
  :editor            | :raise_query or :withdraw_query => true
  :author or :editor | :read_markup or :reply          => true
  _                  | _                               => false
}

pub fn Viewer.permit(self, action: Action) {
  if not may(@role, action) {
    fail error.forbidden("Your role can't do that.", code: "wrong_role")
  }
}

// Makes a change, if the caller's role allows `action`. A retry gets its first response without
// running the change, and so without the change's own test of the role. Use this in place of
// `database.write` if that response has a book's words and the caller may since have lost the role.
pub inline fn write_if_permitted(
  request: http.Request,
  caller: http.SignedIn<Text>,
  manuscript: Str,
  action: Action,
  change: saved_state.Edit<State, http.Response>,
) -> http.Response {
  viewer_for(database.state(), caller, manuscript).permit(action)
  database.write(request, caller, change)
}

// A query knows its editor only by name. That's enough while no account can be renamed or removed.
pub fn permit_only_raiser(tx: Tx, query: Query) {
  if writer_name(tx) != query.raised_by {
    fail error.forbidden("Another editor raised that query.", code: "wrong_role")
  }
}

pub fn Viewer.manuscript(self) -> Str { @reader.owner }

pub fn title(state: State, viewer: Viewer) -> Title {
  viewer.open(state.titles.get(viewer.manuscript()))
}

// How far a manuscript has come, which anyone on its team may know.
pub data Progress { revision: Int, open_queries: Int }

pub fn progress(state: State, viewer: Viewer) -> Progress {
  markup = viewer.open(state.markups.get(viewer.manuscript()))
  Progress { revision: markup.revision, open_queries: markup.open_count() }
}

// This is the only way to a manuscript's text, so no route can give it to a typesetter early.
pub fn text(state: State, viewer: Viewer) -> Prose {
  claim fails == (viewer.role is :typesetter and state.has_open_query(viewer.reader.owner))
  claim if succeeds {
    result.bytes == pages.stored_text(state.pages, viewer.reader.owner)
  }

  if viewer.role is :typesetter and progress(state, viewer).open_queries > 0 {
    fail error.conflict("The manuscript has unresolved queries.", code: "unresolved_queries")
  }

  pages.load(state.pages, viewer.reader)
}

pub fn save_new_text(edit state: State, viewer: Viewer, text: Prose) {
  pages.save_new(edit state.pages, viewer.reader, text)
}

pub fn save_edited_text(
  edit state: State,
  viewer: Viewer,
  text: Prose,
  replaced: Span,
  size: Offset,
) {
  pages.save_edited(edit state.pages, viewer.reader, text, replaced, size)
}

// Returns the markup, if the viewer may do `action` with it.
pub fn markup(state: State, viewer: Viewer, action: Action) -> Markup {
  claim if succeeds { viewer.role is not :typesetter }

  viewer.permit(action)
  viewer.open(state.markups.get(viewer.manuscript()))
}

pub fn query(state: State, viewer: Viewer, number: Int) -> Query {
  // A query quotes the text, so a typesetter mustn't see one.
  claim if succeeds { viewer.role is not :typesetter }

  viewer.permit(:read_markup)
  viewer.open(some(error.found(state.queries.get((viewer.manuscript(), number)))))
}

pub fn answer(state: State, viewer: Viewer, number: Int) -> Remark? {
  claim if succeeds { viewer.role is not :typesetter }

  viewer.permit(:read_markup)
  viewer.open(some(try state.answers.get((viewer.manuscript(), number))))
}

pub fn thread(state: State, viewer: Viewer, number: Int) -> Thread {
  claim if succeeds { viewer.role is not :typesetter }

  viewer.permit(:read_markup)
  stored = state.threads.get((viewer.manuscript(), number)) else return Thread()
  viewer.open(some(stored))
}

// Returns the edit that was made to `revision`, if there's a record of one.
pub fn edit_to(state: State, viewer: Viewer, revision: Int) -> Edit? {
  // An edit has the words that it removed.
  claim if succeeds { viewer.role is not :typesetter }

  viewer.permit(:read_markup)
  viewer.open(some(try state.edits.get((viewer.manuscript(), revision))))
}

fn Viewer.open<T: Copy + Owned>(self, row: Private<T>?) -> T {
  stored = row else panic("a manuscript's rows are saved together with its first seat")
  stored.read(@reader) else panic("a row is owned by the manuscript in its key")
}
