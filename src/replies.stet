// The routes by which an author and the editors talk a query over.
import error
import json { Json }
import server/http { Created, Reply, Request, Response, SignedIn }
import server/private_rows { Private }
import server/saved_state { Tx }
import server/verbs { Verbs }
import ./access
import ./queries { QueryReply }
import ./refusals
import ./state { database, Remark, State, Words }
import ./threads { Entry, Side }

pub fn add_routes(edit router: http.Router<Text>) {
  router.write("POST /manuscripts/:id/queries/:number/replies", reply)
  router.read("GET /manuscripts/:id/queries/:number/replies", list)
}

pub data NewReply is Json { note: Remark?, wording: Words? }
  where note is not none or wording is not none, "a reply needs a note or wording"

fn reply(
  caller: SignedIn<Text>,
  request: Request,
  id: Str,
  number: Int,
  new: NewReply,
) -> Response {
  // A repeated request doesn't run the change, and its stored response quotes the text.
  access.viewer_for(database.state(), caller, id).permit(:reply)
  database.write(request, caller, (state, tx) => {
    Created(add(edit state, tx, id, number, new)).respond()
  })
}

pub fn add(edit state: State, tx: Tx, id: Str, number: Int, new: NewReply) -> QueryReply {
  viewer = access.writer_for(state, tx, id)
  markup = access.markup(state, viewer, :reply)
  if new.wording == access.query(state, viewer, number).quote {
    fail error.bad_request("the wording must differ from the quote")
  }

  side: Side = if viewer.role is :author { :author } else { :editor }
  var thread = access.thread(state, viewer, number)
  {
    markup.check_open(number - 1)
    if new.wording is not none { markup.check_conflicts(number - 1) }
    thread.add(Entry { by: access.writer_name(tx), side, note: new.note, wording: new.wording })
  } catch e {
    fail refusals.explain(e)
  }

  state.threads.put((id, number), Private(id, thread))
  queries.describe(state, viewer, markup, number)
}

pub data ShownEntry { number: Int, by: Text, note: Text?, wording: Text? }
pub data Replies { replies: List<ShownEntry> }

pub ShownEntry is Json { writes_null = true }
pub Replies is Json

fn list(caller: SignedIn<Text>, request: Request, id: Str, number: Int) -> Replies {
  database.read(request, state => read_all(state, caller, id, number))
}

pub fn read_all(state: State, caller: SignedIn<Text>, id: Str, number: Int) -> Replies {
  viewer = access.viewer_for(state, caller, id)
  query = access.query(state, viewer, number)
  var shown: List<ShownEntry> = [
    ShownEntry { number: 0, by: query.raised_by, note: query.question, wording: query.wording },
  ]
  for index, entry in access.thread(state, viewer, number).replies {
    shown.push(ShownEntry {
      number: index + 1,
      by: entry.by,
      note: entry.note,
      wording: entry.wording,
    })
  }

  Replies { replies: shown }
}
