// The routes by which an author and the editors talk a query over.
import error
import json { Json }
import server/http { Created, Reply, Request, Response, SignedIn }
import server/private_rows { Private }
import server/saved_state { Tx }
import server/verbs { Verbs }
import ./access
import ./inputs { NoQueryString }
import ./markup { has_conflict }
import ./queries { ShownQuery }
import ./refusals
import ./state { database, Remark, State, Words }
import ./threads { Entry, Side }

pub fn add_routes(edit router: http.Router<Text>) {
  router.write("POST /manuscripts/:id/queries/:number/replies", reply)
  router.read("GET /manuscripts/:id/queries/:number/replies", list)
}

pub data NewReply is Json { note: Remark?, wording: Words? }
  where note is not none or wording is not none, "a reply needs a note or wording"

fn reply(
  caller: SignedIn<Text>,
  request: Request,
  id: Str,
  number: Int,
  new: NewReply,
  _: NoQueryString,
) -> Response {
  access.write_if_permitted(request, caller, id, :reply, (state, tx) => {
    Created(add(edit state, tx, id, number, new)).respond()
  })
}

pub fn add(edit state: State, tx: Tx, id: Str, number: Int, new: NewReply) -> ShownQuery {
  spec is_author = (old state).role(id, tx.user_id) == :author
  spec earlier = (old state).replies(id, number)

  // Each side has 20 replies to an open query, and only wording is held up by a conflict.
  claim succeeds
    == ((old state).role(id, tx.user_id) is some(:author | :editor)
      and (old state).query(id, number) is some(query)
      and (old state).markup(id) is some(was)
      and was.marks.get(number - 1)?.status == :open
      and (new.wording is none
        or (new.wording != query.quote and not has_conflict(was, number - 1)))
      and earlier.count(entry => (entry.side is :author) == is_author) < 20)

  // The reply is saved as it was sent, as this query's next entry, and nothing else changes.
  claim if succeeds {
    state.replies(id, number).size == earlier.size + 1
      and (every index, entry in earlier { state.replies(id, number)[index] == entry })
      and state.replies(id, number).last() is some(saved)
      and (saved.note, saved.wording) == (new.note, new.wording)
      and tx.members.get(tx.user_id)?.name == saved.by
      and state.threads.differs_only_at(old state.threads, (id, number))
  }

  claim identical(state, State { ..old state, threads: state.threads })

  viewer = access.writer_for(state, tx, id)
  markup = access.markup(state, viewer, :reply)
  if new.wording == access.query(state, viewer, number).quote {
    fail error.bad_request("the wording must differ from the quote")
  }

  side: Side = if viewer.role is :author { :author } else { :editor }
  var thread = access.thread(state, viewer, number)
  {
    markup.check_open(number - 1)
    if new.wording is not none { markup.check_conflicts(number - 1) }
    thread.add(Entry { by: access.writer_name(tx), side, note: new.note, wording: new.wording })
  } catch e {
    fail refusals.explain(e)
  }

  state.threads.put((id, number), Private(id, thread))
  queries.describe(state, viewer, markup, number)
}

pub data ShownEntry { number: Int, by: Text, note: Text?, wording: Text? }
pub data Replies { replies: List<ShownEntry> }

pub ShownEntry is Json { writes_null = true }
pub Replies is Json

fn list(
  caller: SignedIn<Text>,
  request: Request,
  id: Str,
  number: Int,
  _: NoQueryString,
) -> Replies {
  database.read(request, state => read_all(state, caller, id, number))
}

pub fn read_all(state: State, caller: SignedIn<Text>, id: Str, number: Int) -> Replies {
  claim succeeds
    == (state.role(id, caller.id) is some(:author | :editor)
      and state.query(id, number) is not none)

  // Every entry is shown as it was saved, under the number by which its offer is accepted.
  claim if succeeds {
    state.query(id, number) is some(query)
      and result.replies.size == state.replies(id, number).size + 1
      and result.replies[0].by == query.raised_by
      and result.replies[0].note == query.question
      and (every index, entry in result.replies {
        entry.number == index and entry.wording == state.offered(id, number, index)
      })
      and every index, saved in state.replies(id, number) {
        result.replies[index + 1].by == saved.by and result.replies[index + 1].note == saved.note
      }
  }

  viewer = access.viewer_for(state, caller, id)
  query = access.query(state, viewer, number)
  var shown: List<ShownEntry> = [
    ShownEntry { number: 0, by: query.raised_by, note: query.question, wording: query.wording },
  ]
  for index, entry in access.thread(state, viewer, number).replies {
    shown.push(ShownEntry {
      number: index + 1,
      by: entry.by,
      note: entry.note,
      wording: entry.wording,
    })
  }

  Replies { replies: shown }
}
