// Proves that while a query is open, what a typesetter is sent doesn't depend on the manuscript's
// text, queries, replies, answers or stets. Nothing calls this code.
import error
import server/http { SignedIn }
import server/saved_state { Tx }
import ./manuscripts { Manuscript }
import ./queries { NewQuery, ShownQueries, ShownQuery, Wanted }
import ./replies { NewReply, Replies }
import ./settling { Answer, Seen }
import ./state { State }
import ./stets { NewStet, Stet, Stets }

// Every route that reads those rows, with its inputs. Add a case for each new one.
pub type Call =
  | get_manuscript
  | get_queries(Wanted)
  | get_query(Int)
  | get_replies(Int)
  | get_stets
  | raise(NewQuery)
  | reply(Int, NewReply)
  | accept(Int, Seen)
  | reject(Int, Seen)
  | answer(Int, Answer)
  | withdraw(Int)
  | mark_stet(NewStet)

type Outcome =
  | manuscript(Manuscript)
  | queries(ShownQueries)
  | query(ShownQuery)
  | replies(Replies)
  | stets(Stets)
  | stet(Stet)
  | refused(error.Error)

fn outcome_of(edit state: State, caller: SignedIn<Text>, tx: Tx, id: Str, call: Call) -> Outcome {
  match call {
    :get_manuscript => :manuscript(manuscripts.read_one(state, caller, id))
    :get_queries(wanted) => :queries(queries.read_page(state, caller, id, wanted))
    :get_query(number) => :query(queries.read_one(state, caller, id, number))
    :get_replies(number) => :replies(replies.read_all(state, caller, id, number))
    :get_stets => :stets(stets.read_all(state, caller, id))
    :raise(new) => :query(queries.add(edit state, tx, id, new))
    :reply(number, new) => :query(replies.add(edit state, tx, id, number, new))
    :accept(number, seen) => :query(settling.accept_wording(edit state, tx, id, number, seen))
    :reject(number, seen) => :query(settling.reject_wording(edit state, tx, id, number, seen))
    :answer(number, new) => :query(settling.save_answer(edit state, tx, id, number, new))
    :withdraw(number) => :query(settling.withdraw_query(edit state, tx, id, number))
    :mark_stet(new) => :stet(stets.add(edit state, tx, id, new))
  }
}

spec fn is_held_back(state: State, member: Str, id: Str) -> Bool {
  state.role(id, member) == :typesetter and state.has_open_query(id)
}

// The two states need have nothing in common but that the caller is held back in both. The whole
// refusal is compared, so it can't name a word or a length either.
pub fn typesetter_learns_nothing(
  edit one: State,
  edit other: State,
  caller: SignedIn<Text>,
  tx: Tx,
  id: Str,
  call: Call,
) -> ProofOnly<Bool> fails nothing {
  claim result

  spec applies = tx.user_id == caller.id
    and is_held_back(one, caller.id, id)
    and is_held_back(other, caller.id, id)
  first = outcome_of(edit one, caller, tx, id, call) catch refusal { Outcome.refused(refusal) }
  second = outcome_of(edit other, caller, tx, id, call) catch refusal { Outcome.refused(refusal) }
  proof_only(if applies { first is :refused(_) and identical(first, second) })
}
