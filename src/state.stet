// The stored data. Its parts in state/ have the rules that every change to it has to pass, and what
// claims and proofs say about it.
part state/rules
part state/team_rules, state/thread_rules, state/settling_rules, state/edit_rules, state/word_rules
part state/terms, state/revision_lemmas

import server/private_rows { Private }
import server/saved_state { Tx }
import server/store
import ./history { Edit, is_elsewhere, place_of, shifted }
import ./markup { follows_edit, has_conflict, Markup }
import ./pages { Pages, stored_text }
import ./spans { has_quote, reads, same_words }
import ./threads { Entry, Thread }

pub const max_manuscripts_per_author = 200

pub type Title = Text where not it.is_blank() and it.size <= 1_000, "must have 1 to 1,000 bytes"
pub type Remark = Text where not it.is_blank() and it.size <= 4_000, "must have 1 to 4,000 bytes"
pub type Words = Text where it.size <= 10_000

// What an editor wrote. Its place and status are in the manuscript's Markup. `raised_by` is a name.
pub data Query { quote: Words, question: Remark, wording: Words?, raised_by: Text }

pub type Role = author | editor | typesetter

// One member's place on one manuscript's team.
pub data Seat { role: Role }

pub data SeatIndexes { member: store.Index<Text>, author: store.Index<Text> }

pub SeatIndexes is store.Indexes<(Text, Text), Seat> {
  fn add_keys(edit self, key: (Text, Text), seat: Seat) {
    @member.add(key.1)
    if seat.role is :author { @author.add(key.1) }
  }
}

// Keys begin with a manuscript's id. That id is also the owner of each `Private` row, so such a row
// can only be read through src/access.stet.
pub type State {
  pub titles: store.Table<Text, Private<Title>> = store.Table(),
  pub pages: Pages = store.Table(),
  pub markups: store.Table<Text, Private<Markup>> = store.Table(),
  // By manuscript and number.
  pub queries: store.Table<(Text, Int), Private<Query>> = store.Table(),
  pub answers: store.Table<(Text, Int), Private<Remark>> = store.Table(),
  // A query has no row here until it has a reply.
  pub threads: store.Table<(Text, Int), Private<Thread>> = store.Table(),
  // By manuscript and the revision that was edited. An older book may lack its first ones.
  pub edits: store.Table<(Text, Int), Private<Edit>> = store.Table(),
  // By manuscript and member.
  pub seats: store.Table<(Text, Text), Seat, store.InMemory, SeatIndexes> = store.Table(),
}

pub State is store.Tables

pub const database = saved_state.Database<State>.new()

pub fn State.role(self, manuscript: Str, member: Str) -> Role? {
  @seats.get((manuscript, member))?.role
}
