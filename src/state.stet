// The stored data, and the rules that every change to it has to pass.
import server/private_rows { Private }
import server/saved_state { Tx }
import server/store

// War and Peace is about 3.2 MB.
pub const max_text_size = 4_000_000

pub type Prose = Text where it.size <= max_text_size

// Keys begin with a manuscript's id. That id is also the owner of each `Private` row, so such a row
// can only be read through src/access.stet.
pub type State { pub texts: store.Table<Text, Private<Prose>> = store.Table() }
pub State is store.Tables

pub const database = saved_state.Database<State>.new()

pub State is saved_state.Stored {
  keeps_members = true

  fn rules(before: State, after: State, edit tx: Tx) {
    State { texts } = after  // A new table won't compile until it's listed here.

    tx.guard_rule("a text never changes", texts.all_old_rows(before.texts, _ => false))
  }
}
