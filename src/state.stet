// The stored data, and the rules that every change to it follows.
import server/private_rows { Private }
import server/saved_state { Tx }
import server/store

pub type Title = Text where 1 <= it.char_count() <= 120

pub data Club { name: Title, director: Text }

// The owner of each Private row is its club.
pub type State { pub clubs: store.Table<Text, Private<Club>> = store.Table() }
pub State is store.Tables

pub const database = saved_state.Database<State>.new()

pub State is saved_state.Stored {
  keeps_members = true

  fn rules(before: State, after: State, edit tx: Tx) {
    State { clubs } = after  // A new table won't compile until it's listed here.

    tx.guard_rule("a club never changes", clubs.all_old_rows(before.clubs, _ => false))
  }
}
