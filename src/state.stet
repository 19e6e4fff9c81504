// The data that all connections share. Every request is one change to it, which happens whole or
// not at all. What belongs to a live connection is `Unsaved`, since it means nothing after a
// restart.
import server/saved_state
import server/store
import ./protocol { Role }
import ./words { Name }

// `session` tells this connection from any other that has had the name, or has asked for it.
pub data Person { session: Text, role: Role }

pub type State { pub people: store.Table<Name, Person, store.Unsaved> = store.Table() }

pub State is store.Tables

pub const database = saved_state.Database<State>.new()

pub State is saved_state.Stored {
  fn rules(_before: State, _after: State, edit _tx: saved_state.Tx) {}
}
