// The data that all connections share. Every request is one change to it, which happens whole or
// not at all. What belongs to a live connection is `Unsaved`, since it means nothing after a
// restart.
import server/saved_state
import server/store
import ./calls { Call }
import ./outboxes { Outboxes }
import ./protocol { Role }
import ./words { Name }

// `session` tells this connection from any other that has had the name, or has asked for it.
pub data Person { session: Text, role: Role }

pub data CallIndexes { member: store.Index<Name> }

pub CallIndexes is store.Indexes<Int, Call> {
  fn add_keys(edit self, _number: Int, call: Call) {
    // Nobody is on two calls. The store refuses any change that would break this.
    for name in call.members() { @member.add_unique(name) }
  }
}

pub type State {
  pub people: store.Table<Name, Person, store.Unsaved> = store.Table(),
  pub calls: store.Table<Int, Call, store.Unsaved, CallIndexes> = store.Table(),
  pub outboxes: Outboxes = Outboxes.new(),
  pub calls_dialed: Int = 0,
}

pub State is store.Tables

pub const database = saved_state.Database<State>.new()

pub State is saved_state.Stored {
  fn rules(_before: State, _after: State, edit _tx: saved_state.Tx) {}
}

pub fn State.call_of(self, name: Name) -> Call? {
  (_, call) = try @calls.find(it => it.member, name)
  call
}
