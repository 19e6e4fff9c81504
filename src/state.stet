// The data that all connections share. Every request is one change to it, which happens whole or
// not at all. What belongs to a live connection is `Unsaved`, since it means nothing after a
// restart.
import server/saved_state
import server/store
import ./calls { Call }
import ./notices { Message }
import ./outboxes { Outboxes }
import ./protocol { Role }
import ./records { Records }
import ./words { Name }

pub data Person {
  // This tells the connection from any other that has had the name, or has asked for it.
  session: Text,
  role: Role,
  last_call: Int = 0,  // the latest call that they interpreted
}

pub data PersonIndexes { interpreter_turn: store.Index<Int> }

pub PersonIndexes is store.Indexes<Name, Person> {
  fn add_keys(edit self, _name: Name, person: Person) {
    if person.role is :interpreter(_) { @interpreter_turn.add(person.last_call) }
  }
}

pub data CallIndexes {
  member: store.Index<Name>,
  place_in_line: store.Index<Int>,
  awaited: store.Index<Name>,
}

pub CallIndexes is store.Indexes<Int, Call> {
  fn add_keys(edit self, _number: Int, call: Call) {
    // Nobody is on two calls. The store refuses any change that would break this.
    for name in call.members() { @member.add_unique(name) }
    for name in call.channels.flat_map(channel => channel.awaited()) { @awaited.add(name) }

    // A conversation that's been interrupted comes before one that hasn't begun, and then the older
    // call comes first.
    if call.needs_interpreters() {
      @place_in_line.add(if call.phase is :live { 0 } else { 1 })
    }
  }
}

pub type State {
  pub people: store.Table<Name, Person, store.Unsaved, PersonIndexes> = store.Table(),
  pub calls: store.Table<Int, Call, store.Unsaved, CallIndexes> = store.Table(),
  pub outboxes: Outboxes = Outboxes.new(),
  pub records: Records = Records.new(),
}

pub State is store.Tables

pub const database = saved_state.Database<State>.new()

pub State is saved_state.Stored {
  // This runs after every change, and nothing is saved or sent if a rule is broken.
  fn rules(before: State, after: State, edit tx: saved_state.Tx) {
    tx.guard_rule("a record is only added to", after.records.keeps_all_of(before.records))

    are_tied = after.records.ties_new_entries_to_originals(before.records)
    tx.guard_rule("every entry is about a line whose original is in the record", are_tied)
  }
}

pub fn State.call_of(self, name: Name) -> Call? {
  (_, call) = try @calls.find(it => it.member, name)
  call
}

pub fn State.is_on_call(self, name: Name) -> Bool { @calls.count_by(it => it.member, name) > 0 }

pub fn State.is_awaited(self, name: Name) -> Bool { @calls.count_by(it => it.awaited, name) > 0 }

pub fn State.save_call(edit self, take call: Call, messages: [Message]) {
  @calls.put(call.number, call)
  @outboxes.post(messages)
}
