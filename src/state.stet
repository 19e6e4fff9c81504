// The data that all connections share. Every request is one change to it, which happens whole or
// not at all. What belongs to a live connection is `Unsaved`, since it means nothing after a
// restart.
part state_terms

import server/saved_state
import server/store
import ./calls { Call, CatchUp }
import ./chains { Interpreter }
import ./goodbye { Goodbye }
import ./notices { Message, Notice, add_no_lag, deliver_nothing }
import ./outboxes { Outboxes }
import ./protocol { Role }
import ./records { Records }
import ./refusal { Refusal }
import ./words { Caller, LineId, Name }

// What holds a name. A session tells its connection from any other that has had the name, or has
// asked for it.
pub type Link = connected(session: Text) | away(until: MonotonicTime)

pub data Person {
  link: Link,
  role: Role,
  last_call: Int = 0,  // the latest call that they interpreted
}

pub data PersonIndexes { interpreter_turn: store.Index<Int>, away_until: store.Index<Int> }

pub PersonIndexes is store.Indexes<Name, Person> {
  fn add_keys(edit self, _name: Name, person: Person) {
    if person.role is :interpreter(_) { @interpreter_turn.add(person.last_call) }
    if person.link is :away(until) {
      @away_until.add((until - MonotonicTime.distant_past()).micros())
    }
  }
}

pub data CallIndexes {
  member: store.Index<Name>,
  place_in_line: store.Index<Int>,
  awaited: store.Index<Name>,
  pass: store.Index<Text>,
}

pub CallIndexes is store.Indexes<Int, Call> {
  fn add_keys(edit self, _number: Int, call: Call) {
    claim every name: Name {
      @member.has(name) == ((old @member).has(name) or call.has_member(name))
    }

    // The store would refuse a change that put somebody on two calls, but `rules` proves there's
    // none.
    members = call.members()
    for at, name in members {
      invariant every each: Name {
        @member.has(each) == ((old @member).has(each) or members[..at].has(each))
      }

      @member.add_unique(name)
    }

    for name in call.channels.flat_map(channel => channel.awaited()) { @awaited.add(name) }
    for pass in call.passes_issued() { @pass.add_unique(pass) }

    // A conversation that's been interrupted comes before one that hasn't begun, and then the older
    // call comes first.
    if call.needs_interpreters() {
      @place_in_line.add(if call.phase is :live { 0 } else { 1 })
    }
  }
}

pub type State {
  pub people: store.Table<Name, Person, store.Unsaved, PersonIndexes> = store.Table(),
  pub readonly calls: store.Table<Int, Call, store.Unsaved, CallIndexes> = store.Table(),
  pub readonly outboxes: Outboxes = Outboxes.new(),
  pub records: Records = Records.new(),
  // This has a row once the relay has closed. A plain field would be saved.
  closure: store.Table<Int, Bool, store.Unsaved> = store.Table(),
}

pub State is store.Tables

pub fn State.new() -> State { State {} }

pub const database = saved_state.Database<State>.new()

pub State is saved_state.Stored {
  // This runs after every change, and nothing is saved or sent if a rule is broken.
  fn rules(before: State, after: State, edit tx: saved_state.Tx) {
    is_kept = tx.keeps_rule("a record is only added to", after.records.keeps_all_of(before.records))
    proved require is_kept

    are_tied = after.records.ties_new_entries_to_originals(before.records)
    tx.guard_rule("every entry is about a line whose original is in the record", are_tied)

    if not tx.skips_proof {
      proved require if before.is_valid() { after.is_valid() }
      proved require if before.is_closed() { after.stays_closed(before) }
    }
  }
}

pub fn State.call_of(self, name: Name) -> Call? {
  claim if result is some(call) {
    call.has_member(name)
      and (not @has_separate_calls() or identical(@calls.row(call.number), some(call)))
  } else {
    @is_free(name)
  }

  (_, call) = try @calls.find(it => it.member, name)
  call
}

// This runs several times for each request, so it copies nothing.
pub fn State.is_held_by(self, name: Name, session: Str) -> Bool {
  claim result == (@link_of(name) is some(:connected(holder)) and holder == session)

  @people.read(name, person => person.link is :connected(id) and id == session) else false
}

pub fn State.check_session(self, name: Name, session: Str) {
  if not @is_held_by(name, session) { fail Goodbye.replaced }
}

pub fn State.holder_of(self, pass: Str) -> Name? {
  (_, call) = try @calls.find(it => it.pass, pass)
  call.holder_of(pass)
}

// The away caller whose time runs out first, and when it does.
pub fn State.first_absence(self) -> (Name, MonotonicTime)? {
  [(name, person)] = @people.all_by(it => it.away_until).limit(1).to_list() else return none
  :away(until) = person.link else panic("only away callers have a time")
  (name, until)
}

pub fn State.is_on_call(self, name: Name) -> Bool {
  claim result == not @is_free(name)

  @calls.count_by(it => it.member, name) > 0
}

pub fn State.is_awaited(self, name: Name) -> Bool { @calls.count_by(it => it.awaited, name) > 0 }

// ## Shutting down

pub fn State.close(edit self) {
  claim @stays_closed(old self) and identical(@records, old @records)
  claim if (old self).is_valid() { @is_valid() }

  @closure.put(0, true)
}

pub fn State.is_closed(self) -> Bool { @closure.has(0) }

pub fn State.check_open(self) {
  if @is_closed() { fail Goodbye.shutdown }
}

// ## Changing calls
// Nothing else can edit a call or post a notice, so what these require holds for every request.

pub fn State.start_call(edit self, number: Int, key: Str, dialer: Caller, dialed: Caller) {
  proved require dialer.name != dialed.name and @is_free(dialer.name) and @is_free(dialed.name)
  proved require @knows_caller(dialer) and @knows_caller(dialed)
  claim if (old self).is_valid() { @is_valid() }

  @calls.insert(number, Call(number, key, dialer, dialed))
  @outboxes.post([Message { to: dialed.name, notice: :ring(dialer) }])
}

pub fn State.save_call(edit self, take call: Call, messages: [Message]) {
  proved require if @has_separate_calls() {
    @calls.row(call.number) is some(was)
      and call.follows(was, messages)
      and every sitter: Interpreter {
        if call.has_sitter(sitter) and not was.has_sitter(sitter) {
          @is_free(sitter.name) and @knows_interpreter(sitter)
        }
      }
  }

  proved require every message in messages { call.may_send(message) }
  proved require @outboxes.has_room_for_lines(messages)
  claim if add_no_lag(messages) { @outboxes.has_filled_none(old @outboxes) }
  claim if (old self).has_separate_calls() { @has_separate_calls() }
  claim if (old self).is_valid() { @is_valid() }
  claim every leaver: Name {
    if (old self).is_valid_but_for(leaver)
        and (old self).is_on(call.number, leaver)
        and not call.has_member(leaver) {
      @is_valid()
    }
  }

  claim identical(@calls.row(call.number), some(call))
    and @calls.differs_only_at(old @calls, call.number)
  claim @outboxes.has_posted(old @outboxes, call.worth_posting(messages))
  claim @outboxes.holds_lines(messages)

  @calls.put(call.number, call)
  @outboxes.post(call.worth_posting(messages))
  proof saving_keeps_valid(self, old self, call)
}

// Keeps the name and the place of a caller whose connection has ended.
pub fn State.send_away(edit self, take call: Call, name: Name, until: MonotonicTime) {
  proved require if @has_separate_calls() { identical(@calls.row(call.number), some(call)) }
  proved require call.has_caller(name)
  claim @outboxes.has_filled_none_but_for(old @outboxes, name)
  claim if (old self).is_valid() { @is_valid() }
  claim @link_of(name) == :away(until) and @has_same_links_but_for(old self, name)
  claim @calls.row(old call.number) is some(kept) and kept.keeps_places(old call, name)

  messages = call.go_away(name)
  @relink(call, messages, name, :away(until))
}

// Gives a caller's place to the session that has shown their pass, even from one that's still open.
pub fn State.bring_back(
  edit self,
  name: Name,
  pass: Str,
  last_read: Size,
  session: Str,
) -> CatchUp {
  claim if (old self).is_valid() { @is_valid() }
  claim if (old self).is_valid() {
    succeeds == any number: Int {
      (old @calls).row(number) is some(call) and call.may_come_back(name, pass, last_read)
    }
  }

  claim if succeeds {
    @is_held_by(name, session) and @has_same_links_but_for(old self, name)
  }

  // **Order.** They're owed every line that they haven't read, and their outbox repeats none.
  claim if succeeds {
    @calls.row(result.call) is some(call)
      and call.catches_up(name, last_read, result)
      and @outboxes.has_no_lines(name)
  }

  var call = @call_of(name) else fail Refusal.no_pass
  (catch_up, messages) = call.come_back(name, pass, last_read)
  @relink(call, messages, name, :connected(session))
  catch_up
}

// Saves a call whose caller has gone away or come back.
fn State.relink(edit self, take call: Call, messages: [Message], name: Name, take link: Link) {
  proved require if @has_separate_calls() {
    @calls.row(call.number) is some(was) and call.keeps_places(was, name)
  }

  proved require call.has_caller(name) and call.is_away(name) == (link is :away(_))
  proved require deliver_nothing(messages) and every message in messages { call.may_send(message) }
  claim if add_no_lag(messages) { @outboxes.has_filled_none_but_for(old @outboxes, name) }
  claim if (old self).is_valid() { @is_valid() }
  claim @link_of(name) == link and @has_same_links_but_for(old self, name)
  claim identical(@calls.row(call.number), some(call)) and @outboxes.has_no_lines(name)

  was_found = @people.update(name, person => { person.link = link })
  if not was_found { panic("somebody who has left is on a call") }
  @calls.put(call.number, call)
  @outboxes.prune(name)
  @outboxes.post(call.worth_posting(messages))
  prove if (old self).is_valid() { @is_valid() } by {
    prove (old @calls).row(call.number) is some(was)
      and every each: Name { call.has_member(each) == was.has_member(each) }
    prove @agrees_with(call, none)
    one_call_keeps_valid(self, old self, call, none)
  }
}

pub fn State.remove_call(edit self, call: Call, messages: [Message], by: Name) {
  proved require if @has_separate_calls() { identical(@calls.row(call.number), some(call)) }
  proved require call.ends_with(messages, by)
  claim @outboxes.has_filled_none(old @outboxes)
  claim if (old self).has_separate_calls() { @has_separate_calls() }
  claim @calls.row(call.number) is none and @calls.differs_only_at(old @calls, call.number)
  claim @outboxes.has_posted(old @outboxes, messages)

  @outboxes.post(messages)
  @calls.remove(call.number)
}

pub fn State.take_notices(edit self, name: Name) -> List<Notice> {
  claim @outboxes.has_drained(old @outboxes, name, result)
  claim identical(@calls, old @calls) and identical(@people, old @people)

  @outboxes.drain(name)
}

pub fn State.discard_notices(edit self, name: Name) {
  proved require @role_of(name) is none
  claim @outboxes.has_filled_none(old @outboxes)
  claim @outboxes.waiting(name) == []
  claim every other: Name {
    other == name or @outboxes.waiting(other) == (old @outboxes).waiting(other)
  }

  claim identical(@calls, old @calls) and identical(@people, old @people)

  @outboxes.clear(name)
}
