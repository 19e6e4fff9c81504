// One connection's hold on a name, and all that it does with the store under that name. If the
// store fails, a request is refused. But a connection that can't get its notices is aborted, so
// that nobody reads on past a gap.
import backoff
import codec
import error
import server/listener
import server/rules
import server/saved_state
import server/store
import ./calls { CatchUp }
import ./channels { Missed }
import ./departures
import ./goodbye { Goodbye }
import ./notices { Notice }
import ./protocol { Command, Greeting, Query }
import ./reading
import ./records { EntryKey }
import ./refusal { Refusal }
import ./relay
import ./state { State, database }
import ./words { Name }

// However the connection ends, even in a panic, this is dropped, and its person leaves or is away.
pub unique type Session { pub readonly name: Name, id: Text }
  cleanup departures.end_session(name, id)

// It holds no name until it dials in or rejoins.
pub fn Session.new(name: Name) -> Session { Session { name, id: codec.hex(Random.bytes(16)) } }

pub fn Session.check_not_replaced(self) { database.state().check_session(@name, @id) }

pub fn Session.is_awaited(self) -> Bool { database.state().is_awaited(@name) }

// ## Requests

pub fn Session.dial_in(self, greeting: Greeting) {
  carry_out((state, _) => relay.dial_in(edit state, greeting, @id))
}

pub fn Session.rejoin(self, pass: Str, last_read: Size) -> CatchUp {
  carry_out((state, _) => state.bring_back(@name, pass, last_read, @id))
}

// Returns the reply.
pub fn Session.run(self, command: Command) -> Text {
  carry_out((state, now) => relay.run(edit state, @name, @id, command, now))
}

pub fn Session.quit(self) { departures.leave(@name, :connected(@id)) }

pub fn Session.look_up(self, query: Query, last: EntryKey?) -> reading.Page {
  @read(state => reading.look_up(state, @name, query, last)) catch error.Error(e) {
    fail refusal_for(e)
  }
}

// ## Notices

pub fn Session.missed_lines(self, missed: Missed, sent: Size) -> List<Notice> {
  @read(state => reading.missed_lines(state, missed, sent)) catch error.Error(e) {
    fail aborted_by(e)
  }
}

pub fn Session.send_notices(self, edit connection: listener.Connection) {
  notices = @take_notices() catch error.Error(e) { fail aborted_by(e) }
  for notice in notices {
    if notice is :too_slow { fail Goodbye.too_slow }
    connection.send("{notice.text()}\n")
  }
}

fn Session.take_notices(self) -> List<Notice> {
  if not @has_news(database.state()) { return [] }

  // If an attempt may have emptied the outbox, another would skip notices, so that isn't retried.
  backoff.retry(
    () => database.change(rules.no_caller(), (state, _) => {
      relay.take_notices(edit state, @name, @id)
    }),
    should_retry: failure => failure.had_no_effect(),
  ) else fail Goodbye.replaced
}

fn Session.has_news(self, state: State) -> Bool {
  state.outboxes.has_notices(@name) or not state.is_held_by(@name, @id)
}

// The watch is due when their connection has something to do besides reading. That includes a
// change in `is_awaited`, since their partner's translation can start or stop their time without a
// notice.
pub fn Session.watch(self, was_awaited: Bool) -> saved_state.Watch {
  database.watch(state => {
    @has_news(state) or state.is_awaited(@name) != was_awaited or state.is_closed()
  }) catch e {
    fail aborted_by(e)
  }
}

// ## The store

// Every change that a client asks for is made here, so none is made once the relay has closed. This
// returns when the change is on disk.
fn carry_out<T: Copy + Owned, E: Copy + Owned>(change: fn(edit State, Moment) -> T fails E) -> T {
  database.change(rules.no_caller(), (state, tx) => {
    state.check_open()
    change(edit state, tx.now)
  }) catch error.Error(e) {
    fail refusal_for(e)
  }
}

// A long reply can outlast its session, and the name may then be somebody else's.
fn Session.read<T: Copy + Owned, E: Copy>(self, look: fn(State) -> T fails E) -> T {
  store.read_state(database.state(), state => {
    state.check_session(@name, @id)
    look(state)
  })
}

fn aborted_by(failure: error.Error) -> listener.EndReason {
  Log.line("can't use the store: {failure}")
  :aborted
}

fn refusal_for(failure: error.Error) -> Refusal {
  Log.line("can't use the store: {failure}")
  if failure.had_no_effect() { :try_later } else { :unsure }
}
