// Handles one connection: it reads each line, has the relay carry it out, and sends the reply.
import backoff
import codec
import error
import net
import system
import tasks
import server/listener
import server/rules
import server/store
import ./channels { Missed }
import ./goodbye { Goodbye }
import ./notices { Notice }
import ./protocol { max_line_size, max_render_size }
import ./reading
import ./records
import ./refusal { Refusal }
import ./relay
import ./shutdown
import ./silence { SilenceTimer }
import ./state { Link, State, database }
import ./words { Name }

pub const options: listener.Options = listener.Options {
  max_connections: 1_000,
  files_per_connection: 0,
  memory_per_connection: 256 << 10,  // as measured for a client that stalls on a page of a record
  read_timeout: 60s,
  shutdown_timeout: 4s,
}

// However the connection ends, even in a panic, this is dropped, and its person leaves or is away.
unique type Session { name: Name, id: Text } cleanup end_session(name, id)

pub fn handle_connection(edit connection: listener.Connection) {
  connection.mark_idle()

  // A bad first line closes the connection, since the client may be speaking another protocol.
  first = protocol.parse_first_line(connection.read_line(max_line_size)) catch Refusal(reason) {
    return refuse(edit connection, reason)
  }

  name = match first {
    :greeting(greeting) => greeting.name
    :rejoin(pass, _) => {
      database.state().holder_of(pass) else return refuse(edit connection, :no_pass)
    }
  }

  // The Session comes first, in case this task is stopped while it waits for the change.
  session = Session { name, id: codec.hex(Random.bytes(16)) }
  shutdown.protect(connection.socket, () => {
    converse(edit connection, session, first) catch Goodbye(goodbye) {
      last = if goodbye is :shutdown { wind_up(edit connection, session) } else { goodbye }
      connection.send("{last.protocol_line()}\n")
    }

    if listener.is_stopping() { shutdown.wait_until_received(edit connection) }
  })
}

fn converse(edit connection: listener.Connection, session: Session, first: protocol.FirstLine) {
  admit(edit connection, session, first) catch Refusal(reason) {
    return refuse(edit connection, reason)
  }

  serve(edit connection, session)
}

fn admit(edit connection: listener.Connection, session: Session, first: protocol.FirstLine) {
  match first {
    :greeting(greeting) => {
      carry_out((state, _) => relay.dial_in(edit state, greeting, session.id))
      connection.send("OK {session.name}\n")
    }
    :rejoin(pass, last_read) => {
      catch_up =
        carry_out((state, _) => state.bring_back(session.name, pass, last_read, session.id))
      connection.send("OK {catch_up.call} {session.name} {catch_up.said} {catch_up.delivered}\n")
      connection.send(lines_of(catch_up.opening))
      send_missed(edit connection, session, catch_up.missed)
    }
  }
}

// These don't go through the outbox, which couldn't hold them all.
fn send_missed(edit connection: listener.Connection, session: Session, missed: Missed) {
  var sent = 0
  loop {
    page = session.read(state => reading.missed_lines(state, missed, sent)) catch error.Error(e) {
      fail aborted_by(e)
    }

    if page.is_empty() { return }
    connection.send(lines_of(page))
    sent += page.size
  }
}

// A long reply can outlast its session, and the name may then be somebody else's.
fn Session.read<T: Copy + Owned, E: Copy>(self, look: fn(State) -> T fails E) -> T {
  store.read_state(database.state(), state => {
    state.check_session(@name, @id)
    look(state)
  })
}

fn lines_of(notices: [Notice]) -> Text { notices.map(notice => "{notice.text()}\n").join("") }

fn serve(edit connection: listener.Connection, session: Session) {
  name = session.name
  var timer = SilenceTimer(Clock.monotonic())
  var is_too_long = false  // whether the start of the line that's arriving has been thrown away
  loop {
    database.state().check_open()
    send_notices(edit connection, session)

    // Their partner's translation can start or stop their time, and sends them no notice.
    is_awaited = database.state().is_awaited(name)
    news = database.watch(state => {
      session.has_news(state) or state.is_awaited(name) != is_awaited or state.is_closed()
    }) catch e {
      fail aborted_by(e)
    }

    connection.idle_timeout = timer.allowance(is_awaited, Clock.monotonic())
    connection.mark_idle()
    arrival = connection.read_line_or(max_render_size, news.key, () => news.is_due()) catch reason {
      if reason is :draining { fail Goodbye.shutdown }
      if reason is not :too_long { fail reason }

      // `skip_line` would hold up their notices until the line ended.
      connection.skip(max_render_size)
      is_too_long = true
      continue
    }

    line = arrival else continue
    timer = SilenceTimer(Clock.monotonic())
    if replace(edit is_too_long, false) {
      refuse(edit connection, :too_long)
      continue
    }

    respond(edit connection, session, line) catch Refusal(reason) {
      refuse(edit connection, reason)
    }
  }
}

fn send_notices(edit connection: listener.Connection, session: Session) {
  notices = take_notices(session) catch error.Error(e) { fail aborted_by(e) }
  for notice in notices {
    if notice is :too_slow { fail Goodbye.too_slow }
    connection.send("{notice.text()}\n")
  }
}

// The relay closes first, so these notices are the last that there can be.
fn wind_up(edit connection: listener.Connection, session: Session) -> Goodbye {
  shutdown.close_relay()
  send_notices(edit connection, session) catch Goodbye(goodbye) {
    // Somebody who has missed notices has to know that. Being replaced no longer matters.
    if goodbye is :too_slow { return goodbye }
  }

  :shutdown
}

fn respond(edit connection: listener.Connection, session: Session, line: [u8]) {
  name = session.name
  database.state().check_session(name, session.id)
  match protocol.parse_request(line) {
    :command(command) => {
      reply = carry_out((state, now) => relay.run(edit state, name, session.id, command, now))
      connection.send("{reply}\n")
    }
    :query(query) => send_entries(edit connection, session, query)
    :ping => connection.send("OK\n")
    :quit => {
      leave(name, :connected(session.id))  // This comes first, since the goodbye may fail.
      fail Goodbye.quit
    }
  }
}

// Every change that a client asks for is made here, so none is made once the relay has closed. This
// returns when the change is on disk.
fn carry_out<T: Copy + Owned, E: Copy + Owned>(change: fn(edit State, Moment) -> T fails E) -> T {
  database.change(rules.no_caller(), (state, tx) => {
    state.check_open()
    change(edit state, tx.now)
  }) catch error.Error(e) {
    fail refusal_for(e)
  }
}

// A record can be any length, so it's read a page at a time.
fn send_entries(edit connection: listener.Connection, session: Session, query: protocol.Query) {
  var last: records.EntryKey? = none
  loop {
    page = session.read(
      state => reading.look_up(state, session.name, query, last)
    ) catch error.Error(e) {
      fail refusal_for(e)
    }

    if last is none { connection.send("{page.reply}\n") }
    (key, _) = page.entries.last() else return connection.send("END\n")
    connection.send(page.entries.map(((_, entry)) => "{entry.protocol_line()}\n").join(""))
    last = key
    database.state().check_open()
  }
}

fn Session.has_news(self, state: State) -> Bool {
  state.outboxes.has_notices(@name) or not state.is_held_by(@name, @id)
}

fn take_notices(session: Session) -> List<Notice> {
  if not session.has_news(database.state()) { return [] }

  // If an attempt may have emptied the outbox, another would skip notices, so that isn't retried.
  backoff.retry(
    () => database.change(rules.no_caller(), (state, _) => {
      relay.take_notices(edit state, session.name, session.id)
    }),
    should_retry: failure => failure.had_no_effect(),
  ) else fail Goodbye.replaced
}

fn end_session(name: Name, session: Str) {
  if listener.is_stopping() { return }
  sign_out(name, state => relay.drop(edit state, name, session, Clock.monotonic()))
}

// Has each away caller leave as their time runs out. Somebody who drops during a sleep isn't due
// before it ends, and somebody who comes back has another link by then, even if they drop again.
pub fn expire_absences() {
  while not tasks.is_canceled() {
    (name, until) = database.state().first_absence() else {
      _ = tasks.sleep(relay.max_absence)
      continue
    }

    if tasks.sleep(until - Clock.monotonic()) is not :woke { return }

    // Otherwise a panic here would stop the whole relay.
    tasks.isolated(() => leave(name, :away(until))) catch e {
      Log.line("couldn't sign {name} out: {e}")
      _ = tasks.sleep(2s)
    }
  }
}

fn leave(name: Name, link: Link) { sign_out(name, state => relay.leave(edit state, name, link)) }

// Nobody else would free the name, so this keeps trying until the server stops.
fn sign_out(name: Name, change: fn(edit State)) {
  backoff.retry_any_failure(
    () => database.change(rules.no_caller(), (state, tx) => {
      tx.allow_when_full()
      if not state.is_closed() { change(edit state) }
    }),
    max_attempts: system.no_limit,
    max_delay: 2s,
  ) catch e {
    Log.line("couldn't sign {name} out: {e}")
  }
}

fn aborted_by(failure: error.Error) -> listener.EndReason {
  Log.line("can't use the store: {failure}")
  :aborted
}

fn refusal_for(failure: error.Error) -> Refusal {
  Log.line("can't use the store: {failure}")
  if failure.had_no_effect() { :try_later } else { :unsure }
}

fn refuse(edit connection: listener.Connection, reason: Refusal) {
  connection.send("{reason.protocol_line()}\n")
}

// For a connection that the listener has ended.
pub fn send_goodbye(socket: net.Conn, reason: listener.EndReason) {
  goodbye: Goodbye = match reason {
    :full => :full
    :draining => :shutdown
    :idle => :silent
    :too_long => :too_long
    :stopped(_) | :closed | :aborted => return
  }

  _ = Net.write(socket, "{goodbye.protocol_line()}\n")
}
