// Handles one connection: it reads each line, has the relay carry it out, and sends the reply.
import net
import server/listener
import ./channels { Missed }
import ./goodbye { Goodbye }
import ./line_reader { LineReader }
import ./notices { Notice }
import ./protocol { max_line_size }
import ./records
import ./refusal { Refusal }
import ./sessions { Session }
import ./shutdown
import ./state { database }

pub const options: listener.Options = listener.Options {
  max_connections: 1_000,
  files_per_connection: 0,
  memory_per_connection: 256 << 10,  // as measured for a client that stalls on a page of a record
  read_timeout: 60s,
  shutdown_timeout: 4s,
}

pub fn handle_connection(edit connection: listener.Connection) {
  connection.mark_idle()

  // A bad first line closes the connection, since the client may be speaking another protocol.
  first = protocol.parse_first_line(connection.read_line(max_line_size)) catch Refusal(reason) {
    return refuse(edit connection, reason)
  }

  name = match first {
    :greeting(greeting) => greeting.name
    :rejoin(pass, _) => {
      database.state().holder_of(pass) else return refuse(edit connection, :no_pass)
    }
  }

  // The Session comes first, in case this task is stopped while it waits for the change.
  session = Session(name)
  shutdown.protect(connection.socket, () => {
    converse(edit connection, session, first) catch Goodbye(goodbye) {
      last = if goodbye is :shutdown { shutdown.wind_up(edit connection, session) } else { goodbye }
      connection.send("{last.protocol_line()}\n")
    }

    if listener.is_stopping() { shutdown.wait_until_received(edit connection) }
  })
}

fn converse(edit connection: listener.Connection, session: Session, first: protocol.FirstLine) {
  admit(edit connection, session, first) catch Refusal(reason) {
    return refuse(edit connection, reason)
  }

  serve(edit connection, session)
}

fn admit(edit connection: listener.Connection, session: Session, first: protocol.FirstLine) {
  match first {
    :greeting(greeting) => {
      session.dial_in(greeting)
      connection.send("OK {session.name}\n")
    }
    :rejoin(pass, last_read) => {
      catch_up = session.rejoin(pass, last_read)
      connection.send("OK {catch_up.call} {session.name} {catch_up.said} {catch_up.delivered}\n")
      connection.send(lines_of(catch_up.opening))
      send_missed(edit connection, session, catch_up.missed)
    }
  }
}

// These don't go through the outbox, which couldn't hold them all.
fn send_missed(edit connection: listener.Connection, session: Session, missed: Missed) {
  var sent = 0
  loop {
    page = session.missed_lines(missed, sent)
    if page.is_empty() { return }
    connection.send(lines_of(page))
    sent += page.size
  }
}

fn lines_of(notices: [Notice]) -> Text { notices.map(notice => "{notice.text()}\n").join("") }

// This only ends by failing, with a Goodbye or the listener's reason.
fn serve(edit connection: listener.Connection, session: Session) {
  var reader = LineReader()
  loop {
    database.state().check_open()
    session.send_notices(edit connection)
    {
      line = reader.next(edit connection, session) else continue
      respond(edit connection, session, line)
    } catch Refusal(reason) {
      refuse(edit connection, reason)
    }
  }
}

fn respond(edit connection: listener.Connection, session: Session, line: [u8]) {
  session.check_not_replaced()
  match protocol.parse_request(line) {
    :command(command) => connection.send("{session.run(command)}\n")
    :query(query) => send_entries(edit connection, session, query)
    :ping => connection.send("OK\n")
    :quit => {
      session.quit()  // This comes first, since the goodbye may fail.
      fail Goodbye.quit
    }
  }
}

// A record can be any length, so it's read a page at a time.
fn send_entries(edit connection: listener.Connection, session: Session, query: protocol.Query) {
  var last: records.EntryKey? = none
  loop {
    page = session.look_up(query, last)
    if last is none { connection.send("{page.reply}\n") }
    (key, _) = page.entries.last() else return connection.send("END\n")
    connection.send(page.entries.map(((_, entry)) => "{entry.protocol_line()}\n").join(""))
    last = key
    database.state().check_open()
  }
}

fn refuse(edit connection: listener.Connection, reason: Refusal) {
  connection.send("{reason.protocol_line()}\n")
}

// For a connection that the listener has ended.
pub fn send_goodbye(socket: net.Conn, reason: listener.EndReason) {
  goodbye: Goodbye = match reason {
    :full => :full
    :draining => :shutdown
    :idle => :silent
    :too_long => :too_long
    :stopped(_) | :closed | :aborted => return
  }

  _ = Net.write(socket, "{goodbye.protocol_line()}\n")
}
