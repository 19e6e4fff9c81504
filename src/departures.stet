// Takes people off the relay when they quit, lose their connection or stay away too long.
import backoff
import system
import tasks
import server/listener
import server/rules
import ./relay
import ./state { Link, State, database }
import ./words { Name }

// A connection has ended, though its person may have quit or been replaced already.
pub fn end_session(name: Name, session: Str) {
  if listener.is_stopping() { return }
  sign_out(name, state => relay.drop(edit state, name, session, Clock.monotonic()))
}

// Has each away caller leave as their time runs out. Somebody who drops during a sleep isn't due
// before it ends, and somebody who comes back has another link by then, even if they drop again.
pub fn expire_absences() {
  while not tasks.is_canceled() {
    (name, until) = database.state().first_absence() else {
      _ = tasks.sleep(relay.max_absence)
      continue
    }

    if tasks.sleep(until - Clock.monotonic()) is not :woke { return }

    // Otherwise a panic here would stop the whole relay.
    tasks.isolated(() => leave(name, :away(until))) catch e {
      Log.line("couldn't sign {name} out: {e}")
      _ = tasks.sleep(2s)
    }
  }
}

pub fn leave(name: Name, link: Link) {
  sign_out(name, state => relay.leave(edit state, name, link))
}

// Nobody else would free the name, so this keeps trying until the server stops.
fn sign_out(name: Name, change: fn(edit State)) {
  backoff.retry_any_failure(
    () => database.change(rules.no_caller(), (state, tx) => {
      tx.allow_when_full()
      if not state.is_closed() { change(edit state) }
    }),
    max_attempts: system.no_limit,
    max_delay: 2s,
  ) catch e {
    Log.line("couldn't sign {name} out: {e}")
  }
}
