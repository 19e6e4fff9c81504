// How connections end at a shutdown. First the relay closes, so that no notice is added to any
// outbox. Each connection then has as long as it needs to send the rest, while its client is
// reading.
import net
import tasks
import server/listener
import server/rules
import ./goodbye { Goodbye }
import ./sessions { Session }
import ./state { database }

const max_stall = 3s
const check_interval = 50ms

// Once this returns, no request that was under way can still take effect. It's safe to repeat.
fn close_relay() {
  if database.state().is_closed() { return }
  database.change(rules.no_caller(), (state, tx) => {
    tx.allow_when_full()
    state.close()
  }) catch e {
    Log.line("couldn't close the relay: {e}")
  }
}

// The listener would cancel `work` at a shutdown, whatever it had yet to send. This only does that
// once the client has stopped reading.
pub fn protect<E>(socket: net.ConnId, work: fn() fails E) {
  tasks.uncanceled(forever, () => tasks.cancel_when(work, () => {
    if Signal.wait_for_term() is not :stop { return }
    close_relay()
    wait_for_stall(socket)
  }))
}

fn wait_for_stall(socket: net.ConnId) {
  var seen = progress(socket), since = Clock.monotonic()
  while Clock.monotonic() - since < max_stall and tasks.sleep(check_interval) is :woke {
    latest = progress(socket)
    if latest != seen { since = Clock.monotonic() }
    seen = latest
  }
}

fn progress(socket: net.ConnId) -> (Int, Int) {
  (Net.bytes_written(socket), Net.unacked_bytes(socket))
}

// Sends the last notices that there can be, and returns the goodbye that follows them.
pub fn wind_up(edit connection: listener.Connection, session: Session) -> Goodbye {
  close_relay()
  session.send_notices(edit connection) catch Goodbye(goodbye) {
    // Somebody who has missed notices has to know that. Being replaced no longer matters.
    if goodbye is :too_slow { return goodbye }
  }

  :shutdown
}

// A request that reached a closed socket would reset it, and lose whatever hadn't arrived.
pub fn wait_until_received(edit connection: listener.Connection) {
  connection.flush()
  connection.mark_idle()  // Otherwise the listener itself would reset it.
  while Net.unacked_bytes(connection.socket) > 0 and tasks.sleep(check_interval) is :woke {}
}
