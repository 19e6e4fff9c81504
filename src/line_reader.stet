// Waits for the lines that a client sends after their first.
import server/listener
import ./goodbye { Goodbye }
import ./protocol { max_render_size }
import ./refusal { Refusal }
import ./sessions { Session }
import ./silence { SilenceTimer }

pub type LineReader {
  timer: SilenceTimer,
  is_too_long: Bool = false,  // whether the start of the line that's arriving has been thrown away
}

pub fn LineReader.new() -> LineReader { LineReader { timer: SilenceTimer(Clock.monotonic()) } }

// Returns none if there may be notices to send first. A line that's too long for any request is
// refused once it has ended.
pub fn LineReader.next(
  edit self,
  edit connection: listener.Connection,
  session: Session,
) -> List<u8>? {
  arrival = @wait(edit connection, session) catch reason {
    if reason is :draining { fail Goodbye.shutdown }
    if reason is not :too_long { fail reason }

    // `skip_line` would hold up their notices until the line ended.
    connection.skip(max_render_size)
    @is_too_long = true
    return none
  }

  line = try arrival
  @timer = SilenceTimer(Clock.monotonic())
  if replace(edit @is_too_long, false) { fail Refusal.too_long }
  line
}

// Fails with :idle if they stay silent for longer than they may.
fn LineReader.wait(edit self, edit connection: listener.Connection, session: Session) -> List<u8>? {
  is_awaited = session.is_awaited()
  news = session.watch(is_awaited)
  connection.idle_timeout = @timer.allowance(is_awaited, Clock.monotonic())
  connection.mark_idle()
  connection.read_line_or(max_render_size, news.key, () => news.is_due())
}
