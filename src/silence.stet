// How long somebody may stay silent. People wait hours for a call, so mostly there's no limit. But
// TCP can take a quarter of an hour to notice a lost network, and never notices an empty chair, so
// an interpreter whom a call is waiting for has to show that they're there.

const patience = 5m

// Make a new one each time the person sends a line.
pub type SilenceTimer { last_input: MonotonicTime, awaited_since: MonotonicTime? = none }

pub fn SilenceTimer.new(now: MonotonicTime) -> SilenceTimer { SilenceTimer { last_input: now } }

// Returns the connection's idle timeout, which counts from the last input.
pub fn SilenceTimer.allowance(edit self, is_awaited: Bool, now: MonotonicTime) -> Duration {
  @awaited_since = if is_awaited { @awaited_since else now } else { none }
  since = @awaited_since else return forever
  since - @last_input + patience
}
