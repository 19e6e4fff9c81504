// What the relay tells people without being asked. README.md describes each notice.
import ./words { Caller, Name }

pub type Notice =
  | ring(Caller)
  | connected(call: Int, other: Caller)
  | ended(call: Int, by: Name)
  | too_slow

pub data Message { to: Name, notice: Notice }

pub fn Notice.line(self) -> Text {
  match self {
    :ring(caller) => "RING {caller.name} {caller.language}"
    :connected(call, other) => "CONNECTED {call} {other.name} {other.language}"
    :ended(call, by) => "ENDED {call} {by}"
    :too_slow => "BYE too_slow"
  }
}
