// What the relay tells people without being asked. README.md describes each notice.
import ./chains { Seat }
import ./goodbye { Goodbye }
import ./words { Caller, Direction, LineId, Name }

pub type Notice =
  | ring(Caller)
  | connected(call: Int, other: Caller, record_key: Text)
  | chain(speaker: Name, seats: List<Seat>)
  | assigned(call: Int, speaker: Name, direction: Direction)
  | released(call: Int, speaker: Name)
  | translate(id: LineId, direction: Direction, text: Text)
  | line(id: LineId, text: Text)
  | delivered(LineId)
  | undelivered(LineId)
  | question(id: LineId, note: Text)
  | asked(id: LineId, note: Text)
  | explanation(id: LineId, text: Text)
  | away(call: Int, name: Name)
  | back(call: Int, name: Name)
  | ended(call: Int, by: Name)
  | too_slow

pub data Message { to: Name, notice: Notice }

pub fn Notice.text(self) -> Text {
  match self {
    :ring(caller) => "RING {caller.name} {caller.language}"
    :connected(call, other, key) => "CONNECTED {call} {other.name} {other.language} {key}"
    :chain(speaker, seats) => "CHAIN {speaker}{seats.map(seat => " {seat_text(seat)}").join("")}"
    :assigned(call, speaker, direction) => "ASSIGNED {call} {speaker} {direction.text()}"
    :released(call, speaker) => "RELEASED {call} {speaker}"
    :translate(id, direction, text) => "TRANSLATE {id.text()} {direction.text()} {text}"
    :line(id, text) => "LINE {id.text()} {text}"
    :delivered(id) => "DELIVERED {id.text()}"
    :undelivered(id) => "UNDELIVERED {id.text()}"
    :question(id, note) => "QUESTION {id.text()} {note}".trim_end()
    :asked(id, note) => "ASKED {id.text()} {note}".trim_end()
    :explanation(id, text) => "EXPLANATION {id.text()} {text}"
    :away(call, name) => "AWAY {call} {name}"
    :back(call, name) => "BACK {call} {name}"
    :ended(call, by) => "ENDED {call} {by}"
    :too_slow => Goodbye.too_slow.protocol_line()
  }
}

// Whether it's kept for a caller who has lost their connection. Whatever else they've missed can be
// worked out from the call.
pub fn Notice.is_kept_while_away(self) -> Bool { self is :explanation(_, _) }

// Whether it counts toward dropping a slow reader. No kind that a departure can send does, since
// any number of those can come before even a prompt reader's task has its turn.
pub fn Notice.adds_lag(self) -> Bool {
  match self {
    :ring(_) | :connected(_, _, _) | :back(_, _) => true
    :line(_, _) | :delivered(_) | :explanation(_, _) => true
    :chain(_, _) | :assigned(_, _, _) | :released(_, _) => false
    :translate(_, _, _) | :question(_, _) | :asked(_, _) => false
    :away(_, _) | :undelivered(_) | :ended(_, _) | :too_slow => false
  }
}

fn seat_text(seat: Seat) -> Text { "{seat.direction.text()}:{seat.holder() else "?"}" }

// ## Terms for claims

// The line that a notice is about.
pub spec fn Notice.line_id(self) -> LineId? {
  match self {
    :translate(id, _, _) | :line(id, _) | :delivered(id) | :undelivered(id) => id
    :question(id, _) | :asked(id, _) | :explanation(id, _) => id
    :ring(_) | :connected(_, _, _) | :ended(_, _) | :too_slow => none
    :chain(_, _) | :assigned(_, _, _) | :released(_, _) | :away(_, _) | :back(_, _) => none
  }
}

// Whose direction of a call a notice is about.
pub spec fn Notice.speaker(self) -> Name? {
  match self {
    :chain(speaker, _) | :assigned(_, speaker, _) | :released(_, speaker) => speaker
    else => @line_id()?.speaker
  }
}

pub spec fn about(speaker: Name, messages: [Message]) -> [Message] {
  messages.filter(message => message.notice.speaker() == speaker)
}

pub spec fn deliver_nothing(messages: [Message]) -> Bool {
  every message in messages { message.notice is not :line(_, _) }
}

pub spec fn add_no_lag(messages: [Message]) -> Bool {
  every message in messages { not message.notice.adds_lag() }
}

pub spec fn have_lines_first(messages: [Message]) -> Bool {
  every at, message in messages {
    if message.notice is :line(_, _) {
      every earlier in 0..at { messages[earlier].notice is :line(_, _) }
    }
  }
}
