// One direction of a call: a speaker, a listener, the seats between them, and the lines on their
// way. The methods return the messages that have to be sent.
import ./chains { Interpreter, Seat }
import ./notices { Message, Notice }
import ./refusal { Refusal }
import ./words { Caller, Direction, LineId, Name }

const max_undelivered = 50

pub data Line { number: Int, text: Text }

pub type Channel {
  pub readonly call: Int,
  pub readonly speaker: Caller,
  pub readonly listener: Caller,
  pub readonly seats: List<Seat>,
  // How many lines have been passed to the listener.
  pub readonly delivered: Size = 0,
  // The lines that haven't, as they were spoken.
  originals: List<Line> = [],
  // The oldest of those, as the first of two interpreters has put them.
  relayed: List<Line> = [],
}
  claim chains.leads(@seats, Direction { source: @speaker.language, target: @listener.language })

  // **Offers.** Nobody sits in a direction that they didn't offer.
  claim every seat in @seats {
    if seat.interpreter is some(sitter) { sitter.offers.has(seat.direction) }
  }

  claim are_numbered_after(@delivered, @originals) and are_numbered_after(@delivered, @relayed)
  claim @relayed.size <= @originals.size <= max_undelivered
  claim (@seats.size > 0 or @originals.is_empty()) and (@seats.size > 1 or @relayed.is_empty())

spec fn are_numbered_after(last: Int, lines: [Line]) -> Bool {
  every i, line in lines { line.number == last + i + 1 }
}

pub fn Channel.new(call: Int, speaker: Caller, listener: Caller) -> Channel {
  direction = Direction { source: speaker.language, target: listener.language }
  seats: List<Seat> = if direction.source == direction.target { [] } else { [Seat { direction }] }
  Channel { call, speaker, listener, seats }
}

pub fn Channel.direction(self) -> Direction {
  Direction { source: @speaker.language, target: @listener.language }
}

pub fn Channel.spoken(self) -> Int { @delivered + @originals.size }

pub fn Channel.line_id(self, number: Int) -> LineId {
  LineId { call: @call, speaker: @speaker.name, number }
}

pub fn Channel.interpreters(self) -> List<Name> { @seats.filter_map(seat => seat.holder()) }

pub fn Channel.has_empty_seat(self) -> Bool { @seats.any(seat => seat.is_empty()) }

fn Channel.seat_of(self, name: Name) -> Size? { @seats.find_where(seat => seat.holder() == name) }

// The lines that have reached a seat and haven't been translated there, oldest first.
fn Channel.unfinished(self, at: Size) -> [Line] {
  if at == 0 { @originals[@relayed.size..] } else { @relayed }
}

// ## Passing lines along

// The new line's number is what `spoken` then returns.
pub fn Channel.say(edit self, text: Str) -> List<Message> {
  if @originals.size >= max_undelivered { fail Refusal.backlog }
  line = Line { number: @spoken() + 1, text }
  if @seats.is_empty() {
    @delivered += 1
    return @delivery(line)
  }

  @originals.push(line)
  @assignments(0, [line])
}

// Takes an interpreter's translation of their oldest unfinished line. The listener couldn't be
// given a later one yet anyway.
pub fn Channel.render(edit self, name: Name, line: Line) -> List<Message> {
  at = @seat_of(name) else fail Refusal.not_yours
  if @unfinished(at).first()?.number != line.number { fail Refusal.not_next }
  if at == 0 and @seats.size == 2 {
    @relayed.push(line)
    return @assignments(1, [line])
  }

  _ = @originals.remove(0)
  if at == 1 { _ = @relayed.remove(0) }
  @delivered += 1
  @delivery(line)
}

// Asks whoever is in a seat to translate these lines. At an empty seat, they wait.
fn Channel.assignments(self, at: Size, lines: [Line]) -> List<Message> {
  seat = @seats[at]
  to = seat.holder() else return []
  lines.map(line => Message {
    to,
    notice: :translate(@line_id(line.number), seat.direction, line.text),
  })
}

fn Channel.delivery(self, line: Line) -> List<Message> {
  id = @line_id(line.number)
  [
    Message { to: @listener.name, notice: :line(id, line.text) },
    Message { to: @speaker.name, notice: :delivered(id) },
  ]
}

// Tells both callers which lines will never arrive, as the call ends.
pub fn Channel.losses(self) -> List<Message> {
  @originals.flat_map(line => @to_callers(:undelivered(@line_id(line.number))))
}

fn Channel.to_callers(self, notice: Notice) -> List<Message> {
  [Message { to: @speaker.name, notice }, Message { to: @listener.name, notice }]
}

// ## Filling seats

// Seats the shortest chain that the candidates allow, if the channel has none yet.
pub fn Channel.staff(edit self, candidates: [Interpreter]) -> List<Message> {
  if not @has_empty_seat() { return [] }
  @seats = chains.shortest(@direction(), candidates) else return []

  var messages = List<Message>()
  for at, seat in @seats {
    to = seat.holder() else panic("a chain that was just found has no empty seat")
    messages.push(Message { to, notice: :assigned(@call, @speaker.name, seat.direction) })
    messages.append(@assignments(at, @unfinished(at)))
  }

  messages + @announcement()
}

// Tells both callers who is in each seat.
pub fn Channel.announcement(self) -> List<Message> { @to_callers(:chain(@speaker.name, @seats)) }
