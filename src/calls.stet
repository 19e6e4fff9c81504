// One call between two callers. Its methods return the messages that have to be sent.
import ./chains { Interpreter }
import ./channels { Channel, Line }
import ./notices { Message }
import ./refusal { Refusal }
import ./words { Caller, Direction, LineId, Name }

// An answered call is waiting until it has first had a chain in both directions.
pub type Phase = ringing | waiting | live

pub type Call {
  pub readonly number: Int,
  record_key: Text,
  pub readonly phase: Phase = :ringing,
  // The dialer speaks on the first.
  pub readonly channels: [Channel; 2],
}

pub fn Call.new(number: Int, record_key: Str, dialer: Caller, dialed: Caller) -> Call {
  channels = [Channel(number, dialer, dialed), Channel(number, dialed, dialer)]
  Call { number, record_key, channels }
}

pub fn Call.dialer(self) -> Caller { @channels[0].speaker }

pub fn Call.dialed(self) -> Caller { @channels[1].speaker }

// One interpreter may work in both directions, and is then listed once.
pub fn Call.interpreters(self) -> List<Name> {
  Set.of(@channels.flat_map(channel => channel.interpreters())).keys()
}

pub fn Call.members(self) -> List<Name> { @interpreters() + [@dialer().name, @dialed().name] }

pub fn Call.needs_interpreters(self) -> Bool {
  @phase is not :ringing and @channels.any(channel => channel.has_empty_seat())
}

// The dialer is named, so that a late answer can't pick up a call from somebody else.
pub fn Call.answer(edit self, name: Name, dialer: Name) -> List<Message> {
  if not (@phase is :ringing and name == @dialed().name and dialer == @dialer().name) {
    fail Refusal.not_ringing
  }

  @phase = :waiting
  @channels.map(channel => {
    Message { to: channel.speaker.name, notice: :connected(@number, channel.listener, @record_key) }
  })
}

pub fn Call.farewells(self, by: Name) -> List<Message> {
  endings = @members().map(name => Message { to: name, notice: :ended(@number, by) })
  @channels.flat_map(channel => channel.losses()) + endings
}

// ## Lines

// Returns the new line's id, too.
pub fn Call.say(edit self, name: Name, text: Str) -> (LineId, List<Message>) {
  if @phase is :ringing { fail Refusal.no_call }
  side = @side_of(name) else fail Refusal.callers_only
  edit channel = @channels[side]
  messages = channel.say(text)
  (channel.line_id(channel.spoken()), messages)
}

pub fn Call.render(edit self, name: Name, id: LineId, text: Str) -> List<Message> {
  side = @side_carrying(id)
  @channels[side].render(name, Line { number: id.number, text })
}

pub fn Call.ask(edit self, name: Name, id: LineId, note: Str) -> List<Message> {
  side = @side_carrying(id)
  @channels[side].ask(name, id.number, note)
}

pub fn Call.explain(edit self, name: Name, id: LineId, text: Str) -> List<Message> {
  side = @side_carrying(id)
  @channels[side].explain(name, id.number, text)
}

pub fn Call.channel_carrying(self, id: LineId) -> read Channel { @channels[@side_carrying(id)] }

fn Call.side_of(self, speaker: Name) -> Size? {
  @channels.find_where(channel => channel.speaker.name == speaker)
}

fn Call.side_carrying(self, id: LineId) -> Size {
  if id.call != @number { fail Refusal.not_yours }
  @side_of(id.speaker) else fail Refusal.not_yours
}

// ## Interpreters

pub fn Call.vacate(edit self, name: Name) -> List<Message> {
  @channels[0].vacate(name) + @channels[1].vacate(name)
}

// Fills what seats it can, and returns no messages if there are none. A waiting call takes nobody
// until it can have both chains, so that two new calls can't each hold what the other lacks.
pub fn Call.staff(edit self, free: [Interpreter]) -> List<Message> {
  var staffed = copy self, messages = List<Message>()
  for side in 0..2 {
    // Whoever the first side has just hired or released can take the second.
    candidates = staffed.seated() + @seated() + ranked_for(@channels[side].direction(), free)
    messages.append(staffed.channels[side].staff(candidates))
    if @phase is :waiting and staffed.channels[side].has_empty_seat() { return [] }
  }

  @phase = :live
  @channels = staffed.channels
  messages
}

fn Call.seated(self) -> List<Interpreter> {
  @channels.flat_map(channel => channel.seats.filter_map(seat => seat.interpreter))
}

// To tie up few people, this puts first those who could also take the opposite direction.
fn ranked_for(wanted: Direction, free: [Interpreter]) -> List<Interpreter> {
  opposite = Direction { source: wanted.target, target: wanted.source }
  free.filter(interpreter => interpreter.offers.has(opposite))
    + free.filter(interpreter => not interpreter.offers.has(opposite))
}

// Tells the callers about each chain that has an empty seat.
pub fn Call.shortages(self) -> List<Message> {
  @channels.filter(channel => channel.has_empty_seat()).flat_map(channel => channel.announcement())
}
