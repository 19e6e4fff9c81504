// One call between two callers. Its methods return the messages that have to be sent.
part call_terms

import ./chains { Interpreter }
import ./channels { Channel, Line, Missed }
import ./notices { Message, Notice, about, add_no_lag, deliver_nothing, have_lines_first }
import ./refusal { Refusal }
import ./words { Caller, Direction, Language, LineId, LineKind, Name }

// An answered call is waiting until it has first had a chain in both directions.
pub type Phase = ringing | waiting | live

pub type Call {
  pub readonly number: Int,
  record_key: Text,
  pub readonly phase: Phase = :ringing,
  // The dialer speaks on the first.
  pub readonly channels: [Channel; 2],
  // The pass of each channel's speaker, once they've asked for it.
  passes: [Text?; 2] = [none, none],
}
  claim @channels[0].call == @number and @channels[1].call == @number
  claim @channels[0].speaker == @channels[1].listener
    and @channels[1].speaker == @channels[0].listener

pub fn Call.new(number: Int, record_key: Str, dialer: Caller, dialed: Caller) -> Call {
  proved require dialer.name != dialed.name

  channels = [Channel(number, dialer, dialed), Channel(number, dialed, dialer)]
  Call { number, record_key, channels }
}

pub fn Call.dialer(self) -> Caller { @channels[0].speaker }

pub fn Call.dialed(self) -> Caller { @channels[1].speaker }

// One interpreter may work in both directions, and is then listed once.
pub fn Call.interpreters(self) -> List<Name> {
  claim every name: Name {
    result.has(name) == (@channels[0].is_seated(name) or @channels[1].is_seated(name))
  }

  Set.of(@channels.flat_map(channel => channel.interpreters())).keys()
}

pub fn Call.members(self) -> List<Name> {
  claim every name: Name { result.has(name) == @has_member(name) }

  @interpreters() + [@dialer().name, @dialed().name]
}

pub fn Call.needs_interpreters(self) -> Bool {
  @phase is not :ringing and @channels.any(channel => channel.has_empty_seat())
}

// The dialer is named, so that a late answer can't pick up a call from somebody else.
pub fn Call.answer(edit self, name: Name, dialer: Name) -> List<Message> {
  claim succeeds == (old self).may_answer(name, dialer)
  claim if succeeds { @follows(old self, result) and @has_same_seats(old self) }
  claim if succeeds { deliver_nothing(result) }

  if not (@phase is :ringing and name == @dialed().name and dialer == @dialer().name) {
    fail Refusal.not_ringing
  }

  @phase = :waiting
  @channels.map(channel => {
    Message { to: channel.speaker.name, notice: :connected(@number, channel.listener, @record_key) }
  })
}

pub fn Call.farewells(self, by: Name) -> List<Message> {
  claim @ends_with(result, by)

  endings = @members().map(name => Message { to: name, notice: :ended(@number, by) })
  @channels.flat_map(channel => channel.losses()) + endings
}

// ## Lines

// Returns the new line's id, too.
pub fn Call.say(edit self, name: Name, kind: LineKind, text: Str) -> (LineId, List<Message>) {
  claim succeeds == (old self).may_say(name)
  claim if succeeds { @follows(old self, result.1) and @has_same_seats(old self) }
  claim if succeeds {
    result.0.call == @number and result.0.speaker == name and @has_caller(name)
  }

  claim if succeeds { @delivers_first(result.1, name) }
  claim if succeeds and kind is :verbatim {
    every channel in @channels {
      channel.speaker.name != name or channel.carries_verbatim(result.0.number, text, result.1)
    }
  }

  if @phase is :ringing { fail Refusal.no_call }
  side = @side_of(name) else fail Refusal.callers_only
  edit channel = @channels[side]
  messages = channel.say(kind, text)
  id = channel.line_id(channel.spoken())
  proof follows_on_one_side(self, old self, side, messages)
  (id, messages)
}

pub fn Call.render(edit self, name: Name, id: LineId, text: Str) -> List<Message> {
  claim succeeds == (old self).may_render(name, id)
  claim if succeeds { @follows(old self, result) and @has_same_seats(old self) }
  claim if succeeds { @has_member(name) and @delivers_first(result, id.speaker) }
  claim if id.call != @number { fails Refusal.not_yours }

  side = @side_carrying(id)
  messages = @channels[side].render(name, Line { number: id.number, text })
  proof follows_on_one_side(self, old self, side, messages)
  messages
}

pub fn Call.ask(edit self, name: Name, id: LineId, note: Str) -> List<Message> {
  claim if succeeds { @follows(old self, result) and @has_same_seats(old self) }
  claim if succeeds { @has_member(name) and deliver_nothing(result) }
  claim if id.call != @number { fails Refusal.not_yours }

  side = @side_carrying(id)
  messages = @channels[side].ask(name, id.number, note)
  proof follows_on_one_side(self, old self, side, messages)
  messages
}

pub fn Call.explain(edit self, name: Name, id: LineId, text: Str) -> List<Message> {
  claim if succeeds { @follows(old self, result) and @has_same_seats(old self) }
  claim if succeeds { @has_member(name) and deliver_nothing(result) }
  claim if id.call != @number { fails Refusal.not_yours }

  side = @side_carrying(id)
  messages = @channels[side].explain(name, id.number, text)
  proof follows_on_one_side(self, old self, side, messages)
  messages
}

pub fn Call.channel_carrying(self, id: LineId) -> read Channel { @channels[@side_carrying(id)] }

fn Call.side_of(self, speaker: Name) -> Size? {
  @channels.find_where(channel => channel.speaker.name == speaker)
}

fn Call.side_carrying(self, id: LineId) -> Size {
  if id.call != @number { fail Refusal.not_yours }
  @side_of(id.speaker) else fail Refusal.not_yours
}

// ## Coming back

// What a caller who comes back is sent, in this order, before anything in their outbox.
pub data CatchUp { call: Int, said: Int, delivered: Int, opening: List<Notice>, missed: Missed }

pub fn Call.passes_issued(self) -> List<Text> { @passes.filter_map(pass => pass) }

pub fn Call.holder_of(self, pass: Str) -> Name? {
  @channels[try @passes.find_where(issued => issued == pass)].speaker.name
}

pub fn Call.pass_of(self, name: Name) -> Text? { @passes[try @side_of(name)] }

// Returns the caller's pass, which is `fresh` only if they had none.
pub fn Call.issue_pass(edit self, name: Name, fresh: Str) -> Text {
  claim succeeds == (@phase is not :ringing and @has_caller(name))
  claim identical(self, Call { ..old self, passes: @passes })
  claim if succeeds { @follows(old self, []) and @pass_of(name) == result }
  claim every other: Name {
    other == name or @pass_of(other) == (old self).pass_of(other)
  }

  if @phase is :ringing { fail Refusal.no_call }
  side = @side_of(name) else fail Refusal.callers_only
  pass: Text = @passes[side] else fresh
  @passes[side] = pass
  pass
}

pub fn Call.is_away(self, name: Name) -> Bool {
  @channels.any(channel => channel.listener.name == name and channel.is_listener_away)
}

// The dialer comes first.
pub fn Call.away_callers(self) -> List<Name> {
  claim every name: Name { result.has(name) == @is_away(name) }

  [@dialer().name, @dialed().name].filter(name => @is_away(name))
}

// Leaves out what an away caller has no use for, so that their outbox never fills.
pub fn Call.worth_posting(self, messages: [Message]) -> List<Message> {
  claim result == messages.filter(message => @should_post(message))
  claim if have_lines_first(messages) { have_lines_first(result) }

  messages.filter(message => not @is_away(message.to) or message.notice.is_kept_while_away())
}

pub fn Call.go_away(edit self, name: Name) -> List<Message> {
  proved require @has_caller(name)
  claim add_no_lag(result)
  claim @keeps_places(old self, name) and @is_away(name)
  claim every side in 0..2 {
    @channels[side].delivered() == (old @channels)[side].delivered()
  }

  claim @tells_others(name, :away(@number, name), result)
  claim deliver_nothing(result) and every message in result { @may_send(message) }

  side = @side_of(name) else panic("only a caller can be away")
  @channels[1 - side].hold_lines()
  @to_others(name, :away(@number, name))
}

pub fn Call.come_back(
  edit self,
  name: Name,
  pass: Str,
  last_read: Size,
) -> (CatchUp, List<Message>) {
  claim succeeds == (old self).may_come_back(name, pass, last_read)
  claim if succeeds { @keeps_places(old self, name) and not @is_away(name) }
  claim if succeeds { @catches_up(name, last_read, result.0) }
  claim if succeeds { @announces_return(old self, name, result.1) }
  claim if succeeds {
    deliver_nothing(result.1) and every message in result.1 { @may_send(message) }
  }

  side = @side_of(name) else fail Refusal.no_pass
  if @passes[side] != pass { fail Refusal.no_pass }
  news = if @is_away(name) { @to_others(name, :back(@number, name)) } else { List<Message>() }
  (missed, receipts) = @channels[1 - side].resume(last_read)

  own = @channels[side]
  catch_up = CatchUp {
    call: @number,
    said: own.spoken(),
    delivered: own.delivered(),
    opening: @opening(own.listener),
    missed,
  }

  reminders = own.reminders()
  proof sorts_by_speaker(name, own.listener.name, news, receipts, reminders)
  (catch_up, news + receipts + reminders)
}

// How the call stands, for the caller who is speaking with `other`.
fn Call.opening(self, other: Caller) -> List<Notice> {
  var notices: List<Notice> = [:connected(@number, other, @record_key)]
  for channel in @channels {
    if not channel.seats.is_empty() { notices.push(:chain(channel.speaker.name, channel.seats)) }
  }

  if @is_away(other.name) { notices.push(:away(@number, other.name)) }
  notices
}

fn Call.to_others(self, name: Name, notice: Notice) -> List<Message> {
  claim @tells_others(name, notice, result)

  @members().filter(member => member != name).map(to => Message { to, notice })
}

// ## Interpreters

pub fn Call.vacate(edit self, name: Name) -> List<Message> {
  claim add_no_lag(result)
  claim @follows(old self, result) and deliver_nothing(result)
  claim every sitter: Interpreter {
    if @has_sitter(sitter) { (old self).has_sitter(sitter) and sitter.name != name }
  }

  first = @channels[0].vacate(name)
  second = @channels[1].vacate(name)
  proof follows_by_channels(self, old self, first, second)
  first + second
}

// Fills what seats it can, and returns no messages if there are none. A waiting call takes nobody
// until it can have both chains, so that two new calls can't each hold what the other lacks.
pub fn Call.staff(edit self, free: [Interpreter]) -> List<Message> {
  proved require every it in free { not @has_caller(it.name) }
  claim add_no_lag(result)
  claim @follows(old self, result) and deliver_nothing(result)
  claim every sitter: Interpreter {
    if @has_sitter(sitter) { (old self).has_sitter(sitter) or free.has(sitter) }
  }

  var staffed = copy self
  first = staffed.staff_side(0, @seated(), free)
  if @phase is :waiting and staffed.channels[0].has_empty_seat() { return [] }
  second = staffed.staff_side(1, @seated(), free)
  if @phase is :waiting and staffed.channels[1].has_empty_seat() { return [] }

  former = @interpreters()
  @phase = :live
  @channels = staffed.channels
  proof follows_by_channels(self, old self, first, second)
  absences = @absences(@interpreters().filter(name => not former.has(name)))
  proof follows_with_absences(self, old self, first + second, absences)
  first + second + absences
}

// Tells those who have just joined the call which of its callers are away.
fn Call.absences(self, newcomers: [Name]) -> List<Message> {
  claim every message in result {
    newcomers.has(message.to) and message.notice is :away(call, _) and call == @number
  }

  @away_callers()
    .flat_map(name => newcomers.map(to => Message { to, notice: :away(@number, name) }))
}

// Whoever the other side has just hired or released can take this one.
fn Call.staff_side(
  edit self,
  side: Size,
  former: [Interpreter],
  free: [Interpreter],
) -> List<Message> {
  require side < 2
  proved require every it in former + free { not @has_caller(it.name) }
  claim add_no_lag(result)
  claim @channels[side].follows((old self).channels[side], result) and deliver_nothing(result)
  claim identical(@channels[1 - side], (old self).channels[1 - side])
  claim every sitter: Interpreter {
    if @has_sitter(sitter) {
      (old self).has_sitter(sitter) or former.has(sitter) or free.has(sitter)
    }
  }

  on_call = @seated() + former
  candidates = on_call + ranked_for(@channels[side].direction(), free)
  @channels[side].staff(candidates, on_call.map(sitter => sitter.name))
}

fn Call.seated(self) -> List<Interpreter> {
  claim every sitter in result { @has_sitter(sitter) and not @has_caller(sitter.name) }

  @channels.flat_map(channel => channel.seats.filter_map(seat => seat.interpreter))
}

// To tie up few people, this puts first those who could also take the opposite direction.
fn ranked_for(wanted: Direction, free: [Interpreter]) -> List<Interpreter> {
  claim every interpreter: Interpreter { result.has(interpreter) == free.has(interpreter) }

  opposite = Direction { source: wanted.target, target: wanted.source }
  free.filter(interpreter => interpreter.offers.has(opposite))
    + free.filter(interpreter => not interpreter.offers.has(opposite))
}

// Tells the callers about each chain that has an empty seat.
pub fn Call.shortages(self) -> List<Message> {
  claim @follows(self, result) and deliver_nothing(result)

  short = @channels.filter(channel => channel.has_empty_seat())
  messages = short.flat_map(channel => channel.announcement([]))
  proof follows_with_notices(self, messages)
  messages
}
