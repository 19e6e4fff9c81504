// One direction of a call: a speaker, a listener, the seats between them, and the lines on their
// way. The methods return the messages that have to be sent.
part channel_terms, questions, seating, seating_terms, waiting

import ./chains { Interpreter, Seat }
import ./notices { Message, Notice, add_no_lag, have_lines_first }
import ./refusal { Refusal }
import ./words { Caller, Direction, Language, LineId, LineKind, Name }

const max_undelivered = 50

// A verbatim line passes each seat as soon as the line before it has.
pub data Line { number: Int, text: Text, kind: LineKind = :ordinary }

pub type Channel {
  pub readonly call: Int,
  pub readonly speaker: Caller,
  pub readonly listener: Caller,
  pub readonly seats: List<Seat>,
  pub readonly is_listener_away: Bool = false,
  // How many lines have come all the way along the chain.
  finished: Size = 0,
  // How many of the latest of those are waiting for the listener to come back. Their words are in
  // the record.
  held: Size = 0,
  // The lines that aren't finished, as they were spoken.
  originals: List<Line> = [],
  // The oldest of those, which have passed the first of two seats, as they read there.
  relayed: List<Line> = [],
  questions: List<Question> = [],
  // Whoever was moved in the middle of a line to a seat that writes another language, and has yet
  // to translate there. What they send may have been written for the old seat.
  who_must_name_language: Name? = none,
}
  claim chains.leads(@seats, Direction { source: @speaker.language, target: @listener.language })
  claim @seats.is_empty() == (@speaker.language == @listener.language)

  // **Offers.** Nobody sits in a direction that they didn't offer.
  claim every seat in @seats {
    if seat.interpreter is some(sitter) { sitter.offers.has(seat.direction) }
  }

  // Nobody has two places on the chain.
  claim @seats.size < 2 or @seats[0].is_empty() or @seats[0].holder() != @seats[1].holder()
  claim @speaker.name != @listener.name and every seat in @seats {
    seat.holder() != @speaker.name and seat.holder() != @listener.name
  }

  // A line has one open question at most in each language.
  claim every i, this in @questions {
    every j, that in @questions {
      i == j or this.number != that.number or this.language != that.language
    }
  }

  claim are_numbered_after(@finished, @originals) and are_numbered_after(@finished, @relayed)
  claim @relayed.size <= @originals.size and @held + @originals.size <= max_undelivered
  claim @held <= @finished and (@held == 0 or @is_listener_away)
  claim (@seats.size > 0 or @originals.is_empty()) and (@seats.size > 1 or @relayed.is_empty())

  // **Verbatim.** Such a line is never next at a seat, so it only waits for an earlier one. The
  // first of a pair doesn't change it.
  claim begins_with_work(@originals) and begins_with_work(@originals[@relayed.size..])
  claim every i, line in @relayed {
    line == @originals[i] or not (line.kind is :verbatim or @originals[i].kind is :verbatim)
  }

pub fn Channel.new(call: Int, speaker: Caller, listener: Caller) -> Channel {
  proved require speaker.name != listener.name

  direction = Direction { source: speaker.language, target: listener.language }
  seats: List<Seat> = if direction.source == direction.target { [] } else { [Seat { direction }] }
  Channel { call, speaker, listener, seats }
}

pub fn Channel.direction(self) -> Direction {
  Direction { source: @speaker.language, target: @listener.language }
}

pub fn Channel.spoken(self) -> Int { @finished + @originals.size }

// How many lines have been passed to the listener.
pub fn Channel.delivered(self) -> Int { @finished - @held }

pub fn Channel.line_id(self, number: Int) -> LineId {
  LineId { call: @call, speaker: @speaker.name, number }
}

pub fn Channel.interpreters(self) -> List<Name> { @seats.filter_map(seat => seat.holder()) }

pub fn Channel.has_empty_seat(self) -> Bool { @seats.any(seat => seat.is_empty()) }

fn Channel.seat_of(self, name: Name) -> Size? { @seats.find_where(seat => seat.holder() == name) }

fn Channel.own_seat(self, name: Name) -> Size { @seat_of(name) else fail Refusal.not_yours }

pub fn Channel.language_written(self, name: Name) -> Language {
  if name == @speaker.name { return @speaker.language }
  @seats[@own_seat(name)].direction.target
}

pub fn Channel.language_read(self, name: Name) -> Language {
  if name == @listener.name { return @listener.language }
  @seats[@own_seat(name)].direction.source
}

// An interpreter may only translate their oldest unfinished line. The listener couldn't be given a
// later one yet anyway.
pub fn Channel.check_turn(self, name: Name, number: Int) {
  claim succeeds == @is_next_for(name, number)

  if @unfinished(@own_seat(name)).first()?.number != number { fail Refusal.not_next }
}

pub fn Channel.check_language(self, name: Name, language: Language?) {
  claim succeeds == @allows_language(name, language)

  is_allowed = match language {
    some(named) => @seats[@own_seat(name)].direction.target == named
    none => @who_must_name_language != name
  }

  if not is_allowed { fail Refusal.wrong_language }
}

// The lines that have reached a seat and haven't passed it, oldest first. The first isn't verbatim.
fn Channel.unfinished(self, at: Size) -> [Line] {
  claim if at < @seats.size {
    are_numbered_after(@passed_on(at + 1), result)
      and result.size == @passed_on(at) - @passed_on(at + 1)
  }

  if at == 0 { @originals[@relayed.size..] } else { @relayed }
}

// ## Passing lines along

// The new line's number is what `spoken` then returns.
pub fn Channel.say(edit self, kind: LineKind, text: Str) -> List<Message> {
  claim succeeds == (old @spoken() - old @delivered() < 50)
  spec added = Line { number: old @spoken() + 1, text, kind }

  // The line gets the next number. It's finished at once, or else it joins the first seat's work. A
  // verbatim one is nobody's work, and is finished at once if all the earlier ones are.
  claim if succeeds {
    if @seats.is_empty() or (kind is :verbatim and old @finished == old @spoken()) {
      @delivers_or_holds(old self, [added], result)
    } else if kind is :verbatim {
      result == [] and @finished == old @finished and @originals == old @originals + [added]
    } else {
      heard(result) == []
        and @finished == old @finished
        and @unfinished(0) == (old self).unfinished(0) + [added]
        and @relayed == old @relayed
        and if @seats[0].holder() is some(first) { given_to(first, result) == [added] }
    }
  }

  claim if succeeds and kind is :verbatim { @carries_verbatim(added.number, text, result) }
  claim if succeeds { @follows(old self, result) and @seats == old @seats }
  claim if succeeds {
    have_lines_first(result) and @who_must_name_language == old @who_must_name_language
  }

  if @held + @originals.size >= max_undelivered { fail Refusal.backlog }
  line = Line { number: @spoken() + 1, text, kind }
  if @seats.is_empty() or (kind is :verbatim and @originals.is_empty()) {
    @finished += 1
    return @deliver([line])
  }

  if kind is :verbatim and @unfinished(0).is_empty() { @relayed.push(line) }
  @originals.push(line)
  @assignments(0, [line])
}

// Takes an interpreter's translation of their oldest unfinished line. The verbatim lines that are
// right behind it go on with it.
pub fn Channel.render(edit self, name: Name, line: Line) -> List<Message> {
  proved require line.kind is :ordinary
  claim succeeds == any at, seat in old @seats {
    seat.holder() == name and (old self).unfinished(at).first()?.number == line.number
  }

  // The line leaves their work, and nothing else does.
  claim if succeeds {
    every at, seat in @seats {
      if seat.holder() == name { @work_at(at) == (old self).work_at(at)[1..] }
    }
  }

  // **Order.** It's the next that the listener is due, or else it joins the second seat's work.
  claim if succeeds {
    if @seats[@seats.size - 1].holder() == name {
      @delivers_or_holds(old self, [line] + @followers(old self, @seats.size - 1), result)
        and (@seats.size == 1 or @unfinished(0) == (old self).unfinished(0))
    } else {
      heard(result) == []
        and @finished == old @finished
        and @unfinished(1) == (old self).unfinished(1) + [line] + @followers(old self, 0)
        and if @seats[1].holder() is some(second) { given_to(second, result) == [line] }
    }
  }

  // **Language.** It goes on as the one that their seat writes, which they needn't name from now
  // on.
  claim if succeeds {
    every seat in @seats {
      if seat.holder() == name { @passes_on_as(seat.direction.target, result) }
    }
  }

  claim if succeeds {
    @who_must_name_language
      == if old @who_must_name_language == name { none } else { old @who_must_name_language }
  }

  claim if succeeds { @follows(old self, result) and @seats == old @seats }
  claim if succeeds { have_lines_first(result) }

  @check_turn(name, line.number)
  at = @own_seat(name)
  if @who_must_name_language == name { @who_must_name_language = none }
  passing = [line] + leading_verbatim(@unfinished(at)[1..])
  proof only_the_first_is_work(@unfinished(at), passing.size)
  proof only_the_first_is_work(passing, passing.size)
  prove are_numbered_after(@passed_on(at + 1), passing)
  if at == 0 and @seats.size == 2 {
    @relayed.append(passing)
    return @assignments(1, [line])
  }

  @originals.remove_range(0, passing.size)
  if at == 1 { @relayed.remove_range(0, passing.size) }
  @finished += passing.size
  @deliver(passing)
}

fn leading_verbatim(lines: [Line]) -> [Line] {
  claim result.is_prefix_of(lines) and begins_with_work(lines[result.size..])
  claim every line in result { line.kind is :verbatim }

  lines[..lines.find_where(line => line.kind is :ordinary) else lines.size]
}

// Asks whoever is in a seat to translate those of these lines that need it. At an empty seat, they
// wait.
fn Channel.assignments(self, at: Size, lines: [Line]) -> List<Message> {
  seat = @seats[at]
  to = seat.holder() else return []
  lines.filter(line => line.kind is :ordinary).map(line => Message {
    to,
    notice: :translate(@line_id(line.number), seat.direction, line.text),
  })
}

// Passes on the lines that have just been finished.
fn Channel.deliver(edit self, lines: [Line]) -> List<Message> {
  proved require @held + lines.size <= @finished
  proved require @held + lines.size + @originals.size <= max_undelivered
  claim identical(self, Channel { ..old self, held: @held })
  claim if @is_listener_away {
    result == [] and @held == old @held + lines.size
  } else {
    heard(result) == lines.map(line => Line { number: line.number, text: line.text })
      and confirmed(result) == lines.map(line => line.number)
      and every line in lines {
        result.has(Message { to: @listener.name, notice: :line(@line_id(line.number), line.text) })
      }
  }

  claim every name: Name { given_to(name, result) == [] }
  claim have_lines_first(result) and every message in result { @may_send(message) }

  if @is_listener_away {
    @held += lines.size
    return []
  }

  deliveries = lines.map(line => {
    Message { to: @listener.name, notice: :line(@line_id(line.number), line.text) }
  })

  receipts = lines.map(line => {
    Message { to: @speaker.name, notice: :delivered(@line_id(line.number)) }
  })

  deliveries + receipts
}

// Tells both callers which lines will never arrive, as the call ends.
pub fn Channel.losses(self) -> List<Message> {
  claim carry_no_lines(result) and every message in result { @may_send(message) }
  claim @reports_losses(result)

  lost = @line_ids(@delivered(), @spoken())
  lost.flat_map(id => @to_callers(:undelivered(id)))
}

fn Channel.line_ids(self, after: Int, through: Int) -> List<LineId> {
  require 0 <= after <= through
  claim result.size == through - after
  claim every i, id in result { @owns(id) and id.number == after + i + 1 }
  claim every number: Int {
    if after < number <= through { result.has(@line_id(number)) }
  }

  List.filled_by(through - after, i => @line_id(after + i + 1))
}

fn Channel.to_callers(self, notice: Notice) -> List<Message> {
  [Message { to: @speaker.name, notice }, Message { to: @listener.name, notice }]
}

// ## A listener who is away

// The lines that a listener is owed as they come back. There may be any number, so their words are
// read from the record as they're sent. Only this module can make one, so it's the right to do
// that.
pub type Missed {
  pub readonly call: Int,
  pub readonly speaker: Name,
  pub readonly language: Language,
  pub readonly after: Size,
  pub readonly through: Size,
}

pub fn Channel.hold_lines(edit self) { @is_listener_away = true }

// Delivers the held lines, and returns the speaker's receipts too.
pub fn Channel.resume(edit self, last_read: Size) -> (Missed, List<Message>) {
  claim succeeds == (last_read <= old @delivered())
  claim if fails { identical(self, old self) }
  claim if succeeds {
    identical(self, Channel { ..old self, held: 0, is_listener_away: false })
      and @owes(result.0, last_read)
      and @confirms_held(old self, result.1)
  }

  if last_read > @delivered() { fail Refusal.ahead }
  receipts = @line_ids(@delivered(), @finished)
    .map(id => Message { to: @speaker.name, notice: :delivered(id) })
  @held = 0
  @is_listener_away = false

  missed = Missed {
    call: @call,
    speaker: @speaker.name,
    language: @listener.language,
    after: last_read,
    through: @finished,
  }

  (missed, receipts)
}
