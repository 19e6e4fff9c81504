// The terms that a Channel's claims are written in. None of this is built.
part of channels

spec fn are_numbered_after(last: Int, lines: [Line]) -> Bool {
  every i, line in lines { line.number == last + i + 1 }
}

spec fn begins_with_work(lines: [Line]) -> Bool { lines.size == 0 or lines[0].kind is :ordinary }

spec fn to_translate(lines: [Line]) -> [Line] { lines.filter(line => line.kind is :ordinary) }

// The lines that these messages deliver to anyone.
spec fn heard(messages: [Message]) -> [Line] {
  messages.flat_map(message => {
    if message.notice is :line(id, text) { [Line { number: id.number, text }] } else { [] }
  })
}

// The lines that these messages ask somebody to translate.
spec fn given_to(name: Name, messages: [Message]) -> [Line] {
  messages.flat_map(message => {
    if message.to == name and message.notice is :translate(id, _, text) {
      [Line { number: id.number, text }]
    } else {
      []
    }
  })
}

// The numbers of the lines that these messages report as delivered.
spec fn confirmed(messages: [Message]) -> [Int] {
  messages.filter_map(message => if message.notice is :delivered(id) { id.number } else { none })
}

pub spec fn carry_no_lines(messages: [Message]) -> Bool {
  every message in messages {
    message.notice is not :line(_, _) | :translate(_, _, _) | :delivered(_)
  }
}

// Who is at a place along the chain, counting from the speaker at 0 to the listener.
spec fn Channel.person_at(self, place: Int) -> Name? {
  if place <= 0 { return @speaker.name }
  if place <= @seats.size { @seats[place - 1].holder() } else { @listener.name }
}

// The language that the person at a place writes, and that the next one reads.
spec fn Channel.language_after(self, place: Int) -> Language {
  if 1 <= place <= @seats.size { @seats[place - 1].direction.target } else { @speaker.language }
}

// How many lines the person at a place has passed on.
spec fn Channel.passed_on(self, place: Int) -> Int {
  if place >= @seats.size { return @finished }
  @finished + if place == 0 { @originals.size } else { @relayed.size }
}

// The lines that a seat's interpreter has yet to translate.
spec fn Channel.work_at(self, at: Size) -> [Line] { to_translate(@unfinished(at)) }

// The lines that have passed a seat since `was`, after the first.
spec fn Channel.followers(self, was: Channel, at: Size) -> [Line] {
  was.unfinished(at)[1..@passed_on(at + 1) - was.passed_on(at + 1)]
}

// Whether this is a line that isn't finished, and wasn't sent verbatim.
spec fn Channel.needs_translating(self, number: Int) -> Bool {
  @finished < number <= @finished + @originals.size
    and @originals[number - @finished - 1].kind is :ordinary
}

// Whether this line is finished, or is waiting its turn as a verbatim one with just these words.
pub spec fn Channel.keeps_verbatim(self, number: Int, text: Str) -> Bool {
  number <= @finished
    or (number <= @finished + @originals.size
      and @originals[number - @finished - 1].kind is :verbatim
      and @originals[number - @finished - 1].text == text)
}

// The same, and if it has been delivered, these messages give the listener just those words.
pub spec fn Channel.carries_verbatim(self, number: Int, text: Str, messages: [Message]) -> Bool {
  @keeps_verbatim(number, text)
    and (@delivered() < number
      or messages.has(Message { to: @listener.name, notice: :line(@line_id(number), text) }))
}

spec fn Channel.is_caller(self, name: Name) -> Bool {
  name == @speaker.name or name == @listener.name
}

pub spec fn Channel.is_seated(self, name: Name) -> Bool {
  any seat in @seats { seat.holder() == name }
}

pub spec fn Channel.has_sitter(self, sitter: Interpreter) -> Bool {
  any seat in @seats { seat.interpreter == sitter }
}

spec fn Channel.works_in(self, name: Name, direction: Direction) -> Bool {
  any seat in @seats {
    seat.interpreter is some(sitter)
      and sitter.name == name
      and seat.direction == direction
      and sitter.offers.has(direction)
  }
}

spec fn Channel.owns(self, id: LineId) -> Bool { id.call == @call and id.speaker == @speaker.name }

// Whether a message names this channel, and goes to somebody on it who should get that kind. Only
// `released`, which has no words in it, may go to somebody who is no longer on it.
pub spec fn Channel.may_send(self, message: Message) -> Bool {
  to = message.to
  match message.notice {
    :line(id, _) => @owns(id) and to == @listener.name and not @is_listener_away
    :delivered(id) => @owns(id) and to == @speaker.name
    :undelivered(id) => @owns(id) and @is_caller(to)
    :translate(id, direction, _) => {
      @owns(id) and @works_in(to, direction) and @needs_translating(id.number)
    }
    :question(id, _) => @owns(id) and (to == @speaker.name or @is_seated(to))
    :asked(id, _) => @owns(id) and @is_seated(to)
    :explanation(id, _) => @owns(id) and (to == @listener.name or @is_seated(to))
    :assigned(call, speaker, direction) => {
      call == @call and speaker == @speaker.name and @works_in(to, direction)
    }
    :released(call, speaker) => call == @call and speaker == @speaker.name
    :chain(speaker, _) => speaker == @speaker.name and (@is_caller(to) or @is_seated(to))
    :ring(_) | :connected(_, _, _) | :ended(_, _) | :too_slow => false
    :away(_, _) | :back(_, _) => false
  }
}

// Whether this notice to this person is all that's sent. An empty seat is sent nothing.
spec fn are_just(messages: [Message], name: Name?, notice: Notice) -> Bool {
  if name is some(to) { messages == [Message { to, notice }] } else { messages == [] }
}

spec fn Channel.is_open(self, number: Int, language: Language) -> Bool {
  any question in @questions { question.number == number and question.language == language }
}

// Whether these messages give the chain as it now is to both callers, and to whoever has kept their
// seat since `former`.
spec fn Channel.tells_chain(self, former: [Seat], messages: [Message]) -> Bool {
  notice = Notice.chain(@speaker.name, @seats)
  messages.has(Message { to: @speaker.name, notice })
    and messages.has(Message { to: @listener.name, notice })
    and every seat in @seats {
      if former.has(seat) and seat.holder() is some(to) { messages.has(Message { to, notice }) }
    }
}

// Whether these messages tell a seat's interpreter of each open question on either side of them.
spec fn Channel.tells_open_questions(self, at: Int, messages: [Message]) -> Bool {
  if not (0 <= at < @seats.size) { return false }
  to = @seats[at].holder() else return false
  every question in @questions {
    id = @line_id(question.number)
    (question.language != @language_after(at + 1)
        or messages.has(Message { to, notice: :question(id, question.note) }))
      and (question.language != @language_after(at)
        or messages.has(Message { to, notice: :asked(id, question.note) }))
  }
}

// Whether a line has reached a seat, and hasn't been passed on.
spec fn Channel.has_work(self, at: Int) -> Bool { @passed_on(at + 1) < @passed_on(at) }

// Whether a seat's interpreter has a question of their own open about the next line that they have
// to pass on.
spec fn Channel.is_held_up(self, at: Int) -> Bool {
  @has_work(at) and any question in @questions {
    not question.is_inherited
      and question.language == @language_after(at)
      and question.number == @passed_on(at + 1) + 1
  }
}

// Whether the call is waiting for a seat's interpreter, so that their five minutes run.
spec fn Channel.is_waiting_for(self, at: Int) -> Bool {
  (@has_work(at) and not @is_held_up(at)) or (at == 0 and @first_owes_explanation())
}

// Whether the second of a pair is held up, and the first hasn't asked the speaker about that line.
spec fn Channel.first_owes_explanation(self) -> Bool {
  @seats.size == 2 and not @seats[1].is_empty() and @is_held_up(1) and not @waits_for_speaker()
}

// Whether the first seat's own question is open about the next line that the listener is due.
spec fn Channel.waits_for_speaker(self) -> Bool {
  any question in @questions {
    not question.is_inherited
      and question.language == @speaker.language
      and question.number == @finished + 1
  }
}

// Whether the second of a pair is held up by a question that nobody is there to answer.
spec fn Channel.is_stranded(self) -> Bool {
  @seats.size == 2 and @seats[0].is_empty() and not @seats[1].is_empty() and @is_held_up(1)
}

// The same, when none of these candidates can fill the empty seat.
spec fn Channel.is_stuck(self, candidates: [Interpreter]) -> Bool {
  @is_stranded() and not chains.can_refill(@seats, candidates)
}

// Whether these messages tell both callers of each line that hasn't been delivered, and of no
// other.
pub spec fn Channel.reports_losses(self, messages: [Message]) -> Bool {
  (every number: Int {
    lost = Notice.undelivered(@line_id(number))
    if @delivered() < number <= @passed_on(0) {
      messages.has(Message { to: @speaker.name, notice: lost })
        and messages.has(Message { to: @listener.name, notice: lost })
    }
  })
    and every message in messages {
      if message.notice is :undelivered(id) and @owns(id) {
        @delivered() < id.number <= @passed_on(0)
      }
    }
}

pub spec fn Channel.has_room(self) -> Bool { @passed_on(0) - @delivered() < 50 }

// Whether this is the oldest line that has reached an interpreter, and that they haven't passed on.
pub spec fn Channel.is_next_for(self, name: Name, number: Int) -> Bool {
  any at in 0..@seats.size {
    @seats[at].holder() == name and number == @passed_on(at + 1) + 1 and number <= @passed_on(at)
  }
}

spec fn Channel.writes(self, name: Name, language: Language) -> Bool {
  any seat in @seats { seat.holder() == name and seat.direction.target == language }
}

// Whether an interpreter's translation may name this language, or none.
pub spec fn Channel.allows_language(self, name: Name, language: Language?) -> Bool {
  if language is some(named) { @writes(name, named) } else { @who_must_name_language != name }
}

// Whether everyone whom these messages give a line reads this language.
spec fn Channel.passes_on_as(self, language: Language, messages: [Message]) -> Bool {
  every message in messages {
    match message.notice {
      :translate(_, direction, _) => direction.source == language
      :line(_, _) => @listener.language == language
      else => true
    }
  }
}

// Whether these lines are the next to be finished, and are delivered unless their listener is away.
spec fn Channel.delivers_or_holds(self, was: Channel, lines: [Line], messages: [Message]) -> Bool {
  are_numbered_after(was.finished, lines)
    and @finished == was.finished + lines.size
    and if @is_listener_away {
      messages == [] and @delivered() == was.delivered()
    } else {
      heard(messages) == lines.map(line => Line { number: line.number, text: line.text })
        and @delivered() == @finished
    }
}

// Whether these are all the lines after `last_read`, up to the one before the next that the
// listener will be posted.
pub spec fn Channel.owes(self, missed: Missed, last_read: Int) -> Bool {
  (missed.call, missed.speaker, missed.language) == (@call, @speaker.name, @listener.language)
    and missed.after == last_read
    and missed.through == @delivered()
    and missed.through == @finished
}

// Whether these are a receipt for each line that was held, in order, and nothing else.
pub spec fn Channel.confirms_held(self, was: Channel, messages: [Message]) -> Bool {
  messages.size == was.held and every i, message in messages {
    message.to == @speaker.name
      and message.notice is :delivered(id)
      and @owns(id)
      and id.number == was.delivered() + i + 1
  }
}

// Whether these messages send the speaker each open question that's theirs to explain, and no
// other.
pub spec fn Channel.reminds_speaker(self, messages: [Message]) -> Bool {
  theirs = @questions.filter(question => question.language == @speaker.language)
  messages.size == theirs.size and every i, message in messages {
    message.to == @speaker.name
      and message.notice == :question(@line_id(theirs[i].number), theirs[i].note)
  }
}

// Whether nothing has changed but the listener's being away, and what's held for them.
pub spec fn Channel.is_otherwise(self, was: Channel) -> Bool {
  (@call, @speaker, @listener, @finished) == (was.call, was.speaker, was.listener, was.finished)
    and identical(@seats, was.seats)
    and @who_must_name_language == was.who_must_name_language
    and (@originals, @relayed, @questions) == (was.originals, was.relayed, was.questions)
}

// Whether nobody in a seat has a line that they haven't translated.
spec fn Channel.is_idle(self) -> Bool {
  (@seats.size < 1 or @seats[0].is_empty() or @originals.size == @relayed.size)
    and (@seats.size < 2 or @seats[1].is_empty() or @relayed.size == 0)
}

// ## What every change to a channel has to do

// Whether `was` may become this channel, with these as all the messages that are sent about it.
pub spec fn Channel.follows(self, was: Channel, messages: [Message]) -> Bool {
  opaque
  (@call, @speaker, @listener) == (was.call, was.speaker, was.listener)
    and @is_listener_away == was.is_listener_away
    and (every message in messages { @may_send(message) })
    and @delivers_in_order(was, messages)
    and @keeps_words(was, messages)
    and (every at in 0..@seats.size { @sends_exactly_unfinished(was, at, messages) })
}

// **Order.** The listener is sent the next lines, and the speaker a receipt for just those. No line
// that has been spoken is forgotten, and none that's held goes back to the interpreters.
spec fn Channel.delivers_in_order(self, was: Channel, messages: [Message]) -> Bool {
  lines = heard(messages)
  are_numbered_after(was.delivered(), lines)
    and @delivered() == was.delivered() + lines.size
    and @finished >= was.finished
    and confirmed(messages) == lines.map(line => line.number)
    and @passed_on(0) >= was.passed_on(0)
}

// **Verbatim.** Such a line stays one, in the same words, until it's delivered in them or held.
spec fn Channel.keeps_words(self, was: Channel, messages: [Message]) -> Bool {
  every line in was.originals {
    if line.kind is :verbatim { @carries_verbatim(line.number, line.text, messages) }
  }
}

// **Replacement.** Whoever is in a seat has been sent its unfinished lines, once each.
spec fn Channel.sends_exactly_unfinished(self, was: Channel, at: Int, messages: [Message]) -> Bool {
  if not (0 <= at < @seats.size) { return false }
  work = @work_at(at)
  sent = if @seats[at].holder() is some(name) { given_to(name, messages) } else { [] }
  if not have_same_route(@seats, was.seats) {
    return sent == work and work == if at == 0 { to_translate(was.originals) } else { [] }
  }

  before = was.work_at(at)
  if @seats[at].is_empty() { return before.is_prefix_of(work) }
  if @seats[at] != was.seats[at] { return sent == before and work == before }
  work == before + sent or (sent == [] and before.size > 0 and work == before[1..])
}

// Notices that carry no lines can be sent without a change.
pub proof fn follows_itself(channel: Channel, messages: [Message]) {
  require carry_no_lines(messages), every message in messages { channel.may_send(message) }
  claim channel.follows(channel, messages)
}

// Of a line and the verbatim ones that pass a seat with it.
proof fn only_the_first_is_work(lines: [Line], count: Int) {
  require 1 <= count <= lines.size and lines[0].kind is :ordinary
  require every i in 1..count { lines[i].kind is :verbatim }
  claim to_translate(lines) == [lines[0]] + to_translate(lines[count..])
}
