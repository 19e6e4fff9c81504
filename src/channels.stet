// One direction of a call: a speaker, a listener, the seats between them, and the lines on their
// way. The methods return the messages that have to be sent.
part channel_terms, questions

import ./chains { Interpreter, Seat }
import ./notices { Message, Notice, add_no_lag, have_lines_first }
import ./refusal { Refusal }
import ./words { Caller, Direction, Language, LineId, Name }

const max_undelivered = 50

// A verbatim line is sent to no interpreter. It passes each seat as soon as the line before it has.
pub data Line { number: Int, text: Text, is_verbatim: Bool = false }

pub type Channel {
  pub readonly call: Int,
  pub readonly speaker: Caller,
  pub readonly listener: Caller,
  pub readonly seats: List<Seat>,
  pub readonly is_listener_away: Bool = false,
  // How many lines have come all the way along the chain.
  finished: Size = 0,
  // How many of the latest of those are waiting for the listener to come back. Their words are in
  // the record.
  held: Size = 0,
  // The lines that aren't finished, as they were spoken.
  originals: List<Line> = [],
  // The oldest of those, which have passed the first of two seats, as they read there.
  relayed: List<Line> = [],
  questions: List<Question> = [],
  // Whoever was moved in the middle of a line to a seat that writes another language, and has yet
  // to translate there. What they send may have been written for the old seat.
  moved: Name? = none,
}
  claim chains.leads(@seats, Direction { source: @speaker.language, target: @listener.language })
  claim @seats.is_empty() == (@speaker.language == @listener.language)

  // **Offers.** Nobody sits in a direction that they didn't offer.
  claim every seat in @seats {
    if seat.interpreter is some(sitter) { sitter.offers.has(seat.direction) }
  }

  // Nobody has two places on the chain.
  claim @seats.size < 2 or @seats[0].is_empty() or @seats[0].holder() != @seats[1].holder()
  claim @speaker.name != @listener.name and every seat in @seats {
    seat.holder() != @speaker.name and seat.holder() != @listener.name
  }

  // A line has one open question at most in each language.
  claim every i, this in @questions {
    every j, that in @questions {
      i == j or this.number != that.number or this.language != that.language
    }
  }

  claim are_numbered_after(@finished, @originals) and are_numbered_after(@finished, @relayed)
  claim @relayed.size <= @originals.size and @held + @originals.size <= max_undelivered
  claim @held <= @finished and (@held == 0 or @is_listener_away)
  claim (@seats.size > 0 or @originals.is_empty()) and (@seats.size > 1 or @relayed.is_empty())

  // **Verbatim.** Such a line is never next at a seat, so it only waits for an earlier one. The
  // first of a pair doesn't change it.
  claim begins_with_work(@originals) and begins_with_work(@originals[@relayed.size..])
  claim every i, line in @relayed {
    line == @originals[i] or not (line.is_verbatim or @originals[i].is_verbatim)
  }

pub fn Channel.new(call: Int, speaker: Caller, listener: Caller) -> Channel {
  proved require speaker.name != listener.name

  direction = Direction { source: speaker.language, target: listener.language }
  seats: List<Seat> = if direction.source == direction.target { [] } else { [Seat { direction }] }
  Channel { call, speaker, listener, seats }
}

pub fn Channel.direction(self) -> Direction {
  Direction { source: @speaker.language, target: @listener.language }
}

pub fn Channel.spoken(self) -> Int { @finished + @originals.size }

// How many lines have been passed to the listener.
pub fn Channel.delivered(self) -> Int { @finished - @held }

pub fn Channel.line_id(self, number: Int) -> LineId {
  LineId { call: @call, speaker: @speaker.name, number }
}

pub fn Channel.interpreters(self) -> List<Name> { @seats.filter_map(seat => seat.holder()) }

pub fn Channel.has_empty_seat(self) -> Bool { @seats.any(seat => seat.is_empty()) }

fn Channel.seat_of(self, name: Name) -> Size? { @seats.find_where(seat => seat.holder() == name) }

pub fn Channel.language_written(self, name: Name) -> Language {
  if name == @speaker.name { return @speaker.language }
  at = @seat_of(name) else fail Refusal.not_yours
  @seats[at].direction.target
}

pub fn Channel.language_read(self, name: Name) -> Language {
  if name == @listener.name { return @listener.language }
  at = @seat_of(name) else fail Refusal.not_yours
  @seats[at].direction.source
}

pub fn Channel.accepts_language(self, name: Name, language: Language?) -> Bool {
  claim result == @allows_language(name, language)

  named = language else return @moved != name
  @seat_of(name) is some(at) and @seats[at].direction.target == named
}

// The lines that have reached a seat and haven't passed it, oldest first. The first isn't verbatim.
fn Channel.unfinished(self, at: Size) -> [Line] {
  claim if at < @seats.size {
    are_numbered_after(@passed_on(at + 1), result)
      and result.size == @passed_on(at) - @passed_on(at + 1)
  }

  if at == 0 { @originals[@relayed.size..] } else { @relayed }
}

// The interpreters who have a line to translate and aren't held up, or who owe an explanation.
pub fn Channel.awaited(self) -> List<Name> {
  claim every name in result { @is_seated(name) }
  claim every at, seat in @seats {
    if seat.holder() is some(name) { result.has(name) == @is_waiting_for(at) }
  }

  // **No stall.** A line on a whole chain has somebody's time running, or waits for its speaker.
  claim if @finished < @spoken() and not @has_empty_seat() {
    not result.is_empty() or @waits_for_speaker()
  }

  var names = List<Name>()
  for at, seat in @seats {
    name = seat.holder() else continue
    can_translate = not @unfinished(at).is_empty() and not @has_asked_about_next(at)
    if can_translate or (at == 0 and @is_second_waiting_for_first()) { names.push(name) }
  }

  names
}

// ## Passing lines along

// The new line's number is what `spoken` then returns.
pub fn Channel.say(edit self, text: Str, is_verbatim: Bool = false) -> List<Message> {
  claim succeeds == (old @spoken() - old @delivered() < 50)
  spec added = Line { number: old @spoken() + 1, text, is_verbatim }

  // The line gets the next number. It's finished at once, or else it joins the first seat's work. A
  // verbatim one is nobody's work, and is finished at once if all the earlier ones are.
  claim if succeeds {
    if @seats.is_empty() or (is_verbatim and old @finished == old @spoken()) {
      @delivers_or_holds(old self, [added], result)
    } else if is_verbatim {
      result == [] and @finished == old @finished and @originals == old @originals + [added]
    } else {
      heard(result) == []
        and @finished == old @finished
        and @unfinished(0) == (old self).unfinished(0) + [added]
        and @relayed == old @relayed
        and if @seats[0].holder() is some(first) { given_to(first, result) == [added] }
    }
  }

  claim if succeeds and is_verbatim { @carries_verbatim(added.number, text, result) }
  claim if succeeds { @follows(old self, result) and @seats == old @seats }
  claim if succeeds { have_lines_first(result) and @moved == old @moved }

  if @held + @originals.size >= max_undelivered { fail Refusal.backlog }
  line = Line { number: @spoken() + 1, text, is_verbatim }
  if @seats.is_empty() or (is_verbatim and @originals.is_empty()) {
    @finished += 1
    return @deliver([line])
  }

  if is_verbatim and @unfinished(0).is_empty() { @relayed.push(line) }
  @originals.push(line)
  @assignments(0, [line])
}

// Takes an interpreter's translation of their oldest unfinished line. The listener couldn't be
// given a later one yet anyway. The verbatim lines that are right behind it go on with it.
pub fn Channel.render(edit self, name: Name, line: Line) -> List<Message> {
  proved require not line.is_verbatim
  claim succeeds == any at, seat in old @seats {
    seat.holder() == name and (old self).unfinished(at).first()?.number == line.number
  }

  // The line leaves their work, and nothing else does.
  claim if succeeds {
    every at, seat in @seats {
      if seat.holder() == name { @work_at(at) == (old self).work_at(at)[1..] }
    }
  }

  // **Order.** It's the next that the listener is due, or else it joins the second seat's work.
  claim if succeeds {
    if @seats[@seats.size - 1].holder() == name {
      @delivers_or_holds(old self, [line] + @followers(old self, @seats.size - 1), result)
        and (@seats.size == 1 or @unfinished(0) == (old self).unfinished(0))
    } else {
      heard(result) == []
        and @finished == old @finished
        and @unfinished(1) == (old self).unfinished(1) + [line] + @followers(old self, 0)
        and if @seats[1].holder() is some(second) { given_to(second, result) == [line] }
    }
  }

  // **Language.** It goes on as the one that their seat writes, which they needn't name from now
  // on.
  claim if succeeds {
    every seat in @seats {
      if seat.holder() == name { @passes_on_as(seat.direction.target, result) }
    }
  }

  claim if succeeds {
    @moved == if old @moved == name { none } else { old @moved }
  }

  claim if succeeds { @follows(old self, result) and @seats == old @seats }
  claim if succeeds { have_lines_first(result) }

  at = @seat_of(name) else fail Refusal.not_yours
  if @unfinished(at).first()?.number != line.number { fail Refusal.not_next }
  if @moved == name { @moved = none }
  passing = [line] + leading_verbatim(@unfinished(at)[1..])
  proof only_the_first_is_work(@unfinished(at), passing.size)
  proof only_the_first_is_work(passing, passing.size)
  prove are_numbered_after(@passed_on(at + 1), passing)
  if at == 0 and @seats.size == 2 {
    @relayed.append(passing)
    return @assignments(1, [line])
  }

  @originals.remove_range(0, passing.size)
  if at == 1 { @relayed.remove_range(0, passing.size) }
  @finished += passing.size
  @deliver(passing)
}

fn leading_verbatim(lines: [Line]) -> [Line] {
  claim result.is_prefix_of(lines) and begins_with_work(lines[result.size..])
  claim every line in result { line.is_verbatim }

  lines[..lines.find_where(line => not line.is_verbatim) else lines.size]
}

// Asks whoever is in a seat to translate those of these lines that need it. At an empty seat, they
// wait.
fn Channel.assignments(self, at: Size, lines: [Line]) -> List<Message> {
  seat = @seats[at]
  to = seat.holder() else return []
  lines.filter(line => not line.is_verbatim).map(line => Message {
    to,
    notice: :translate(@line_id(line.number), seat.direction, line.text),
  })
}

// Passes on the lines that have just been finished.
fn Channel.deliver(edit self, lines: [Line]) -> List<Message> {
  proved require @held + lines.size <= @finished
  proved require @held + lines.size + @originals.size <= max_undelivered
  claim identical(self, Channel { ..old self, held: @held })
  claim if @is_listener_away {
    result == [] and @held == old @held + lines.size
  } else {
    heard(result) == lines.map(line => Line { number: line.number, text: line.text })
      and confirmed(result) == lines.map(line => line.number)
      and every line in lines {
        result.has(Message { to: @listener.name, notice: :line(@line_id(line.number), line.text) })
      }
  }

  claim every name: Name { given_to(name, result) == [] }
  claim have_lines_first(result) and every message in result { @may_send(message) }

  if @is_listener_away {
    @held += lines.size
    return []
  }

  deliveries = lines.map(line => {
    Message { to: @listener.name, notice: :line(@line_id(line.number), line.text) }
  })

  receipts = lines.map(line => {
    Message { to: @speaker.name, notice: :delivered(@line_id(line.number)) }
  })

  deliveries + receipts
}

// Tells both callers which lines will never arrive, as the call ends.
pub fn Channel.losses(self) -> List<Message> {
  claim carry_no_lines(result) and every message in result { @may_send(message) }
  claim @reports_losses(result)

  lost = @line_ids(@delivered(), @spoken())
  lost.flat_map(id => @to_callers(:undelivered(id)))
}

fn Channel.line_ids(self, after: Int, through: Int) -> List<LineId> {
  require 0 <= after <= through
  claim result.size == through - after
  claim every i, id in result { @owns(id) and id.number == after + i + 1 }
  claim every number: Int {
    if after < number <= through { result.has(@line_id(number)) }
  }

  List.filled_by(through - after, i => @line_id(after + i + 1))
}

fn Channel.to_callers(self, notice: Notice) -> List<Message> {
  [Message { to: @speaker.name, notice }, Message { to: @listener.name, notice }]
}

// ## A listener who is away

// The lines that a listener is owed as they come back. There may be any number, so their words are
// read from the record as they're sent. Only this module can make one, so it's the right to do
// that.
pub type Missed {
  pub readonly call: Int,
  pub readonly speaker: Name,
  pub readonly language: Language,
  pub readonly after: Size,
  pub readonly through: Size,
}

pub fn Channel.hold_lines(edit self) { @is_listener_away = true }

// Delivers the held lines, and returns the speaker's receipts too.
pub fn Channel.resume(edit self, last_read: Size) -> (Missed, List<Message>) {
  claim succeeds == (last_read <= old @delivered())
  claim if fails { identical(self, old self) }
  claim if succeeds {
    identical(self, Channel { ..old self, held: 0, is_listener_away: false })
      and @owes(result.0, last_read)
      and @confirms_held(old self, result.1)
  }

  if last_read > @delivered() { fail Refusal.ahead }
  receipts = @line_ids(@delivered(), @finished)
    .map(id => Message { to: @speaker.name, notice: :delivered(id) })
  @held = 0
  @is_listener_away = false

  missed = Missed {
    call: @call,
    speaker: @speaker.name,
    language: @listener.language,
    after: last_read,
    through: @finished,
  }

  (missed, receipts)
}

// ## Filling seats

// Empties the seat of an interpreter who has left. Their unfinished lines stay at it.
pub fn Channel.vacate(edit self, name: Name) -> List<Message> {
  claim add_no_lag(result)
  claim every seat in @seats { seat.holder() != name }
  claim identical(self, Channel { ..old self, seats: @seats, moved: @moved })
    and carry_no_lines(result)
  claim @follows(old self, result)
  claim every seat in @seats { seat.is_empty() or (old @seats).has(seat) }
  claim @seats == old @seats or @tells_chain(old @seats, result)
  claim @moved == if old @moved == name { none } else { old @moved }

  if @moved == name { @moved = none }
  at = @seat_of(name) else return []
  @seats[at] = Seat { direction: @seats[at].direction }
  @announcement(@seats)
}

// Completes the chain if it has an empty seat and the candidates allow, and sends each newcomer the
// lines that are unfinished at their seat. A chain that works is never changed.
pub fn Channel.staff(edit self, candidates: [Interpreter], on_call: [Name]) -> List<Message> {
  proved require every candidate in candidates { not @is_caller(candidate.name) }

  // **Replacement.** A newcomer is sent exactly their seat's unfinished lines, and others none.
  claim every at, seat in @seats {
    if seat.holder() is some(name) {
      given_to(name, result) == if (old @seats).has(seat) { [] } else { @work_at(at) }
    }
  }

  // Those are the lines that were there before, unless the chain now goes another way.
  claim @originals == old @originals and heard(result) == []
  claim @finished == old @finished and @held == old @held
  claim @relayed == if meet_in_same_language(@seats, old @seats) { old @relayed } else { [] }

  // A newcomer is also sent the open questions on both sides of them. Only one about a middle
  // language that has left the chain is dropped.
  claim every at, seat in @seats { (old @seats).has(seat) or @tells_open_questions(at, result) }
  claim every question in old @questions {
    if question.language == @speaker.language
        or question.language == @listener.language
        or have_same_route(@seats, old @seats) {
      has_new_reader = any seat in @seats {
        not (old @seats).has(seat) and seat.direction.source == question.language
      }

      @questions.has(Question { ..question, is_inherited: question.is_inherited or has_new_reader })
    } else {
      not @is_open(question.number, question.language)
    }
  }

  // Whoever a newcomer is, the call counts as waiting for them if they've been sent a line, or owe
  // an explanation.
  claim every at, seat in @seats {
    (old @seats).has(seat)
      or @is_waiting_for(at) == (@has_work(at) or (at == 0 and @first_owes_explanation()))
  }

  claim every seat in @seats {
    (old @seats).has(seat) or chains.is_filled_from(seat, candidates)
  }

  claim (old self).has_empty_seat() or @seats == old @seats
  claim if @has_empty_seat() { identical(self, old self) }
  claim @seats == old @seats or @tells_chain(old @seats, result)

  // Nobody is taken off a line, unless it's held up by an empty seat that can't be filled.
  claim (old self).is_stuck(candidates) or every at, seat in old @seats {
    seat.is_empty()
      or (old self).unfinished(at).is_empty()
      or (@seats.size == (old @seats).size and @seats[at] == seat)
  }

  // **No stall.** Lines never wait on a question to an empty seat while a chain can be had.
  claim if @is_stranded() {
    not (chains.can_use_one(@direction(), candidates)
      or chains.can_use_two(@direction(), candidates))
  }

  // **Shortest.** A broken chain that nobody is working on is mended if it can be, and has one
  // interpreter if one will do.
  claim if (old self).has_empty_seat()
      and ((old self).is_idle() or (old self).is_stuck(candidates)) {
    if chains.can_use_one(@direction(), candidates) {
      @seats.size == 1 and not @has_empty_seat()
    } else {
      not (chains.can_use_two(@direction(), candidates) and @has_empty_seat())
    }
  }

  // **Like for like.** A pair whose empty seats can be filled is mended, even while somebody is
  // working on it. Unless one interpreter takes over, it keeps its middle language.
  claim if chains.can_refill(old @seats, candidates) {
    not @has_empty_seat() and (@seats.size == 1 or meet_in_same_language(@seats, old @seats))
  }

  // **Language.** Somebody has to name it from when they're moved in the middle of a line, for as
  // long as they keep that seat, and nobody else does.
  claim every name: Name {
    if @has_kept_seat(old self, name) {
      (@moved == name) == (old @moved == name)
    } else if @is_seated(name) {
      (@moved == name) == @has_moved_mid_line(old self, name)
    }
  }

  claim @follows(old self, result) and add_no_lag(result)

  if not @has_empty_seat() { return [] }
  chain = @best_chain(candidates, on_call) else return []
  released = @seats.filter(seat => not chain.has(seat)).filter_map(seat => seat.holder())
  var messages = released.map(to => Message { to, notice: :released(@call, @speaker.name) })

  @moved = @moved_in(chain)
  if not have_same_route(chain, @seats) { @forget_middle_language() }
  @hand_over_questions(chain.filter(seat => not @seats.has(seat)))
  prove every question in old @questions {
    if question.language == @speaker.language
        or question.language == @listener.language
        or have_same_route(chain, @seats) {
      has_new_reader = any seat in chain {
        not @seats.has(seat) and seat.direction.source == question.language
      }

      @questions.has(Question { ..question, is_inherited: question.is_inherited or has_new_reader })
    }
  }

  prove every seat in chain {
    @seats.has(seat) or every question in @questions {
      question.is_inherited or question.language != seat.direction.source
    }
  }

  former = replace(edit @seats, chain)
  prove @relayed == if meet_in_same_language(@seats, former) { old @relayed } else { [] }
  for at, seat in @seats {
    invariant heard(messages) == [] and confirmed(messages) == [] and add_no_lag(messages)
    invariant every message in messages { @may_send(message) }
    invariant every i, each in @seats {
      if each.holder() is some(name) {
        given_to(name, messages) == if i < at and not former.has(each) { @work_at(i) } else { [] }
      }
    }

    invariant every i in 0..at { former.has(@seats[i]) or @tells_open_questions(i, messages) }

    if not former.has(seat) { messages.append(@briefing(at)) }
  }

  announcement = @announcement(former)
  prove every name: Name {
    given_to(name, messages + announcement) == given_to(name, messages)
  }

  messages.append(announcement)
  prove @delivers_in_order(old self, messages)
  prove every at in 0..@seats.size { @sends_exactly_unfinished(old self, at, messages) } by {
    restaffing_resends_exactly(self, old self, at, messages)
  }

  messages
}

// Who will have to name their language once this chain takes over from the broken one.
fn Channel.moved_in(self, chain: [Seat]) -> Name? {
  at = try @seats.find_where(seat => not seat.is_empty())
  name = @seats[at].holder()
  next = try chain.first_where(seat => seat.holder() == name)
  must_name = if next == @seats[at] {
    @moved == name
  } else {
    next.direction.target != @seats[at].direction.target and not @unfinished(at).is_empty()
  }

  if must_name { name } else { none }
}

fn have_same_route(these: [Seat], those: [Seat]) -> Bool {
  these.size == those.size and every at, seat in these { seat.direction == those[at].direction }
}

// Half-translated lines are no use to a chain that goes another way, so it starts from their
// originals. Nobody on it could answer a question about them, either.
fn Channel.forget_middle_language(edit self) {
  @relayed.clear()
  ends = [@speaker.language, @listener.language]
  @questions.retain(question => ends.has(question.language))
}

// Filling just the empty seats repeats the least work, so it wins a tie. It wins outright if a
// question is waiting on the empty seat.
fn Channel.best_chain(self, candidates: [Interpreter], on_call: [Name]) -> List<Seat>? {
  spec may_go_any_way = @is_idle() or @is_stuck(candidates)
  claim if may_go_any_way
      and not @seats.is_empty()
      and chains.can_use_one(@direction(), candidates) {
    result?.size == 1
  }

  claim if may_go_any_way and chains.can_use_two(@direction(), candidates) { result is not none }
  claim if chains.can_refill(@seats, candidates) {
    result is some(chain) and (chain.size == 1 or meet_in_same_language(chain, @seats))
  }

  claim if result is some(chain) {
    chains.leads(chain, @direction())
      and (chain.size < 2 or chain[0].holder() != chain[1].holder())
      and (every seat in chain {
        not seat.is_empty() and (@seats.has(seat) or chains.is_filled_from(seat, candidates))
      })
      and (@is_stuck(candidates) or every at, seat in @seats {
        seat.is_empty()
          or @unfinished(at).is_empty()
          or (chain.size == @seats.size and chain[at] == seat)
      })
  }

  refilled = @refilled_pair(candidates)
  if not @can_start_over() {
    if not @waits_on_empty_seat() { return refilled }
    return refilled else chains.shortest(@direction(), candidates, on_call)
  }

  fresh = chains.shortest(@direction(), candidates, on_call)
  if fresh?.size == 1 { fresh } else { refilled else fresh }
}

// Nobody is taken off a line that they're working on, so it's never sent to a second interpreter.
fn Channel.can_start_over(self) -> Bool {
  every at, seat in @seats { seat.is_empty() or @unfinished(at).is_empty() }
}

// The second of a pair isn't working on their lines while they wait for an answer that can't come.
pub fn Channel.waits_on_empty_seat(self) -> Bool {
  [first, second] = @seats else return false
  first.is_empty() and not second.is_empty() and @has_asked_about_next(1)
}

// A chain of two as it is, but with somebody in each seat.
fn Channel.refilled_pair(self, candidates: [Interpreter]) -> List<Seat>? {
  claim (result is not none) == chains.can_refill(@seats, candidates)
  claim if result is some(chain) {
    have_same_route(chain, @seats)
      and chain[0].holder() != chain[1].holder()
      and every at, seat in @seats {
        if seat.is_empty() {
          chains.is_filled_from(chain[at], candidates)
        } else {
          chain[at] == seat
        }
      }
  }

  [first, second] = @seats else return none
  new_first = try refilled(first, candidates, second.holder())
  if refilled(second, candidates, new_first.holder()) is some(new_second) {
    return [new_first, new_second]
  }

  // The first seat may have taken the only person who can fill the second.
  only_second = try refilled(second, candidates, first.holder())
  [try refilled(first, candidates, only_second.holder()), only_second]
}

fn refilled(seat: Seat, candidates: [Interpreter], partner: Name?) -> Seat? {
  if seat.is_empty() { chains.fill(seat.direction, candidates, partner) } else { seat }
}

// What an interpreter is sent as they take a seat.
fn Channel.briefing(self, at: Size) -> List<Message> {
  require at < @seats.size
  claim add_no_lag(result)
  claim every name: Name {
    given_to(name, result) == if @seats[at].holder() == name { @work_at(at) } else { [] }
  }

  claim heard(result) == [] and confirmed(result) == []
  claim every message in result { @may_send(message) }
  claim @tells_open_questions(at, result)

  seat = @seats[at]
  to = seat.holder() else panic("only a seat that has been filled is briefed")
  welcome = Message { to, notice: :assigned(@call, @speaker.name, seat.direction) }
  questions = @open_questions(at, to)
  prove every name: Name { given_to(name, questions) == [] }
  [welcome] + @assignments(at, @unfinished(at)) + questions
}

// Tells both callers who is in each seat, and so too an interpreter who was in theirs in `former`.
pub fn Channel.announcement(self, former: [Seat]) -> List<Message> {
  claim add_no_lag(result)
  claim carry_no_lines(result) and every message in result { @may_send(message) }
  claim @tells_chain(former, result)

  notice = Notice.chain(@speaker.name, @seats)
  stayers = @seats.filter(seat => former.has(seat)).filter_map(seat => seat.holder())
  @to_callers(notice) + stayers.map(to => Message { to, notice })
}
