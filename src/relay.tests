// Plays long random sessions, and checks the rules in NOTES.md after each step. The observer knows
// only what people sent and were sent, and uses none of the relay's own logic.
import random
import ./fixtures
import ./notices { Message }
import ./reading
import ./words { Direction, Language }

const languages: List<Language> = ["en", "fr", "es", "de"]
const caller_names: List<Name> = ["ann", "bo", "cy", "di"]
const interpreter_names: List<Name> = ["ivo", "mia", "zoe", "abe", "eve"]

// An interpreter's job for one speaker, with the lines that they've been sent and haven't finished.
data Desk {
  name: Name,
  direction: Direction,
  lines: List<(Int, Text)> = [],
  must_name_language: Bool = false,
}

// A question about a line as it reads in `language`, which nobody has explained yet. It has no
// asker once somebody has been assigned to the seat that it came from, whatever their name.
data Doubt { number: Int, language: Language, asker: Name?, note: Text }

// One speaker's half of an answered call.
data Stream {
  call: Int,
  speaker: Name,
  listener: Name,
  direction: Direction,
  has_begun: Bool = false,
  desks: List<Desk> = [],
  // For each line, what was said and then each translation of it.
  wordings: List<List<(Language, Text)>> = [],
  // The numbers of the lines that were sent verbatim.
  verbatim: Set<Int> = Set(),
  heard: Int = 0,
  // How many more are ready for a listener who is away.
  held: Int = 0,
  // The translations that have been made since the chain last went another way.
  finished: Set<(Int, Text)> = Set(),
  route: List<Direction> = [],
  doubts: List<Doubt> = [],
  // Whether it was stranded after the latest request, before any seat was filled.
  was_stranded: Bool = false,
  // Whoever that request took off their lines, with the language that they were writing.
  interrupted: (Name, Language)? = none,
}

// A call, from when it rings until it ends.
data Pairing { call: Int, dialer: Name, dialed: Name }

data Observer {
  state: State = State(),
  speaks: Map<Name, Language> = Map(),
  offers: Map<Name, List<Direction>> = Map(),
  pairings: List<Pairing> = [],
  calls_made: Int = 0,
  streams: Map<Name, Stream> = Map(),
  accepted: List<Entry> = [],
  // The latest pass of each caller who has had one, with the call that it's for.
  passes: Map<Name, (Int, Text)> = Map(),
  // When each away caller's time runs out, and the explanations that have come for them.
  away: Map<Name, (MonotonicTime, List<Notice>)> = Map(),
  // The session of each caller who has come back. Anyone else's is their name.
  sessions: Map<Name, Text> = Map(),
  // Each interpreter's call, as far as this step's notices have been read.
  joined: Set<(Name, Int)> = Set(),
  // The notices that this step has to send, of the kinds that the observer predicts.
  due: List<Message> = [],
}

// ## Who is where

fn Observer.pairing_of(self, caller: Name) -> Pairing? {
  copy try @pairings.first_where(pairing => pairing.dialer == caller or pairing.dialed == caller)
}

fn Observer.calls_of(self, name: Name) -> Set<Int> {
  served = @streams.values().filter(stream => stream.desks.any(desk => desk.name == name))
  Set.of(served.map(stream => stream.call))
}

fn Observer.session_of(self, name: Name) -> Text { @sessions.get(name) else name }

fn Observer.pass_of(self, name: Name) -> Text? {
  (call, pass) = try @passes.get(name)
  if @pairing_of(name)?.call == call { pass } else { none }
}

// Everyone else on this caller's call.
fn Observer.others(self, caller: Name) -> List<Name> {
  stream = @streams[caller]
  @offers.keys().filter(name => @calls_of(name).has(stream.call)) + [stream.listener]
}

fn Stream.id(self, number: Int) -> LineId { LineId { call: @call, speaker: @speaker, number } }

fn Stream.reader_of(self, language: Language) -> Name? {
  if language == @direction.target { return @listener }
  @desks.first_where(desk => desk.direction.source == language)?.name
}

fn Stream.writer_of(self, language: Language) -> Name? {
  if language == @direction.source { return @speaker }
  @desks.first_where(desk => desk.direction.target == language)?.name
}

fn Stream.has_reached(self, number: Int, language: Language) -> Bool {
  if not (1 <= number <= @wordings.size) { return false }
  if @verbatim.has(number) { return number <= @heard + @held }
  number <= @heard + @held
    or language == @direction.source
    or @finished.has((number, Direction { ..@direction, target: language }.text()))
}

// ## Acting

fn Observer.step(edit self, edit rng: random.Rng, text: Str) {
  caller = caller_names[rng.below(caller_names.size)]
  interpreter = interpreter_names[rng.below(interpreter_names.size)]
  match rng.below(52) {
    0..=2 => @toggle_interpreter(edit rng, interpreter)
    3 => if rng.below(3) == 0 or not @speaks.has(caller) { @toggle_caller(edit rng, caller) }
    4 => if rng.below(2) == 0 { @put_down(caller) }
    5..=8 => @ring(caller, caller_names[rng.below(caller_names.size)])
    9..=12 => {
      anyone = caller_names[rng.below(caller_names.size)]
      dialer = @pairing_of(caller)?.dialer else anyone
      @pick_up(caller, if rng.below(8) == 0 { anyone } else { dialer })
    }
    13..=19 => @speak(caller, :ordinary, text)
    20..=22 => {
      // Anybody tries anything on any line, and mostly should be refused.
      stream = @streams.get(caller) else return
      id = stream.id(rng.below(stream.wordings.size + 2))
      @translate(edit rng, if rng.below(4) == 0 { stream.listener } else { interpreter }, id, text)
    }
    23..=34 => @clarify(edit rng, caller, text)
    else => {
      stream = @streams.get(caller) else return
      desk = rng.choice(stream.desks) else return
      (number, _) = desk.lines.first() else return
      @translate(edit rng, desk.name, stream.id(number), text)
    }
  }
}

// Mostly it's somebody on the chain who asks or explains, and often about a line that's in doubt.
fn Observer.clarify(edit self, edit rng: random.Rng, speaker: Name, text: Str) {
  stream = @streams.get(speaker) else return
  on_chain = stream.desks.map(desk => desk.name) + [speaker, stream.listener]
  names = if rng.below(5) == 0 { caller_names + interpreter_names } else { on_chain }
  name = names[rng.below(names.size)]
  numbers = [rng.below(stream.wordings.size + 2), stream.heard + 1]
    + stream.doubts.map(doubt => doubt.number)
  id = stream.id(numbers[rng.below(numbers.size)])
  if rng.below(2) == 0 { @question(name, id, text) } else { @answer_question(name, id, text) }
}

// Moves a pair toward a question that waits on an empty seat, which `step` alone seldom reaches.
fn Observer.strain_a_pair(edit self, edit rng: random.Rng, text: Str) {
  pairs = @streams.values().filter(stream => stream.route.size == 2)
  stream = rng.choice(pairs)
    else return @toggle_interpreter(edit rng, interpreter_names[rng.below(interpreter_names.size)])

  desk = rng.choice(stream.desks) else return
  is_first = desk.direction.source == stream.direction.source
  match rng.choice(desk.lines.first_items(2)) {
    some((number, _)) if is_first => @translate(edit rng, desk.name, stream.id(number), text)
    some((number, _)) => @question(desk.name, stream.id(number), text)
    none if is_first and not stream.is_idle() => @toggle_interpreter(edit rng, desk.name)
    none => @speak(stream.speaker, :ordinary, text)
  }
}

// Has somebody dial in who can make a chain with a stranded interpreter, if that one changes seats.
fn Observer.strain_a_seat(edit self, edit rng: random.Rng) {
  stream = copy (@streams.values().first_where(stream => stream.is_stranded()) else return)
  name = interpreter_names.first_where(name => not @offers.has(name)) else return
  firsts = @offers[stream.desks[0].name].filter(offer => offer.source == stream.direction.source)
  first = rng.choice(firsts) else return
  @add_interpreter(name, [Direction { ..stream.direction, source: first.target }])
}

fn Observer.toggle_caller(edit self, edit rng: random.Rng, name: Name) {
  if @speaks.swap_remove(name) is not none {
    // For a caller who is away, this is their time running out.
    link: Link = if @away.get(name) is some((until, _)) {
      :away(until)
    } else {
      :connected(@session_of(name))
    }

    @end_call_of(name)
    @due.retain(message => message.to != name)
    return leave(edit @state, name, link)
  }

  language = languages[rng.below(3)]
  @speaks[name] = language
  _ = @sessions.swap_remove(name)
  dial_in(edit @state, Greeting { name, role: :caller(language) }, name)
}

// Has a caller on a call get a pass, drop or come back. CHAIN is only watched through a caller who
// is there, so two who are away don't both stay so.
fn Observer.strain_a_connection(edit self, edit rng: random.Rng, session: Str) {
  name = copy (rng.choice(@streams.keys()) else return)
  other = copy @streams[name].listener
  if @pass_of(name) is none { return @get_pass(name) }
  if @away.has(name) or rng.below(4) == 0 { return @rejoin(edit rng, name, session) }

  now = Clock.monotonic()
  drop(edit @state, name, @session_of(name), now)
  for member in @others(name) { @owe(member, :away(@streams[name].call, name)) }
  @away[name] = (now + 3m, [])
  if @away.has(other) {
    @read_notices()
    @rejoin(edit rng, if rng.below(2) == 0 { name } else { other }, session)
  }
}

// Moves toward an explanation for a caller who is away, which `step` alone seldom reaches.
fn Observer.strain_a_listener(edit self, edit rng: random.Rng, text: Str) {
  stream = copy (rng.choice(@streams.values()) else return)
  if not @away.has(stream.listener) {
    return @question(stream.listener, stream.id(stream.heard), text)
  }

  doubt = stream.doubts.first_where(doubt => doubt.language == stream.direction.target) else return
  @answer_question(stream.writer_of(doubt.language) else return, stream.id(doubt.number), text)
}

fn Observer.get_pass(edit self, name: Name) {
  reply = @attempt(name, :pass) else panic("{name} is on an answered call")
  @passes[name] = (@streams[name].call, reply.trim_prefix("OK "))
}

// Their last connection may have swallowed any number of lines.
fn Observer.rejoin(edit self, edit rng: random.Rng, name: Name, session: Str) {
  pass = @pass_of(name) else panic("{name} has no pass")
  own = copy @streams[name]
  incoming = copy @streams[own.listener]
  expect @state.holder_of(pass) == name
  expect @state.bring_back(own.listener, pass, 0, session) fails :no_pass
  expect @state.bring_back(name, pass, incoming.heard + 1, session) fails :ahead

  last_read = rng.below(incoming.heard + 1)
  catch_up = @state.bring_back(name, pass, last_read, session)
  expect (catch_up.call, catch_up.said, catch_up.delivered)
    == (own.call, own.wordings.size, own.heard)
  expect catch_up.opening.has(:away(own.call, own.listener)) == @away.has(own.listener)

  // Rule 3
  missed = List.filled_by(incoming.heard + incoming.held - last_read, i => {
    number = last_read + i + 1
    text = incoming.latest(number, incoming.direction.target) else panic("it isn't finished")
    Notice.line(incoming.id(number), text)
  })

  var sent = List<Notice>()
  while sent.size < missed.size {
    sent.append(reading.missed_lines(@state, catch_up.missed, sent.size))
  }

  expect sent == missed and reading.missed_lines(@state, catch_up.missed, sent.size) == []

  // Rule 10. The old connection ends without a trace.
  former = @session_of(name)
  @sessions[name] = session
  expect run(edit @state, name, former, :hang_up, Moment.epoch()) fails Goodbye.replaced
  expect take_notices(edit @state, name, former) is none
  drop(edit @state, name, former, Clock.monotonic())
  leave(edit @state, name, :connected(former))

  if @away.swap_remove(name) is some((until, explanations)) {
    leave(edit @state, name, :away(until))
    for member in @others(name) { @owe(member, :back(own.call, name)) }
    for explanation in explanations { @owe(name, explanation) }
  }

  for i in 0..incoming.held {
    @owe(own.listener, :delivered(incoming.id(incoming.heard + i + 1)))
  }

  @streams[own.listener] = Stream { ..incoming, heard: incoming.heard + incoming.held, held: 0 }
  for doubt in own.doubts {
    if doubt.language == own.direction.source {
      @owe(name, :question(own.id(doubt.number), doubt.note))
    }
  }
}

fn Observer.toggle_interpreter(edit self, edit rng: random.Rng, name: Name) {
  if @offers.swap_remove(name) is not none {
    for _, edit stream in @streams { stream.desks.retain(desk => desk.name != name) }
    return leave(edit @state, name, :connected(name))
  }

  pairs = languages.flat_map(source => languages.map(target => Direction { source, target }))
  offers = pairs.filter(pair => pair.source != pair.target and rng.below(3) == 0)
  @add_interpreter(name, offers)
}

fn Observer.add_interpreter(edit self, name: Name, take offers: List<Direction>) {
  @offers[name] = offers
  dial_in(edit @state, Greeting { name, role: :interpreter(Frozen.of(offers)) }, name)
}

// Returns the reply, or none if the command was refused.
fn Observer.attempt(edit self, name: Name, command: Command) -> Text? {
  if not (@speaks.has(name) or @offers.has(name)) { return none }
  var draft = copy @state
  reply = run(edit draft, name, @session_of(name), command, Moment.epoch()) catch _ { return none }
  @state = draft
  reply
}

// The connection that an away caller had can do nothing more.
fn Observer.expect_no_voice(edit self, name: Name, command: Command) {
  expect @attempt(name, command) is none
}

fn Observer.ring(edit self, name: Name, other: Name) {
  reply = @attempt(name, :call(other))
  are_free = [name, other].all(each => @speaks.has(each) and @pairing_of(each) is none)
  if name == other or not are_free {
    expect reply is none
    return
  }

  @calls_made += 1
  expect reply == "OK {@calls_made}"
  @pairings.push(Pairing { call: @calls_made, dialer: name, dialed: other })
  @owe(other, :ring(Caller { name, language: @speaks[name] }))
}

fn Observer.pick_up(edit self, name: Name, dialer: Name) {
  is_ringing =
    @pairings.any(it => it.dialer == dialer and it.dialed == name) and not @streams.has(name)
  expect (@attempt(name, :answer(dialer)) is not none) == is_ringing
}

fn Observer.put_down(edit self, name: Name) {
  if @away.has(name) { return @expect_no_voice(name, :hang_up) }
  expect (@attempt(name, :hang_up) is not none) == (@pairing_of(name) is not none)
  @end_call_of(name)
}

// Both callers are owed each speaker's lost lines, and then everyone on the call is owed its end.
fn Observer.end_call_of(edit self, by: Name) {
  Pairing { call, dialer, dialed } = @pairing_of(by) else return
  for speaker in [dialer, dialed] {
    stream = @streams.swap_remove(speaker) else continue
    for number in stream.heard + 1..=stream.wordings.size {
      for name in [dialer, dialed] { @owe(name, :undelivered(stream.id(number))) }
    }

    for desk in stream.desks {
      @due.push_unique(Message { to: desk.name, notice: :ended(call, by) })
    }
  }

  for name in [dialer, dialed] { @owe(name, :ended(call, by)) }
  for name in [dialer, dialed] {
    if @away.swap_remove(name) is not none { _ = @speaks.swap_remove(name) }
  }

  @pairings.retain(pairing => pairing.call != call)
}

fn Observer.speak(edit self, name: Name, kind: LineKind, text: Str) {
  is_verbatim = kind is :verbatim
  command = Command.say(kind, text)
  if @away.has(name) { return @expect_no_voice(name, command) }
  reply = @attempt(name, command)
  edit stream = @streams.get(name) else {
    expect reply is none
    return
  }

  expect (reply is none) == (stream.wordings.size - stream.heard == 50)
  if reply is none { return }
  stream.wordings.push([(stream.direction.source, text)])
  expect reply == "OK {stream.call}/{name}/{stream.wordings.size}"
  id = stream.id(stream.wordings.size)
  direction = copy stream.direction
  if is_verbatim { stream.verbatim.add(id.number) }
  is_next = id.number == stream.heard + stream.held + 1
  if direction.source == direction.target or (is_verbatim and is_next) { @finish(id) }
  @note(id, if is_verbatim { :verbatim } else { :said }, name, direction.source, text)
}

// They may name no language, their seat's, or any at all.
fn Observer.translate(edit self, edit rng: random.Rng, name: Name, id: LineId, text: Str) {
  named: Language? = match rng.below(8) {
    0 => languages[rng.below(languages.size)]
    1 | 2 => @streams[id.speaker].desks.first_where(desk => desk.name == name)?.direction.target
    else => none
  }

  label = if named is some(language) { "{id.text()}:{language}" } else { id.text() }
  :command(command) = protocol.parse_request("RENDER {label} {text}") else panic("not a command")
  reply = @attempt(name, command)
  edit stream = @streams[id.speaker]
  at = stream.desks.find_where(desk => {
    desk.name == name
      and desk.lines.first()?.0 == id.number
      and (named == desk.direction.target or (named is none and not desk.must_name_language))
  })

  expect (reply is none) == (at is none)

  edit desk = stream.desks[at else return]
  desk.must_name_language = false
  _ = desk.lines.remove(0)
  stream.wordings[id.number - 1].push((desk.direction.target, text))
  stream.finished.add((id.number, desk.direction.text()))
  language = copy desk.direction.target
  if language == stream.direction.target { @finish(id) }
  @note(id, :rendered, name, language, text)
}

fn Observer.finish(edit self, id: LineId) {
  if @away.has(@streams[id.speaker].listener) {
    @streams[id.speaker].held += 1
  } else {
    @owe(id.speaker, :delivered(id))
  }

  next = LineId { ..id, number: id.number + 1 }
  if @streams[id.speaker].verbatim.has(next.number) { @finish(next) }
}

fn Observer.question(edit self, name: Name, id: LineId, note: Str) {
  if @away.has(name) { return @expect_no_voice(name, :ask(id, note)) }
  reply = @attempt(name, :ask(id, note))
  edit stream = @streams[id.speaker]
  language = languages.first_where(it => stream.reader_of(it) == name) else {
    expect reply is none
    return
  }

  others = stream.doubts.filter(doubt => (doubt.number, doubt.language) != (id.number, language))
  is_allowed = stream.has_reached(id.number, language)
    and not stream.doubts.any(doubt => doubt.asker == name and not others.has(doubt))
    and others.count(doubt => doubt.language == language) < 20
  expect (reply is not none) == is_allowed
  if not is_allowed { return }

  stream.doubts = others + [Doubt { number: id.number, language, asker: name, note }]
  @owe(stream.writer_of(language), :question(id, note))
  @note(id, :asked, name, language, note)
}

fn Observer.answer_question(edit self, name: Name, id: LineId, text: Str) {
  if @away.has(name) { return @expect_no_voice(name, :explain(id, text)) }
  reply = @attempt(name, :explain(id, text))
  edit stream = @streams[id.speaker]
  at = stream.doubts.find_where(doubt => {
    doubt.number == id.number and stream.writer_of(doubt.language) == name
  })

  expect (reply is none) == (at is none)
  language = stream.doubts.remove(at else return).language
  @owe(stream.reader_of(language), :explanation(id, text))
  @note(id, :explained, name, language, text)
}

// Nothing is owed to an empty seat, and only explanations are kept for a caller who is away.
fn Observer.owe(edit self, name: Name?, take notice: Notice) {
  to = name else return
  edit absence = @away.get(to) else return @due.push(Message { to, notice })
  if notice is :explanation(_, _) { absence.1.push(notice) }
}

fn Observer.note(edit self, line: LineId, stage: Stage, by: Name, language: Language, text: Str) {
  @accepted.push(Entry { line, time: Moment.epoch(), stage, by, language, text })
}

// ## Watching

fn Observer.read_notices(edit self) {
  for _, edit stream in @streams {
    stream.was_stranded = stream.is_stranded()
    stream.interrupted = none
  }

  @joined = Set.of(@streams.values().flat_map(it => it.desks.map(desk => (desk.name, it.call))))
  for name in caller_names + interpreter_names {
    if @away.has(name) { continue }
    for notice in @state.take_notices(name) { @observe(name, notice) }
  }

  expect @due == []
}

fn Observer.observe(edit self, name: Name, notice: Notice) {
  match notice {
    :connected(call, other, _) => {
      expect @pairing_of(name)?.call == call and @pairing_of(other.name)?.call == call
      direction = Direction { source: @speaks[name], target: other.language }
      @streams[name] = Stream { call, speaker: name, listener: other.name, direction }
    }
    :chain(speaker, seats) if @speaks.has(name) => {
      expect @pairing_of(name) == @pairing_of(speaker)

      // The listener's copy may be read before the speaker's CONNECTED.
      if name != speaker and not @away.has(speaker) { return }
      @streams[speaker].take_route(seats.map(seat => seat.direction))

      // The interpreters' notices are read last, so a newcomer has no desk yet.
      for desk in copy @streams[speaker].desks {
        if seats.any(seat => seat.holder() == desk.name and seat.direction == desk.direction) {
          @owe(desk.name, notice)
        }
      }
    }
    :assigned(call, speaker, direction) => {
      expect @offers[name].has(direction)  // Rule 1
      expect @streams[speaker].call == call
      must_name_language = @streams[speaker].interrupted is some((mover, language))
        and mover == name
        and language != direction.target
      @streams[speaker].desks.push(Desk { name, direction, must_name_language })
      @streams[speaker].has_begun = true
      if @joined.add((name, call)) {
        for caller in [speaker, copy @streams[speaker].listener] {
          if @away.has(caller) { @owe(name, :away(call, caller)) }
        }
      }

      for doubt in copy @streams[speaker].doubts {
        id = LineId { call, speaker, number: doubt.number }
        if doubt.language == direction.target { @owe(name, :question(id, doubt.note)) }
        if doubt.language == direction.source { @owe(name, :asked(id, doubt.note)) }
      }

      for edit doubt in @streams[speaker].doubts {
        if doubt.language == direction.source { doubt.asker = none }
      }
    }
    :released(_, speaker) => {
      edit stream = @streams[speaker]
      at = stream.desks.find_where(desk => desk.name == name) else panic("released from no seat")
      desk = stream.desks.remove(at)
      if desk.lines.is_empty() { return }
      expect stream.was_stranded
      stream.interrupted = (name, desk.direction.target)
    }
    :translate(id, direction, text) => {
      edit stream = @streams[id.speaker]
      expect stream.call == id.call and stream.latest(id.number, direction.source) == text
      expect not stream.finished.has((id.number, direction.text()))  // Rule 4: not too much
      expect id.number > stream.heard + stream.held
      expect not stream.verbatim.has(id.number)  // Rule 12

      edit desk = stream.desks.first_where(desk => desk.name == name) else panic("no such seat")
      expect desk.direction == direction
      expect desk.lines.all(((earlier, _)) => earlier < id.number)
      desk.lines.push((id.number, text))
    }
    :line(id, text) => {
      edit stream = @streams[id.speaker]
      expect name == stream.listener and id.call == stream.call  // Rule 7
      expect id.number == stream.heard + 1                       // Rule 3
      expect stream.latest(id.number, stream.direction.target) == text
      stream.heard += 1
    }
    :too_slow => panic("nothing here causes that")
    else => {
      at = @due.find(Message { to: name, notice }) else panic("{name} got {notice.text()}")

      // ENDED is the last that anyone hears of a call.
      if notice is :undelivered(_) {
        expect @due.any(it => it.to == name and it.notice is :ended(_, _))
      }

      _ = @due.remove(at)
    }
  }
}

fn Stream.latest(self, number: Int, wanted: Language) -> Text? {
  if @verbatim.has(number) { return @wordings[number - 1][0].1 }  // Rule 11
  (try @wordings[number - 1].last_where(((language, _)) => language == wanted)).1
}

fn Stream.take_route(edit self, take route: List<Direction>) {
  if route != @route {
    @finished.clear()
    ends = [@direction.source, @direction.target]
    @doubts.retain(doubt => ends.has(doubt.language))
  }

  @route = route
}

fn Stream.is_staffed(self) -> Bool { @desks.size == @route.size }

fn Stream.is_idle(self) -> Bool { @desks.all(desk => desk.lines.is_empty()) }

// Whether a question that they asked themselves is open about their next line.
fn Stream.holds_up(self, desk: Desk) -> Bool {
  (next, _) = desk.lines.first() else return false
  @doubts.any(doubt => {
    doubt.asker == desk.name and doubt.language == desk.direction.source and doubt.number == next
  })
}

// Whether somebody is held up by a question that nobody is there to answer.
fn Stream.is_stranded(self) -> Bool {
  @desks.any(desk => @holds_up(desk) and @writer_of(desk.direction.source) is none)
}

// ## Checking

fn Observer.available_to(self, call: Int) -> List<Name> {
  @offers.keys().filter(name => @calls_of(name).keys().all(other => other == call))
}

// Tries every interpreter and every pair.
fn Observer.fewest_needed(self, wanted: Direction, names: [Name]) -> Int? {
  if wanted.source == wanted.target { return 0 }
  if names.any(name => @offers[name].has(wanted)) { return 1 }
  for middle in languages {
    firsts = names.filter(name => @offers[name].has(Direction { ..wanted, target: middle }))
    seconds = names.filter(name => @offers[name].has(Direction { ..wanted, source: middle }))
    if firsts.any(first => seconds.any(second => first != second)) { return 2 }
  }

  none
}

// Whether their five minutes are running.
fn Stream.is_waiting_for(self, name: Name) -> Bool {
  own = @desks.first_where(desk => desk.name == name) else return false
  if not own.lines.is_empty() and not @holds_up(own) { return true }
  @desks.any(next => {
    next.direction.source == own.direction.target
      and @holds_up(next)
      and not @doubts.any(doubt => doubt.asker == name and doubt.number == next.lines[0].0)
  })
}

fn Observer.check_rules(self, before: Observer) {
  for name in @offers.keys() { expect @calls_of(name).size <= 1 }  // Rule 2
  for name in caller_names + interpreter_names {
    expect @state.is_awaited(name) == @streams.any((_, stream) => stream.is_waiting_for(name))
  }

  for name in caller_names { expect @state.people.has(name) == @speaks.has(name) }
  for name, (_, pass) in @passes {
    expect (@state.holder_of(pass) is none) == (@pass_of(name) is none)
  }

  for name in caller_names + interpreter_names {
    for pairing in @pairings { @check_reading(name, pairing) }
  }

  for speaker, stream in @streams {
    // A verbatim line waits for nothing but the lines before it.
    ready = stream.heard + stream.held
    expect not stream.verbatim.has(ready + 1)

    available = @available_to(stream.call)
    if stream.is_staffed() {
      // Rule 4, not too little: each line that's still to be translated is with exactly one
      // interpreter.
      at_desks = stream.desks.flat_map(desk => desk.lines.map(((number, _)) => number))
      unfinished = List.filled_by(stream.wordings.size - ready, i => ready + i + 1)
      expect at_desks.sorted() == unfinished.filter(number => not stream.verbatim.has(number))
    } else if stream.has_begun or @streams[stream.listener].has_begun {
      // Nobody waits while a chain is free.
      if stream.is_idle() or stream.is_stranded() {
        expect @fewest_needed(stream.direction, available) is none
      }
    } else {
      expect @fewest_needed(stream.direction, available) is none
        or @fewest_needed(@streams[stream.listener].direction, available) is none
    }

    // Rule 5: a pair isn't newly seated while one person, who was free throughout, could do it.
    former = before.streams.get(speaker)?.desks else []
    if stream.desks.size == 2
        and not stream.desks.any(desk => former.any(it => it.name == desk.name)) {
      always_free = available.filter(name => before.calls_of(name).is_empty())
      expect @fewest_needed(stream.direction, always_free) != 1
    }
  }
}

// Rule 7: SHOW works for just those who are on the call now, and lists just the line that they
// name.
fn Observer.check_reading(self, name: Name, pairing: Pairing) {
  is_on_call = @pairing_of(name) == pairing or @calls_of(name).has(pairing.call)
  id = LineId { call: pairing.call, speaker: pairing.dialer, number: 1 }
  page = reading.look_up(@state, name, :show(id), none) catch _ {
    expect not is_on_call
    return
  }

  expect is_on_call
  expect page.entries.map(((_, entry)) => entry) == @accepted.filter(entry => entry.line == id)
}

// Rule 6
fn Observer.check_records(self) {
  for call, expected in @accepted.group_by(entry => entry.line.call) {
    var found = List<Entry>(), last: (Int, Int)? = none
    loop {
      page = @state.records.page(:call(call), last)
      last = (page.last() else break).0
      found.extend(page.map(((_, entry)) => entry))
    }

    expect found == expected
  }
}

// ## Random sessions

// `act` takes one step, and is given its number.
fn play_session(seed: Int, steps: Size, act: fn(edit Observer, edit random.Rng, Int)) {
  var rng = random.new(seed), observer = Observer {}
  for step in 0..steps {
    before = copy observer
    act(edit observer, edit rng, step)
    observer.read_notices()
    observer.check_rules(before)
  }

  observer.check_records()
}

test "the rules hold through random calls, lines, questions and departures" {
  play_session(each(0..60), 1_300, (observer, rng, step) => observer.step(edit rng, "text {step}"))
}

test "the rules hold while pairs keep losing the interpreter who was asked a question" {
  play_session(each(0..40), 1_000, (observer, rng, step) => {
    text = "text {step}"
    match step % 2 {
      0 => observer.step(edit rng, text)
      else => observer.strain_a_pair(edit rng, text)
    }
  })
}

test "the rules hold while interpreters are moved in the middle of a line" {
  play_session(each(0..40), 1_300, (observer, rng, step) => {
    text = "text {step}"
    match step % 3 {
      0 => observer.step(edit rng, text)
      1 => observer.strain_a_pair(edit rng, text)
      else => observer.strain_a_seat(edit rng)
    }
  })
}

test "the rules hold while callers keep dropping and coming back" {
  play_session(each(0..40), 1_300, (observer, rng, step) => {
    text = "text {step}"
    match rng.below(12) {
      0 => observer.strain_a_connection(edit rng, "session {step}")
      1 => observer.strain_a_listener(edit rng, text)
      2 => observer.strain_a_pair(edit rng, text)
      else => observer.step(edit rng, text)
    }
  })
}

test "the rules hold while callers send some of their lines verbatim" {
  play_session(each(0..40), 1_300, (observer, rng, step) => {
    text = "text {step}"
    match rng.below(16) {
      0 => observer.strain_a_connection(edit rng, "session {step}")
      1..=3 => observer.strain_a_pair(edit rng, text)
      4 | 5 => observer.speak(caller_names[rng.below(caller_names.size)], :verbatim, text)
      else => observer.step(edit rng, text)
    }
  })
}

// ## Full outboxes, which no random session reaches

// Their session is their name.
fn arrive(edit state: State, name: Name, role: protocol.Role) {
  dial_in(edit state, Greeting { name, role }, name)
}

fn ivos_role() -> protocol.Role { :interpreter(fixtures.interpreter("ivo en>fr fr>en").offers) }

// Ann, who speaks English, has called Bo, who speaks French.
fn call_through_ivo() -> State {
  var state = State()
  arrive(edit state, "ivo", ivos_role())
  arrive(edit state, "ann", :caller("en"))
  arrive(edit state, "bo", :caller("fr"))
  _ = dial(edit state, "ann", "bo")
  answer(edit state, "bo", "ann")
  state
}

test "a translation for a listener who is being dropped is refused, and then reported as lost" {
  var state = call_through_ivo()
  for name in ["ann", "bo"] { _ = state.take_notices(name) }

  now = Moment.epoch()
  var id = say(edit state, "ann", :ordinary, "more", now)
  for _ in 0..1_000 {
    next = say(edit state, "ann", :ordinary, "more", now)
    render(edit state, "ivo", id, none, "encore", now)
    for name in ["ann", "ivo"] { _ = state.take_notices(name) }
    id = next
  }

  // Bo's connection is still writing those out.
  expect state.take_notices("bo").last() == :too_slow
  expect render(edit state, "ivo", id, none, "encore", now) fails :unreachable
  expect render(edit state, "ivo", id, "de", "mehr", now) fails :unreachable
  leave(edit state, "bo", :connected("bo"))
  expect state.take_notices("ann") == [:undelivered(id), :ended(1, "bo")]
  expect not state.outboxes.has_notices("bo")
}

test "however much happens while a caller is away, their explanation and their lines are kept" {
  var state = call_through_ivo()
  now = Moment.epoch()
  first = say(edit state, "bo", :ordinary, "un", now)
  render(edit state, "ivo", first, none, "one", now)
  ask(edit state, "ann", first, "", now)
  pass = issue_pass(edit state, "ann")
  drop(edit state, "ann", "ann", Clock.monotonic())

  // These would send Ann 1,200 CHAIN notices, if she were there.
  for _ in 0..300 {
    leave(edit state, "ivo", :connected("ivo"))
    arrive(edit state, "ivo", ivos_role())
    _ = state.take_notices("bo")
  }

  explain(edit state, "ivo", first, "one box", now)
  second = say(edit state, "bo", :ordinary, "deux", now)
  render(edit state, "ivo", second, none, "two", now)

  catch_up = state.bring_back("ann", pass, 1, "ann again")
  expect reading.missed_lines(state, catch_up.missed, 0) == [:line(second, "two")]
  expect state.take_notices("ann") == [:explanation(first, "one box")]
}

test "a translation that fills its listener's outbox still brings the verbatim lines behind it" {
  var state = call_through_ivo()
  _ = state.take_notices("bo")

  now = Moment.epoch()
  for _ in 0..999 {
    _ = say(edit state, "ann", :verbatim, "315", now)
    _ = state.take_notices("ann")
  }

  id = say(edit state, "ann", :ordinary, "more", now)
  behind = List.filled_by(49, _ => say(edit state, "ann", :verbatim, "316", now))
  render(edit state, "ivo", id, none, "encore", now)
  expect state.take_notices("ann") == ([id] + behind).map(each => Notice.delivered(each))
  expect state.take_notices("bo")[999..]
    == [Notice.line(id, "encore")] + behind.map(each => Notice.line(each, "316")) + [:too_slow]
  expect say(edit state, "ann", :verbatim, "317", now) fails :unreachable
}
