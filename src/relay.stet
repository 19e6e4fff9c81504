// Carries out requests. Each function edits a draft of the State, which is discarded if it fails.
import codec
import ./calls { Call }
import ./goodbye { Goodbye }
import ./notices { Notice }
import ./protocol { Command, Greeting }
import ./records { Entry, Heading, Stage }
import ./refusal { Refusal }
import ./staffing
import ./state {
  Link, Person, State, ending_keeps_valid, leaving_keeps_the_rest_valid,
  only_those_present_are_on_calls,
}
import ./words { Caller, Language, LineId, LineKind, Name }

pub const max_absence = 3m

pub fn dial_in(edit state: State, greeting: Greeting, session: Str) {
  claim succeeds == ((old state).role_of(greeting.name) is none)
  claim if succeeds { state.role_of(greeting.name) == greeting.role }
  claim state.has_same_links_but_for(old state, greeting.name)
  claim if (old state).is_valid() { state.is_valid() }

  if state.people.has(greeting.name) { fail Refusal.name_taken }
  state.people.insert(greeting.name, Person { link: :connected(session), role: greeting.role })
  if greeting.role is :interpreter(_) { staffing.staff_calls(edit state) }
}

// A connection has ended, though its person didn't quit. It's safe to repeat.
pub fn drop(edit state: State, name: Name, session: Str, now: MonotonicTime) {
  claim if (old state).is_valid() {
    state.is_valid() and state.keeps_links_but_for(old state, name)
  }

  claim (old state).is_held_by(name, session) or identical(state, old state)
  claim state.outboxes.has_filled_none_but_for(old state.outboxes, name)

  // Somebody with a pass is away for three minutes from now, and anyone else has left.
  claim if (old state).is_valid() and (old state).is_held_by(name, session) {
    has_pass = any number: Int {
      (old state).calls.row(number) is some(call) and call.pass_of(name) is not none
    }

    if has_pass { state.link_of(name) == :away(now + 3m) } else { state.link_of(name) is none }
  }

  if not state.is_held_by(name, session) { return }
  if state.call_of(name) is some(call) and call.pass_of(name) is not none {
    state.send_away(call, name, now + max_absence)
  } else {
    leave(edit state, name, :connected(session))
  }
}

// This does nothing unless the link holds the name, so it's safe to repeat.
pub fn leave(edit state: State, name: Name, link: Link) {
  claim if (old state).is_valid() {
    state.is_valid() and state.keeps_links_but_for(old state, name)
  }

  claim (old state).link_of(name) == link or identical(state, old state)
  claim state.outboxes.has_filled_none(old state.outboxes)

  // The name's next holder isn't on their call, and gets none of their notices.
  claim if (old state).is_valid() and (old state).link_of(name) == link {
    state.role_of(name) is none and state.is_free(name) and state.outboxes.waiting(name) == []
  }

  person = state.people.get(name) else return
  if person.link != link { return }

  state.people.remove(name)
  proof leaving_keeps_the_rest_valid(state, old state, name)
  if state.call_of(name) is some(call) {
    match person.role {
      :caller(_) => end_call(edit state, call, name)
      :interpreter(_) => replace_interpreter(edit state, call, name)
    }
  }

  state.discard_notices(name)
  proof only_those_present_are_on_calls(state, name)
}

fn replace_interpreter(edit state: State, take call: Call, name: Name) {
  proved require if state.has_separate_calls() {
    identical(state.calls.row(call.number), some(call))
  }

  proved require call.has_member(name)
  claim state.outboxes.has_filled_none(old state.outboxes)
  claim state.has_same_people(old state)
  claim if (old state).is_valid_but_for(name) and not call.has_caller(name) { state.is_valid() }

  messages = call.vacate(name)
  state.save_call(call, messages)
  staffing.staff_call(edit state, call.number)
}

// Returns the reply.
pub fn run(edit state: State, name: Name, session: Str, command: Command, now: Moment) -> Text {
  claim if (old state).is_valid() { state.is_valid() }
  claim if succeeds { state.records.has_all_of(old state.records) }

  // Only the connection that holds a name can act under it, and no command gives it to another.
  claim if not (old state).is_held_by(name, session) { fails Goodbye.replaced }
  claim if (old state).is_valid() { state.keeps_links_but_for(old state, none) }

  // Nobody can touch a line of a call that they aren't on, and the refusal says nothing about it.
  claim if (old state).is_valid()
      and (old state).is_held_by(name, session)
      and command.line_id() is some(id)
      and not (old state).is_on(id.call, name) {
    if (old state).is_free(name) { fails Refusal.no_call } else { fails Refusal.not_yours }
  }

  state.check_session(name, session)
  match command {
    :call(other) => return "OK {dial(edit state, name, other)}"
    :answer(dialer) => answer(edit state, name, dialer)
    :hang_up => hang_up(edit state, name)
    :say(kind, text) => return "OK {say(edit state, name, kind, text, now).text()}"
    :render(id, language, text) => render(edit state, name, id, language, text, now)
    :ask(id, note) => ask(edit state, name, id, note, now)
    :explain(id, text) => explain(edit state, name, id, text, now)
    :pass => return "OK {issue_pass(edit state, name)}"
  }

  "OK"
}

// Returns none to a session that has been replaced, since the notices are its successor's.
pub fn take_notices(edit state: State, name: Name, session: Str) -> List<Notice>? {
  claim (result is not none) == (old state).is_held_by(name, session)
  claim if result is none { identical(state, old state) }
  claim if (old state).is_closed() { state.stays_closed(old state) }

  if state.is_held_by(name, session) { state.take_notices(name) } else { none }
}

fn find_caller(state: State, name: Name) -> Caller? {
  :caller(language) = (try state.people.get(name)).role else return none
  Caller { name, language }
}

// Returns the new call's number.
fn dial(edit state: State, name: Name, other: Name) -> Int {
  claim if (old state).is_valid() { state.is_valid() }
  claim if (old state).is_valid() {
    succeeds
      == (name != other and (old state).is_free_caller(name) and (old state).is_free_caller(other))
  }

  claim if succeeds { state.records.has_all_of(old state.records) }

  dialer = find_caller(state, name) else fail Refusal.callers_only
  if state.is_on_call(name) { fail Refusal.on_call }
  dialed = find_caller(state, other) else fail Refusal.absent
  if other == name { fail Refusal.absent }
  if state.is_on_call(other) { fail Refusal.busy }

  key = codec.hex(Random.bytes(16))
  number = state.records.open(Heading { key, dialer, dialed })
  state.start_call(number, key, dialer, dialed)
  number
}

fn answer(edit state: State, name: Name, dialer: Name) {
  claim if (old state).is_valid() { state.is_valid() }
  claim if (old state).is_valid() {
    succeeds == any number: Int {
      (old state).calls.row(number) is some(call) and call.may_answer(name, dialer)
    }
  }

  var call = state.call_of(name) else fail Refusal.not_ringing
  messages = call.answer(name, dialer)
  state.save_call(call, messages)
  staffing.staff_call(edit state, call.number)

  answered = state.call_of(name) else panic("staffing ends no call")
  state.save_call(answered, answered.shortages())
}

fn hang_up(edit state: State, name: Name) {
  claim state.outboxes.has_filled_none(old state.outboxes)
  claim if (old state).is_valid() { state.is_valid() }
  claim if (old state).is_valid() {
    succeeds == any number: Int {
      (old state).calls.row(number) is some(call) and call.has_caller(name)
    }
  }

  if find_caller(state, name) is none { fail Refusal.callers_only }
  call = state.call_of(name) else fail Refusal.no_call
  end_call(edit state, call, name)
}

fn end_call(edit state: State, call: Call, by: Name) {
  proved require if state.has_separate_calls() {
    identical(state.calls.row(call.number), some(call))
  }

  proved require call.has_member(by)
  claim state.outboxes.has_filled_none(old state.outboxes)
  claim state.has_lost_just(old state, call.away_callers())
  claim if (old state).is_ready_to_end(call, by) { state.is_valid() }

  state.remove_call(call, call.farewells(by), by)
  free_names(edit state, call.away_callers())
  proof ending_keeps_valid(state, old state, call, by)
  if not call.interpreters().is_empty() { staffing.staff_calls(edit state) }
}

fn free_names(edit state: State, names: [Name]) {
  claim state.outboxes.has_filled_none(old state.outboxes)
  claim state.has_lost_just(old state, names) and identical(state.calls, old state.calls)
  claim every name in names { state.outboxes.waiting(name) == [] }

  for name in names {
    state.people.remove(name)
    state.discard_notices(name)
  }
}

fn issue_pass(edit state: State, name: Name) -> Text {
  claim if (old state).is_valid() { state.is_valid() }
  claim if (old state).is_valid() {
    succeeds == any number: Int {
      (old state).calls.row(number) is some(call)
        and call.has_caller(name)
        and call.phase is not :ringing
    }
  }

  if find_caller(state, name) is none { fail Refusal.callers_only }
  var call = state.call_of(name) else fail Refusal.no_call
  pass = call.issue_pass(name, codec.hex(Random.bytes(16)))
  state.save_call(call, [])
  pass
}

fn say(edit state: State, name: Name, kind: LineKind, text: Str, now: Moment) -> LineId {
  claim if (old state).is_valid() { state.is_valid() }
  claim if (old state).is_valid() {
    succeeds == any number: Int {
      (old state).calls.row(number) is some(call)
        and call.may_say(name)
        and (old state).can_reach_listener(call, name)
    }
  }

  claim if succeeds {
    state.records.has_added(
      old state.records,
      result,
      if kind is :verbatim { :verbatim } else { :said },
      name,
      text,
    )
  }

  claim if succeeds and kind is :verbatim { state.carries_verbatim(result, text) }

  var call = state.call_of(name) else fail Refusal.no_call
  (id, messages) = call.say(name, kind, text)
  check_listener(state, call, id)
  state.records.add(entry(call, id, Stage.of_original(kind), name, text, now))
  state.save_call(call, messages)
  id
}

fn render(edit state: State, name: Name, id: LineId, language: Language?, text: Str, now: Moment) {
  claim if (old state).is_valid() { state.is_valid() }
  claim if (old state).is_valid() {
    succeeds == any number: Int {
      (old state).calls.row(number) is some(call)
        and call.may_render(name, id)
        and call.allows_language(name, id.speaker, language)
        and (old state).can_reach_listener(call, id.speaker)
    }
  }

  claim if succeeds {
    state.records.has_added(old state.records, id, :rendered, name, text)
  }

  // A translation that names its language is never recorded under another.
  claim if succeeds and language is not none {
    state.records.language_added(old state.records, id) == language
  }

  var call = state.call_of(name) else fail Refusal.no_call
  channel = call.channel_carrying(id)
  channel.check_turn(name, id.number)
  check_listener(state, call, id)
  channel.check_language(name, language)  // Every other refusal comes first.

  messages = call.render(name, id, text)
  state.records.add(entry(call, id, :rendered, name, text, now))
  state.save_call(call, messages)

  // A broken chain may have been waiting for this interpreter to finish.
  if call.needs_interpreters() { staffing.staff_call(edit state, call.number) }
}

// A listener whose outbox is full is about to be dropped, and would never get the line.
fn check_listener(state: State, call: Call, line: LineId) {
  if state.outboxes.is_full(call.channel_carrying(line).listener.name) { fail Refusal.unreachable }
}

fn ask(edit state: State, name: Name, id: LineId, note: Str, now: Moment) {
  claim if (old state).is_valid() { state.is_valid() }
  claim if succeeds {
    state.records.has_added(old state.records, id, :asked, name, note)
  }

  var call = state.call_of(name) else fail Refusal.no_call
  messages = call.ask(name, id, note)
  state.records.add(entry(call, id, :asked, name, note, now))
  state.save_call(call, messages)

  // A question to an empty seat may let another chain take over.
  if call.channel_carrying(id).is_stranded_now() { staffing.staff_call(edit state, call.number) }
}

fn explain(edit state: State, name: Name, id: LineId, text: Str, now: Moment) {
  claim if (old state).is_valid() { state.is_valid() }
  claim if succeeds {
    state.records.has_added(old state.records, id, :explained, name, text)
  }

  var call = state.call_of(name) else fail Refusal.no_call
  messages = call.explain(name, id, text)
  state.records.add(entry(call, id, :explained, name, text, now))
  state.save_call(call, messages)
}

fn entry(call: Call, line: LineId, stage: Stage, by: Name, text: Str, time: Moment) -> Entry {
  channel = call.channel_carrying(line)
  language = match stage {
    :said | :verbatim | :rendered | :explained => channel.language_written(by)
    :asked => channel.language_read(by)
  }

  Entry { line, time, stage, by, language, text }
}
