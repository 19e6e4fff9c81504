// The terms that the State's claims are written in. None of this is built.
part of state

pub spec fn State.is_free(self, name: Name) -> Bool {
  every number: Int {
    if @calls.row(number) is some(call) { not call.has_member(name) }
  }
}

pub spec fn State.is_on(self, number: Int, name: Name) -> Bool {
  @calls.row(number) is some(call) and call.has_member(name)
}

// **One call at a time.** Each call is under its own number, and no two have a member in common.
pub spec fn State.has_separate_calls(self) -> Bool {
  every number: Int {
    if @calls.row(number) is some(call) {
      call.number == number and every other: Int {
        if other != number and @calls.row(other) is some(another) {
          every name: Name { not (call.has_member(name) and another.has_member(name)) }
        }
      }
    }
  }
}

pub spec fn State.role_of(self, name: Name) -> Role? { @people.row(name)?.role }

pub spec fn State.link_of(self, name: Name) -> Link? { @people.row(name)?.link }

pub spec fn State.is_free_caller(self, name: Name) -> Bool {
  @role_of(name) is some(:caller(_)) and @is_free(name)
}

pub spec fn State.knows_caller(self, caller: Caller) -> Bool {
  @role_of(caller.name) is some(:caller(language)) and language == caller.language
}

pub spec fn State.is_away(self, name: Name) -> Bool { @link_of(name) is some(:away(_)) }

// Once their call has ended, an away caller's name is free.
spec fn State.keeps_names_only_for_calls(self) -> Bool {
  every name: Name {
    if @is_away(name) {
      any number: Int { @calls.row(number) is some(call) and call.has_caller(name) }
    }
  }
}

spec fn State.agrees_about(self, caller: Caller, call: Call) -> Bool {
  @knows_caller(caller) and @is_away(caller.name) == call.is_away(caller.name)
}

pub spec fn State.knows_interpreter(self, sitter: Interpreter) -> Bool {
  @role_of(sitter.name) is some(:interpreter(offers)) and offers == sitter.offers
}

// Whether whoever listens to this speaker has an outbox that isn't full.
pub spec fn State.can_reach_listener(self, call: Call, speaker: Name) -> Bool {
  every channel in call.channels {
    channel.speaker.name != speaker or @outboxes.lag(channel.listener.name) < 1_000
  }
}

// Whether this verbatim line is waiting its turn or is in its listener's outbox, in just these
// words, unless it's held.
pub spec fn State.carries_verbatim(self, id: LineId, text: Str) -> Bool {
  @calls.row(id.call) is some(call) and any channel in call.channels {
    channel.speaker.name == id.speaker
      and channel.keeps_verbatim(id.number, text)
      and (channel.delivered() < id.number
        or @outboxes.waiting(channel.listener.name).has(:line(id, text)))
  }
}

// Everyone on the call is still dialed in, with the language or the offers that it has for them,
// and it holds lines for just those callers who have no connection.
spec fn State.agrees_with(self, call: Call, leaver: Name?) -> Bool {
  (call.dialer().name == leaver or @agrees_about(call.dialer(), call))
    and (call.dialed().name == leaver or @agrees_about(call.dialed(), call))
    and every sitter: Interpreter {
      not call.has_sitter(sitter) or sitter.name == leaver or @knows_interpreter(sitter)
    }
}

// The exception is for somebody who is in the middle of leaving.
pub spec fn State.is_valid_but_for(self, leaver: Name?) -> Bool {
  @has_separate_calls() and @keeps_names_only_for_calls() and every number: Int {
    if @calls.row(number) is some(call) { @agrees_with(call, leaver) }
  }
}

pub spec fn State.is_valid(self) -> Bool { @is_valid_but_for(none) }

// Whether the State is valid, apart from this caller's having just left.
pub spec fn State.is_ready_to_end(self, call: Call, by: Name) -> Bool {
  @is_valid_but_for(by) and (not @is_away(by) or call.is_away(by))
}

pub spec fn State.has_same_people(self, was: State) -> Bool {
  every name: Name {
    @role_of(name) == was.role_of(name) and @link_of(name) == was.link_of(name)
  }
}

// Whether these people have gone, and everyone else is as they were.
pub spec fn State.has_lost_just(self, was: State, names: [Name]) -> Bool {
  every name: Name {
    if names.has(name) {
      @people.row(name) is none
    } else {
      @role_of(name) == was.role_of(name) and @link_of(name) == was.link_of(name)
    }
  }
}

pub spec fn State.has_same_links_but_for(self, was: State, name: Name) -> Bool {
  every other: Name { other == name or @link_of(other) == was.link_of(other) }
}

// **One connection.** No name has been taken or given to another session. An away caller's may have
// been freed.
pub spec fn State.keeps_links_but_for(self, was: State, leaver: Name?) -> Bool {
  every name: Name {
    name == leaver
      or @link_of(name) == was.link_of(name)
      or (was.is_away(name) and @link_of(name) is none)
  }
}

// **Shutdown.** No call has changed, and nobody has been sent anything more.
pub spec fn State.stays_closed(self, was: State) -> Bool {
  @is_closed() and identical(@calls, was.calls) and every name: Name {
    @outboxes.waiting(name) == was.outboxes.waiting(name) or @outboxes.waiting(name) == []
  }
}

// Calls and people aren't saved, so every start is from here.
pub proof fn new_state_is_valid() { claim State {}.is_valid() }

pub proof fn only_those_present_are_on_calls(state: State, name: Name) {
  claim if state.is_valid() and state.role_of(name) is none { state.is_free(name) }

  prove every call: Call {
    not call.has_member(name)
      or call.has_caller(name)
      or any sitter: Interpreter { call.has_sitter(sitter) and sitter.name == name }
  }
}

pub proof fn leaving_keeps_the_rest_valid(state: State, was: State, name: Name) {
  require identical(state.calls, was.calls) and state.people.differs_only_at(was.people, name)
  require state.people.row(name) is none
  claim if was.is_valid() { state.is_valid_but_for(name) }
  claim if was.is_valid() and was.is_free(name) { state.is_valid() }
}

pub proof fn ending_keeps_valid(state: State, was: State, call: Call, by: Name) {
  require if was.has_separate_calls() { identical(was.calls.row(call.number), some(call)) }
  require state.calls.row(call.number) is none
    and state.calls.differs_only_at(was.calls, call.number)
  require call.has_member(by) and state.has_lost_just(was, call.away_callers())
  claim if was.is_ready_to_end(call, by) { state.is_valid() }

  if was.is_ready_to_end(call, by) {
    prove every name: Name {
      if call.is_away(name) { call.has_member(name) }
    }

    prove every name: Name {
      if state.is_away(name) { was.is_away(name) and not call.has_caller(name) }
    }

    prove state.keeps_names_only_for_calls()
    prove every number: Int {
      if state.calls.row(number) is some(other) { state.agrees_with(other, none) }
    } by {
      if state.calls.row(number) is some(other) {
        prove every name: Name { not (other.has_member(name) and call.has_member(name)) }
        untouched_call_agrees(state, was, other, by)
      }
    }
  }
}

// A call that nobody on has changed, and that the leaver isn't on.
proof fn untouched_call_agrees(state: State, was: State, call: Call, leaver: Name?) {
  require was.agrees_with(call, leaver)
  require every name: Name {
    if call.has_member(name) {
      name != leaver
        and state.role_of(name) == was.role_of(name)
        and state.link_of(name) == was.link_of(name)
    }
  }

  claim state.agrees_with(call, none)
}

// For a change to one call, which keeps its callers, and to nobody who isn't on it.
proof fn one_call_keeps_valid(state: State, was: State, call: Call, leaver: Name?) {
  require was.is_valid_but_for(leaver) and state.has_separate_calls()
  require identical(state.calls.row(call.number), some(call))
    and state.calls.differs_only_at(was.calls, call.number)
  require was.calls.row(call.number) is some(before)
    and (before.dialer(), before.dialed()) == (call.dialer(), call.dialed())
    and if leaver is some(name) { before.has_member(name) }
  require state.agrees_with(call, none) and every name: Name {
    call.has_caller(name)
      or (state.role_of(name) == was.role_of(name) and state.link_of(name) == was.link_of(name))
  }

  claim state.is_valid()

  prove every name: Name {
    if state.is_away(name) { was.is_away(name) or call.has_caller(name) }
  }

  prove state.keeps_names_only_for_calls()
  prove every number: Int {
    if state.calls.row(number) is some(other) { state.agrees_with(other, none) }
  } by {
    if number != call.number and state.calls.row(number) is some(other) {
      untouched_call_agrees(state, was, other, leaver)
    }
  }
}

proof fn saving_keeps_valid(state: State, was: State, call: Call) {
  require identical(state.people, was.people)
  require identical(state.calls.row(call.number), some(call))
    and state.calls.differs_only_at(was.calls, call.number)
  require if was.has_separate_calls() {
    was.calls.row(call.number) is some(before)
      and (before.dialer(), before.dialed()) == (call.dialer(), call.dialed())
      and (every side in 0..2 {
        before.channels[side].is_listener_away == call.channels[side].is_listener_away
      })
      and every sitter: Interpreter {
        if call.has_sitter(sitter) and not before.has_sitter(sitter) {
          was.is_free(sitter.name) and was.knows_interpreter(sitter)
        }
      }
  }

  claim if was.has_separate_calls() { state.has_separate_calls() }
  claim if was.is_valid() { state.is_valid() }
  claim every leaver: Name {
    if was.is_valid_but_for(leaver)
        and was.is_on(call.number, leaver)
        and not call.has_member(leaver) {
      state.is_valid()
    }
  } by {
    prove every sitter: Interpreter {
      if call.has_sitter(sitter) { call.has_member(sitter.name) }
    }

    prove state.agrees_with(call, none)
    one_call_keeps_valid(state, was, call, leaver)
  }

  if was.has_separate_calls() {
    prove every name: Name {
      if call.has_member(name) { was.is_on(call.number, name) or was.is_free(name) }
    } by {
      prove call.has_caller(name)
        or any sitter: Interpreter { call.has_sitter(sitter) and sitter.name == name }
    }

    prove state.has_separate_calls()
  }

  if was.is_valid() {
    prove state.agrees_with(call, none)
    one_call_keeps_valid(state, was, call, none)
  }
}
