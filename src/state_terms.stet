// The terms that the State's claims are written in. None of this is built.
part of state

pub spec fn State.is_free(self, name: Name) -> Bool {
  every number: Int {
    if @calls.row(number) is some(call) { not call.has_member(name) }
  }
}

pub spec fn State.is_on(self, number: Int, name: Name) -> Bool {
  @calls.row(number) is some(call) and call.has_member(name)
}

// **One call at a time.** Each call is under its own number, and no two have a member in common.
pub spec fn State.has_separate_calls(self) -> Bool {
  every number: Int {
    if @calls.row(number) is some(call) {
      call.number == number and every other: Int {
        if other != number and @calls.row(other) is some(another) {
          every name: Name { not (call.has_member(name) and another.has_member(name)) }
        }
      }
    }
  }
}

pub spec fn State.role_of(self, name: Name) -> Role? { @people.row(name)?.role }

pub spec fn State.is_free_caller(self, name: Name) -> Bool {
  @role_of(name) is some(:caller(_)) and @is_free(name)
}

pub spec fn State.knows_caller(self, caller: Caller) -> Bool {
  @role_of(caller.name) is some(:caller(language)) and language == caller.language
}

pub spec fn State.knows_interpreter(self, sitter: Interpreter) -> Bool {
  @role_of(sitter.name) is some(:interpreter(offers)) and offers == sitter.offers
}

// Whether whoever listens to this speaker is fewer than 1,000 notices behind.
pub spec fn State.can_reach_listener(self, call: Call, speaker: Name) -> Bool {
  every channel in call.channels {
    channel.speaker.name != speaker or @outboxes.waiting(channel.listener.name).size < 1_000
  }
}

// Everyone on a call is still dialed in, with the language or the offers that the call has for
// them. The exception is for somebody who is in the middle of leaving.
pub spec fn State.is_valid_but_for(self, leaver: Name?) -> Bool {
  @has_separate_calls() and every number: Int {
    if @calls.row(number) is some(call) {
      (call.dialer().name == leaver or @knows_caller(call.dialer()))
        and (call.dialed().name == leaver or @knows_caller(call.dialed()))
        and every sitter: Interpreter {
          not call.has_sitter(sitter) or sitter.name == leaver or @knows_interpreter(sitter)
        }
    }
  }
}

pub spec fn State.is_valid(self) -> Bool { @is_valid_but_for(none) }

pub spec fn State.has_same_people(self, was: State) -> Bool {
  every name: Name { @role_of(name) == was.role_of(name) }
}

// Calls and people aren't saved, so every start is from here.
pub proof fn new_state_is_valid() { claim State {}.is_valid() }

pub proof fn only_those_present_are_on_calls(state: State, name: Name) {
  claim if state.is_valid() and state.role_of(name) is none { state.is_free(name) }

  prove every call: Call {
    not call.has_member(name)
      or call.has_caller(name)
      or any sitter: Interpreter { call.has_sitter(sitter) and sitter.name == name }
  }
}
