// Hands free interpreters to the calls that need them.
import ./calls { Call }
import ./chains { Interpreter }
import ./state { State }

// Call this whenever an interpreter may have become free.
pub fn staff_calls(edit state: State) {
  claim state.outboxes.has_filled_none(old state.outboxes)
  claim if (old state).has_separate_calls() { state.has_separate_calls() }
  claim if (old state).is_valid() { state.is_valid() }
  claim state.has_same_people(old state)

  while staff_first_of(edit state, state.calls.all_by(it => it.place_in_line).keys()) {}
}

// Call this when one call's needs have changed. It can't jump the line, since the calls ahead of it
// have already taken whoever they could use. But it may release somebody.
pub fn staff_call(edit state: State, number: Int) {
  claim state.outboxes.has_filled_none(old state.outboxes)
  claim if (old state).has_separate_calls() { state.has_separate_calls() }
  claim if (old state).is_valid() { state.is_valid() }
  claim state.has_same_people(old state)

  if staff_first_of(edit state, [number]) { staff_calls(edit state) }
}

// Fills seats on the first of these calls that can have any, and returns whether there was one.
fn staff_first_of(edit state: State, numbers: [Int]) -> Bool {
  claim state.outboxes.has_filled_none(old state.outboxes)
  claim if (old state).has_separate_calls() { state.has_separate_calls() }
  claim if (old state).is_valid() { state.is_valid() }
  claim state.has_same_people(old state)

  if numbers.is_empty() { return false }

  free = free_interpreters(state)
  for number in numbers {
    var call = state.calls.get(number) else panic("only open calls are staffed")
    messages = call.staff(free)
    if messages.is_empty() { continue }

    note_turns(edit state, call)
    state.save_call(call, messages)
    return true
  }

  false
}

// Those whose last call was longest ago come first, which shares out the work.
fn free_interpreters(state: State) -> List<Interpreter> {
  claim every interpreter in result {
    state.is_free(interpreter.name) and state.knows_interpreter(interpreter)
  }

  state.people.all_by(it => it.interpreter_turn).to_list().filter_map(((name, person)) => {
    :interpreter(offers) = person.role else panic("only interpreters have turns")
    if state.is_on_call(name) { none } else { Interpreter { name, offers } }
  })
}

fn note_turns(edit state: State, call: Call) {
  claim state.has_same_people(old state)

  for name in call.interpreters() {
    was_found = state.people.update(name, person => { person.last_call = call.number })
    if not was_found { panic("somebody who has left is in a seat") }
  }
}
