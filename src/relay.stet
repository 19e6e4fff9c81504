// Carries out requests. Each function edits a draft of the State, which is discarded if it fails.
import ./protocol { Greeting }
import ./refusal { Refusal }
import ./state { Person, State }
import ./words { Name }

pub fn dial_in(edit state: State, greeting: Greeting, session: Str) {
  if state.people.has(greeting.name) { fail Refusal.name_taken }
  state.people.insert(greeting.name, Person { session, role: greeting.role })
}

// This does nothing unless the session holds the name, so it's safe to repeat.
pub fn leave(edit state: State, name: Name, session: Str) {
  if not (state.people.get(name) is some(person) and person.session == session) { return }
  state.people.remove(name)
}
