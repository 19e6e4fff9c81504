// Who may read the record.
import ./protocol { Query }
import ./records { Entry, EntryKey }
import ./refusal { Refusal }
import ./state { State }
import ./words { Name }

// `reply` is the line that goes before the first page. After the last, `entries` is empty.
pub data Page { reply: Text, entries: List<(EntryKey, Entry)> }

// Returns the page that follows `last`. Each page is checked, since a reader can stall between two
// until they've left the call.
pub fn look_up(state: State, name: Name, query: Query, last: EntryKey?) -> Page {
  match query {
    :record(key) => {
      (call, heading) = state.records.find(key) else fail Refusal.no_record
      reply = "OK {call} {heading.callers_text()}"
      Page { reply, entries: state.records.page(:call(call), last) }
    }
    :show(id) => {
      call = state.call_of(name) else fail Refusal.no_call
      if id.call != call.number { fail Refusal.not_yours }
      Page { reply: "OK", entries: state.records.page(:line(id), last) }
    }
  }
}
