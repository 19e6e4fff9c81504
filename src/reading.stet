// Who may read the record.
import ./channels { Missed }
import ./notices { Notice }
import ./protocol { Query }
import ./records { Entry, EntryKey, Records }
import ./refusal { Refusal }
import ./state { State }
import ./words { LineId, Name }

const max_page_bytes = 200_000

// `reply` is the line that goes before the first page. After the last, `entries` is empty.
pub data Page { reply: Text, entries: List<(EntryKey, Entry)> }

fn Page.new(reply: Str, take entries: List<(EntryKey, Entry)>) -> Page {
  entries.truncate(how_many_fit(entries.map(((_, entry)) => entry.text.size)))
  Page { reply, entries }
}

// A reader who stalls keeps their page in memory, so one with long texts ends early.
fn how_many_fit(sizes: [Size]) -> Size {
  claim min(1, sizes.size) <= result <= sizes.size

  var total = 0
  for at, size in sizes {
    total += size
    if total >= max_page_bytes { return at + 1 }
  }

  sizes.size
}

// Returns the page that follows `last`. Each page is checked, since a reader can stall between two
// until they've left the call.
pub fn look_up(state: State, name: Name, query: Query, last: EntryKey?) -> Page {
  // A line is read only for somebody who is on its call, and a whole record only by its key.
  claim before Records.page(_, selection, _) {
    match selection {
      :line(id) => query == :show(id) and (state.is_on(id.call, name) or not state.is_valid())
      :call(call) => query is :record(key) and last Records.find(_, key) returned some((call, _))
    }
  }

  // Anyone else's refusal depends only on whether they're on some other call.
  claim if state.is_valid() and query is :show(id) {
    if state.is_on(id.call, name) {
      succeeds
    } else if state.is_free(name) {
      fails Refusal.no_call
    } else {
      fails Refusal.not_yours
    }
  }

  match query {
    :record(key) => {
      (call, heading) = state.records.find(key) else fail Refusal.no_record
      reply = "OK {call} {heading.callers_text()}"
      Page(reply, state.records.page(:call(call), last))
    }
    :show(id) => {
      call = state.call_of(name) else fail Refusal.no_call
      if id.call != call.number { fail Refusal.not_yours }
      Page("OK", state.records.page(:line(id), last))
    }
  }
}

// Returns the page that follows the first `sent` of these lines. After the last, it's empty.
// They've been delivered, so they're owed even if the call has ended since.
pub fn missed_lines(state: State, missed: Missed, sent: Size) -> List<Notice> {
  require missed.after + sent <= missed.through
  claim result.is_empty() == (missed.after + sent == missed.through)
  claim missed.after + sent + result.size <= missed.through
  claim every i, notice in result {
    notice is :line(id, _)
      and (id.call, id.speaker) == (missed.call, missed.speaker)
      and id.number == missed.after + sent + i + 1
  }

  last = missed.after + sent
  ids = List.filled_by(min(missed.through - last, records.page_size), i => {
    LineId { call: missed.call, speaker: missed.speaker, number: last + i + 1 }
  })

  texts = ids.map(id => {
    state.records.wording(id, missed.language) else panic("a finished line is in the record")
  })

  List.filled_by(how_many_fit(texts.map(text => text.size)), i => Notice.line(ids[i], texts[i]))
}
