// Who a channel is waiting for, and who is waiting on a question.
//
// Each function here that ends in `_now` is the code's side of the term in channel_terms.stet that
// has the rest of its name, and claims to equal it. The two are written separately, so that a slip
// in either fails the proof. Don't make one call the other.
part of channels

// The interpreters who have a line to translate and aren't held up, or who owe an explanation.
pub fn Channel.awaited(self) -> List<Name> {
  claim every name in result { @is_seated(name) }
  claim every at, seat in @seats {
    if seat.holder() is some(name) { result.has(name) == @is_waiting_for(at) }
  }

  // **No stall.** A line on a whole chain has somebody's time running, or waits for its speaker.
  claim if @finished < @spoken() and not @has_empty_seat() {
    not result.is_empty() or @waits_for_speaker()
  }

  var names = List<Name>()
  for at, seat in @seats {
    name = seat.holder() else continue
    can_translate = not @unfinished(at).is_empty() and not @is_held_up_now(at)
    if can_translate or (at == 0 and @first_owes_explanation_now()) { names.push(name) }
  }

  names
}

// A question about any line but their next, or one that they've inherited, leaves them free to go
// on.
fn Channel.is_held_up_now(self, at: Size) -> Bool {
  require at < @seats.size
  claim result == @is_held_up(at)

  next = @unfinished(at).first() else return false
  @has_asked(at, next.number)
}

// The first of a pair can't be expected to explain a line while they're asking about it themselves.
fn Channel.first_owes_explanation_now(self) -> Bool {
  claim result == @first_owes_explanation()

  [_, second] = @seats else return false
  not second.is_empty() and @is_held_up_now(1) and not @has_asked(0, @finished + 1)
}

// The second of a pair isn't working on their lines while they wait for an answer that can't come.
pub fn Channel.is_stranded_now(self) -> Bool {
  claim result == @is_stranded()

  [first, second] = @seats else return false
  first.is_empty() and not second.is_empty() and @is_held_up_now(1)
}

fn Channel.is_idle_now(self) -> Bool {
  claim result == @is_idle()

  every at, seat in @seats { seat.is_empty() or @unfinished(at).is_empty() }
}

fn Channel.has_asked(self, at: Size, number: Int) -> Bool {
  open = @find_question(number, @seats[at].direction.source) else return false
  not @questions[open].is_inherited
}
