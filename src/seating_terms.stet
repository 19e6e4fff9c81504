// The rules for filling seats, as `Channel.staff` claims them. None of this is built. `was` is the
// channel beforehand, and a newcomer is whoever has a seat that they didn't have there.
part of channels

// **Replacement.** A newcomer is sent exactly their seat's unfinished lines, and others none.
spec fn Channel.resends_unfinished_lines(self, was: Channel, messages: [Message]) -> Bool {
  @gives_newcomers_their_lines(was.seats, messages) and @keeps_lines(was) and heard(messages) == []
}

spec fn Channel.gives_newcomers_their_lines(self, former: [Seat], messages: [Message]) -> Bool {
  every at, seat in @seats {
    if seat.holder() is some(name) {
      given_to(name, messages) == if former.has(seat) { [] } else { @work_at(at) }
    }
  }
}

// They're the lines that were there before, unless the chain now goes another way.
spec fn Channel.keeps_lines(self, was: Channel) -> Bool {
  @originals == was.originals
    and @finished == was.finished
    and @held == was.held
    and @relayed == if meet_in_same_language(@seats, was.seats) { was.relayed } else { [] }
}

// **Questions.** A newcomer is also sent the open ones on both sides of them.
spec fn Channel.passes_on_open_questions(self, was: Channel, messages: [Message]) -> Bool {
  @gives_newcomers_their_questions(was.seats, messages) and @keeps_questions(was)
}

spec fn Channel.gives_newcomers_their_questions(self, former: [Seat], messages: [Message]) -> Bool {
  every at, seat in @seats { former.has(seat) or @tells_open_questions(at, messages) }
}

// Only a question about a middle language that has left the chain is dropped.
spec fn Channel.keeps_questions(self, was: Channel) -> Bool {
  every question in was.questions {
    if question.language == @speaker.language
        or question.language == @listener.language
        or have_same_route(@seats, was.seats) {
      has_new_reader = any seat in @seats {
        not was.seats.has(seat) and seat.direction.source == question.language
      }

      @questions.has(Question { ..question, is_inherited: question.is_inherited or has_new_reader })
    } else {
      not @is_open(question.number, question.language)
    }
  }
}

// Whoever a newcomer is, the call counts as waiting for them if they've been sent a line, or owe an
// explanation.
spec fn Channel.times_newcomers(self, was: Channel) -> Bool {
  every at, seat in @seats {
    was.seats.has(seat)
      or @is_waiting_for(at) == (@has_work(at) or (at == 0 and @first_owes_explanation()))
  }
}

// Only a broken chain changes, and then all of its empty seats are filled from the candidates.
spec fn Channel.mends_whole_or_not_at_all(self, was: Channel, candidates: [Interpreter]) -> Bool {
  (every seat in @seats {
    was.seats.has(seat) or chains.is_filled_from(seat, candidates)
  })
    and (was.has_empty_seat() or @seats == was.seats)
    and if @has_empty_seat() { identical(self, was) }
}

// Nobody is taken off a line, unless it's held up by an empty seat that can't be filled.
spec fn Channel.leaves_workers_seated(self, was: Channel, candidates: [Interpreter]) -> Bool {
  was.is_stuck(candidates) or every at, seat in was.seats {
    seat.is_empty()
      or was.unfinished(at).is_empty()
      or (@seats.size == was.seats.size and @seats[at] == seat)
  }
}

// **No stall.** Lines never wait on a question to an empty seat while a chain can be had.
spec fn Channel.is_stranded_only_without_a_chain(self, candidates: [Interpreter]) -> Bool {
  if @is_stranded() {
    not (chains.can_use_one(@direction(), candidates)
      or chains.can_use_two(@direction(), candidates))
  }
}

// **Shortest.** A broken chain that nobody is working on is mended if it can be, and has one
// interpreter if one will do.
spec fn Channel.mends_with_fewest(self, was: Channel, candidates: [Interpreter]) -> Bool {
  if was.has_empty_seat() and (was.is_idle() or was.is_stuck(candidates)) {
    if chains.can_use_one(@direction(), candidates) {
      @seats.size == 1 and not @has_empty_seat()
    } else {
      not (chains.can_use_two(@direction(), candidates) and @has_empty_seat())
    }
  }
}

// **Like for like.** A pair whose empty seats can be filled is mended, even while somebody is
// working on it. Unless one interpreter takes over, it keeps its middle language.
spec fn Channel.mends_like_for_like(self, was: Channel, candidates: [Interpreter]) -> Bool {
  if chains.can_refill(was.seats, candidates) {
    not @has_empty_seat() and (@seats.size == 1 or meet_in_same_language(@seats, was.seats))
  }
}

// **Language.** Somebody has to name it from when they're moved in the middle of a line, for as
// long as they keep that seat, and nobody else does.
spec fn Channel.makes_movers_name_language(self, was: Channel) -> Bool {
  every name: Name {
    if @has_kept_seat(was, name) {
      (@who_must_name_language == name) == (was.who_must_name_language == name)
    } else if @is_seated(name) {
      (@who_must_name_language == name) == @has_moved_mid_line(was, name)
    }
  }
}

// Whether somebody who had lines to translate in `was` now has a seat that writes another language.
spec fn Channel.has_moved_mid_line(self, was: Channel, name: Name) -> Bool {
  @is_seated(name) and any at, seat in was.seats {
    seat.holder() == name and was.has_work(at) and not @writes(name, seat.direction.target)
  }
}

spec fn Channel.has_kept_seat(self, was: Channel, name: Name) -> Bool {
  any seat in was.seats { seat.holder() == name and @seats.has(seat) }
}

spec fn meet_in_same_language(these: [Seat], those: [Seat]) -> Bool {
  these.size == 2 and those.size == 2 and these[0].direction.target == those[0].direction.target
}

// ## Steps toward the proof

// Whether this chain joins the callers, with a different interpreter who offered it in each seat.
spec fn Channel.could_use(self, chain: [Seat]) -> Bool {
  chains.leads(chain, @direction())
    and (chain.size < 2 or chain[0].holder() != chain[1].holder())
    and every seat in chain {
      seat.interpreter is some(sitter)
        and sitter.offers.has(seat.direction)
        and not @is_caller(sitter.name)
    }
}

spec fn Channel.has_same_callers(self, was: Channel) -> Bool {
  (@call, @speaker, @listener) == (was.call, was.speaker, was.listener)
    and @is_listener_away == was.is_listener_away
}

proof fn restaffing_follows(channel: Channel, was: Channel, messages: [Message]) {
  require channel.has_same_callers(was) and not channel.has_empty_seat()
  require channel.resends_unfinished_lines(was, messages) and confirmed(messages) == []
  require every message in messages { channel.may_send(message) }
  claim channel.follows(was, messages)

  prove every at in 0..channel.seats.size {
    channel.sends_exactly_unfinished(was, at, messages)
  } by {
    restaffing_resends_exactly(channel, was, at, messages)
  }
}

proof fn restaffing_resends_exactly(channel: Channel, was: Channel, at: Int, messages: [Message]) {
  require 0 <= at < channel.seats.size and not channel.seats[at].is_empty()
  require channel.direction() == was.direction() and channel.originals == was.originals
  require channel.relayed
    == if meet_in_same_language(channel.seats, was.seats) { was.relayed } else { [] }
  require if channel.seats[at].holder() is some(name) {
    given_to(name, messages)
      == if was.seats.has(channel.seats[at]) { [] } else { channel.work_at(at) }
  }

  claim channel.sends_exactly_unfinished(was, at, messages)
}
