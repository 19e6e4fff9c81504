// Empties and fills a channel's seats. seating_terms.stet spells out the rules that `staff` claims.
part of channels

// Empties the seat of an interpreter who has left. Their unfinished lines stay at it.
pub fn Channel.vacate(edit self, name: Name) -> List<Message> {
  claim add_no_lag(result)
  claim every seat in @seats { seat.holder() != name }
  claim identical(self, Channel {
    ..old self,
    seats: @seats,
    who_must_name_language: @who_must_name_language,
  }) and carry_no_lines(result)

  claim @follows(old self, result)
  claim every seat in @seats { seat.is_empty() or (old @seats).has(seat) }
  claim @seats == old @seats or @tells_chain(old @seats, result)
  claim @who_must_name_language
    == if old @who_must_name_language == name { none } else { old @who_must_name_language }

  if @who_must_name_language == name { @who_must_name_language = none }
  at = @seat_of(name) else return []
  @seats[at] = Seat { direction: @seats[at].direction }
  @announcement(@seats)
}

// Completes the chain if it has an empty seat and the candidates allow, and sends each newcomer the
// lines that are unfinished at their seat. A chain that works is never changed.
pub fn Channel.staff(edit self, candidates: [Interpreter], on_call: [Name]) -> List<Message> {
  proved require every candidate in candidates { not @is_caller(candidate.name) }
  claim @resends_unfinished_lines(old self, result)
  claim @passes_on_open_questions(old self, result)
  claim @times_newcomers(old self)
  claim @mends_whole_or_not_at_all(old self, candidates)
  claim @leaves_workers_seated(old self, candidates)
  claim @is_stranded_only_without_a_chain(candidates)
  claim @mends_with_fewest(old self, candidates)
  claim @mends_like_for_like(old self, candidates)
  claim @makes_movers_name_language(old self)
  claim @seats == old @seats or @tells_chain(old @seats, result)
  claim @follows(old self, result) and add_no_lag(result)

  if not @has_empty_seat() { return [] }
  chain = @best_chain(candidates, on_call) else return []
  former = @change_seats(chain)
  messages = @news_of_seats(former)
  proof restaffing_follows(self, old self, messages)
  messages
}

// ## Choosing a chain

// Filling just the empty seats repeats the least work, so it wins a tie. It wins outright if a
// question is waiting on the empty seat.
fn Channel.best_chain(self, candidates: [Interpreter], on_call: [Name]) -> List<Seat>? {
  spec may_go_any_way = @is_idle() or @is_stuck(candidates)
  claim if may_go_any_way
      and not @seats.is_empty()
      and chains.can_use_one(@direction(), candidates) {
    result?.size == 1
  }

  claim if may_go_any_way and chains.can_use_two(@direction(), candidates) { result is not none }
  claim if chains.can_refill(@seats, candidates) {
    result is some(chain) and (chain.size == 1 or meet_in_same_language(chain, @seats))
  }

  claim if result is some(chain) {
    chains.leads(chain, @direction())
      and (chain.size < 2 or chain[0].holder() != chain[1].holder())
      and (every seat in chain {
        not seat.is_empty() and (@seats.has(seat) or chains.is_filled_from(seat, candidates))
      })
      and (@is_stuck(candidates) or every at, seat in @seats {
        seat.is_empty()
          or @unfinished(at).is_empty()
          or (chain.size == @seats.size and chain[at] == seat)
      })
  }

  // Nobody is taken off a line that they're working on, so it's never sent to a second interpreter.
  refilled = @refilled_pair(candidates)
  if not @is_idle_now() {
    if not @is_stranded_now() { return refilled }
    return refilled else chains.shortest(@direction(), candidates, on_call)
  }

  fresh = chains.shortest(@direction(), candidates, on_call)
  if fresh?.size == 1 { fresh } else { refilled else fresh }
}

// A chain of two as it is, but with somebody in each seat.
fn Channel.refilled_pair(self, candidates: [Interpreter]) -> List<Seat>? {
  claim (result is not none) == chains.can_refill(@seats, candidates)
  claim if result is some(chain) {
    have_same_route(chain, @seats)
      and chain[0].holder() != chain[1].holder()
      and every at, seat in @seats {
        if seat.is_empty() {
          chains.is_filled_from(chain[at], candidates)
        } else {
          chain[at] == seat
        }
      }
  }

  [first, second] = @seats else return none
  new_first = try refilled(first, candidates, second.holder())
  if refilled(second, candidates, new_first.holder()) is some(new_second) {
    return [new_first, new_second]
  }

  // The first seat may have taken the only person who can fill the second.
  only_second = try refilled(second, candidates, first.holder())
  [try refilled(first, candidates, only_second.holder()), only_second]
}

fn refilled(seat: Seat, candidates: [Interpreter], partner: Name?) -> Seat? {
  if seat.is_empty() { chains.fill(seat.direction, candidates, partner) } else { seat }
}

// ## Changing seats

// Returns the seats as they were.
fn Channel.change_seats(edit self, take chain: List<Seat>) -> List<Seat> {
  proved require @has_empty_seat() and @could_use(chain)
  claim @seats == old chain and result == old @seats
  claim @has_same_callers(old self) and @keeps_lines(old self)
  claim @keeps_questions(old self)
  claim @makes_movers_name_language(old self)
  claim @times_newcomers(old self)

  @who_must_name_language = @who_must_name_language_in(chain)
  if not have_same_route(chain, @seats) { @forget_middle_language() }
  @hand_over_questions(chain.filter(seat => not @seats.has(seat)))
  prove every question in old @questions {
    if question.language == @speaker.language
        or question.language == @listener.language
        or have_same_route(chain, @seats) {
      has_new_reader = any seat in chain {
        not @seats.has(seat) and seat.direction.source == question.language
      }

      @questions.has(Question { ..question, is_inherited: question.is_inherited or has_new_reader })
    }
  }

  replace(edit @seats, chain)
}

// For a chain that's about to take over from this broken one, which has one interpreter at most.
fn Channel.who_must_name_language_in(self, chain: [Seat]) -> Name? {
  at = try @seats.find_where(seat => not seat.is_empty())
  name = @seats[at].holder()
  next = try chain.first_where(seat => seat.holder() == name)
  must_name = if next == @seats[at] {
    @who_must_name_language == name
  } else {
    next.direction.target != @seats[at].direction.target and not @unfinished(at).is_empty()
  }

  if must_name { name } else { none }
}

fn have_same_route(these: [Seat], those: [Seat]) -> Bool {
  these.size == those.size and every at, seat in these { seat.direction == those[at].direction }
}

// Half-translated lines are no use to a chain that goes another way, so it starts from their
// originals. Nobody on it could answer a question about them, either.
fn Channel.forget_middle_language(edit self) {
  @relayed.clear()
  ends = [@speaker.language, @listener.language]
  @questions.retain(question => ends.has(question.language))
}

// ## Telling people

// What everyone is sent once the seats have been filled, in place of `former`.
fn Channel.news_of_seats(self, former: [Seat]) -> List<Message> {
  claim heard(result) == [] and confirmed(result) == [] and add_no_lag(result)
  claim every message in result { @may_send(message) }
  claim @gives_newcomers_their_lines(former, result)
  claim @gives_newcomers_their_questions(former, result)
  claim @tells_chain(former, result)

  released = former.filter(seat => not @seats.has(seat)).filter_map(seat => seat.holder())
  var messages = released.map(to => Message { to, notice: :released(@call, @speaker.name) })
  for at, seat in @seats {
    invariant heard(messages) == [] and confirmed(messages) == [] and add_no_lag(messages)
    invariant every message in messages { @may_send(message) }
    invariant every i, each in @seats {
      if each.holder() is some(name) {
        given_to(name, messages) == if i < at and not former.has(each) { @work_at(i) } else { [] }
      }
    }

    invariant every i in 0..at { former.has(@seats[i]) or @tells_open_questions(i, messages) }

    if not former.has(seat) { messages.append(@briefing(at)) }
  }

  announcement = @announcement(former)
  prove every name: Name {
    given_to(name, messages + announcement) == given_to(name, messages)
  }

  messages.append(announcement)
  messages
}

// What an interpreter is sent as they take a seat.
fn Channel.briefing(self, at: Size) -> List<Message> {
  require at < @seats.size
  claim add_no_lag(result)
  claim every name: Name {
    given_to(name, result) == if @seats[at].holder() == name { @work_at(at) } else { [] }
  }

  claim heard(result) == [] and confirmed(result) == []
  claim every message in result { @may_send(message) }
  claim @tells_open_questions(at, result)

  seat = @seats[at]
  to = seat.holder() else panic("only a seat that has been filled is briefed")
  welcome = Message { to, notice: :assigned(@call, @speaker.name, seat.direction) }
  questions = @open_questions(at, to)
  prove every name: Name { given_to(name, questions) == [] }
  [welcome] + @assignments(at, @unfinished(at)) + questions
}

// Tells both callers who is in each seat, and so too an interpreter who was in theirs in `former`.
pub fn Channel.announcement(self, former: [Seat]) -> List<Message> {
  claim add_no_lag(result)
  claim carry_no_lines(result) and every message in result { @may_send(message) }
  claim @tells_chain(former, result)

  notice = Notice.chain(@speaker.name, @seats)
  stayers = @seats.filter(seat => former.has(seat)).filter_map(seat => seat.holder())
  @to_callers(notice) + stayers.map(to => Message { to, notice })
}
