// The notices that each person has yet to be sent. Only a person's own task writes to their socket,
// so their notices stay in order, and a slow reader delays nobody else.
//
// An outbox's *lag* is how many of its notices count toward dropping a slow reader, which not every
// kind does (see `Notice.adds_lag`). It's *full* at a lag of 1,000, however many others it has.
import server/store
import ./notices { Message, Notice, add_no_lag, deliver_nothing, have_lines_first }
import ./words { Name }

const max_lag = 1_000

pub type Outboxes {
  notices: store.Table<(Name, Int), Notice, store.Unsaved> = store.Table(),
  lags: store.Table<Name, Size, store.Unsaved> = store.Table(),
}

pub Outboxes is store.Tables

pub fn Outboxes.new() -> Outboxes { Outboxes {} }

// A full outbox takes nothing more, except the rest of the lines that filled it.
pub fn Outboxes.post(edit self, messages: [Message]) {
  proved require @has_room_for_lines(messages)
  claim @has_posted(old self, messages)
  claim if add_no_lag(messages) { @has_filled_none(old self) }

  // Its speaker is told that a line was delivered, so it's never thrown away.
  claim @holds_lines(messages)
  claim every name: Name {
    if (old self).has_no_lines(name) and deliver_nothing(messages) { @has_no_lines(name) }
  }

  for at, message in messages {
    // The claims hold for the messages that have been posted so far.
    invariant @has_posted(old self, messages[..at])

    spec before = self
    @add(message)
    proof posts_one_more(self, before, old self, messages[..at], message)
  }
}

// A line goes in even if the outbox is full, since its speaker is told that it was delivered. That
// leaves no gap, because `post` requires that its lines come first, and that their outbox wasn't
// full beforehand. For the same reason, only the lines of one post can go past the limit.
fn Outboxes.add(edit self, message: Message) {
  claim @has_taken_if_admitted(old self, message)

  if @is_full(message.to) and message.notice is not :line(_, _) { return }
  @notices.insert((message.to, @notices.count_under(message.to)), message.notice)
  if message.notice.adds_lag() { @lags.put(message.to, @lag(message.to) + 1) }
}

pub fn Outboxes.lag(self, name: Name) -> Size { @lags.get(name) else 0 }

pub fn Outboxes.is_full(self, name: Name) -> Bool {
  claim result == (@lag(name) >= 1_000)

  @lag(name) >= max_lag
}

pub fn Outboxes.has_notices(self, name: Name) -> Bool { @notices.has((name, 0)) }

// A full outbox ends with :too_slow, which closes the connection, so nobody reads on past a gap. It
// stays full until its owner has left, since they won't be sent anything more.
pub fn Outboxes.drain(edit self, name: Name) -> List<Notice> {
  claim @has_drained(old self, name, result)
  claim @has_changed_only(old self, name)

  var unsent = @unsent(name)
  if @is_full(name) { unsent.push(:too_slow) } else { @clear(name) }
  unsent
}

fn Outboxes.unsent(self, name: Name) -> List<Notice> {
  claim result == @waiting(name)

  List.filled_by(@notices.count_under(name), position => {
    @notices.get((name, position)) else panic("an outbox has no gaps")
  })
}

// For a caller who has lost their connection, and may come back on another.
pub fn Outboxes.prune(edit self, name: Name) {
  claim @waiting(name)
    == admitted(0, (old self).waiting(name).filter(notice => notice is :explanation(_, _)))
  claim @has_no_lines(name)
  claim @has_changed_only(old self, name)

  kept = @unsent(name).filter(notice => notice.is_kept_while_away())
  @clear(name)
  messages = kept.map(notice => Message { to: name, notice })
  @post(messages)
  prove every each: Name {
    sent_to(each, messages) == if each == name { kept } else { [] }
  }
}

pub fn Outboxes.clear(edit self, name: Name) {
  claim @waiting(name) == [] and @lag(name) == 0
  claim @has_changed_only(old self, name)

  for position in 0..@notices.count_under(name) {
    invariant @notices.count_in(:under(name)) == (old self).waiting(name).size - position
    invariant every key: (Name, Int) {
      (key.0 == name and key.1 < position) or identical(@notices.row(key), (old @notices).row(key))
    }

    invariant every other: Name {
      other == name or @notices.count_in(:under(other)) == (old @notices).count_in(:under(other))
    }

    if not @notices.has((name, position)) { panic("an outbox has no gaps") }
    @notices.remove((name, position))
  }

  @lags.remove(name)
}

// ## Terms for claims

// Somebody's unsent notices, oldest first.
pub spec fn Outboxes.waiting(self, name: Name) -> [Notice] {
  range_list(0, @notices.count_in(:under(name))).map(position => @notice_at(name, position))
}

// Reading panics at a gap, so it doesn't matter what one reads as.
spec fn Outboxes.notice_at(self, name: Name, position: Int) -> Notice {
  if 0 <= position <= Int.max_value() {
    @notices.row((name, position)) else :too_slow
  } else {
    :too_slow
  }
}

// Whether one person's outbox is what it was, followed by just these notices.
spec fn Outboxes.outbox_grew_by(self, was: Outboxes, name: Name, notices: [Notice]) -> Bool {
  @waiting(name) == was.waiting(name) + notices and @lag(name) == was.lag(name) + lag_of(notices)
}

// Whether everyone else's outbox is as it was.
spec fn Outboxes.has_changed_only(self, was: Outboxes, name: Name) -> Bool {
  every other: Name { other == name or @outbox_grew_by(was, other, []) }
}

// What `post` does: each outbox has grown by the messages to its owner that it admits, in order.
pub spec fn Outboxes.has_posted(self, was: Outboxes, messages: [Message]) -> Bool {
  every name: Name {
    @outbox_grew_by(was, name, admitted(was.lag(name), sent_to(name, messages)))
  }
}

// What `add` does: the same for one message, which is the step that the proof of `post` repeats.
spec fn Outboxes.has_taken_if_admitted(self, was: Outboxes, message: Message) -> Bool {
  every name: Name {
    is_added = name == message.to and is_admitted(was.lag(name), message.notice)
    @outbox_grew_by(was, name, if is_added { [message.notice] } else { [] })
  }
}

// What `drain` does: these are all of somebody's notices, and then a goodbye if their outbox is
// full.
pub spec fn Outboxes.has_drained(self, was: Outboxes, name: Name, notices: [Notice]) -> Bool {
  before = was.waiting(name)
  if was.lag(name) >= 1_000 {
    notices == before + [:too_slow] and @waiting(name) == before
  } else {
    notices == before and @waiting(name) == []
  }
}

// Whether nobody is to be dropped as too slow who wasn't already.
pub spec fn Outboxes.has_filled_none(self, was: Outboxes) -> Bool {
  @has_filled_none_but_for(was, none)
}

pub spec fn Outboxes.has_filled_none_but_for(self, was: Outboxes, leaver: Name?) -> Bool {
  every name: Name {
    name == leaver or was.lag(name) >= 1_000 or @lag(name) < 1_000
  }
}

// Whether each line is for an outbox that isn't full, and follows nothing that could be left out.
pub spec fn Outboxes.has_room_for_lines(self, messages: [Message]) -> Bool {
  have_lines_first(messages) and every message in messages {
    if message.notice is :line(_, _) { @lag(message.to) < 1_000 }
  }
}

pub spec fn Outboxes.holds_lines(self, messages: [Message]) -> Bool {
  every message in messages {
    if message.notice is :line(_, _) { @waiting(message.to).has(message.notice) }
  }
}

pub spec fn Outboxes.has_no_lines(self, name: Name) -> Bool {
  every notice in @waiting(name) { notice is not :line(_, _) }
}

spec fn sent_to(name: Name, messages: [Message]) -> [Notice] {
  messages.filter(message => message.to == name).map(message => message.notice)
}

spec fn lag_of(notices: [Notice]) -> Int { notices.count(notice => notice.adds_lag()) }

spec fn is_admitted(lag: Int, notice: Notice) -> Bool { lag < 1_000 or notice is :line(_, _) }

// Which of these an outbox takes, if it has this lag to begin with.
spec fn admitted(lag: Int, notices: [Notice]) -> [Notice] {
  claim lag_of(result) <= lag_of(notices)

  last = notices.last() else return []
  earlier = admitted(lag, notices[..notices.size - 1])
  if is_admitted(lag + lag_of(earlier), last) { earlier + [last] } else { earlier }
}

proof fn posts_one_more(
  outboxes: Outboxes,
  before: Outboxes,
  was: Outboxes,
  messages: [Message],
  next: Message,
) {
  require before.has_posted(was, messages) and outboxes.has_taken_if_admitted(before, next)
  claim outboxes.has_posted(was, messages + [next])

  spec theirs = sent_to(next.to, messages)
  prove (theirs + [next.notice])[..theirs.size] == theirs
  prove outboxes.outbox_grew_by(was, next.to, admitted(was.lag(next.to), theirs + [next.notice]))
}
