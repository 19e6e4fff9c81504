// The notices that each person has yet to be sent. Only a person's own task writes to their socket,
// so their notices stay in order, and a slow reader delays nobody else.
import server/store
import ./notices { Message, Notice }
import ./words { Name }

const max_unsent = 1_000

pub type Outboxes { notices: store.Table<(Name, Int), Notice, store.Unsaved> = store.Table() }

pub Outboxes is store.Tables

pub fn Outboxes.new() -> Outboxes { Outboxes {} }

// A full outbox ends with :too_slow, which closes the connection, so nobody reads on past a gap.
pub fn Outboxes.post(edit self, messages: [Message]) {
  for message in messages {
    unsent = @notices.count_under(message.to)
    if unsent > max_unsent { continue }
    notice: Notice = if unsent == max_unsent { :too_slow } else { message.notice }
    @notices.insert((message.to, unsent), notice)
  }
}

pub fn Outboxes.has_notices(self, name: Name) -> Bool { @notices.has((name, 0)) }

pub fn Outboxes.drain(edit self, name: Name) -> List<Notice> {
  unsent = @notices.all().under(name).values()
  for position in 0..unsent.size { @notices.remove((name, position)) }

  unsent
}
