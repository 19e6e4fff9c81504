import ./words { LineId }

fn endings(to: Name, count: Size) -> List<Message> {
  List.filled_by(count, call => Message { to, notice: :ended(call, "eve") })
}

test "each person's notices come out once, in order" {
  var outboxes = Outboxes()
  outboxes.post(endings("an", 2) + endings("ann", 1))
  expect outboxes.drain("an") == [:ended(0, "eve"), :ended(1, "eve")]
  expect not outboxes.has_notices("an") and outboxes.has_notices("ann")
}

test "an outbox that overflows ends with a goodbye, and has no gap" {
  var outboxes = Outboxes()
  messages = endings("ann", 1_005)
  outboxes.post(messages)
  expect outboxes.drain("ann") == messages[..1_000].map(message => message.notice) + [:too_slow]
}

test "an outbox is full from its thousandth notice until it's cleared" {
  var outboxes = Outboxes()
  outboxes.post(endings("ann", 999))
  expect not outboxes.is_full("ann")
  outboxes.post(endings("ann", 1))
  expect outboxes.drain("ann").last() == :too_slow and outboxes.is_full("ann")

  outboxes.clear("ann")
  expect not outboxes.has_notices("ann") and not outboxes.is_full("ann")
}

test "lines that are posted together all come before the goodbye, even if the first fills the outbox" {
  var outboxes = Outboxes()
  earlier = endings("ann", each(950, 951, 999))
  lines = List.filled_by(50, i => {
    Message { to: "ann", notice: :line(LineId { call: 1, speaker: "bo", number: i + 1 }, "315") }
  })

  outboxes.post(earlier)
  outboxes.post(lines + endings("ann", 1))
  expect outboxes.drain("ann") == (earlier + lines).map(message => message.notice) + [:too_slow]
}
