import ./words { LineId }

// Messages that each add one to an outbox's lag. BACK is the simplest kind that does, and its call
// number shows their order. LINE wouldn't do, since a full outbox still takes those.
fn lag_for(to: Name, count: Size) -> List<Message> {
  List.filled_by(count, call => Message { to, notice: :back(call, "eve") })
}

test "each person's notices come out once, in order" {
  var outboxes = Outboxes()
  outboxes.post(lag_for("an", 2) + lag_for("ann", 1))
  expect outboxes.drain("an") == [:back(0, "eve"), :back(1, "eve")]
  expect not outboxes.has_notices("an") and outboxes.has_notices("ann")
}

test "an outbox that overflows ends with a goodbye, and has no gap" {
  var outboxes = Outboxes()
  messages = lag_for("ann", 1_005)
  outboxes.post(messages)
  expect outboxes.drain("ann") == messages[..1_000].map(message => message.notice) + [:too_slow]
}

test "an outbox is full from when its lag is 1,000 until it's cleared" {
  var outboxes = Outboxes()
  outboxes.post(lag_for("ann", 999))
  expect not outboxes.is_full("ann")
  outboxes.post(lag_for("ann", 1))
  expect outboxes.drain("ann").last() == :too_slow and outboxes.is_full("ann")

  outboxes.clear("ann")
  expect not outboxes.has_notices("ann") and not outboxes.is_full("ann")
}

test "lines that are posted together all come before the goodbye, even if the first fills the outbox" {
  var outboxes = Outboxes()
  earlier = lag_for("ann", each(950, 951, 999))
  lines = List.filled_by(50, i => {
    Message { to: "ann", notice: :line(LineId { call: 1, speaker: "bo", number: i + 1 }, "315") }
  })

  outboxes.post(earlier)
  outboxes.post(lines + lag_for("ann", 1))
  expect outboxes.drain("ann") == (earlier + lines).map(message => message.notice) + [:too_slow]
}

test "a departure's notices don't fill an outbox, but leave no gap in one that's full" {
  var outboxes = Outboxes()
  endings = List.filled_by(3_000, call => Message { to: "ann", notice: :ended(call, "eve") })
  outboxes.post(lag_for("ann", 999) + endings)
  expect not outboxes.is_full("ann")

  outboxes.post(lag_for("ann", 2) + endings)
  expect outboxes.drain("ann")[3_998..] == [:ended(2_999, "eve"), :back(0, "eve"), :too_slow]
}
