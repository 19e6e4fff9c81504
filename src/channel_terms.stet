// The terms that a Channel's claims are written in. None of this is built.
part of channels

spec fn are_numbered_after(last: Int, lines: [Line]) -> Bool {
  every i, line in lines { line.number == last + i + 1 }
}

// The lines that these messages deliver to anyone.
spec fn heard(messages: [Message]) -> [Line] {
  messages.filter_map(message => {
    if message.notice is :line(id, text) { Line { number: id.number, text } } else { none }
  })
}

// The lines that these messages ask somebody to translate.
spec fn given_to(name: Name, messages: [Message]) -> [Line] {
  messages.filter_map(message => {
    if message.to == name and message.notice is :translate(id, _, text) {
      Line { number: id.number, text }
    } else {
      none
    }
  })
}

spec fn carry_no_lines(messages: [Message]) -> Bool {
  every message in messages { message.notice is not :line(_, _) | :translate(_, _, _) }
}

spec fn meet_in_same_language(these: [Seat], those: [Seat]) -> Bool {
  these.size == 2 and those.size == 2 and these[0].direction.target == those[0].direction.target
}

// Whether a message that carries a line's text names this channel, and goes to its listener or to
// one of its interpreters in a direction that they offered.
spec fn Channel.may_send(self, message: Message) -> Bool {
  match message.notice {
    :line(id, _) => id == @line_id(id.number) and message.to == @listener.name
    :translate(id, direction, _) => id == @line_id(id.number) and any seat in @seats {
      seat.interpreter is some(sitter)
        and sitter.name == message.to
        and sitter.offers.has(direction)
    }
    else => true
  }
}

// Whether nobody in a seat has a line that they haven't translated.
spec fn Channel.is_idle(self) -> Bool {
  (@seats.size < 1 or @seats[0].is_empty() or @originals.size == @relayed.size)
    and (@seats.size < 2 or @seats[1].is_empty() or @relayed.size == 0)
}
