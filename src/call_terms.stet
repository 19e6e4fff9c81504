// The terms that a Call's claims are written in. None of this is built.
part of calls

pub spec fn Call.has_caller(self, name: Name) -> Bool {
  name == @channels[0].speaker.name or name == @channels[1].speaker.name
}

pub spec fn Call.has_member(self, name: Name) -> Bool {
  @has_caller(name) or @channels[0].is_seated(name) or @channels[1].is_seated(name)
}

pub spec fn Call.has_sitter(self, sitter: Interpreter) -> Bool {
  @channels[0].has_sitter(sitter) or @channels[1].has_sitter(sitter)
}

pub spec fn Call.has_same_seats(self, was: Call) -> Bool {
  @channels[0].seats == was.channels[0].seats and @channels[1].seats == was.channels[1].seats
}

pub spec fn Call.may_answer(self, name: Name, dialer: Name) -> Bool {
  @phase is :ringing and name == @channels[1].speaker.name and dialer == @channels[0].speaker.name
}

pub spec fn Call.may_say(self, name: Name) -> Bool {
  @phase is not :ringing
    and any channel in @channels { channel.speaker.name == name and channel.has_room() }
}

pub spec fn Call.may_render(self, name: Name, id: LineId) -> Bool {
  id.call == @number and any channel in @channels {
    channel.speaker.name == id.speaker and channel.is_next_for(name, id.number)
  }
}

// **Privacy.** Whether a message is about this call, and goes to somebody who is on it. Only a
// caller gets the record's key.
pub spec fn Call.may_send(self, message: Message) -> Bool {
  match message.notice {
    :ring(_) => message.to == @channels[1].speaker.name
    :connected(call, _, key) => call == @number and key == @record_key and @has_caller(message.to)
    :away(call, _) | :back(call, _) | :ended(call, _) => call == @number and @has_member(message.to)
    else => @channels[0].may_send(message) or @channels[1].may_send(message)
  }
}

// Whether any line that these messages deliver comes first, and goes to this speaker's listener.
pub spec fn Call.delivers_first(self, messages: [Message], speaker: Name) -> Bool {
  every at, message in messages {
    if message.notice is :line(_, _) {
      at == 0 and every channel in @channels {
        channel.speaker.name != speaker or message.to == channel.listener.name
      }
    }
  }
}

// Whether `was` may become this call, with these as all the messages that are sent.
pub spec fn Call.follows(self, was: Call, messages: [Message]) -> Bool {
  @number == was.number
    and @record_key == was.record_key
    and (every side in 0..2 {
      was.passes[side] is none or @passes[side] == was.passes[side]
    })
    and (every message in messages { @may_send(message) })
    and @channels[0].follows(was.channels[0], about(@channels[0].speaker.name, messages))
    and @channels[1].follows(was.channels[1], about(@channels[1].speaker.name, messages))
}

// Whether these are the right messages for the call to end with.
pub spec fn Call.ends_with(self, messages: [Message], by: Name) -> Bool {
  (every message in messages {
    @may_send(message) and message.notice is :undelivered(_) | :ended(_, _)
  })
    and @channels[0].reports_losses(messages)
    and @channels[1].reports_losses(messages)
    and every name: Name {
      if @has_member(name) {
        messages.has(Message { to: name, notice: :ended(@number, by) })
      }
    }
}

// The harm that `may_send` is there to prevent.
pub proof fn lines_stay_on_their_call(call: Call, message: Message) {
  require call.may_send(message)
  claim if message.notice.line_id() is some(id) {
    id.call == call.number and call.has_member(message.to)
  }
}

// A call follows if each of its channels does, whichever one's messages come first.
proof fn follows_by_channels(call: Call, was: Call, first: [Message], second: [Message]) {
  require call.number == was.number and call.record_key == was.record_key
  require call.passes == was.passes
  require call.channels[0].follows(was.channels[0], first)
  require call.channels[1].follows(was.channels[1], second)
  claim call.follows(was, first + second)

  prove every message in first { call.channels[0].may_send(message) }
  prove every message in second { call.channels[1].may_send(message) }
  prove every message in first { message.notice.speaker() == call.channels[0].speaker.name }
  prove every message in second { message.notice.speaker() == call.channels[1].speaker.name }
  prove about(call.channels[0].speaker.name, first + second) == first
  prove about(call.channels[1].speaker.name, first + second) == second
}

// The same, for a change to one channel.
proof fn follows_on_one_side(call: Call, was: Call, side: Int, messages: [Message]) {
  require call.number == was.number and call.record_key == was.record_key and 0 <= side < 2
  require call.passes == was.passes
  require call.channels[side].follows(was.channels[side], messages)
  require identical(call.channels[1 - side], was.channels[1 - side])
  claim call.follows(was, messages)

  if side == 0 {
    follows_by_channels(call, was, messages, [])
  } else {
    follows_by_channels(call, was, [], messages)
  }
}

// The same, for notices that are sent without a change.
proof fn follows_with_notices(call: Call, messages: [Message]) {
  require channels.carry_no_lines(messages), every message in messages { call.may_send(message) }
  claim call.follows(call, messages)

  channels.follows_itself(call.channels[0], about(call.channels[0].speaker.name, messages))
  channels.follows_itself(call.channels[1], about(call.channels[1].speaker.name, messages))
}
