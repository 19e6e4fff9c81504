// The terms that a Call's claims are written in. None of this is built.
part of calls

pub spec fn Call.has_caller(self, name: Name) -> Bool {
  name == @channels[0].speaker.name or name == @channels[1].speaker.name
}

pub spec fn Call.has_member(self, name: Name) -> Bool {
  @has_caller(name) or @channels[0].is_seated(name) or @channels[1].is_seated(name)
}

pub spec fn Call.has_sitter(self, sitter: Interpreter) -> Bool {
  @channels[0].has_sitter(sitter) or @channels[1].has_sitter(sitter)
}

pub spec fn Call.has_same_seats(self, was: Call) -> Bool {
  @channels[0].seats == was.channels[0].seats and @channels[1].seats == was.channels[1].seats
}

pub spec fn Call.may_answer(self, name: Name, dialer: Name) -> Bool {
  @phase is :ringing and name == @channels[1].speaker.name and dialer == @channels[0].speaker.name
}

pub spec fn Call.may_say(self, name: Name) -> Bool {
  @phase is not :ringing
    and any channel in @channels { channel.speaker.name == name and channel.has_room() }
}

pub spec fn Call.may_render(self, name: Name, id: LineId) -> Bool {
  id.call == @number and any channel in @channels {
    channel.speaker.name == id.speaker and channel.is_next_for(name, id.number)
  }
}

pub spec fn Call.allows_language(self, name: Name, speaker: Name, language: Language?) -> Bool {
  any channel in @channels {
    channel.speaker.name == speaker and channel.allows_language(name, language)
  }
}

// **The pass.** It has to be this caller's own, and they can't have read what wasn't delivered.
pub spec fn Call.may_come_back(self, name: Name, pass: Str, last_read: Int) -> Bool {
  any side in 0..2 {
    @channels[side].speaker.name == name
      and @passes[side] == pass
      and last_read <= @channels[1 - side].delivered()
  }
}

// Whether nothing has changed but this caller's being away, and what's held for them.
pub spec fn Call.keeps_places(self, was: Call, name: Name) -> Bool {
  (@number, @record_key, @phase, @passes) == (was.number, was.record_key, was.phase, was.passes)
    and every side in 0..2 {
      @channels[side].is_otherwise(was.channels[side])
        and (@channels[side].listener.name == name
          or identical(@channels[side], was.channels[side]))
    }
}

// Whether a caller is told how many of their lines have got through, and is owed all that they
// haven't read.
pub spec fn Call.catches_up(self, name: Name, last_read: Int, catch_up: CatchUp) -> Bool {
  catch_up.call == @number and every channel in @channels {
    if channel.speaker.name == name {
      catch_up.said == channel.spoken() and catch_up.delivered == channel.delivered()
    } else {
      channel.owes(catch_up.missed, last_read)
    }
  }
}

// Whether these are BACK if the caller was away, the receipts for what was held, and their
// questions.
pub spec fn Call.announces_return(self, was: Call, name: Name, messages: [Message]) -> Bool {
  news = messages.filter(message => message.notice.speaker() is none)
  (if was.is_away(name) { @tells_others(name, :back(@number, name), news) } else { news == [] })
    and every side, channel in @channels {
      theirs = about(channel.speaker.name, messages)
      if channel.speaker.name == name {
        channel.reminds_speaker(theirs)
      } else {
        channel.confirms_held(was.channels[side], theirs)
      }
    }
}

// Whether these are just this notice, to everyone else on the call.
pub spec fn Call.tells_others(self, name: Name, notice: Notice, messages: [Message]) -> Bool {
  (every message in messages {
    message.notice == notice and message.to != name and @has_member(message.to)
  })
    and every to: Name {
      to == name or not @has_member(to) or messages.has(Message { to, notice })
    }
}

pub spec fn Call.should_post(self, message: Message) -> Bool {
  message.notice is :explanation(_, _) or not @is_away(message.to)
}

// **Privacy.** Whether a message is about this call, and goes to somebody who is on it. Only a
// caller gets the record's key.
pub spec fn Call.may_send(self, message: Message) -> Bool {
  match message.notice {
    :ring(_) => message.to == @channels[1].speaker.name
    :connected(call, _, key) => call == @number and key == @record_key and @has_caller(message.to)
    :away(call, _) | :back(call, _) | :ended(call, _) => call == @number and @has_member(message.to)
    else => @channels[0].may_send(message) or @channels[1].may_send(message)
  }
}

// Whether the lines that these messages deliver come first, and go to this speaker's listener.
pub spec fn Call.delivers_first(self, messages: [Message], speaker: Name) -> Bool {
  have_lines_first(messages) and every message in messages {
    if message.notice is :line(_, _) {
      every channel in @channels {
        channel.speaker.name != speaker or message.to == channel.listener.name
      }
    }
  }
}

// Whether `was` may become this call, with these as all the messages that are sent.
pub spec fn Call.follows(self, was: Call, messages: [Message]) -> Bool {
  @number == was.number
    and @record_key == was.record_key
    and (every side in 0..2 {
      was.passes[side] is none or @passes[side] == was.passes[side]
    })
    and (every message in messages { @may_send(message) })
    and @channels[0].follows(was.channels[0], about(@channels[0].speaker.name, messages))
    and @channels[1].follows(was.channels[1], about(@channels[1].speaker.name, messages))
}

// Whether these are the right messages for the call to end with.
pub spec fn Call.ends_with(self, messages: [Message], by: Name) -> Bool {
  (every message in messages {
    @may_send(message) and message.notice is :undelivered(_) | :ended(_, _)
  })
    and @channels[0].reports_losses(messages)
    and @channels[1].reports_losses(messages)
    and every name: Name {
      if @has_member(name) {
        messages.has(Message { to: name, notice: :ended(@number, by) })
      }
    }
}

// The harm that `may_send` is there to prevent.
pub proof fn lines_stay_on_their_call(call: Call, message: Message) {
  require call.may_send(message)
  claim if message.notice.line_id() is some(id) {
    id.call == call.number and call.has_member(message.to)
  }
}

// A call follows if each of its channels does, whichever one's messages come first.
proof fn follows_by_channels(call: Call, was: Call, first: [Message], second: [Message]) {
  require call.number == was.number and call.record_key == was.record_key
  require call.passes == was.passes
  require call.channels[0].follows(was.channels[0], first)
  require call.channels[1].follows(was.channels[1], second)
  claim call.follows(was, first + second)

  prove every message in first { call.channels[0].may_send(message) }
  prove every message in second { call.channels[1].may_send(message) }
  prove every message in first { message.notice.speaker() == call.channels[0].speaker.name }
  prove every message in second { message.notice.speaker() == call.channels[1].speaker.name }
  prove about(call.channels[0].speaker.name, first + second) == first
  prove about(call.channels[1].speaker.name, first + second) == second
}

// The same, for a change to one channel.
proof fn follows_on_one_side(call: Call, was: Call, side: Int, messages: [Message]) {
  require call.number == was.number and call.record_key == was.record_key and 0 <= side < 2
  require call.passes == was.passes
  require call.channels[side].follows(was.channels[side], messages)
  require identical(call.channels[1 - side], was.channels[1 - side])
  claim call.follows(was, messages)

  if side == 0 {
    follows_by_channels(call, was, messages, [])
  } else {
    follows_by_channels(call, was, [], messages)
  }
}

// The same, for notices that are sent without a change.
proof fn follows_with_notices(call: Call, messages: [Message]) {
  require channels.carry_no_lines(messages), every message in messages { call.may_send(message) }
  claim call.follows(call, messages)

  channels.follows_itself(call.channels[0], about(call.channels[0].speaker.name, messages))
  channels.follows_itself(call.channels[1], about(call.channels[1].speaker.name, messages))
}

// Telling people who is away concerns neither channel.
proof fn follows_with_absences(call: Call, was: Call, messages: [Message], absences: [Message]) {
  require call.follows(was, messages)
  require every message in absences { message.notice is :away(_, _) and call.may_send(message) }
  claim call.follows(was, messages + absences)

  prove about(call.channels[0].speaker.name, absences) == []
  prove about(call.channels[1].speaker.name, absences) == []
}

// The messages of a return, taken apart again.
proof fn sorts_by_speaker(
  name: Name,
  other: Name,
  news: [Message],
  receipts: [Message],
  reminders: [Message],
) {
  require name != other
  require every message in news { message.notice.speaker() is none }
  require every message in receipts { message.notice.speaker() == other }
  require every message in reminders { message.notice.speaker() == name }

  spec all = news + receipts + reminders
  claim all.filter(message => message.notice.speaker() is none) == news
  claim about(other, all) == receipts
  claim about(name, all) == reminders

  prove about(other, news) == []
    and about(other, receipts) == receipts
    and about(other, reminders) == []
  prove about(name, news) == []
    and about(name, receipts) == []
    and about(name, reminders) == reminders
}
