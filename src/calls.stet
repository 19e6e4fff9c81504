// One call between two callers. Its methods return the messages that have to be sent.
import ./notices { Message }
import ./refusal { Refusal }
import ./words { Caller, Name }

pub type Phase = ringing | answered

pub type Call {
  pub readonly number: Int,
  pub readonly dialer: Caller,
  pub readonly dialed: Caller,
  pub readonly phase: Phase = :ringing,
}

pub fn Call.new(number: Int, dialer: Caller, dialed: Caller) -> Call {
  Call { number, dialer, dialed }
}

// Everyone who is on the call, each once.
pub fn Call.members(self) -> List<Name> { [@dialer.name, @dialed.name] }

// The dialer is named, so that a late answer can't pick up a call from somebody else.
pub fn Call.answer(edit self, name: Name, dialer: Name) -> List<Message> {
  if not (@phase is :ringing and name == @dialed.name and dialer == @dialer.name) {
    fail Refusal.not_ringing
  }

  @phase = :answered
  [
    Message { to: @dialer.name, notice: :connected(@number, @dialed) },
    Message { to: @dialed.name, notice: :connected(@number, @dialer) },
  ]
}

pub fn Call.farewells(self, by: Name) -> List<Message> {
  @members().map(name => Message { to: name, notice: :ended(@number, by) })
}
