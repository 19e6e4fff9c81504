// Why a request was refused.
pub table Refusal | hint: Str {
  unknown         | "there is no such command"
  malformed       | "an argument is missing or badly written"
  too_long        | "a text may have up to 2000 bytes, or 8000 in a RENDER"
  name_taken      | "somebody has already dialed in under that name"
  callers_only    | "only a caller can do that"
  absent          | "no other caller has that name"
  busy            | "that caller is on another call"
  on_call         | "you are on a call already"
  no_call         | "you are not on a call"
  not_ringing     | "that caller is not ringing you"
  backlog         | "too many of your lines are still on their way"
  unreachable     | "the listener has fallen too far behind, and is being dropped"
  not_yours       | "you have no such part in that line"
  not_next        | "that is not your oldest unfinished line"
  wrong_language  | "name the language that your seat writes, as in RENDER id:language"
  already_asked   | "a question about that line is waiting for its answer"
  many_questions  | "too many of your questions are waiting for answers"
  no_question     | "nobody is waiting for you to explain that line"
  no_record       | "no record has that key"
  no_pass         | "no call has that pass"
  ahead           | "that many lines have not been delivered to you"
  try_later       | "the relay couldn't do that, and nothing has changed"
  unsure          | "the relay can't tell whether that was saved"
}

pub fn Refusal.protocol_line(self) -> Text { "ERR {@name} {@hint}" }
