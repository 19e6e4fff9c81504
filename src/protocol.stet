// Parses the lines that clients send. README.md describes them.
import ./refusal { Refusal }
import ./words { Direction, Language, LineId, LineKind, Name, Offers }

const max_offers = 20
const max_text_size = 2_000
const max_translation_size = 8_000  // Another script can take four times the bytes.

// A line has room for its text, and for the words and spaces around that.
pub const max_line_size = 4_096
pub const max_render_size = max_line_size - max_text_size + max_translation_size

pub type Role = caller(Language) | interpreter(Offers)

pub data Greeting { name: Name, role: Role }

pub type FirstLine = greeting(Greeting) | rejoin(pass: Text, last_read: Size)

// The commands that change something.
pub type Command =
  | call(Name)
  | answer(Name)
  | hang_up
  | say(kind: LineKind, text: Text)
  | render(id: LineId, language: Language?, text: Text)
  | ask(id: LineId, note: Text)
  | explain(id: LineId, text: Text)
  | pass

// The line that a command names.
pub spec fn Command.line_id(self) -> LineId? {
  match self {
    :render(id, _, _) | :ask(id, _) | :explain(id, _) => id
    :call(_) | :answer(_) | :hang_up | :say(_, _) | :pass => none
  }
}

// The commands that read the record.
pub type Query = record(key: Text) | show(LineId)

// Every line after the first.
pub type Request = command(Command) | query(Query) | ping | quit

pub fn parse_first_line(line: [u8]) -> FirstLine {
  (verb, rest) = split_verb(line)
  (word, details) = split_word(rest)
  match verb {
    "CALLER" => greeting_from(word, :caller(parse_language(details)))
    "INTERPRETER" => greeting_from(word, :interpreter(parse_offers(details)))
    "REJOIN" => :rejoin(parse_text(word), parse_number(details))
    else => fail Refusal.unknown
  }
}

fn greeting_from(name: Str, take role: Role) -> FirstLine {
  :greeting(Greeting { name: parse_name(name), role })
}

pub fn parse_request(line: [u8]) -> Request {
  (verb, rest) = split_verb(line)
  if verb != "RENDER" and line.size > max_line_size { fail Refusal.too_long }
  (word, text) = split_word(rest)
  match verb {
    "CALL" => :command(:call(parse_name(rest)))
    "ANSWER" => :command(:answer(parse_name(rest)))
    "HANGUP" => without_arguments(rest, :command(:hang_up))
    "SAY" => :command(:say(:ordinary, parse_text(rest)))
    "VERBATIM" => :command(:say(:verbatim, parse_text(rest)))
    "RENDER" => :command(parse_render(word, text))
    "ASK" =>
      :command(:ask(parse_line_id(word), if text.is_empty() { "" } else { parse_text(text) }))
    "EXPLAIN" => :command(:explain(parse_line_id(word), parse_text(text)))
    "PASS" => without_arguments(rest, :command(:pass))
    "RECORD" => :query(:record(parse_text(rest)))
    "SHOW" => :query(:show(parse_line_id(rest)))
    "PING" => without_arguments(rest, :ping)
    "QUIT" => without_arguments(rest, :quit)
    else => fail Refusal.unknown
  }
}

fn parse_render(word: Str, text: Str) -> Command {
  (id, tag) = word.cut(':')
  language = tag.map(it => parse_language(it))
  :render(parse_line_id(id), language, parse_text(text, max_translation_size))
}

fn without_arguments(rest: Str, take request: Request) -> Request {
  if not rest.is_empty() { fail Refusal.malformed }
  request
}

fn split_verb(line: [u8]) -> (Text, Str) {
  text = line.utf8() else fail Refusal.malformed
  (verb, rest) = split_word(text.trim())
  (verb.upper_ascii(), rest)
}

fn split_word(text: Str) -> (Str, Str) {
  (word, rest) = text.cut(' ')
  (word, (rest else "").trim_start())
}

fn parse_name(word: Str) -> Name { Name.of(word.lower_ascii()) else fail Refusal.malformed }

fn parse_language(word: Str) -> Language {
  Language.of(word.lower_ascii()) else fail Refusal.malformed
}

fn parse_offers(text: Str) -> Offers {
  offers = text.words().map(word => parse_direction(word))
  if offers.is_empty() or offers.size > max_offers { fail Refusal.malformed }
  Frozen.of(offers)
}

fn parse_direction(word: Str) -> Direction {
  (source, some(target)) = word.cut('>') else fail Refusal.malformed
  direction = Direction { source: parse_language(source), target: parse_language(target) }
  if direction.source == direction.target { fail Refusal.malformed }
  direction
}

fn parse_line_id(word: Str) -> LineId {
  [call, speaker, number] = word.split('/').list() else fail Refusal.malformed
  LineId { call: parse_number(call), speaker: parse_name(speaker), number: parse_number(number) }
}

fn parse_number(word: Str) -> Size {
  number = word.parse_digits(10) else fail Refusal.malformed
  Size.of(number) else fail Refusal.malformed
}

fn parse_text(text: Str, max_size: Size = max_text_size) -> Text {
  if text.is_empty() { fail Refusal.malformed }
  if text.size > max_size { fail Refusal.too_long }
  for char in text.chars {
    if breaks_line(char) { fail Refusal.malformed }
  }

  text
}

// With a control character or a line separator, text could pass for a notice of its own. The marks
// that set the direction of writing are allowed, since Arabic and Hebrew need them.
fn breaks_line(char: Char) -> Bool { Int(char) is 0..=0x1f | 0x7f..=0x9f | 0x2028 | 0x2029 }
