// Parses the lines that clients send. README.md describes them.
import ./refusal { Refusal }
import ./words { Direction, Language, Name }

const max_offers = 32

pub type Role = caller(Language) | interpreter(List<Direction>)

// The first line of a connection.
pub data Greeting { name: Name, role: Role }

// The commands that change something.
pub type Command = call(Name) | answer(Name) | hang_up

// Every line after the greeting.
pub type Request = command(Command) | quit

pub fn parse_greeting(line: [u8]) -> Greeting {
  (verb, rest) = split_verb(line)
  (name, details) = split_word(rest)
  role: Role = match verb {
    "CALLER" => :caller(parse_language(details))
    "INTERPRETER" => :interpreter(parse_offers(details))
    else => fail Refusal.unknown
  }

  Greeting { name: parse_name(name), role }
}

pub fn parse_request(line: [u8]) -> Request {
  (verb, rest) = split_verb(line)
  match verb {
    "CALL" => :command(:call(parse_name(rest)))
    "ANSWER" => :command(:answer(parse_name(rest)))
    "HANGUP" => without_arguments(rest, :command(:hang_up))
    "QUIT" => without_arguments(rest, :quit)
    else => fail Refusal.unknown
  }
}

fn without_arguments(rest: Str, take request: Request) -> Request {
  if not rest.is_empty() { fail Refusal.malformed }
  request
}

fn split_verb(line: [u8]) -> (Text, Str) {
  text = line.utf8() else fail Refusal.malformed
  (verb, rest) = split_word(text.trim())
  (verb.upper_ascii(), rest)
}

fn split_word(text: Str) -> (Str, Str) {
  (word, rest) = text.cut(' ')
  (word, (rest else "").trim_start())
}

fn parse_name(word: Str) -> Name { Name.of(word.lower_ascii()) else fail Refusal.malformed }

fn parse_language(word: Str) -> Language {
  Language.of(word.lower_ascii()) else fail Refusal.malformed
}

fn parse_offers(text: Str) -> List<Direction> {
  offers = text.words().map(word => parse_direction(word))
  if offers.is_empty() or offers.size > max_offers { fail Refusal.malformed }
  offers
}

fn parse_direction(word: Str) -> Direction {
  (source, some(target)) = word.cut('>') else fail Refusal.malformed
  direction = Direction { source: parse_language(source), target: parse_language(target) }
  if direction.source == direction.target { fail Refusal.malformed }
  direction
}
