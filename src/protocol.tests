fn parse_greeting(line: [u8]) -> Greeting {
  :greeting(greeting) = parse_first_line(line) else panic("not a greeting")
  greeting
}

test "a greeting is read in any case, with any spacing" {
  expect parse_greeting("caller  Ann pt-BR ") == Greeting { name: "ann", role: :caller("pt-br") }

  offers = [Direction { source: "en", target: "fr" }, Direction { source: "fr", target: "es" }]
  expect parse_greeting("INTERPRETER ivo EN>fr  fr>es").role
    == :interpreter(Frozen.of(copy offers[..]))
}

test "a badly written greeting is refused" {
  line = each(
    "CALLER",
    "CALLER ann",
    "CALLER ann en fr",
    "CALLER a/b en",
    "INTERPRETER ivo",
    "INTERPRETER ivo en",
    "INTERPRETER ivo en>",
    "INTERPRETER ivo en>EN",
    "INTERPRETER ivo en>es>fr",
  )
  expect parse_greeting(line) fails :malformed
}

test "a name has up to 35 characters, and an interpreter up to 20 directions" {
  expect parse_greeting("CALLER {"a".repeat(35)} en").name.size == 35
  expect parse_greeting("CALLER {"a".repeat(36)} en") fails :malformed
  expect parse_greeting("INTERPRETER ivo{" en>fr".repeat(20)}").name == "ivo"
  expect parse_greeting("INTERPRETER ivo{" en>fr".repeat(21)}") fails :malformed
}

test "a REJOIN has a pass and a number, and can only come first" {
  expect parse_first_line("rejoin  0f3a  12 ") == :rejoin("0f3a", 12)
  expect parse_first_line("CALLER ann en") is :greeting(_)

  bad = each("", "0f3a", "0f3a -1", "0f3a +1", "0f3a one", "0f3a 1 2", "0f3a 99999999999999999999")
  expect parse_first_line("REJOIN {bad}") fails :malformed
  expect parse_request("REJOIN 0f3a 12") fails :unknown
}

test "a request with too few or too many arguments is refused" {
  expect parse_request(
    each("CALL", "CALL ann bo", "ANSWER", "HANGUP now", "PASS ann")
  ) fails :malformed
}

test "a translation names its line" {
  id = LineId { call: 7, speaker: "ann", number: 3 }
  expect parse_request("render 7/Ann/3  Ça va  bien") == :command(:render(id, none, "Ça va  bien"))

  bad = each("7/ann", "7/ann/3/1", "7/ann/-3", "x/ann/3", "7/ann/99999999999999999999")
  expect parse_request("RENDER {bad} oui") fails :malformed
}

test "only a translation may name a language" {
  id = LineId { call: 7, speaker: "ann", number: 3 }
  expect parse_request("RENDER 7/ann/3:pt-BR :sim") == :command(:render(id, "pt-br", ":sim"))
  expect parse_request("RENDER 7/ann/3:{each("", "fr:fr", "en>fr")} oui") fails :malformed
  expect parse_request("{each("ASK", "EXPLAIN")} 7/ann/3:fr oui") fails :malformed
}

test "a text is one line of UTF-8, of up to 2000 bytes" {
  expect parse_request("SAY \u{200f}نعم") == :command(:say(:ordinary, "\u{200f}نعم"))
  expect parse_request("SAY {"é".repeat(1_000)}") is :command(:say(:ordinary, _))
  expect parse_request("SAY {"é".repeat(1_000)}!") fails :too_long
  expect parse_request(
    "SAY {each("", "a\rb", "a\u{1b}b", "a\u{85}b", "a\u{2028}b")}"
  ) fails :malformed
  expect parse_request(concat(["SAY ", [0xff]])) fails :malformed
}

test "a translation may have 8000 bytes, even after the longest id" {
  id = "{1 << 56}/{"a".repeat(35)}/{1 << 56}:{"a".repeat(35)}"
  expect parse_request("render {id} {"é".repeat(4_000)}") is :command(_)
  expect parse_request("render {id} {"é".repeat(4_000)}!") fails :too_long
}

// `stet test --thorough` also damages these.
test "a real line of every kind is read" {
  expect parse_greeting("CALLER ann en").role == :caller("en")
  expect parse_greeting("INTERPRETER ivo en>fr fr>en").name == "ivo"

  id = LineId { call: 1, speaker: "ann", number: 12 }
  expect parse_request("CALL bo") == :command(:call("bo"))
  expect parse_request("ANSWER ann") == :command(:answer("ann"))
  expect parse_request("HANGUP") == :command(:hang_up)
  expect parse_request("SAY May I see them?") == :command(:say(:ordinary, "May I see them?"))
  expect parse_request("VERBATIM PS-0417/B") == :command(:say(:verbatim, "PS-0417/B"))
  expect parse_request("RENDER 1/ann/12 Scellée ?") == :command(:render(id, none, "Scellée ?"))
  expect parse_request("ASK 1/ann/12") == :command(:ask(id, ""))
  expect parse_request("ASK 1/ann/12 Which?") == :command(:ask(id, "Which?"))
  expect parse_request("EXPLAIN 1/ann/12 The tally.") == :command(:explain(id, "The tally."))
  expect parse_request("PASS") == :command(:pass)
  expect parse_request("SHOW 1/ann/12") == :query(:show(id))
  expect parse_request("RECORD 0f3a") == :query(:record("0f3a"))
  expect parse_request("PING") == :ping and parse_request("QUIT") == :quit
}

test "no text that's accepted could pass for a notice of its own" (words: Text, tail: List<u8>) {
  verb = each("SAY", "VERBATIM", "RENDER 1/ann/1", "ASK 1/ann/1", "EXPLAIN 1/ann/1")
  request = parse_request(concat(["{verb} {words}", tail])) catch _ { return }
  text = match request {
    :command(:say(_, text) | :render(_, _, text) | :ask(_, text) | :explain(_, text)) => text
    else => panic("the text changed the request")
  }

  expect text.size <= if verb.starts_with("RENDER") { 8_000 } else { 2_000 }
  for mark in ["\n", "\r", "\u{b}", "\u{c}", "\u{1b}", "\u{85}", "\u{2028}", "\u{2029}"] {
    expect not text.contains(mark)
  }
}
