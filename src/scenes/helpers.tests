// What the scenes share. A scene runs the real main on a simulated network, disk and clock. Each
// connection has a name, which is usually that of the person on it.
import server/scenarios { close, wait, write_bytes }
import ../main

pub fn with_server(scenario: fn()) {
  scenarios.run(main.main, settings: ["--listen", "127.0.0.1:8090"], scenario)
}

// ## Sending and receiving

// Writes to the named connection, which stays open, and returns the lines that arrive.
pub fn exchange(person: Str, text: Str) -> Text {
  write_bytes(person, text, 1s).bytes().utf8_lossy().trim_end()
}

pub fn send(person: Str, line: Str) -> Text { exchange(person, "{line}\n") }

pub fn receive(person: Str) -> Text { exchange(person, "") }

// Reads for as long as lines keep coming.
pub fn receive_all(person: Str) -> Text {
  var lines = List<Text>()
  loop {
    more = write_bytes(person, "", 1s).bytes().utf8_lossy()
    if more.is_empty() { return lines.join("").trim_end() }
    lines.push(more)
  }
}

// Returns why a line was refused, or the whole reply if it wasn't.
pub fn refusal(person: Str, line: Str) -> Text {
  reply = send(person, line)
  if reply.words().list() is ["ERR", reason, ..] { reason } else { reply }
}

// Sends a query, and returns its reply without the entries' times.
pub fn listing(person: Str, query: Str) -> Text {
  _ = receive(person)
  lines = send(person, query).lines().map(line => {
    var words = line.words().list()
    if words is ["ENTRY", ..] { _ = words.remove(2) }
    words.join(" ")
  })

  lines.join("\n")
}

// ## Coming and going

pub fn caller(name: Str, language: Str) {
  expect send(name, "CALLER {name} {language}") == "OK {name}"
}

pub fn interpreter(name: Str, offers: Str) {
  expect send(name, "INTERPRETER {name} {offers}") == "OK {name}"
}

pub fn quit(name: Str) { expect send(name, "QUIT").ends_with("BYE quit") }

pub fn disconnect(person: Str) {
  close(person)
  wait(100ms)
}

// ## Setting up a call

// Puts a call through, and reads what the callers are told about it. Returns its record's key.
pub fn connect(dialer: Str, dialed: Str) -> Text {
  expect send(dialer, "CALL {dialed}").starts_with("OK")
  expect receive(dialed).starts_with("RING {dialer}")
  expect send(dialed, "ANSWER {dialer}").starts_with("OK\nCONNECTED")
  ["CONNECTED", _, _, _, key, ..] = receive(dialer).words().list() else panic("no connection")
  key
}

// The same, for two who have yet to dial in. Each is a name and a language.
pub fn start_call(dialer: (Str, Str), dialed: (Str, Str)) -> Text {
  for (name, language) in [dialer, dialed] { caller(name, language) }
  connect(dialer.0, dialed.0)
}

// The record's key, and what each interpreter was told.
pub data AnsweredCall { key: Text, briefings: List<Text> }

pub const just_ivo = [("ivo", "en>fr fr>en")]

// These interpreters dial in with their offers, and then Ann, who speaks English, calls Bo.
pub fn call_through(interpreters: [(Str, Str)], bo_speaks: Str = "fr") -> AnsweredCall {
  for (name, offers) in interpreters { interpreter(name, offers) }
  key = start_call(("ann", "en"), ("bo", bo_speaks))
  AnsweredCall { key, briefings: interpreters.map(((name, _)) => receive(name)) }
}

pub fn pass_for(name: Str) -> Text {
  ["OK", pass] = send(name, "PASS").words().list() else panic("no pass")
  pass
}

// Ann has called Bo through Ivo. Returns the record's key and her pass.
pub fn call_with_pass() -> (Text, Text) {
  key = call_through(just_ivo).key
  (key, pass_for("ann"))
}

pub fn drop_ann() {
  disconnect("ann")
  for name in ["bo", "ivo"] { expect receive(name).ends_with("AWAY 1 ann") }
}

// Ann calls Bo, who speaks Swahili, through Ivo and Jo. Two of her lines are with Jo, in French.
pub fn speak_through_a_pair() {
  _ = call_through([("ivo", "en>fr fr>en"), ("jo", "fr>sw sw>fr")], bo_speaks: "sw")
  for text in ["one", "two"] { _ = send("ann", "SAY {text}") }
  for line in ["1/ann/1 un", "1/ann/2 deux"] { _ = send("ivo", "RENDER {line}") }
  expect receive("jo").ends_with("TRANSLATE 1/ann/2 fr>sw deux")
}

// Ivo asks about Ann's line and leaves, and then Zoe takes the seat. Returns what she's told.
pub fn replace_asker() -> Text {
  _ = call_through([("ivo", "en>fr"), ("zoe", "en>fr"), ("mia", "fr>en")])
  _ = send("ann", "SAY one")
  _ = send("ivo", "ASK 1/ann/1 One what?")
  disconnect("ivo")
  for name in ["ann", "bo"] { _ = receive(name) }
  receive("zoe")
}

// Ann has a pass, and has stopped reading Bo's lines, which fill her connection. Returns the pass.
pub fn stall_ann(lines: Size) -> Text {
  _ = call_through([], bo_speaks: "en")
  pass = pass_for("ann")
  _ = write_bytes("bo", "SAY {"x".repeat(2_000)}\n".repeat(lines), 0s)
  wait(10s)
  _ = receive_all("bo")
  pass
}

// ## Checking

// Checks that they're sent nothing for just under five minutes, and are then dropped.
pub fn expect_drop_in_five_minutes(name: Str) {
  wait(4m + 50s)
  expect receive(name) == ""
  wait(10s)
  expect receive(name) == "BYE silent"
}

// What the listener is sent for these lines of the speaker's, if each says just its number.
pub fn numbered_lines(speaker: Str, first: Int, last: Int) -> Text {
  List.filled_by(last - first + 1, i => "LINE 1/{speaker}/{first + i} {first + i}").join("\n")
}

pub fn numbers_of_lines(text: Str) -> List<Int> {
  text.lines().filter_map(line => (try line.strip_prefix("LINE 1/bo/")).cut(' ').0.to_int())
}

pub fn one_to(last: Size) -> List<Int> { List.filled_by(last, i => i + 1) }
