import ./fixtures { interpreter }

// Ann speaks English to Bo, who speaks French.
fn staffed_by(candidates: [Str]) -> Channel {
  var channel =
    Channel(7, Caller { name: "ann", language: "en" }, Caller { name: "bo", language: "fr" })
  _ = channel.offer(candidates)
  channel
}

fn shown(messages: [Message]) -> List<Text> {
  messages.map(message => "{message.to}: {message.notice.text()}")
}

fn Channel.offer(edit self, candidates: [Str]) -> List<Text> {
  shown(@staff(candidates.map(text => interpreter(text))))
}

fn Channel.translate(edit self, name: Name, number: Int, text: Str) -> List<Text> {
  shown(@render(name, Line { number, text }))
}

test "a line goes straight to a listener who shares its language" {
  var channel =
    Channel(7, Caller { name: "ann", language: "en" }, Caller { name: "bo", language: "en" })
  expect shown(channel.say("hello")) == ["bo: LINE 7/ann/1 hello", "ann: DELIVERED 7/ann/1"]
}

test "a line keeps its number through two interpreters" {
  var channel = staffed_by(["ivo en>es", "mia es>fr"])
  expect shown(channel.say("hello")) == ["ivo: TRANSLATE 7/ann/1 en>es hello"]
  expect channel.translate("ivo", 1, "hola") == ["mia: TRANSLATE 7/ann/1 es>fr hola"]
  expect channel.translate("mia", 1, "bonjour")
    == ["bo: LINE 7/ann/1 bonjour", "ann: DELIVERED 7/ann/1"]
}

test "an interpreter can only translate their oldest unfinished line" {
  var channel = staffed_by(["ivo en>es", "mia es>fr"])
  for text in ["one", "two"] { _ = channel.say(text) }
  expect channel.translate("ivo", 2, "dos") fails :not_next
  expect channel.translate("mia", 1, "un") fails :not_next
  expect channel.translate(each("ann", "bo", "eve"), 1, "un") fails :not_yours

  _ = channel.translate("ivo", 1, "uno")
  expect channel.translate("ivo", 1, "uno") fails :not_next
}

test "lines wait for a chain" {
  var channel = staffed_by(["ivo fr>en"])
  expect channel.say("one").is_empty()
  expect channel.offer(["zoe en>fr"]) == [
    "zoe: ASSIGNED 7 ann en>fr",
    "zoe: TRANSLATE 7/ann/1 en>fr one",
    "ann: CHAIN ann en>fr:zoe",
    "bo: CHAIN ann en>fr:zoe",
  ]
}

test "a speaker can be fifty lines ahead of the listener" {
  var channel = staffed_by(["zoe en>fr"])
  for _ in 0..50 { _ = channel.say("more") }
  expect channel.say("too much") fails :backlog

  _ = channel.translate("zoe", 1, "encore")
  expect shown(channel.say("again")) == ["zoe: TRANSLATE 7/ann/51 en>fr again"]
}
