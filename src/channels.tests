import ./fixtures { interpreter }

// Ann speaks English to Bo, who speaks French.
fn staffed_by(candidates: [Str]) -> Channel {
  var channel =
    Channel(7, Caller { name: "ann", language: "en" }, Caller { name: "bo", language: "fr" })
  _ = channel.offer(candidates)
  channel
}

fn shown(messages: [Message]) -> List<Text> {
  messages.map(message => "{message.to}: {message.notice.text()}")
}

fn Channel.offer(edit self, candidates: [Str]) -> List<Text> {
  shown(@staff(candidates.map(text => interpreter(text)), []))
}

fn Channel.translate(edit self, name: Name, number: Int, text: Str) -> List<Text> {
  shown(@render(name, Line { number, text }))
}

test "a line goes straight to a listener who shares its language" {
  var channel =
    Channel(7, Caller { name: "ann", language: "en" }, Caller { name: "bo", language: "en" })
  expect shown(channel.say(:ordinary, "hello"))
    == ["bo: LINE 7/ann/1 hello", "ann: DELIVERED 7/ann/1"]
}

test "a line keeps its number through two interpreters" {
  var channel = staffed_by(["ivo en>es", "mia es>fr"])
  expect shown(channel.say(:ordinary, "hello")) == ["ivo: TRANSLATE 7/ann/1 en>es hello"]
  expect channel.translate("ivo", 1, "hola") == ["mia: TRANSLATE 7/ann/1 es>fr hola"]
  expect channel.translate("mia", 1, "bonjour")
    == ["bo: LINE 7/ann/1 bonjour", "ann: DELIVERED 7/ann/1"]
}

test "an interpreter can only translate their oldest unfinished line" {
  var channel = staffed_by(["ivo en>es", "mia es>fr"])
  for text in ["one", "two"] { _ = channel.say(:ordinary, text) }
  expect channel.translate("ivo", 2, "dos") fails :not_next
  expect channel.translate("mia", 1, "un") fails :not_next
  expect channel.translate(each("ann", "bo", "eve"), 1, "un") fails :not_yours

  _ = channel.translate("ivo", 1, "uno")
  expect channel.translate("ivo", 1, "uno") fails :not_next
}

test "lines wait for a chain" {
  var channel = staffed_by(["ivo fr>en"])
  expect channel.say(:ordinary, "one").is_empty()
  expect channel.offer(["zoe en>fr"]) == [
    "zoe: ASSIGNED 7 ann en>fr",
    "zoe: TRANSLATE 7/ann/1 en>fr one",
    "ann: CHAIN ann en>fr:zoe",
    "bo: CHAIN ann en>fr:zoe",
  ]
}

test "a speaker can be fifty lines ahead of the listener" {
  var channel = staffed_by(["zoe en>fr"])
  for _ in 0..50 { _ = channel.say(:ordinary, "more") }
  expect channel.say(:ordinary, "too much") fails :backlog

  _ = channel.translate("zoe", 1, "encore")
  expect shown(channel.say(:ordinary, "again")) == ["zoe: TRANSLATE 7/ann/51 en>fr again"]
}

// ## Replacing an interpreter

// Of Ann's four lines, Bo has the first, Mia is working on the second, and Ivo on the last two.
fn busy_pair() -> Channel {
  var channel = staffed_by(["ivo en>es", "mia es>fr"])
  for text in ["one", "two", "three", "four"] { _ = channel.say(:ordinary, text) }
  _ = channel.translate("ivo", 1, "uno")
  _ = channel.translate("ivo", 2, "dos")
  _ = channel.translate("mia", 1, "un")
  channel
}

// What the interpreters are told when these candidates are offered.
fn Channel.hire(edit self, candidates: [Str]) -> List<Text> {
  @offer(candidates).filter(line => not line.contains("CHAIN"))
}

test "the first of two is replaced, and only their unfinished lines are resent" {
  var channel = busy_pair()
  expect shown(channel.vacate("ivo"))
    == ["ann", "bo", "mia"].map(name => "{name}: CHAIN ann en>es:? es>fr:mia")
  expect channel.hire(["abe en>es"]) == [
    "abe: ASSIGNED 7 ann en>es",
    "abe: TRANSLATE 7/ann/3 en>es three",
    "abe: TRANSLATE 7/ann/4 en>es four",
  ]
}

test "the second of two is replaced, and gets the first one's wording" {
  var channel = busy_pair()
  _ = channel.vacate("mia")
  expect channel.translate("ivo", 3, "tres").is_empty()
  expect channel.hire(["abe es>fr"]) == [
    "abe: ASSIGNED 7 ann es>fr",
    "abe: TRANSLATE 7/ann/2 es>fr dos",
    "abe: TRANSLATE 7/ann/3 es>fr tres",
  ]
}

test "one interpreter replaces two, once the one who stayed has finished" {
  var channel = busy_pair()
  _ = channel.vacate("ivo")
  expect channel.hire(["zoe en>fr"]).is_empty()

  _ = channel.translate("mia", 2, "deux")
  expect channel.hire(["abe en>es", "zoe en>fr"]) == [
    "mia: RELEASED 7 ann",
    "zoe: ASSIGNED 7 ann en>fr",
    "zoe: TRANSLATE 7/ann/3 en>fr three",
    "zoe: TRANSLATE 7/ann/4 en>fr four",
  ]
}

test "a chain through another language starts from the originals" {
  var channel = busy_pair()
  for name in ["ivo", "mia"] { _ = channel.vacate(name) }
  expect channel.hire(["abe en>de", "zoe de>fr"]) == [
    "abe: ASSIGNED 7 ann en>de",
    "abe: TRANSLATE 7/ann/2 en>de two",
    "abe: TRANSLATE 7/ann/3 en>de three",
    "abe: TRANSLATE 7/ann/4 en>de four",
    "zoe: ASSIGNED 7 ann de>fr",
  ]
}

test "a chain that works is kept when a shorter one turns up" {
  var channel = staffed_by(["ivo en>es", "mia es>fr"])
  expect channel.offer(["zoe en>fr"]).is_empty()
}

// ## Questions

test "somebody can only ask about a line that has reached them" {
  var channel = busy_pair()
  (name, last) = each(("bo", 1), ("mia", 2), ("ivo", 4))
  expect channel.ask(name, last + 1, "") fails :not_yours
  expect channel.ask(name, 0, "") fails :not_yours
  expect channel.ask("ann", 1, "") fails :not_yours
  expect channel.ask(name, last, "").size == 1
  expect channel.ask(name, last, "") fails :already_asked
}

test "only the one who was asked can explain, and only once" {
  var channel = busy_pair()
  _ = channel.ask("bo", 1, "")
  expect channel.explain(each("ann", "ivo"), 1, "no") fails :no_question
  expect channel.explain("bo", 1, "non") fails :not_yours
  expect shown(channel.explain("mia", 1, "le chiffre")) == ["bo: EXPLANATION 7/ann/1 le chiffre"]
  expect channel.explain("mia", 1, "encore") fails :no_question
}

test "an open question goes to the replacement, unless its language has left the chain" {
  var channel = busy_pair()
  _ = channel.ask("bo", 1, "un quoi ?")
  _ = channel.ask("mia", 1, "")
  for name in ["ivo", "mia"] { _ = channel.vacate(name) }
  briefings = channel.hire(["abe en>es", "zoe es>fr"])
  expect briefings.filter(line => line.contains("QUESTION") or line.contains("ASKED"))
    == ["abe: QUESTION 7/ann/1", "zoe: QUESTION 7/ann/1 un quoi ?", "zoe: ASKED 7/ann/1"]

  for name in ["abe", "zoe"] { _ = channel.vacate(name) }
  expect channel.hire(["eve en>fr"]).last() == "eve: QUESTION 7/ann/1 un quoi ?"
  expect channel.questions.size == 1
}

test "a listener's twenty questions don't stop the interpreter from passing one back" {
  var channel = staffed_by(["zoe en>fr"])
  for number in 1..=21 {
    _ = channel.say(:ordinary, "more")
    _ = channel.translate("zoe", number, "encore")
  }

  for number in 1..=20 { _ = channel.ask("bo", number, "") }
  expect channel.ask("bo", 21, "") fails :many_questions
  expect shown(channel.ask("zoe", 20, "")) == ["ann: QUESTION 7/ann/20"]
}

test "no other question lets a chain take over from somebody who has lines" {
  var channel = busy_pair()
  (asker, number, leaver) = each(("mia", 1, "ivo"), ("bo", 1, "ivo"), ("ivo", 3, "mia"))
  _ = channel.ask(asker, number, "")
  _ = channel.vacate(leaver)
  expect channel.hire(["zoe en>fr"]).is_empty()
}

test "an inherited question to an empty seat lets nobody take over, until it's asked again" {
  var channel = busy_pair()
  _ = channel.ask("mia", 2, "")
  _ = channel.vacate("mia")
  _ = channel.hire(["abe es>fr"])
  _ = channel.vacate("ivo")
  expect channel.hire(["zoe en>fr"]).is_empty()

  _ = channel.ask("abe", 2, "")
  expect channel.hire(["zoe en>fr"]).first() == "abe: RELEASED 7 ann"
}

test "if the asker moves to the empty seat, the middle language keeps its lines and questions" {
  var channel = staffed_by(["ivo en>es", "mia es>fr en>es"])
  _ = channel.say(:ordinary, "one")
  _ = channel.translate("ivo", 1, "uno")
  _ = channel.ask("mia", 1, "")
  _ = channel.vacate("ivo")
  expect channel.hire(["mia es>fr en>es", "zoe es>fr"]) == [
    "mia: RELEASED 7 ann",
    "mia: ASSIGNED 7 ann en>es",
    "mia: QUESTION 7/ann/1",
    "zoe: ASSIGNED 7 ann es>fr",
    "zoe: TRANSLATE 7/ann/1 es>fr uno",
    "zoe: ASKED 7/ann/1",
  ]
}

// ## Verbatim lines

fn Channel.spell(edit self, text: Str) -> List<Text> { shown(@say(:verbatim, text)) }

test "a verbatim line goes straight to the listener, whoever is in the seats" {
  var channel = staffed_by(each<List<Str>>([], ["zoe en>fr"], ["ivo en>es", "mia es>fr"]))
  expect channel.spell("315") == ["bo: LINE 7/ann/1 315", "ann: DELIVERED 7/ann/1"]
  expect channel.awaited().is_empty()
}

test "a verbatim line waits for the lines before it, and for no others" {
  var channel = staffed_by(["zoe en>fr"])
  _ = channel.say(:ordinary, "Spoiled:")
  for text in ["315", "316"] { expect channel.spell(text).is_empty() }
  _ = channel.say(:ordinary, "Blank:")
  expect channel.spell("12").is_empty()
  expect channel.translate("zoe", 2, "350") fails :not_next

  expect channel.translate("zoe", 1, "Nuls :") == [
    "bo: LINE 7/ann/1 Nuls :",
    "bo: LINE 7/ann/2 315",
    "bo: LINE 7/ann/3 316",
    "ann: DELIVERED 7/ann/1",
    "ann: DELIVERED 7/ann/2",
    "ann: DELIVERED 7/ann/3",
  ]
  expect channel.translate("zoe", 2, "350") fails :not_next
  expect channel.translate("zoe", 4, "Blancs :")[..2]
    == ["bo: LINE 7/ann/4 Blancs :", "bo: LINE 7/ann/5 12"]
}

// Mia is working on Ann's first line, and Ivo on her third. The second and fourth are verbatim.
fn pair_with_figures() -> Channel {
  var channel = staffed_by(["ivo en>es", "mia es>fr"])
  _ = channel.say(:ordinary, "one")
  _ = channel.translate("ivo", 1, "uno")
  expect channel.spell("2").is_empty() and channel.awaited() == ["mia"]
  _ = channel.say(:ordinary, "three")
  expect channel.spell("4").is_empty()
  channel
}

test "a verbatim line passes both of a pair unseen" {
  var channel = pair_with_figures()
  expect channel.translate(each("ivo", "mia"), each(2, 4), "350") fails :not_next
  expect channel.translate("ivo", 3, "tres") == ["mia: TRANSLATE 7/ann/3 es>fr tres"]
  expect channel.awaited() == ["mia"]
  expect channel.translate("mia", 1, "un")[..2] == ["bo: LINE 7/ann/1 un", "bo: LINE 7/ann/2 2"]
  expect channel.translate("mia", 3, "trois")[..2]
    == ["bo: LINE 7/ann/3 trois", "bo: LINE 7/ann/4 4"]
  expect channel.awaited().is_empty()
}

test "a verbatim line doesn't wait for an empty seat that the lines before it have passed" {
  var channel = staffed_by(["ivo en>es", "mia es>fr"])
  _ = channel.say(:ordinary, "one")
  _ = channel.translate("ivo", 1, "uno")
  _ = channel.vacate("ivo")
  _ = channel.spell("2")
  expect channel.translate("mia", 1, "un")[..2] == ["bo: LINE 7/ann/1 un", "bo: LINE 7/ann/2 2"]
}

test "no replacement is sent a verbatim line, whichever way the chain goes" {
  var channel = pair_with_figures()
  for name in ["ivo", "mia"] { _ = channel.vacate(name) }
  var alike = copy channel
  expect alike.hire(["abe en>es", "zoe es>fr"]).filter(line => line.contains("TRANSLATE"))
    == ["abe: TRANSLATE 7/ann/3 en>es three", "zoe: TRANSLATE 7/ann/1 es>fr uno"]

  expect channel.hire(["zoe en>fr"])[1..]
    == ["zoe: TRANSLATE 7/ann/1 en>fr one", "zoe: TRANSLATE 7/ann/3 en>fr three"]
  expect channel.translate("zoe", 1, "un")[..2] == ["bo: LINE 7/ann/1 un", "bo: LINE 7/ann/2 2"]
}

test "verbatim lines that are waiting count among the fifty" {
  var channel = staffed_by(["zoe en>fr"])
  _ = channel.say(:ordinary, "one")
  for _ in 0..49 { _ = channel.spell("315") }
  expect channel.say(each(LineKind.all), "too much") fails :backlog
  expect channel.translate("zoe", 1, "un").size == 100
}

test "a verbatim line can be asked about once it's delivered, and no sooner" {
  var channel = pair_with_figures()
  (asker, asked) = each(("bo", "mia"), ("mia", "ivo"), ("ivo", "ann"))
  expect channel.ask(asker, 2, "") fails :not_yours
  _ = channel.translate("mia", 1, "un")
  expect shown(channel.ask(asker, 2, "")) == ["{asked}: QUESTION 7/ann/2"]
  expect channel.ask(asker, 4, "") fails :not_yours
}
