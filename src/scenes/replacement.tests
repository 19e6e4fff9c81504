// What happens when an interpreter leaves.
import tasks
import server/scenarios { wait }
import ./helpers {
  call_through, disconnect, interpreter, just_ivo, listing, quit, receive, refusal, send,
  speak_through_a_pair, start_call, with_server,
}

with scenarios

// ## Replacing an interpreter

test "two interpreters replace one whose connection drops" {
  with_server(() => {
    _ = call_through([("zoe", "en>fr fr>en"), ("ivo", "en>es fr>en"), ("mia", "es>fr")])
    for text in ["one", "two"] { _ = send("ann", "SAY {text}") }
    _ = send("bo", "SAY oui")
    _ = send("zoe", "RENDER 1/ann/1 un")
    disconnect("zoe")

    expect receive("ivo") == """
      ASSIGNED 1 ann en>es
      TRANSLATE 1/ann/2 en>es two
      ASSIGNED 1 bo fr>en
      TRANSLATE 1/bo/1 fr>en oui
      """
    expect receive("mia") == "ASSIGNED 1 ann es>fr"
    expect receive("bo") == """
      LINE 1/ann/1 un
      CHAIN ann en>fr:?
      CHAIN bo fr>en:?
      CHAIN ann en>es:ivo es>fr:mia
      CHAIN bo fr>en:ivo
      """
  })
}

test "an interrupted call is served before an older one that hasn't begun" {
  with_server(() => {
    _ = start_call(("cy", "de"), ("di", "it"))
    _ = call_through([("zoe", "en>fr fr>en")])
    expect send("zoe", "QUIT") == "BYE quit"
    expect send("ivo", "INTERPRETER ivo de>it it>de en>fr") == "OK ivo\nASSIGNED 2 ann en>fr"
  })
}

test "two interrupted calls can each hold the interpreter that the other lacks" {
  with_server(() => {
    _ = call_through([("ivo", "en>fr"), ("jo", "fr>en")])
    interpreter("kim", "en>fr")
    interpreter("lea", "fr>en")
    _ = start_call(("cy", "en"), ("di", "fr"))
    _ = receive("lea")

    for name in ["jo", "kim"] { quit(name) }
    expect receive("ann") == "CHAIN bo fr>en:?"
    expect receive("cy") == "CHAIN cy en>fr:?"
    for name in ["ivo", "lea"] { expect receive(name) == "" }

    _ = send("cy", "HANGUP")
    expect receive("lea") == "ENDED 2 cy\nASSIGNED 1 bo fr>en"
  })
}

test "a like-for-like pair is found even if the first in line could take either seat" {
  with_server(() => {
    _ = call_through([("ivo", "en>es"), ("mia", "es>fr"), ("eve", "fr>en")])
    _ = send("ann", "SAY one")
    _ = send("ivo", "RENDER 1/ann/1 uno")
    for name in ["ivo", "mia"] { disconnect(name) }

    interpreter("abe", "en>de en>es es>fr")
    expect send("zoe", "INTERPRETER zoe en>es de>fr") == "OK zoe\nASSIGNED 1 ann en>es"
    expect receive("abe") == "ASSIGNED 1 ann es>fr\nTRANSLATE 1/ann/1 es>fr uno"
  })
}

test "an interpreter who is released goes to a call that's waiting" {
  with_server(() => {
    _ = call_through([("ivo", "en>es"), ("mia", "es>fr fr>es"), ("zoe", "fr>en")])
    _ = start_call(("cy", "es"), ("di", "fr"))
    _ = send("ann", "SAY one")
    _ = send("ivo", "RENDER 1/ann/1 uno")
    disconnect("ivo")
    interpreter("abe", "en>fr")

    expect receive("mia") == "TRANSLATE 1/ann/1 es>fr uno\nCHAIN ann en>es:? es>fr:mia"
    expect send("mia", "RENDER 1/ann/1 un")
      == "OK\nRELEASED 1 ann\nASSIGNED 2 cy es>fr\nASSIGNED 2 di fr>es"
    expect receive("abe") == "ASSIGNED 1 ann en>fr"
  })
}

test "lines that are spoken as an interpreter leaves reach the replacement once, in order" {
  with_server(() => {
    _ = call_through([("ivo", "en>fr fr>en"), ("zoe", "en>fr")])
    _ = send("ann", "SAY one")
    _ = simulate(
      only: [],
      () => tasks.all(
        () => send("ann", "SAY two\nSAY three"),
        () => send("ivo", "RENDER 1/ann/1 un\nQUIT"),
      ),
    )

    expect receive("zoe")
      == "ASSIGNED 1 ann en>fr\nTRANSLATE 1/ann/2 en>fr two\nTRANSLATE 1/ann/3 en>fr three"
  })
}

// ## A pair with an empty seat

test "the one of a pair who stays is told when the other seat is emptied, and when it's filled" {
  with_server(() => {
    speak_through_a_pair()
    quit("ivo")
    emptied = "CHAIN ann en>fr:? fr>sw:jo\nCHAIN bo sw>fr:jo fr>en:?"
    for name in ["ann", "bo", "jo"] { expect receive(name) == emptied }

    expect send("lea", "INTERPRETER lea en>fr fr>en")
      == "OK lea\nASSIGNED 1 ann en>fr\nASSIGNED 1 bo fr>en"
    filled = "CHAIN ann en>fr:lea fr>sw:jo\nCHAIN bo sw>fr:jo fr>en:lea"
    for name in ["ann", "bo", "jo"] { expect receive(name) == filled }
  })
}

// What Kim is sent as she takes over both of Ann's lines.
const kims_briefing =
  "ASSIGNED 1 ann en>sw\nTRANSLATE 1/ann/1 en>sw one\nTRANSLATE 1/ann/2 en>sw two"

test "a second interpreter who waits on an empty seat is released once another chain can be had" {
  with_server(() => {
    speak_through_a_pair()
    _ = send("jo", "ASK 1/ann/1 lequel?")
    quit("ivo")
    wait(1h)
    for name in ["ann", "bo", "jo"] {
      expect receive(name) == "CHAIN ann en>fr:? fr>sw:jo\nCHAIN bo sw>fr:jo fr>en:?"
    }

    expect send("kim", "INTERPRETER kim en>sw") == "OK kim\n{kims_briefing}"
    expect receive("jo") == "RELEASED 1 ann"
    for name in ["ann", "bo"] { expect receive(name) == "CHAIN ann en>sw:kim" }
    expect refusal("jo", "RENDER 1/ann/1 moja") == "not_yours"
    expect listing("ann", "SHOW 1/ann/1") == """
      OK
      ENTRY 1/ann/1 said ann en one
      ENTRY 1/ann/1 rendered ivo fr un
      ENTRY 1/ann/1 asked jo fr lequel?
      END
      """
  })
}

test "a question to a seat that's already empty lets another chain take over at once" {
  with_server(() => {
    speak_through_a_pair()
    interpreter("kim", "en>sw")
    quit("ivo")
    expect not receive("jo").contains("RELEASED")
    expect receive("kim") == ""

    expect send("jo", "ASK 1/ann/1 lequel?") == "OK\nRELEASED 1 ann"
    expect receive("kim") == kims_briefing
  })
}

test "a second interpreter who has asked about a later line stays until that line is next" {
  with_server(() => {
    speak_through_a_pair()
    interpreter("kim", "en>sw")
    _ = send("jo", "ASK 1/ann/2")
    quit("ivo")
    for name in ["bo", "jo"] { expect receive(name).ends_with("CHAIN bo sw>fr:jo fr>en:?") }

    expect send("jo", "RENDER 1/ann/1 moja") == "OK\nRELEASED 1 ann"
    expect receive("bo") == "LINE 1/ann/1 moja\nCHAIN ann en>sw:kim"
    expect receive("kim") == "ASSIGNED 1 ann en>sw\nTRANSLATE 1/ann/2 en>sw two"
  })
}

test "the seat that a question waits on is filled, even if one interpreter could do it all" {
  with_server(() => {
    speak_through_a_pair()
    interpreter("kim", "en>sw")
    interpreter("lea", "en>fr")
    _ = send("jo", "ASK 1/ann/1 lequel?")
    quit("ivo")

    expect receive("lea") == "ASSIGNED 1 ann en>fr\nQUESTION 1/ann/1 lequel?"
    expect receive("jo") == """
      CHAIN ann en>fr:? fr>sw:jo
      CHAIN bo sw>fr:jo fr>en:?
      CHAIN ann en>fr:lea fr>sw:jo
      """
    expect receive("kim") == ""
  })
}

test "a pair that takes over by another language is sent no question about the old one" {
  with_server(() => {
    speak_through_a_pair()
    interpreter("mia", "en>es")
    interpreter("ned", "es>sw")
    _ = send("jo", "ASK 1/ann/1 lequel?")
    _ = send("ivo", "ASK 1/ann/1 which?")
    quit("ivo")

    expect receive("jo").ends_with("\nRELEASED 1 ann")
    for name in ["ann", "bo"] {
      expect receive(name).ends_with("\nCHAIN ann en>es:mia es>sw:ned")
    }

    expect receive("mia") == """
      ASSIGNED 1 ann en>es
      TRANSLATE 1/ann/1 en>es one
      TRANSLATE 1/ann/2 en>es two
      ASKED 1/ann/1 which?
      """
    expect receive("ned") == "ASSIGNED 1 ann es>sw"
  })
}

test "until another chain can be had, whoever waits on an empty seat may still translate" {
  with_server(() => {
    speak_through_a_pair()
    _ = send("jo", "ASK 1/ann/1 lequel?")
    quit("ivo")
    for name in ["bo", "jo"] { _ = receive(name) }
    expect send("jo", "RENDER 1/ann/1 moja") == "OK"
    expect receive("bo") == "LINE 1/ann/1 moja"

    // She's working on the second line now.
    interpreter("kim", "en>sw")
    expect receive("jo") == ""
  })
}

test "if a chain turns up as a held-up interpreter translates, each line still arrives once" {
  with_server(() => {
    speak_through_a_pair()
    for id in ["1/ann/1", "1/ann/2"] { _ = send("jo", "ASK {id}") }
    quit("ivo")
    for name in ["bo", "jo"] { _ = receive(name) }
    (reply, _) = simulate(
      only: [],
      () => tasks.all(
        () => send("jo", "RENDER 1/ann/1 moja ya Jo"),
        () => send("kim", "INTERPRETER kim en>sw"),
      ),
    )

    for line in ["1/ann/1 moja ya Kim", "1/ann/2 mbili"] { _ = send("kim", "RENDER {line}") }
    first = if reply.lines().has("OK") { "moja ya Jo" } else { "moja ya Kim" }
    expect receive("bo").lines().filter(line => line.starts_with("LINE"))
      == ["LINE 1/ann/1 {first}", "LINE 1/ann/2 mbili"]
  })
}

// ## Naming the language

// Mia has two of Ann's lines to put into French when she's moved to a seat that writes German.
fn move_mia() {
  _ = call_through([("ivo", "en>es"), ("mia", "es>fr en>de"), ("oz", "fr>en")])
  _ = send("ann", "SAY hello\nSAY thanks")
  _ = send("ivo", "RENDER 1/ann/1 hola\nRENDER 1/ann/2 gracias")
  _ = send("mia", "ASK 1/ann/1 formal?")
  quit("ivo")
  expect send("zoe", "INTERPRETER zoe de>fr") == "OK zoe\nASSIGNED 1 ann de>fr"
  expect receive("mia").contains("\nRELEASED 1 ann\nASSIGNED 1 ann en>de\n")
}

test "an interpreter who is moved in the middle of a line has to name the new language once" {
  with_server(() => {
    move_mia()
    for id in ["1/ann/1", "1/ann/1:fr"] {
      expect refusal("mia", "RENDER {id} salut") == "wrong_language"
    }

    expect refusal("mia", "RENDER 1/ann/2 merci") == "not_next"
    expect send("mia", "RENDER 1/ann/1:de hallo") == "OK"
    expect receive("zoe") == "TRANSLATE 1/ann/1 de>fr hallo"
    expect send("mia", "RENDER 1/ann/2 danke") == "OK"
    expect send("zoe", "RENDER 1/ann/1 bonjour") == "TRANSLATE 1/ann/2 de>fr danke\nOK"
    expect listing("ann", "SHOW 1/ann/1") == """
      OK
      ENTRY 1/ann/1 said ann en hello
      ENTRY 1/ann/1 rendered ivo es hola
      ENTRY 1/ann/1 asked mia es formal?
      ENTRY 1/ann/1 rendered mia de hallo
      ENTRY 1/ann/1 rendered zoe fr bonjour
      END
      """
    expect not listing("ann", "SHOW 1/ann/2").contains("merci")
  })
}

test "any translation may name its language, which has to be its seat's" {
  with_server(() => {
    _ = call_through(just_ivo)
    _ = send("ann", "SAY one\nSAY two")
    _ = receive("ivo")
    expect refusal("ivo", "RENDER 1/ann/1:en one") == "wrong_language"
    expect refusal("ivo", "RENDER 1/ann/1: un") == "malformed"
    expect refusal("ivo", "RENDER 1/ann/2:en two") == "not_next"
    expect send("ivo", "RENDER 1/ann/1:FR un") == "OK"
    expect receive("bo") == "LINE 1/ann/1 un"
    expect refusal("ivo", "SHOW 1/ann/1:fr") == "malformed"
  })
}

test "having to name the language outlasts a change of partner, and passes to no replacement" {
  with_server(() => {
    move_mia()
    quit("zoe")
    _ = send("ned", "INTERPRETER ned de>fr")
    _ = receive("mia")
    expect refusal("mia", "RENDER 1/ann/1 salut") == "wrong_language"

    quit("mia")
    _ = send("namesake", "INTERPRETER mia es>fr en>de")
    expect send("namesake", "RENDER 1/ann/1 hallo") == "OK"
  })
}

// Mia has Ann's line to put into French when she's moved to a seat that writes Spanish, and has no
// lines. Zoe takes her old one.
fn move_mia_to_an_idle_seat() {
  _ = call_through([("ivo", "en>es"), ("mia", "es>fr en>es en>de"), ("oz", "fr>en")])
  _ = send("ann", "SAY one")
  _ = send("ivo", "RENDER 1/ann/1 uno")
  _ = send("mia", "ASK 1/ann/1")
  quit("ivo")
  _ = send("zoe", "INTERPRETER zoe es>fr")
  expect receive("mia").ends_with("\nRELEASED 1 ann\nASSIGNED 1 ann en>es\nQUESTION 1/ann/1")
}

test "somebody who is moved off a line has to name the language even if their new seat had none" {
  with_server(() => {
    move_mia_to_an_idle_seat()
    _ = send("ann", "SAY two")
    expect receive("mia") == "TRANSLATE 1/ann/2 en>es two"
    expect refusal("mia", "RENDER 1/ann/2 dos") == "wrong_language"
    expect send("mia", "RENDER 1/ann/2:es dos") == "OK"
  })
}

test "having to name the language doesn't outlast a second move that's made with no lines" {
  with_server(() => {
    move_mia_to_an_idle_seat()
    _ = send("zoe", "RENDER 1/ann/1 un")
    quit("zoe")
    _ = send("ned", "INTERPRETER ned de>fr")
    _ = send("ann", "SAY two")
    expect receive("mia").ends_with("\nASSIGNED 1 ann en>de\nTRANSLATE 1/ann/2 en>de two")
    expect send("mia", "RENDER 1/ann/2 zwei") == "OK"
    expect receive("ned") == "TRANSLATE 1/ann/2 de>fr zwei"
  })
}
