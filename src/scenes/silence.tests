// When an interpreter's five minutes run.
import server/scenarios { wait }
import ./helpers {
  call_through, call_with_pass, disconnect, drop_ann, expect_drop_in_five_minutes, interpreter,
  just_ivo, receive, refusal, replace_asker, send, speak_through_a_pair, start_call, with_server,
}

with scenarios

// ## Time to translate

test "an interpreter who sits silently on a line for five minutes is replaced" {
  with_server(() => {
    _ = call_through([("ivo", "en>fr fr>en"), ("zoe", "en>fr")])
    wait(2h)  // Silence doesn't count while there's nothing to translate.
    _ = send("ann", "SAY one")
    wait(4m)
    expect send("ivo", "PING") == "TRANSLATE 1/ann/1 en>fr one\nOK"

    wait(4m)
    _ = send("ann", "SAY two")
    wait(50s)
    expect receive("zoe") == ""
    wait(20s)
    expect receive("ivo") == "TRANSLATE 1/ann/2 en>fr two\nBYE silent"
    expect receive("zoe")
      == "ASSIGNED 1 ann en>fr\nTRANSLATE 1/ann/1 en>fr one\nTRANSLATE 1/ann/2 en>fr two"
  })
}

test "an interpreter's five minutes carry over to their next call" {
  with_server(() => {
    _ = call_through(just_ivo)
    _ = start_call(("cy", "en"), ("di", "fr"))
    _ = send("cy", "SAY two")
    _ = send("ann", "SAY one")
    wait(4m)
    _ = send("ann", "HANGUP")

    wait(55s)
    expect receive("ivo").ends_with("\nTRANSLATE 2/cy/1 en>fr two\nASSIGNED 2 di fr>en")
    wait(5s)
    expect receive("ivo") == "BYE silent"
  })
}

test "an interpreter's five minutes don't run while they wait for an explanation" {
  with_server(() => {
    _ = call_through(just_ivo)
    _ = send("ann", "SAY one")
    _ = send("ivo", "ASK 1/ann/1")
    wait(1h)
    _ = send("ann", "EXPLAIN 1/ann/1 the number")
    wait(4m)
    expect receive("ivo") == "EXPLANATION 1/ann/1 the number"
    wait(2m)
    expect receive("ivo") == "BYE silent"
  })
}

test "somebody else's question doesn't stop a replacement's five minutes" {
  with_server(() => {
    _ = replace_asker()
    wait(4m)
    expect receive("zoe") == ""
    wait(2m)
    expect receive("zoe") == "BYE silent"
  })
}

test "a replacement who needs the explanation too can take the question over, and wait for it" {
  with_server(() => {
    _ = replace_asker()
    expect send("zoe", "ASK 1/ann/1 One of what?") == "OK"
    expect refusal("zoe", "ASK 1/ann/1") == "already_asked"
    expect receive("ann") == "QUESTION 1/ann/1 One of what?"

    wait(1h)
    expect send("ann", "EXPLAIN 1/ann/1 One box.") == "OK"
    expect receive("zoe") == "EXPLANATION 1/ann/1 One box."
    expect refusal("ann", "EXPLAIN 1/ann/1 One box.") == "no_question"
  })
}

// Ivo asks about Ann's line and leaves, and then somebody dials in under the same name.
fn replace_asker_with_namesake() {
  _ = call_through([("ivo", "en>fr"), ("mia", "fr>en")])
  _ = send("ann", "SAY one")
  _ = send("ivo", "ASK 1/ann/1 One what?")
  disconnect("ivo")
  expect send("namesake", "INTERPRETER ivo en>fr").ends_with("\nASKED 1/ann/1 One what?")
}

test "a replacement's five minutes run even if they have the asker's name" {
  with_server(() => {
    replace_asker_with_namesake()
    wait(6m)
    expect receive("namesake") == "BYE silent"
  })
}

test "a replacement who has the asker's name can take the question over" {
  with_server(() => {
    replace_asker_with_namesake()
    expect send("namesake", "ASK 1/ann/1 One of what?") == "OK"
    expect receive("ann").ends_with("\nQUESTION 1/ann/1 One of what?")
  })
}

// Ann says "one" to Bo through Ivo, and Kim is free to take his place.
fn speak_with_a_standby() {
  _ = call_through(just_ivo)
  interpreter("kim", "en>fr fr>en")
  _ = send("ann", "SAY one")
}

test "a question about a finished line doesn't stop the five minutes, and stays open" {
  with_server(() => {
    speak_with_a_standby()
    _ = send("ivo", "ASK 1/ann/1 which?")
    _ = send("ivo", "RENDER 1/ann/1 un")
    _ = send("ann", "SAY two")
    expect receive("ivo") == "TRANSLATE 1/ann/2 en>fr two"

    expect_drop_in_five_minutes("ivo")
    expect receive("kim") == """
      ASSIGNED 1 ann en>fr
      TRANSLATE 1/ann/2 en>fr two
      ASKED 1/ann/1 which?
      ASSIGNED 1 bo fr>en
      """
  })
}

test "a question about a later line doesn't stop the five minutes" {
  with_server(() => {
    speak_with_a_standby()
    _ = send("ann", "SAY two")
    expect send("ivo", "ASK 1/ann/2").ends_with("OK")
    expect_drop_in_five_minutes("ivo")
  })
}

test "a question stops the five minutes once its line is next, until it's explained" {
  with_server(() => {
    speak_with_a_standby()
    _ = send("ann", "SAY two")
    _ = send("ivo", "ASK 1/ann/2")
    expect send("ivo", "RENDER 1/ann/1 un") == "OK"
    wait(1h)
    for name in ["ivo", "kim"] { expect receive(name) == "" }

    _ = send("ann", "EXPLAIN 1/ann/2 the number")
    expect receive("ivo") == "EXPLANATION 1/ann/2 the number"
    expect_drop_in_five_minutes("ivo")
  })
}

test "being held up in one direction doesn't stop the five minutes in the other" {
  with_server(() => {
    speak_with_a_standby()
    _ = send("ivo", "ASK 1/ann/1")
    wait(1h)
    _ = send("bo", "SAY oui")
    expect receive("ivo") == "TRANSLATE 1/bo/1 fr>en oui"
    expect_drop_in_five_minutes("ivo")
  })
}

test "an interpreter's five minutes run while a caller is away" {
  with_server(() => {
    _ = call_with_pass()
    _ = send("bo", "SAY un")
    wait(4m)
    drop_ann()
    wait(1m)
    expect receive("ivo") == "BYE silent"
    expect receive("bo") == "CHAIN ann en>fr:?\nCHAIN bo fr>en:?"
  })
}

// ## Time for the first of a pair to explain

// Ivo has translated Ann's line for Mia, who asks about it a minute later. Kim is free.
fn question_the_first_of_a_pair() {
  _ = call_through([("ivo", "en>es es>en"), ("mia", "es>fr fr>es")])
  interpreter("kim", "en>fr fr>en")
  _ = send("ann", "SAY one")
  _ = send("ivo", "RENDER 1/ann/1 uno")
  wait(1m)
  _ = send("mia", "ASK 1/ann/1 cuál?")
  expect receive("ivo") == "QUESTION 1/ann/1 cuál?"
}

test "the first of a pair who is silent for five minutes while the second is held up is replaced" {
  with_server(() => {
    question_the_first_of_a_pair()
    if each(false, true) {
      wait(4m)
      expect send("ivo", "PING") == "OK"
    }

    expect_drop_in_five_minutes("ivo")
    expect receive("kim").contains("TRANSLATE 1/ann/1 en>fr one")
  })
}

test "the first of a pair who passes the question back has five minutes from the explanation" {
  with_server(() => {
    question_the_first_of_a_pair()
    expect send("ivo", "ASK 1/ann/1 which?") == "OK"
    wait(1h)
    expect send("ann", "EXPLAIN 1/ann/1 the number") == "QUESTION 1/ann/1 which?\nOK"
    expect receive("ivo") == "EXPLANATION 1/ann/1 the number"
    expect_drop_in_five_minutes("ivo")
  })
}

test "the first of a pair's time stops once the second translates the line anyway" {
  with_server(() => {
    question_the_first_of_a_pair()
    wait(1m)
    expect send("mia", "RENDER 1/ann/1 un") == "OK"
    wait(1h)
    for name in ["ivo", "kim"] { expect receive(name) == "" }
  })
}

test "the first of a pair's time starts when the line in question is next, though they aren't told" {
  with_server(() => {
    speak_through_a_pair()
    _ = send("jo", "ASK 1/ann/2")
    wait(4m)
    expect receive("ivo") == "QUESTION 1/ann/2"
    expect send("jo", "RENDER 1/ann/1 moja") == "OK"
    expect_drop_in_five_minutes("ivo")
  })
}

// Only the change in being awaited wakes Ivo's connection in the next two tests. Keep their first
// waits short, since after a minute it wakes anyway, and they'd pass without that.
test "the first of a pair who has only been reading is timed from the second's translation" {
  with_server(() => {
    _ = call_through([("ivo", "en>es es>en"), ("mia", "es>fr fr>es")])
    _ = send("ann", "SAY one\nSAY two")
    _ = send("ivo", "RENDER 1/ann/1 uno\nRENDER 1/ann/2 dos")
    _ = send("mia", "ASK 1/ann/2")
    expect receive("ivo") == "QUESTION 1/ann/2"
    wait(10s)
    expect send("mia", "RENDER 1/ann/1 un") == "OK"
    expect_drop_in_five_minutes("ivo")
  })
}

test "the first of a pair who has only been reading is let off by the second's translation" {
  with_server(() => {
    speak_through_a_pair()
    _ = send("jo", "ASK 1/ann/1")
    expect receive("ivo") == "QUESTION 1/ann/1"
    wait(10s)
    expect send("jo", "RENDER 1/ann/1 moja\nRENDER 1/ann/2 mbili") == "OK\nOK"
    wait(6m)
    expect send("ivo", "PING") == "OK"
  })
}
