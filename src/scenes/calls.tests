// Making a call, and finding its chains.
import tasks
import server/scenarios
import ./helpers {
  call_through, caller, connect, interpreter, just_ivo, receive, refusal, send, with_server,
}

with scenarios

// ## Calls

test "a call rings, is answered, and ends for both when one hangs up" {
  with_server(() => {
    caller("ann", "en")
    caller("bo", "en")
    expect send("ann", "CALL bo") == "OK 1"
    expect receive("bo") == "RING ann en"
    reply = send("bo", "ANSWER ann")
    key = reply.last_bytes(32)
    expect reply == "OK\nCONNECTED 1 ann en {key}"
    expect receive("ann") == "CONNECTED 1 bo en {key}"

    expect send("bo", "HANGUP") == "OK\nENDED 1 bo"
    expect receive("ann") == "ENDED 1 bo"
    expect send("bo", "CALL ann") == "OK 2"
  })
}

test "a call that's declined ends for both callers, and no interpreter hears of it" {
  with_server(() => {
    interpreter("ivo", "en>fr fr>en")
    caller("ann", "en")
    caller("bo", "fr")
    expect send("ann", "CALL bo") == "OK 1"
    expect send("bo", "HANGUP") == "RING ann en\nOK\nENDED 1 bo"
    expect receive("ann") == "ENDED 1 bo"
    expect receive("ivo") == ""

    expect refusal("bo", "ANSWER ann") == "not_ringing"
    expect send("ann", "CALL bo") == "OK 2"
  })
}

test "a caller who leaves ends the call, and leaves nothing for the name's next holder" {
  with_server(() => {
    caller("ann", "en")
    caller("bo", "fr")
    expect send("ann", "CALL bo") == "OK 1"
    expect send("ann", "QUIT") == "BYE quit"
    expect receive("bo") == "RING ann en\nENDED 1 ann"
    expect send("another", "CALLER ann de") == "OK ann"
  })
}

test "only a free caller can be called, and only the one who was called can answer" {
  with_server(() => {
    for name in ["ann", "bo", "cy"] { caller(name, "en") }
    expect send("ivo", "INTERPRETER ivo en>fr") == "OK ivo"
    for name in ["ann", "ivo", "nobody"] { expect refusal("ann", "CALL {name}") == "absent" }
    for line in ["CALL ann", "HANGUP"] { expect refusal("ivo", line) == "callers_only" }
    expect refusal("ann", "HANGUP") == "no_call"
    expect refusal("ann", "DANCE") == "unknown"

    expect send("ann", "CALL bo") == "OK 1"
    expect receive("bo") == "RING ann en"
    expect refusal("ann", "CALL cy") == "on_call"
    expect refusal("cy", "CALL bo") == "busy"
    expect refusal("cy", "ANSWER ann") == "not_ringing"
    expect refusal("ann", "ANSWER ann") == "not_ringing"
    expect refusal("bo", "ANSWER cy") == "not_ringing"
  })
}

test "when two callers ring a third at once, one gets through" {
  with_server(() => {
    for name in ["ann", "bo", "cy"] { caller(name, "en") }
    replies = simulate(only: [], () => tasks.map(["ann", "bo"], name => refusal(name, "CALL cy")))
    expect replies.sorted() == ["OK 1", "busy"]
  })
}

// ## Interpreting

test "each direction gets its own shortest chain" {
  with_server(() => {
    call = call_through([("ivo", "en>es"), ("mia", "es>fr fr>es"), ("zoe", "fr>en")])
    expect call.briefings == ["ASSIGNED 1 ann en>es", "ASSIGNED 1 ann es>fr", "ASSIGNED 1 bo fr>en"]

    expect send("ann", "SAY Is the box sealed?") == "OK 1/ann/1"
    expect receive("ivo") == "TRANSLATE 1/ann/1 en>es Is the box sealed?"
    expect send("ivo", "RENDER 1/ann/1 ¿Está sellada la urna?") == "OK"
    expect receive("mia") == "TRANSLATE 1/ann/1 es>fr ¿Está sellada la urna?"
    expect send("mia", "RENDER 1/ann/1 L'urne est-elle scellée ?") == "OK"
    expect receive("bo") == "LINE 1/ann/1 L'urne est-elle scellée ?"

    expect send("bo", "SAY Oui.") == "OK 1/bo/1"
    expect receive("zoe") == "TRANSLATE 1/bo/1 fr>en Oui."
    expect send("zoe", "RENDER 1/bo/1 Yes.") == "OK"
    expect receive("ann") == "DELIVERED 1/ann/1\nLINE 1/bo/1 Yes."
  })
}

test "one interpreter takes both directions if they can, and the next call goes to another" {
  with_server(() => {
    call = call_through([("abe", "en>fr"), ("ivo", "en>fr fr>en"), ("zoe", "en>fr fr>en")])
    expect call.briefings == ["", "ASSIGNED 1 ann en>fr\nASSIGNED 1 bo fr>en", ""]

    _ = send("ann", "HANGUP")
    expect receive("bo") == "ENDED 1 ann"
    _ = connect("ann", "bo")
    expect receive("zoe") == "ASSIGNED 2 ann en>fr\nASSIGNED 2 bo fr>en"
  })
}

test "a pair takes both directions if they can, and leaves a third interpreter free" {
  with_server(() => {
    call = call_through([("ivo", "en>es es>en"), ("mia", "fr>ru es>fr fr>es"), ("zoe", "ru>en")])
    expect call.briefings == [
      "ASSIGNED 1 ann en>es\nASSIGNED 1 bo es>en",
      "ASSIGNED 1 ann es>fr\nASSIGNED 1 bo fr>es",
      "",
    ]
  })
}

test "a new call holds nobody until it can have both chains" {
  with_server(() => {
    interpreter("ivo", "en>fr")
    caller("ann", "en")
    caller("bo", "fr")
    expect send("ann", "CALL bo") == "OK 1"
    expect refusal("ann", "SAY too soon") == "no_call"
    _ = send("bo", "ANSWER ann")
    expect receive("ann").ends_with("\nCHAIN ann en>fr:?\nCHAIN bo fr>en:?")
    expect send("ann", "SAY Hello?") == "OK 1/ann/1"
    expect receive("ivo") == ""

    expect send("zoe", "INTERPRETER zoe fr>en") == "OK zoe\nASSIGNED 1 bo fr>en"
    expect receive("ivo") == "ASSIGNED 1 ann en>fr\nTRANSLATE 1/ann/1 en>fr Hello?"
    expect receive("ann") == "CHAIN ann en>fr:ivo\nCHAIN bo fr>en:zoe"
  })
}

test "a language with a region is another language, which can take a second interpreter" {
  with_server(() => {
    interpreter("ivo", "en>pt pt>en")
    caller("ann", "en")
    caller("bo", "pt-BR")
    _ = send("ann", "CALL bo")
    _ = send("bo", "ANSWER ann")
    expect receive("ann").lines()[1..] == ["CHAIN ann en>pt-br:?", "CHAIN bo pt-br>en:?"]
    expect receive("ivo") == ""

    _ = send("mia", "INTERPRETER mia pt>PT-BR pt-br>pt")
    expect receive("ann") == "CHAIN ann en>pt:ivo pt>pt-br:mia\nCHAIN bo pt-br>pt:mia pt>en:ivo"
  })
}

test "a hang-up names the lines that were lost, and a late translation can't join the next call" {
  with_server(() => {
    _ = call_through(just_ivo)
    expect send("ann", "SAY A secret.") == "OK 1/ann/1"
    expect send("ann", "HANGUP") == "OK\nUNDELIVERED 1/ann/1\nENDED 1 ann"
    expect receive("bo") == "UNDELIVERED 1/ann/1\nENDED 1 ann"

    caller("cy", "fr")
    _ = connect("ann", "cy")
    expect send("ann", "SAY Hello.") == "OK 2/ann/1"
    _ = receive("ivo")
    expect refusal("ivo", "RENDER 1/ann/1 Un secret.") == "not_yours"
    expect refusal("ivo", "SAY Bonjour.") == "callers_only"
    expect refusal("bo", "RENDER 2/ann/1 Bonjour.") == "no_call"
    expect receive("cy") == ""
  })
}

test "when two calls are answered at once, one waits for the other's interpreter" {
  with_server(() => {
    interpreter("ivo", "en>fr fr>en")
    for i in 1..=2 {
      caller("en-{i}", "en")
      caller("fr-{i}", "fr")
      expect send("en-{i}", "CALL fr-{i}") == "OK {i}"
    }

    _ = simulate(only: [], () => tasks.map([1, 2], i => send("fr-{i}", "ANSWER en-{i}")))
    duties = [1, 2].map(i => "ASSIGNED {i} en-{i} en>fr\nASSIGNED {i} fr-{i} fr>en")
    first = duties.find(receive("ivo")) else panic("ivo should be on just one call")
    _ = send("en-{first + 1}", "HANGUP")
    expect receive("ivo") == "ENDED {first + 1} en-{first + 1}\n{duties[1 - first]}"
  })
}
