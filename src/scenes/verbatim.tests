// Lines that are sent to no interpreter.
import tasks
import server/scenarios { power_loss, start }
import ./helpers {
  call_through, caller, disconnect, just_ivo, listing, numbered_lines, one_to, pass_for, receive,
  refusal, send, with_server,
}

with scenarios

test "a verbatim line goes past the interpreter, and takes the next number" {
  with_server(() => {
    _ = call_through(just_ivo)
    expect send("ann", "VERBATIM 315") == "OK 1/ann/1\nDELIVERED 1/ann/1"
    expect receive("bo") == "LINE 1/ann/1 315"
    expect receive("ivo") == ""
    expect refusal("ivo", "RENDER 1/ann/1 350") == "not_next"
    expect send("ann", "SAY 316") == "OK 1/ann/2"
    expect receive("ivo") == "TRANSLATE 1/ann/2 en>fr 316"
  })
}

test "a verbatim line is delivered while the call is waiting for its interpreters" {
  with_server(() => {
    _ = call_through([])
    expect send("bo", "VERBATIM N'Guessan Kouamé") == "OK 1/bo/1\nDELIVERED 1/bo/1"
    expect receive("ann") == "LINE 1/bo/1 N'Guessan Kouamé"
    _ = send("bo", "SAY bonjour")
    expect send("ivo", "INTERPRETER ivo en>fr fr>en")
      == "OK ivo\nASSIGNED 1 ann en>fr\nASSIGNED 1 bo fr>en\nTRANSLATE 1/bo/2 fr>en bonjour"
  })
}

test "a verbatim line goes past a pair, and has one entry, which outlasts a restart" {
  with_server(() => {
    key = call_through([("mia", "en>es"), ("ned", "es>fr"), ("oz", "fr>en")]).key
    _ = send("ann", "SAY Station")
    _ = send("mia", "RENDER 1/ann/1 Mesa")
    _ = send("ned", "RENDER 1/ann/1 Bureau")
    expect receive("bo") == "LINE 1/ann/1 Bureau"
    _ = receive("oz")

    _ = send("ann", "VERBATIM PS-0417/B")
    expect receive("bo") == "LINE 1/ann/2 PS-0417/B"
    for name in ["mia", "ned", "oz"] { expect receive(name) == "" }
    record = """
      OK 1 ann en bo fr
      ENTRY 1/ann/1 said ann en Station
      ENTRY 1/ann/1 rendered mia es Mesa
      ENTRY 1/ann/1 rendered ned fr Bureau
      ENTRY 1/ann/2 verbatim ann en PS-0417/B
      END
      """
    expect listing("ann", "RECORD {key}") == record

    power_loss()
    start([])
    expect send("later", "CALLER cy de") == "OK cy"
    expect listing("later", "RECORD {key}") == record
  })
}

test "a question about a verbatim line travels along the chain" {
  with_server(() => {
    _ = call_through(just_ivo)
    _ = send("ann", "VERBATIM 315")
    expect send("bo", "ASK 1/ann/1 de quoi ?") == "LINE 1/ann/1 315\nOK"
    expect receive("ivo") == "QUESTION 1/ann/1 de quoi ?"
    expect listing("ivo", "SHOW 1/ann/1")
      == "OK\nENTRY 1/ann/1 verbatim ann en 315\nENTRY 1/ann/1 asked bo fr de quoi ?\nEND"

    expect send("ivo", "ASK 1/ann/1 of what?") == "OK"
    expect receive("ann") == "QUESTION 1/ann/1 of what?"
    expect send("ann", "EXPLAIN 1/ann/1 ballots") == "OK"
    expect receive("ivo") == "EXPLANATION 1/ann/1 ballots"
    expect send("ivo", "EXPLAIN 1/ann/1 bulletins") == "OK"
    expect receive("bo") == "EXPLANATION 1/ann/1 bulletins"
  })
}

test "verbatim lines are held for an away caller, count among the fifty, and come on a REJOIN" {
  with_server(() => {
    key = call_through(just_ivo).key
    pass = pass_for("bo")
    disconnect("bo")
    expect receive("ann") == "AWAY 1 bo"
    for number in 1..=50 {
      expect send("ann", "VERBATIM {number}") == "OK 1/ann/{number}"
    }

    expect refusal("ann", "VERBATIM 51") == "backlog"

    chains = "CHAIN ann en>fr:ivo\nCHAIN bo fr>en:ivo"
    expect send("bo", "REJOIN {pass} 0")
      == "OK 1 bo 0 0\nCONNECTED 1 ann en {key}\n{chains}\n{numbered_lines("ann", 1, 50)}"
    receipts = one_to(50).map(number => "DELIVERED 1/ann/{number}")
    expect receive("ann") == "BACK 1 bo\n{receipts.join("\n")}"
  })
}

test "a direction override reaches the listener and the record" {
  with_server(() => {
    _ = call_through([])
    _ = send("ann", "VERBATIM \u{202e}315")
    expect receive("bo") == "LINE 1/ann/1 \u{202e}315"
    expect listing("bo", "SHOW 1/ann/1") == "OK\nENTRY 1/ann/1 verbatim ann en \u{202e}315\nEND"
  })
}

test "VERBATIM is refused just as SAY is" {
  with_server(() => {
    _ = call_through(just_ivo)
    verb = each("SAY", "VERBATIM")
    for name in ["cy", "di"] { caller(name, "en") }
    expect refusal("ivo", "{verb} 315") == "callers_only"
    expect refusal("cy", "{verb} 315") == "no_call"
    expect send("cy", "CALL di") == "OK 2"
    expect refusal("cy", "{verb} 315") == "no_call"
    expect refusal("ann", verb) == "malformed"
    expect refusal("ann", "{verb} {"1".repeat(2_001)}") == "too_long"
    expect send("ann", "{verb} {"1".repeat(2_000)}").lines()[0] == "OK 1/ann/1"
  })
}

test "the record tells a verbatim line from a said one, even if the callers share a language" {
  with_server(() => {
    key = call_through([], bo_speaks: "en").key
    _ = send("ann", "SAY 315\nVERBATIM 315")
    expect receive("bo") == "LINE 1/ann/1 315\nLINE 1/ann/2 315"
    expect listing("bo", "RECORD {key}")
      == "OK 1 ann en bo en\nENTRY 1/ann/1 said ann en 315\nENTRY 1/ann/2 verbatim ann en 315\nEND"
  })
}

test "a verbatim line doesn't overtake one that's being translated, and is lost with it" {
  with_server(() => {
    _ = call_through(just_ivo)
    expect send("ann", "SAY Spoiled:\nVERBATIM 315\nSAY Blank:\nVERBATIM 12")
      == "OK 1/ann/1\nOK 1/ann/2\nOK 1/ann/3\nOK 1/ann/4"
    expect receive("ivo") == "TRANSLATE 1/ann/1 en>fr Spoiled:\nTRANSLATE 1/ann/3 en>fr Blank:"

    // The other direction has nothing to wait for.
    expect send("bo", "VERBATIM 7") == "OK 1/bo/1\nDELIVERED 1/bo/1"
    expect send("ivo", "RENDER 1/ann/1 Nuls :") == "OK"
    expect receive("bo") == "LINE 1/ann/1 Nuls :\nLINE 1/ann/2 315"
    expect receive("ann") == "LINE 1/bo/1 7\nDELIVERED 1/ann/1\nDELIVERED 1/ann/2"
    expect send("ann", "HANGUP") == "OK\nUNDELIVERED 1/ann/3\nUNDELIVERED 1/ann/4\nENDED 1 ann"
  })
}

test "a verbatim line that's sent as the one before it is translated arrives once, after it" {
  with_server(() => {
    _ = call_through(just_ivo)
    _ = send("ann", "SAY Spoiled:")
    _ = simulate(
      only: [],
      () => tasks.all(
        () => send("ann", "VERBATIM 315"),
        () => send("ivo", "RENDER 1/ann/1 Nuls :"),
      ),
    )

    expect receive("bo") == "LINE 1/ann/1 Nuls :\nLINE 1/ann/2 315"
    expect receive("ivo") == ""
  })
}
