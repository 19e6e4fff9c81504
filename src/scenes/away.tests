// A caller who has a pass, and loses their connection.
import server/scenarios { wait, write_bytes }
import ./helpers {
  call_through, call_with_pass, caller, connect, disconnect, drop_ann, interpreter, just_ivo,
  listing, pass_for, quit, receive, refusal, send, with_server,
}

with scenarios

// ## The pass

test "each caller's pass is their own, and the same until the call ends" {
  with_server(() => {
    key = call_through(just_ivo).key
    pass = pass_for("ann")
    expect pass.size == 32 and pass.bytes.all(byte => byte is '0'..='9' | 'a'..='f')
    expect Set.of([key, pass, pass_for("bo")]).size == 3
    expect pass_for("ann") == pass
    expect listing("bo", "RECORD {key}") == "OK 1 ann en bo fr\nEND"

    _ = send("ann", "HANGUP")
    _ = receive("bo")
    _ = connect("ann", "bo")
    expect pass_for("ann") != pass
  })
}

test "only a caller on an answered call can have a pass" {
  with_server(() => {
    _ = call_through(just_ivo)
    interpreter("zoe", "en>de")
    for name in ["ivo", "zoe"] { expect refusal(name, "PASS") == "callers_only" }

    for name in ["cy", "di"] { caller(name, "en") }
    expect refusal("cy", "PASS") == "no_call"
    expect send("cy", "CALL di") == "OK 2"
    _ = receive("di")
    for name in ["cy", "di"] { expect refusal(name, "PASS") == "no_call" }
  })
}

// ## Away

test "an away caller keeps their name and their interpreter, until the other caller leaves" {
  with_server(() => {
    _ = call_with_pass()
    drop_ann()
    expect refusal("other", "CALLER ann en") == "name_taken"
    caller("cy", "en")
    caller("di", "fr")
    expect refusal("cy", "CALL ann") == "busy"
    _ = connect("cy", "di")
    expect receive("ivo") == ""

    disconnect("bo")
    expect receive("ivo") == "ENDED 1 bo\nASSIGNED 2 cy en>fr\nASSIGNED 2 di fr>en"
    caller("ann", "en")
  })
}

test "a line for an away caller is held, and is lost if the call ends" {
  with_server(() => {
    (key, _) = call_with_pass()
    drop_ann()
    for text in ["un", "deux"] { _ = send("bo", "SAY {text}") }
    expect send("ivo", "RENDER 1/bo/1 one").ends_with("OK")
    expect send("bo", "HANGUP") == "OK\nUNDELIVERED 1/bo/1\nUNDELIVERED 1/bo/2\nENDED 1 bo"

    caller("ann", "en")
    expect listing("ann", "RECORD {key}") == """
      OK 1 ann en bo fr
      ENTRY 1/bo/1 said bo fr un
      ENTRY 1/bo/2 said bo fr deux
      ENTRY 1/bo/1 rendered ivo en one
      END
      """
  })
}

test "held lines count among the fifty" {
  with_server(() => {
    _ = call_with_pass()
    drop_ann()
    for number in 1..=50 { expect send("bo", "SAY encore") == "OK 1/bo/{number}" }
    for number in 1..=20 {
      expect send("ivo", "RENDER 1/bo/{number} again").ends_with("OK")
    }

    expect refusal("bo", "SAY trop") == "backlog"
  })
}

test "a caller with a pass who quits has left, even if they don't wait for the goodbye" {
  with_server(() => {
    _ = call_with_pass()
    if each(true, false) { quit("ann") } else { _ = write_bytes("ann", "QUIT\n", 0s) }
    disconnect("ann")
    for name in ["bo", "ivo"] { expect receive(name) == "ENDED 1 ann" }
  })
}

test "a caller with a pass is away if the relay drops them" {
  with_server(() => {
    _ = call_with_pass()
    _ = write_bytes("ann", each("x".repeat(5_000), "x".repeat(10_097), "SAY half a"), 0s)
    wait(61s)
    expect receive("ann") == "BYE silent"
    expect receive("bo") == "AWAY 1 ann"
  })
}

test "a pass from an earlier call keeps nobody's place" {
  with_server(() => {
    _ = call_with_pass()
    _ = send("ann", "HANGUP")
    _ = receive("bo")
    _ = connect("ann", "bo")
    disconnect("ann")
    expect receive("bo") == "ENDED 2 ann"
  })
}

test "an interpreter who joins is told once of each caller who is away" {
  with_server(() => {
    _ = call_with_pass()
    _ = pass_for("bo")
    for name in ["bo", "ann", "ivo"] { disconnect(name) }
    expect send("mia", "INTERPRETER mia en>fr fr>es")
      == "OK mia\nASSIGNED 1 ann en>fr\nAWAY 1 ann\nAWAY 1 bo"
    expect send("ned", "INTERPRETER ned es>en")
      == "OK ned\nASSIGNED 1 bo es>en\nAWAY 1 ann\nAWAY 1 bo"
    expect receive("mia") == "ASSIGNED 1 bo fr>es"
  })
}

test "after three minutes away, and no sooner, a caller has left" {
  with_server(() => {
    _ = call_with_pass()
    wait(each(0s, 100s, 179s))  // It makes no difference how long the relay has been idle.
    drop_ann()
    _ = send("bo", "SAY un")
    _ = send("ivo", "RENDER 1/bo/1 one")
    wait(2m + 57s)
    expect receive("bo") == ""
    wait(2s)
    expect receive("bo") == "UNDELIVERED 1/bo/1\nENDED 1 ann"
    expect receive("ivo") == "ENDED 1 ann"
    caller("ann", "en")
  })
}

test "if both callers are away, the call ends when the first has left, and frees both names" {
  with_server(() => {
    _ = call_with_pass()
    _ = pass_for("bo")
    disconnect("bo")
    wait(1m)
    disconnect("ann")
    wait(2m)
    expect receive("ivo") == "AWAY 1 bo\nAWAY 1 ann\nENDED 1 bo"

    // The time of the second doesn't run out on the name's next holder.
    _ = call_through([], bo_speaks: "en")
    wait(5m)
    expect send("ann", "SAY still here") == "OK 2/ann/1\nDELIVERED 2/ann/1"
  })
}
