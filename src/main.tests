// These tests run the real main on a simulated network, disk and clock.
import tasks
import server/scenarios { close, send_sigterm, wait, write_bytes }

with scenarios

fn with_server(scenario: fn()) {
  scenarios.run(main, settings: ["--listen", "127.0.0.1:8090"], scenario)
}

// Writes to the named connection, which stays open, and returns the lines that arrive.
fn exchange(person: Str, text: Str) -> Text {
  write_bytes(person, text, 1s).bytes().utf8_lossy().trim_end()
}

fn send(person: Str, line: Str) -> Text { exchange(person, "{line}\n") }

fn receive(person: Str) -> Text { exchange(person, "") }

// Returns why a line was refused, or the whole reply if it wasn't.
fn refusal(person: Str, line: Str) -> Text {
  reply = send(person, line)
  if reply.words().list() is ["ERR", reason, ..] { reason } else { reply }
}

fn caller(name: Str, language: Str) { expect send(name, "CALLER {name} {language}") == "OK {name}" }

fn disconnect(person: Str) {
  close(person)
  wait(100ms)
}

// ## Dialing in

test "a name is held until its connection ends" {
  with_server(() => {
    caller("ann", "en")
    expect refusal("second", "INTERPRETER Ann en>fr") == "name_taken"
    disconnect("second")
    expect refusal("third", "CALLER ann fr") == "name_taken"

    disconnect("ann")
    expect send("fourth", "INTERPRETER ann en>fr") == "OK ann"
  })
}

test "when several people ask for a name at once, one gets it" {
  with_server(() => {
    replies = simulate(only: [], () => tasks.map_index(3, i => refusal("{i}", "CALLER ann en")))
    expect replies.sorted() == ["OK ann", "name_taken", "name_taken"]
  })
}

test "a bad first line closes the connection, and the lines after it aren't run" {
  with_server(() => {
    reply = write_bytes("stranger", "HELLO\nCALLER ann en\n", 1s)
    expect reply.bytes() == "ERR unknown there is no such command\n"
    expect reply.is_closed()
  })
}

test "a line that's too long ends the connection" {
  with_server(() => {
    caller("ann", "en")
    expect send("ann", "x".repeat(5_000)) == "BYE too_long"
  })
}

test "somebody who has dialed in may wait for hours, and is told of a shutdown" {
  with_server(() => {
    caller("ann", "en")
    wait(3h)
    send_sigterm()
    expect receive("ann") == "BYE shutdown"
  })
}

// ## Calls

test "a call rings, is answered, and ends for both when one hangs up" {
  with_server(() => {
    caller("ann", "en")
    caller("bo", "en")
    expect send("ann", "CALL bo") == "OK 1"
    expect receive("bo") == "RING ann en"
    expect send("bo", "ANSWER ann") == "OK\nCONNECTED 1 ann en"
    expect receive("ann") == "CONNECTED 1 bo en"

    expect send("bo", "HANGUP") == "OK\nENDED 1 bo"
    expect receive("ann") == "ENDED 1 bo"
    expect send("bo", "CALL ann") == "OK 2"
  })
}

test "a caller who leaves ends the call, and leaves nothing for the name's next holder" {
  with_server(() => {
    caller("ann", "en")
    caller("bo", "fr")
    expect send("ann", "CALL bo") == "OK 1"
    expect send("ann", "QUIT") == "BYE quit"
    expect receive("bo") == "RING ann en\nENDED 1 ann"
    expect send("another", "CALLER ann de") == "OK ann"
  })
}

test "only a free caller can be called, and only the one who was called can answer" {
  with_server(() => {
    for name in ["ann", "bo", "cy"] { caller(name, "en") }
    expect send("ivo", "INTERPRETER ivo en>fr") == "OK ivo"
    for name in ["ann", "ivo", "nobody"] { expect refusal("ann", "CALL {name}") == "absent" }
    for line in ["CALL ann", "HANGUP"] { expect refusal("ivo", line) == "callers_only" }
    expect refusal("ann", "HANGUP") == "no_call"
    expect refusal("ann", "DANCE") == "unknown"

    expect send("ann", "CALL bo") == "OK 1"
    expect receive("bo") == "RING ann en"
    expect refusal("ann", "CALL cy") == "on_call"
    expect refusal("cy", "CALL bo") == "busy"
    expect refusal("cy", "ANSWER ann") == "not_ringing"
    expect refusal("ann", "ANSWER ann") == "not_ringing"
    expect refusal("bo", "ANSWER cy") == "not_ringing"
  })
}

test "when two callers ring a third at once, one gets through" {
  with_server(() => {
    for name in ["ann", "bo", "cy"] { caller(name, "en") }
    replies = simulate(only: [], () => tasks.map(["ann", "bo"], name => refusal(name, "CALL cy")))
    expect replies.sorted() == ["OK 1", "busy"]
  })
}
