// What the record has, who may read it, and what it outlasts.
import server/scenarios { power_loss, set_disk_fault, start, wait, write_bytes }
import ./helpers {
  call_through, caller, connect, disconnect, interpreter, just_ivo, listing, receive, refusal, send,
  with_server,
}

with scenarios

test "the record has each line at every stage, and outlasts a power failure" {
  with_server(() => {
    key = call_through(just_ivo).key
    for text in ["one", "two", "three"] { _ = send("ann", "SAY {text}") }
    _ = send("ivo", "RENDER 1/ann/1 un")
    disconnect("ivo")
    interpreter("abe", "en>es")
    _ = send("mia", "INTERPRETER mia es>fr")
    _ = send("abe", "RENDER 1/ann/2 dos")
    _ = send("mia", "RENDER 1/ann/2 deux")

    power_loss()
    start([])
    expect send("later", "CALLER cy de") == "OK cy"
    expect listing("later", "RECORD {key}") == """
      OK 1 ann en bo fr
      ENTRY 1/ann/1 said ann en one
      ENTRY 1/ann/2 said ann en two
      ENTRY 1/ann/3 said ann en three
      ENTRY 1/ann/1 rendered ivo fr un
      ENTRY 1/ann/2 rendered abe es dos
      ENTRY 1/ann/2 rendered mia fr deux
      END
      """
    expect send("later", "RECORD {key}").contains("ENTRY 1/ann/1 2027-03-01T09:00:")

    // Names are free again after a restart, but a call's number is never reused.
    expect send("again", "CALLER ann en") == "OK ann"
    expect send("again", "CALL cy") == "OK 2"
  })
}

test "those on a call can see a line's stages, and others need the key" {
  with_server(() => {
    key = call_through(just_ivo).key
    for text in ["one", "two"] { _ = send("ann", "SAY {text}") }
    _ = send("ivo", "RENDER 1/ann/1 un")
    for name in ["ann", "bo", "ivo"] {
      expect listing(name, "SHOW 1/ann/1")
        == "OK\nENTRY 1/ann/1 said ann en one\nENTRY 1/ann/1 rendered ivo fr un\nEND"
    }

    for name in ["cy", "di"] { caller(name, "en") }
    expect refusal("cy", "SHOW 1/ann/1") == "no_call"
    expect connect("cy", "di") != key
    expect refusal("cy", "SHOW 1/ann/1") == "not_yours"
    for guess in ["1", key.first_bytes(31)] {
      expect refusal("cy", "RECORD {guess}") == "no_record"
    }
  })
}

test "a line that hasn't been spoken has no entries" {
  with_server(() => {
    _ = call_through([])
    _ = send("ann", "VERBATIM 315")
    expect listing("bo", "SHOW 1/ann/2") == "OK\nEND"
  })
}

// Each outsider tries every way to read or change the lines of call 1. Returns all that they get.
fn pry(outsiders: [Str], guess: Str) -> List<Text> {
  var requests: List<Text> = ["RECORD {guess}", "CALL bo", "ANSWER ann", "SHOW 2/ann/1"]
  for id in ["1/ann/1", "1/ann/2", "1/bo/1"] {
    requests.append(["SHOW {id}", "RENDER {id} x", "ASK {id}", "EXPLAIN {id} x"])
  }

  outsiders.flat_map(name => requests.map(request => send(name, request)))
}

test "outsiders get the same replies before and after a call has words, and change none of them" {
  with_server(() => {
    key = call_through(just_ivo).key
    for name in ["cy", "di", "eve"] {
      caller(name, if name == "di" { "de" } else { "en" })
    }

    interpreter("mia", "en>de de>en en>fr")
    interpreter("zoe", "en>fr")
    _ = connect("cy", "di")
    _ = receive("mia")

    // Cy and Mia are on another call, and Eve and Zoe on none.
    outsiders = ["cy", "mia", "eve", "zoe"]
    before = pry(outsiders, key.first_bytes(31))
    for (name, request) in [
      ("ann", "SAY one"),
      ("ann", "SAY two"),
      ("bo", "SAY oui"),
      ("ivo", "RENDER 1/ann/1 un"),
      ("bo", "ASK 1/ann/1 un quoi ?"),
      ("ivo", "ASK 1/ann/1 one what?"),
      ("ann", "EXPLAIN 1/ann/1 one box"),
    ] {
      expect not send(name, request).contains("ERR")
    }

    record = listing("ann", "RECORD {key}")
    for name in ["bo", "ivo"] { _ = receive(name) }
    expect pry(outsiders, key.first_bytes(31)) == before
    for name in ["ann", "bo", "ivo"] { expect receive(name) == "" }
    expect listing("ann", "RECORD {key}") == record
  })
}

test "an interpreter who stalls a SHOW until they're released sees nothing that's said later" {
  with_server(() => {
    _ = call_through([("ivo", "en>es"), ("mia", "es>fr"), ("zoe", "fr>en")])
    _ = send("ann", "SAY one")
    _ = send("ivo", "RENDER 1/ann/1 uno")
    _ = send("mia", "RENDER 1/ann/1 un")
    for _ in 0..40 {  // This is more than a connection holds unread.
      _ = send("bo", "ASK 1/ann/1 {"?".repeat(2_000)}")
      _ = send("mia", "EXPLAIN 1/ann/1 {"!".repeat(2_000)}")
    }

    _ = write_bytes("mia", "SHOW 1/ann/1\n", 0s)
    disconnect("ivo")
    expect send("abe", "INTERPRETER abe en>fr") == "OK abe\nASSIGNED 1 ann en>fr"
    expect send("bo", "ASK 1/ann/1 a secret").ends_with("OK")

    lines = receive("mia").lines()
    expect lines.count(line => line.contains("a secret")) == 0
    expect lines.last_items(3)
      == ["ERR no_call you are not on a call", "CHAIN ann en>es:? es>fr:mia", "RELEASED 1 ann"]
  })
}

test "while the disk is full, no line is passed on, but interpreters are still replaced" {
  with_server(() => {
    _ = call_through(just_ivo)
    interpreter("zoe", "en>fr")
    _ = send("ann", "SAY one")
    _ = receive("ivo")

    set_disk_fault(:full)
    expect refusal("ann", "SAY two") == "try_later"
    expect refusal("ivo", "RENDER 1/ann/1 un") == "try_later"
    expect receive("bo") == ""
    disconnect("ivo")
    expect receive("zoe") == "ASSIGNED 1 ann en>fr\nTRANSLATE 1/ann/1 en>fr one"

    set_disk_fault(:ok)
    wait(1m)  // The store refuses writes until it has set its reserve of disk space aside again.
    _ = receive("ann")
    expect send("ann", "SAY two") == "OK 1/ann/2"
  })
}

// This runs many times, with a crash, a power loss or a bad disk at each write and sync in turn.
test "whatever fails, a translation that was confirmed or delivered is in the record" {
  with_server(() => {
    key = call_through(just_ivo).key
    expect send("ann", "SAY one") == "OK 1/ann/1"
    _ = receive("ivo")
    (reply, heard) = simulate(() => (send("ivo", "RENDER 1/ann/1 un"), receive("bo")))

    expect send("later", "CALLER cy de") == "OK cy"
    record = listing("later", "RECORD {key}")
    before = "OK 1 ann en bo fr\nENTRY 1/ann/1 said ann en one\n"
    was_saved = record == "{before}ENTRY 1/ann/1 rendered ivo fr un\nEND"
    was_dropped = record == "{before}END"
    expect was_saved or (was_dropped and reply != "OK" and not heard.contains("LINE"))
  })
}
