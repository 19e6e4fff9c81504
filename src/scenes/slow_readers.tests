// Who is dropped for not reading, and who isn't.
import server/scenarios { wait, write_bytes }
import ./helpers {
  call_through, disconnect, exchange, interpreter, receive, receive_all, send, start_call,
  with_server,
}

with scenarios

test "a speaker gets no receipt for a line that a stalled listener will never be sent" {
  with_server(() => {
    _ = call_through([], bo_speaks: "en")

    // The long lines fill Bo's connection, and the short ones his outbox.
    _ = write_bytes("ann", "SAY {"x".repeat(2_000)}\n".repeat(40) + "SAY y\n".repeat(1_100), 0s)
    wait(20s)
    receipts = receive("ann").count("DELIVERED")

    heard = receive("bo").lines()
    expect heard.last() == "BYE too_slow"
    expect receipts == heard.size - 1
    expect receive("ann") == "ENDED 1 bo"
  })
}

// Ivo is given fifteen calls in turn, each with all the lines that it can hold, and each ends
// before he has read them. That leaves him with Cy's.
fn swamp_ivo() {
  interpreter("ivo", "en>fr fr>en")
  for i in 1..=15 {
    _ = start_call(("en-{i}", "en"), ("fr-{i}", "fr"))
    for name in ["en-{i}", "fr-{i}"] { _ = exchange(name, "SAY {"x".repeat(500)}\n".repeat(50)) }
  }

  _ = start_call(("cy", "en"), ("di", "fr"))
  for i in 1..=15 {
    if i % 3 == 0 { disconnect("en-{i}") } else { _ = send("en-{i}", ["HANGUP", "QUIT"][i % 2]) }
  }

  expect receive("cy") == "CHAIN cy en>fr:ivo\nCHAIN di fr>en:ivo"
}

test "a reader gets all that others' departures send them, however far behind it puts them" {
  with_server(() => {
    swamp_ivo()
    told = receive_all("ivo")
    expect told.count("TRANSLATE") == 1_500 and told.count("ENDED") == 15
    expect told.lines().last() == "ASSIGNED 16 di fr>en"
  })
}

test "somebody who reads none of that is dropped within a minute, and replaced" {
  with_server(() => {
    swamp_ivo()
    interpreter("zoe", "en>fr fr>en")
    wait(1m)
    expect receive("zoe") == "ASSIGNED 16 cy en>fr\nASSIGNED 16 di fr>en"
  })
}
