// What people are sent at a shutdown.
import tasks
import server/scenarios { send_sigterm, wait, write_bytes_until }
import ./helpers {
  call_with_pass, caller, drop_ann, exchange, numbers_of_lines, one_to, pass_for, receive, send,
  stall_ann, with_server,
}

with scenarios

test "somebody who has dialed in may wait for hours, and is told of a shutdown" {
  with_server(() => {
    caller("ann", "en")
    wait(3h)
    send_sigterm()
    expect receive("ann") == "BYE shutdown"
  })
}

test "nobody is away at a shutdown" {
  with_server(() => {
    _ = call_with_pass()
    _ = pass_for("bo")
    send_sigterm()
    for name in ["ann", "bo", "ivo"] { expect receive(name) == "BYE shutdown" }
  })
}

// Sends this, and reads until the connection closes.
fn last_words(person: Str, text: Str) -> Text {
  write_bytes_until(person, text, 10s, _ => false).bytes().utf8_lossy()
}

test "whatever is under way at a shutdown, nobody is misled and each delivered line arrives" {
  with_server(() => {
    (_, pass) = call_with_pass()
    _ = send("bo", "SAY un\nVERBATIM 2")
    is_away = each(false, true)
    if is_away { drop_ann() }
    expect receive("ann") == ""  // This connects, while the port is still open.

    requests: List<(Text, Text)> = [
      ("ann", if is_away { "REJOIN {pass} 0\n" } else { "SAY one\n" }),
      ("bo", "VERBATIM 3\nVERBATIM 4\n"),
      ("ivo", "RENDER 1/bo/1 one\n"),
    ]
    (told, _) = simulate(
      only: [],
      () => tasks.all(
        () => tasks.map(requests, ((name, text)) => last_words(name, text)),
        () => send_sigterm(),
      ),
    )

    expect numbers_of_lines(told[0]) == one_to(told[1].count("DELIVERED 1/bo/"))
    for text in told {
      expect text.ends_with("BYE shutdown\n") and text.count("BYE") == 1
      for word in ["UNDELIVERED", "ENDED", "AWAY", ":?", "ERR"] { expect not text.contains(word) }
    }
  })
}

test "nobody who has stopped reading, or stopped halfway through a line, holds up a shutdown" {
  with_server(() => {
    _ = stall_ann(400)
    expect exchange("bo", "SAY {"x".repeat(each(1, 100_000))}") == ""
    began = Clock.monotonic()
    send_sigterm()
    expect Clock.monotonic() - began <= 4s
    expect receive("bo") == "BYE shutdown"
  })
}
