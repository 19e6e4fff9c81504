// Dialing in, and lines that are empty or too long.
import random
import tasks
import server/scenarios { send_sigterm, start, write_bytes }
import ./helpers {
  call_through, caller, disconnect, exchange, listing, pass_for, receive, refusal, send,
  with_server,
}

with scenarios

// ## Dialing in

test "a name is held until its connection ends" {
  with_server(() => {
    caller("ann", "en")
    expect refusal("second", "INTERPRETER Ann en>fr") == "name_taken"
    disconnect("second")
    expect refusal("third", "CALLER ann fr") == "name_taken"

    disconnect("ann")
    expect send("fourth", "INTERPRETER ann en>fr") == "OK ann"
  })
}

test "when several people ask for a name at once, one gets it" {
  with_server(() => {
    replies = simulate(only: [], () => tasks.map_index(3, i => refusal("{i}", "CALLER ann en")))
    expect replies.sorted() == ["OK ann", "name_taken", "name_taken"]
  })
}

test "a bad first line closes the connection, and the lines after it aren't run" {
  with_server(() => {
    reply = write_bytes("stranger", "HELLO\nCALLER ann en\n", 1s)
    expect reply.bytes() == "ERR unknown there is no such command\n"
    expect reply.is_closed()
  })
}

test "a first line that's too long ends its connection" {
  with_server(() => {
    reply = write_bytes("ann", "CALLER ann en{" ".repeat(each(5_000, 1_000_000))}\n", 1s)
    expect reply.bytes() == "BYE too_long\n" and reply.is_closed()
  })
}

// ## Empty and long requests

test "an empty line is refused, and leaves the connection open" {
  with_server(() => {
    _ = call_through([])
    expect refusal("bo", "") == "unknown"
    expect send("bo", "PING") == "OK"
  })
}

test "a line that's too long leaves the connection open" {
  with_server(() => {
    caller("ann", "en")
    expect refusal("ann", "x".repeat(each(5_000, 10_096, 10_097, 20_192, 20_193))) == "too_long"
    expect send("ann", "PING") == "OK"
  })
}

// Ann has called Bo, who speaks Amharic, through Ivo, and has said two lines. Returns the record's
// key.
fn speak_to_an_amharic_listener() -> Text {
  key = call_through([("ivo", "en>am am>en")], bo_speaks: "am").key
  _ = send("ann", "SAY one\nSAY two")
  _ = receive("ivo")
  key
}

test "a translation of up to 8000 bytes is passed on, sent again and recorded whole" {
  with_server(() => {
    key = speak_to_an_amharic_listener()
    (first, second) = ("ሀ".repeat(1_400), "ሀ".repeat(2_666) + "!!")
    expect send("ivo", "RENDER 1/ann/1 {first}") == "OK"
    expect refusal("ivo", "RENDER 1/ann/2 {second}!") == "too_long"
    expect send("ivo", "RENDER 1/ann/2 {second}") == "OK"
    expect receive("bo") == "LINE 1/ann/1 {first}\nLINE 1/ann/2 {second}"
    expect send("new", "REJOIN {pass_for("bo")} 1").lines()[4..] == ["LINE 1/ann/2 {second}"]

    send_sigterm()
    start([])
    caller("cy", "de")
    expect listing("cy", "RECORD {key}").ends_with("1/ann/2 rendered ivo am {second}\nEND")
  })
}

test "a SAY that's too long is refused, and the call goes on" {
  with_server(() => {
    _ = speak_to_an_amharic_listener()
    for text in ["ሀ".repeat(667), "ሀ".repeat(1_400), "x".repeat(1_000_000) + " QUIT"] {
      expect send("bo", "SAY {text}").lines() is [reply] and reply.starts_with("ERR too_long ")
    }

    for name in ["ann", "ivo"] { expect receive(name) == "" }
    expect send("bo", "SAY ሀ") == "OK 1/bo/1"
  })
}

test "any request that's too long gets one refusal and changes nothing, however it arrives" {
  var rng = random.new(each(0..10))
  with_server(() => {
    key = speak_to_an_amharic_listener()
    _ = send("ivo", "ASK 1/ann/1")
    record = listing("ann", "RECORD {key}")

    for (name, verb, limit) in [
      ("bo", "SAY", 2_000),
      ("ann", "VERBATIM", 2_000),
      ("ivo", "RENDER 1/ann/1", 8_000),
      ("ivo", "ASK 1/ann/2", 2_000),
      ("ann", "EXPLAIN 1/ann/1", 2_000),
      ("bo", "RECORD", 2_000),
      ("bo", "HANGUP", 4_096),
      ("ivo", "DANCE", 4_096),
    ] {
      // Wherever this were cut, the rest would be a request.
      text = "x".pad_end(limit - 3 + rng.below(1 << rng.below(18))) + "QUIT"
      requests = "PING\n{verb} {text}{["\n", "\r\n"][rng.below(2)]}PING\n"
      cut = if rng.below(2) == 0 { rng.below(requests.size) } else { requests.size - rng.below(12) }
      replies = exchange(name, requests[..cut]).lines() + exchange(name, requests[cut..]).lines()
      expect replies is ["OK", reply, "OK"] and reply.starts_with("ERR too_long ")
    }

    for name in ["ann", "bo", "ivo"] { expect receive(name) == "" }
    expect listing("ann", "RECORD {key}") == record
  })
}

test "somebody is sent their notices while a request of any length is still arriving" {
  with_server(() => {
    _ = speak_to_an_amharic_listener()
    expect exchange("bo", "SAY {"x".repeat(each(3_000, 9_000, 100_000))}") == ""
    _ = send("ivo", "RENDER 1/ann/1 ሀ")
    expect receive("bo") == "LINE 1/ann/1 ሀ"
    expect refusal("bo", "") == "too_long"
  })
}
