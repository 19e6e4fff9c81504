// A caller who takes their place again with a REJOIN.
import tasks
import server/scenarios { close, send_sigterm, set_disk_fault, start, wait, write_bytes }
import ./helpers {
  call_through, call_with_pass, caller, disconnect, drop_ann, exchange, interpreter, just_ivo,
  numbered_lines, numbers_of_lines, one_to, pass_for, quit, receive, receive_all, refusal, send,
  stall_ann, start_call, with_server,
}

with scenarios

// ## Coming back

// What Ann is told of her call through Ivo as she comes back.
fn opening(key: Str) -> Text {
  "CONNECTED 1 bo fr {key}\nCHAIN ann en>fr:ivo\nCHAIN bo fr>en:ivo"
}

// Sends a first line on a connection of its own. Returns why it was refused, which closes that.
fn first_line_refusal(line: Str) -> Text {
  reply = write_bytes("stranger", "{line}\n", 1s)
  expect reply.is_closed()
  close("stranger")
  ["ERR", reason, ..] = reply.bytes().utf8_lossy().words().list() else panic("it wasn't refused")
  reason
}

test "a caller who drops carries on where they left off, with the same interpreter" {
  with_server(() => {
    (key, pass) = call_with_pass()
    _ = start_call(("cy", "en"), ("di", "fr"))
    for text in ["un", "deux", "trois"] { _ = send("bo", "SAY {text}") }
    _ = send("ivo", "RENDER 1/bo/1 one")
    _ = send("ann", "SAY hello")
    drop_ann()

    for line in ["1/bo/2 two", "1/ann/1 bonjour"] { expect send("ivo", "RENDER {line}") == "OK" }
    expect receive("bo") == "LINE 1/ann/1 bonjour"
    expect send("ann", "REJOIN {pass} 1") == "OK 1 ann 1 1\n{opening(key)}\nLINE 1/bo/2 two"
    expect receive("bo") == "BACK 1 ann\nDELIVERED 1/bo/2"
    expect receive("ivo") == "BACK 1 ann"

    _ = send("ivo", "RENDER 1/bo/3 three")
    expect receive("ann") == "LINE 1/bo/3 three"
    expect pass_for("ann") == pass
    for name in ["cy", "di"] { expect receive(name) == "" }
  })
}

test "a line that a dying connection swallowed is sent again as it was, with no second receipt" {
  with_server(() => {
    key = call_through(just_ivo).key
    _ = send("bo", "SAY un")
    _ = send("ivo", "ASK 1/bo/1 un quoi ?")
    _ = send("bo", "EXPLAIN 1/bo/1 le chiffre")
    _ = send("ivo", "RENDER 1/bo/1 one")
    _ = send("ann", "ASK 1/bo/1 one what?")
    _ = receive("bo")
    pass = pass_for("ann")
    drop_ann()

    expect send("ann", "REJOIN {pass} 0") == "OK 1 ann 0 0\n{opening(key)}\nLINE 1/bo/1 one"
    expect receive("bo") == "BACK 1 ann"
  })
}

test "a refused REJOIN closes its connection, and changes nothing" {
  with_server(() => {
    (key, pass) = call_with_pass()
    drop_ann()
    expect first_line_refusal("REJOIN {key} 0") == "no_pass"
    expect first_line_refusal("REJOIN {pass.first_bytes(31)} 0") == "no_pass"
    expect first_line_refusal("REJOIN {pass} 1") == "ahead"
    expect first_line_refusal("REJOIN {pass}") == "malformed"
    expect receive("bo") == ""

    // Nobody can have read a line that's only held.
    _ = send("bo", "SAY un")
    _ = send("ivo", "RENDER 1/bo/1 one")
    expect first_line_refusal("REJOIN {pass} 1") == "ahead"

    expect send("ann", "REJOIN {pass} 0") == "OK 1 ann 0 0\n{opening(key)}\nLINE 1/bo/1 one"
    disconnect("bo")
    expect receive("ann") == "ENDED 1 bo"
  })
}

test "a pass stops working however the call ends" {
  with_server(() => {
    (_, pass) = call_with_pass()
    other = pass_for("bo")
    drop_ann()
    match each("hang up", "quit", "wait", "restart") {
      "hang up" => _ = send("bo", "HANGUP")
      "quit" => quit("bo")
      "wait" => wait(3m)
      else => {
        send_sigterm()
        start([])
      }
    }

    for each_pass in [pass, other] {
      expect first_line_refusal("REJOIN {each_pass} 0") == "no_pass"
    }

    caller("ann", "en")
    expect first_line_refusal("REJOIN {pass} 0") == "no_pass"
  })
}

test "each drop starts a new three minutes, and a refused REJOIN doesn't" {
  with_server(() => {
    (_, pass) = call_with_pass()
    disconnect("ann")
    wait(2m)
    expect send("ann", "REJOIN {pass} 0").starts_with("OK 1 ann 0 0")
    disconnect("ann")
    wait(2m + 58s)
    expect first_line_refusal("REJOIN {pass} 1") == "ahead"
    expect receive("bo") == "AWAY 1 ann\nBACK 1 ann\nAWAY 1 ann"
    wait(2s)
    expect receive("bo") == "ENDED 1 ann"
  })
}

test "a held line isn't translated again by a chain that goes another way" {
  with_server(() => {
    (key, pass) = call_with_pass()
    drop_ann()
    for text in ["un", "deux"] { _ = send("bo", "SAY {text}") }
    _ = send("ivo", "RENDER 1/bo/1 one")
    quit("ivo")
    interpreter("mia", "fr>es")
    expect send("ned", "INTERPRETER ned es>en") == "OK ned\nASSIGNED 1 bo es>en\nAWAY 1 ann"
    expect receive("mia") == "ASSIGNED 1 bo fr>es\nTRANSLATE 1/bo/2 fr>es deux\nAWAY 1 ann"

    expect send("ann", "REJOIN {pass} 0") == """
      OK 1 ann 0 0
      CONNECTED 1 bo fr {key}
      CHAIN ann en>fr:?
      CHAIN bo fr>es:mia es>en:ned
      LINE 1/bo/1 one
      """
  })
}

test "both callers can be away at once, and each is told how many of their lines got through" {
  with_server(() => {
    key = call_through([], bo_speaks: "en").key
    (anns, bos) = (pass_for("ann"), pass_for("bo"))
    disconnect("ann")
    expect receive("bo") == "AWAY 1 ann"
    for number in 1..=50 { expect send("bo", "SAY {number}") == "OK 1/bo/{number}" }
    expect refusal("bo", "SAY 51") == "backlog"
    disconnect("bo")

    expect send("ann", "REJOIN {anns} 0")
      == "OK 1 ann 0 0\nCONNECTED 1 bo en {key}\nAWAY 1 bo\n{numbered_lines("bo", 1, 50)}"
    expect send("bo", "REJOIN {bos} 0") == "OK 1 bo 50 50\nCONNECTED 1 ann en {key}"
    expect receive("ann") == "BACK 1 bo"
  })
}

test "a caller can drop and come back while the disk is full" {
  with_server(() => {
    (key, pass) = call_with_pass()
    _ = send("bo", "SAY un")
    _ = send("ivo", "RENDER 1/bo/1 one")
    set_disk_fault(:full)
    expect send("bo", "SAY deux").contains("ERR try_later")
    drop_ann()
    expect send("ann", "REJOIN {pass} 0") == "OK 1 ann 0 0\n{opening(key)}\nLINE 1/bo/1 one"
  })
}

test "a caller who comes back gets the explanations that came, and then the open questions" {
  with_server(() => {
    (key, pass) = call_with_pass()
    _ = send("ann", "SAY hello")
    _ = send("bo", "SAY un")
    _ = send("ivo", "RENDER 1/bo/1 one")
    _ = send("ann", "ASK 1/bo/1 one what?")
    drop_ann()
    for line in ["EXPLAIN 1/bo/1 one box", "ASK 1/ann/1 to whom?"] {
      expect send("ivo", line) == "OK"
    }

    expect send("ann", "REJOIN {pass} 1")
      == "OK 1 ann 1 0\n{opening(key)}\nEXPLANATION 1/bo/1 one box\nQUESTION 1/ann/1 to whom?"

    // The question is sent for as long as it's open, and the explanation only once.
    drop_ann()
    expect send("ann", "REJOIN {pass} 0")
      == "OK 1 ann 1 0\n{opening(key)}\nLINE 1/bo/1 one\nQUESTION 1/ann/1 to whom?"
    expect send("ann", "EXPLAIN 1/ann/1 to Bo") == "OK"
    expect receive("ivo") == "BACK 1 ann\nEXPLANATION 1/ann/1 to Bo"

    // This one is Ivo's to explain.
    _ = send("ivo", "RENDER 1/ann/1 bonjour")
    expect send("bo", "ASK 1/ann/1 à qui ?").ends_with("OK")
    drop_ann()
    expect send("ann", "REJOIN {pass} 1") == "OK 1 ann 1 1\n{opening(key)}"
  })
}

// ## Replacing a connection

test "a REJOIN replaces a connection that's still open, and nobody else is told" {
  with_server(() => {
    (key, pass) = call_with_pass()
    for text in ["un", "deux"] { _ = send("bo", "SAY {text}") }
    for line in ["1/bo/1 one", "1/bo/2 two"] { _ = send("ivo", "RENDER {line}") }
    for name in ["ann", "bo"] { _ = receive(name) }
    expect first_line_refusal("REJOIN {pass} 3") == "ahead"
    expect send("ann", "PING") == "OK"

    expect send("new", "REJOIN {pass} 1") == "OK 1 ann 0 0\n{opening(key)}\nLINE 1/bo/2 two"
    goodbye = write_bytes("ann", "", 1s)
    expect goodbye.bytes() == "BYE replaced\n" and goodbye.is_closed()

    wait(10m)
    for name in ["bo", "ivo"] { expect receive(name) == "" }
    expect send("new", "SAY hello") == "OK 1/ann/1"
  })
}

test "a caller who comes back gets more lines than an outbox holds" {
  set_time_limit(120s)
  with_server(() => {
    (key, pass) = call_with_pass()
    for first in 1..=1_500 by 50 {
      numbers = List.filled_by(50, i => first + i)
      _ = exchange("bo", numbers.map(number => "SAY {number}\n").join(""))
      _ = exchange("ivo", numbers.map(number => "RENDER 1/bo/{number} {number}\n").join(""))
      expect receive("ann") == numbered_lines("bo", first, first + 49)
    }

    expect send("new", "REJOIN {pass} 0\nPING")
      == "OK 1 ann 0 0\n{opening(key)}\n{numbered_lines("bo", 1, 1_500)}\nOK"
  })
}

test "nothing that a replaced connection sends counts, and it takes none of the new one's notices" {
  with_server(() => {
    // The old connection is in the middle of a write, so it can't be closed yet.
    pass = stall_ann(40)
    expect send("new", "REJOIN {pass} 40").starts_with("OK 1 ann 0 0\n")
    expect send("bo", "SAY more") == "OK 1/bo/41\nDELIVERED 1/bo/41"

    told = send("ann", each("SAY late", "HANGUP", "PASS", "SHOW 1/bo/1", "PING", "QUIT"))
    expect told.lines().filter(line => not line.ends_with("xxx")) == ["BYE replaced"]
    expect receive("new") == "LINE 1/bo/41 more"
    expect receive("bo") == ""
  })
}

test "a caller who has fallen too far behind can come back, before or after they're dropped" {
  with_server(() => {
    pass = stall_ann(40)
    _ = write_bytes("bo", "SAY y\n".repeat(1_100), 0s)
    wait(20s)
    receipts = 40 + receive_all("bo").count("DELIVERED")
    expect refusal("bo", "SAY more") == "unreachable"
    if each(true, false) {
      expect receive_all("ann").ends_with("BYE too_slow")
      expect receive("bo") == "AWAY 1 ann"
    }

    _ = write_bytes("new", "REJOIN {pass} 0\n", 0s)
    expect numbers_of_lines(receive_all("new")) == one_to(receipts)
    expect send("bo", "SAY more").ends_with("DELIVERED 1/bo/{receipts + 1}")
    expect receive("new") == "LINE 1/bo/{receipts + 1} more"
  })
}

test "the lines of a REJOIN come before any later one, and all come even if the call ends" {
  with_server(() => {
    pass = stall_ann(250)
    _ = write_bytes("new", "REJOIN {pass} 0\n", 0s)
    wait(1s)
    _ = send("bo", "SAY last\nHANGUP")

    heard = receive_all("new")
    expect numbers_of_lines(heard) == one_to(251) and heard.ends_with("last\nENDED 1 bo")
  })
}

test "an explanation outlasts a connection that ends partway through the lines of a REJOIN" {
  with_server(() => {
    pass = stall_ann(250)
    _ = receive_all("ann")
    expect send("ann", "ASK 1/bo/1") == "OK"
    disconnect("ann")
    _ = send("bo", "EXPLAIN 1/bo/1 a test")

    _ = write_bytes("second", "REJOIN {pass} 0\n", 0s)
    wait(1s)
    is_still_open = each(true, false)
    if not is_still_open { disconnect("second") }
    expect send("third", "REJOIN {pass} 250").lines()[2..] == ["EXPLANATION 1/bo/1 a test"]
    if is_still_open {
      expect receive_all("second").ends_with("LINE 1/bo/100 {"x".repeat(2_000)}\nBYE replaced")
    }
  })
}

test "when several connections use a pass at once, one is left, and its count of lines is right" {
  with_server(() => {
    (_, pass) = call_with_pass()
    names = ["ann", "second", "third"]
    replies = simulate(only: [], () => tasks.map(names, name => {
      send(name, if name == "ann" { "SAY {name}" } else { "REJOIN {pass} 0\nSAY {name}" })
    }))

    told = List.filled_by(3, i => replies[i] + receive(names[i]))
    [left] =
      told.filter(text => not text.ends_with("BYE replaced")) else panic("one should be left")
    spoken = receive("ivo").lines().size
    expect told.sum(text => text.count("OK 1/ann/")) == spoken
    expect left.starts_with("OK 1 ann {spoken - 1} 0\n") and left.ends_with("OK 1/ann/{spoken}")
    expect receive("bo") == ""
  })
}

test "a line that's translated as its listener drops and comes back arrives once" {
  with_server(() => {
    (key, pass) = call_with_pass()
    _ = send("bo", "SAY un")
    (heard, _, _) = simulate(
      only: [],
      () => tasks.all(
        () => send("new", "REJOIN {pass} 0"),
        () => send("ivo", "RENDER 1/bo/1 one"),
        () => disconnect("ann"),
      ),
    )

    expect "{heard}\n{receive("new")}".trim_end() == "OK 1 ann 0 0\n{opening(key)}\nLINE 1/bo/1 one"
    wait(4m)
    expect receive("bo").count("DELIVERED 1/bo/1") == 1
    expect send("new", "PASS") == "OK {pass}"
  })
}

// The same race with less to set up, so that more of its orders are tried.
test "a line that's spoken as its listener drops and comes back arrives once" {
  with_server(() => {
    _ = call_through([], bo_speaks: "en")
    pass = pass_for("ann")
    (heard, told, _) = simulate(
      only: [],
      () => tasks.all(
        () => send("new", "REJOIN {pass} 0"),
        () => send("bo", "SAY one"),
        () => close("ann"),
      ),
    )

    expect "{heard}\n{receive("new")}".trim_end().lines()[2..] == ["LINE 1/bo/1 one"]
    expect "{told}\n{receive("bo")}".count("DELIVERED 1/bo/1") == 1
  })
}
