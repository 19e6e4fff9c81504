// Requests for clarification, and their explanations.
import tasks
import server/scenarios
import ./helpers {
  call_through, disconnect, just_ivo, listing, quit, receive, refusal, replace_asker, send,
  with_server,
}

with scenarios

test "a question travels back to the speaker, and the explanation comes forward" {
  with_server(() => {
    _ = call_through([("ivo", "en>es"), ("mia", "es>fr"), ("zoe", "fr>en")])
    _ = send("ann", "SAY Show me the returns.")
    _ = send("ivo", "RENDER 1/ann/1 Muéstreme las devoluciones.")
    _ = send("mia", "RENDER 1/ann/1 Montrez-moi les retours.")
    for name in ["ann", "bo"] { _ = receive(name) }

    expect send("bo", "ASK 1/ann/1 Quels retours ?") == "OK"
    expect receive("mia") == "QUESTION 1/ann/1 Quels retours ?"
    expect send("mia", "ASK 1/ann/1") == "OK"
    expect receive("ivo") == "QUESTION 1/ann/1"
    expect send("ivo", "ASK 1/ann/1 Which returns?") == "OK"
    expect receive("ann") == "QUESTION 1/ann/1 Which returns?"

    expect send("ann", "EXPLAIN 1/ann/1 The tally sheets.") == "OK"
    expect receive("ivo") == "EXPLANATION 1/ann/1 The tally sheets."
    expect send("ivo", "EXPLAIN 1/ann/1 Las actas.") == "OK"
    expect receive("mia") == "EXPLANATION 1/ann/1 Las actas."
    expect send("mia", "EXPLAIN 1/ann/1 Les procès-verbaux.") == "OK"
    expect receive("bo") == "EXPLANATION 1/ann/1 Les procès-verbaux."

    expect receive("zoe") == ""
    expect listing("bo", "SHOW 1/ann/1") == """
      OK
      ENTRY 1/ann/1 said ann en Show me the returns.
      ENTRY 1/ann/1 rendered ivo es Muéstreme las devoluciones.
      ENTRY 1/ann/1 rendered mia fr Montrez-moi les retours.
      ENTRY 1/ann/1 asked bo fr Quels retours ?
      ENTRY 1/ann/1 asked mia es
      ENTRY 1/ann/1 asked ivo en Which returns?
      ENTRY 1/ann/1 explained ann en The tally sheets.
      ENTRY 1/ann/1 explained ivo es Las actas.
      ENTRY 1/ann/1 explained mia fr Les procès-verbaux.
      END
      """
  })
}

test "whoever replaces an asker is sent the open question, and then its explanation" {
  with_server(() => {
    expect replace_asker()
      == "ASSIGNED 1 ann en>fr\nTRANSLATE 1/ann/1 en>fr one\nASKED 1/ann/1 One what?"
    expect send("ann", "EXPLAIN 1/ann/1 One box.") == "OK"
    expect receive("zoe") == "EXPLANATION 1/ann/1 One box."
    expect receive("bo") == ""
  })
}

test "twenty unanswered questions block a replacement's too, until one is explained" {
  with_server(() => {
    _ = call_through(just_ivo)
    for number in 1..=20 {
      _ = send("ann", "SAY more")
      _ = send("ivo", "ASK 1/ann/{number}\nRENDER 1/ann/{number} encore")
    }

    _ = send("ann", "SAY more")
    quit("ivo")
    expect send("kim", "INTERPRETER kim en>fr fr>en").count("ASKED") == 20
    expect refusal("kim", "ASK 1/ann/21") == "many_questions"
    expect send("kim", "ASK 1/ann/20") == "OK"

    _ = send("ann", "EXPLAIN 1/ann/1 ballots")
    expect send("kim", "ASK 1/ann/21") == "EXPLANATION 1/ann/1 ballots\nOK"
  })
}

test "an explanation that reaches an empty seat is only in the record" {
  with_server(() => {
    _ = replace_asker()
    disconnect("zoe")
    for name in ["ann", "bo"] { _ = receive(name) }
    expect send("ann", "EXPLAIN 1/ann/1 One box.") == "OK"
    for name in ["bo", "mia"] { expect receive(name) == "" }

    expect send("abe", "INTERPRETER abe en>fr")
      == "OK abe\nASSIGNED 1 ann en>fr\nTRANSLATE 1/ann/1 en>fr one"
    expect listing("abe", "SHOW 1/ann/1") == """
      OK
      ENTRY 1/ann/1 said ann en one
      ENTRY 1/ann/1 asked ivo en One what?
      ENTRY 1/ann/1 explained ann en One box.
      END
      """
  })
}

test "if an asker leaves as they're answered, the replacement gets both notices or neither" {
  with_server(() => {
    _ = call_through([("ivo", "en>fr"), ("zoe", "en>fr"), ("mia", "fr>en")])
    _ = send("ann", "SAY one")
    _ = send("ivo", "ASK 1/ann/1")
    _ = simulate(
      only: [],
      () => tasks.all(() => send("ann", "EXPLAIN 1/ann/1 One box."), () => send("ivo", "QUIT")),
    )

    briefing = "ASSIGNED 1 ann en>fr\nTRANSLATE 1/ann/1 en>fr one"
    told = receive("zoe")
    expect told == briefing or told == "{briefing}\nASKED 1/ann/1\nEXPLANATION 1/ann/1 One box."
    expect listing("zoe", "SHOW 1/ann/1").ends_with("explained ann en One box.\nEND")
  })
}
