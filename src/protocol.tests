test "a greeting is read in any case, with any spacing" {
  expect parse_greeting("caller  Ann pt-BR ") == Greeting { name: "ann", role: :caller("pt-br") }

  offers = [Direction { source: "en", target: "fr" }, Direction { source: "fr", target: "es" }]
  expect parse_greeting("INTERPRETER ivo EN>fr  fr>es").role == :interpreter(copy offers)
}

test "a badly written greeting is refused" {
  line = each(
    "CALLER",
    "CALLER ann",
    "CALLER ann en fr",
    "CALLER a/b en",
    "INTERPRETER ivo",
    "INTERPRETER ivo en",
    "INTERPRETER ivo en>",
    "INTERPRETER ivo en>EN",
    "INTERPRETER ivo en>es>fr",
  )
  expect parse_greeting(line) fails :malformed
}

test "a name has up to 35 characters, and an interpreter up to 32 directions" {
  expect parse_greeting("CALLER {"a".repeat(35)} en").name.size == 35
  expect parse_greeting("CALLER {"a".repeat(36)} en") fails :malformed
  expect parse_greeting("INTERPRETER ivo{" en>fr".repeat(32)}").name == "ivo"
  expect parse_greeting("INTERPRETER ivo{" en>fr".repeat(33)}") fails :malformed
}

test "a request with too few or too many arguments is refused" {
  expect parse_request(each("CALL", "CALL ann bo", "ANSWER", "HANGUP now")) fails :malformed
}
