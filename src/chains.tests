import ./fixtures { direction, interpreter }

// Returns the chain from English to French, in the form "ivo en>es, mia es>fr".
fn chain_among(candidates: [Str]) -> Text? {
  seats = try shortest(direction("en>fr"), candidates.map(text => interpreter(text)), [])
  seats.map(seat => "{seat.holder() else "nobody"} {seat.direction.text()}").join(", ")
}

test "callers who share a language need nobody" {
  expect shortest(direction("en>en"), [interpreter("ivo en>fr fr>en")], [])?.size == 0
}

test "one interpreter is better than two, wherever they are in line" {
  expect chain_among(["ivo en>es", "mia es>fr", "zoe en>fr", "abe en>fr"]) == "zoe en>fr"
}

test "two interpreters have to meet in the same language" {
  expect chain_among(["mia es>fr", "ivo en>de en>es"]) == "ivo en>es, mia es>fr"
  expect chain_among(["ivo en>de", "mia es>fr"]) is none
}

test "an offer isn't used backward" {
  expect chain_among(["ivo fr>en"]) is none
  expect chain_among(["ivo en>es", "mia fr>es"]) is none
}

test "a chain never has three interpreters, or the same one twice" {
  expect chain_among(["ivo en>es", "mia es>de", "zoe de>fr"]) is none
  expect chain_among(["ivo en>es es>fr"]) is none
  expect chain_among(["ivo en>es es>fr", "mia en>es"]) == "mia en>es, ivo es>fr"
}
