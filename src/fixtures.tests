// Short ways for tests to write the values that they need.
import ./chains { Interpreter }
import ./words { Direction }

// Reads a direction such as "en>fr".
pub fn direction(text: Str) -> Direction {
  [source, target] = text.split('>').list() else panic("not a direction")
  Direction { source, target }
}

// Reads a name and its offers, such as "ivo en>fr fr>en".
pub fn interpreter(text: Str) -> Interpreter {
  words = text.words().list()
  Interpreter { name: words[0], offers: Frozen.of(words[1..].map(word => direction(word))) }
}
