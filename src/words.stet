// The values that people type, and the rules for their spelling.

const max_word_size = 35  // This is long enough for a language tag with a script and a region.

// Upper case is folded as a word is read, so each name and language has just one spelling.
fn is_word(text: Str) -> Bool {
  1 <= text.size <= max_word_size and text.bytes.all(byte => byte is 'a'..='z' | '0'..='9' | '-')
}

pub type Name = Text where is_word(it)
pub type Language = Text where is_word(it)

// The way that somebody interprets. It's written `en>fr`, and says nothing about `fr>en`.
pub data Direction { source: Language, target: Language }

pub fn Direction.text(self) -> Text { "{@source}>{@target}" }

// An interpreter's directions. Each search for a chain copies them, so they're shared.
pub type Offers = Frozen<List<Direction>>

pub data Caller { name: Name, language: Language }

// How a caller sent a line. A verbatim one is given to no interpreter.
pub type LineKind = ordinary | verbatim

// Names one spoken line at every stage. It's written `7/ann/3`, for Ann's third line on call 7. The
// call is part of it so that a late translation can't attach itself to a line of the next call.
pub data LineId { call: Int, speaker: Name, number: Int }

pub fn LineId.text(self) -> Text { "{@call}/{@speaker}/{@number}" }
