// Requests for clarification. A question goes one step back, to whoever writes the language that
// the asker reads, so it never has to be translated against an interpreter's direction. That person
// explains, or first asks the one before them, and so the explanations retrace the questions.
part of channels

const max_open_questions = 20  // at each step of the chain

// A question about one line as it reads in `language`. It belongs to that step of the chain and not
// to a person, so it stays open when an interpreter is replaced. But only its asker's time stops.
data Question { number: Int, language: Language, asker: Name, note: Text }

// A replacement may ask what their predecessor did, and their question then takes that one's place.
pub fn Channel.ask(edit self, name: Name, number: Int, note: Str) -> List<Message> {
  claim identical(self, Channel { ..old self, questions: @questions })
  claim if succeeds { carry_no_lines(result) }

  language = @language_read(name)
  if not (1 <= number <= @last_line_in(language)) { fail Refusal.not_yours }

  question = Question { number, language, asker: name, note }
  if @find_question(number, language) is some(at) {
    if @questions[at].asker == name { fail Refusal.already_asked }
    @questions[at] = question
  } else {
    if @questions_in(language).size >= max_open_questions { fail Refusal.many_questions }
    @questions.push(question)
  }

  tell(@writer_of(language), :question(@line_id(number), note))
}

pub fn Channel.explain(edit self, name: Name, number: Int, text: Str) -> List<Message> {
  claim identical(self, Channel { ..old self, questions: @questions })
  claim if succeeds { carry_no_lines(result) }

  language = @language_written(name)
  at = @find_question(number, language) else fail Refusal.no_question
  _ = @questions.remove(at)
  tell(@reader_of(language), :explanation(@line_id(number), text))
}

fn Channel.find_question(self, number: Int, language: Language) -> Size? {
  @questions.find_where(question => question.number == number and question.language == language)
}

fn Channel.questions_in(self, language: Language) -> List<Question> {
  @questions.filter(question => question.language == language)
}

// The number of the latest line that has reached whoever reads this language.
fn Channel.last_line_in(self, language: Language) -> Int {
  if language == @listener.language { return @delivered }
  if language == @speaker.language { @spoken() } else { @delivered + @relayed.size }
}

// These two return none for an empty seat.
fn Channel.writer_of(self, language: Language) -> Name? {
  if language == @speaker.language { return @speaker.name }
  (try @seats.first_where(seat => seat.direction.target == language)).holder()
}

fn Channel.reader_of(self, language: Language) -> Name? {
  if language == @listener.language { return @listener.name }
  (try @seats.first_where(seat => seat.direction.source == language)).holder()
}

fn tell(name: Name?, take notice: Notice) -> List<Message> {
  if name is some(to) { [Message { to, notice }] } else { [] }
}
