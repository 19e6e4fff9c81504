// Requests for clarification. A question goes one step back, to whoever writes the language that
// the asker reads, so it never has to be translated against an interpreter's direction. That person
// explains, or first asks the one before them, and so the explanations retrace the questions.
part of channels

const max_open_questions = 20  // at each step of the chain

// A question about one line as it reads in `language`. It belongs to that step of the chain and not
// to a person, so it stays open when an interpreter is replaced. The replacement inherits it,
// and their time doesn't stop for it.
data Question { number: Int, language: Language, note: Text, is_inherited: Bool = false }

// A replacement may ask what their predecessor did, and their question then takes that one's place.
pub fn Channel.ask(edit self, name: Name, number: Int, note: Str) -> List<Message> {
  claim identical(self, Channel { ..old self, questions: @questions })
  claim if succeeds { carry_no_lines(result) and @follows(old self, result) }
  claim if succeeds { name == @listener.name or @is_seated(name) }

  // Whoever got the line may ask, and only the person one step back is sent the question.
  claim every place in 0..=@seats.size {
    if @person_at(place + 1) == name {
      language = @language_after(place)
      is_allowed = 1 <= number <= @passed_on(place)
        and (number <= @finished or @needs_translating(number))
        and if (old self).is_open(number, language) {
          not any question in old @questions {
            question.number == number
              and question.language == language
              and not question.is_inherited
          }
        } else {
          (old @questions).count(question => question.language == language) < 20
        }

      succeeds == is_allowed
        and if succeeds {
          are_just(result, @person_at(place), :question(@line_id(number), note))
            and @questions.has(Question { number, language, note, is_inherited: false })
            and every question in old @questions {
              @questions.has(question)
                or (question.number == number and question.language == language)
            }
        }
    }
  }

  language = @language_read(name)
  if not @has_reached(number, language) { fail Refusal.not_yours }

  question = Question { number, language, note }
  if @find_question(number, language) is some(at) {
    if not @questions[at].is_inherited { fail Refusal.already_asked }
    @questions[at] = question
  } else {
    if @questions_in(language).size >= max_open_questions { fail Refusal.many_questions }
    @questions.push(question)
  }

  tell(@writer_of(language), :question(@line_id(number), note))
}

pub fn Channel.explain(edit self, name: Name, number: Int, text: Str) -> List<Message> {
  claim identical(self, Channel { ..old self, questions: @questions })
  claim if succeeds { carry_no_lines(result) and @follows(old self, result) }
  claim if succeeds { name == @speaker.name or @is_seated(name) }

  // Whoever was asked may explain. Only the person one step forward is sent that, and it closes
  // just that question.
  claim every place in 0..=@seats.size {
    if @person_at(place) == name {
      language = @language_after(place)
      succeeds == (old self).is_open(number, language)
        and if succeeds {
          are_just(result, @person_at(place + 1), :explanation(@line_id(number), text))
            and not @is_open(number, language)
            and every question in old @questions {
              @questions.has(question)
                or (question.number == number and question.language == language)
            }
        }
    }
  }

  language = @language_written(name)
  at = @find_question(number, language) else fail Refusal.no_question
  _ = @questions.remove(at)
  tell(@reader_of(language), :explanation(@line_id(number), text))
}

// The questions that these seats have asked pass to whoever is about to take them.
fn Channel.hand_over_questions(edit self, seats: [Seat]) {
  claim identical(self, Channel { ..old self, questions: @questions })
  claim every question in old @questions {
    is_theirs = any seat in seats { seat.direction.source == question.language }
    @questions.has(Question { ..question, is_inherited: question.is_inherited or is_theirs })
  }

  @questions = @questions.map(question => {
    is_theirs = seats.any(seat => seat.direction.source == question.language)
    Question { ..question, is_inherited: question.is_inherited or is_theirs }
  })
}

// What an interpreter who takes a seat is told of the questions that it was asked, and has asked.
fn Channel.open_questions(self, at: Size, to: Name) -> List<Message> {
  require at < @seats.size, @seats[at].holder() == to
  claim add_no_lag(result)
  claim @tells_open_questions(at, result)
  claim carry_no_lines(result) and every message in result { @may_send(message) }

  direction = @seats[at].direction
  received = @questions_in(direction.target).map(question => {
    Message { to, notice: :question(@line_id(question.number), question.note) }
  })

  inherited = @questions_in(direction.source).map(question => {
    Message { to, notice: :asked(@line_id(question.number), question.note) }
  })

  received + inherited
}

// Sends the speaker each question that's theirs to explain again.
pub fn Channel.reminders(self) -> List<Message> {
  claim @reminds_speaker(result)
  claim carry_no_lines(result) and every message in result { @may_send(message) }

  @questions_in(@speaker.language).map(question => {
    Message { to: @speaker.name, notice: :question(@line_id(question.number), question.note) }
  })
}

fn Channel.find_question(self, number: Int, language: Language) -> Size? {
  @questions.find_where(question => question.number == number and question.language == language)
}

fn Channel.questions_in(self, language: Language) -> List<Question> {
  @questions.filter(question => question.language == language)
}

// Whether whoever reads this language has got a line. Nobody has got a verbatim one that's still
// waiting for its turn.
fn Channel.has_reached(self, number: Int, language: Language) -> Bool {
  if number <= @finished { return number >= 1 }
  if language == @listener.language { return false }
  on_their_way = if language == @speaker.language { @originals[..] } else { @relayed[..] }
  on_their_way.get(number - @finished - 1)?.kind == :ordinary
}

// These two return none for an empty seat.
fn Channel.writer_of(self, language: Language) -> Name? {
  if language == @speaker.language { return @speaker.name }
  (try @seats.first_where(seat => seat.direction.target == language)).holder()
}

fn Channel.reader_of(self, language: Language) -> Name? {
  if language == @listener.language { return @listener.name }
  (try @seats.first_where(seat => seat.direction.source == language)).holder()
}

fn tell(name: Name?, take notice: Notice) -> List<Message> {
  if name is some(to) { [Message { to, notice }] } else { [] }
}
