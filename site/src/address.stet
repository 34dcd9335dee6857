// How answers are written in the page's address, as in "box.side_seam.cant_tell-top".
import ./rules/key { Answer }
import ./rules/notebook { Notebook }
import ./rules/questions { Question, Sign }

const cant_tell_prefix = "cant_tell-"

pub fn write_answers(answers: [Answer]) -> Text {
  answers.map(answer => write_answer(answer)).join(".")
}

fn write_answer(answer: Answer) -> Text {
  match answer {
    :saw(sign) => sign.name
    :cant_tell(question) => cant_tell_prefix + question.name
  }
}

// Anyone can edit an address, so words that mean nothing or contradict the others are left out.
pub fn read_answers(text: Str) -> Notebook {
  var found = Notebook()
  for word in text.split('.') {
    if read_answer(word) is some(answer) { found.add(answer) }
  }

  found
}

fn read_answer(word: Str) -> Answer? {
  if word.strip_prefix(cant_tell_prefix) is some(name) {
    return :cant_tell(try Question.from_name(name))
  }

  :saw(try Sign.from_name(word))
}

expect read_answers("").answers == []

expect read_answers("box..hat.cant_tell-hat.band.cant_tell-top").answers
  == [:saw(:box), :cant_tell(:top)]

test "every answer reads back by itself" {
  signs = Sign.all.map(sign => Answer.saw(sign))
  for answer in signs + Question.all.map(question => Answer.cant_tell(question)) {
    expect read_answers(write_answers([answer])).answers == [answer]
  }
}

test "a notebook reads back as it was written" (answers: List<Answer>) {
  var written = Notebook()
  for answer in answers { written.add(answer) }
  expect read_answers(write_answers(written.answers)) == written
}
