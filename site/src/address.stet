// How answers are written in the page's address, as in "box.side_seam.cant_tell-top", and how
// checks are, as in "no_peg_hole-differs.plain_walls-matches".
import ./rules/checks { Check, Sample }
import ./rules/key { Answer }
import ./rules/notebook { Notebook }
import ./rules/questions { Question, Sign }
import ./rules/styles { Style }
import ./rules/traits { sign_of }

const cant_tell_prefix = "cant_tell-"

pub fn write_answers(answers: [Answer]) -> Text {
  answers.map(answer => write_answer(answer)).join(".")
}

fn write_answer(answer: Answer) -> Text {
  match answer {
    :saw(sign) => sign.name
    :cant_tell(question) => cant_tell_prefix + question.name
  }
}

// Anyone can edit an address, so words that mean nothing or contradict the others are left out.
pub fn read_answers(text: Str) -> Notebook {
  var found = Notebook()
  for word in text.split('.') {
    if read_answer(word) is some(answer) { found.add(answer) }
  }

  found
}

fn read_answer(word: Str) -> Answer? {
  if word.strip_prefix(cant_tell_prefix) is some(name) {
    return :cant_tell(try Question.from_name(name))
  }

  :saw(try Sign.from_name(word))
}

pub fn write_checks(sample: Sample) -> Text {
  Sign.all.filter_map(sign => write_check(sign, try sample.checks.get(sign))).join(".")
}

fn write_check(sign: Sign, check: Check) -> Text { "{sign.name}-{check.name}" }

// Only a whole word counts as a check. A mark that's given both ways differs, to be safe.
pub fn read_sample(answers: Str, checked: Str) -> Sample {
  var found = Sample(read_answers(answers))
  for word in checked.split('.') {
    (name, some(ending)) = word.cut('-') else continue
    sign = Sign.from_name(name) else continue
    check = Check.from_name(ending) else continue
    if found.checks.get(sign) != :differs { found.set_check(sign, check) }
  }

  found
}

expect read_answers("").answers == []

expect read_answers("box..hat.cant_tell-hat.band.cant_tell-top").answers
  == [:saw(:box), :cant_tell(:top)]

test "every answer reads back by itself" {
  signs = Sign.all.map(sign => Answer.saw(sign))
  for answer in signs + Question.all.map(question => Answer.cant_tell(question)) {
    expect read_answers(write_answers([answer])).answers == [answer]
  }
}

test "a notebook reads back as it was written" (answers: List<Answer>) {
  var written = Notebook()
  for answer in answers { written.add(answer) }
  expect read_answers(write_answers(written.answers)) == written
}

expect write_checks(read_sample("peaked", "no_tucks-matches.no_tucks-differs.no_tucks-matches"))
  == "no_tucks-differs"

test "a sample reads back as it was written" (style: Style, made: List<(Question, Check?)>) {
  var named = Notebook()
  while key.next_question(named.answers) is some(asked) { named.add(:saw(sign_of(asked, style))) }
  var written = Sample(named)
  for (question, check) in made { written.set_check(sign_of(question, style), check) }
  expect read_sample(write_answers(named.answers), write_checks(written)) == written
}
