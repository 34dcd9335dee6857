// How answers are written in the page's address, as in "box.side_seam.cant_tell-top", how checks
// are, as in "no_peg_hole-differs.plain_walls-matches", and measurements, as in "100x40x60x0.5mm".
import ./rules/samples { Check, Sample }
import ./rules/key { Answer }
import ./rules/measurements { Entries, Measurements }
import ./rules/notebook { Notebook }
import ./rules/questions { Question, Sign }
import ./rules/styles { Style }
import ./rules/traits { sign_of }

const cant_tell_prefix = "cant_tell-"

pub fn write_answers(answers: [Answer]) -> Text {
  answers.map(answer => write_answer(answer)).join(".")
}

fn write_answer(answer: Answer) -> Text {
  match answer {
    :saw(sign) => sign.name
    :cant_tell(question) => cant_tell_prefix + question.name
  }
}

// Anyone can edit an address, so words that mean nothing or contradict the others are left out.
pub fn read_answers(text: Str) -> Notebook {
  var found = Notebook()
  for word in text.split('.') {
    if read_answer(word) is some(answer) { found.add(answer) }
  }

  found
}

fn read_answer(word: Str) -> Answer? {
  if word.strip_prefix(cant_tell_prefix) is some(name) {
    return :cant_tell(try Question.from_name(name))
  }

  :saw(try Sign.from_name(word))
}

pub fn write_checks(sample: Sample) -> Text {
  Sign.all.filter_map(sign => write_check(sign, try sample.checks.get(sign))).join(".")
}

fn write_check(sign: Sign, check: Check) -> Text { "{sign.name}-{check.name}" }

// Only a whole word counts as a check. A mark that's given both ways differs, to be safe.
pub fn read_sample(answers: Str, checked: Str) -> Sample {
  var found = Sample(read_answers(answers))
  for word in checked.split('.') {
    (name, some(ending)) = word.cut('-') else continue
    sign = Sign.from_name(name) else continue
    check = Check.from_name(ending) else continue
    if found.checks.get(sign) != :differs { found.set_check(sign, check) }
  }

  found
}

pub fn write_measurements(size: Measurements) -> Text {
  Entries { width, depth, height, board } = size.entries()
  "{width}x{depth}x{height}x{board}mm"
}

// The unit marks the end, so that a board of 0.35 that's cut short isn't read as 0.3.
pub fn read_measurements(text: Str) -> Measurements? {
  numbers = try text.strip_suffix("mm")
  [width, depth, height, board] = numbers.split('x').list() else return none
  Entries { width, depth, height, board }.read() catch _ { return none }
}

expect read_answers("").answers == []

expect read_answers("box..hat.cant_tell-hat.band.cant_tell-top").answers
  == [:saw(:box), :cant_tell(:top)]

test "every answer reads back by itself" {
  signs = Sign.all.map(sign => Answer.saw(sign))
  for answer in signs + Question.all.map(question => Answer.cant_tell(question)) {
    expect read_answers(write_answers([answer])).answers == [answer]
  }
}

test "a notebook reads back as it was written" (answers: List<Answer>) {
  var written = Notebook()
  for answer in answers { written.add(answer) }
  expect read_answers(write_answers(written.answers)) == written
}

expect write_checks(read_sample("peaked", "no_tucks-matches.no_tucks-differs.no_tucks-matches"))
  == "no_tucks-differs"

test "a sample reads back as it was written" (style: Style, made: List<(Question, Check?)>) {
  var named = Notebook()
  while key.next_question(named.answers) is some(asked) { named.add(:saw(sign_of(asked, style))) }
  var written = Sample(named)
  for (question, check) in made { written.set_check(sign_of(question, style), check) }
  expect read_sample(write_answers(named.answers), write_checks(written)) == written
}

test "measurements read back whole, and not at all if they're cut short" {
  text = each("100x40x60x0.5mm", "120.25x60.5x180x0.35mm", "600x600x600x2.75mm")
  expect read_measurements(text).map(size => write_measurements(size)) == text
  for size in 0..text.size { expect read_measurements(text[..size]) is none }
}

test "one measurement that's nonsense or out of range spoils all four" {
  text = each("hatx40x60x0.5", "100x40x601x0.5", "100x29x60x3", "100x40x0.5", "100x40x60x1x1", "")
  expect read_measurements("{text}mm") is none
}
