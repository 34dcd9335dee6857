// Writes and reads the page's address. A link has these parts, in this order, and leaves out any
// but the first that it doesn't need:
//
//   ?answers=box.side_seam.cant_tell-top     her answers, in the order that she gave them
//   &checks=no_peg_hole-differs.one_tuck-matches
//   &size=100x40x60x0.5mm                    Width, Depth, Height and Board
//   &change=body                             the question that she has reopened
//   &plate=gable                             the plate that she has opened
//   &was=peaked                              her answers before a change, for its report and Undo
//   &was_checks=tongued_floor-differs        her checks before that change
import ./rules/key { Answer }
import ./rules/measurements { Entries, Measurements }
import ./rules/notebook { Notebook }
import ./rules/questions { Question, Sign }
import ./rules/samples { Check, Sample }
import ./rules/styles { Style }

pub data Address {
  sample: Sample,
  reopened: Question? = none,
  plate: Style? = none,
  // Straight after a change, this is the sample as it was.
  before_change: Sample? = none,
}

pub const new_sample_link: Href = "?answers="

const cant_tell_prefix = "cant_tell-"

// The size follows the checks, so that a link which is cut short can't give a file that has lost
// its warning.
pub fn Address.link(self) -> Href {
  var link: Href = "?answers={write_answers(@sample.notebook.answers)}"
  if not @sample.checks.is_empty() { link = "{link}&checks={write_checks(@sample)}" }
  if @sample.measurements is some(size) { link = "{link}&size={write_measurements(size)}" }
  if @reopened is some(question) { link = "{link}&change={question.name}" }
  if @plate is some(style) { link = "{link}&plate={style.name}" }
  if @before_change is some(before) {
    link = "{link}&was={write_answers(before.notebook.answers)}"
    if not before.checks.is_empty() { link = "{link}&was_checks={write_checks(before)}" }
  }

  link
}

// `part` gives the text that the link has under a name, which is empty if it has none.
pub fn read_address(part: fn(Str) -> Text) -> Address {
  size = read_measurements(part("size"))
  sample = read_sample(part("answers"), part("checks"), size)
  before = read_sample(part("was"), part("was_checks"), size)
  is_change = sample.is_change_of(before)
  Address {
    sample,
    reopened: Question.from_name(part("change")),
    plate: Style.from_name(part("plate")),
    before_change: if is_change { before } else { none },
  }
}

// Only a whole word counts as a check. A mark that's given both ways differs, to be safe.
fn read_sample(answers: Str, checked: Str, size: Measurements?) -> Sample {
  var found = Sample(read_answers(answers)).with_measurements(size)
  for word in checked.split('.') {
    (name, some(ending)) = word.cut('-') else continue
    sign = Sign.from_name(name) else continue
    check = Check.from_name(ending) else continue
    if found.checks.get(sign) != :differs { found.set_check(sign, check) }
  }

  found
}

pub fn write_answers(answers: [Answer]) -> Text {
  answers.map(answer => write_answer(answer)).join(".")
}

fn write_answer(answer: Answer) -> Text {
  match answer {
    :saw(sign) => sign.name
    :cant_tell(question) => cant_tell_prefix + question.name
  }
}

// Anyone can edit an address, so words that mean nothing or contradict the others are left out.
fn read_answers(text: Str) -> Notebook {
  var found = Notebook()
  for word in text.split('.') {
    if read_answer(word) is some(answer) { found.add(answer) }
  }

  found
}

fn read_answer(word: Str) -> Answer? {
  if word.strip_prefix(cant_tell_prefix) is some(name) {
    return :cant_tell(try Question.from_name(name))
  }

  :saw(try Sign.from_name(word))
}

fn write_checks(sample: Sample) -> Text {
  Sign.all.filter_map(sign => write_check(sign, try sample.checks.get(sign))).join(".")
}

fn write_check(sign: Sign, check: Check) -> Text { "{sign.name}-{check.name}" }

fn write_measurements(size: Measurements) -> Text {
  Entries { width, depth, height, board } = size.entries()
  "{width}x{depth}x{height}x{board}mm"
}

// The unit marks the end, so that a board of 0.35 that's cut short isn't read as 0.3.
fn read_measurements(text: Str) -> Measurements? {
  numbers = try text.strip_suffix("mm")
  [width, depth, height, board] = numbers.split('x').list() else return none
  Entries { width, depth, height, board }.read() catch _ { return none }
}
