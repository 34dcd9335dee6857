// The page's state. It's kept in the address, so that a reload loses nothing, Back takes back a
// step, and each tab can have a sample of its own.
import router
import ./address { read_measurements, read_sample, write_answers, write_checks, write_measurements }
import ./rules/cards { card_at }
import ./rules/samples { Check, Sample }
import ./rules/key { Answer }
import ./rules/measurements { Measurements }
import ./rules/questions { Question, Sign }
import ./rules/styles { Style }

pub live sample = read_sample(router.query("answers") else "", router.query("checks") else "")
  .with_measurements(read_measurements(router.query("size") else ""))

live notebook = @sample.notebook

pub live answers = @notebook.answers
pub live candidates = key.candidates(@answers)
pub live named = key.named_style(@answers)

// The position of the answer that's open to be changed.
pub live changing = position_named(router.query("change") else "")

pub live card = card_at(@notebook, @changing else @answers.size)

// Straight after a change, this is the sample as it was.
pub live before_change =
  sample_before(router.query("was") else "", router.query("was_checks") else "")

// A plate that has been opened to look at, whatever the answers say.
pub live browsing = Style.from_name(router.query("plate") else "")

fn position_named(name: Str) -> Size? { @notebook.position_of(try Question.from_name(name)) }

fn sample_before(answered: Str, checked: Str) -> Sample? {
  before = read_sample(answered, checked).with_measurements(@sample.measurements)
  if @sample.is_change_of(before) { before } else { none }
}

pub const new_sample_link: Href = "?answers="

// The size follows the checks, so that a link which is cut short can't give a file that has lost
// its warning.
pub fn key_link(shown: Sample) -> Href {
  var link: Href = "?answers={write_answers(shown.notebook.answers)}"
  if not shown.checks.is_empty() { link = "{link}&checks={write_checks(shown)}" }
  if shown.measurements is some(size) { link = "{link}&size={write_measurements(size)}" }
  link
}

pub fn change_link(asked: Question) -> Href { "{key_link(@sample)}&change={asked.name}" }

pub fn plate_link(style: Style) -> Href { "{key_link(@sample)}&plate={style.name}" }

pub fn give(answer: Answer) {
  var next = copy @notebook
  next.add(answer)
  router.push(key_link(@sample.with_answers(next)))
}

pub fn change(answer: Answer) {
  position = @changing else return
  next = @notebook.changed(position, answer) else return
  if next.answers == @answers {
    router.replace(key_link(@sample))
  } else {
    link: Href = "{key_link(@sample.with_answers(next))}&was={write_answers(@answers)}"
    router.replace(
      if @sample.checks.is_empty() { link } else { "{link}&was_checks={write_checks(@sample)}" }
    )
    Window.scroll("html", 0, 0)  // The report of what was dropped is at the top.
  }
}

pub fn set_check(sign: Sign, check: Check?) {
  var next = copy @sample
  next.set_check(sign, check)
  step_to(next)
}

pub fn set_measurements(size: Measurements?) { step_to(@sample.with_measurements(size)) }

// Stays on the same plate, as a step that Back takes back.
fn step_to(next: Sample) {
  if next == @sample { return }
  link = key_link(next)
  router.step(if @browsing is some(style) { "{link}&plate={style.name}" } else { link })
}
