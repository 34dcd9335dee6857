// The page's state. It's kept in the address, so that a reload loses nothing, Back takes back a
// step, and each tab can have a sample of its own.
import router
import ./address { read_answers, write_answers }
import ./rules/cards { card_at }
import ./rules/checks { Sample }
import ./rules/key { Answer }
import ./rules/questions { Question }
import ./rules/styles { Style }

pub live sample = Sample(read_answers(router.query("answers") else ""))

live notebook = @sample.notebook

pub live answers = @notebook.answers
pub live candidates = key.candidates(@answers)

// The position of the answer that's open to be changed.
pub live changing = position_named(router.query("change") else "")

pub live card = card_at(@notebook, @changing else @answers.size)

// Straight after a change, these are the answers as they were.
pub live before_change = answers_before(router.query("was") else "")

// A plate that has been opened to look at, whatever the answers say.
pub live browsing = Style.from_name(router.query("plate") else "")

fn position_named(name: Str) -> Size? { @notebook.position_of(try Question.from_name(name)) }

fn answers_before(text: Str) -> List<Answer>? {
  before = read_answers(text)
  if @notebook.is_change_of(before) { before.answers } else { none }
}

pub fn key_link(given: [Answer]) -> Href { "?answers={write_answers(given)}" }

pub fn change_link(asked: Question) -> Href {
  "?answers={write_answers(@answers)}&change={asked.name}"
}

pub fn plate_link(style: Style) -> Href { "?answers={write_answers(@answers)}&plate={style.name}" }

pub fn give(answer: Answer) {
  var next = copy @notebook
  next.add(answer)
  router.push(key_link(next.answers))
}

pub fn change(answer: Answer) {
  position = @changing else return
  next = @notebook.changed(position, answer) else return
  if next.answers == @answers {
    router.replace(key_link(@answers))
  } else {
    router.replace("?answers={write_answers(next.answers)}&was={write_answers(@answers)}")
    Window.scroll("html", 0, 0)  // The report of what was dropped is at the top.
  }
}
