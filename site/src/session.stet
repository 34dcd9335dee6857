// The page's state. It's kept in the address, so that a reload loses nothing, Back takes back a
// step, and each tab can have a sample of its own.
import router
import ./address { Address, read_address }
import ./rules/cards { card_at }
import ./rules/key { Answer }
import ./rules/measurements { Measurements }
import ./rules/questions { Question, Sign }
import ./rules/samples { Check, Sample }
import ./rules/styles { Style }

live here = read_address(name => router.query(name) else "")

pub live sample = @here.sample
pub live before_change = @here.before_change

// A plate that has been opened to look at, whatever the answers say.
pub live browsing = @here.plate

live notebook = @sample.notebook

pub live answers = @notebook.answers
pub live candidates = key.candidates(@answers)
pub live named = key.named_style(@answers)

// The position of the answer that's open to be changed.
pub live changing = if @here.reopened is some(question) {
  @notebook.position_of(question)
} else {
  none
}

pub live card = card_at(@notebook, @changing else @answers.size)

pub fn key_link(shown: Sample) -> Href { Address { sample: shown }.link() }

pub fn change_link(asked: Question) -> Href { Address { sample: @sample, reopened: asked }.link() }

pub fn plate_link(style: Style) -> Href { Address { sample: @sample, plate: style }.link() }

pub fn give(answer: Answer) {
  var next = copy @notebook
  next.add(answer)
  router.push(key_link(@sample.with_answers(next)))
}

pub fn change(answer: Answer) {
  position = @changing else return
  next = @notebook.changed(position, answer) else return
  if next.answers == @answers {
    router.replace(key_link(@sample))
  } else {
    router.replace(Address { sample: @sample.with_answers(next), before_change: @sample }.link())
    Window.scroll("html", 0, 0)  // The report of what was dropped is at the top.
  }
}

pub fn set_check(sign: Sign, check: Check?) {
  var next = copy @sample
  next.set_check(sign, check)
  step_to(next)
}

pub fn set_measurements(size: Measurements?) { step_to(@sample.with_measurements(size)) }

// Stays on the same plate, as a step that Back takes back. It dismisses any report of a change.
fn step_to(next: Sample) {
  if next == @sample { return }
  router.step(Address { sample: next, plate: @browsing }.link())
}
