// The page's state. It's kept in the address, so that a reload loses nothing, Back takes back a
// step, and each tab can have a sample of its own.
import router
import ./address
import ./rules/key { Answer }

pub live notebook = address.read_answers(router.query("answers") else "")
pub live candidates = key.candidates(@notebook.answers)
pub live question = key.next_question(@notebook.answers)

fn key_link(answers: [Answer]) -> Href { "?answers={address.write_answers(answers)}" }

pub fn give(answer: Answer) {
  var next = copy @notebook
  next.add(answer)
  router.push(key_link(next.answers))
}
