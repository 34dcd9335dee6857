// The answers so far, each of which can be changed, and the report of a change.
import ../address { new_sample_link }
import ../rules/key { Answer, was_asked }
import ../rules/questions { Sign }
import ../session

pub view FieldNotes() {
  if session.answers.is_empty() { return }

  <section class="notes screen-only">
    <header class="ruled">
      <h3 class="rubric">"Your field notes"</h3>
      <a href={new_sample_link}>"Start a new sample"</a>
    </header>
    <ol>
      for position, answer in session.answers key answer.question() {
        topic = answer.question().topic
        <li class.changing={session.changing == position}>
          <span class="topic">"{position + 1}. {topic}"</span>
          <span class="reply" class.aside={answer is :cant_tell(_)}>{wording(answer)}</span>
          <a href={session.change_link(answer.question())} aria-label="Change {topic}">"Change"</a>
        </li>
      }
    </ol>
  </section>
}

// Says what a change did to the other answers and the checks, so that none of them vanishes unseen.
pub view ChangeReport() {
  before = session.before_change else return
  dropped =
    before.notebook.answers.filter(answer => not was_asked(session.answers, answer.question()))
  dropped_checks =
    Sign.all.filter(sign => before.checks.has(sign) and not session.sample.checks.has(sign))

  <div class="report screen-only" role="status">
    <p>
      match dropped.size {
        0 => "Changed. No other answer was lost."
        1 => "Changed. This later answer no longer applies:"
        else => "Changed. These later answers no longer apply:"
      }
    </p>
    for answer in dropped key answer.question() {
      <del>"{answer.question().topic}: {wording(answer)}"</del>
    }
    if not dropped_checks.is_empty() {
      <div class="dropped-checks">
        <p>
          if dropped_checks.size == 1 {
            "This check was dropped:"
          } else {
            "These checks were dropped:"
          }
        </p>
        for sign in dropped_checks {
          <del>"{sign.question.topic}: {before.checks[sign].label}"</del>
        }
      </div>
    }
    <a href={session.key_link(before)}>"Undo"</a>
  </div>
}

fn wording(answer: Answer) -> Text {
  match answer {
    :saw(sign) => sign.label
    :cant_tell(_) => "Couldn't tell"
  }
}
