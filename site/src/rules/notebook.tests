import ./key { candidates, choices, next_question }

fn notebook_of(answers: [Answer]) -> Notebook {
  var notebook = Notebook()
  for answer in answers { notebook.add(answer) }
  notebook
}

fn after_change(answers: [Answer], position: Size, answer: Answer) -> List<Answer>? {
  notebook = notebook_of(answers)
  expect notebook.answers == answers
  notebook.changed(position, answer)?.answers
}

// Follows the key, where each number picks one of the replies on offer.
fn follow_key(picks: [u8]) -> Notebook {
  var notebook = Notebook()
  for pick in picks {
    question = next_question(notebook.answers) else break
    answer = reply(notebook.answers, question, pick)
    notebook.add(answer)
    expect notebook.answers.last() == answer
  }

  notebook
}

fn reply(earlier: [Answer], question: Question, pick: u8) -> Answer {
  signs = choices(earlier, question)
  signs.get(pick % (signs.size + 1)).map(sign => Answer.saw(sign)) else :cant_tell(question)
}

test "a repeated question or a contradiction isn't written down" {
  notebook = notebook_of([:saw(:open_tray), :saw(:box), :cant_tell(:shape), :saw(:side_seam)])
  expect notebook.answers == [:saw(:open_tray)]
}

test "a change keeps a later answer even though one before that is dropped" {
  answers: List<Answer> = [:saw(:box), :saw(:raised_walls), :saw(:hooded_top), :saw(:creased_walls)]
  expect after_change(answers, 0, :saw(:open_tray))
    == [:saw(:open_tray), :saw(:raised_walls), :saw(:creased_walls)]
}

test "can't tell is kept only while the part that it was about may be there" {
  answers: List<Answer> = [:saw(:box), :cant_tell(:body), :cant_tell(:top), :cant_tell(:underside)]
  expect after_change(answers, 0, :saw(:open_tray))
    == [:saw(:open_tray), :cant_tell(:body), :cant_tell(:underside)]
}

// The questions about a part that the style hasn't got.
fn questions_that_miss(style: Style) -> List<Question> {
  two_tucks: List<Question> = [:hinges, :profile]
  glued_end: List<Question> = [:end_edge, :inner_flap]
  match style {
    :reverse_tuck | :straight_tuck | :hang_tab => glued_end
    :snap_lock | :crash_lock => two_tucks + glued_end
    :tuck_and_seal => two_tucks
    :full_seal | :economy_seal => two_tucks + [:floor]
    :gable => two_tucks + glued_end + [:top]
    :sleeve => two_tucks + glued_end + [:top, :underside, :floor, :laid_flat]
    :four_corner | :roll_end_tray => two_tucks + glued_end + [:top, :laid_flat]
    :six_corner | :mailer => two_tucks + glued_end + [:laid_flat]
  }
}

test "once a style is named, can't tell applies to just the parts that it has" {
  style = each(Style.all)
  seen = Question.all.map(question => Answer.saw(sign_of(question, style)))
  for question in Question.all {
    expect (question, still_applies(seen, :cant_tell(question)))
      == (question, not questions_that_miss(style).has(question))
  }
}

test "a refusal to split the seam outlasts a change, and isn't asked again" {
  later: List<Answer> = [:saw(:locked_under), :cant_tell(:floor), :cant_tell(:laid_flat)]
  after = after_change([Answer.cant_tell(:shape)] + later, 0, :saw(:box)) else panic("refused")
  expect after[1..] == later
  expect candidates(after) == [:snap_lock, :crash_lock] and next_question(after) is none
}

test "of two later answers that now clash, the earlier stands" {
  answers: List<Answer> = [:saw(:side_seam), :saw(:box), :saw(:plain_walls), :saw(:no_tucks)]
  expect after_change(answers, 0, :saw(:raised_walls))
    == [:saw(:raised_walls), :saw(:box), :saw(:plain_walls)]
}

test "a change is refused if it's to another question, or contradicts an earlier answer" {
  answers: List<Answer> = [:saw(:open_tray), :saw(:raised_walls)]
  expect after_change(answers, 1, :saw(:side_seam)) is none
  expect after_change(answers, 1, :saw(:plain_walls)) is none
}

test "any reply on offer can be given, at first or as a change" (
  picks: List<u8>,
  at: u8,
  pick: u8,
) {
  notebook = follow_key(picks + [pick])
  position = Size(at % notebook.answers.size)
  answer = reply(notebook.answers[..position], notebook.answers[position].question(), pick)
  expect notebook.changed(position, answer) is not none
}

test "a change to can't tell keeps every later answer and every candidate" (
  picks: List<u8>,
  at: u8,
) {
  before = follow_key(picks + [at])
  position = Size(at % before.answers.size)
  after =
    before.changed(position, :cant_tell(before.answers[position].question())) else panic("refused")
  expect after.answers[position + 1..] == before.answers[position + 1..]
  expect candidates(before.answers).all(style => is_candidate(after.answers, style))
}
