// The answers that have been given, and what happens to later ones when an earlier one changes.
import ./key { Answer, divides, is_candidate, was_asked }
import ./questions { Question }
import ./styles { Style }
import ./traits { sign_of }

pub type Notebook { pub readonly answers: List<Answer> }
  // The answers never contradict each other so that no style is left.
  claim any style: Style { is_candidate(@answers, style) }
  // No question has two answers.
  claim every later in 0..@answers.size {
    every earlier in 0..later { @answers[earlier].question() != @answers[later].question() }
  }

pub fn Notebook.new() -> Notebook {
  claim result.answers.is_empty()

  Notebook { answers: [] }
}

fn leaves_a_candidate(answers: [Answer], answer: Answer) -> Bool {
  claim result == any style: Style { is_candidate(answers, style) and answer.allows(style) }

  Style.all.any(style => is_candidate(answers, style) and answer.allows(style))
}

// Something that was seen still applies if some candidate has it. "Can't tell" still applies if
// some candidate has the part that the question was about.
spec fn applies(answers: [Answer], answer: Answer) -> Bool {
  any style: Style {
    (every earlier in answers { earlier.allows(style) }) and match answer {
      :saw(sign) => sign_of(sign.question, style) == sign
      :cant_tell(question) => not sign_of(question, style).is_moot
    }
  }
}

pub fn still_applies(answers: [Answer], answer: Answer) -> Bool {
  claim result == applies(answers, answer)
  claim if answer is :cant_tell(question) and divides(answers, question) { result }

  match answer {
    :saw(_) => leaves_a_candidate(answers, answer)
    :cant_tell(question) =>
      Style.all.any(style => is_candidate(answers, style) and not sign_of(question, style).is_moot)
  }
}

// Does nothing if the question already has an answer, or if this one would leave no candidate.
pub fn Notebook.add(edit self, answer: Answer) {
  spec is_accepted =
    not was_asked(old @answers, answer.question()) and leaves_a_candidate(old @answers, answer)
  claim @answers == if is_accepted { old @answers + [answer] } else { old @answers }

  if not was_asked(@answers, answer.question()) and leaves_a_candidate(@answers, answer) {
    @answers.push(answer)
  }
}

pub fn Notebook.position_of(self, question: Question) -> Size? {
  claim (result is none) == not was_asked(@answers, question)
  claim if result is some(at) { at < @answers.size and @answers[at].question() == question }

  @answers.find_where(answer => answer.question() == question)
}

// `start`, and then each of the later answers that applies, given those that were kept before it.
spec fn carried_over(start: [Answer], later: [Answer]) -> [Answer] {
  last = later.last() else return start
  kept = carried_over(start, later[..later.size - 1])
  if applies(kept, last) { kept + [last] } else { kept }
}

// The notebook with another answer in place of the one at `position`. If two later answers can't
// both stand, the earlier of them does. It's none if the answer is to another question, or
// contradicts those before it.
pub fn Notebook.changed(self, position: Size, answer: Answer) -> Notebook? {
  require position < @answers.size
  claim (result is not none)
    == (answer.question() == @answers[position].question()
      and leaves_a_candidate(@answers[..position], answer))

  // The earlier answers are untouched, and the new one follows them.
  claim if result is some(after) {
    after.answers.size > position
      and after.answers[..position] == @answers[..position]
      and after.answers[position] == answer
  }

  // The later ones that apply come next, in their order, and no others do.
  claim if result is some(after) and answer != @answers[position] {
    after.answers == carried_over(@answers[..position] + [answer], @answers[position + 1..])
  }

  // No later answer that still applies is lost.
  claim if result is some(after) {
    every later in @answers[position + 1..] {
      after.answers.has(later) or not still_applies(after.answers, later)
    }
  }

  // Whichever candidate she turns out to be holding, all that she later saw of it is still there.
  claim if result is some(after) {
    every sample: Style {
      every later in @answers[position + 1..] {
        if is_candidate(after.answers, sample)
            and later is :saw(sign)
            and sign_of(sign.question, sample) == sign {
          after.answers.has(later)
        }
      }
    }
  }

  // "Can't tell" is how she declines to tear. It's only dropped if the candidates all agree on its
  // question, so the change never leaves her to be asked that again.
  claim if result is some(after) {
    every later in @answers[position + 1..] {
      if later is :cant_tell(question) and divides(after.answers, question) {
        after.answers.has(later)
      }
    }
  }

  // A candidate that fits the new answer stays one, so a change to "can't tell" eliminates nothing.
  claim if result is some(after) {
    every sample: Style {
      if answer.allows(sample) and is_candidate(@answers, sample) {
        is_candidate(after.answers, sample)
      }
    }
  }

  // Nothing is written down that she didn't say.
  claim if result is some(after) {
    every kept in after.answers { kept == answer or @answers.has(kept) }
  }

  // The same answer again changes nothing.
  claim if answer == @answers[position] { result is some(after) and after.answers == @answers }

  if answer == @answers[position] { return self }
  earlier = @answers[..position]
  if answer.question() != @answers[position].question() { return none }
  if not leaves_a_candidate(earlier, answer) { return none }

  var notebook = Notebook { answers: earlier }
  notebook.add(answer)
  rest = @answers[position + 1..]
  for index, later in rest {
    invariant every done in rest[..index] {
      notebook.answers.has(done) or not still_applies(notebook.answers, done)
    }

    invariant every kept in notebook.answers {
      kept == answer or @answers[..position + 1 + index].has(kept)
    }

    invariant notebook.answers == carried_over(earlier + [answer], rest[..index])

    if still_applies(notebook.answers, later) { notebook.add(later) }
  }

  notebook
}

// Whether these are the answers that are left by changing one of `before`'s.
pub fn Notebook.is_change_of(self, before: Notebook) -> Bool {
  for position, answer in @answers {
    previous = before.answers.get(position) else break
    if answer != previous { return before.changed(position, answer) == self }
  }

  false
}
