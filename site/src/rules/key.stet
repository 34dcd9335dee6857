// The key: which styles are left after some answers, and what to ask next.
import ./questions { Question, Sign }
import ./styles { Style }
import ./traits { sign_of }

pub type Answer = saw(Sign) | cant_tell(Question)

pub fn Answer.question(self) -> Question {
  claim self == :cant_tell(result) or (self is :saw(sign) and sign.question == result)

  match self {
    :saw(sign) => sign.question
    :cant_tell(question) => question
  }
}

pub fn Answer.allows(self, style: Style) -> Bool {
  match self {
    :saw(sign) => sign_of(sign.question, style) == sign
    :cant_tell(_) => true
  }
}

pub fn is_candidate(answers: [Answer], style: Style) -> Bool {
  answers.all(answer => answer.allows(style))
}

pub fn candidates(answers: [Answer]) -> List<Style> {
  claim every style: Style { result.has(style) == is_candidate(answers, style) }

  // A style is ruled out by something that she saw and it hasn't got, and by nothing else.
  claim every style: Style {
    result.has(style) == every answer in answers {
      if answer is :saw(sign) { sign_of(sign.question, style) == sign }
    }
  }

  Style.all.filter(style => is_candidate(answers, style))
}

// The answers name a style when it's the only one that they leave.
pub fn is_named(answers: [Answer], style: Style) -> Bool {
  claim result == every other: Style { is_candidate(answers, other) == (other == style) }

  Style.all.all(other => is_candidate(answers, other) == (other == style))
}

pub fn named_style(answers: [Answer]) -> Style? {
  claim every style: Style { (result == style) == is_named(answers, style) }

  Style.all.first_where(style => is_named(answers, style))
}

// Wherever it comes among the answers, "can't tell" leaves the same candidates.
pub proof fn cant_tell_eliminates_nothing(
  earlier: [Answer],
  question: Question,
  later: [Answer],
  style: Style,
) {
  claim (every answer in earlier + [Answer.cant_tell(question)] + later { answer.allows(style) })
    == (is_candidate(earlier, style) and is_candidate(later, style))
}

pub fn was_asked(answers: [Answer], question: Question) -> Bool {
  claim result == any answer in answers { answer.question() == question }

  answers.any(answer => answer.question() == question)
}

// Whether the reply that one candidate would give to the question eliminates another.
spec fn separates(answers: [Answer], question: Question, kept: Style, dropped: Style) -> Bool {
  opaque
  is_candidate(answers, kept)
    and is_candidate(answers, dropped)
    and not Answer.saw(sign_of(question, kept)).allows(dropped)
}

// It takes no tear to see that a part is missing. So a tear is needless unless it tells apart two
// candidates that both have the part.
fn is_needless_tear(answers: [Answer], question: Question) -> Bool {
  claim result
    == (question.stage == :torn and every one: Style {
      every other: Style {
        if is_candidate(answers, one) and is_candidate(answers, other) {
          sign_of(question, one) == sign_of(question, other)
            or sign_of(question, one).is_moot
            or sign_of(question, other).is_moot
        }
      }
    })

  question.stage == :torn and not Style.all.any(one => Style.all.any(other => {
    is_candidate(answers, one)
      and is_candidate(answers, other)
      and not sign_of(question, one).is_moot
      and not sign_of(question, other).is_moot
      and sign_of(question, one) != sign_of(question, other)
  }))
}

spec fn could_narrow(answers: [Answer], question: Question) -> Bool {
  not was_asked(answers, question) and not is_needless_tear(answers, question) and any kept: Style {
    any dropped: Style { separates(answers, question, kept, dropped) }
  }
}

fn are_rivals(answers: [Answer], question: Question, one: Style, other: Style) -> Bool {
  claim result == separates(answers, question, one, other)

  sign_of(question, one) != sign_of(question, other)
    and is_candidate(answers, one)
    and is_candidate(answers, other)
}

// Whether the candidates disagree on this question, whether or not it has been asked.
pub fn divides(answers: [Answer], question: Question) -> Bool {
  claim result == any one: Style {
    any other: Style {
      is_candidate(answers, one)
        and is_candidate(answers, other)
        and sign_of(question, one) != sign_of(question, other)
    }
  }

  Style.all.any(one => Style.all.any(other => are_rivals(answers, question, one, other)))
}

// Whether an answer would be worth having, even if the question has been asked already.
pub fn would_help(answers: [Answer], question: Question) -> Bool {
  divides(answers, question) and not is_needless_tear(answers, question)
}

fn is_worth_asking(answers: [Answer], question: Question) -> Bool {
  claim result == could_narrow(answers, question)

  not was_asked(answers, question) and would_help(answers, question)
}

pub fn next_question(answers: [Answer]) -> Question? {
  // Nothing pointless is asked, and the key only ends when nothing could narrow the field.
  claim if result is some(asked) { could_narrow(answers, asked) }
  claim if result is none {
    every other: Question { not could_narrow(answers, other) }
  }

  // The closed box comes first, then the open flaps, and then the seams.
  claim if result is some(asked) {
    every other: Question {
      if could_narrow(answers, other) { asked.stage.rank <= other.stage.rank }
    }
  }

  // Nobody is asked to damage the sample while a harmless question could narrow the field.
  claim if result is some(asked) and asked.stage == :torn {
    every other: Question { other.stage == :torn or not could_narrow(answers, other) }
  }

  Question.all.first_where(question => is_worth_asking(answers, question))
}

proof fn a_harmless_question_is_left(answers: [Answer], one: Style, other: Style) {
  require every answer in answers { answer is :saw(_) }
  require one != other and is_candidate(answers, one) and is_candidate(answers, other)
  claim any gentle: Question { gentle.stage != :torn and could_narrow(answers, gentle) }

  // Any two styles differ on a harmless question.
  prove any gentle: Question {
    gentle.stage != :torn and sign_of(gentle, one) != sign_of(gentle, other)
  }

  // That can't have been asked, since a clear answer would have dropped one of them.
  prove every gentle: Question {
    if gentle.stage != :torn and sign_of(gentle, one) != sign_of(gentle, other) {
      are_rivals(answers, gentle, one, other) and could_narrow(answers, gentle)
    }
  }
}

// Someone who can answer all that she's asked never has to tear, and is never left with a tie.
pub proof fn clear_answers_need_no_tear(answers: [Answer], one: Style, other: Style) {
  require every answer in answers { answer is :saw(_) }
  claim if next_question(answers) is some(asked) { asked.stage != :torn }
  claim if one != other and is_candidate(answers, one) and is_candidate(answers, other) {
    next_question(answers) is not none
  }

  prove every this: Style {
    every that: Style {
      if this != that and is_candidate(answers, this) and is_candidate(answers, that) {
        any gentle: Question { gentle.stage != :torn and could_narrow(answers, gentle) }
      }
    }
  } by {
    a_harmless_question_is_left(answers, this, that)
  }
}

// An answered question can be reopened at any time, so the page asks this before it tells anyone
// how to tear.
pub fn is_last_resort(answers: [Answer], question: Question) -> Bool {
  claim result
    == (divides(answers, question)
      and not is_needless_tear(answers, question)
      and every other: Question { other.stage == :torn or not could_narrow(answers, other) })

  if next_question(answers) is some(next) and next.stage != :torn { return false }
  would_help(answers, question)
}

// The replies to offer, which are those that some candidate would give.
pub fn choices(answers: [Answer], question: Question) -> List<Sign> {
  claim every sign: Sign {
    result.has(sign) == any style: Style {
      is_candidate(answers, style) and sign_of(question, style) == sign
    }
  }

  field = candidates(answers)
  Sign.all.filter(sign => field.any(style => sign_of(question, style) == sign))
}
