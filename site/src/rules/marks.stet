// A style's field marks, each set against her answers. standings.stet adds her checks.
import ./key { Answer, is_candidate }
import ./questions { Question, Sign }
import ./styles { Style }
import ./traits { sign_of }

// A mark is `seen` in an answer, and only `matches` by a check.
pub type Finding = seen | matches | differs | unchecked

pub data Mark { sign: Sign, finding: Finding }

pub fn marks_of(style: Style, answers: [Answer]) -> List<Mark> {
  // The marks are the style's own, and one is only "seen" if she saw it.
  claim every mark in result {
    mark.sign == sign_of(mark.sign.question, style)
      and (mark.finding != :seen or answers.has(:saw(mark.sign)))
  }

  // Only a check can say that one matches.
  claim every mark in result { mark.finding != :matches }

  // A mark differs if the style has been ruled out, and only then.
  claim (any mark in result { mark.finding == :differs }) == not is_candidate(answers, style)

  // She's invited to try the unchecked marks, so none of those takes a tear.
  claim every mark in result {
    mark.finding != :unchecked or mark.sign.question.stage != :torn
  }

  // None of its harmless marks is left out.
  claim every question: Question {
    if question.stage != :torn and not sign_of(question, style).is_moot {
      result.has(mark_for(sign_of(question, style), answers))
    }
  }

  prove every question: Question { sign_of(question, style).question == question }

  Question.all
    .map(question => mark_for(sign_of(question, style), answers))
    .filter(mark => mark.is_listed())
}

fn mark_for(sign: Sign, answers: [Answer]) -> Mark {
  if answers.any(it => it is :saw(other) and other.question == sign.question and other != sign) {
    return Mark { sign, finding: :differs }
  }

  Mark { sign, finding: if answers.has(:saw(sign)) { :seen } else { :unchecked } }
}

fn Mark.is_listed(self) -> Bool {
  @finding == :differs or (@sign.question.stage != :torn and not @sign.is_moot)
}
