// What a style's plate says of her sample: how each field mark compares, and how the style stands.
// The plate and its file both take that from here.
import ./key { is_candidate, is_named }
import ./marks { Mark, marks_of }
import ./questions { Question, Sign }
import ./samples { Sample, is_unseen_mark, the_unchecked_marks_are_checkable }
import ./styles { Style }
import ./traits { sign_of }

// The last three are for the style that her answers name.
pub type Standing =
  | ruled_out
  | one_of_several
  | closest(differing: List<Question>)
  | unconfirmed(left: Int)
  | confirmed

pub fn Standing.is_named(self) -> Bool { self is not :ruled_out | :one_of_several }

pub fn standing_of(style: Style, sample: Sample) -> Standing {
  spec said = sample.notebook.answers
  claim result.is_named() == is_named(said, style)
  claim (result == :ruled_out) == not is_candidate(said, style)

  // Any style is confirmed exactly when she has seen or matched every one of its marks.
  claim (result == :confirmed) == every question: Question {
    question.stage == :torn
      or sign_of(question, style).is_moot
      or said.has(:saw(sign_of(question, style)))
      or sample.checks.get(sign_of(question, style)) == :matches
  }

  // While she says that a mark differs, the named style is only the closest, and for that reason.
  claim every sign, check in sample.checks {
    if check == :differs and is_named(said, style) {
      result is :closest(differing) and differing.has(sign.question)
    }
  }

  claim if result is :closest(differing) {
    not differing.is_empty()
      and every question in differing { sample.checks.get(sign_of(question, style)) == :differs }
  }

  prove every question: Question { sign_of(question, style).question == question }

  // Unless the style is named, another is left, and she can't have seen or matched what it lacks.
  prove every other: Style {
    if other != style and is_candidate(said, other) {
      any question: Question {
        question.stage != :torn
          and not sign_of(question, style).is_moot
          and not said.has(:saw(sign_of(question, style)))
          and not sample.checks.has(sign_of(question, style))
      }
    }
  } by {
    if other != style and is_candidate(said, other) {
      a_rival_leaves_a_mark_open(sample, style, other)
    }
  }

  if not is_candidate(sample.notebook.answers, style) { return :ruled_out }
  if not is_named(sample.notebook.answers, style) { return :one_of_several }
  differing =
    Question.all.filter(question => sample.checks.get(sign_of(question, style)) == :differs)
  if not differing.is_empty() { return :closest(differing) }
  left = Question.all.count(question => is_left_to_check(sample, sign_of(question, style)))
  if left > 0 { :unconfirmed(left) } else { :confirmed }
}

proof fn a_rival_leaves_a_mark_open(sample: Sample, style: Style, rival: Style) {
  require rival != style and is_candidate(sample.notebook.answers, rival)
  claim any question: Question {
    question.stage != :torn
      and not sign_of(question, style).is_moot
      and not sample.notebook.answers.has(:saw(sign_of(question, style)))
      and not sample.checks.has(sign_of(question, style))
  }

  // Every style has a field mark that its rival lacks.
  prove any question: Question {
    question.stage != :torn
      and not sign_of(question, style).is_moot
      and sign_of(question, style) != sign_of(question, rival)
  }

  // Whatever she has seen or checked, the rival has.
  prove every sign: Sign {
    if sample.notebook.answers.has(:saw(sign)) or sample.checks.has(sign) {
      sign_of(sign.question, rival) == sign
    }
  }

  prove every question: Question { sign_of(question, style).question == question }
}

fn is_left_to_check(sample: Sample, sign: Sign) -> Bool {
  is_unseen_mark(sample.notebook.answers, sign) and not sample.checks.has(sign)
}

// The style's field marks, set against her checks as well as her answers. She only checks the named
// style's, but a check shows on any plate that has the same mark.
pub fn marks_on_plate(style: Style, sample: Sample) -> List<Mark> {
  spec answered = marks_of(style, sample.notebook.answers)

  // A mark differs by an answer or by her check, and a check never makes it "seen".
  claim result.size == answered.size
  claim every index, mark in answered {
    result[index].sign == mark.sign
      and (result[index].finding == :seen) == (mark.finding == :seen)
      and (result[index].finding == :differs)
        == (mark.finding == :differs or sample.checks.get(mark.sign) == :differs)
      and (result[index].finding == :matches)
        == (mark.finding == :unchecked and sample.checks.get(mark.sign) == :matches)
  }

  // Some mark differs just on the closest style, and on each that her answers rule out.
  claim (any mark in result { mark.finding == :differs })
    == (standing_of(style, sample) is :ruled_out | :closest(_))

  // A mark that she says differs is one that the plate lists.
  if standing_of(style, sample) is :closest(differing) {
    proof the_unchecked_marks_are_checkable(
      sample.notebook.answers,
      style,
      sign_of(differing[0], style),
    )
  }

  marks_of(style, sample.notebook.answers).map(mark => with_check(mark, sample))
}

fn with_check(mark: Mark, sample: Sample) -> Mark {
  match (mark.finding, sample.checks.get(mark.sign)) {
    (:unchecked, some(:matches)) => Mark { ..mark, finding: :matches }
    (:unchecked, some(:differs)) => Mark { ..mark, finding: :differs }
    else => mark
  }
}
