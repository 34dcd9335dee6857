// All that she has said of one carton: her answers, her checks of its field marks, and its size.
import ./key { Answer, is_named }
import ./marks { Mark, marks_of }
import ./measurements { Measurements }
import ./notebook { Notebook }
import ./questions { Question, Sign }
import ./styles { Style }
import ./traits { sign_of }

// The key works by elimination, so the field marks that she hasn't seen may still show that her
// carton isn't the style that's left. A check is what she says of one of those.
pub table Check | label: Str {
  matches       | "Matches"
  differs       | "Differs"
}

// The key is only ever given the notebook.
pub type Sample {
  pub readonly notebook: Notebook,
  pub readonly checks: Map<Sign, Check>,
  pub readonly measurements: Measurements?,
}
  claim every sign, _ in @checks { is_checkable(@notebook.answers, sign) }

pub fn Sample.new(notebook: Notebook) -> Sample {
  claim result.notebook == notebook and result.checks.is_empty() and result.measurements is none

  Sample { notebook, checks: Map(), measurements: none }
}

pub fn Sample.with_measurements(self, measurements: Measurements?) -> Sample {
  claim result.measurements == measurements

  // Measuring changes no answer and no check.
  claim result.notebook == @notebook and identical(result.checks, @checks)

  Sample { ..self, measurements }
}

pub fn is_unseen_mark(answers: [Answer], sign: Sign) -> Bool {
  sign.question.stage != :torn and not sign.is_moot and not answers.has(:saw(sign))
}

// Whether this is a field mark of the named style that she hasn't seen.
fn is_checkable(answers: [Answer], sign: Sign) -> Bool {
  is_unseen_mark(answers, sign)
    and Style.all.any(style => sign_of(sign.question, style) == sign and is_named(answers, style))
}

// Makes or switches a check, or clears it. Does nothing if the mark can't be checked.
pub fn Sample.set_check(edit self, sign: Sign, check: Check?) {
  claim @checks.get(sign) == if is_checkable(@notebook.answers, sign) { check } else { none }
  claim every other: Sign {
    other == sign or @checks.get(other) == (old @checks).get(other)
  }

  // No check changes an answer or a measurement, or takes a tear.
  claim @notebook == old @notebook
  claim @measurements == old @measurements
  claim every checked, _ in @checks { checked.question.stage != :torn }

  if not is_checkable(@notebook.answers, sign) { return }
  if check is some(made) { @checks[sign] = made } else { @checks.swap_remove(sign) }
}

// The sample once its answers have changed to these, with the checks that last.
pub fn Sample.with_answers(self, after: Notebook) -> Sample {
  spec is_same_name = any style: Style {
    is_named(@notebook.answers, style) and is_named(after.answers, style)
  }

  claim result.notebook == after
  claim result.measurements == @measurements

  // A check lasts if the same style is named, unless its mark's own question has a clear answer.
  claim every sign: Sign {
    result.checks.get(sign)
      == if is_same_name and not has_clear_answer(after.answers, sign.question) {
        @checks.get(sign)
      } else {
        none
      }
  }

  if not Style.all.any(
    style => is_named(@notebook.answers, style) and is_named(after.answers, style)
  ) {
    return Sample(after).with_measurements(@measurements)
  }

  var kept = copy @checks
  kept.retain((sign, _) => not after.answers.has(:saw(sign)))
  Sample { notebook: after, checks: kept, measurements: @measurements }
}

spec fn has_clear_answer(answers: [Answer], question: Question) -> Bool {
  any answer in answers { answer is :saw(sign) and sign.question == question }
}

// Whether these are the answers and checks that are left by changing one of `before`'s answers.
pub fn Sample.is_change_of(self, before: Sample) -> Bool {
  @notebook.is_change_of(before.notebook) and before.with_answers(@notebook) == self
}

// The measurements that this style's plate is drawn at. With none, it's at stock size.
pub fn Sample.size_on_plate(self, style: Style) -> Measurements? {
  claim result is none or result == @measurements
  claim (result is not none)
    == (@measurements is some(size) and size.problems_for(style).is_empty())

  size = try @measurements
  if size.problems_for(style).is_empty() { size } else { none }
}

// The named style's plate gives its unchecked marks the choices, so none is dead or missing.
pub proof fn the_unchecked_marks_are_checkable(answers: [Answer], style: Style, sign: Sign) {
  require is_named(answers, style)
  claim marks_of(style, answers).has(Mark { sign, finding: :unchecked })
    == is_checkable(answers, sign)
}
