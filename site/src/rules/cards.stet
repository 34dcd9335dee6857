// What goes on the card for a question, whether it's new or has been reopened. The replies depend
// on the earlier answers alone, but whether to tear depends on the later ones too.
import ./key { Answer, choices, is_candidate, is_last_resort, next_question, was_asked }
import ./notebook { Notebook }
import ./questions { Question, Sign }
import ./styles { Style }
import ./traits { sign_of }

// Only `last_resort` tells her how to tear.
pub type Caution = harmless | last_resort | hold_off

pub data Card {
  question: Question,
  earlier: List<Answer>,
  // The answer that's open to be changed.
  given: Answer?,
  replies: List<Sign>,
  caution: Caution,
  // The harmless questions that the candidates differ on, even if she couldn't tell before.
  second_looks: List<Question>,
}

// The card for the answer at `position`, or past the last answer, for the next question. It's
// none if the key has no more.
pub fn card_at(notebook: Notebook, position: Size) -> Card? {
  require position <= notebook.answers.size
  spec said = notebook.answers
  claim (result is none) == (position == said.size and next_question(said) is none)
  claim if result is some(card) {
    card.earlier == said[..position] and card.given == said.get(position) and match card.given {
      some(given) => card.question == given.question()
      none => next_question(said) == card.question
    }
  }

  // It offers the replies of the styles that the earlier answers leave, and no others.
  claim if result is some(card) {
    every sign: Sign {
      card.replies.has(sign) == any style: Style {
        is_candidate(said[..position], style) and sign_of(card.question, style) == sign
      }
    }
  }

  // A tear is never passed off as harmless, and is called for exactly when it's the last resort.
  claim if result is some(card) {
    (card.caution == :harmless) == (card.question.stage != :torn)
      and (card.caution == :last_resort)
        == (card.question.stage == :torn and is_last_resort(said, card.question))
  }

  // She's never told to tear a carton that has been named.
  claim if result is some(card) and card.caution == :last_resort {
    any one: Style {
      any other: Style {
        one != other and is_candidate(said, one) and is_candidate(said, other)
      }
    }
  }

  // Nor is she while two candidates differ on a harmless question that hasn't been asked.
  claim if result is some(card) and card.caution == :last_resort {
    every gentle: Question {
      gentle.stage == :torn or was_asked(said, gentle) or not key.divides(said, gentle)
    }
  }

  // Nor is she when what she'd find under the glue is a foregone conclusion.
  claim if result is some(card) and card.caution == :last_resort {
    any one: Style {
      any other: Style {
        is_candidate(said, one)
          and is_candidate(said, other)
          and not sign_of(card.question, one).is_moot
          and not sign_of(card.question, other).is_moot
          and sign_of(card.question, one) != sign_of(card.question, other)
      }
    }
  }

  // A change can give a question replies that she never saw, so "can't tell" isn't taken as final.
  claim if result is some(card) {
    every gentle: Question {
      card.second_looks.has(gentle) == (gentle.stage != :torn and key.divides(said, gentle))
    }
  }

  answers = notebook.answers
  given = answers.get(position)
  question = given?.question() else try next_question(answers)
  earlier = answers[..position]
  caution = caution_for(answers, question)
  second_looks = Question.all.filter(other => other.stage != :torn and key.divides(answers, other))
  Card { question, earlier, given, replies: choices(earlier, question), caution, second_looks }
}

fn caution_for(answers: [Answer], question: Question) -> Caution {
  if question.stage != :torn { return :harmless }
  if is_last_resort(answers, question) { :last_resort } else { :hold_off }
}

// No button on a reopened card is dead.
pub proof fn any_reply_is_accepted(notebook: Notebook, position: Size, card: Card, sign: Sign) {
  require position < notebook.answers.size and card_at(notebook, position) == card
  claim notebook.changed(position, :cant_tell(card.question)) is not none
  claim if card.replies.has(sign) { notebook.changed(position, :saw(sign)) is not none }

  prove every question: Question {
    every style: Style { sign_of(question, style).question == question }
  }
}
