// The key at work, with a question on one side and the pattern on the other.
import ../rules/styles { Style }
import ../session
import ./endings { Undecided }
import ./field { Field }
import ./notes { FieldNotes }
import ./question { QuestionCard }
import ./sheet { Sheet }

pub view Bench() {
  var traced: Style? = none

  <div class="spread bench">
    <div>
      if session.card is some(card) {
        <QuestionCard
          key={(card.question, card.given)}
          card={card}
          on.answer={if card.given is none { session.give(value) } else { session.change(value) }}
        />
      } else {
        <Undecided/>
      }
      <FieldNotes/>
    </div>
    <div>
      <Sheet candidates={session.candidates} traced={@traced}/>
      <Field candidates={session.candidates} on.point={@traced = value}/>
    </div>
  </div>
}
