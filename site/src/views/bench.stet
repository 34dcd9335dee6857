// The key at work, with a question on one side and the pattern on the other.
import ../rules/styles { Style }
import ../session
import ./endings { Undecided }
import ./field { Field }
import ./notes { FieldNotes }
import ./question { QuestionCard }
import ./sheet { Sheet }

pub view Bench() {
  var traced: Style? = none

  <div class="spread bench">
    <div>
      if session.changing is some(position) {
        given = session.answers[position]
        <QuestionCard
          key={position}
          question={given.question()}
          earlier={session.answers[..position]}
          given={given}
          on.answer={session.change(value)}
        />
      } else if session.question is some(asked) {
        <QuestionCard
          key={asked}
          question={asked}
          earlier={session.answers}
          on.answer={session.give(value)}
        />
      } else {
        <Undecided/>
      }
      <FieldNotes/>
    </div>
    <div>
      <Sheet candidates={session.candidates} traced={@traced}/>
      <Field candidates={session.candidates} on.point={@traced = value}/>
    </div>
  </div>
}
