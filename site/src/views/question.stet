// One question, with its replies.
import ../rules/cards { Card }
import ../rules/key { Answer }
import ../rules/questions { Question, Stage, instruction }
import ../session
import ./signs { SignDrawing }

pub view QuestionCard(card: Card, on.answer: Answer) {
  Card { question, earlier, given, replies, caution, second_looks } = card

  <section class="question">
    <Stages current={question.stage}/>
    // With its key, a heading takes the focus again if Undo leads to what's already showing.
    <h2 key={session.answers} tabindex="-1" autofocus>
      <span class="numeral">"{earlier.size + 1}. "</span>{question.text}
    </h2>
    match caution {
      :harmless => <p>{instruction(question)}</p>
      :last_resort => {
        <DamageWarning second_looks={second_looks}/>
        <p>{instruction(question)}</p>
      }
      :hold_off => <HoldOff/>
    }
    <div class="choices">
      for sign in replies {
        <button
          class="plain choice"
          aria-current={if given == :saw(sign) { "true" }}
          on.click={on.answer(:saw(sign))}
        >
          <SignDrawing sign={sign}/>
          <span>{sign.label}</span>
        </button>
      }
    </div>
    <div class="row">
      <button
        aria-current={if given is some(:cant_tell(_)) { "true" }}
        on.click={on.answer(:cant_tell(question))}
      >
        "Can't tell"
      </button>
      <span class="aside">"Better than a guess: it rules nothing out."</span>
      if given is not none {
        <a class="end" href={session.key_link(session.sample)}>"Keep my answer"</a>
      }
    </div>
    if earlier.any(answer => answer is :saw(_)) {
      <p class="aside footnote">
        "Only replies that agree with your earlier answers are shown. If none fits, one of those may need changing."
      </p>
    }
  </section>
}

view Stages(current: Stage) {
  <ol class="stages" aria-label="Stages">
    for stage in Stage.all {
      <li class="rubric {stage.name}" aria-current={if stage == current { "step" }}>
        {stage.title}
      </li>
    }
  </ol>
}

view HoldOff() {
  <p class="damage" role="alert">
    <strong>"Don't tear anything for this. "</strong>
    "The key doesn't need it just now, so only change this answer if the seam is already split."
  </p>
}

view DamageWarning(second_looks: [Question]) {
  <div class="damage" role="alert">
    <p>
      <strong>"This will damage the sample. "</strong>
      "Photograph and measure the carton first, or answer “Can't tell” to leave it whole. No harmless question is left to ask, but you may be spared the tear by another look at:"
    </p>
    <ul>
      for question in second_looks {
        <li><a href={session.change_link(question)}>{question.text}</a></li>
      }
    </ul>
  </div>
}
