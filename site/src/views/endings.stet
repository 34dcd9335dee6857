// The two ways that the key can end: with one style, or with several.
import ../address { new_sample_link }
import ../rules/key { would_help }
import ../rules/questions { Question }
import ../rules/styles { Style }
import ../session
import ../solid/portraits { portrait_of }
import ./carton { Carton }
import ./notes { FieldNotes }
import ./plate { Plate }

pub view Named(style: Style) {
  live was_torn = session.answers.any(
    answer => answer is :saw(sign) and sign.question.stage == :torn and not sign.is_moot
  )
  live tally = session.answers.size.with_noun("question", "questions")

  <div class="single">
    <div class="row screen-only">
      <p class="aside verdict">
        if @was_torn {
          "Named in {@tally}, at the cost of a seam."
        } else {
          "Named in {@tally}, with no need to tear."
        }
      </p>
      <button class="small end" on.click={Window.print()}>"Print this plate"</button>
      <a class="button small" href={new_sample_link}>"Name another"</a>
    </div>
    <Plate key={style} style={style} sample={session.sample}/>
    <FieldNotes/>
  </div>
}

pub view Undecided() {
  <section class="undecided">
    <p class="rubric">"The key has no more questions"</p>
    <h2 key={session.answers} tabindex="-1" autofocus>
      "{session.candidates.size} styles still fit"
    </h2>
    <div class="suspects">
      for style in session.candidates {
        <a href={session.plate_link(style)}><Carton scene={portrait_of(style)}/>{style.title}</a>
      }
    </div>
    <p>
      "They share every inked panel, so you can start redrawing those. To narrow it down, take another look at:"
    </p>
    <ul>
      for question in Question.all if would_help(session.answers, question) {
        <li>
          <a href={session.change_link(question)}>{question.text}</a>
          if question.stage == :torn { <span class="aside">" (damages the sample)"</span> }
        </li>
      }
    </ul>
  </section>
}
