// A style's page in the field guide.
import ../guide { entry_for }
import ../rules/checks { Sample, Standing }
import ../rules/key { Answer }
import ../rules/marks { marks_of }
import ../rules/styles { Style }
import ./lettered { LetteredPattern }
import ./lookalike { Lookalike }
import ./model { Model }

pub view Plate(style: Style, sample: Sample) {
  live standing = sample.standing(style)

  answers = sample.notebook.answers
  entry = entry_for(style)

  <article class="plate leaf">
    <header>
      <p class="rubric">"Plate {entry.numeral}"</p>
      <h2 key={answers} tabindex="-1" autofocus>{style.title}</h2>
      if @standing is some(standing) { <StandingLine standing={standing}/> }
      <p class="aside"><span lang="la">{entry.latin}</span>". Also called {entry.also_called}."</p>
    </header>
    <div class="figures">
      <Model style={style}/>
      <LetteredPattern style={style}/>
    </div>
    <div class="spread">
      <div class="account">
        <p class="description">{entry.description}</p>
        <p><b>"Habitat. "</b>{entry.habitat}</p>
        <p><b>"When you redraw it. "</b>{entry.advice}</p>
      </div>
      <FieldMarks style={style} answers={answers}/>
    </div>
    <Lookalike style={style}/>
  </article>
}

view StandingLine(standing: Standing) {
  <p
    class="standing"
    role="status"
    class.closest={standing is :closest(_)}
    class.confirmed={standing == :confirmed}
  >
    match standing {
      :closest(differing) => {
        topics = differing.map(question => copy question.topic).join(", ")
        "Closest style only. Your sample differs in: {topics}."
      }
      :unconfirmed(
        left
      ) => "Not yet confirmed: {left.with_noun("field mark", "field marks")} to check."
      :confirmed => "Confirmed: every field mark matches."
    }
  </p>
}

// The key works by elimination, so the marks that it never asked about are a check on its answer.
view FieldMarks(style: Style, answers: [Answer]) {
  <section class="marks">
    <div class="ruled">
      <h3 class="rubric">"Field marks"</h3>
      <span class="rubric">"Your sample"</span>
    </div>
    <ul>
      for mark in marks_of(style, answers) key mark.sign {
        <li>
          <span><span class="aside">"{mark.sign.question.topic}: "</span>{mark.sign.label}</span>
          match mark.finding {
            :seen => <span class="check seen">"✓ seen"</span>
            :differs => <span class="check differs">"✗ differs"</span>
            :unchecked => <span class="check aside">"unchecked"</span>
          }
        </li>
      }
    </ul>
    <p class="aside footnote">
      "Try the unchecked marks too. If one is wrong, your sample is another style, or a variant that this key doesn't know."
    </p>
  </section>
}
