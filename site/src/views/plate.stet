// A style's page in the field guide.
import ../guide { entry_for }
import ../rules/key { Answer }
import ../rules/questions { Question }
import ../rules/styles { Style }
import ../rules/traits { sign_of }
import ./lettered { LetteredPattern }
import ./lookalike { Lookalike }
import ./model { Model }

pub view Plate(style: Style, answers: [Answer]) {
  entry = entry_for(style)

  <article class="plate leaf">
    <header>
      <p class="rubric">"Plate {entry.numeral}"</p>
      <h2 tabindex="-1" autofocus>{style.title}</h2>
      <p class="aside"><span lang="la">{entry.latin}</span>". Also called {entry.also_called}."</p>
    </header>
    <div class="figures">
      <Model style={style}/>
      <LetteredPattern style={style}/>
    </div>
    <div class="spread">
      <div class="account">
        <p class="description">{entry.description}</p>
        <p><b>"Habitat. "</b>{entry.habitat}</p>
        <p><b>"When you redraw it. "</b>{entry.advice}</p>
      </div>
      <FieldMarks style={style} answers={answers}/>
    </div>
    <Lookalike style={style}/>
  </article>
}

// The key works by elimination, so the marks that it never asked about are a check on its answer.
view FieldMarks(style: Style, answers: [Answer]) {
  <section class="marks">
    <div class="ruled">
      <h3 class="rubric">"Field marks"</h3>
      <span class="rubric">"Your sample"</span>
    </div>
    <ul>
      for question in Question.all if question.stage != :torn {
        sign = sign_of(question, style)
        if sign.is_moot { continue }
        <li>
          <span><span class="aside">"{question.topic}: "</span>{sign.label}</span>
          match answers.first_where(answer => answer.question() == question) {
            some(:saw(seen)) if seen == sign => <span class="check seen">"✓ seen"</span>
            some(:saw(_)) => <span class="check differs">"✗ differs"</span>
            else => <span class="check aside">"unchecked"</span>
          }
        </li>
      }
    </ul>
    <p class="aside footnote">
      "Try the unchecked marks too. If one is wrong, your sample is another style, or a variant that this key doesn't know."
    </p>
  </section>
}
