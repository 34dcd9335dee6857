// A style's page in the field guide.
import ../guide { entry_for }
import ../pattern/dimensions { dimensions_for, stock }
import ../rules/samples { Sample }
import ../rules/standings { Standing, standing_of }
import ../rules/styles { Style }
import ../wording { standing_wording }
import ./field_marks { FieldMarks }
import ./lettered { LetteredPattern }
import ./lookalike { Lookalike }
import ./measuring { Measuring }
import ./model { Model }

pub view Plate(style: Style, sample: Sample) {
  live standing = standing_of(style, sample)
  live measured = sample.size_on_plate(style)
  live size = @measured.map(it => dimensions_for(style, it)) else stock

  entry = entry_for(style)

  <article class="plate leaf">
    <header>
      <p class="rubric">"Plate {entry.numeral}"</p>
      <h2 key={sample.notebook.answers} tabindex="-1" autofocus>{style.title}</h2>
      if @standing.is_named() { <StandingLine standing={@standing}/> }
      <p class="aside"><span lang="la">{entry.latin}</span>". Also called {entry.also_called}."</p>
    </header>
    <div
      class="figures"
      class.measured={@measured is not none}
      class.unnamed={not @standing.is_named()}
    >
      <Model style={style} size={@size}/>
      <LetteredPattern style={style} size={@size} measured={@measured} standing={@standing}/>
    </div>
    <Measuring style={style} sample={sample}/>
    <div class="spread">
      <div class="account">
        <p class="description">{entry.description}</p>
        <p><b>"Habitat. "</b>{entry.habitat}</p>
        <p><b>"When you redraw it. "</b>{entry.advice}</p>
      </div>
      <FieldMarks style={style} sample={sample} is_named={@standing.is_named()}/>
    </div>
    <Lookalike style={style}/>
  </article>
}

view StandingLine(standing: Standing) {
  <p
    class="standing"
    role="status"
    class.closest={standing is :closest(_)}
    class.confirmed={standing == :confirmed}
  >
    {standing_wording(standing)}
  </p>
}
