// A plate's flat pattern, with its panels lettered and named.
import ../pattern/blank { blank_of }
import ../pattern/dimensions { dimensions_for, stock }
import ../pattern/labels { Label, at_scale, labels_for }
import ../pattern/sketch { sketch_of }
import ../rules/measurements { Measurements }
import ../rules/standings { Standing }
import ../rules/styles { Style }
import ../wording { copy_warning, glue_note, not_named_note, size_wording }
import ./flat { FlatPattern, Legend }
import ./sized { SizedPattern, scale_for }

pub view LetteredPattern(style: Style, measured: Measurements?, standing: Standing) {
  <figure class="pattern">
    // Only the named style's plate has this. One that's ruled out has it in its file alone.
    if standing is :closest(_) {
      <p class="caution">{copy_warning}</p>
    }
    if measured is some(given) {
      <AtHerSize style={style} measured={given} is_named={standing.is_named()}/>
    } else {
      <AtStockSize style={style}/>
    }
  </figure>
}

view AtStockSize(style: Style) {
  live parts = labels_for(style, stock)

  <FlatPattern sketch={sketch_of([style])} label="{style.title}, laid flat">
    <Letters parts={@parts}/>
  </FlatPattern>
  <Legend/>
  <figcaption>
    "Fig. 2. The flat pattern, printed side up."
    <GlueNote style={style}/>
    <Names parts={@parts}/>
  </figcaption>
}

view AtHerSize(style: Style, measured: Measurements, is_named: Bool) {
  live size = dimensions_for(style, measured)
  live blank = blank_of(style, @size)
  live parts = at_scale(labels_for(style, @size), scale_for(@blank))

  overall = @blank.extent().map(length => length.round_to(2))

  <SizedPattern blank={@blank} size={@size} label="{style.title}, laid flat">
    <Letters parts={@parts}/>
  </SizedPattern>
  <Legend/>
  <figcaption>
    "Fig. 2. The flat pattern, printed side up. "<strong>"Not to scale."</strong>
    <GlueNote style={style}/>
    if not is_named { <p class="not-named">{not_named_note}</p> }
    <p class="sizes">"{size_wording(measured)}."</p>
    <p class="sizes">"The blank is {overall.x} × {overall.y} mm overall."</p>
    <p>"Dimension lines are crease to crease."</p>
    <Names parts={@parts}/>
  </figcaption>
}

view GlueNote(style: Style) {
  if glue_note(style) is some(note) { <p class="glue-note">{note}</p> }
}

view Letters(parts: [Label]) {
  for part in parts key part.letter {
    for index, place in part.places key index {
      <text x={place.x} y={place.y}>"{part.letter}"</text>
    }
  }
}

view Names(parts: [Label]) {
  <ul class="parts">
    for part in parts key part.letter { <li><i>"{part.letter}"</i>" {part.name}"</li> }
  </ul>
}
