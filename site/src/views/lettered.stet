// A plate's flat pattern, with its panels lettered and named.
import ../pattern/blank { Blank, blank_of }
import ../pattern/dimensions { Dimensions }
import ../pattern/labels { Label, at_scale, labels_for }
import ../pattern/sketch { sketch_of }
import ../rules/measurements { Measurements }
import ../rules/standings { Standing }
import ../rules/styles { Style }
import ../wording { copy_warning, glue_note, not_named_note, size_wording }
import ./flat { FlatPattern, Legend }
import ./sized { SizedPattern, scale_for }

// `size` is the one that's worked out from `measured`, or without that, the stock size.
pub view LetteredPattern(
  style: Style,
  size: Dimensions,
  measured: Measurements?,
  standing: Standing,
) {
  live her_blank = if measured is none { none } else { some(blank_of(style, size)) }
  live labels = labels_for(style, size)
  live parts = if @her_blank is some(blank) { at_scale(@labels, scale_for(blank)) } else { @labels }

  label = "{style.title}, laid flat"

  <figure class="pattern">
    // Only the named style's plate has this. One that's ruled out has it in its file alone.
    if standing is :closest(_) {
      <p class="caution">{copy_warning}</p>
    }
    if @her_blank is some(blank) {
      <SizedPattern blank={blank} size={size} label={label}><Letters parts={@parts}/></SizedPattern>
    } else {
      <FlatPattern sketch={sketch_of([style])} label={label}><Letters parts={@parts}/></FlatPattern>
    }
    <Legend/>
    <figcaption>
      "Fig. 2. The flat pattern, printed side up."
      if measured is not none { " "<strong>"Not to scale."</strong> }
      if glue_note(style) is some(note) { <p class="glue-note">{note}</p> }
      if measured is some(given) and @her_blank is some(blank) {
        if not standing.is_named() { <p class="not-named">{not_named_note}</p> }
        <Sizes measured={given} blank={blank}/>
      }
      <Names parts={@parts}/>
    </figcaption>
  </figure>
}

view Sizes(measured: Measurements, blank: Blank) {
  overall = blank.extent().map(length => length.round_to(2))

  <p class="sizes">"{size_wording(measured)}."</p>
  <p class="sizes">"The blank is {overall.x} × {overall.y} mm overall."</p>
  <p>"Dimension lines are crease to crease."</p>
}

view Letters(parts: [Label]) {
  for part in parts key part.letter {
    for index, place in part.places key index {
      <text x={place.x} y={place.y}>"{part.letter}"</text>
    }
  }
}

view Names(parts: [Label]) {
  <ul class="parts">
    for part in parts key part.letter { <li><i>"{part.letter}"</i>" {part.name}"</li> }
  </ul>
}
