// The drawing sheet beside the questions, where the pattern takes shape.
import ../pattern/panels { panels_of }
import ../pattern/sketch { sketch_of }
import ../rules/styles { Style }
import ./flat { FlatPattern, Legend, Tracing }

pub view Sheet(candidates: [Style], traced: Style?) {
  live so_far = sketch_of(candidates)
  live tally = "{@so_far.inked.size} panels in ink, {@so_far.penciled.size} in pencil"

  <figure class="sheet">
    <figcaption>
      <span class="rubric">"The flat pattern so far"</span>
      <span class="aside tally">{@tally}</span>
    </figcaption>
    <FlatPattern sketch={@so_far} label="The flat pattern, with {@tally}">
      if traced is some(style) and candidates.has(style) { <Tracing pieces={panels_of(style)}/> }
    </FlatPattern>
    <Legend has_pencil={true}/>
  </figure>
}
