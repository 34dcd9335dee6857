// The drawing sheet beside the questions, where the pattern takes shape.
import ../pattern/sketch { sketch_of }
import ../rules/styles { Style }
import ./flat { FlatPattern, Legend }

pub view Sheet(candidates: [Style]) {
  live so_far = sketch_of(candidates)
  live tally = "{@so_far.inked.size} panels in ink, {@so_far.penciled.size} in pencil"

  <figure class="sheet">
    <figcaption>
      <span class="rubric">"The flat pattern so far"</span>
      <span class="aside tally">{@tally}</span>
    </figcaption>
    <FlatPattern sketch={@so_far} label="The flat pattern, with {@tally}"/>
    <Legend has_pencil={true}/>
  </figure>
}
