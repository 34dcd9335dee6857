// A plate's flat pattern, with its panels lettered and named.
import ../pattern/labels { labels_for }
import ../pattern/sketch { sketch_of }
import ../rules/styles { Style }
import ./flat { FlatPattern, Legend }

pub view LetteredPattern(style: Style, has_warning: Bool) {
  live parts = labels_for(style)

  <figure class="pattern">
    if has_warning {
      <p class="caution">"Don't copy this pattern as it stands."</p>
    }
    <FlatPattern sketch={sketch_of([style])} label="{style.title}, laid flat">
      for part in @parts key part.letter {
        for index, place in part.places key index {
          <text x={place.x} y={place.y}>"{part.letter}"</text>
        }
      }
    </FlatPattern>
    <Legend/>
    <figcaption>
      "Fig. 2. The flat pattern, printed side up."
      <ul class="parts">
        for part in @parts key part.letter { <li><i>"{part.letter}"</i>" {part.name}"</li> }
      </ul>
    </figcaption>
  </figure>
}
