// A style and its nearest lookalike, side by side.
import ../pattern/sketch { sketch_of }
import ../rules/lookalikes { contrasts, how_to_tell, lookalike_of }
import ../rules/styles { Style }
import ../rules/traits { is_tray, sign_of }
import ../session
import ../solid/examples { example_of }
import ../solid/portraits { portrait_of }
import ../solid/scene { Scene }
import ./carton { Carton }
import ./flat { FlatPattern }
import ./signs { SignDrawing }

pub view Lookalike(style: Style) {
  other = lookalike_of(style)

  <section class="lookalike">
    <hgroup>
      <p class="rubric">"Not to be confused with"</p>
      <h3><a href={session.plate_link(other)}>{other.title}</a></h3>
    </hgroup>
    <p class="tip">{how_to_tell(style)}</p>
    <div class="pair">
      <Specimen style={style} other={other}/>
      <Specimen style={other} other={style}/>
    </div>
    <p class="aside footnote">
      "On each pattern, the tinted panels are those that the other lacks."
    </p>
  </section>
}

view Specimen(style: Style, other: Style) {
  question = contrasts(style, other)[0]
  sign = sign_of(question, style)

  <figure>
    match example_of(sign) {
      // A viewpoint that suits a tube would show the wrong side of a tray.
      some(scene) if is_tray(scene.style) != is_tray(style) => <Carton scene={portrait_of(style)}/>
      some(scene) => <Carton scene={Scene { ..scene, style }}/>
      none => <SignDrawing sign={sign}/>
    }
    <FlatPattern
      sketch={sketch_of([style])}
      tinted={sketch_of([style, other]).penciled}
      label="{style.title}, laid flat"
    />
    <figcaption><b>{style.title}</b><span>"{question.topic}: {sign.label}"</span></figcaption>
  </figure>
}
