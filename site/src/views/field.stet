// Every style in miniature, with those that have been ruled out struck through.
import ../rules/styles { Style }
import ../session
import ../solid/portraits { portrait_of }
import ./carton { Carton }

// `on.point` gets the style that the pointer or the focus is on.
pub view Field(candidates: [Style], on.point: Style?) {
  <section class="field">
    <header class="ruled">
      <h3 class="rubric">"{candidates.size} of {Style.all.size} styles still possible"</h3>
      <span class="aside hint">"Point at one to trace its pattern"</span>
    </header>
    <ul>
      for style in Style.all {
        is_out = not candidates.has(style)
        <li class.out={is_out}>
          <a
            href={session.plate_link(style)}
            aria-label={if is_out { "{style.title}, ruled out" }}
            on.pointerenter={on.point(style)}
            on.pointerleave={on.point(none)}
            on.focus={on.point(style)}
            on.blur={on.point(none)}
          >
            <Carton scene={portrait_of(style)}/>
            <span>{style.title}</span>
          </a>
        </li>
      }
    </ul>
  </section>
}
