// A plate's field marks, each with what she has said of it.
import widgets/menus
import ../rules/questions { Sign, how_to_look }
import ../rules/samples { Check, Sample }
import ../rules/standings { marks_on_plate }
import ../rules/styles { Style }
import ../session
import ./signs { SignDrawing }

pub view FieldMarks(style: Style, sample: Sample, is_named: Bool) {
  <section class="marks">
    <div class="ruled">
      <h3 class="rubric">"Field marks"</h3>
      <span class="rubric">"Your sample"</span>
    </div>
    <ul>
      for mark in marks_on_plate(style, sample) key mark.sign {
        <li>
          <span><span class="aside">"{mark.sign.question.topic}: "</span>{mark.sign.label}</span>
          match mark.finding {
            :seen => <span class="check seen">"✓ seen"</span>
            :differs => <span class="check differs">"✗ differs"</span>
            :matches => <span class="check seen">"✓ matches"</span>
            :unchecked => <span class="check aside">"unchecked"</span>
          }
          if is_named and mark.finding != :seen {
            <Checker sign={mark.sign} made={sample.checks.get(mark.sign)}/>
          }
        </li>
      }
    </ul>
    <p class="aside footnote">
      if is_named {
        "If a mark differs, your sample is another style, or a variant that this key doesn't know."
      } else {
        "Try the unchecked marks too. If one is wrong, your sample is another style, or a variant that this key doesn't know."
      }
    </p>
  </section>
}

view Checker(sign: Sign, made: Check?) {
  // The tabindex keeps the focus here when Clear is removed.
  <div class="checker screen-only" role="group" aria-label={sign.question.topic} tabindex="-1">
    for check in Check.all {
      <button class="small" aria-pressed={made == check} on.click={session.set_check(sign, check)}>
        {check.label}
      </button>
    }
    if made is not none {
      <button class="small clear" on.click={session.set_check(sign, none)}>"Clear"</button>
    }
    <HowToLook sign={sign}/>
  </div>
}

view HowToLook(sign: Sign) {
  <menus.Popover class="small how" popup_label="How to look: {sign.question.topic}">
    view label() { "How to look" }
    <div class="help">
      <figure><SignDrawing sign={sign}/><figcaption>{sign.label}</figcaption></figure>
      <p>{how_to_look(sign)}</p>
      <p class="aside footnote">"The mark may be drawn on another style."</p>
    </div>
  </menus.Popover>
}
