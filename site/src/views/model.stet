// A carton to fold, unfold and turn over, so that the real one needn't be.
import ../pattern/dimensions { Dimensions }
import ../rules/styles { Style }
import ../solid/folding { pose_after }
import ../solid/portraits { portrait_of }
import ../solid/scene { Scene }
import ./carton { Carton }

const folding_milliseconds = 5000.0
const degrees_per_key = 15.0

pub view Model(style: Style, size: Dimensions) {
  var shown = portrait_of(style)

  // A portrait is made up, but for a lid or two that's left ajar.
  var percent_folded = 90.0
  var is_held = false

  fn fold_to(percent: F64) {
    @percent_folded = percent
    @shown.pose = pose_after(style, percent / 100.0)
  }

  action fold_from_flat() {
    restart if running

    fold_to(0.0)
    start = await Window.next_frame()
    while @percent_folded < 100.0 {
      now = await Window.next_frame()
      fold_to(min(100.0 * (now - start) / folding_milliseconds, 100.0))
    }
  }

  fn turn_by(right: F64, down: F64) {
    @shown.turn -= right.round().to_int_clamped()
    @shown.tilt = (F64(@shown.tilt) + down).round().to_int_clamped(low: -90, high: 90)
  }

  <figure class="model">
    <div
      class="turntable"
      tabindex="0"
      role="group"
      aria-label="Turn the carton with the arrow keys"
      on.pointerdown={@is_held = event.button == 0}
      on.pointermove={if @is_held { turn_by(event.dx, event.dy) }}
      on.pointerup={@is_held = false}
      on.pointercancel={@is_held = false}
      on.keydown.left.prevent={turn_by(-degrees_per_key, 0.0)}
      on.keydown.right.prevent={turn_by(degrees_per_key, 0.0)}
      on.keydown.up.prevent={turn_by(0.0, -degrees_per_key)}
      on.keydown.down.prevent={turn_by(0.0, degrees_per_key)}
    >
      <Carton scene={Scene { ..@shown, size }} label="{style.title}, made up"/>
    </div>
    <div class="folder">
      <span class="aside">"flat"</span>
      <input
        type="range"
        aria-label="How far it's folded"
        min="0"
        max="100"
        value={@percent_folded}
        on.input={
          fold_from_flat.stop()
          fold_to(value)
        }
      />
      <span class="aside">"shut"</span>
      <button class="small" on.click={fold_from_flat()}>"Fold it up"</button>
    </div>
    <figcaption>
      "Fig. 1. The carton, made up. " <span class="hint">"Drag to turn it."</span>
    </figcaption>
  </figure>
}
