// A double click counts once. Its first half may change what's under the pointer, so the second
// would press something that she hasn't seen. Stet guards some buttons against that, but no links.
import browser

// A third click this soon after the first is a slip too. A later one is taken as meant.
const slip_milliseconds = 500.0

// When the last click that counted came, if it was on a link or a button.
var clicked_at: F64? = none

// The listeners capture, so that they come before any control's own.
pub fn count_double_clicks_once() {
  window.on_mousedown(event => on_press(event), capture: true)
  window.on_click(event => on_click(event), capture: true)
}

fn is_repeat(event: MouseEvent) -> Bool {
  is_soon = @clicked_at is some(time) and event.time_stamp - time < slip_milliseconds
  event.detail == 2 or (event.detail > 2 and is_soon)
}

// The press alone would move the focus or the slider. A double click on text still selects a word.
fn on_press(event: MouseEvent) {
  if is_repeat(event) and @clicked_at is not none { event.prevent_default() }
}

fn on_click(event: MouseEvent) {
  if is_repeat(event) {
    event.prevent_default()
    event.stop_immediate_propagation()
  } else {
    is_on_control = event.target_element?.closest("a, button") is not none
    @clicked_at = if is_on_control { event.time_stamp } else { none }
  }
}
