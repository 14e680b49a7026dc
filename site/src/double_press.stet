// If the first half of a double click or tap closes a dialog, the second would fall on whatever
// that had covered. Stet keeps it from pressing a button, but not from a slider or the picture.
import browser

const longest_gap_ms = 500.0

// Two presses are in one place if they're within this many pixels, which allows for a finger.
const widest_miss = 30.0

// A busy page hears a press late, so this goes by the event's own stamp. It's a port because a
// test's clock doesn't reach that.
pub port PressClock {
  ms(time_stamp: F64) -> F64
}

pub data EventStamps {}

pub EventStamps is PressClock {
  fn ms(self, time_stamp: F64) -> F64 { time_stamp }
}

// A press on a dialog or its backdrop.
data Press { dialog: Element, x: F64, y: F64, ms: F64 }

var first_press: Press? = none
var is_dropping = false

// These listeners capture, so they come before any element's, even in a dialog.
pub fn drop_second_presses() {
  window.on_pointerdown(event => begin_press(event), capture: true)
  window.on_mousedown(event => if @is_dropping { drop(event) }, capture: true)
  window.on_touchstart(event => if @is_dropping { drop(event) }, capture: true, passive: false)

  // A click that a key makes has a count of 0, and is no part of a press.
  window.on_click(event => if @is_dropping and event.detail > 0 { drop(event) }, capture: true)
}

fn begin_press(event: browser.PointerEvent) {
  @is_dropping = @first_press is some(first)
    and not first.dialog.is_connected
    and PressClock.ms(event.time_stamp) - first.ms < longest_gap_ms
    and (event.client_x - first.x).hypot(event.client_y - first.y) <= widest_miss

  if @is_dropping {
    drop(event)
  } else if event.target_element?.closest("dialog") is some(dialog) {
    ms = PressClock.ms(event.time_stamp)
    @first_press = Press { dialog, x: event.client_x, y: event.client_y, ms }
  }
}

fn drop(event: Event) {
  event.prevent_default()
  event.stop_propagation()
}
