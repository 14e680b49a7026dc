// Helpers that work the page's controls.
import test_tabs { BrowserTab, css, wait }

// A trial is over by then, since a page test's worker takes 10 ms over each gas.
pub const trial_time = 250ms

// Types in one of the next run's fields, and presses Enter.
pub fn choose(tab: BrowserTab, field: Str, text: Str) {
  tab.type(field, text)
  tab.press("enter")
}

pub type Pointer = mouse | finger

// In pixels, from the window's top left corner.
pub data Spot { x: F64, y: F64 }

// Scrolls to a control, and finds its middle.
pub fn middle_of(tab: BrowserTab, control: Str) -> Spot {
  tab.hover(control)
  box = tab.bounding_box(control)
  Spot { x: box.x + box.width / 2.0, y: box.y + box.height / 2.0 }
}

// Presses whatever is at a spot, and lets go.
pub fn press_at(tab: BrowserTab, pointer: Pointer, spot: Spot, held: Duration = 0ms) {
  layers = ["dialog.confirm", ".open-trial", "dialog"].map(selector => css(selector))
  front = layers.first_where(layer => tab.is_visible(layer)) else css("main")
  box = tab.bounding_box(front)
  (x, y) = (spot.x - box.x, spot.y - box.y)
  match pointer {
    :mouse => {
      tab.point_at(front, x, y)
      tab.pointer_down()
      wait(held)
      tab.pointer_up()
    }
    :finger => {
      tab.finger_down(front, x, y)
      wait(held)
      tab.finger_up()
    }
  }
}
