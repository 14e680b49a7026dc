// Helpers for the tests that look at the picture. Places are in the stage's units, and are written
// out in the tests, so that a mistake in the layout can't move a test along with it.
import test_tabs { BrowserTab, TestColor, becomes_true, css, wait }
import ./testing/opening { open_page }

pub type Hue = dark | pale | blue | green | gold | orange | violet

// Opens the page, with a canvas that has five pixels for each unit, and shows just the stage.
pub fn open_with_gpu() -> BrowserTab {
  tab = open_page(window: (900 + 320, 600), device: :gpu)
  wait(50ms)
  tab
}

// Lets whole seconds pass without drawing, which is slow in a test. Then draws a frame, which takes
// another quarter of a second.
pub fn play(tab: BrowserTab, time: Duration) {
  tab.set_gpu_drawing(false)
  tab.set_frame_rate(4)
  tab.click("Fast")
  wait(time / 4)
  tab.click("Normal")
  tab.set_gpu_drawing(true)
  wait(250ms)
}

pub fn point_at(tab: BrowserTab, x: F64, y: F64) {
  tab.point_at(css("canvas"), (x + 76.0) * 5.0, (y + 60.0) * 5.0)
}

pub fn touch(tab: BrowserTab, x: F64, y: F64, finger: Int) {
  tab.finger_down(css("canvas"), (x + 76.0) * 5.0, (y + 60.0) * 5.0, finger: finger)
}

pub fn slide_to(tab: BrowserTab, x: F64, y: F64, finger: Int) {
  tab.finger_move(css("canvas"), (x + 76.0) * 5.0, (y + 60.0) * 5.0, finger: finger)
}

pub fn color_at(tab: BrowserTab, x: F64, y: F64) -> TestColor {
  tab.color_at(css("canvas"), (x + 76.0) * 5.0, (y + 60.0) * 5.0)
}

pub fn brightness_at(tab: BrowserTab, x: F64, y: F64) -> Int {
  color = color_at(tab, x, y)
  max(color.r, max(color.g, color.b))
}

pub fn hue_at(tab: BrowserTab, x: F64, y: F64) -> Hue {
  color = color_at(tab, x, y)
  (red, green, blue) = (color.r, color.g, color.b)
  (most, least) = (max(red, max(green, blue)), min(red, min(green, blue)))
  if most < 130 { return :dark }
  if most - least < 50 { return :pale }

  if most == green { return :green }
  if most == blue {
    return if red > green { :violet } else { :blue }
  }

  if (green - blue) * 2 > red - blue { :gold } else { :orange }
}

// The rows of the logbook's tables, each as one line, without its button.
pub fn rows(tab: BrowserTab, within: Str = "dialog") -> List<Text> {
  tab.texts(css("{within} tbody tr")).map(row => row.replace(" Repeat", "").replace(" Open", ""))
}

// Gives up the run on show, and reads the logbook.
pub fn logged_after_new_run(tab: BrowserTab) -> List<Text> {
  tab.click("New run")
  tab.click("Logbook")
  rows(tab)
}

pub fn logged_after_the_bell(tab: BrowserTab) -> List<Text> {
  tab.click("Fast")
  expect becomes_true(60s, () => tab.has_text(css(".advice"), "The bell!"))
  logged_after_new_run(tab)
}

// Types in one of the next run's fields, and presses Enter.
pub fn choose(tab: BrowserTab, field: Str, text: Str) {
  tab.type(field, text)
  tab.press("enter")
}

// The gas, the flask's temperature and the seconds of the run on show.
pub fn this_run(tab: BrowserTab) -> Text { tab.texts(css(".this-run"))[0] }

// The slow speed, the fast speed and the throttle.
pub fn sliders(tab: BrowserTab) -> List<Text> {
  ["Slow below", "Fast above", "Engine throttle"].map(label => tab.value(label))
}

pub type Pointer = mouse | finger

// In pixels, from the window's top left corner.
pub data Spot { x: F64, y: F64 }

// Scrolls to a control, and finds its middle.
pub fn middle_of(tab: BrowserTab, control: Str) -> Spot {
  tab.hover(control)
  box = tab.bounding_box(control)
  Spot { x: box.x + box.width / 2.0, y: box.y + box.height / 2.0 }
}

// Presses whatever is at a spot, and lets go.
pub fn press_at(tab: BrowserTab, pointer: Pointer, spot: Spot, held: Duration = 0ms) {
  layers = ["dialog.confirm", ".open-trial", "dialog"].map(selector => css(selector))
  front = layers.first_where(layer => tab.is_visible(layer)) else css("main")
  box = tab.bounding_box(front)
  (x, y) = (spot.x - box.x, spot.y - box.y)
  match pointer {
    :mouse => {
      tab.point_at(front, x, y)
      tab.pointer_down()
      wait(held)
      tab.pointer_up()
    }
    :finger => {
      tab.finger_down(front, x, y)
      wait(held)
      tab.finger_up()
    }
  }
}
