// Helpers that look at the picture, and touch it. Places are in the stage's units, and are written
// out in the tests, so that a mistake in the layout can't move a test along with it.
import test_tabs { BrowserTab, TestColor, css, wait }
import ./opening { open_page }

pub type Hue = dark | pale | blue | green | gold | orange | violet

// Opens the page, with a canvas that has five pixels for each unit, and shows just the stage.
pub fn open_with_gpu() -> BrowserTab {
  tab = open_page(window: (900 + 320, 600), device: :gpu)
  wait(50ms)
  tab
}

// Lets whole seconds pass without drawing, which is slow in a test. Then draws a frame, which takes
// another quarter of a second.
pub fn play(tab: BrowserTab, time: Duration) {
  tab.set_gpu_drawing(false)
  tab.set_frame_rate(4)
  tab.click("Fast")
  wait(time / 4)
  tab.click("Normal")
  tab.set_gpu_drawing(true)
  wait(250ms)
}

pub fn point_at(tab: BrowserTab, x: F64, y: F64) {
  tab.point_at(css("canvas"), (x + 76.0) * 5.0, (y + 60.0) * 5.0)
}

pub fn touch(tab: BrowserTab, x: F64, y: F64, finger: Int) {
  tab.finger_down(css("canvas"), (x + 76.0) * 5.0, (y + 60.0) * 5.0, finger: finger)
}

pub fn slide_to(tab: BrowserTab, x: F64, y: F64, finger: Int) {
  tab.finger_move(css("canvas"), (x + 76.0) * 5.0, (y + 60.0) * 5.0, finger: finger)
}

pub fn color_at(tab: BrowserTab, x: F64, y: F64) -> TestColor {
  tab.color_at(css("canvas"), (x + 76.0) * 5.0, (y + 60.0) * 5.0)
}

pub fn brightness_at(tab: BrowserTab, x: F64, y: F64) -> Int {
  color = color_at(tab, x, y)
  max(color.r, max(color.g, color.b))
}

pub fn hue_at(tab: BrowserTab, x: F64, y: F64) -> Hue {
  color = color_at(tab, x, y)
  (red, green, blue) = (color.r, color.g, color.b)
  (most, least) = (max(red, max(green, blue)), min(red, min(green, blue)))
  if most < 130 { return :dark }
  if most - least < 50 { return :pale }

  if most == green { return :green }
  if most == blue {
    return if red > green { :violet } else { :blue }
  }

  if (green - blue) * 2 > red - blue { :gold } else { :orange }
}
