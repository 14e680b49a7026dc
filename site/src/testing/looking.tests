// Helpers that look at the picture, and touch it. Places are in the stage's units, and are written
// out in the tests, so that a mistake in the layout can't move a test along with it.
import test_tabs { BrowserTab, TestColor, css, wait }
import ./opening { open_page }

pub type Hue = dark | pale | blue | green | gold | orange | violet

// In this window, the canvas shows just the stage.
pub const stage_window = (900 + 320, 600)
const stage_corner = (-76.0, -60.0)
const pixels_per_unit = 5.0

fn pixel_at(x: F64, y: F64) -> (F64, F64) {
  ((x - stage_corner.0) * pixels_per_unit, (y - stage_corner.1) * pixels_per_unit)
}

// The place that each of these labels is centered on.
pub fn label_centers(tab: BrowserTab, selector: Str) -> List<(F64, F64)> {
  tab.bounding_boxes(css(selector)).map(box => {
    (across, down) = (box.x + box.width / 2.0, box.y + box.height / 2.0)
    (stage_corner.0 + across / pixels_per_unit, stage_corner.1 + down / pixels_per_unit)
  })
}

// The tab has played two ticks when this returns, and its picture is just past the first.
pub fn open_with_gpu() -> BrowserTab {
  tab = open_page(window: stage_window, device: :gpu)
  wait(50ms)
  tab
}

// Lets whole seconds pass without drawing, which is slow in a test. Then draws a frame, which takes
// another quarter of a second.
pub fn play(tab: BrowserTab, time: Duration) {
  tab.set_gpu_drawing(false)
  tab.set_frame_rate(4)
  tab.click("Fast")
  wait(time / 4)
  tab.click("Normal")
  tab.set_gpu_drawing(true)
  wait(250ms)
}

pub fn point_at(tab: BrowserTab, x: F64, y: F64) {
  (across, down) = pixel_at(x, y)
  tab.point_at(css("canvas"), across, down)
}

pub fn touch(tab: BrowserTab, x: F64, y: F64, finger: Int) {
  (across, down) = pixel_at(x, y)
  tab.finger_down(css("canvas"), across, down, finger: finger)
}

pub fn slide_to(tab: BrowserTab, x: F64, y: F64, finger: Int) {
  (across, down) = pixel_at(x, y)
  tab.finger_move(css("canvas"), across, down, finger: finger)
}

pub fn color_at(tab: BrowserTab, x: F64, y: F64) -> TestColor {
  (across, down) = pixel_at(x, y)
  tab.color_at(css("canvas"), across, down)
}

pub fn brightness_at(tab: BrowserTab, x: F64, y: F64) -> Int {
  color = color_at(tab, x, y)
  max(color.r, max(color.g, color.b))
}

pub fn hue_at(tab: BrowserTab, x: F64, y: F64) -> Hue {
  color = color_at(tab, x, y)
  (red, green, blue) = (color.r, color.g, color.b)
  (most, least) = (max(red, max(green, blue)), min(red, min(green, blue)))
  if most < 130 { return :dark }
  if most - least < 50 { return :pale }

  if most == green { return :green }
  if most == blue {
    return if red > green { :violet } else { :blue }
  }

  if (green - blue) * 2 > red - blue { :gold } else { :orange }
}

// How much redder than blue a column of a room is. The median leaves out passing molecules.
pub fn warmth(tab: BrowserTab, x: F64) -> Int {
  colors = List.filled_by(9, row => color_at(tab, x, -16.0 + F64(row) * 4.0))
  colors.map(color => color.r - color.b).sorted()[4]
}
