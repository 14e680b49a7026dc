// A finger on the sliders of a phone.
import test_tabs { BrowserTab, css, open_blank_tab, wait }
import ./looking { logged_after_the_bell, sliders }

with test_tabs

const throttle = "Engine throttle"
const speeds = "Speeds to admit"
const usual: List<Text> = ["380", "540", "50"]

fn open_on_phone() -> BrowserTab {
  tab = open_blank_tab()
  tab.add_touch_screen()
  tab.resize(390, 664)
  tab.set_frame_rate(4)
  tab.visit("/")
  tab
}

fn scrolled(tab: BrowserTab) -> F64 { -tab.bounding_box(css("html")).y }

// The page can then scroll either way.
fn scroll_to_sliders(tab: BrowserTab) { tab.scroll_by(css(".stage"), 0.0, 300.0 - scrolled(tab)) }

// Puts a finger down this far along a slider, from 0 to 1, and slides it by each move in turn. A
// frame passes at each stop, and the result is what the sliders were then.
fn slide(tab: BrowserTab, slider: Str, along: F64, moves: [(F64, F64)]) -> List<List<Text>> {
  box = tab.bounding_box(css("[aria-label='{slider}']"))
  var x = box.x + box.width * along, y = box.y + box.height / 2.0
  tab.finger_down(css("main"), x, y + scrolled(tab))
  wait(250ms)
  var seen: List<List<Text>> = [sliders(tab)]
  for (across, down) in moves {
    (x, y) = (x + across, y + down)
    tab.finger_move(css("main"), x, y + scrolled(tab))
    wait(250ms)
    seen.push(sliders(tab))
  }

  tab.finger_up()
  seen
}

test "a swipe down from either track scrolls the page, and leaves the run alone" {
  set_time_limit(10m)
  tab = open_on_phone()
  for pause in [5s, 9s] {
    wait(pause)
    for slider in [throttle, speeds] {
      scroll_to_sliders(tab)
      _ = slide(tab, slider, 0.87, [(0.0, 60.0)])
      expect scrolled(tab) < 280.0 and sliders(tab) == usual
    }
  }

  expect logged_after_the_bell(tab) == ["Run 1 7 2 K 380 540 50% None Rang the bell 163 446 1388"]
}

test "dragging the throttle's handle to the right end at 5 seconds sets up the run" {
  set_time_limit(10m)
  tab = open_on_phone()
  scroll_to_sliders(tab)
  wait(5s)
  _ = slide(tab, throttle, 0.5, [(175.0, 0.0)])
  expect logged_after_the_bell(tab) == ["Run 1 7 2 K 380 540 100% None Rang the bell 75 235 523"]
}
