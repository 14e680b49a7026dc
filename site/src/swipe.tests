// A finger on the sliders of a phone.
import test_tabs { BrowserTab, css, wait }
import ./testing/opening { open_page }
import ./testing/reading { logged_after_new_run, logged_after_the_bell, sliders }
import ./testing/working { Spot, press_at }

with test_tabs

const throttle = "Engine throttle"
const speeds = "Speeds to admit"
const usual: List<Text> = ["380", "540", "50"]

fn open_on_phone() -> BrowserTab { open_page(window: (390, 664), device: :touch_screen) }

fn scrolled(tab: BrowserTab) -> F64 { -tab.bounding_box(css("html")).y }

// The page can then scroll either way.
fn scroll_to_sliders(tab: BrowserTab) { tab.scroll_by(css(".stage"), 0.0, 300.0 - scrolled(tab)) }

// Puts a finger down this far along a slider, from 0 to 1, and slides it by each move in turn. A
// frame passes at each stop, and the result is what the sliders were then.
fn slide(tab: BrowserTab, slider: Str, along: F64, moves: [(F64, F64)]) -> List<List<Text>> {
  box = tab.bounding_box(css("[aria-label='{slider}']"))
  var x = box.x + box.width * along, y = box.y + box.height / 2.0
  tab.finger_down(css("main"), x, y + scrolled(tab))
  wait(250ms)
  var seen: List<List<Text>> = [sliders(tab)]
  for (across, down) in moves {
    (x, y) = (x + across, y + down)
    tab.finger_move(css("main"), x, y + scrolled(tab))
    wait(250ms)
    seen.push(sliders(tab))
  }

  tab.finger_up()
  seen
}

test "a swipe down from either track scrolls the page, and leaves the run alone" {
  set_time_limit(10m)
  tab = open_on_phone()
  for pause in [5s, 9s] {
    wait(pause)
    for slider in [throttle, speeds] {
      scroll_to_sliders(tab)
      _ = slide(tab, slider, 0.87, [(0.0, 60.0)])
      expect scrolled(tab) < 280.0 and sliders(tab) == usual
    }
  }

  expect logged_after_the_bell(tab) == ["Run 1 7 2 K 380 540 50% None Rang the bell 163 446 1388"]
}

test "dragging the throttle's handle to the right end at 5 seconds sets up the run" {
  set_time_limit(10m)
  tab = open_on_phone()
  scroll_to_sliders(tab)
  wait(5s)
  _ = slide(tab, throttle, 0.5, [(175.0, 0.0)])
  expect logged_after_the_bell(tab) == ["Run 1 7 2 K 380 540 100% None Rang the bell 75 235 523"]
}

// Down, up, slanting, and one that wobbles sideways first and veers off later.
const swipes: List<List<(F64, F64)>> = [
  [(0.0, 60.0)],
  [(0.0, -60.0)],
  [(-18.0, 30.0)],
  [(6.0, 1.0), (0.0, -50.0), (-20.0, 0.0)],
]

test "no swipe up or down, from anywhere on any slider, changes the run even for a frame" {
  set_time_limit(10m)
  slider = each("Slow below", "Fast above", throttle)
  (swiped, untouched) = (open_on_phone(), open_on_phone())
  expect swiped.count(css("input[type=range]")) == 3

  // A marked run isn't played again, so it would keep the trace of a change that was taken back.
  for tab in [swiped, untouched] { tab.press("l") }

  // These take in each handle and both ends, and the swipes go on past the ten seconds.
  for along in [0.02, 0.2, 0.52, 0.77, 0.98] {
    for moves in swipes {
      scroll_to_sliders(swiped)
      expect slide(swiped, slider, along, moves).all(seen => seen == usual)
      expect scrolled(swiped) != 300.0 and swiped.screen() == untouched.screen()
    }
  }

  expect logged_after_new_run(swiped)[0].contains(" 380 540 50% Lure Gave up 12 ")
}

test "after a swipe, a sideways drag, a tap, the mouse and the keys all still set a slider" {
  set_time_limit(10m)
  (slider, at, handle, end, across, limit, next) = each(
    ("Slow below", 0, 0.77, 0.02, -130.0, "100", "110"),
    ("Fast above", 1, 0.2, 0.98, 155.0, "900", "890"),
    (throttle, 2, 0.5, 0.98, 175.0, "100", "95"),
  )
  tab = open_on_phone()
  for way in ["drag", "tap", "mouse"] {
    // A speed's slider is wider while it has the focus.
    tab.type(slider, usual[at])
    tab.focus("Keeper")
    scroll_to_sliders(tab)
    _ = slide(tab, slider, end, swipes[0])
    scroll_to_sliders(tab)
    box = tab.bounding_box(slider)
    match way {
      "drag" => expect slide(tab, slider, handle, [(across, 10.0)])[1][at] == limit
      "tap" => _ = slide(tab, slider, end, [])
      else => press_at(tab, :mouse, Spot { x: box.x + box.width * end, y: box.y + 10.0 })
    }

    expect tab.value(slider) == limit and tab.texts(css(".setting b"))[at].starts_with(limit)
  }

  _ = slide(tab, slider, 0.5, swipes[0])
  tab.press_in(slider, if across < 0.0 { "right" } else { "left" })
  expect tab.value(slider) == next and tab.texts(css(".setting b"))[at].starts_with(next)
}
