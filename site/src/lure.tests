// Lighting and steering the lure, by finger and by key.
import test_tabs { wait }
import ./rules/gas { Vector }
import ./rules/lab { Controls }
import ./testing/looking { hue_at, open_with_gpu, slide_to, stage_window, touch }
import ./testing/opening { open_page }
import ./testing/reading { amounts, pressed_buttons }
import ./testing/twin { heats, twin_after }

with test_tabs

test "the lure stays lit while another finger taps a door" {
  set_time_limit(10m)
  tab = open_with_gpu()
  touch(tab, 60.0, -52.0, 1)
  touch(tab, -6.5, 0.0, 2)
  tab.finger_up(finger: 2)
  wait(34ms)
  expect pressed_buttons(tab) == ["By hand", "Left door", "Normal"]
  expect hue_at(tab, 60.0, -52.0) == :green
}

// The gas is chaotic, so two tabs only go on agreeing if their lures are in just the same place.
test "only the finger that lit the lure can move it or put it out" {
  set_time_limit(10m)
  one_finger = open_page(window: stage_window)
  two_fingers = open_page(window: stage_window)
  unlured = open_page(window: stage_window)
  for tab in [one_finger, two_fingers] { touch(tab, -40.0, -10.0, 1) }

  // The second finger lands on a door or in a room, and then the keeper gets the doors back.
  touch(two_fingers, each(6.5, 40.0), -10.0, 2)
  two_fingers.press("k")
  match each("stays", "slides", "lifts") {
    "slides" => slide_to(two_fingers, 30.0, -15.0, 2)
    "lifts" => two_fingers.finger_up(finger: 2)
    else => {}
  }

  wait(2s)
  expect amounts(two_fingers) == amounts(one_finger) and amounts(one_finger) != amounts(unlured)

  for tab in [one_finger, two_fingers] { tab.finger_up(finger: 1) }
  wait(2s)
  expect amounts(two_fingers) == amounts(one_finger)
}

test "the L key lights the lure in the airlock, and puts it out again" {
  tab = open_page()
  tab.press("l")
  wait(5s)
  var twin = twin_after(300, controls: Controls { lure: Vector { x: 0.0, y: 0.0 } })
  expect amounts(tab).heats() == heats(twin)

  tab.press("l")
  wait(5s)
  for _ in 0..300 { twin.tick(Controls {}) }
  expect amounts(tab).heats() == heats(twin)
}

test "Shift and an arrow take the lure anywhere in the glass, and no further" {
  set_time_limit(5m)
  (sideways, x) = each(("left", -1.0), ("right", 1.0))
  (upright, y) = each(("up", -1.0), ("down", 1.0))
  (repeats, across, down) =
    each((0, 4_000.0, 4_000.0), (3, 16_000.0, 16_000.0), (20, 68_000.0, 21_000.0))
  tab = open_page()
  tab.key_down("shift")
  for key in [sideways, upright] {
    tab.key_down(key)
    for _ in 0..repeats { tab.key_repeat(key) }
    tab.key_up(key)
  }

  wait(5s)
  twin = twin_after(300, controls: Controls { lure: Vector { x: x * across, y: y * down } })
  expect amounts(tab).heats() == heats(twin)
}
