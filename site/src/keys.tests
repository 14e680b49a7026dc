import test_tabs { becomes_true, css, wait }
import ./testing/opening { open_page }
import ./testing/reading { Amounts, amounts, pressed_buttons }

with test_tabs

test "the keys work the doors, the keeper, the memory and the pause" {
  tab = open_page()
  wait(2s)
  for (key, pressed) in [
    ("a", "By hand, Left door, Normal"),
    ("d", "By hand, Right door, Normal"),
    ("k", "Keeper, Normal"),
    ("p", "Keeper, Pause"),
    ("p", "Keeper, Normal"),
    ("s", "By hand, Normal"),
  ] {
    tab.press(key)
    expect pressed_buttons(tab).join(", ") == pressed
  }

  expect not tab.is_visible("Memory 0 of 24")
  tab.press("c")
  wait(2s)
  expect tab.is_visible("Memory 0 of 24")
}

test "a door stays open while its key is held down" {
  tab = open_page()
  tab.key_down("a")
  tab.key_repeat("a")
  expect pressed_buttons(tab) == ["By hand", "Left door", "Normal"]
}

test "apart from steering the lure, holding a shortcut does no more than pressing it once" {
  set_time_limit(5m)
  others = commands.filter(command => command.id is not :move_lure(_, _))
  key = each(others.map(command => command.keys))
  (held, tapped) = (open_page(), open_page())
  wait(2s)
  tapped.press(key)
  held.key_down(key)
  for _ in 0..3 {
    wait(1s)
    held.key_repeat(key)
    expect held.screen() == tapped.screen()
  }
}

test "a slow run is still slow after a pause" {
  tab = open_page()
  tab.click("Slow")
  tab.press("p")
  tab.press("p")
  expect pressed_buttons(tab) == ["Keeper", "Slow"]
}

test "however a run is paused, P goes on with it as if it never had been" {
  set_time_limit(5m)
  pace = each("Slow", "Normal", "Fast")
  (paused, unbroken) = (open_page(), open_page())
  for tab in [paused, unbroken] { tab.click(pace) }
  if each("key", "button") == "key" { paused.press("p") } else { paused.click("Pause") }
  paused.press("p")
  wait(4s)
  expect paused.screen() == unbroken.screen()
}

test "during a pause, the C key and the button both wait for the run to go on" {
  tab = open_page()
  tab.type("Engine throttle", "0")
  tab.click("Clear when full")
  wait(15s)
  tab.click("By hand")
  tab.click("Pause")
  if each("key", "button") == "key" { tab.press("c") } else { tab.click("Clear memory") }
  wait(5s)
  expect tab.is_visible("Memory 24 of 24") and amounts(tab) is Amounts { weight: 280, waste: 0, .. }

  tab.click("Normal")
  wait(2s)
  expect tab.is_visible("Memory 0 of 24") and amounts(tab) is Amounts { weight: 232, waste: 48, .. }
}

test "with nothing to clear, the C key doesn't make the keeper miss a measurement" {
  tab = open_page()
  tab.set_frame_rate(60)
  tab.click("Pause")
  wait(1s)
  expect tab.is_visible("Memory 0 of 24") and tab.is_disabled("Clear memory")
  tab.press("c")
  tab.click("Normal")
  wait(20ms)
  expect tab.texts(css(".memory")) == ["Memory 1 of 24"]
}

test "the C key clears nothing once the weight can't pay, or the run has ended" {
  set_time_limit(10m)
  (throttle, weight) = each(("0", 0), ("50", 3_000))
  tab = open_page()
  tab.type("Engine throttle", throttle)
  expect becomes_true(240s, () => amounts(tab).weight == weight)
  expect tab.is_disabled("Clear memory") and not tab.is_visible("Memory 0 of 24")

  // A keeper on duty would go on filling its memory.
  tab.click("By hand")
  before = tab.texts(css(".memory, .flask, .weight"))
  tab.press("c")
  wait(3s)
  expect tab.texts(css(".memory, .flask, .weight")) == before
}
