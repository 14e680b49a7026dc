import test_tabs { becomes_true, css, wait }
import ./keys
import ./rules/gas { Vector }
import ./rules/keeper { Policy }
import ./rules/lab { Controls }
import ./testing/looking {
  hue_at, label_centers, open_with_gpu, play, point_at, slide_to, stage_window, touch,
}
import ./testing/opening { open_page }
import ./testing/reading { Amounts, amounts, pressed_buttons, rows }
import ./testing/twin { heats, temperatures, twin_after }

with test_tabs

// ## The controls

test "touching a door in the picture works it, and holding elsewhere lights the lure" {
  set_time_limit(10m)
  tab = open_with_gpu()
  for (x, door) in [(-6.5, "Left door"), (6.5, "Right door")] {
    point_at(tab, x, 0.0)
    tab.pointer_down()
    tab.pointer_up()
    expect pressed_buttons(tab) == ["By hand", door, "Normal"]
  }

  point_at(tab, -30.0, -10.0)
  tab.pointer_down()
  point_at(tab, 60.0, -52.0)
  wait(34ms)
  expect hue_at(tab, 60.0, -52.0) == :green
  tab.pointer_up()
  wait(34ms)
  expect hue_at(tab, 60.0, -52.0) == :dark
}

test "touching an open door's handle shuts it" {
  set_time_limit(5m)
  tab = open_page(window: stage_window)
  tab.press("a")
  wait(1s)
  point_at(tab, -6.5, -16.4)
  tab.pointer_down()
  expect pressed_buttons(tab) == ["By hand", "Normal"]
}

test "the lure stays lit while another finger taps a door" {
  set_time_limit(10m)
  tab = open_with_gpu()
  touch(tab, 60.0, -52.0, 1)
  touch(tab, -6.5, 0.0, 2)
  tab.finger_up(finger: 2)
  wait(34ms)
  expect pressed_buttons(tab) == ["By hand", "Left door", "Normal"]
  expect hue_at(tab, 60.0, -52.0) == :green
}

// The gas is chaotic, so two tabs only go on agreeing if their lures are in just the same place.
test "only the finger that lit the lure can move it or put it out" {
  set_time_limit(10m)
  one_finger = open_page(window: stage_window)
  two_fingers = open_page(window: stage_window)
  unlured = open_page(window: stage_window)
  for tab in [one_finger, two_fingers] { touch(tab, -40.0, -10.0, 1) }

  // The second finger lands on a door or in a room, and then the keeper gets the doors back.
  touch(two_fingers, each(6.5, 40.0), -10.0, 2)
  two_fingers.press("k")
  match each("stays", "slides", "lifts") {
    "slides" => slide_to(two_fingers, 30.0, -15.0, 2)
    "lifts" => two_fingers.finger_up(finger: 2)
    else => {}
  }

  wait(2s)
  expect amounts(two_fingers) == amounts(one_finger) and amounts(one_finger) != amounts(unlured)

  for tab in [one_finger, two_fingers] { tab.finger_up(finger: 1) }
  wait(2s)
  expect amounts(two_fingers) == amounts(one_finger)
}

test "the pace changes how fast the run goes, and a pause stops it" {
  set_time_limit(5m)
  (pace, seconds) = each(("Slow", 40), ("Normal", 10), ("Fast", 10))
  tab = open_page()
  tab.click(pace)
  wait(1s * seconds)
  tab.click("Pause")
  wait(20s)
  twin = twin_after(if pace == "Fast" { 2_400 } else { 600 })
  expect tab.texts(css(".room strong")) == temperatures(twin)
}

test "a slow run is still slow after a pause" {
  tab = open_page()
  tab.click("Slow")
  tab.press("p")
  tab.press("p")
  expect pressed_buttons(tab) == ["Keeper", "Slow"]
}

test "however a run is paused, P goes on with it as if it never had been" {
  set_time_limit(5m)
  pace = each("Slow", "Normal", "Fast")
  (paused, unbroken) = (open_page(), open_page())
  for tab in [paused, unbroken] { tab.click(pace) }
  if each("key", "button") == "key" { paused.press("p") } else { paused.click("Pause") }
  paused.press("p")
  wait(4s)
  expect paused.screen() == unbroken.screen()
}

test "the student can clear the memory herself, and the weight pays" {
  tab = open_page()
  tab.click("Clear when full")
  wait(15s)
  expect tab.has_text(css(".advice"), "The memory is full")
  tab.type("Engine throttle", "0")
  tab.click("By hand")
  expect tab.texts(css(".memory")) == ["Memory 24 of 24"]
  weight = amounts(tab).weight

  tab.click("Clear memory")
  wait(20s)
  expect tab.texts(css(".memory")) == ["Memory 0 of 24"]
  expect amounts(tab).weight == weight - 48 and amounts(tab).waste == 48
  expect tab.is_disabled("Clear memory")
}

test "the door that she holds waits for a full memory to be cleared, and the advice says why" {
  set_time_limit(5m)
  tab = open_page()
  tab.type("Engine throttle", "0")
  tab.click("Clear when full")
  for turn in 0..25 {
    expect tab.is_visible("Memory {turn} of 24")
    expect tab.has_text(css(".advice"), "a shut door stays shut") == (turn == 24)
    tab.press(["a", "d"][turn % 2])
    wait(1s)
  }

  wait(60s)
  expect tab.has_text(css(".advice"), "The memory is full, so a shut door stays shut")
  tab.click("Clear memory")
  wait(500ms)
  expect tab.has_text(css(".advice"), "stays shut while the memory is being cleared")
  wait(1s)
  expect tab.has_text(css(".advice"), "Your turn.")
  expect tab.is_visible("Memory 1 of 24") and amounts(tab) is Amounts { weight: 232, waste: 48, .. }
}

test "the keeper sorts by the speeds that she sets" {
  tab = open_page()
  tab.type("Slow below", "200")
  tab.type("Fast above", "700")
  expect tab.texts(css(".setting")) == ["← under 200 m/s over 700 m/s →", "Engine throttle 50%"]
  wait(20s)
  twin =
    twin_after(1_200, controls: Controls { policy: Policy { slow_below: 200, fast_above: 700 } })
  expect tab.texts(css(".room strong")) == temperatures(twin)
}

test "the keys work the doors, the keeper, the memory and the pause" {
  tab = open_page()
  wait(2s)
  for (key, pressed) in [
    ("a", "By hand, Left door, Normal"),
    ("d", "By hand, Right door, Normal"),
    ("k", "Keeper, Normal"),
    ("p", "Keeper, Pause"),
    ("p", "Keeper, Normal"),
    ("s", "By hand, Normal"),
  ] {
    tab.press(key)
    expect pressed_buttons(tab).join(", ") == pressed
  }

  expect not tab.is_visible("Memory 0 of 24")
  tab.press("c")
  wait(2s)
  expect tab.is_visible("Memory 0 of 24")
}

test "the L key lights the lure in the airlock, and puts it out again" {
  tab = open_page()
  tab.press("l")
  wait(5s)
  var twin = twin_after(300, controls: Controls { lure: Vector { x: 0.0, y: 0.0 } })
  expect amounts(tab).heats() == heats(twin)

  tab.press("l")
  wait(5s)
  for _ in 0..300 { twin.tick(Controls {}) }
  expect amounts(tab).heats() == heats(twin)
}

test "Shift and an arrow take the lure anywhere in the glass, and no further" {
  set_time_limit(5m)
  (sideways, x) = each(("left", -1.0), ("right", 1.0))
  (upright, y) = each(("up", -1.0), ("down", 1.0))
  (repeats, across, down) =
    each((0, 4_000.0, 4_000.0), (3, 16_000.0, 16_000.0), (20, 68_000.0, 21_000.0))
  tab = open_page()
  tab.key_down("shift")
  for key in [sideways, upright] {
    tab.key_down(key)
    for _ in 0..repeats { tab.key_repeat(key) }
    tab.key_up(key)
  }

  wait(5s)
  twin = twin_after(300, controls: Controls { lure: Vector { x: x * across, y: y * down } })
  expect amounts(tab).heats() == heats(twin)
}

test "a door stays open while its key is held down" {
  tab = open_page()
  tab.key_down("a")
  tab.key_repeat("a")
  expect pressed_buttons(tab) == ["By hand", "Left door", "Normal"]
}

test "apart from steering the lure, holding a shortcut does no more than pressing it once" {
  set_time_limit(5m)
  others = keys.commands.filter(command => command.id is not :move_lure(_, _))
  key = each(others.map(command => command.keys))
  (held, tapped) = (open_page(), open_page())
  wait(2s)
  tapped.press(key)
  held.key_down(key)
  for _ in 0..3 {
    wait(1s)
    held.key_repeat(key)
    expect held.screen() == tapped.screen()
  }
}

test "during a pause, the C key and the button both wait for the run to go on" {
  tab = open_page()
  tab.type("Engine throttle", "0")
  tab.click("Clear when full")
  wait(15s)
  tab.click("By hand")
  tab.click("Pause")
  if each("key", "button") == "key" { tab.press("c") } else { tab.click("Clear memory") }
  wait(5s)
  expect tab.is_visible("Memory 24 of 24") and amounts(tab) is Amounts { weight: 280, waste: 0, .. }

  tab.click("Normal")
  wait(2s)
  expect tab.is_visible("Memory 0 of 24") and amounts(tab) is Amounts { weight: 232, waste: 48, .. }
}

test "with nothing to clear, the C key doesn't make the keeper miss a measurement" {
  tab = open_page()
  tab.set_frame_rate(60)
  tab.click("Pause")
  wait(1s)
  expect tab.is_visible("Memory 0 of 24") and tab.is_disabled("Clear memory")
  tab.press("c")
  tab.click("Normal")
  wait(20ms)
  expect tab.texts(css(".memory")) == ["Memory 1 of 24"]
}

test "the C key clears nothing once the weight can't pay, or the run has ended" {
  set_time_limit(10m)
  (throttle, weight) = each(("0", 0), ("50", 3_000))
  tab = open_page()
  tab.type("Engine throttle", throttle)
  expect becomes_true(240s, () => amounts(tab).weight == weight)
  expect tab.is_disabled("Clear memory") and not tab.is_visible("Memory 0 of 24")

  // A keeper on duty would go on filling its memory.
  tab.click("By hand")
  before = tab.texts(css(".memory, .flask, .weight"))
  tab.press("c")
  wait(3s)
  expect tab.texts(css(".memory, .flask, .weight")) == before
}

test "on a phone, the picture is above the ledger and nothing spills over" {
  set_time_limit(5m)
  tab = open_page(window: (390, 800))
  expect not tab.overflows_horizontally(css("html, .book"))
  expect tab.bounding_box(css("canvas")).width == 390.0
  expect tab.bounding_box(css(".book")).y == 260.0
}

test "on a phone, the picture shows the price of clearing a slot" {
  set_time_limit(5m)
  tab = open_page(window: (390, 664))
  expect tab.texts(css(".flask")) == ["Waste heat 0 2 to clear a slot"]
  expect becomes_true(60s, () => amounts(tab).waste >= 250)
  expect tab.texts(css(".flask small")) == ["3 to clear a slot"]

  price = tab.bounding_box(css(".flask small"))
  expect 0.0 < price.x and price.x + price.width < 390.0
  expect 0.0 < price.y and price.y + price.height < 260.0
}

test "on a phone, Shift and Tab don't take the focus under the picture" {
  set_time_limit(5m)
  tab = open_page(window: (390, 540))
  tab.focus("Help")
  while not tab.is_focused("Keeper") { tab.press("shift+tab") }
  expect tab.bounding_box("Keeper").y >= 260.0
}

test "in any upright window, each control is in full view when Tab or Shift and Tab reaches it" {
  set_time_limit(10m)
  (width, height) = each((390, 664), (320, 480), (390, 540), (600, 664), (768, 800))
  tab = open_page(window: (width, height))
  wait(1s)
  tab.click(each("Keeper", "By hand"))
  tab.focus("Keeper")
  for (key, last) in [("tab", "Help"), ("shift+tab", "Keeper")] {
    while not tab.is_focused(last) {
      tab.press(key)
      (control, picture) = (tab.bounding_box(css(":focus")), tab.bounding_box(css(".stage")))
      expect control.y >= picture.y + picture.height and control.y + control.height <= F64(height)
    }
  }
}

test "in a short, wide window, the last row of buttons stays in view and covers no focus" {
  set_time_limit(5m)
  tab = open_page(window: (1_280, 600))
  footer = tab.bounding_box(css(".book > footer"))
  expect footer.y + footer.height <= 600.0

  tab.focus("Keeper")
  while not tab.is_focused("Trial") {
    tab.press("tab")
    expect not tab.bounding_box(css(":focus")).overlaps(footer)
  }
}

test "an upright window shows the figures that a run depends on, just as a wide one does" {
  set_time_limit(5m)
  tab = open_page()
  wait(10s)
  figures =
    css(".memory, .flask, .weight, .kelvins, .room strong, .balance, .advice, .setting, .this-run")
  wide = tab.texts(figures)
  tab.resize(390, 664)
  expect tab.texts(figures) == wide
}

test "random clicks and keys never make the page panic" {
  set_time_limit(10m)
  open_page().run_random_steps(40)
}

// ## The words

test "the labels give the rooms' temperatures, the memory in use, the waste and the weight" {
  set_time_limit(5m)
  tab = open_page()
  expect tab.texts(css(".room")) == ["298 K 70 molecules", "298 K 70 molecules"]
  expect tab.texts(css(".weight")) == ["280"]

  wait(60s)
  expect tab.texts(css(".memory, .flask, .weight, .room")) == [
    "Memory 10 of 24",
    "Waste heat 379 3 to clear a slot",
    "358",
    "257 K 74 molecules",
    "344 K 63 molecules",
  ]
}

test "each label lies over the thing that it describes" {
  set_time_limit(5m)
  tab = open_page(window: stage_window)
  centers = label_centers(tab, ".memory, .flask, .weight, .room")
  expect centers.map(((x, y)) => (x.round_to(1), y.round_to(1)))
    == [(0.0, -53.5), (58.0, -37.5), (88.0, 40.8), (-30.3, 31.5), (52.7, 31.5)]
}

test "the ledger shows where the energy is, and its column always adds up" {
  set_time_limit(5m)
  tab = open_page()
  expect tab.texts(css(".balance div")) == [
    "Left room 20,860",
    "Airlock 0",
    "Right room 20,860",
    "Weight 280",
    "Waste heat 0",
    "All the energy 42,000",
  ]
  expect tab.has_text(css(".advice"), "The keeper is letting fast molecules go right")
  expect tab.has_text(css(".advice"), "The engine is waiting for a 15% difference.")

  for _ in 0..20 {
    wait(3s)
    column = amounts(tab)
    expect column.sum() == 42_000 and column.total == 42_000
  }

  Amounts { left_room, right_room, weight, waste, .. } = amounts(tab)
  expect (left_room / 74, right_room / 63, weight, waste) == (257, 344, 358, 379)
  expect tab.has_text(css(".advice"), "turns 25% of the heat")
}

test "a run that ends goes in the logbook, and the next one starts afresh" {
  set_time_limit(10m)
  tab = open_page()
  tab.click("Logbook")
  expect tab.is_visible("No run has ended yet.")
  tab.click("Close")

  wait(166s)
  expect tab.has_text(css(".toast"), "Rang the bell in 163 seconds, with 1,388 wasted.")
  expect tab.has_text(css(".advice"), "The bell!")
  expect amounts(tab) is Amounts { weight: 3_000, waste: 1_388, total: 42_000, .. }

  wait(7s)
  expect amounts(tab) is Amounts { weight: 280, waste: 0, total: 42_000, .. }
  tab.click("New run")
  tab.click("Logbook")
  [first, second] = rows(tab) else panic("there should be two runs")
  expect first == "1 7 2 K 380 540 50% None Rang the bell 163 446 1388"
  expect second.starts_with("2 8 2 K 380 540 50% None Gave up 2 ")
}

test "a lost run is logged once, even if she starts the next while it's on show" {
  set_time_limit(10m)
  tab = open_page()
  tab.type("Slow below", "200")
  tab.type("Fast above", "720")
  tab.click("Fast")
  expect becomes_true(100s, () => tab.has_text(css(".advice"), "this run is lost"))
  expect amounts(tab) is Amounts { waste: 3_002, total: 42_000, .. }

  tab.click("Pause")
  tab.click("New run")
  expect amounts(tab) == Amounts {
    left_room: 20_860,
    airlock: 0,
    right_room: 20_860,
    weight: 280,
    waste: 0,
    total: 42_000,
  }

  expect tab.is_visible("Memory 0 of 24")
  tab.click("Logbook")
  [row] = rows(tab) else panic("there should be one run")
  expect row.starts_with("1 7 2 K 200 720 50% None Filled the flask ") and row.ends_with(" 3002")
}

// The memory jams one tick short of 55 seconds, and the logbook rounds down.
test "a run that's stuck for 30 seconds goes bankrupt, and the next one follows" {
  set_time_limit(10m)
  tab = open_page()
  tab.type("Engine throttle", "0")
  wait(84s)
  expect tab.is_visible("Memory 24 of 24") and amounts(tab) is Amounts { weight: 0, waste: 280, .. }
  expect tab.count(css(".toast")) == 0

  wait(3s)
  expect tab.has_text(css(".toast"), "Went bankrupt in 84 seconds, with 280 wasted.")
  expect tab.has_text(css(".advice"), "this run is lost")

  wait(7s)
  expect amounts(tab) is Amounts { weight: 280, waste: 0, .. }
  tab.click("Logbook")
  expect rows(tab) == ["1 7 2 K 380 540 0% None Went bankrupt 84 159 280"]
}

test "the advice counts down to bankruptcy, except during a pause, until the weight can pay" {
  set_time_limit(5m)
  tab = open_page()
  tab.type("Engine throttle", "0")
  wait(65s)
  expect tab.has_text(css(".advice"), "Bankrupt in 20 seconds. The throttle is shut")
  tab.click("Pause")
  wait(40s)
  expect tab.has_text(css(".advice"), "Bankrupt in 20 seconds.")
  tab.click("Normal")
  wait(5s)
  expect tab.has_text(css(".advice"), "Bankrupt in 15 seconds.")

  tab.type("Engine throttle", "100")
  wait(20s)
  expect not tab.has_text(css(".advice"), "Bankrupt") and amounts(tab).waste > 280
}

test "a browser with no GPU is told so" {
  tab = open_page()
  expect tab.is_visible("The picture needs WebGPU, which this browser doesn't offer.")
}

test "a run carries on while the GPU is lost, and is drawn again when it's back" {
  set_time_limit(10m)
  tab = open_with_gpu()
  tab.lose_gpu(missing_for: 1s)
  play(tab, 40s)
  expect amounts(tab).waste > 100
  expect hue_at(tab, -1.0, -31.0) == :green and hue_at(tab, 31.0, -25.5) == :violet
}
