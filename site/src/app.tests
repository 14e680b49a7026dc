import test_tabs { becomes_true, css, wait }
import ./rules/keeper { Policy }
import ./rules/lab { Controls }
import ./testing/looking { label_centers, stage_window }
import ./testing/opening { open_page }
import ./testing/reading { Amounts, amounts, rows }
import ./testing/twin { temperatures, twin_after }

with test_tabs

// ## The controls

test "the pace changes how fast the run goes, and a pause stops it" {
  set_time_limit(5m)
  (pace, seconds) = each(("Slow", 40), ("Normal", 10), ("Fast", 10))
  tab = open_page()
  tab.click(pace)
  wait(1s * seconds)
  tab.click("Pause")
  wait(20s)
  twin = twin_after(if pace == "Fast" { 2_400 } else { 600 })
  expect tab.texts(css(".room strong")) == temperatures(twin)
}

test "the student can clear the memory herself, and the weight pays" {
  tab = open_page()
  tab.click("Clear when full")
  wait(15s)
  expect tab.has_text(css(".advice"), "The memory is full")
  tab.type("Engine throttle", "0")
  tab.click("By hand")
  expect tab.texts(css(".memory")) == ["Memory 24 of 24"]
  weight = amounts(tab).weight

  tab.click("Clear memory")
  wait(20s)
  expect tab.texts(css(".memory")) == ["Memory 0 of 24"]
  expect amounts(tab).weight == weight - 48 and amounts(tab).waste == 48
  expect tab.is_disabled("Clear memory")
}

test "the door that she holds waits for a full memory to be cleared, and the advice says why" {
  set_time_limit(5m)
  tab = open_page()
  tab.type("Engine throttle", "0")
  tab.click("Clear when full")
  for turn in 0..25 {
    expect tab.is_visible("Memory {turn} of 24")
    expect tab.has_text(css(".advice"), "a shut door stays shut") == (turn == 24)
    tab.press(["a", "d"][turn % 2])
    wait(1s)
  }

  wait(60s)
  expect tab.has_text(css(".advice"), "The memory is full, so a shut door stays shut")
  tab.click("Clear memory")
  wait(500ms)
  expect tab.has_text(css(".advice"), "stays shut while the memory is being cleared")
  wait(1s)
  expect tab.has_text(css(".advice"), "Your turn.")
  expect tab.is_visible("Memory 1 of 24") and amounts(tab) is Amounts { weight: 232, waste: 48, .. }
}

test "the keeper sorts by the speeds that she sets" {
  tab = open_page()
  tab.type("Slow below", "200")
  tab.type("Fast above", "700")
  expect tab.texts(css(".setting")) == ["← under 200 m/s over 700 m/s →", "Engine throttle 50%"]
  wait(20s)
  twin =
    twin_after(1_200, controls: Controls { policy: Policy { slow_below: 200, fast_above: 700 } })
  expect tab.texts(css(".room strong")) == temperatures(twin)
}

test "on a phone, the picture is above the ledger and nothing spills over" {
  set_time_limit(5m)
  tab = open_page(window: (390, 800))
  expect not tab.overflows_horizontally(css("html, .book"))
  expect tab.bounding_box(css("canvas")).width == 390.0
  expect tab.bounding_box(css(".book")).y == 260.0
}

test "on a phone, the picture shows the price of clearing a slot" {
  set_time_limit(5m)
  tab = open_page(window: (390, 664))
  expect tab.texts(css(".flask")) == ["Waste heat 0 2 to clear a slot"]
  expect becomes_true(60s, () => amounts(tab).waste >= 250)
  expect tab.texts(css(".flask small")) == ["3 to clear a slot"]

  price = tab.bounding_box(css(".flask small"))
  expect 0.0 < price.x and price.x + price.width < 390.0
  expect 0.0 < price.y and price.y + price.height < 260.0
}

test "on a phone, Shift and Tab don't take the focus under the picture" {
  set_time_limit(5m)
  tab = open_page(window: (390, 540))
  tab.focus("Help")
  while not tab.is_focused("Keeper") { tab.press("shift+tab") }
  expect tab.bounding_box("Keeper").y >= 260.0
}

test "in any upright window, each control is in full view when Tab or Shift and Tab reaches it" {
  set_time_limit(10m)
  (width, height) = each((390, 664), (320, 480), (390, 540), (600, 664), (768, 800))
  tab = open_page(window: (width, height))
  wait(1s)
  tab.click(each("Keeper", "By hand"))
  tab.focus("Keeper")
  for (key, last) in [("tab", "Help"), ("shift+tab", "Keeper")] {
    while not tab.is_focused(last) {
      tab.press(key)
      (control, picture) = (tab.bounding_box(css(":focus")), tab.bounding_box(css(".stage")))
      expect control.y >= picture.y + picture.height and control.y + control.height <= F64(height)
    }
  }
}

test "in a short, wide window, the last row of buttons stays in view and covers no focus" {
  set_time_limit(5m)
  tab = open_page(window: (1_280, 600))
  footer = tab.bounding_box(css(".book > footer"))
  expect footer.y + footer.height <= 600.0

  tab.focus("Keeper")
  while not tab.is_focused("Trial") {
    tab.press("tab")
    expect not tab.bounding_box(css(":focus")).overlaps(footer)
  }
}

test "an upright window shows the figures that a run depends on, just as a wide one does" {
  set_time_limit(5m)
  tab = open_page()
  wait(10s)
  figures =
    css(".memory, .flask, .weight, .kelvins, .room strong, .balance, .advice, .setting, .this-run")
  wide = tab.texts(figures)
  tab.resize(390, 664)
  expect tab.texts(figures) == wide
}

test "random clicks and keys never make the page panic" {
  set_time_limit(10m)
  open_page().run_random_steps(40)
}

// ## The words

test "the labels give the rooms' temperatures, the memory in use, the waste and the weight" {
  set_time_limit(5m)
  tab = open_page()
  expect tab.texts(css(".room")) == ["298 K 70 molecules", "298 K 70 molecules"]
  expect tab.texts(css(".weight")) == ["280"]

  wait(60s)
  expect tab.texts(css(".memory, .flask, .weight, .room")) == [
    "Memory 10 of 24",
    "Waste heat 379 3 to clear a slot",
    "358",
    "257 K 74 molecules",
    "344 K 63 molecules",
  ]
}

test "each label lies over the thing that it describes" {
  set_time_limit(5m)
  tab = open_page(window: stage_window)
  centers = label_centers(tab, ".memory, .flask, .weight, .room")
  expect centers.map(((x, y)) => (x.round_to(1), y.round_to(1)))
    == [(0.0, -53.5), (58.0, -37.5), (88.0, 40.8), (-30.3, 31.5), (52.7, 31.5)]
}

test "the ledger shows where the energy is, and its column always adds up" {
  set_time_limit(5m)
  tab = open_page()
  expect tab.texts(css(".balance div")) == [
    "Left room 20,860",
    "Airlock 0",
    "Right room 20,860",
    "Weight 280",
    "Waste heat 0",
    "All the energy 42,000",
  ]
  expect tab.has_text(css(".advice"), "The keeper is letting fast molecules go right")
  expect tab.has_text(css(".advice"), "The engine is waiting for a 15% difference.")

  for _ in 0..20 {
    wait(3s)
    column = amounts(tab)
    expect column.sum() == 42_000 and column.total == 42_000
  }

  Amounts { left_room, right_room, weight, waste, .. } = amounts(tab)
  expect (left_room / 74, right_room / 63, weight, waste) == (257, 344, 358, 379)
  expect tab.has_text(css(".advice"), "turns 25% of the heat")
}

test "a run that ends goes in the logbook, and the next one starts afresh" {
  set_time_limit(10m)
  tab = open_page()
  tab.click("Logbook")
  expect tab.is_visible("No run has ended yet.")
  tab.click("Close")

  wait(166s)
  expect tab.has_text(css(".toast"), "Rang the bell in 163 seconds, with 1,388 wasted.")
  expect tab.has_text(css(".advice"), "The bell!")
  expect amounts(tab) is Amounts { weight: 3_000, waste: 1_388, total: 42_000, .. }

  wait(7s)
  expect amounts(tab) is Amounts { weight: 280, waste: 0, total: 42_000, .. }
  tab.click("New run")
  tab.click("Logbook")
  [first, second] = rows(tab) else panic("there should be two runs")
  expect first == "1 7 2 K 380 540 50% None Rang the bell 163 446 1388"
  expect second.starts_with("2 8 2 K 380 540 50% None Gave up 2 ")
}

test "a lost run is logged once, even if she starts the next while it's on show" {
  set_time_limit(10m)
  tab = open_page()
  tab.type("Slow below", "200")
  tab.type("Fast above", "720")
  tab.click("Fast")
  expect becomes_true(100s, () => tab.has_text(css(".advice"), "this run is lost"))
  expect amounts(tab) is Amounts { waste: 3_002, total: 42_000, .. }

  tab.click("Pause")
  tab.click("New run")
  expect amounts(tab) == Amounts {
    left_room: 20_860,
    airlock: 0,
    right_room: 20_860,
    weight: 280,
    waste: 0,
    total: 42_000,
  }

  expect tab.is_visible("Memory 0 of 24")
  tab.click("Logbook")
  [row] = rows(tab) else panic("there should be one run")
  expect row.starts_with("1 7 2 K 200 720 50% None Filled the flask ") and row.ends_with(" 3002")
}

// The memory jams one tick short of 55 seconds, and the logbook rounds down.
test "a run that's stuck for 30 seconds goes bankrupt, and the next one follows" {
  set_time_limit(10m)
  tab = open_page()
  tab.type("Engine throttle", "0")
  wait(84s)
  expect tab.is_visible("Memory 24 of 24") and amounts(tab) is Amounts { weight: 0, waste: 280, .. }
  expect tab.count(css(".toast")) == 0

  wait(3s)
  expect tab.has_text(css(".toast"), "Went bankrupt in 84 seconds, with 280 wasted.")
  expect tab.has_text(css(".advice"), "this run is lost")

  wait(7s)
  expect amounts(tab) is Amounts { weight: 280, waste: 0, .. }
  tab.click("Logbook")
  expect rows(tab) == ["1 7 2 K 380 540 0% None Went bankrupt 84 159 280"]
}

test "the advice counts down to bankruptcy, except during a pause, until the weight can pay" {
  set_time_limit(5m)
  tab = open_page()
  tab.type("Engine throttle", "0")
  wait(65s)
  expect tab.has_text(css(".advice"), "Bankrupt in 20 seconds. The throttle is shut")
  tab.click("Pause")
  wait(40s)
  expect tab.has_text(css(".advice"), "Bankrupt in 20 seconds.")
  tab.click("Normal")
  wait(5s)
  expect tab.has_text(css(".advice"), "Bankrupt in 15 seconds.")

  tab.type("Engine throttle", "100")
  wait(20s)
  expect not tab.has_text(css(".advice"), "Bankrupt") and amounts(tab).waste > 280
}
