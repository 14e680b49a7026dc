// How a run ends, and how the next one starts.
import test_tabs { becomes_true, css, wait }
import ./testing/opening { open_page }
import ./testing/reading { Amounts, amounts, logged_after_new_run, pressed_buttons, rows, this_run }
import ./testing/working { choose }

with test_tabs

test "a run that ends goes in the logbook, and the next one starts afresh" {
  set_time_limit(10m)
  tab = open_page()
  tab.click("Logbook")
  expect tab.is_visible("No run has ended yet.")
  tab.click("Close")

  wait(166s)
  expect tab.has_text(css(".toast"), "Rang the bell in 163 seconds, with 1,388 wasted.")
  expect tab.has_text(css(".advice"), "The bell!")
  expect amounts(tab) is Amounts { weight: 3_000, waste: 1_388, total: 42_000, .. }

  wait(7s)
  expect amounts(tab) is Amounts { weight: 280, waste: 0, total: 42_000, .. }
  tab.click("New run")
  tab.click("Logbook")
  [first, second] = rows(tab) else panic("there should be two runs")
  expect first == "1 7 2 K 380 540 50% None Rang the bell 163 446 1388"
  expect second.starts_with("2 8 2 K 380 540 50% None Gave up 2 ")
}

test "a lost run is logged once, even if she starts the next while it's on show" {
  set_time_limit(10m)
  tab = open_page()
  tab.type("Slow below", "200")
  tab.type("Fast above", "720")
  tab.click("Fast")
  expect becomes_true(100s, () => tab.has_text(css(".advice"), "this run is lost"))
  expect amounts(tab) is Amounts { waste: 3_002, total: 42_000, .. }

  tab.click("Pause")
  tab.click("New run")
  expect amounts(tab) == Amounts {
    left_room: 20_860,
    airlock: 0,
    right_room: 20_860,
    weight: 280,
    waste: 0,
    total: 42_000,
  }

  expect tab.is_visible("Memory 0 of 24")
  tab.click("Logbook")
  [row] = rows(tab) else panic("there should be one run")
  expect row.starts_with("1 7 2 K 200 720 50% None Filled the flask ") and row.ends_with(" 3002")
}

test "a run that's logged is announced with just its result, its seconds and its waste" {
  set_time_limit(10m)
  tab = open_page()
  choose(tab, "Next gas", "6")
  for button in ["New run", "Fast"] { tab.click(button) }
  wait(63s)
  expect tab.texts(css(".toast span")) == ["Filled the flask in 247 seconds, with 3,002 wasted."]
}

// The memory jams one tick short of 55 seconds, and the logbook rounds down.
test "a run that's stuck for 30 seconds goes bankrupt, and the next one follows" {
  set_time_limit(10m)
  tab = open_page()
  tab.type("Engine throttle", "0")
  wait(84s)
  expect tab.is_visible("Memory 24 of 24") and amounts(tab) is Amounts { weight: 0, waste: 280, .. }
  expect tab.count(css(".toast")) == 0

  wait(3s)
  expect tab.has_text(css(".toast"), "Went bankrupt in 84 seconds, with 280 wasted.")
  expect tab.has_text(css(".advice"), "this run is lost")

  wait(7s)
  expect amounts(tab) is Amounts { weight: 280, waste: 0, .. }
  tab.click("Logbook")
  expect rows(tab) == ["1 7 2 K 380 540 0% None Went bankrupt 84 159 280"]
}

test "a run that never had a tick isn't logged, and a setup waits for the first tick" {
  set_time_limit(5m)
  tab = open_page()
  wait(1s)
  tab.click("Pause")
  for _ in 0..2 { tab.click("New run") }
  tab.type("Engine throttle", "25")
  tab.click("Normal")
  wait(2s)
  [paused, latest] = logged_after_new_run(tab) else panic("there should be two runs")
  expect paused.starts_with("1 7 2 K 380 540 50% None Gave up 1 ")
  expect latest.starts_with("2 9 2 K 380 540 25% None Gave up 2 ")
}

// ## Repeat

test "a run can be bettered on the same gas, and then repeated at any mix of paces" {
  set_time_limit(10m)
  tab = open_page()
  wait(172s)
  expect this_run(tab) == "Gas 8 Flask 2 K 1 s"
  tab.type("Engine throttle", "100")
  wait(1s)
  choose(tab, "Next gas", "7")
  tab.click("New run")
  wait(77s)

  tab.click("Logbook")
  tab.click("Repeat run 1")
  expect tab.value("Engine throttle") == "50" and tab.count(css("dialog")) == 0
  for pace in ["Slow", "Pause", "Fast", "Normal", "Pause", "Slow", "Fast"] {
    tab.click(pace)
    wait(3250ms)
  }

  expect becomes_true(40s, () => tab.has_text(css(".advice"), "The bell!"))
  [first, given_up, faster, repeated] = logged_after_new_run(tab) else panic("a run is missing")
  expect first == "1 7 2 K 380 540 50% None Rang the bell 163 446 1388"
  expect given_up.starts_with("2 8 2 K 380 540 100% None Gave up 2 ")
  expect faster == "3 7 2 K 380 540 100% None Rang the bell 75 235 523"
  expect repeated == "4 7 2 K 380 540 50% None Rang the bell 163 446 1388"
}

test "Repeat sets every control to match, and gives up the run that's under way" {
  set_time_limit(5m)
  tab = open_page()
  tab.type("Fast above", "700")
  tab.type("Slow below", "600")
  tab.type("Engine throttle", "25")
  choose(tab, "Next flask (K)", "30")
  choose(tab, "Next gas", "40")
  tab.click("New run")
  wait(1s)

  tab.type("Slow below", "100")
  tab.type("Fast above", "200")
  tab.type("Engine throttle", "90")
  choose(tab, "Next flask (K)", "5")
  tab.click("New run")
  choose(tab, "Next gas", "900")
  tab.click("Clear when full")
  for key in ["l", "a"] { tab.press(key) }
  wait(1s)

  tab.click("Logbook")
  tab.press_in("Repeat run 1", "enter")
  expect this_run(tab) == "Gas 40 Flask 30 K 0 s" and tab.is_focused("Logbook")
  controls = ["Slow below", "Fast above", "Engine throttle", "Next flask (K)", "Next gas"]
  expect controls.map(label => tab.value(label)) == ["600", "700", "25", "30", "41"]
  expect tab.is_checked("Clear when full")
  expect pressed_buttons(tab) == ["Keeper", "Normal"]

  wait(1s)
  [first, meddled, repeated] = logged_after_new_run(tab) else panic("there should be three runs")
  expect meddled.starts_with("2 41 5 K 100 200 90% By hand, Lure, Adjusted Gave up 1 ")
  expect first.starts_with("1 40 30 K 600 700 25% None Gave up 1 ") and repeated[1..] == first[1..]
}
