import test_tabs { BrowserTab, becomes_true, css, wait }
import ./looking { choose, open_quickly, rows, this_run }

with test_tabs

// Gives up the run on show, and reads the logbook.
fn logged_after_new_run(tab: BrowserTab) -> List<Text> {
  tab.click("New run")
  tab.click("Logbook")
  rows(tab)
}

test "opening one door and then waking the keeper is marked \"By hand\" alone" {
  set_time_limit(5m)
  tab = open_quickly()
  for key in ["a", "k"] {
    tab.press(key)
    wait(1s)
  }

  expect logged_after_new_run(tab)[0].starts_with("1 7 2 K 380 540 50% By hand Gave up 2 ")
}

test "a moment's lure, and clearing three slots, are marked \"Lure\" and \"Adjusted\"" {
  set_time_limit(5m)
  tab = open_quickly()
  tab.set_frame_rate(60)
  tab.press("l")
  wait(20ms)
  tab.press("l")
  expect becomes_true(5s, () => tab.is_visible("Memory 3 of 24"))
  tab.click("Clear memory")
  wait(1s)
  expect logged_after_new_run(tab)[0].starts_with("1 7 2 K 380 540 50% Lure, Adjusted Gave up ")
}

test "moving the throttle and moving it back during a pause leaves no mark" {
  set_time_limit(5m)
  tab = open_quickly()
  wait(1s)
  tab.click("Pause")
  for throttle in ["80", "50"] {
    tab.type("Engine throttle", throttle)
    wait(1s)
  }

  tab.click("Normal")
  wait(1s)
  expect logged_after_new_run(tab)[0].starts_with("1 7 2 K 380 540 50% None Gave up 2 ")
}

test "opening a door after the bell leaves no mark" {
  set_time_limit(10m)
  tab = open_quickly()
  tab.click("Fast")
  wait(41s)
  tab.press("a")
  wait(500ms)
  expect logged_after_new_run(tab) == ["1 7 2 K 380 540 50% None Rang the bell 163 446 1388"]
}

test "a run that never had a tick isn't logged, and a setup waits for the first tick" {
  set_time_limit(5m)
  tab = open_quickly()
  wait(1s)
  tab.click("Pause")
  for _ in 0..2 { tab.click("New run") }
  tab.type("Engine throttle", "25")
  tab.click("Normal")
  wait(2s)
  [paused, latest] = logged_after_new_run(tab) else panic("there should be two runs")
  expect paused.starts_with("1 7 2 K 380 540 50% None Gave up 1 ")
  expect latest.starts_with("2 9 2 K 380 540 25% None Gave up 2 ")
}

test "a run can be bettered on the same gas, and then repeated at any mix of paces" {
  set_time_limit(10m)
  tab = open_quickly()
  wait(172s)
  expect this_run(tab) == "Gas 8 Flask 2 K 1 s"
  tab.type("Engine throttle", "100")
  wait(1s)
  choose(tab, "Next gas", "7")
  tab.click("New run")
  wait(77s)

  tab.click("Logbook")
  tab.click("Repeat run 1")
  expect tab.value("Engine throttle") == "50" and tab.count(css("dialog")) == 0
  for pace in ["Slow", "Pause", "Fast", "Normal", "Pause", "Slow", "Fast"] {
    tab.click(pace)
    wait(3250ms)
  }

  expect becomes_true(40s, () => tab.has_text(css(".advice"), "The bell!"))
  [first, adjusted, faster, repeated] = logged_after_new_run(tab) else panic("a run is missing")
  expect first == "1 7 2 K 380 540 50% None Rang the bell 163 446 1388"
  expect adjusted.starts_with("2 8 2 K 380 540 50% Adjusted Gave up 2 ")
  expect faster == "3 7 2 K 380 540 100% None Rang the bell 75 235 523"
  expect repeated == "4 7 2 K 380 540 50% None Rang the bell 163 446 1388"
}

test "Repeat sets every control to match, and gives up the run that's under way" {
  set_time_limit(5m)
  tab = open_quickly()
  tab.type("Fast above", "700")
  tab.type("Slow below", "600")
  tab.type("Engine throttle", "25")
  choose(tab, "Next flask (K)", "30")
  choose(tab, "Next gas", "40")
  tab.click("New run")
  wait(1s)

  tab.type("Slow below", "100")
  tab.type("Fast above", "200")
  tab.type("Engine throttle", "90")
  choose(tab, "Next flask (K)", "5")
  tab.click("New run")
  choose(tab, "Next gas", "900")
  tab.click("Clear when full")
  for key in ["l", "a"] { tab.press(key) }
  wait(1s)

  tab.click("Logbook")
  tab.press_in("Repeat run 1", "enter")
  expect this_run(tab) == "Gas 40 Flask 30 K 0 s" and tab.is_focused("Logbook")
  controls = ["Slow below", "Fast above", "Engine throttle", "Next flask (K)", "Next gas"]
  expect controls.map(label => tab.value(label)) == ["600", "700", "25", "30", "41"]
  expect tab.is_checked("Clear when full")
  expect tab.texts(css("[aria-pressed=true]")) == ["Keeper", "Normal"]

  wait(1s)
  [first, meddled, repeated] = logged_after_new_run(tab) else panic("there should be three runs")
  expect meddled.starts_with("2 41 5 K 100 200 90% By hand, Lure, Adjusted Gave up 1 ")
  expect first.starts_with("1 40 30 K 600 700 25% None Gave up 1 ") and repeated[1..] == first[1..]
}
