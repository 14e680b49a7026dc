import test_tabs { BrowserTab, becomes_true, css, wait }
import ./looking { open_quickly, rows }

with test_tabs

// Gives up the run on show, and reads the logbook.
fn logged_after_new_run(tab: BrowserTab) -> List<Text> {
  tab.click("New run")
  tab.click("Logbook")
  rows(tab)
}

test "opening one door and then waking the keeper is marked \"By hand\" alone" {
  set_time_limit(5m)
  tab = open_quickly()
  for key in ["a", "k"] {
    tab.press(key)
    wait(1s)
  }

  expect logged_after_new_run(tab)[0].starts_with("1 7 2 K 380 540 50% By hand Gave up 2 ")
}

test "a moment's lure, and clearing three slots, are marked \"Lure\" and \"Adjusted\"" {
  set_time_limit(5m)
  tab = open_quickly()
  tab.set_frame_rate(60)
  tab.press("l")
  wait(20ms)
  tab.press("l")
  expect becomes_true(5s, () => tab.is_visible("Memory 3 of 24"))
  tab.click("Clear memory")
  wait(1s)
  expect logged_after_new_run(tab)[0].starts_with("1 7 2 K 380 540 50% Lure, Adjusted Gave up ")
}

test "moving the throttle and moving it back during a pause leaves no mark" {
  set_time_limit(5m)
  tab = open_quickly()
  wait(1s)
  tab.click("Pause")
  for throttle in ["80", "50"] {
    tab.type("Engine throttle", throttle)
    wait(1s)
  }

  tab.click("Normal")
  wait(1s)
  expect logged_after_new_run(tab)[0].starts_with("1 7 2 K 380 540 50% None Gave up 2 ")
}

test "opening a door after the bell leaves no mark" {
  set_time_limit(10m)
  tab = open_quickly()
  tab.click("Fast")
  wait(41s)
  tab.press("a")
  wait(500ms)
  expect logged_after_new_run(tab) == ["1 7 2 K 380 540 50% None Rang the bell 163 446 1388"]
}

test "a run that never had a tick isn't logged, and a setup waits for the first tick" {
  set_time_limit(5m)
  tab = open_quickly()
  wait(1s)
  tab.click("Pause")
  for _ in 0..2 { tab.click("New run") }
  tab.type("Engine throttle", "25")
  tab.click("Normal")
  wait(2s)
  [paused, latest] = logged_after_new_run(tab) else panic("there should be two runs")
  expect paused.starts_with("1 7 2 K 380 540 50% None Gave up 1 ")
  expect latest.starts_with("2 9 2 K 380 540 25% None Gave up 2 ")
}
