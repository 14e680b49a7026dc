// The marks that her hand on the page leaves in the logbook.
import test_tabs { becomes_true, wait }
import ./testing/opening { open_page }
import ./testing/reading { logged_after_new_run }

with test_tabs

test "opening one door and then waking the keeper is marked \"By hand\" alone" {
  set_time_limit(5m)
  tab = open_page()
  for key in ["a", "k"] {
    tab.press(key)
    wait(1s)
  }

  expect logged_after_new_run(tab)[0].starts_with("1 7 2 K 380 540 50% By hand Gave up 2 ")
}

test "a moment's lure, and clearing three slots, are marked \"Lure\" and \"Adjusted\"" {
  set_time_limit(5m)
  tab = open_page()
  tab.set_frame_rate(60)
  tab.press("l")
  wait(20ms)
  tab.press("l")
  expect becomes_true(5s, () => tab.is_visible("Memory 3 of 24"))
  tab.click("Clear memory")
  wait(1s)
  expect logged_after_new_run(tab)[0].starts_with("1 7 2 K 380 540 50% Lure, Adjusted Gave up ")
}

test "moving the throttle and moving it back during a pause leaves no mark" {
  set_time_limit(5m)
  seconds = each(1, 11)
  tab = open_page()
  wait(1s * seconds)
  tab.click("Pause")
  for throttle in ["80", "50"] {
    tab.type("Engine throttle", throttle)
    wait(1s)
  }

  tab.click("Normal")
  wait(1s)
  expect logged_after_new_run(tab)[0].starts_with("1 7 2 K 380 540 50% None Gave up {seconds + 1} ")
}

test "opening a door after the bell leaves no mark" {
  set_time_limit(10m)
  tab = open_page()
  tab.click("Fast")
  wait(41s)
  tab.press("a")
  wait(500ms)
  expect logged_after_new_run(tab) == ["1 7 2 K 380 540 50% None Rang the bell 163 446 1388"]
}
