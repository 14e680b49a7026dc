import test_tabs { css, wait }
import ./testing/opening { open_page }
import ./testing/reading { logged_trials, rows, this_run }
import ./testing/working { choose, trial_time }

with test_tabs

test "a trial opens into its twenty runs, and one that's repeated on show ends the same way" {
  set_time_limit(10m)
  tab = open_page()
  tab.click("Pause")
  tab.click("Trial")
  wait(trial_time)
  expect tab.has_text(css(".toast"), "The trial is in the logbook: 19 of 20 rang the bell.")
  expect logged_trials(tab) == ["1 2 K 380 540 50% 19 1 0 0 141 1028"]

  tab.click("Open trial 1")
  runs = rows(tab, within: ".open-trial")
  expect runs.size == 20
  expect runs[5..7] == ["6 Filled the flask 247 672 3002", "7 Rang the bell 163 446 1388"]

  tab.click("Repeat gas 6")
  expect tab.count(css("dialog")) == 0 and tab.is_focused("Logbook")
  tab.click("Fast")
  wait(63s)
  tab.click("Logbook")
  expect rows(tab) == ["1 6 2 K 380 540 50% None Filled the flask 247 672 3002"]
}

test "a trial and the run on show don't affect each other, and a cancelled trial isn't logged" {
  set_time_limit(15m)
  tab = open_page()
  wait(5s)
  tab.click("Trial")
  wait(167s)

  tab.click("Clear when full")
  for key in ["l", "a"] { tab.press(key) }
  tab.click("Trial")
  wait(50ms)
  tab.press("d")
  tab.type("Engine throttle", "0")
  expect tab.is_visible("Cancel trial")
  wait(trial_time)

  tab.click("Trial")
  wait(25ms)
  tab.click("Cancel trial")
  wait(1s)
  expect logged_trials(tab)
    == ["1 2 K 380 540 50% 19 1 0 0 141 1028", "2 2 K 380 540 50% 19 1 0 0 141 1028"]
  tab.click("Runs")
  expect rows(tab) == ["1 7 2 K 380 540 50% None Rang the bell 163 446 1388"]
}

test "one trial goes at a time, with the flask that she has chosen, and shows its progress" {
  set_time_limit(10m)
  tab = open_page()
  choose(tab, "Next flask (K)", "298")
  tab.press_in("Trial", "enter")
  expect tab.is_visible("0 of 20")
  wait(75ms)
  tab.press("enter")
  expect tab.is_visible("7 of 20") and tab.attribute(css("progress"), "value") == "7"

  wait(1s)
  expect not tab.is_visible("Cancel trial") and this_run(tab) == "Gas 7 Flask 2 K 1 s"
  expect logged_trials(tab) == ["1 298 K 380 540 50% 0 0 20 0 None None"]
}

test "a trial can be cancelled by keyboard, and the next starts from its first gas" {
  set_time_limit(5m)
  tab = open_page()
  choose(tab, "Next flask (K)", "298")
  tab.press_in("Trial", "enter")
  wait(35ms)
  for key in ["tab", "enter", "tab", "enter"] { tab.press(key) }
  expect tab.is_focused("Trial") and tab.is_visible("0 of 20")

  tab.click("Cancel trial")
  wait(1s)
  expect logged_trials(tab) == [] and tab.is_visible("No trial has ended yet.")
}
