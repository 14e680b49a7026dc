import test_tabs { BrowserTab, becomes_true, css, wait }
import ./testing/opening { open_page }
import ./testing/reading { pressed_buttons, rows, this_run, wait_for_gas }
import ./testing/working { choose, trial_time }

with test_tabs

fn sort_by(tab: BrowserTab, heading: Str) { tab.click(css("th button", text: heading)) }

test "sorted by seconds, the top row's Repeat plays that row's run, and a pause goes on" {
  set_time_limit(10m)
  tab = open_page()
  tab.click("Fast")
  wait_for_gas(tab, 10)
  for button in ["Pause", "Logbook"] { tab.click(button) }
  sort_by(tab, "Seconds")
  expect rows(tab) == [
    "2 8 2 K 380 540 50% None Rang the bell 84 245 595",
    "1 7 2 K 380 540 50% None Rang the bell 163 446 1388",
    "3 9 2 K 380 540 50% None Rang the bell 203 546 1972",
  ]

  tab.click(css("tbody tr:first-child button"))
  expect this_run(tab) == "Gas 8 Flask 2 K 0 s" and tab.value("Next gas") == "9"
  wait(5s)
  expect pressed_buttons(tab) == ["Keeper", "Pause"] and this_run(tab) == "Gas 8 Flask 2 K 0 s"
}

test "sorted by how many rang, a trial opens into its own runs, and Repeat has its settings" {
  set_time_limit(20m)
  tab = open_page()
  tab.click("Pause")
  for (throttle, flask) in [("50", "2"), ("100", "2"), ("100", "300")] {
    tab.type("Engine throttle", throttle)
    choose(tab, "Next flask (K)", flask)
    tab.click("Trial")
    wait(trial_time)
  }

  for button in ["Logbook", "Trials"] { tab.click(button) }
  sort_by(tab, "Rang")
  expect rows(tab) == [
    "3 300 K 380 540 100% 0 0 20 0 None None",
    "2 2 K 380 540 100% 17 3 0 0 131 1028",
    "1 2 K 380 540 50% 19 1 0 0 141 1028",
  ]

  tab.click("Open trial 2")
  expect tab.texts(css(".open-trial thead th"))
    == ["Gas", "Result", "Seconds", "Measured", "Waste", "Repeat"]
  tab.click("Repeat gas 7")
  expect this_run(tab) == "Gas 7 Flask 2 K 0 s" and tab.value("Engine throttle") == "100"
  expect (tab.value("Next gas"), tab.value("Next flask (K)")) == ("8", "2")
}

// Logs a bankrupt run and a trial, both of which are still being announced.
fn open_with_announcements(width: Int, height: Int) -> BrowserTab {
  tab = open_page(window: (width, height))
  choose(tab, "Next flask (K)", "298")
  for _ in 0..20 {
    wait(250ms)
    tab.click("New run")
  }

  tab.click("Fast")
  expect becomes_true(30s, () => tab.count(css(".toast")) == 1)
  tab.click("Trial")
  wait(100ms)
  expect not tab.overflows_horizontally(css("html, .book"))
  wait(150ms)
  expect tab.count(css(".toast")) == 2
  tab
}

test "in any window, the logbook opens at its latest run, and no announcement covers it" {
  set_time_limit(10m)
  tab = open_with_announcements(390, 664)
  for (width, height) in [(390, 664), (320, 480), (768, 800), (1_280, 800)] {
    tab.resize(width, height)
    tab.click("Logbook")
    expect tab.bounding_box(css("tbody tr:last-child")).overlaps(tab.bounding_box(css(".records")))
    for button in ["Runs", "Trials", "Open trial 1"] {
      tab.click(button)
      expect tab.texts(css(".toast span"))
        == ["The trial is in the logbook: 0 of 20 rang the bell."]
      toast = tab.bounding_box(css(".toast"))
      for box in tab.bounding_boxes(css("dialog")) {
        expect not box.overlaps(toast) and box.y + box.height <= F64(height)
      }

      if width != 768 {
        expect not tab.overflows_horizontally(css("dialog, .records"))
      }
    }

    // On a phone these are in one place, so two quick clicks would be a double click on Back.
    for button in ["Back", "Close"] { tab.press_in(button, "enter") }
  }
}

// Presses a key until a button in a table has the focus, and checks that it can be seen.
fn reach_row(tab: BrowserTab, key: Str, button: Str) {
  for _ in 0..40 {
    if not tab.is_focused(button) { tab.press(key) }
  }

  control = tab.bounding_box(button)
  table = tab.bounding_boxes(css(".records")).last() else panic("there's no table")
  expect tab.is_focused(button)
  expect table.y <= control.y and control.y + control.height <= table.y + table.height + 1.0
  if tab.is_visible(css("thead th")) {
    expect tab.bounding_boxes(css("thead th")).all(header => not header.overlaps(control))
  }
}

test "the logbook can be read, repeated from and erased by keyboard alone" {
  set_time_limit(10m)
  (width, height) = each((390, 664), (1_280, 600))
  tab = open_with_announcements(width, height)
  tab.press_in("Logbook", "enter")
  reach_row(tab, "tab", "Repeat run 21")
  reach_row(tab, "shift+tab", "Repeat run 1")
  tab.press("enter")
  expect this_run(tab) == "Gas 7 Flask 2 K 0 s"

  for key in ["enter", "tab", "tab", "right"] { tab.press(key) }
  reach_row(tab, "tab", "Open trial 1")
  for key in ["enter", "escape"] { tab.press(key) }
  expect tab.is_focused("Open trial 1")
  tab.press("enter")
  reach_row(tab, "tab", "Repeat gas 20")
  tab.press("enter")
  expect this_run(tab) == "Gas 20 Flask 298 K 0 s"

  for key in ["enter", "tab", "enter", "escape"] { tab.press(key) }
  expect rows(tab).size == 21
  for key in ["enter", "tab", "enter"] { tab.press(key) }
  expect tab.is_visible("No run has ended yet.")
}
