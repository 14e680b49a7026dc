import test_tabs { BrowserTab, becomes_true, css, wait }
import ./testing/opening { open_page }
import ./testing/reading { logged_after_new_run, pressed_buttons, rows, this_run }
import ./testing/working { choose }

with test_tabs

test "a run that never had a tick isn't logged, and a setup waits for the first tick" {
  set_time_limit(5m)
  tab = open_page()
  wait(1s)
  tab.click("Pause")
  for _ in 0..2 { tab.click("New run") }
  tab.type("Engine throttle", "25")
  tab.click("Normal")
  wait(2s)
  [paused, latest] = logged_after_new_run(tab) else panic("there should be two runs")
  expect paused.starts_with("1 7 2 K 380 540 50% None Gave up 1 ")
  expect latest.starts_with("2 9 2 K 380 540 25% None Gave up 2 ")
}

test "a run can be bettered on the same gas, and then repeated at any mix of paces" {
  set_time_limit(10m)
  tab = open_page()
  wait(172s)
  expect this_run(tab) == "Gas 8 Flask 2 K 1 s"
  tab.type("Engine throttle", "100")
  wait(1s)
  choose(tab, "Next gas", "7")
  tab.click("New run")
  wait(77s)

  tab.click("Logbook")
  tab.click("Repeat run 1")
  expect tab.value("Engine throttle") == "50" and tab.count(css("dialog")) == 0
  for pace in ["Slow", "Pause", "Fast", "Normal", "Pause", "Slow", "Fast"] {
    tab.click(pace)
    wait(3250ms)
  }

  expect becomes_true(40s, () => tab.has_text(css(".advice"), "The bell!"))
  [first, given_up, faster, repeated] = logged_after_new_run(tab) else panic("a run is missing")
  expect first == "1 7 2 K 380 540 50% None Rang the bell 163 446 1388"
  expect given_up.starts_with("2 8 2 K 380 540 100% None Gave up 2 ")
  expect faster == "3 7 2 K 380 540 100% None Rang the bell 75 235 523"
  expect repeated == "4 7 2 K 380 540 50% None Rang the bell 163 446 1388"
}

test "Repeat sets every control to match, and gives up the run that's under way" {
  set_time_limit(5m)
  tab = open_page()
  tab.type("Fast above", "700")
  tab.type("Slow below", "600")
  tab.type("Engine throttle", "25")
  choose(tab, "Next flask (K)", "30")
  choose(tab, "Next gas", "40")
  tab.click("New run")
  wait(1s)

  tab.type("Slow below", "100")
  tab.type("Fast above", "200")
  tab.type("Engine throttle", "90")
  choose(tab, "Next flask (K)", "5")
  tab.click("New run")
  choose(tab, "Next gas", "900")
  tab.click("Clear when full")
  for key in ["l", "a"] { tab.press(key) }
  wait(1s)

  tab.click("Logbook")
  tab.press_in("Repeat run 1", "enter")
  expect this_run(tab) == "Gas 40 Flask 30 K 0 s" and tab.is_focused("Logbook")
  controls = ["Slow below", "Fast above", "Engine throttle", "Next flask (K)", "Next gas"]
  expect controls.map(label => tab.value(label)) == ["600", "700", "25", "30", "41"]
  expect tab.is_checked("Clear when full")
  expect pressed_buttons(tab) == ["Keeper", "Normal"]

  wait(1s)
  [first, meddled, repeated] = logged_after_new_run(tab) else panic("there should be three runs")
  expect meddled.starts_with("2 41 5 K 100 200 90% By hand, Lure, Adjusted Gave up 1 ")
  expect first.starts_with("1 40 30 K 600 700 25% None Gave up 1 ") and repeated[1..] == first[1..]
}

// Logs a bankrupt run and a trial, both of which are still being announced.
fn open_with_announcements(width: Int, height: Int) -> BrowserTab {
  tab = open_page(window: (width, height))
  choose(tab, "Next flask (K)", "298")
  for _ in 0..20 {
    wait(250ms)
    tab.click("New run")
  }

  tab.click("Fast")
  expect becomes_true(30s, () => tab.count(css(".toast")) == 1)
  tab.click("Trial")
  wait(100ms)
  expect not tab.overflows_horizontally(css("html, .book"))
  wait(150ms)
  expect tab.count(css(".toast")) == 2
  tab
}

test "in any window, the logbook opens at its latest run, and no announcement covers it" {
  set_time_limit(10m)
  tab = open_with_announcements(390, 664)
  for (width, height) in [(390, 664), (320, 480), (768, 800), (1_280, 800)] {
    tab.resize(width, height)
    tab.click("Logbook")
    expect tab.bounding_box(css("tbody tr:last-child")).overlaps(tab.bounding_box(css(".records")))
    for button in ["Runs", "Trials", "Open trial 1"] {
      tab.click(button)
      expect tab.texts(css(".toast span"))
        == ["The trial is in the logbook: 0 of 20 rang the bell."]
      toast = tab.bounding_box(css(".toast"))
      for box in tab.bounding_boxes(css("dialog")) {
        expect not box.overlaps(toast) and box.y + box.height <= F64(height)
      }

      if width != 768 {
        expect not tab.overflows_horizontally(css("dialog, .records"))
      }
    }

    // On a phone these are in one place, so two quick clicks would be a double click on Back.
    for button in ["Back", "Close"] { tab.press_in(button, "enter") }
  }
}

// Presses a key until a button in a table has the focus, and checks that it can be seen.
fn reach_row(tab: BrowserTab, key: Str, button: Str) {
  for _ in 0..40 {
    if not tab.is_focused(button) { tab.press(key) }
  }

  control = tab.bounding_box(button)
  table = tab.bounding_boxes(css(".records")).last() else panic("there's no table")
  expect tab.is_focused(button)
  expect table.y <= control.y and control.y + control.height <= table.y + table.height + 1.0
  if tab.is_visible(css("thead th")) {
    expect tab.bounding_boxes(css("thead th")).all(header => not header.overlaps(control))
  }
}

test "the logbook can be read, repeated from and erased by keyboard alone" {
  set_time_limit(10m)
  (width, height) = each((390, 664), (1_280, 600))
  tab = open_with_announcements(width, height)
  tab.press_in("Logbook", "enter")
  reach_row(tab, "tab", "Repeat run 21")
  reach_row(tab, "shift+tab", "Repeat run 1")
  tab.press("enter")
  expect this_run(tab) == "Gas 7 Flask 2 K 0 s"

  for key in ["enter", "tab", "tab", "right"] { tab.press(key) }
  reach_row(tab, "tab", "Open trial 1")
  for key in ["enter", "escape"] { tab.press(key) }
  expect tab.is_focused("Open trial 1")
  tab.press("enter")
  reach_row(tab, "tab", "Repeat gas 20")
  tab.press("enter")
  expect this_run(tab) == "Gas 20 Flask 298 K 0 s"

  for key in ["enter", "tab", "enter", "escape"] { tab.press(key) }
  expect rows(tab).size == 21
  for key in ["enter", "tab", "enter"] { tab.press(key) }
  expect tab.is_visible("No run has ended yet.")
}
