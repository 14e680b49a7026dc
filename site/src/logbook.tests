import test_tabs { BrowserTab, becomes_true, css, wait }
import ./testing/opening { open_page }
import ./testing/reading { rows, this_run }
import ./testing/working { choose }

with test_tabs

// Logs a bankrupt run and a trial, both of which are still being announced.
fn open_with_announcements(width: Int, height: Int) -> BrowserTab {
  tab = open_page(window: (width, height))
  choose(tab, "Next flask (K)", "298")
  for _ in 0..20 {
    wait(250ms)
    tab.click("New run")
  }

  tab.click("Fast")
  expect becomes_true(30s, () => tab.count(css(".toast")) == 1)
  tab.click("Trial")
  wait(100ms)
  expect not tab.overflows_horizontally(css("html, .book"))
  wait(150ms)
  expect tab.count(css(".toast")) == 2
  tab
}

test "in any window, the logbook opens at its latest run, and no announcement covers it" {
  set_time_limit(10m)
  tab = open_with_announcements(390, 664)
  for (width, height) in [(390, 664), (320, 480), (768, 800), (1_280, 800)] {
    tab.resize(width, height)
    tab.click("Logbook")
    expect tab.bounding_box(css("tbody tr:last-child")).overlaps(tab.bounding_box(css(".records")))
    for button in ["Runs", "Trials", "Open trial 1"] {
      tab.click(button)
      expect tab.texts(css(".toast span"))
        == ["The trial is in the logbook: 0 of 20 rang the bell."]
      toast = tab.bounding_box(css(".toast"))
      for box in tab.bounding_boxes(css("dialog")) {
        expect not box.overlaps(toast) and box.y + box.height <= F64(height)
      }

      if width != 768 {
        expect not tab.overflows_horizontally(css("dialog, .records"))
      }
    }

    // On a phone these are in one place, so two quick clicks would be a double click on Back.
    for button in ["Back", "Close"] { tab.press_in(button, "enter") }
  }
}

// Presses a key until a button in a table has the focus, and checks that it can be seen.
fn reach_row(tab: BrowserTab, key: Str, button: Str) {
  for _ in 0..40 {
    if not tab.is_focused(button) { tab.press(key) }
  }

  control = tab.bounding_box(button)
  table = tab.bounding_boxes(css(".records")).last() else panic("there's no table")
  expect tab.is_focused(button)
  expect table.y <= control.y and control.y + control.height <= table.y + table.height + 1.0
  if tab.is_visible(css("thead th")) {
    expect tab.bounding_boxes(css("thead th")).all(header => not header.overlaps(control))
  }
}

test "the logbook can be read, repeated from and erased by keyboard alone" {
  set_time_limit(10m)
  (width, height) = each((390, 664), (1_280, 600))
  tab = open_with_announcements(width, height)
  tab.press_in("Logbook", "enter")
  reach_row(tab, "tab", "Repeat run 21")
  reach_row(tab, "shift+tab", "Repeat run 1")
  tab.press("enter")
  expect this_run(tab) == "Gas 7 Flask 2 K 0 s"

  for key in ["enter", "tab", "tab", "right"] { tab.press(key) }
  reach_row(tab, "tab", "Open trial 1")
  for key in ["enter", "escape"] { tab.press(key) }
  expect tab.is_focused("Open trial 1")
  tab.press("enter")
  reach_row(tab, "tab", "Repeat gas 20")
  tab.press("enter")
  expect this_run(tab) == "Gas 20 Flask 298 K 0 s"

  for key in ["enter", "tab", "enter", "escape"] { tab.press(key) }
  expect rows(tab).size == 21
  for key in ["enter", "tab", "enter"] { tab.press(key) }
  expect tab.is_visible("No run has ended yet.")
}
