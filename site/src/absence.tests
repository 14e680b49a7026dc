// A page that's left open.
import json
import test_tabs { BrowserTab, css }
import ./rules/records { Records }
import ./testing/opening { open_page }
import ./testing/reading { rows, wait_for_gas }
import ./testing/working { choose }

with test_tabs

// After gas 7, each run goes bankrupt in some 40 seconds.
fn open_with_short_runs() -> BrowserTab {
  tab = open_page()
  choose(tab, "Next flask (K)", "300")
  tab.click("Fast")
  tab
}

// Waits for the run on this gas to be over, and reads what was said of it.
fn announcement_of(tab: BrowserTab, gas: Int) -> Text {
  wait_for_gas(tab, gas + 1)
  [announcement] = tab.texts(css(".toast span")) else panic("there should be one announcement")
  announcement
}

test "a page that's left alone logs ten runs, and then the one that's under way when she's back" {
  set_time_limit(10m)
  tab = open_with_short_runs()
  for gas in 7..=19 {
    announcement = announcement_of(tab, gas)
    expect announcement.starts_with(if gas == 7 { "Rang the bell" } else { "Went bankrupt" })
    expect announcement.contains("not logged") == (gas >= 17)
  }

  tab.click("Logbook")
  expect rows(tab).size == 10
    and rows(tab)[0] == "1 7 2 K 380 540 50% None Rang the bell 163 446 1388"
  for at, row in rows(tab) { expect row.starts_with("{at + 1} {at + 7} ") }

  expect not announcement_of(tab, 20).contains("not logged")
  expect rows(tab).size == 11
    and rows(tab)[10].starts_with("11 20 300 K 380 540 50% None Went bankrupt")
}

// The first few are hers, and the rest can happen with nobody there.
table Happening        | is_hers: Bool {
  click_on_words       | true
  touch                | true
  key_in_a_field       | true
  new_run              | true
  click_in_a_dialog    | true
  key_in_a_dialog      | true
  nudged_mouse         | false
  stuck_key            | false
  tab_hidden_and_shown | false
}

fn Happening.prepare(self, tab: BrowserTab) {
  match self {
    :key_in_a_field => tab.focus("Next gas")
    :click_in_a_dialog | :key_in_a_dialog => tab.click("Help")
    :stuck_key => tab.key_down("x")
    else => {}
  }
}

fn Happening.happen(self, tab: BrowserTab) {
  match self {
    :click_on_words => tab.click(css(".advice"))
    :touch => {
      tab.finger_down(css(".advice"), 10.0, 10.0)
      tab.cancel_touch()
    }
    :key_in_a_field | :key_in_a_dialog => tab.press("left")
    :new_run => tab.click("New run")
    :click_in_a_dialog => tab.click(css("dialog h2"))
    :nudged_mouse => tab.hover(css("canvas"))
    :stuck_key => tab.key_repeat("x")
    :tab_hidden_and_shown => {
      tab.hide()
      tab.show()
    }
  }
}

test "any click, touch or key of hers, and nothing else, lets just ten more runs be logged" {
  set_time_limit(10m)
  happening = each(Happening.all)
  tab = open_with_short_runs()
  tab.click("New run")
  happening.prepare(tab)
  wait_for_gas(tab, 9)
  happening.happen(tab)

  // A run that she gives up ends with her click, and so isn't one of the ten.
  last_logged = if happening == :new_run { 19 } else if happening.is_hers { 18 } else { 17 }
  expect not announcement_of(tab, last_logged).contains("not logged")
  expect announcement_of(tab, last_logged + 1).contains("not logged")

  saved = json.decode<Records>(tab.stored(:local, "logbook") else panic("nothing was saved"))
  expect saved.runs.map(entry => (entry.number, Int(entry.setup.gas)))
    == List.filled_by(last_logged - 7, at => (at + 1, at + 8))
}

test "on a phone, the announcement of a run that isn't logged doesn't cover the logbook" {
  set_time_limit(10m)
  tab = open_with_short_runs()
  for button in ["New run", "Logbook"] { tab.click(button) }
  expect announcement_of(tab, 18).contains("not logged")
  for (width, height) in [(390, 664), (320, 480)] {
    tab.resize(width, height)
    expect not tab.bounding_box(css(".toast")).overlaps(tab.bounding_box(css("dialog")))
  }
}
