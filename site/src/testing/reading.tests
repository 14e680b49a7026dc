// Helpers that read the page's words and figures, and its logbook.
import test_tabs { BrowserTab, becomes_true, css, wait }

// The gas, the flask's temperature and the seconds of the run on show.
pub fn this_run(tab: BrowserTab) -> Text { tab.texts(css(".this-run"))[0] }

pub fn wait_for_gas(tab: BrowserTab, gas: Int) {
  while not this_run(tab).starts_with("Gas {gas} ") { wait(1s) }
}

// The slow speed, the fast speed and the throttle.
pub fn sliders(tab: BrowserTab) -> List<Text> {
  ["Slow below", "Fast above", "Engine throttle"].map(label => tab.value(label))
}

pub fn pressed_buttons(tab: BrowserTab) -> List<Text> { tab.texts(css("[aria-pressed=true]")) }

// ## The ledger

pub data Amounts {
  left_room: Int,
  airlock: Int,
  right_room: Int,
  weight: Int,
  waste: Int,
  total: Int,
}

pub fn amounts(tab: BrowserTab) -> Amounts {
  figures = tab.texts(css(".balance dd")).filter_map(text => text.replace(",", "").to_int())
  [left_room, airlock, right_room, weight, waste, total] = figures else panic("a line is missing")
  Amounts { left_room, airlock, right_room, weight, waste, total }
}

pub fn Amounts.heats(self) -> List<Int> { [@left_room, @airlock, @right_room] }

// What the five accounts add up to, whatever the last line says.
pub fn Amounts.sum(self) -> Int { @heats().sum() + @weight + @waste }

// ## The logbook

// The rows of the logbook's tables, each as one line, without its button.
pub fn rows(tab: BrowserTab, within: Str = "dialog") -> List<Text> {
  tab.texts(css("{within} tbody tr")).map(row => row.replace(" Repeat", "").replace(" Open", ""))
}

// Gives up the run on show, and reads the logbook.
pub fn logged_after_new_run(tab: BrowserTab) -> List<Text> {
  tab.click("New run")
  tab.click("Logbook")
  rows(tab)
}

pub fn logged_after_the_bell(tab: BrowserTab) -> List<Text> {
  tab.click("Fast")
  expect becomes_true(60s, () => tab.has_text(css(".advice"), "The bell!"))
  logged_after_new_run(tab)
}

pub fn logged_trials(tab: BrowserTab) -> List<Text> {
  tab.click("Logbook")
  tab.click("Trials")
  rows(tab)
}
