// A page that's left open.
import test_tabs { BrowserTab, css, wait }
import ./looking { choose, open_quickly, rows, this_run }

with test_tabs

// After gas 7, each run goes bankrupt in some 40 seconds.
fn open_with_short_runs() -> BrowserTab {
  tab = open_quickly()
  choose(tab, "Next flask (K)", "300")
  tab.click("Fast")
  tab
}

fn wait_for_gas(tab: BrowserTab, gas: Int) {
  while not this_run(tab).starts_with("Gas {gas} ") { wait(1s) }
}

// Waits for the run on this gas to be over, and reads what was said of it.
fn announcement_of(tab: BrowserTab, gas: Int) -> Text {
  wait_for_gas(tab, gas + 1)
  [announcement] = tab.texts(css(".toast span")) else panic("there should be one announcement")
  announcement
}

test "a page that's left alone logs ten runs, and then the one that's under way when she's back" {
  set_time_limit(10m)
  tab = open_with_short_runs()
  for gas in 7..=19 {
    announcement = announcement_of(tab, gas)
    expect announcement.starts_with(if gas == 7 { "Rang the bell" } else { "Went bankrupt" })
    expect announcement.contains("not logged") == (gas >= 17)
  }

  tab.click("Logbook")
  expect rows(tab).size == 10
    and rows(tab)[0] == "1 7 2 K 380 540 50% None Rang the bell 163 446 1388"
  for at, row in rows(tab) { expect row.starts_with("{at + 1} {at + 7} ") }

  expect not announcement_of(tab, 20).contains("not logged")
  expect rows(tab).size == 11
    and rows(tab)[10].starts_with("11 20 300 K 380 540 50% None Went bankrupt")
}
