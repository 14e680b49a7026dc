import test_tabs { becomes_true, css, wait }
import ./testing/opening { open_page }
import ./testing/reading { Amounts, amounts, rows }

with test_tabs

test "random clicks and keys never make the page panic" {
  set_time_limit(10m)
  open_page().run_random_steps(40)
}

test "a run that ends goes in the logbook, and the next one starts afresh" {
  set_time_limit(10m)
  tab = open_page()
  tab.click("Logbook")
  expect tab.is_visible("No run has ended yet.")
  tab.click("Close")

  wait(166s)
  expect tab.has_text(css(".toast"), "Rang the bell in 163 seconds, with 1,388 wasted.")
  expect tab.has_text(css(".advice"), "The bell!")
  expect amounts(tab) is Amounts { weight: 3_000, waste: 1_388, total: 42_000, .. }

  wait(7s)
  expect amounts(tab) is Amounts { weight: 280, waste: 0, total: 42_000, .. }
  tab.click("New run")
  tab.click("Logbook")
  [first, second] = rows(tab) else panic("there should be two runs")
  expect first == "1 7 2 K 380 540 50% None Rang the bell 163 446 1388"
  expect second.starts_with("2 8 2 K 380 540 50% None Gave up 2 ")
}

test "a lost run is logged once, even if she starts the next while it's on show" {
  set_time_limit(10m)
  tab = open_page()
  tab.type("Slow below", "200")
  tab.type("Fast above", "720")
  tab.click("Fast")
  expect becomes_true(100s, () => tab.has_text(css(".advice"), "this run is lost"))
  expect amounts(tab) is Amounts { waste: 3_002, total: 42_000, .. }

  tab.click("Pause")
  tab.click("New run")
  expect amounts(tab) == Amounts {
    left_room: 20_860,
    airlock: 0,
    right_room: 20_860,
    weight: 280,
    waste: 0,
    total: 42_000,
  }

  expect tab.is_visible("Memory 0 of 24")
  tab.click("Logbook")
  [row] = rows(tab) else panic("there should be one run")
  expect row.starts_with("1 7 2 K 200 720 50% None Filled the flask ") and row.ends_with(" 3002")
}

// The memory jams one tick short of 55 seconds, and the logbook rounds down.
test "a run that's stuck for 30 seconds goes bankrupt, and the next one follows" {
  set_time_limit(10m)
  tab = open_page()
  tab.type("Engine throttle", "0")
  wait(84s)
  expect tab.is_visible("Memory 24 of 24") and amounts(tab) is Amounts { weight: 0, waste: 280, .. }
  expect tab.count(css(".toast")) == 0

  wait(3s)
  expect tab.has_text(css(".toast"), "Went bankrupt in 84 seconds, with 280 wasted.")
  expect tab.has_text(css(".advice"), "this run is lost")

  wait(7s)
  expect amounts(tab) is Amounts { weight: 280, waste: 0, .. }
  tab.click("Logbook")
  expect rows(tab) == ["1 7 2 K 380 540 0% None Went bankrupt 84 159 280"]
}

test "the advice counts down to bankruptcy, except during a pause, until the weight can pay" {
  set_time_limit(5m)
  tab = open_page()
  tab.type("Engine throttle", "0")
  wait(65s)
  expect tab.has_text(css(".advice"), "Bankrupt in 20 seconds. The throttle is shut")
  tab.click("Pause")
  wait(40s)
  expect tab.has_text(css(".advice"), "Bankrupt in 20 seconds.")
  tab.click("Normal")
  wait(5s)
  expect tab.has_text(css(".advice"), "Bankrupt in 15 seconds.")

  tab.type("Engine throttle", "100")
  wait(20s)
  expect not tab.has_text(css(".advice"), "Bankrupt") and amounts(tab).waste > 280
}
