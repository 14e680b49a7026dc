import json
import test_tabs { BrowserTab, css, wait }
import ./rules/run { Figures }
import ./rules/setup { Settings }
import ./testing/opening { open_page, reload }
import ./testing/reading { logged_after_the_bell, rows, this_run }
import ./testing/working { choose }

with test_tabs

fn give_up_a_run(tab: BrowserTab) {
  wait(250ms)
  tab.click("New run")
}

// The numbers of the runs and of the trials in the logbook.
fn logged(tab: BrowserTab) -> (List<Int>, List<Int>) {
  tab.click("Logbook")
  runs = numbers(tab)
  tab.click("Trials")
  trials = numbers(tab)
  tab.click("Close")
  (runs, trials)
}

fn numbers(tab: BrowserTab) -> List<Int> {
  rows(tab).filter_map(row => row.replace("Run ", "").replace("Trial ", "").cut(' ').0.to_int())
}

test "the latest 100 runs and a trial outlast a reload, until she erases them" {
  set_time_limit(10m)
  tab = open_page()
  tab.type("Engine throttle", "25")
  for _ in 0..101 { give_up_a_run(tab) }
  choose(tab, "Next flask (K)", "298")
  tab.click("Trial")
  wait(1s)
  tab.click("Trial")
  wait(25ms)

  reload(tab)
  expect logged(tab) == (List.filled_by(100, index => index + 2), [1])
  expect this_run(tab) == "Gas 7 Flask 2 K 0 s" and tab.value("Next flask (K)") == "2"
  wait(1s)
  tab.click("Logbook")
  tab.click("Repeat run 2")
  expect this_run(tab) == "Gas 8 Flask 2 K 0 s" and tab.value("Engine throttle") == "25"

  tab.click("Logbook")
  expect rows(tab)[99].starts_with("102 7 2 K 380 540 50% None Gave up 1 ")
  for button in ["Trials", "Open trial 1", "Repeat gas 20"] { tab.click(button) }
  expect this_run(tab) == "Gas 20 Flask 298 K 0 s"

  before = (List.filled_by(100, index => index + 3), [1])
  for button in ["Logbook", "Erase the logbook", "Keep it", "Close"] { tab.click(button) }
  expect logged(tab) == before
  for button in ["Logbook", "Erase the logbook", "Erase it", "Close"] { tab.click(button) }
  expect logged(tab) == ([], [])
  reload(tab)
  expect logged(tab) == ([], [])
  give_up_a_run(tab)
  expect logged(tab) == ([1], [])
}

test "erasing the logbook stops neither a trial nor the run on show, and each is then number 1" {
  set_time_limit(10m)
  tab = open_page()
  wait(1s)
  tab.click("New run")
  wait(1s)
  tab.type("Engine throttle", "100")
  for button in ["Trial", "Logbook"] { tab.click(button) }
  expect numbers(tab) == [1]
  for button in ["Erase the logbook", "Erase it", "Close"] { tab.click(button) }
  expect tab.is_visible("Cancel trial")

  expect logged_after_the_bell(tab) == ["1 8 2 K 380 540 100% None Rang the bell 152 447 1388"]
  tab.click("Trials")
  expect rows(tab) == ["1 2 K 380 540 100% 17 3 0 0 131 1028"]
}

test "a saved run that was out of time goes on past 600 seconds when it's repeated" {
  set_time_limit(10m)
  settings = Settings { flask_kelvin: 2, slow_below: 200, fast_above: 720, throttle: 10 }
  var saved = Records()
  late = Figures { ending: :out_of_time, seconds: 600, measured: 1, waste: 1 }
  saved.add_trial(Trial { settings, runs: List.filled(20, late) })
  tab = open_page(saved: json.encode(saved))
  for button in ["Logbook", "Trials"] { tab.click(button) }
  expect rows(tab) == ["1 2 K 200 720 10% 0 0 0 20 None None"]

  for button in ["Open trial 1", "Repeat gas 7", "Fast"] { tab.click(button) }
  wait(151s)
  expect this_run(tab).starts_with("Gas 7 ") and this_run(tab).ends_with(" 604 s")
}

test "two tabs that log runs at once share the logbook and its numbering" {
  set_time_limit(5m)
  (one, other) = (open_page(), open_page())
  for _ in 0..3 {
    wait(250ms)
    for tab in [one, other] { tab.click("New run") }
  }

  for tab in [one, other] { expect logged(tab).0 == [1, 2, 3, 4, 5, 6] }

  for button in ["Logbook", "Erase the logbook", "Erase it"] { one.click(button) }
  give_up_a_run(other)
  expect numbers(one) == [1]
}

test "a browser that can't keep the logbook says so, and the page goes on" {
  set_time_limit(5m)
  tab = open_page()
  give_up_a_run(tab)
  expect not tab.has_text(css(".book"), "can’t keep the logbook")

  tab.set_storage_full(true)
  for _ in 0..2 { give_up_a_run(tab) }
  expect tab.has_text(css(".book"), "can’t keep the logbook") and logged(tab).0 == [1, 2, 3]
  tab.click("Logbook")
  expect tab.has_text(css("dialog"), "can’t keep the logbook")
  tab.click("Close")

  tab.set_storage_full(false)
  give_up_a_run(tab)
  expect not tab.has_text(css(".book"), "can’t keep the logbook")
  reload(tab)
  expect logged(tab).0 == [1, 2, 3, 4]
}

const saved_run = `{"number":5,"setup":{"gas":7,"settings":{"flask_kelvin":2,"slow_below":380,"fast_above":540,"throttle":50}},"marks":{"lure":true},"figures":{"ending":"gave_up","seconds":1,"measured":2,"waste":0}}`
const saved_logbook = `{"trials":[],"runs":[` + saved_run + "]}"

test "a logbook that was saved on an earlier visit opens" {
  set_time_limit(5m)
  tab = open_page(saved: saved_logbook)
  tab.click("Logbook")
  expect rows(tab) == ["5 7 2 K 380 540 50% Lure Gave up 1 2 0"]
  expect not tab.has_text(css("dialog"), "couldn’t be read")
}

test "a logbook that can't be read is reported, and the page starts a new one" {
  set_time_limit(5m)
  (good, damaged) = each(
    ("]}", ""),
    (`"gas":7`, `"gas":0`),
    (`"flask_kelvin":2`, `"flask_kelvin":301`),
    ("380", "600"),
    (saved_run, "{saved_run},{saved_run}"),
  )
  tab = open_page(saved: saved_logbook.replace(good, damaged))
  expect tab.has_text(css(".book"), "couldn’t be read")
  give_up_a_run(tab)
  expect tab.has_text(css(".book"), "couldn’t be read") and logged(tab).0 == [1]
  reload(tab)
  expect not tab.has_text(css(".book"), "couldn’t be read") and logged(tab).0 == [1]
}

test "erasing a logbook that can't be read gets rid of it" {
  set_time_limit(5m)
  tab = open_page(saved: "scribble")
  if each(false, true) { give_up_a_run(tab) }
  for button in ["Logbook", "Erase the logbook", "Erase it"] { tab.click(button) }
  expect not tab.has_text(css(".book"), "couldn’t be read")
  expect tab.stored_keys(:local) == []
}

test "she can erase the logbook even if the browser can't keep any more of it" {
  set_time_limit(5m)
  tab = open_page(saved: saved_logbook)
  tab.set_storage_full(true)
  give_up_a_run(tab)
  for button in ["Logbook", "Erase the logbook", "Erase it", "Close"] { tab.click(button) }
  expect logged(tab) == ([], [])
  reload(tab)
  expect logged(tab) == ([], [])
}
