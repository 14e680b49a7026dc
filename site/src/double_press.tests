// A double click or tap on whatever closes a dialog.
import json
import test_tabs { BrowserTab, css, wait }
import ./rules/lab { Controls }
import ./rules/records { Records }
import ./rules/run { Run }
import ./rules/setup { Setup, usual_settings }
import ./rules/trial { Trial }
import ./testing/opening { open_page }
import ./testing/reading {
  logged_after_new_run, logged_after_the_bell, rows, sliders, wait_for_gas,
}
import ./testing/working { Pointer, Spot, middle_of, press_at }

with test_tabs, PressClock = TestTime {}

type TestTime {}

TestTime is PressClock {
  fn ms(self, _time_stamp: F64) -> F64 { F64(Clock.now().ms()) }
}

// Its presses are 160 ms apart, and the second lasts long enough for a frame to see it.
fn double_press(tab: BrowserTab, pointer: Pointer, spot: Spot) {
  press_at(tab, pointer, spot)
  wait(160ms)
  press_at(tab, pointer, spot, held: 300ms)
}

test "a double click on run 6's Repeat plays run 6's setup" {
  set_time_limit(10m)
  tab = open_page(window: (1_280, 900))
  press_at(tab, :mouse, middle_of(tab, "Fast"))
  wait_for_gas(tab, 17)
  tab.click("Logbook")
  expect rows(tab).size == 10
  double_press(tab, :mouse, middle_of(tab, "Repeat run 6"))
  expect sliders(tab) == ["380", "540", "50"]
  expect logged_after_the_bell(tab).last()
    == "12 12 2 K 380 540 50% None Rang the bell 145 389 1148"
}

test "a double press on Repeat leaves no mark, and a press on the picture a second later does" {
  set_time_limit(10m)
  (pointer, width, height) = each((Pointer.finger, 390, 664), (Pointer.mouse, 1_920, 950))
  tab = open_page(window: (width, height))
  wait(2s)
  for button in ["New run", "Logbook"] { tab.click(button) }
  double_press(tab, pointer, middle_of(tab, "Repeat run 1"))
  expect logged_after_the_bell(tab)[1]
    .ends_with(" 7 2 K 380 540 50% None Rang the bell 163 446 1388")

  double_press(tab, pointer, middle_of(tab, "Repeat run 1"))
  wait(1s)
  press_at(tab, pointer, Spot { x: 100.0, y: 100.0 }, held: 300ms)
  expect logged_after_new_run(tab)[2].contains(" 7 2 K 380 540 50% Lure Gave up ")
}

test "a double click on Help's Close doesn't light the lure, though its second press is held" {
  set_time_limit(5m)
  tab = open_page(window: (1_280, 900))
  wait(15s)
  tab.click("Help")
  double_press(tab, :mouse, middle_of(tab, "Close"))
  expect logged_after_new_run(tab)[0].starts_with("1 7 2 K 380 540 50% None Gave up 15 ")
}

fn ten_runs_and_a_trial() -> Text {
  var saved = Records(), run = Run(Setup { gas: 7, settings: usual_settings })
  run.tick(Controls {})
  for _ in 0..10 { saved.add_run(run) }
  saved.add_trial(Trial { settings: usual_settings, runs: List.filled(20, run.figures()) })
  json.encode(saved)
}

// Each is the buttons that open a dialog, and then one that closes it.
const ways_to_close: List<List<Text>> = [
  ["Help", "Close"],
  ["Help", "outside"],
  ["Logbook", "Close"],
  ["Logbook", "Repeat run 6"],
  ["Logbook", "Repeat run 9"],
  ["Logbook", "Trials", "Open trial 1", "Back"],
  ["Logbook", "Trials", "Open trial 1", "Repeat gas 2"],
  ["Logbook", "Trials", "Open trial 1", "Repeat gas 12"],
  ["Logbook", "Erase the logbook", "Keep it"],
  ["Logbook", "Erase the logbook", "Erase it"],
]

test "however a dialog is closed, a second press there within half a second changes nothing" {
  set_time_limit(10m)
  (pointer, width, height) =
    each((Pointer.mouse, 1_280, 900), (Pointer.mouse, 1_920, 950), (Pointer.finger, 390, 664))
  once = open_page(window: (width, height), saved: ten_runs_and_a_trial(), browser: "once")
  twice = open_page(window: (width, height), saved: ten_runs_and_a_trial(), browser: "twice")
  for way in ways_to_close {
    (openers, closer) = (way[..way.size - 1], way[way.size - 1])
    for tab in [once, twice] {
      for button in openers { tab.click(button) }
    }

    wait(500ms)
    for tab in [once, twice] {
      spot = if closer == "outside" { Spot { x: 5.0, y: 150.0 } } else { middle_of(tab, closer) }
      press_at(tab, pointer, spot)
      if tab == twice {
        wait(490ms)
        press_at(tab, pointer, Spot { x: spot.x + 4.0, y: spot.y - 3.0 }, held: 510ms)
      }
    }

    expect twice.screen() == once.screen()
    expect twice.texts(css(":focus")) == once.texts(css(":focus"))
    for tab in [once, twice] {
      if tab.is_visible("Close") { tab.click("Close") }
    }
  }

  expect logged_after_new_run(twice) == logged_after_new_run(once)
}

test "once a dialog has closed, a press that's later or elsewhere works" {
  set_time_limit(5m)
  pointer = each(Pointer.mouse, Pointer.finger)
  (pause, across) = each((500ms, 0.0), (160ms, -60.0))
  tab = open_page(window: (1_280, 900))
  tab.click("Help")
  spot = middle_of(tab, "Close")
  press_at(tab, pointer, spot)
  wait(pause)
  press_at(tab, pointer, Spot { ..spot, x: spot.x + across }, held: 300ms)
  expect logged_after_new_run(tab)[0].contains(" Lure Gave up ")
}
