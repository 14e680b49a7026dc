// A double click or tap on whatever closes a dialog.
import test_tabs { BrowserTab, wait }
import ./looking {
  Pointer, Spot, logged_after_new_run, logged_after_the_bell, middle_of, open_quickly, press_at,
  rows, sliders, this_run,
}

with test_tabs

// Its presses are 160 ms apart, and the second lasts long enough for a frame to see it.
fn double_press(tab: BrowserTab, pointer: Pointer, spot: Spot) {
  press_at(tab, pointer, spot)
  wait(160ms)
  press_at(tab, pointer, spot, held: 300ms)
}

test "a double click on run 6's Repeat plays run 6's setup" {
  set_time_limit(10m)
  tab = open_quickly()
  tab.resize(1_280, 900)
  press_at(tab, :mouse, middle_of(tab, "Fast"))
  while not this_run(tab).starts_with("Gas 17 ") { wait(2s) }
  tab.click("Logbook")
  expect rows(tab).size == 10
  double_press(tab, :mouse, middle_of(tab, "Repeat run 6"))
  expect sliders(tab) == ["380", "540", "50"]
  expect logged_after_the_bell(tab).last()
    == "12 12 2 K 380 540 50% None Rang the bell 145 389 1148"
}

test "a double press on Repeat leaves no mark, and a press on the picture a second later does" {
  set_time_limit(10m)
  (pointer, width, height) = each((Pointer.finger, 390, 664), (Pointer.mouse, 1_920, 950))
  tab = open_quickly()
  tab.resize(width, height)
  wait(2s)
  for button in ["New run", "Logbook"] { tab.click(button) }
  double_press(tab, pointer, middle_of(tab, "Repeat run 1"))
  expect logged_after_the_bell(tab)[1]
    .ends_with(" 7 2 K 380 540 50% None Rang the bell 163 446 1388")

  double_press(tab, pointer, middle_of(tab, "Repeat run 1"))
  wait(1s)
  press_at(tab, pointer, Spot { x: 100.0, y: 100.0 }, held: 300ms)
  expect logged_after_new_run(tab)[2].contains(" 7 2 K 380 540 50% Lure Gave up ")
}

test "a double click on Help's Close doesn't light the lure, though its second press is held" {
  set_time_limit(5m)
  tab = open_quickly()
  tab.resize(1_280, 900)
  wait(15s)
  tab.click("Help")
  double_press(tab, :mouse, middle_of(tab, "Close"))
  expect logged_after_new_run(tab)[0].starts_with("1 7 2 K 380 540 50% None Gave up 15 ")
}
