// The ten seconds in which she can still set up the run on show.
import test_tabs { BrowserTab, TestColor, becomes_true, css, wait }
import ./testing/looking { color_at, hue_at, open_with_gpu, play }
import ./testing/opening { open_page }
import ./testing/reading { logged_after_new_run, logged_after_the_bell, this_run }
import ./testing/working { choose }

with test_tabs

fn says_settings_count(tab: BrowserTab) -> Bool {
  tab.is_visible("Your settings still count as this run’s setup.")
}

test "the page says that her settings count for ten of each run's seconds, at any pace" {
  set_time_limit(5m)
  (pace, second) = each(("Slow", 4s), ("Normal", 1s), ("Fast", 250ms))
  tab = open_page()
  tab.click(pace)
  for _ in 0..2 {
    expect says_settings_count(tab)
    wait(second * 9)
    expect this_run(tab).ends_with(" 9 s") and says_settings_count(tab)
    wait(second)
    expect this_run(tab).ends_with(" 10 s") and not says_settings_count(tab)
    tab.click("New run")
  }
}

test "in any window, those words are between the sliders, and no control moves when they go" {
  set_time_limit(10m)
  (width, height) = each((1_280, 800), (390, 664), (320, 480))
  tab = open_page(window: (width, height))
  wait(9s)
  words = tab.bounding_box(css(".setup-note"))
  (speeds, throttle) = (tab.bounding_box("Slow below"), tab.bounding_box("Engine throttle"))
  expect says_settings_count(tab) and not tab.overflows_horizontally(css("html, .book"))
  expect speeds.y < words.y < throttle.y and throttle.y - speeds.y < 150.0

  controls = tab.bounding_boxes(css("button, input"))
  wait(1s)
  expect not says_settings_count(tab) and tab.bounding_boxes(css("button, input")) == controls
}

// The first run has had no tick, so it isn't logged.
fn open_on_gas_8() -> BrowserTab {
  tab = open_page()
  tab.click("New run")
  expect this_run(tab) == "Gas 8 Flask 2 K 0 s"
  tab
}

fn wait_for_second(tab: BrowserTab, second: Int) {
  expect becomes_true(15s, () => this_run(tab).ends_with(" {second} s"))
}

fn set_throttle(tab: BrowserTab, percent: Int, at_second: Int) {
  wait_for_second(tab, at_second)
  tab.type("Engine throttle", "{percent}")
}

// The one entry in the logbook, once she has given up the run on show.
fn given_up(tab: BrowserTab) -> Text {
  [entry] = logged_after_new_run(tab) else panic("there should be one entry")
  entry
}

test "a throttle that's set at 2 or at 9 seconds is the run's, and is logged with no marks" {
  set_time_limit(10m)
  tab = open_page()
  set_throttle(tab, 100, each(2, 9))
  expect logged_after_the_bell(tab) == ["1 7 2 K 380 540 100% None Rang the bell 75 235 523"]
}

test "two speeds that she sets alike at once are the run's, and are logged with no marks" {
  set_time_limit(10m)
  tab = open_page()
  for slider in ["Slow below", "Fast above"] { tab.type(slider, "460") }
  expect logged_after_the_bell(tab) == ["1 7 2 K 460 460 50% None Rang the bell 128 351 927"]
}

test "a run that's played again keeps the flask that she chose for it" {
  set_time_limit(10m)
  tab = open_page()
  choose(tab, "Next gas", "7")
  choose(tab, "Next flask (K)", "3")
  tab.click("New run")
  set_throttle(tab, 100, 9)
  expect logged_after_the_bell(tab) == ["1 7 3 K 380 540 100% None Rang the bell 84 253 803"]
}

test "a pause doesn't use up her seconds, and speeds that she sets in it count when she goes on" {
  set_time_limit(10m)
  tab = open_page()
  wait_for_second(tab, 1)
  tab.click("Pause")
  wait(1m)
  expect says_settings_count(tab)
  tab.type("Slow below", "400")
  tab.type("Fast above", "520")
  expect logged_after_the_bell(tab) == ["1 7 2 K 400 520 50% None Rang the bell 116 333 831"]
}

test "her last change stands, and Repeat uses it and gives her ten seconds again" {
  set_time_limit(10m)
  tab = open_on_gas_8()
  set_throttle(tab, 100, 3)
  set_throttle(tab, 25, 9)
  expect logged_after_the_bell(tab) == ["1 8 2 K 380 540 25% None Rang the bell 178 480 1539"]

  tab.click("Close")
  tab.click("Normal")
  tab.type("Engine throttle", "60")
  wait_for_second(tab, 10)
  tab.click("Logbook")
  tab.click("Repeat run 1")
  expect tab.value("Engine throttle") == "25" and says_settings_count(tab)

  set_throttle(tab, 40, 9)
  wait_for_second(tab, 11)
  expect logged_after_new_run(tab)[2].starts_with("3 8 2 K 380 540 40% None Gave up 11 ")
}

test "once the clock shows 10, the setup is fixed, and another throttle marks the run" {
  set_time_limit(5m)
  tab = open_on_gas_8()
  set_throttle(tab, 100, 3)
  set_throttle(tab, 25, 10)
  expect not says_settings_count(tab)
  wait_for_second(tab, 12)
  expect given_up(tab).starts_with("1 8 2 K 380 540 100% Adjusted Gave up 12 ")
}

test "an early change neither adds to the marks that a run has nor takes one off" {
  set_time_limit(5m)
  mark = each("Lure", "Adjusted")
  tab = open_on_gas_8()
  wait_for_second(tab, 2)
  for _ in 0..2 {
    if mark == "Lure" { tab.press("l") } else { tab.click("Clear when full") }
    wait(250ms)
  }

  set_throttle(tab, 75, 5)
  wait_for_second(tab, 12)
  expect given_up(tab).starts_with("1 8 2 K 380 540 75% {mark} Gave up 12 ")
}

test "a gas and a flask that she chooses in the ten seconds are still for the next run" {
  set_time_limit(10m)
  tab = open_page()
  wait_for_second(tab, 1)
  choose(tab, "Next gas", "42")
  choose(tab, "Next flask (K)", "4")
  set_throttle(tab, 100, 2)
  expect logged_after_the_bell(tab) == ["1 7 2 K 380 540 100% None Rang the bell 75 235 523"]
  expect this_run(tab) == "Gas 42 Flask 4 K 0 s"
}

test "a run that's given up has her change, unless she made it in a pause and never went on" {
  set_time_limit(5m)
  (pace, logged) = each(("Normal", "100% None Gave up 2 "), ("Pause", "50% None Gave up 1 "))
  tab = open_on_gas_8()
  wait_for_second(tab, 1)
  tab.click(pace)
  tab.type("Engine throttle", "100")
  wait(1s)
  expect given_up(tab).starts_with("1 8 2 K 380 540 {logged}")
}

// The wall chart at its eighth second, if she makes the keeper fussy at this time.
fn chart_when_fussy_from(time: Duration) -> List<TestColor> {
  tab = open_with_gpu()
  play(tab, time)
  tab.type("Slow below", "100")
  tab.type("Fast above", "900")
  play(tab, 20s - time)
  column = List.filled_by(40, row => color_at(tab, -57.85, -44.0 + F64(row) * 0.2))
  tab.close()
  column
}

test "the wall chart shows the run with its last setup, however late she chose that" {
  set_time_limit(10m)
  early = chart_when_fussy_from(1s)
  expect chart_when_fussy_from(9s) == early and chart_when_fussy_from(11s) != early
}

// How many points are violet, on the way from the lamps to the flask's mouth.
fn violet_points(tab: BrowserTab) -> Int {
  var count = 0
  for x in 22..=38 {
    for y in -58..=-48 {
      if hue_at(tab, F64(x), F64(y)) == :violet { count += 1 }
    }
  }

  count
}

test "no violet spark is left over when a change at 8 seconds undoes the first clearing" {
  set_time_limit(10m)
  is_changed = each(true, false)
  tab = open_with_gpu()
  play(tab, 8s)
  expect this_run(tab).ends_with(" 8 s")
  if is_changed {
    tab.type("Slow below", "300")
    tab.type("Engine throttle", "100")
  }

  wait(250ms)
  figures = tab.texts(css(".memory, .flask strong"))
  expect (figures == ["Memory 21 of 24", "0"]) == is_changed
  expect (violet_points(tab) == 0) == is_changed
}
