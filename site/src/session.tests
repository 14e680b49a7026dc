// The ten seconds in which she can still set up the run on show.
import test_tabs { BrowserTab, TestColor, css, wait }
import ./looking { color_at, open_quickly, open_with_gpu, play, this_run }

with test_tabs

fn says_settings_count(tab: BrowserTab) -> Bool {
  tab.is_visible("Your settings still count as this run’s setup.")
}

test "the page says that her settings count for ten of each run's seconds, at any pace" {
  set_time_limit(5m)
  (pace, second) = each(("Slow", 4s), ("Normal", 1s), ("Fast", 250ms))
  tab = open_quickly()
  tab.click(pace)
  for _ in 0..2 {
    expect says_settings_count(tab)
    wait(second * 9)
    expect this_run(tab).ends_with(" 9 s") and says_settings_count(tab)
    wait(second)
    expect this_run(tab).ends_with(" 10 s") and not says_settings_count(tab)
    tab.click("New run")
  }
}

test "in any window, those words are between the sliders, and no control moves when they go" {
  set_time_limit(10m)
  (width, height) = each((1_280, 800), (390, 664), (320, 480))
  tab = open_quickly()
  tab.resize(width, height)
  wait(9s)
  words = tab.bounding_box(css(".setup-note"))
  (speeds, throttle) = (tab.bounding_box("Slow below"), tab.bounding_box("Engine throttle"))
  expect says_settings_count(tab) and not tab.overflows_horizontally(css("html, .book"))
  expect speeds.y < words.y < throttle.y and throttle.y - speeds.y < 150.0

  controls = tab.bounding_boxes(css("button, input"))
  wait(1s)
  expect not says_settings_count(tab) and tab.bounding_boxes(css("button, input")) == controls
}

test "Help tells her about the ten seconds" {
  tab = open_quickly()
  tab.click("Help")
  expect tab.has_text(css("dialog"), "For a run’s first 10 seconds, by its own clock, any change")
}

// The wall chart at its eighth second, if she makes the keeper fussy at this time.
fn chart_when_fussy_from(time: Duration) -> List<TestColor> {
  tab = open_with_gpu()
  play(tab, time)
  tab.type("Slow below", "100")
  tab.type("Fast above", "900")
  play(tab, 20s - time)
  column = List.filled_by(40, row => color_at(tab, -57.85, -44.0 + F64(row) * 0.2))
  tab.close()
  column
}

test "the wall chart shows the run with its last setup, however late she chose that" {
  set_time_limit(10m)
  early = chart_when_fussy_from(1s)
  expect chart_when_fussy_from(9s) == early and chart_when_fussy_from(11s) != early
}
