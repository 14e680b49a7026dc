import test_tabs { css, wait }
import ./testing/opening { open_page }
import ./testing/reading { Amounts, amounts }
import ./testing/twin { temperatures, twin_after }

with test_tabs

test "the pace changes how fast the run goes, and a pause stops it" {
  set_time_limit(5m)
  (button, seconds) = each(("Slow", 40), ("Normal", 10), ("Fast", 10))
  tab = open_page()
  tab.click(button)
  wait(1s * seconds)
  tab.click("Pause")
  wait(20s)
  twin = twin_after(if button == "Fast" { 2_400 } else { 600 })
  expect tab.texts(css(".room strong")) == temperatures(twin)
}

test "the keeper sorts by the speeds that she sets" {
  tab = open_page()
  tab.type("Slow below", "200")
  tab.type("Fast above", "700")
  expect tab.texts(css(".setting")) == ["← under 200 m/s over 700 m/s →", "Engine throttle 50%"]
  wait(20s)
  twin =
    twin_after(1_200, controls: Controls { policy: Policy { slow_below: 200, fast_above: 700 } })
  expect tab.texts(css(".room strong")) == temperatures(twin)
}

test "the student can clear the memory herself, and the weight pays" {
  tab = open_page()
  tab.click("Clear when full")
  wait(15s)
  expect tab.has_text(css(".advice"), "The memory is full")
  tab.type("Engine throttle", "0")
  tab.click("By hand")
  expect tab.texts(css(".memory")) == ["Memory 24 of 24"]
  weight = amounts(tab).weight

  tab.click("Clear memory")
  wait(20s)
  expect tab.texts(css(".memory")) == ["Memory 0 of 24"]
  expect amounts(tab).weight == weight - 48 and amounts(tab).waste == 48
  expect tab.is_disabled("Clear memory")
}

test "the door that she holds waits for a full memory to be cleared, and the advice says why" {
  set_time_limit(5m)
  tab = open_page()
  tab.type("Engine throttle", "0")
  tab.click("Clear when full")
  for turn in 0..25 {
    expect tab.is_visible("Memory {turn} of 24")
    expect tab.has_text(css(".advice"), "a shut door stays shut") == (turn == 24)
    tab.press(["a", "d"][turn % 2])
    wait(1s)
  }

  wait(60s)
  expect tab.has_text(css(".advice"), "The memory is full, so a shut door stays shut")
  tab.click("Clear memory")
  wait(500ms)
  expect tab.has_text(css(".advice"), "stays shut while the memory is being cleared")
  wait(1s)
  expect tab.has_text(css(".advice"), "Your turn.")
  expect tab.is_visible("Memory 1 of 24") and amounts(tab) is Amounts { weight: 232, waste: 48, .. }
}
