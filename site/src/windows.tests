// How the page fits a phone, and other windows that are upright or short.
import test_tabs { becomes_true, css, wait }
import ./testing/opening { open_page }
import ./testing/reading { amounts }

with test_tabs

test "on a phone, the picture is above the ledger and nothing spills over" {
  set_time_limit(5m)
  tab = open_page(window: (390, 800))
  expect not tab.overflows_horizontally(css("html, .book"))
  expect tab.bounding_box(css("canvas")).width == 390.0
  expect tab.bounding_box(css(".book")).y == 260.0
}

test "on a phone, the picture shows the price of clearing a slot" {
  set_time_limit(5m)
  tab = open_page(window: (390, 664))
  expect tab.texts(css(".flask")) == ["Waste heat 0 2 to clear a slot"]
  expect becomes_true(60s, () => amounts(tab).waste >= 250)
  expect tab.texts(css(".flask small")) == ["3 to clear a slot"]

  price = tab.bounding_box(css(".flask small"))
  expect 0.0 < price.x and price.x + price.width < 390.0
  expect 0.0 < price.y and price.y + price.height < 260.0
}

test "on a phone, Shift and Tab don't take the focus under the picture" {
  set_time_limit(5m)
  tab = open_page(window: (390, 540))
  tab.focus("Help")
  while not tab.is_focused("Keeper") { tab.press("shift+tab") }
  expect tab.bounding_box("Keeper").y >= 260.0
}

test "in any upright window, each control is in full view when Tab or Shift and Tab reaches it" {
  set_time_limit(10m)
  (width, height) = each((390, 664), (320, 480), (390, 540), (600, 664), (768, 800))
  tab = open_page(window: (width, height))
  wait(1s)
  tab.click(each("Keeper", "By hand"))
  tab.focus("Keeper")
  for (key, last) in [("tab", "Help"), ("shift+tab", "Keeper")] {
    while not tab.is_focused(last) {
      tab.press(key)
      (control, picture) = (tab.bounding_box(css(":focus")), tab.bounding_box(css(".stage")))
      expect control.y >= picture.y + picture.height and control.y + control.height <= F64(height)
    }
  }
}

test "an upright window shows the figures that a run depends on, just as a wide one does" {
  set_time_limit(5m)
  tab = open_page()
  wait(10s)
  figures =
    css(".memory, .flask, .weight, .kelvins, .room strong, .balance, .advice, .setting, .this-run")
  wide = tab.texts(figures)
  tab.resize(390, 664)
  expect tab.texts(figures) == wide
}

test "in a short, wide window, the last row of buttons stays in view and covers no focus" {
  set_time_limit(5m)
  tab = open_page(window: (1_280, 600))
  footer = tab.bounding_box(css(".book > footer"))
  expect footer.y + footer.height <= 600.0

  tab.focus("Keeper")
  while not tab.is_focused("Trial") {
    tab.press("tab")
    expect not tab.bounding_box(css(":focus")).overlaps(footer)
  }
}
