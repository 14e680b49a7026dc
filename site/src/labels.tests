import test_tabs { css, wait }
import ./testing/looking { label_centers, stage_window }
import ./testing/opening { open_page }

with test_tabs

test "the labels give the rooms' temperatures, the memory in use, the waste and the weight" {
  set_time_limit(5m)
  tab = open_page()
  expect tab.texts(css(".room")) == ["298 K 70 molecules", "298 K 70 molecules"]
  expect tab.texts(css(".weight")) == ["280"]

  wait(60s)
  expect tab.texts(css(".memory, .flask, .weight, .room")) == [
    "Memory 10 of 24",
    "Waste heat 379 3 to clear a slot",
    "358",
    "257 K 74 molecules",
    "344 K 63 molecules",
  ]
}

test "each label lies over the thing that it describes" {
  set_time_limit(5m)
  tab = open_page(window: stage_window)
  centers = label_centers(tab, ".memory, .flask, .weight, .room")
  expect centers.map(((x, y)) => (x.round_to(1), y.round_to(1)))
    == [(0.0, -53.5), (58.0, -37.5), (88.0, 40.8), (-30.3, 31.5), (52.7, 31.5)]
}
