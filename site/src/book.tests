import test_tabs { css, wait }
import ./testing/opening { open_page }
import ./testing/reading { Amounts, amounts }

with test_tabs

test "the ledger shows where the energy is, and its column always adds up" {
  set_time_limit(5m)
  tab = open_page()
  expect tab.texts(css(".balance div")) == [
    "Left room 20,860",
    "Airlock 0",
    "Right room 20,860",
    "Weight 280",
    "Waste heat 0",
    "All the energy 42,000",
  ]
  expect tab.has_text(css(".advice"), "The keeper is letting fast molecules go right")
  expect tab.has_text(css(".advice"), "The engine is waiting for a 15% difference.")

  for _ in 0..20 {
    wait(3s)
    column = amounts(tab)
    expect column.sum() == 42_000 and column.total == 42_000
  }

  Amounts { left_room, right_room, weight, waste, .. } = amounts(tab)
  expect (left_room / 74, right_room / 63, weight, waste) == (257, 344, 358, 379)
  expect tab.has_text(css(".advice"), "turns 25% of the heat")
}
