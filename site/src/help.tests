import test_tabs { css }
import ./testing/opening { open_page }

with test_tabs

test "Help counts the lamps, and lists the keys" {
  tab = open_page()
  tab.click("Help")
  expect tab.has_text(css("dialog"), "one of 24 lamps") and tab.is_visible("Wake the keeper")
}

test "Help explains the rules that stop work for nothing, and admits that the lure is free" {
  tab = open_page()
  tab.click("Help")
  for words in [
    "differ by chance, so the engine stands still until they differ by 15%",
    "each shut door that you open lights a lamp",
    "the sorting that it does isn’t in the ledger",
  ] {
    expect tab.has_text(css("dialog"), words)
  }
}

test "Help explains fair comparison, and why a warm flask leaves no profit" {
  tab = open_page()
  tab.click("Help")
  expect tab.has_text(css("dialog"), "one run can’t tell you which settings are better")
  expect tab.has_text(
    css("dialog"),
    "only makes a profit if the flask is far colder than the rooms",
  )
}

test "Help tells her about the ten seconds" {
  tab = open_page()
  tab.click("Help")
  expect tab.has_text(css("dialog"), "For a run’s first 10 seconds, by its own clock, any change")
}

test "Help says when runs aren't logged" {
  tab = open_page()
  tab.click("Help")
  expect tab.has_text(css("dialog"), "Once 10 runs have ended since your last click, touch or key")
}
