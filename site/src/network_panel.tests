// The tests' clock starts on Monday, March 1, 2027.
import test_tabs { BrowserTab, css, open_tab }

with test_tabs

fn lines_that_are(tab: BrowserTab, state: Str) -> List<Text> {
  tab.texts(css(".wire[data-state={state}] .line-name"))
}

fn towns_that_are(tab: BrowserTab, supply: Str) -> List<Text> {
  tab.texts(css(".town[data-supply={supply}] .name"))
}

test "the first screen shows the day on which three jobs cut off two towns" {
  tab = open_tab("/")
  expect tab.texts(css("#shown-day")) == ["Fri 5 Mar"]
  expect tab.texts(css("#scenario")) == ["If OR-106 went ahead"]
  expect lines_that_are(tab, "out") == ["L11", "L12"]
  expect lines_that_are(tab, "proposed") == ["L9"]
  expect tab.texts(css(".holder")) == ["OR-106", "OR-103", "OR-105"]
  expect towns_that_are(tab, "cut_off") == ["Fernlea", "Gorsey"]
  expect tab.texts(css("#day-figures dd")) == ["3,490", "0"]
}

test "another day has its own work, and marks the lines that are someone's only path" {
  tab = open_tab("/")
  tab.click("Show the day before")
  expect tab.texts(css("#scenario")) == ["Approved and underway work"]
  expect lines_that_are(tab, "out") == ["L2", "L11"]
  expect lines_that_are(tab, "lifeline") == ["L1"]
  expect towns_that_are(tab, "one_path") == ["Alder"]
  expect tab.texts(css("#day-figures dd")) == ["0", "1,240"]
}

test "the diagram doesn't go back before today" {
  tab = open_tab("/")
  for _ in 0..4 { tab.click("Show the day before") }
  expect tab.texts(css("#shown-day")) == ["Mon 1 Mar, today"]
  expect tab.is_disabled("Show the day before")
}
