import test_tabs { css, open_tab }
import ./helpers { lines_that_are, towns_that_are }
import ./rules/network { Line }

with test_tabs

test "the first screen shows the day on which three jobs cut off two towns" {
  tab = open_tab("/")
  expect tab.texts(css("#shown-day")) == ["Fri 5 Mar"]
  expect tab.texts(css("#scenario")) == ["If #106 went ahead"]
  expect lines_that_are(tab, "out") == ["L11", "L12"]
  expect lines_that_are(tab, "proposed") == ["L9"]
  expect lines_that_are(tab, "unfed") == ["L10"]
  expect tab.texts(css(".holder")) == ["#106", "#103", "#105"]
  expect towns_that_are(tab, "cut_off") == ["Fernlea", "Gorsey"]
  expect tab.texts(css("#day-figures dd")) == ["3,490", "0"]
}

test "another day has its own work, and marks the lines that are someone's only path" {
  tab = open_tab("/")
  tab.click("Show the day before")
  expect tab.texts(css("#scenario")) == ["Approved and underway work"]
  expect lines_that_are(tab, "out") == ["L2", "L11"]
  expect lines_that_are(tab, "lifeline") == ["L1"]
  expect towns_that_are(tab, "one_path") == ["Alder"]
  expect tab.texts(css("#day-figures dd")) == ["0", "1,240"]
}

test "the diagram doesn't go back before today" {
  tab = open_tab("/")
  for _ in 0..4 { tab.click("Show the day before") }
  expect tab.texts(css("#shown-day")) == ["Mon 1 Mar, today"]
  expect tab.is_disabled("Show the day before")
}

test "each town shows its customers, and each line runs between its own two stations" {
  tab = open_tab("/")
  expect tab.texts(css(".town .count"))
    == ["1,240", "3,860", "2,150", "9,400", "7,320", "880", "2,610", "4,070", "530"]
  for line in Line.all {
    wire = css(".wire[data-line={line.name}] line")
    for (end, station) in [(1, line.from), (2, line.to)] {
      (x, y) = (tab.attribute(wire, "x{end}") else "", tab.attribute(wire, "y{end}") else "")
      expect tab.texts(css("[transform='translate({x} {y})'] .name")) == [station.label]
    }
  }
}
