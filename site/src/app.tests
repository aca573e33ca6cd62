import test_tabs { css, open_tab, role }
import ./helpers { cards_in, towns_that_are }

with test_tabs

test "the keys do what the help says" {
  tab = open_tab("/")
  tab.press("d")
  expect tab.texts(css("#today")) == ["Tue 2 Mar"]
  tab.press("ctrl+z")
  expect tab.texts(css("#today")) == ["Mon 1 Mar"]
  tab.press("ctrl+shift+z")
  expect tab.texts(css("#today")) == ["Tue 2 Mar"]
  tab.press("?")
  expect tab.is_visible(role(:dialog, "How it works"))
  tab.click("Close")
  tab.press("n")
  expect tab.is_focused("Work") and tab.value("Work") == ""
  tab.press("d")
  expect tab.texts(css("#today")) == ["Tue 2 Mar"]
}

test "the board can be emptied, brought back, and reset to the example" {
  tab = open_tab("/")
  tab.click("Next day")
  tab.click("Start over")
  tab.click("Start over with an empty board")
  expect tab.texts(css(".tally")) == ["0", "0", "0", "0", "0"]
  expect tab.is_visible("No crew is waiting.") and towns_that_are(tab, "two_paths").size == 9
  tab.click("Undo")
  expect tab.texts(css("#today")) == ["Tue 2 Mar"]
  tab.click("Start over")
  tab.click("Start over with the example")
  expect tab.texts(css("#today")) == ["Mon 1 Mar"]
  expect cards_in(tab, "approved") == ["#103", "#104", "#105"]
}

test "no run of clicks and keys breaks the page" {
  set_time_limit(120s)
  open_tab("/").run_random_steps(150)
}

test "the page fits a phone, a tablet and a laptop" {
  tab = open_tab("/")
  for width in [360, 820, 1280] {
    tab.resize(width, 800)
    expect not tab.overflows_horizontally(css("html"))
    expect not tab.overflows_horizontally(css("#study"))
  }

  expect not tab.overflows_horizontally(css(".stages"))
}
