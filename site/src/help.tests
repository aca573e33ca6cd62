import test_tabs { css, open_tab, role }

with test_tabs

test "the keys do what the help says" {
  tab = open_tab("/")
  tab.press("d")
  expect tab.texts(css("#today")) == ["Tue 2 Mar"]
  tab.press("ctrl+z")
  expect tab.texts(css("#today")) == ["Mon 1 Mar"]
  tab.press("ctrl+shift+z")
  expect tab.texts(css("#today")) == ["Tue 2 Mar"]
  tab.press("?")
  expect tab.is_visible(role(:dialog, "How it works"))
  tab.click("Close")
  tab.press("n")
  expect tab.is_focused("Work") and tab.value("Work") == ""
  tab.press("d")
  expect tab.texts(css("#today")) == ["Tue 2 Mar"]
}

test "the help explains return days and Approve again, and its steps for trying them work" {
  tab = open_tab("/")
  tab.press("?")
  expect tab.is_focused(css(".help h2"))
  for name in ["Change return day", "Approve again"] { expect tab.texts(css(".help b")).has(name) }
  for label in ["Close", "Next day", "Change return day for #102", "Save", "Approve again"] {
    tab.click(label)
  }

  expect tab.is_visible("#104 is approved again.")
}
