import test_tabs { css, open_tab }
import ./helpers {
  cards_in, march, open_board, request_and_approval, save_board, saved_text, start_over,
  towns_that_are,
}
import ./rules/board { Board }
import ./rules/helpers as boards

with test_tabs

const fresh_boards: List<Text> = ["Start over with the example", "Start over with an empty board"]

test "Start over says what would go, and Cancel or Escape changes nothing" {
  tab = open_board(request_and_approval())
  tab.click("Start #102")
  saved = saved_text(tab)
  tab.click("Start over")
  tab.click(each(fresh_boards))
  expect tab.count(css("dialog")) == 1
  expect tab.has_text(css("dialog"), "2 cards would go. #102 (L9) is still underway.")
  if each(true, false) { tab.click("Cancel") } else { tab.press("escape") }
  expect tab.count(css("dialog")) == 0 and saved_text(tab) == saved
  tab.click("Undo")
  expect cards_in(tab, "requested") == ["#101"] and cards_in(tab, "approved") == ["#102"]
}

test "Start over asks even if nothing is underway, but not if there are no cards" {
  var board = Board(march(1))
  boards.add(edit board, :restored, [:l1], march(1), march(1))
  tab = open_board(board)
  for label in ["Start over", "Start over with an empty board"] { tab.click(label) }
  expect tab.has_text(css("dialog"), "1 card would go. None is underway.")
  tab.click("Discard the board")
  expect tab.count(css(".job")) == 0
  for label in ["Start over", "Start over with the example"] { tab.click(label) }
  expect tab.count(css("dialog")) == 0 and tab.count(css(".job")) == 9
}

test "a yes doesn't cover a job that another tab starts while the question is open" {
  (left, right) = (open_board(request_and_approval()), open_tab("/"))
  for label in ["Start over", each(fresh_boards)] { left.click(label) }
  right.click("Start #102")
  left.click("Discard the board")
  expect left.is_visible("The cards have changed in another tab, so they're kept.")
  expect right.texts(css(".tally")) == ["1", "0", "0", "1", "0"]
}

test "a tab whose board seems empty doesn't drop cards that it hasn't heard of" {
  tab = open_board(Board(march(1)))
  save_board(tab, request_and_approval(), is_heard: false)
  for label in ["Start over", "Start over with the example"] { tab.click(label) }
  expect tab.texts(css(".tally")) == ["1", "0", "1", "0", "0"]
}

test "a double click in the menu doesn't answer the question, and the shortcuts wait for it" {
  set_time_limit(120s)
  tab = open_board(request_and_approval())
  tab.click("Start over")
  tab.double_click(each(fresh_boards))
  tab.press("d")
  expect tab.texts(css(".tally")) == ["1", "0", "1", "0", "0"]
  expect tab.count(css("dialog")) == 1 and tab.texts(css("#today")) == ["Mon 1 Mar"]
}

test "the board can be emptied, brought back, and reset to the example" {
  tab = open_tab("/")
  tab.click("Next day")
  start_over(tab, "an empty board")
  expect tab.texts(css(".tally")) == ["0", "0", "0", "0", "0"]
  expect tab.is_visible("No crew is waiting.") and towns_that_are(tab, "two_paths").size == 9
  tab.click("Undo")
  expect tab.texts(css("#today")) == ["Tue 2 Mar"]
  start_over(tab, "the example")
  expect tab.texts(css("#today")) == ["Mon 1 Mar"]
  expect cards_in(tab, "approved") == ["#103", "#104", "#105"]
}
