import test_tabs { css }
import ./helpers { cards_in, march, open_board }
import ./rules/board { Board }
import ./rules/helpers as boards

with test_tabs

const fresh_boards: List<Text> = ["Start over with the example", "Start over with an empty board"]

fn two_requests() -> Board {
  var board = Board(march(1))
  boards.add(edit board, :requested, [:l1], march(8), march(8))
  boards.add(edit board, :approved, [:l9], march(1), march(3))
  board
}

test "Start over says what would go, and Cancel or Escape changes nothing" {
  tab = open_board(two_requests())
  tab.click("Start #102")
  saved = tab.stored(:local, "outage-board")
  tab.click("Start over")
  tab.click(each(fresh_boards))
  expect tab.count(css("dialog")) == 1
  expect tab.has_text(css("dialog"), "2 cards would go. #102 (L9) is still underway.")
  if each(true, false) { tab.click("Cancel") } else { tab.press("escape") }
  expect tab.count(css("dialog")) == 0 and tab.stored(:local, "outage-board") == saved
  tab.click("Undo")
  expect cards_in(tab, "requested") == ["#101"] and cards_in(tab, "approved") == ["#102"]
}

test "Undo and Redo say when they take back a start, or make it again" {
  tab = open_board(two_requests())
  tab.click("Start #102")
  tab.click("Undo")
  expect cards_in(tab, "approved") == ["#102"]
  expect tab.is_visible("#102 (L9) is no longer underway.")
  tab.click("Redo")
  expect tab.is_visible("#102 (L9) is underway again.")
}
