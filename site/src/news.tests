import test_tabs { BrowserTab, css, open_tab, wait }
import ./helpers { cards_in, march, open_board, save_board, select }
import ./rules/board { Board }
import ./rules/helpers as boards

with test_tabs

// Expects just this message, of this kind, and waits to see that it goes when it should.
fn expect_message(tab: BrowserTab, kind: Str, time: Duration, text: Str) {
  wait(time - 1s)
  expect tab.is_visible(text) and tab.count(css(".toast")) == 1
  expect tab.attribute(css(".toast"), "data-kind") == kind
  wait(2s)
  expect tab.count(css(".toast")) == 0
}

test "news of several jobs names them all, from a new day to a fresh board" {
  var board = Board(march(1))
  boards.add(edit board, :underway, [:l9], march(1), march(1))
  boards.add(edit board, :underway, [:l11], march(1), march(1))
  boards.add(edit board, :approved, [:l12], march(5), march(6))
  boards.add(edit board, :approved, [:l10], march(8), march(9))
  boards.add(edit board, :underway, [:l1], march(1), march(1))
  boards.add(edit board, :approved, [:l2], march(10), march(10))
  tab = open_board(board)
  tab.click("Next day")
  losses = [
    "#103 has lost its approval. Together with #101 and #102, it cuts off 3,490 customers in Fernlea and Gorsey.",
    "#104 has lost its approval. Together with #101, it cuts off 880 customers in Fernlea.",
    "#106 has lost its approval. Together with #105, it cuts off 1,240 customers in Alder.",
  ]
  expect_message(tab, "warning", 10s, losses.join(" "))
  expect tab.texts(css("#no-dates")) == ["No dates would work while #101 and #102 are still out."]
  expect tab.texts(css("#bar-101")) == ["L9 · out until restored"]

  tab.click("Restore #105")
  expect_message(tab, "success", 5s, "#105 is now restored.")
  tab.click("Approve again")
  expect_message(
    tab,
    "warning",
    10s,
    "#106 is approved again. #103 and #104 weren't approved, because they would cut customers off.",
  )

  for label in ["Start over", "Start over with an empty board"] { tab.click(label) }
  expect tab.is_visible("6 cards would go. #101 (L9) and #102 (L11) are still underway.")
  tab.click("Discard the board")
  expect_message(tab, "info", 5s, "This is a fresh board. Undo brings back the last one.")
  tab.click("Undo")
  expect_message(tab, "warning", 10s, "#101 (L9) and #102 (L11) are underway again.")
  tab.click("Redo")
  expect_message(tab, "warning", 10s, "#101 (L9) and #102 (L11) are no longer underway.")
}

test "a finished job's refusal, a step back and a removal each say what happened" {
  tab = open_tab("/")
  tab.press_in("Move #101", "space")
  for key in ["left", "space"] { tab.press(key) }
  expect cards_in(tab, "restored") == ["#101"]
  expect_message(tab, "error", 8s, "#101 is finished. More work needs a new request.")
  select(tab, 104)
  tab.click("Back to Studied")
  expect_message(
    tab,
    "success",
    5s,
    "#104 is back in Studied. Nobody is cut off, but 1,240 customers are on one path.",
  )
  tab.click("Remove")
  expect_message(tab, "info", 5s, "#104 is removed. Undo brings it back.")
}

test "a refusal stays for 8 seconds, Catch up's losses for 30 and Approve again for 10" {
  var board = Board(march(1))
  boards.add(edit board, :underway, [:l9], march(1), march(2))
  boards.add(edit board, :approved, [:l10], march(10), march(11))
  boards.add(edit board, :studied, [:l10], march(13), march(13))
  tab = open_board(board, days_later: 4)
  tab.click("Approve #103")
  expect_message(
    tab,
    "error",
    8s,
    "#103 can't be approved, because the board is behind the real date. Catch up first.",
  )
  tab.click("Catch up")
  expect_message(
    tab,
    "warning",
    30s,
    "The board has caught up to Fri 5 Mar. #102 has lost its approval.",
  )
  tab.click("Restore #101")
  expect_message(tab, "success", 5s, "#101 is now restored.")
  tab.click("Approve again")
  expect_message(tab, "success", 10s, "#102 is approved again.")
}

test "a new day doesn't say that a card has lost its approval, if another tab has just removed it" {
  var board = Board(march(1))
  boards.add(edit board, :underway, [:l9], march(1), march(1))
  removed = boards.add(edit board, :approved, [:l10], march(5), march(6))
  boards.add(edit board, :approved, [:l10], march(8), march(9))
  tab = open_board(board)
  board.remove(removed)
  save_board(tab, board, is_heard: false)
  tab.click("Next day")
  expect_message(
    tab,
    "warning",
    10s,
    "#103 has lost its approval. Together with #101, it cuts off 880 customers in Fernlea.",
  )
}
