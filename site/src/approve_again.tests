import test_tabs { BrowserTab, css, wait }
import ./helpers {
  cards_in, dates_on, give_return_day, l9_out_before_l10, march, marks_on, open_board, return_day,
  save_board, select,
}
import ./rules/board { Board }
import ./rules/helpers as boards

with test_tabs

fn offered(tab: BrowserTab) -> List<Text> { tab.texts(css("#approve-again span")) }

test "a return day for an overrun lets just the approvals that are out of its way be won back" {
  tab = open_board(l9_out_before_l10())
  for _ in 0..3 { tab.click("Next day") }
  expect cards_in(tab, "studied") == ["#102", "#103"] and offered(tab) == []
  tab.click("Change return day for #101")
  tab.type(return_day, "2027-03-05")
  tab.click("Save")
  expect tab.texts(css(".notice span")) == ["#103 could get its approval back."]
  expect cards_in(tab, "studied") == ["#102", "#103"]
  tab.click("Approve again")
  expect cards_in(tab, "approved") == ["#103", "#104"] and offered(tab) == []
  expect tab.is_visible(
    "#103 is approved again. #102 wasn't approved, because it would cut customers off."
  )

  for _ in 0..2 { tab.click("Next day") }
  expect marks_on(tab, 101)[0] == "Overrun by 1 day"
    and marks_on(tab, 103)[0] == "Approval withdrawn"
  tab.click("Restore #101")
  expect dates_on(tab, 101) == "L9 · 1–6 Mar"
    and marks_on(tab, 101) == ["Was approved to Wed 3 Mar"]
  expect offered(tab) == ["#102 and #103 could get their approvals back."]

  // #104 is withdrawn too, but its day has passed.
  tab.click("Approve again")
  expect tab.is_visible("#102 and #103 are approved again.")
  tab.reload()
  expect cards_in(tab, "approved") == ["#102", "#103"] and cards_in(tab, "studied") == ["#104"]
}

test "a card that's been given other days isn't approved again, but one with a new title is" {
  var board = Board(march(1))
  boards.add(edit board, :underway, [:l9], march(1), march(1))
  for first in [5, 10, 15] {
    boards.add(edit board, :approved, [:l10], march(first), march(first + 1))
  }

  boards.add(edit board, :studied, [:l1], march(25), march(25))
  board.next_day()
  boards.move(edit board, 101, :restored)
  boards.add(edit board, :approved, [:l9], march(6), march(6))
  tab = open_board(board)
  select(tab, 103)
  tab.click("Edit")
  tab.type("First day", "2027-03-11")
  tab.type("Last day", "2027-03-12")
  tab.click("Save")
  select(tab, 104)
  tab.click("Edit")
  tab.type("Work", "Paint towers")
  tab.click("Save")
  expect offered(tab) == ["#104 could get its approval back."]
  tab.click("Approve again")
  expect tab.is_visible(
    "#104 is approved again. #102 wasn't approved, because it would cut customers off."
  )
  expect cards_in(tab, "studied") == ["#102", "#103", "#105"]
  expect cards_in(tab, "approved") == ["#104", "#106"]
  tab.click("Undo")
  expect marks_on(tab, 104)[0] == "Approval withdrawn" and tab.is_visible("Paint towers")
}

// #102 and #103 are both withdrawn, and either could be approved alone.
fn two_withdrawn() -> Board {
  var board = Board(march(1))
  boards.add(edit board, :underway, [:l9], march(1), march(1))
  boards.add(edit board, :approved, [:l10], march(10), march(11))
  board.next_day()
  boards.move(edit board, 101, :restored)
  boards.add(edit board, :approved, [:l9], march(9), march(10))
  boards.add(edit board, :underway, [:l10], march(2), march(2))
  board.next_day()
  boards.move(edit board, 104, :restored)
  board
}

test "of two cards that can't both be won back, the sooner is, by the keyboard too" {
  tab = open_board(two_withdrawn())
  expect offered(tab) == ["#103 could get its approval back."]
  tab.press_in("Approve again", "enter")
  tab.press("enter")
  expect cards_in(tab, "approved") == ["#103"] and offered(tab) == []
  tab.press("ctrl+z")
  expect cards_in(tab, "studied") == ["#102", "#103"] and tab.is_disabled("Undo")
}

test "a card that has been moved is no longer withdrawn" {
  tab = open_board(two_withdrawn())
  select(tab, 103)
  for step in ["Back to Requested", "Study #103"] { tab.click(step) }
  expect offered(tab) == ["#102 could get its approval back."]
}

test "a board that's behind takes return days, but wins nothing back" {
  tab = open_board(l9_out_before_l10(), days_later: 7)
  give_return_day(tab, 101, "2027-03-09")
  expect cards_in(tab, "studied") == ["#102"]
  give_return_day(tab, 101, "2027-03-04")
  expect cards_in(tab, "studied") == ["#102"] and offered(tab) == []
  give_return_day(tab, 101, "2027-03-09")
  tab.click("Catch up")
  expect tab.is_visible("The board has caught up to Mon 8 Mar. #104 has lost its approval.")
  expect cards_in(tab, "approved") == ["#103"] and tab.count(css(".notice")) == 0
}

test "Approve again just after midnight is refused, even before its notice has gone" {
  tab = open_board(two_withdrawn(), days_later: 2)
  wait(15h - 10s)
  tab.reload()
  wait(15s)
  tab.click("Approve again")
  expect tab.is_visible(
    "Nothing can be approved, because the board is behind the real date. Catch up first."
  )
  expect cards_in(tab, "approved") == [] and offered(tab) == []
}

test "a tab that hasn't heard of another's approval doesn't approve a card against it" {
  var board = two_withdrawn()
  tab = open_board(board)
  boards.move(edit board, 102, :approved)
  save_board(tab, board, is_heard: false)
  tab.click("Approve again")
  expect tab.is_visible(
    "Nothing was approved again. #103 wasn't approved, because it would cut customers off."
  )
  expect cards_in(tab, "approved") == ["#102"]
}

test "a double click on Mark restored doesn't press the Approve again that takes its place" {
  set_time_limit(120s)
  tab = open_board(l9_out_before_l10())
  tab.resize(each(360, 1440), 900)
  for _ in 0..3 { tab.press("d") }
  tab.double_click("Mark #101 restored")
  wait(1s)
  expect offered(tab) == ["#102 and #103 could get their approvals back."]
  expect not tab.overflows_horizontally(css("html"))
}
