import test_tabs { BrowserTab, css, open_tab, wait }
import ./helpers {
  cards_in, dates_on, give_return_day, march, marks_on, open_board, save_board, saved_text, select,
}
import ./rules/board { Board }
import ./rules/days { Day }
import ./rules/helpers as boards
import ./rules/network { Line }

with test_tabs

// A board on 1 March, whose #101 is approved for these days.
fn board_with(line: Line, first: Day, last: Day) -> Board {
  var board = Board(march(1))
  boards.add(edit board, :approved, [line], first, last)
  board
}

fn start_early(tab: BrowserTab, id: Int, dates: Str) {
  select(tab, id)
  tab.click("Start early on {dates}")
}

fn is_offered(tab: BrowserTab, id: Int) -> Bool {
  select(tab, id)
  tab.has_text(css("#study"), "Start early")
}

test "a job that starts early begins today and keeps its length, as one step that's saved" {
  tab = open_board(board_with(:l9, march(5), march(7)))
  start_early(tab, 101, "1–3 Mar")
  expect tab.is_visible(
    "#101 is now underway. Nobody is cut off, but 880 customers are on one path."
  )
  expect cards_in(tab, "underway") == ["#101"] and dates_on(tab, 101) == "L9 · 1–3 Mar"
  expect marks_on(tab, 101) == ["Was approved to Sun 7 Mar", "880 on one path"]
  expect tab.is_visible("#101, underway, 1–3 Mar") and tab.count(css("#shortfall")) == 0

  tab.click("Undo")
  expect cards_in(tab, "approved") == ["#101"] and dates_on(tab, 101) == "L9 · 5–7 Mar"
  expect marks_on(tab, 101) == ["880 on one path"] and tab.is_disabled("Undo")

  tab.click("Redo")
  tab.reload()
  expect cards_in(tab, "underway") == ["#101"] and dates_on(tab, 101) == "L9 · 1–3 Mar"
  expect marks_on(tab, 101) == ["Was approved to Sun 7 Mar", "880 on one path"]
}

test "Start and dragging are still refused before the first day, and lead to Start early" {
  tab = open_board(board_with(:l9, march(5), march(7)))
  tab.resize(1440, 900)
  if each(true, false) {
    tab.click("Start #101")
  } else {
    tab.drag(css("#card-101 .when"), css("#stage-underway .pile"))
  }

  expect tab.is_visible(
    "#101 can't start until Fri 5 Mar. To begin it today, use Start early in its study."
  )
  expect cards_in(tab, "approved") == ["#101"] and tab.is_visible("Start early on 1–3 Mar")
  tab.click("How it works")
  expect tab.texts(css("dialog li b")).has("Start early")
}

test "an early start gives up its old days to a card that they blocked" {
  var board = board_with(:l9, march(5), march(7))
  boards.add(edit board, :studied, [:l10], march(6), march(6))
  tab = open_board(board)
  expect marks_on(tab, 102) == ["Cuts off 880 with #101"]
  start_early(tab, 101, "1–3 Mar")
  expect cards_in(tab, "studied") == ["#102"] and marks_on(tab, 102) == ["880 on one path"]
  tab.click("Approve #102")
  expect cards_in(tab, "approved") == ["#102"]
}

test "an early start is studied with the work that it joins, which stays as it is" {
  var board = Board(march(1))
  boards.add(edit board, :underway, [:l9], march(1), march(2))
  boards.add(edit board, :approved, [:l1], march(3), march(5))
  tab = open_board(board)
  tab.resize(1440, 900)
  start_early(tab, 102, "1–3 Mar")
  expect tab.texts(css(".period b")) == ["1–2 Mar", "3 Mar"]
  expect tab.texts(css(".period .result")) == ["2,120 on one path", "1,240 on one path"]
  expect cards_in(tab, "underway") == ["#101", "#102"] and dates_on(tab, 101) == "L9 · 1–2 Mar"
  tab.drag(css("#card-101 .when"), css("#stage-approved .pile"))
  expect tab.is_visible(
    "#101 has its lines out, so it can only be restored or have its return day changed."
  )
  expect cards_in(tab, "underway") == ["#101", "#102"]
}

test "a job that started early overruns its new days, and keeps its mark to the end" {
  var board = board_with(:l9, march(10), march(11))
  boards.add(edit board, :approved, [:l10], march(20), march(20))
  tab = open_board(board)
  tab.click("Next day")
  start_early(tab, 101, "2–3 Mar")
  expect dates_on(tab, 101) == "L9 · 2–3 Mar"
  for _ in 0..2 { tab.click("Next day") }
  expect marks_on(tab, 101)[..2] == ["Overrun by 1 day", "Was approved to Thu 11 Mar"]
  expect tab.has_text(css(".notice"), "until it's marked restored or its return day is changed.")
  expect marks_on(tab, 102)[0] == "Approval withdrawn"
  give_return_day(tab, 101, "2027-03-05")
  expect dates_on(tab, 101) == "L9 · 2–5 Mar" and tab.count(css("#shortfall")) == 0
  tab.click("Restore #101")
  expect dates_on(tab, 101) == "L9 · 2–4 Mar"
  expect marks_on(tab, 101) == ["Was approved to Thu 11 Mar"]
}

const catch_up_first = "the board is behind the real date. Catch up first."

test "on a board that's behind, no job starts early until it has caught up" {
  var board = board_with(:l9, march(4), march(6))
  boards.add(edit board, :approved, [:l10], march(20), march(22))
  tab = open_board(board, days_later: 4)
  start_early(tab, 102, "1–3 Mar")
  expect cards_in(tab, "approved") == ["#101", "#102"]
  expect tab.is_visible("#102 can't start early, because {catch_up_first}")
  tab.click("Start #102")
  expect tab.is_visible("#102 can't start until Sat 20 Mar, and {catch_up_first}")
  expect dates_on(tab, 102) == "L10 · 20–22 Mar" and tab.is_disabled("Undo")

  tab.click("Catch up")
  start_early(tab, 102, "5–7 Mar")
  expect tab.is_visible(
    "#102 can't start early on 5–7 Mar. Together with #101, it cuts off 880 customers in Fernlea."
  )
  for step in ["Start #101", "Restore #101"] { tab.click(step) }
  start_early(tab, 102, "5–7 Mar")
  expect cards_in(tab, "underway") == ["#102"] and dates_on(tab, 102) == "L10 · 5–7 Mar"
}

test "an early start just after midnight is refused, even before the notice has shown" {
  tab = open_board(board_with(:l9, march(10), march(11)))
  wait(15h - 10s)
  tab.reload()
  select(tab, 101)
  wait(15s)
  expect tab.count(css("#behind")) == 0
  tab.click(each("Start early on 1–2 Mar", "Start"))
  expect cards_in(tab, "approved") == ["#101"] and tab.has_text(css(".toast"), catch_up_first)
}

test "the longest job can start early" {
  tab = open_board(board_with(:l1, march(2), march(2) + 179))
  expect dates_on(tab, 101) == "L1 · 2 Mar – 28 Aug"
  start_early(tab, 101, "1 Mar – 27 Aug")
  expect cards_in(tab, "underway") == ["#101"] and dates_on(tab, 101) == "L1 · 1 Mar – 27 Aug"
}

test "only an approved job whose first day is ahead is offered an early start" {
  var board = Board(march(1))
  boards.add(edit board, :requested, [:l1], march(5), march(5))
  boards.add(edit board, :studied, [:l5], march(6), march(6))
  boards.add(edit board, :approved, [:l9], march(1), march(2))
  boards.add(edit board, :approved, [:l13], march(2), march(2))
  tab = open_board(board)
  for id in 101..=104 { expect is_offered(tab, id) == (id == 104) }
  tab.click("Next day")
  for id in 101..=104 { expect not is_offered(tab, id) }
}

test "an early start that would cut customers off is refused, and names the card in its way" {
  var board = board_with(:l9, march(5), march(7))
  if each(true, false) {
    boards.add(edit board, :underway, [:l10], march(1), march(1))
  } else {
    boards.add(edit board, :approved, [:l10], march(3), march(4))
  }

  tab = open_board(board)
  saved = saved_text(tab)
  start_early(tab, 101, "1–3 Mar")
  expect tab.is_visible(
    "#101 can't start early on 1–3 Mar. Together with #102, it cuts off 880 customers in Fernlea."
  )
  expect saved_text(tab) == saved and tab.is_disabled("Undo")
}

test "two tabs can't each start one half of a cut early" {
  var board = board_with(:l9, march(5), march(7))
  boards.add(edit board, :approved, [:l10], march(10), march(11))
  (left, right) = (open_board(board), open_tab("/"))
  select(left, 101)
  start_early(right, 102, "1–2 Mar")
  left.click("Start early on 1–3 Mar")
  expect cards_in(left, "underway") == ["#102"] and cards_in(right, "approved") == ["#101"]
}

test "a job isn't started on other days than were shown, if another tab has just moved on a day" {
  var board = board_with(:l9, march(5), march(7))
  tab = open_board(board)
  select(tab, 101)
  board.next_day()
  save_board(tab, board, is_heard: false)
  tab.click("Start early on 1–3 Mar")
  expect tab.is_visible(
    "#101 can't start early on 1–3 Mar. The board has been changed in another tab."
  )
  expect cards_in(tab, "approved") == ["#101"] and tab.is_visible("Start early on 2–4 Mar")
}

test "Start early works by keyboard, where a second Enter takes no step, and the card goes last" {
  var board = board_with(:l9, march(5), march(7))
  boards.add(edit board, :underway, [:l1], march(1), march(1))
  tab = open_board(board)
  select(tab, 101)
  tab.press_in("Start", "tab")
  expect tab.is_focused("Start early on 1–3 Mar")
  for _ in 0..2 { tab.press("enter") }
  expect cards_in(tab, "underway") == ["#102", "#101"] and tab.count(css("dialog")) == 0
  expect tab.is_focused(css("#study .actions"))
}

test "Start early fits a phone with its longest dates, and a double click takes one step" {
  set_time_limit(120s)
  var board = Board(march(300))
  boards.add(edit board, :approved, [:l9], march(310), march(340))
  tab = open_board(board)
  tab.resize(360, 740)
  select(tab, 101)
  for part in ["html", "#study .scrolls"] { expect not tab.overflows_horizontally(css(part)) }
  tab.double_click("Start early on 25 Dec 2027 – 24 Jan 2028")
  wait(1s)
  expect cards_in(tab, "underway") == ["#101"] and tab.count(css("dialog")) == 0
}
