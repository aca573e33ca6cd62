import test_tabs { css, open_blank_tab, wait }
import ./helpers { cards_in, dates_on, march, marks_on, open_board, save_board, select }
import ./rules/board { Board }
import ./rules/helpers as boards

with test_tabs

const board_is_behind =
  "#105 can't be approved, because the board is behind the real date. Catch up first."

// L9 is due back on 3 March. If it stays out, either job on L10 would cut off Fernlea.
fn board_with_l9_out() -> Board {
  var board = Board(march(1))
  boards.add(edit board, :underway, [:l9], march(1), march(3))
  boards.add(edit board, :approved, [:l10], march(10), march(11))
  boards.add(edit board, :approved, [:l5], march(2), march(2))
  boards.add(edit board, :approved, [:l1], march(15), march(15))
  boards.add(edit board, :studied, [:l10], march(8), march(9))
  board
}

type Way = card_button | study_button | drag

test "a board that's opened a week later says so, and approves nothing" {
  set_time_limit(120s)
  tab = open_board(board_with_l9_out(), days_later: 7)
  select(tab, 105)
  match each(Way.all) {
    :card_button => tab.click("Approve #105")
    :study_button => tab.click("Approve")
    :drag => {
      tab.resize(1440, 900)
      tab.drag(css("#card-105 .when"), css("#card-102"))
    }
  }

  expect cards_in(tab, "studied") == ["#105"] and tab.is_visible(board_is_behind)
  expect tab.texts(css("#today")) == ["Mon 1 Mar"] and tab.is_disabled("Undo")
  expect tab.texts(css("#behind span")) == [
    "The board is behind. It's on Mon 1 Mar, but the real date is Mon 8 Mar. Nothing can be approved until it catches up.",
  ]
}

test "the notice shows within a minute of the device's midnight, and the calendar stays put" {
  // The clock starts just after 09:00 UTC.
  (zone, until_midnight) = each(("UTC", 15h), ("Asia/Tokyo", 6h), ("America/New_York", 20h))
  tab = open_blank_tab()
  tab.set_time_zone(zone)
  tab.visit("/")
  wait(until_midnight - 1m)
  expect tab.count(css("#behind")) == 0
  wait(110s)
  expect tab.has_text(css("#behind"), "It's on Mon 1 Mar, but the real date is Tue 2 Mar.")
  expect tab.texts(css("#today")) == ["Mon 1 Mar"]
}

test "an approval just after midnight is refused, even before the notice has shown" {
  tab = open_board(board_with_l9_out())
  wait(15h - 10s)
  tab.reload()
  wait(15s)
  expect tab.count(css("#behind")) == 0
  tab.click("Approve #105")
  expect tab.is_visible(board_is_behind) and tab.count(css("#behind")) == 1
}

test "a board that's behind allows every other move, and keeps its approvals overnight" {
  tab = open_board(board_with_l9_out(), days_later: 7)
  tab.click("Next day")
  expect cards_in(tab, "approved") == ["#102", "#103", "#104"]
  for step in ["Start #103", "Restore #101"] { tab.click(step) }
  select(tab, 104)
  tab.click("Back to Studied")
  select(tab, 105)
  for step in ["Back to Requested", "Study #105"] { tab.click(step) }
  expect tab.texts(css(".tally")) == ["0", "2", "1", "1", "1"]
}

test "Catch up names the approvals that were lost, and is one step for Undo" {
  tab = open_board(board_with_l9_out(), days_later: 7)
  tab.click("Catch up")
  expect tab.texts(css("#today")) == ["Mon 8 Mar"] and tab.count(css("#behind")) == 0
  expect marks_on(tab, 101)[0] == "Overrun by 5 days"
  expect cards_in(tab, "studied") == ["#102", "#103", "#105"]
  expect cards_in(tab, "approved") == ["#104"]
  expect tab.is_visible(
    "The board has caught up to Mon 8 Mar. #102 and #103 have lost their approvals."
  )
  tab.click("Approve #105")
  expect tab.is_visible(
    "#105 can't be approved. Together with #101, it cuts off 880 customers in Fernlea."
  )

  tab.click("Undo")
  expect tab.texts(css("#today")) == ["Mon 1 Mar"] and tab.count(css("#behind")) == 1
  expect cards_in(tab, "approved") == ["#102", "#103", "#104"] and tab.is_disabled("Undo")
}

test "missed days can be entered one by one, and a board that's ahead has no notice" {
  var board = Board(march(1))
  boards.add(edit board, :underway, [:l9], march(1), march(3))
  boards.add(edit board, :approved, [:l10], march(10), march(11))
  boards.add(edit board, :studied, [:l1], march(15), march(15))
  tab = open_board(board)
  wait(24h * 4)
  expect tab.has_text(css("#behind"), "It's on Mon 1 Mar, but the real date is Fri 5 Mar.")
  for step in ["Next day", "Next day", "Restore #101", "Catch up"] { tab.click(step) }
  expect tab.is_visible("The board has caught up to Fri 5 Mar.")
  expect cards_in(tab, "restored") == ["#101"] and dates_on(tab, 101) == "L9 · 1–3 Mar"
  expect cards_in(tab, "approved") == ["#102"]

  tab.click("Next day")
  expect tab.texts(css("#today")) == ["Sat 6 Mar"] and tab.count(css(".notice")) == 0
  tab.click("Approve #103")
  expect cards_in(tab, "approved") == ["#102", "#103"]
}

test "a double click on Catch up doesn't restore the overrun whose notice takes its place" {
  set_time_limit(120s)
  tab = open_board(board_with_l9_out(), days_later: 7)
  tab.resize(1440, 900)
  tab.double_click("Catch up")
  wait(1s)
  expect cards_in(tab, "underway") == ["#101"] and tab.is_visible("Mark #101 restored")
}

test "after Catch up by the keyboard, a second Enter does nothing and the shortcuts still work" {
  tab = open_board(board_with_l9_out(), days_later: 7)
  tab.press_in("Catch up", "enter")
  tab.press("enter")
  expect cards_in(tab, "underway") == ["#101"] and tab.texts(css("#today")) == ["Mon 8 Mar"]
  tab.press("ctrl+z")
  expect tab.texts(css("#today")) == ["Mon 1 Mar"]
}

test "a tab that hasn't heard of another's changes catches up from the newest board" {
  var board = board_with_l9_out()
  tab = open_board(board, days_later: 7)
  boards.move(edit board, 101, :restored)
  save_board(tab, board, is_heard: false)
  tab.click("Catch up")
  expect tab.is_visible("The board has caught up to Mon 8 Mar. #103 has lost its approval.")
  expect cards_in(tab, "restored") == ["#101"]
}
