import test_tabs { css, open_blank_tab, wait }
import ./helpers { cards_in, march, open_board, select }
import ./rules/board { Board }
import ./rules/helpers as boards

with test_tabs

const board_is_behind =
  "#105 can't be approved, because the board is behind the real date. Catch up first."

// L9 is due back on 3 March. If it stays out, either job on L10 would cut off Fernlea.
fn board_with_l9_out() -> Board {
  var board = Board(march(1))
  boards.add(edit board, :underway, [:l9], march(1), march(3))
  boards.add(edit board, :approved, [:l10], march(10), march(11))
  boards.add(edit board, :approved, [:l5], march(2), march(2))
  boards.add(edit board, :approved, [:l1], march(15), march(15))
  boards.add(edit board, :studied, [:l10], march(8), march(9))
  board
}

type Way = card_button | study_button | drag

test "a board that's opened a week later says so, and approves nothing" {
  set_time_limit(120s)
  tab = open_board(board_with_l9_out(), days_later: 7)
  select(tab, 105)
  match each(Way.all) {
    :card_button => tab.click("Approve #105")
    :study_button => tab.click("Approve")
    :drag => {
      tab.resize(1440, 900)
      tab.drag(css("#card-105 .when"), css("#card-102"))
    }
  }

  expect cards_in(tab, "studied") == ["#105"] and tab.is_visible(board_is_behind)
  expect tab.texts(css("#today")) == ["Mon 1 Mar"] and tab.is_disabled("Undo")
  expect tab.texts(css("#behind span")) == [
    "The board is behind. It's on Mon 1 Mar, but the real date is Mon 8 Mar. Nothing can be approved until it catches up.",
  ]
}

test "the notice shows within a minute of the device's midnight, and the calendar stays put" {
  // The clock starts just after 09:00 UTC.
  (zone, until_midnight) = each(("UTC", 15h), ("Asia/Tokyo", 6h), ("America/New_York", 20h))
  tab = open_blank_tab()
  tab.set_time_zone(zone)
  tab.visit("/")
  wait(until_midnight - 1m)
  expect tab.count(css("#behind")) == 0
  wait(110s)
  expect tab.has_text(css("#behind"), "It's on Mon 1 Mar, but the real date is Tue 2 Mar.")
  expect tab.texts(css("#today")) == ["Mon 1 Mar"]
}

test "an approval just after midnight is refused, even before the notice has shown" {
  tab = open_board(board_with_l9_out())
  wait(15h - 10s)
  tab.reload()
  wait(15s)
  expect tab.count(css("#behind")) == 0
  tab.click("Approve #105")
  expect tab.is_visible(board_is_behind) and tab.count(css("#behind")) == 1
}

test "a board that's behind allows every other move, and keeps its approvals overnight" {
  tab = open_board(board_with_l9_out(), days_later: 7)
  tab.click("Next day")
  expect cards_in(tab, "approved") == ["#102", "#103", "#104"]
  for step in ["Start #103", "Restore #101"] { tab.click(step) }
  select(tab, 104)
  tab.click("Back to Studied")
  select(tab, 105)
  for step in ["Back to Requested", "Study #105"] { tab.click(step) }
  expect tab.texts(css(".tally")) == ["0", "2", "1", "1", "1"]
}
