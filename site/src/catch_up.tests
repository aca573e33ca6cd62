import test_tabs { css, wait }
import ./helpers { cards_in, march, open_board, select }
import ./rules/board { Board }
import ./rules/helpers as boards

with test_tabs

const board_is_behind =
  "#105 can't be approved, because the board is behind the real date. Catch up first."

// L9 is due back on 3 March. If it stays out, either job on L10 would cut off Fernlea.
fn board_with_l9_out() -> Board {
  var board = Board(march(1))
  boards.add(edit board, :underway, [:l9], march(1), march(3))
  boards.add(edit board, :approved, [:l10], march(10), march(11))
  boards.add(edit board, :approved, [:l5], march(2), march(2))
  boards.add(edit board, :approved, [:l1], march(15), march(15))
  boards.add(edit board, :studied, [:l10], march(8), march(9))
  board
}

type Way = card_button | study_button | drag

test "a board that's opened a week later says so, and approves nothing" {
  set_time_limit(120s)
  tab = open_board(board_with_l9_out(), days_later: 7)
  select(tab, 105)
  match each(Way.all) {
    :card_button => tab.click("Approve #105")
    :study_button => tab.click("Approve")
    :drag => {
      tab.resize(1440, 900)
      tab.drag(css("#card-105 .when"), css("#card-102"))
    }
  }

  expect cards_in(tab, "studied") == ["#105"] and tab.is_visible(board_is_behind)
  expect tab.texts(css("#today")) == ["Mon 1 Mar"] and tab.is_disabled("Undo")
  expect tab.texts(css("#behind span")) == [
    "The board is behind. It's on Mon 1 Mar, but the real date is Mon 8 Mar. Nothing can be approved until it catches up.",
  ]
}
