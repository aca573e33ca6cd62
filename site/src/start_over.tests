import test_tabs { BrowserTab, css, wait }
import ./helpers { cards_in, march, open_board }
import ./rules/board { Board }
import ./rules/helpers as boards

with test_tabs

const fresh_boards: List<Text> = ["Start over with the example", "Start over with an empty board"]

fn two_requests() -> Board {
  var board = Board(march(1))
  boards.add(edit board, :requested, [:l1], march(8), march(8))
  boards.add(edit board, :approved, [:l9], march(1), march(3))
  board
}

test "Start over says what would go, and Cancel or Escape changes nothing" {
  tab = open_board(two_requests())
  tab.click("Start #102")
  saved = tab.stored(:local, "outage-board")
  tab.click("Start over")
  tab.click(each(fresh_boards))
  expect tab.count(css("dialog")) == 1
  expect tab.has_text(css("dialog"), "2 cards would go. #102 (L9) is still underway.")
  if each(true, false) { tab.click("Cancel") } else { tab.press("escape") }
  expect tab.count(css("dialog")) == 0 and tab.stored(:local, "outage-board") == saved
  tab.click("Undo")
  expect cards_in(tab, "requested") == ["#101"] and cards_in(tab, "approved") == ["#102"]
}

test "Undo and Redo say when they take back a start, or make it again" {
  tab = open_board(two_requests())
  tab.click("Start #102")
  tab.click("Undo")
  expect cards_in(tab, "approved") == ["#102"]
  expect tab.is_visible("#102 (L9) is no longer underway.")
  tab.click("Redo")
  expect tab.is_visible("#102 (L9) is underway again.")
}

// Such as "#102 (L9)", for each card that's underway.
fn underway(tab: BrowserTab) -> List<Text> {
  lines = tab.texts(css("#stage-underway .when b"))
  codes = cards_in(tab, "underway")
  List.filled_by(codes.size, at => "{codes[at]} ({lines[at]})")
}

fn expect_true_news(tab: BrowserTab, key: Str) {
  wait(1m)  // Earlier news goes.
  before = underway(tab)
  tab.press(key)
  after = underway(tab)
  news = tab.texts(css(".toast")).join(" ")
  (ended, resumed) = news.cut_text("no longer underway.")
  for job in before + after {
    expect (resumed is not none and ended.contains(job)) == not after.has(job)
    expect (resumed else news).contains(job) == not before.has(job)
  }

  expect news.is_empty() == (before == after)
}

type Change = start(Card) | restore(Card) | next_day | start_over(with_example: Bool)
type Card = Int where 101 <= it <= 103
type Changes = List<Change> where it.size <= 6

// The example's #102 is underway too, but it's another job.
test "Undo and Redo name just the jobs that stop or start being underway" (changes: Changes) {
  set_time_limit(120s)
  var board = Board(march(1))
  boards.add(edit board, :underway, [:l14], march(1), march(1))
  boards.add(edit board, :underway, [:l9, :l4], march(1), march(3))
  boards.add(edit board, :approved, [:l6], march(1), march(3))
  tab = open_board(board)
  for change in changes + [:start_over(true)] {
    wait(1s)
    match change {
      :start(id) => if cards_in(tab, "approved").has("#{id}") { tab.click("Start #{id}") }
      :restore(id) => if cards_in(tab, "underway").has("#{id}") { tab.click("Restore #{id}") }
      :next_day => tab.click("Next day")
      :start_over(with_example) => {
        tab.click("Start over")
        tab.click(fresh_boards[if with_example { 0 } else { 1 }])
        if tab.count(css("dialog")) > 0 { tab.click(css("dialog .danger")) }
      }
    }
  }

  while tab.is_enabled("Undo") { expect_true_news(tab, "ctrl+z") }
  while tab.is_enabled("Redo") { expect_true_news(tab, "ctrl+shift+z") }
}
