import random
import test_tabs { BrowserTab, css, open_tab, wait }
import ./helpers { cards_in, march, open_board, save_board, saved_text, start_over }
import ./rules/board { Board }
import ./rules/helpers as boards

with test_tabs

const fresh_boards: List<Text> = ["Start over with the example", "Start over with an empty board"]

fn two_requests() -> Board {
  var board = Board(march(1))
  boards.add(edit board, :requested, [:l1], march(8), march(8))
  boards.add(edit board, :approved, [:l9], march(1), march(3))
  board
}

test "Start over says what would go, and Cancel or Escape changes nothing" {
  tab = open_board(two_requests())
  tab.click("Start #102")
  saved = saved_text(tab)
  tab.click("Start over")
  tab.click(each(fresh_boards))
  expect tab.count(css("dialog")) == 1
  expect tab.has_text(css("dialog"), "2 cards would go. #102 (L9) is still underway.")
  if each(true, false) { tab.click("Cancel") } else { tab.press("escape") }
  expect tab.count(css("dialog")) == 0 and saved_text(tab) == saved
  tab.click("Undo")
  expect cards_in(tab, "requested") == ["#101"] and cards_in(tab, "approved") == ["#102"]
}

test "Start over asks even if nothing is underway, but not if there are no cards" {
  var board = Board(march(1))
  boards.add(edit board, :restored, [:l1], march(1), march(1))
  tab = open_board(board)
  for label in ["Start over", "Start over with an empty board"] { tab.click(label) }
  expect tab.has_text(css("dialog"), "1 card would go. None is underway.")
  tab.click("Discard the board")
  expect tab.count(css(".job")) == 0
  for label in ["Start over", "Start over with the example"] { tab.click(label) }
  expect tab.count(css("dialog")) == 0 and tab.count(css(".job")) == 9
}

test "a yes doesn't cover a job that another tab starts while the question is open" {
  (left, right) = (open_board(two_requests()), open_tab("/"))
  for label in ["Start over", each(fresh_boards)] { left.click(label) }
  right.click("Start #102")
  left.click("Discard the board")
  expect left.is_visible("The cards have changed in another tab, so they're kept.")
  expect right.texts(css(".tally")) == ["1", "0", "0", "1", "0"]
}

test "a tab whose board seems empty doesn't drop cards that it hasn't heard of" {
  tab = open_board(Board(march(1)))
  save_board(tab, two_requests(), is_heard: false)
  for label in ["Start over", "Start over with the example"] { tab.click(label) }
  expect tab.texts(css(".tally")) == ["1", "0", "1", "0", "0"]
}

test "a double click in the menu doesn't answer the question, and the shortcuts wait for it" {
  set_time_limit(120s)
  tab = open_board(two_requests())
  tab.click("Start over")
  tab.double_click(each(fresh_boards))
  tab.press("d")
  expect tab.texts(css(".tally")) == ["1", "0", "1", "0", "0"]
  expect tab.count(css("dialog")) == 1 and tab.texts(css("#today")) == ["Mon 1 Mar"]
}

test "Undo and Redo say when they take back a start, or make it again" {
  tab = open_board(two_requests())
  tab.click("Start #102")
  tab.click("Undo")
  expect cards_in(tab, "approved") == ["#102"]
  expect tab.is_visible("#102 (L9) is no longer underway.")
  tab.click("Redo")
  expect tab.is_visible("#102 (L9) is underway again.")
}

// Such as "#102 (L9)", for each card that's underway.
fn underway(tab: BrowserTab) -> List<Text> {
  lines = tab.texts(css("#stage-underway .when b"))
  codes = cards_in(tab, "underway")
  List.filled_by(codes.size, at => "{codes[at]} ({lines[at]})")
}

fn expect_true_news(tab: BrowserTab, key: Str) {
  wait(15s)  // Earlier news goes.
  before = underway(tab)
  tab.press(key)
  after = underway(tab)
  news = tab.texts(css(".toast")).join(" ")
  (ended, resumed) = news.cut_text("no longer underway.")
  for job in before + after {
    expect (resumed is not none and ended.contains(job)) == not after.has(job)
    expect (resumed else news).contains(job) == not before.has(job)
  }

  expect news.is_empty() == (before == after)
}

fn make_a_change(tab: BrowserTab, edit rng: random.Rng) {
  card = "#{101 + rng.below(3)}"
  match rng.below(8) {
    0 => tab.click("Next day")
    1 => start_over(tab, if rng.below(2) == 0 { "the example" } else { "an empty board" })
    else => if cards_in(tab, "approved").has(card) {
      tab.click("Start {card}")
    } else if cards_in(tab, "underway").has(card) {
      tab.click("Restore {card}")
    }
  }
}

// The example's #102 is underway too, but it's another job.
test "Undo and Redo name just the jobs that stop or start being underway" {
  set_time_limit(120s)
  var board = Board(march(1))
  boards.add(edit board, :underway, [:l14], march(1), march(1))
  boards.add(edit board, :underway, [:l9, :l4], march(1), march(3))
  boards.add(edit board, :approved, [:l6], march(1), march(3))
  tab = open_board(board)
  var rng = random.new(u32(each(0..8)))
  for _ in 0..rng.below(12) {
    make_a_change(tab, edit rng)
    wait(1s)
  }

  start_over(tab, "the example")
  while tab.is_enabled("Undo") { expect_true_news(tab, "ctrl+z") }
  while tab.is_enabled("Redo") { expect_true_news(tab, "ctrl+shift+z") }
}
