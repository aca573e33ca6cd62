import random
import test_tabs { BrowserTab, css, open_tab, wait }
import ./helpers { cards_in, march, open_board, request_and_approval, saved_text, start_over }
import ./rules/board { Board }
import ./rules/helpers as boards

with test_tabs

test "a day can be undone and redone, and a refused move isn't a step" {
  tab = open_tab("/")
  tab.click("Approve #106")
  expect tab.is_disabled("Undo")
  tab.click("Next day")
  tab.click("Undo")
  expect tab.texts(css("#today")) == ["Mon 1 Mar"]
  expect cards_in(tab, "approved") == ["#103", "#104", "#105"]
  tab.click("Redo")
  expect cards_in(tab, "approved") == ["#103", "#105"]
}

test "Undo can't erase another tab's work" {
  (left, right) = (open_tab("/"), open_tab("/"))
  left.click("Study #108")
  expect left.is_enabled("Undo")
  right.click("Study #109")
  expect left.is_disabled("Undo")
}

test "Undo goes back 200 changes, and no further" {
  set_time_limit(120s)
  tab = open_tab("/")
  start_over(tab, "an empty board")
  for _ in 0..201 { tab.press("d") }
  for _ in 0..200 { tab.press("ctrl+z") }
  expect tab.texts(css("#today")) == ["Tue 2 Mar"] and tab.is_disabled("Undo")
}

test "Undo and Redo say when they take back a start, or make it again" {
  tab = open_board(request_and_approval())
  tab.click("Start #102")
  tab.click("Undo")
  expect cards_in(tab, "approved") == ["#102"]
  expect tab.is_visible("#102 (L9) is no longer underway.")
  tab.click("Redo")
  expect tab.is_visible("#102 (L9) is underway again.")
}

// Such as "#102 (L9)", for each card that's underway.
fn underway(tab: BrowserTab) -> List<Text> {
  lines = tab.texts(css("#stage-underway .when b"))
  codes = cards_in(tab, "underway")
  List.filled_by(codes.size, at => "{codes[at]} ({lines[at]})")
}

fn expect_true_news(tab: BrowserTab, key: Str) {
  wait(15s)  // Earlier news goes.
  before = underway(tab)
  tab.press(key)
  after = underway(tab)
  news = tab.texts(css(".toast")).join(" ")
  (ended, resumed) = news.cut_text("no longer underway.")
  for job in before + after {
    expect (resumed is not none and ended.contains(job)) == not after.has(job)
    expect (resumed else news).contains(job) == not before.has(job)
  }

  expect news.is_empty() == (before == after)
}

fn make_a_change(tab: BrowserTab, edit rng: random.Rng) {
  card = "#{101 + rng.below(3)}"
  match rng.below(8) {
    0 => tab.click("Next day")
    1 => start_over(tab, if rng.below(2) == 0 { "the example" } else { "an empty board" })
    else => if cards_in(tab, "approved").has(card) {
      tab.click("Start {card}")
    } else if cards_in(tab, "underway").has(card) {
      tab.click("Restore {card}")
    }
  }
}

// The example's #102 is underway too, but it's another job.
test "Undo and Redo name just the jobs that stop or start being underway" {
  set_time_limit(120s)
  var board = Board(march(1))
  boards.add(edit board, :underway, [:l14], march(1), march(1))
  boards.add(edit board, :underway, [:l9, :l4], march(1), march(3))
  boards.add(edit board, :approved, [:l6], march(1), march(3))
  tab = open_board(board)
  var rng = random.new(u32(each(0..8)))
  for _ in 0..rng.below(12) {
    make_a_change(tab, edit rng)
    wait(1s)
  }

  start_over(tab, "the example")
  while tab.is_enabled("Undo") { expect_true_news(tab, "ctrl+z") }
  while tab.is_enabled("Redo") { expect_true_news(tab, "ctrl+shift+z") }
}

test "Undo, while the keys are trying dates, takes back only those dates" {
  tab = open_tab("/")
  tab.click("Start #103")
  tab.press_in(css("#bar-106"), "right")
  tab.press("ctrl+z")
  expect tab.name_of(css("#bar-106")) == "#106, studied, 5–8 Mar"
  expect cards_in(tab, "underway") == ["#102", "#103"]
}

fn try_two_days_later(tab: BrowserTab) {
  tab.click(css("#bar-104"))
  for _ in 0..2 { tab.press("right") }
  expect tab.has_text(css(".timeline header"), "Trying 5–6 Mar")
}

fn is_as_it_was(tab: BrowserTab) -> Bool {
  tab.name_of(css("#bar-104")) == "#104, approved, 3–4 Mar"
    and not tab.texts(css(".toast")).any(toast => toast.contains("#104"))
}

test "the Undo and Redo buttons drop the dates that are being tried" {
  set_time_limit(120s)
  (width, height) = each((1440, 900), (1366, 768))
  tab = open_tab("/")
  tab.resize(width, height)
  for step in ["Study #108", "Study #109", "Undo"] {
    tab.click(step)
    wait(10s)
  }

  try_two_days_later(tab)
  tab.click("Undo")
  expect is_as_it_was(tab) and cards_in(tab, "studied") == ["#106", "#107", "#108"]
  try_two_days_later(tab)
  tab.click("Redo")
  expect is_as_it_was(tab) and cards_in(tab, "studied") == ["#106", "#107", "#108", "#109"]
}

test "with nothing to undo, the Undo button still drops the dates that are being tried" {
  tab = open_tab("/")
  try_two_days_later(tab)
  expect tab.is_enabled("Undo")
  tab.click("Undo")
  expect is_as_it_was(tab) and tab.is_disabled("Undo")
}

// What's saved, what's being tried, and what could be undone and redone.
fn state_of(tab: BrowserTab) -> (Text?, Text, Bool, Bool) {
  (saved_text(tab), tab.name_of(css("#bar-104")), tab.is_enabled("Undo"), tab.is_enabled("Redo"))
}

test "Undo and Redo do the same by their buttons as by their keys, at any size" {
  set_time_limit(120s)
  (width, height) = each((390, 800), (820, 1100), (1366, 768), (1920, 1080))
  var rng = random.new(width)
  (by_keys, by_buttons) = (open_tab("/"), open_tab("/", browser: "other"))
  by_buttons.resize(width, height)
  for _ in 0..8 {
    (makes_a_change, tries_dates) = (rng.chance(0.3), rng.chance(0.7))
    for tab in [by_keys, by_buttons] {
      if makes_a_change { tab.press("d") }
      if tries_dates { tab.press_in(css("#bar-104"), "right") }
    }

    (key, button) = if rng.chance(0.5) { ("ctrl+z", "Undo") } else { ("ctrl+shift+z", "Redo") }
    by_keys.press(key)
    if by_buttons.is_enabled(button) {
      if rng.chance(0.5) { by_buttons.click(button) } else { by_buttons.tap(button) }
    }

    expect state_of(by_buttons) == state_of(by_keys)
  }
}
