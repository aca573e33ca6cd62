import random
import test_tabs { BrowserTab, css, open_tab, role, wait }
import ./helpers {
  cards_in, columns_of, dates_on, open_wide, saved_text, select, start_over, verdicts,
}

with test_tabs

// Presses a bar and moves it by some days, without letting go.
fn pull(tab: BrowserTab, id: Int, days: Int) {
  (chart, bar) = (tab.bounding_box(css(".chart")), tab.bounding_box(css("#bar-{id}")))
  (x, y) = (bar.x + 8.0 - chart.x, bar.y + 8.0 - chart.y)
  distance = F64(days) * tab.bounding_box(css("#days")).width / 28.0
  tab.point_at(css(".chart"), x, y)
  tab.pointer_down()
  for part in [0.5, 1.0] { tab.point_at(css(".chart"), x + part * distance, y) }
  wait(100ms)
}

test "a bar is studied while it's dragged, and saved when it's let go" {
  tab = open_wide()
  pull(tab, 106, 5)
  expect verdicts(tab) == [
    "Nobody is cut off. On some or all of its days, 880 customers in Fernlea have only one path.",
  ]
  expect dates_on(tab, 106) == "L9 · 5–8 Mar"
  tab.pointer_up()
  expect dates_on(tab, 106) == "L9 · 10–13 Mar"
}

test "a drag that's canceled changes nothing" {
  tab = open_wide()
  pull(tab, 105, 4)
  tab.press("escape")
  tab.pointer_up()
  expect columns_of(tab, "#bar-105") == (7, 11)
  expect cards_in(tab, "approved").has("#105") and tab.is_disabled("Undo")
}

// Moves the pointer to the middle of one of the 28 columns, at the height of a job's row.
fn point_at_column(tab: BrowserTab, column: Int, id: Int) {
  (chart, days) = (tab.bounding_box(css(".chart")), tab.bounding_box(css("#days")))
  x = days.x - chart.x + (F64(column) - 0.5) * days.width / 28.0
  tab.point_at(css(".chart"), x, tab.bounding_box(css("#row-{id}")).y + 12.0 - chart.y)
  wait(100ms)
}

test "a drag that's canceled stays canceled when the mouse moves on, and a new one works" {
  tab = open_wide()
  pull(tab, 104, 2)
  tab.press(each("escape", "ctrl+z"))
  point_at_column(tab, 8, 104)
  tab.pointer_up()
  expect dates_on(tab, 104) == "L2 · 3–4 Mar" and cards_in(tab, "approved").has("#104")
  expect tab.is_disabled("Undo") and tab.count(css(".toast")) == 0

  pull(tab, 104, 2)
  tab.pointer_up()
  expect dates_on(tab, 104) == "L2 · 5–6 Mar" and cards_in(tab, "studied").has("#104")
  expect tab.has_text(css(".toast"), "#104 has moved to 5–6 Mar")
}

test "a bar stops at today, and one that has started doesn't move" {
  tab = open_wide()
  pull(tab, 104, -6)
  tab.pointer_up()
  expect dates_on(tab, 104) == "L2 · 1–2 Mar"
  expect cards_in(tab, "studied").has("#104")
  pull(tab, 102, 3)
  tab.pointer_up()
  expect dates_on(tab, 102) == "L1 · 27 Feb – 1 Mar"
}

test "the arrow keys try dates, Escape cancels and Enter keeps them" {
  tab = open_wide()
  tab.press_in(css("#bar-107"), "right")
  tab.press("escape")
  for _ in 0..2 { tab.press("left") }
  expect dates_on(tab, 107) == "L4 · 12–15 Mar"
  tab.press("enter")
  expect dates_on(tab, 107) == "L4 · 10–13 Mar"
}

test "Approve goes by the dates that the keys have moved to" {
  tab = open_wide()
  for _ in 0..3 { tab.press_in(css("#bar-106"), "right") }
  tab.click("Approve")
  expect dates_on(tab, 106) == "L9 · 8–11 Mar" and cards_in(tab, "approved").has("#106")
}

test "the keys can't push a bar off the chart" {
  tab = open_wide()
  for _ in 0..10 { tab.press_in(css("#bar-109"), "right") }
  tab.press("enter")
  expect dates_on(tab, 109) == "L12 · 26–27 Mar"
}

test "a drag keeps to its own job, even if a key selects another meanwhile" {
  tab = open_wide()
  pull(tab, 107, -2)
  tab.press("d")
  bar = tab.bounding_box(css("#bar-107"))
  chart = tab.bounding_box(css(".chart"))
  tab.point_at(css(".chart"), bar.x + 8.0 - chart.x + 100.0, bar.y + 8.0 - chart.y)
  wait(100ms)
  tab.pointer_up()
  expect dates_on(tab, 104) == "L2 · 3–4 Mar"
  expect dates_on(tab, 107) != "L4 · 12–15 Mar"
}

test "a bar that began before today doesn't jump forward when it's pushed back" {
  tab = open_wide()
  tab.click("Next day")
  tab.press_in(css("#bar-103"), "left")
  tab.press("enter")
  expect dates_on(tab, 103) == "L11 · 1–7 Mar"
  tab.press("right")
  tab.press("enter")
  expect dates_on(tab, 103) == "L11 · 2–8 Mar"
}

test "dates that are being tried aren't kept if another tab has moved the calendar past them" {
  (left, right) = (open_tab("/"), open_tab("/"))
  for _ in 0..2 { left.press_in(css("#bar-104"), "left") }
  right.click("Next day")
  left.press_in(css("#bar-104"), "enter")
  expect left.is_visible("The first day can't be before today, which is Tue 2 Mar.")
  expect dates_on(left, 104) == "L2 · 3–4 Mar"
}

test "dates that were tried for a job that has gone don't carry over to the next bar" {
  (left, right) = (open_tab("/"), open_tab("/"))
  for _ in 0..3 { left.press_in(css("#bar-106"), "right") }
  right.click("Remove")
  left.press_in(css("#bar-107"), "right")
  left.press("enter")
  expect dates_on(left, 107) == "L4 · 13–16 Mar"
}

test "in weeks that have all passed, the keys don't send a bar off the chart to today" {
  set_time_limit(120s)
  tab = open_tab("/")
  for _ in 0..25 { tab.press("d") }
  select(tab, 106)
  for _ in 0..4 { tab.click("Earlier week") }
  tab.press_in(css("#bar-106"), "right")
  expect tab.is_focused(css("#bar-106"))
}

type Ending = escape | undo | removed | started | emptied

test "however a trial is dropped, no card has changed and the next begins afresh" {
  set_time_limit(120s)
  (left, right) = (open_tab("/"), open_tab("/"))
  left.click("Study #108")
  select(right, 103)
  for _ in 0..2 { left.press_in(css("#bar-103"), "right") }
  expect left.has_text(css(".timeline header"), "Trying 3–9 Mar")
  ending = each(Ending.all)
  match ending {
    :escape => left.press("escape")
    :undo => left.press("ctrl+z")
    :removed => right.click("Remove")
    :started => right.click("Start")
    :emptied => start_over(right, "an empty board")
  }

  expect not left.has_text(css(".timeline header"), "Trying")
  if ending is :removed | :emptied { right.click("Undo") }
  expect dates_on(left, 103) == "L11 · 1–7 Mar" and cards_in(left, "studied").has("#108")
  left.press_in(css("#bar-107"), "right")
  expect left.has_text(css(".timeline header"), "Trying 13–16 Mar")
  expect dates_on(left, 103) == "L11 · 1–7 Mar"
}

// How #104's bar is being moved when the planner cancels.
type Grip = pressed | dragged | dragged_back | over_a_tooltip | finger | keys_by_a_tooltip

fn take_hold(tab: BrowserTab, grip: Grip) {
  match grip {
    :pressed => pull(tab, 104, 0)
    :dragged | :dragged_back | :over_a_tooltip => pull(tab, 104, 2)
    :finger => {
      tab.finger_down(css("#bar-104"), 8.0, 8.0)
      wait(1s)
      tab.finger_move(css("#bar-104"), 60.0, 8.0)
    }
    :keys_by_a_tooltip => tab.press_in(css("#bar-104"), "right")
  }

  if grip == :dragged_back { point_at_column(tab, 5, 104) }
  if grip is :over_a_tooltip | :keys_by_a_tooltip {
    tab.point_at(css("#days"), 200.0, 20.0)
    wait(1s)
    expect tab.count(role(:tooltip)) == 1
  }

  expect tab.has_text(css(".timeline header"), "Trying") == (grip is not (:pressed | :dragged_back))
}

test "however a bar is held, a cancel saves nothing, undoes nothing else and lasts" {
  set_time_limit(120s)
  (grip, key) = (each(Grip.all), each("escape", "ctrl+z", "ctrl+shift+z"))
  var rng = random.new(Int(grip) * 100 + key.size)
  tab = open_wide()
  tab.click("Study #108")
  saved = saved_text(tab)
  take_hold(tab, grip)
  tab.press(key)
  for _ in 0..3 {
    if grip == :finger {
      tab.finger_move(css("#row-104"), F64(rng.between(300, 800)), 12.0)
    } else {
      point_at_column(tab, rng.between(1, 28), rng.between(103, 105))
    }

    expect tab.name_of(css("#bar-104")) == "#104, approved, 3–4 Mar"
  }

  if grip == :finger { tab.finger_up() } else if grip != :keys_by_a_tooltip { tab.pointer_up() }
  tab.focus("New request")
  expect saved_text(tab) == saved
}

test "dates that Enter keeps in the middle of a drag aren't moved again" {
  tab = open_wide()
  pull(tab, 104, 2)
  tab.press("enter")
  point_at_column(tab, 8, 104)
  tab.pointer_up()
  expect dates_on(tab, 104) == "L2 · 5–6 Mar"
}
