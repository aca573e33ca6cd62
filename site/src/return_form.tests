import test_tabs { BrowserTab, css, open_tab, wait }
import ./helpers {
  cards_in, dates_on, give_return_day, l9_out_before_l10, march, marks_on, open_board,
  open_return_form, return_day, save_board, saved_text, select,
}
import ./rules/board { Board }
import ./rules/days { final_day }
import ./rules/helpers as boards
import ./rules/job { Job }

with test_tabs

const no_cost = "This day would withdraw no approvals."

const cost_has_changed =
  "Another tab has changed which approvals this day would withdraw. Check them, and save again."

fn named(tab: BrowserTab) -> List<Text> { tab.texts(css("#cost b")) }

fn complaints(tab: BrowserTab) -> List<Text> { tab.texts(css(".mistake")) }

test "the cost is shown first, and saving withdraws just those approvals, as one step" {
  tab = open_board(l9_out_before_l10())
  saved = saved_text(tab)
  open_return_form(tab, 101)
  expect tab.value(return_day) == "2027-03-03" and tab.is_visible(no_cost)
  expect tab.is_visible("The latest return day that withdraws nothing is Thu 4 Mar.")
  tab.type(return_day, "2027-03-10")
  expect tab.texts(css("#cost li")) == ["#102 Work · L10 · 5–6 Mar", "#103 Work · L10 · 10–11 Mar"]
  tab.click("Cancel")
  expect saved_text(tab) == saved and tab.is_disabled("Undo")

  open_return_form(tab, 101)
  tab.type(return_day, "2027-03-05")
  expect named(tab) == ["#102"]
  tab.click("Save")
  expect tab.is_visible("#101 is now due back on Fri 5 Mar. #102 has lost its approval.")
  expect dates_on(tab, 101) == "L9 · 1–5 Mar" and tab.is_visible("#101, underway, 1–5 Mar")
  expect marks_on(tab, 101) == ["Was approved to Wed 3 Mar", "2,120 on one path"]
  expect marks_on(tab, 102)[..2] == ["Approval withdrawn", "Cuts off 880 with #101"]
  expect cards_in(tab, "approved") == ["#103", "#104"]
  select(tab, 102)
  expect tab.texts(css(".offer b"))[0] == "Move to 6–7 Mar"

  wait(15s)  // That news goes.
  tab.click("Undo")
  expect dates_on(tab, 101) == "L9 · 1–3 Mar" and marks_on(tab, 101) == ["880 on one path"]
  expect cards_in(tab, "approved") == ["#102", "#103", "#104"] and tab.is_disabled("Undo")

  // The job was underway all along, so there's nothing to say.
  tab.click("Redo")
  expect dates_on(tab, 101) == "L9 · 1–5 Mar" and tab.count(css(".toast")) == 0
}

test "if a return day leaves room for one of two approvals, the sooner is kept" {
  var board = Board(march(1))
  boards.add(edit board, :underway, [:l9], march(1), march(2))
  boards.add(edit board, :approved, [:l11], march(6), march(8))
  boards.add(edit board, :approved, [:l12], march(5), march(7))
  tab = open_board(board)
  open_return_form(tab, 101)
  expect tab.is_visible("The latest return day that withdraws nothing is Fri 5 Mar.")
  tab.type(return_day, "2027-03-06")
  tab.click("Save")
  expect marks_on(tab, 102) == ["Approval withdrawn", "Cuts off 3,490 with #101 and #103"]
  give_return_day(tab, 101, "2027-03-05")
  expect marks_on(tab, 101)[0] == "Was approved to Tue 2 Mar"
  expect cards_in(tab, "approved") == ["#103"] and tab.texts(css("#approve-again b")) == ["#102"]
}

test "a day that isn't allowed is refused with the reason, and stays in the form" {
  set_time_limit(120s)
  var board = Board(march(1))
  boards.add(edit board, :underway, [:l9], march(1), march(3))
  tab = open_board(board)
  tab.click("Next day")
  open_return_form(tab, 101)
  expect tab.is_visible("No allowed return day withdraws anything.")
  for (date, reason) in [
    ("", "Give a return day, with a four-digit year."),
    ("0027-03-04", "Give a return day, with a four-digit year."),
    ("2027-03-01", "The return day can't be before today, which is Tue 2 Mar."),
    ("1927-03-04", "The return day can't be before today, which is Tue 2 Mar."),
    ("2027-08-28", "A job can cover 180 days at most, and for #101 those end on Fri 27 Aug."),
  ] {
    tab.type(return_day, date)
    expect tab.is_visible("Choose a day from Tue 2 Mar to Fri 27 Aug.") and complaints(tab) == []
    tab.click("Save")
    expect complaints(tab) == [reason] and tab.value(return_day) == date
  }

  tab.type(return_day, "2027-08-27")
  tab.click("Save")
  tab.reload()
  expect dates_on(tab, 101) == "L9 · 1 Mar – 27 Aug" and tab.browser_messages() == []
  give_return_day(tab, 101, "2027-03-02")
  expect marks_on(tab, 101)[..2] == ["Due back today", "Was approved to Wed 3 Mar"]

  open_return_form(tab, 101)
  open_tab("/").click("Restore #101")
  tab.type(return_day, "2027-03-04")
  tab.click("Save")
  expect complaints(tab) == ["#101 is no longer underway, because of a change in another tab."]
  expect cards_in(tab, "restored") == ["#101"] and dates_on(tab, 101) == "L9 · 1–2 Mar"
}

test "the same day changes nothing, and another asks before a reload" {
  tab = open_board(l9_out_before_l10())
  give_return_day(tab, 101, "2027-03-03")
  expect tab.has_text(css(".toast"), "#101 is still due back on Wed 3 Mar.")
  expect marks_on(tab, 101) == ["880 on one path"] and tab.is_disabled("Undo")
  open_return_form(tab, 101)
  tab.type(return_day, "2027-03-04")
  tab.reload()
  expect tab.browser_messages() == ["Leave site?"]
}

test "an overrun's notice takes a return day by the keyboard, and then goes" {
  tab = open_board(l9_out_before_l10())
  for _ in 0..3 { tab.click("Next day") }
  tab.press_in("Change return day for #101", "enter")
  expect tab.is_focused(return_day) and tab.value(return_day) == "2027-03-04"
  expect tab.is_visible("No allowed return day withdraws anything.")
  tab.press("enter")
  expect marks_on(tab, 101)[0] == "Due back today" and not tab.is_visible("Mark #101 restored")
  expect tab.is_focused(css("#title-101"))
  tab.press("ctrl+z")
  expect tab.is_visible("Mark #101 restored")
}

test "an overrun that's past its 180th day has no return day to be given" {
  tab = open_board(l9_out_before_l10(), days_later: 180)
  for label in ["Catch up", "Change return day for #101", "Save"] {
    tab.click(label)
    wait(1s)
  }

  expect tab.is_visible("It has been out for over 180 days, so it can only be restored.")
  expect complaints(tab)
    == ["A job can cover 180 days at most, and for #101 those end on Fri 27 Aug."]
}

test "an overrun's notice, its study and a move back mention the return day up to the 180th day" {
  set_time_limit(120s)
  (days_later, notice, refusal) = each(
    (179, "restored or its return day is changed.", "restored or have its return day changed."),
    (180, "restored.", "restored."),
  )

  tab = open_board(l9_out_before_l10(), days_later: days_later)
  tab.click("Catch up")
  expect tab.texts(css(".notice span"))
    == ["#101 has overrun. It keeps L9 out on every day ahead, until it's marked {notice}"]
  select(tab, 101)
  expect tab.texts(css("#study .verdict"))[0].ends_with("every day ahead, until it's {notice}")
  tab.press_in("Move #101", "space")
  for key in ["left", "space"] { tab.press(key) }
  expect tab.is_visible("#101 has its lines out, so it can only be {refusal}")
}

test "a day isn't saved over the one that another tab has given" {
  (left, right) = (open_board(l9_out_before_l10()), open_tab("/"))
  open_return_form(left, 101)
  left.type(return_day, "2027-03-04")
  give_return_day(right, 101, "2027-03-02")
  left.click("Save")
  expect complaints(left)
    == ["#101 has been changed in another tab. Cancel, and then change it as it is now."]
  expect left.value(return_day) == "2027-03-04" and dates_on(right, 101) == "L9 · 1–2 Mar"
}

test "if another tab changes the cost, Save is refused until the new cost has been shown" {
  var board = l9_out_before_l10()
  tab = open_board(board)
  open_return_form(tab, 101)
  tab.type(return_day, "2027-03-08")
  boards.add(edit board, :approved, [:l10], march(8), march(8))
  save_board(tab, board, is_heard: each(true, false))
  saved = saved_text(tab)
  tab.click("Save")
  expect complaints(tab) == [cost_has_changed] and named(tab) == ["#102", "#105"]
  expect saved_text(tab) == saved
  tab.click("Save")
  expect cards_in(tab, "studied") == ["#102", "#105"]
}

test "a change in another tab that leaves the cost alone is kept, and doesn't stop the save" {
  (left, right) = (open_board(l9_out_before_l10()), open_tab("/"))
  open_return_form(left, 101)
  left.type(return_day, "2027-03-05")
  select(right, 104)
  right.click("Back to Studied")
  left.click("Save")
  expect cards_in(right, "studied") == ["#102", "#104"] and dates_on(right, 101) == "L9 · 1–5 Mar"
}

test "the form and an overrun's notice fit a phone, and a double click leaves the form open" {
  set_time_limit(120s)
  var board = l9_out_before_l10()
  job = copy board.schedule.jobs[102]
  board.revise(job, Job { ..job, title: "W".repeat(80) })
  tab = open_board(board)
  tab.resize(360, 740)
  select(tab, 101)
  tab.double_click("Change return day")
  tab.type(return_day, "2027-03-10")
  expect named(tab) == ["#102", "#103"] and not tab.overflows_horizontally(css("dialog"))
  tab.click("Cancel")
  for _ in 0..3 { tab.press("d") }
  expect tab.is_visible("Change return day for #101")
    and not tab.overflows_horizontally(css("html"))
}

// #101 was approved for 1–5 March, and it's now the 3rd.
fn two_days_late() -> Board {
  var board = Board(march(1))
  boards.add(edit board, :approved, [:l9], march(1), march(5))
  boards.add(edit board, :approved, [:l10], march(30), march(31))
  boards.add(edit board, :requested, [:l9], march(20), march(21))
  for _ in 0..2 { board.next_day() }
  board
}

const two_days_short = "It started late, so it's 2 days short. Change return day to Sun 7 Mar to give it its full length."

test "a late start says how short the job is, and offers the day that gives it its full length" {
  tab = open_board(two_days_late())
  tab.click("Start #101")
  expect dates_on(tab, 101) == "L9 · 3–5 Mar"
    and tab.has_text(css(".toast"), "are on one path. {two_days_short}")
  expect tab.texts(css("#shortfall")) == [two_days_short]
  tab.reload()
  select(tab, 103)
  expect tab.texts(css(".share button")) == ["Share on 4–5 Mar"]

  open_return_form(tab, 101)
  expect tab.value(return_day) == "2027-03-07"
  tab.click("Save")
  expect dates_on(tab, 101) == "L9 · 3–7 Mar" and tab.count(css("#shortfall")) == 0
  select(tab, 103)
  expect tab.texts(css(".share button")) == ["Share on 6–7 Mar"]
  expect tab.has_text(css(".share"), "saves up to 2 days")
  for _ in 0..4 { tab.click("Next day") }
  expect marks_on(tab, 101)[..2] == ["Due back today", "Was approved to Fri 5 Mar"]
  expect cards_in(tab, "approved") == ["#102"]
}

test "the full length is offered until its day has passed, and not after a start on time" {
  tab = open_board(two_days_late())
  tab.click("Start #101")
  for _ in 0..4 { tab.click("Next day") }
  select(tab, 101)
  expect tab.texts(css("#shortfall")) == [two_days_short]
  tab.click("Next day")
  open_return_form(tab, 101)
  expect tab.value(return_day) == "2027-03-08" and tab.count(css("#shortfall")) == 0

  on_time = open_tab("/", browser: "other")
  on_time.click("Start #103")
  expect cards_in(on_time, "underway").has("#103") and on_time.count(css("#shortfall")) == 0
}

test "a late start at the calendar's end is offered no day beyond it" {
  var board = Board(final_day - 1)
  boards.add(edit board, :approved, [:l9], final_day - 1, final_day)
  board.next_day()
  tab = open_board(board)
  tab.click("Start #101")
  expect tab.texts(css("#shortfall")) == ["It started late, so it's 1 day short."]
  tab.click("Change return day")
  expect tab.value(return_day) == "9999-12-31" and tab.is_visible(no_cost)
}
