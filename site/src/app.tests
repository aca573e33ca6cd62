import test_tabs { BrowserTab, css, open_blank_tab, open_tab, wait }
import ./helpers {
  cards_in, dates_on, lines_that_are, march, marks_on, open_board, open_return_form, return_day,
  select, verdicts,
}
import ./rules/board { Board }
import ./rules/days { final_day }
import ./rules/drawn { drawn_boards }
import ./rules/example { example_board }
import ./rules/helpers as boards
import ./rules/job { Job }
import ./rules/network { Line }
import ./rules/plain
import ./rules/schedule { Schedule }

with test_tabs

test "README.md's example runs as shown, whatever the date" {
  tab = open_blank_tab()
  wait(24h * each(0, 300))
  tab.visit("/")
  tab.click("Repair cable joint")
  expect verdicts(tab) == [
    "It can't be approved. Together with #103 and #105, it cuts off 3,490 customers in Fernlea and Gorsey.",
  ]
  expect lines_that_are(tab, "proposed") + lines_that_are(tab, "out") == ["L9", "L11", "L12"]
  tab.click(css(".offer small", text: "Less exposed"))
  tab.click("Approve")
  expect cards_in(tab, "approved").has("#106")
  expect tab.is_visible(
    "#106 is now approved. Nobody is cut off, but 880 customers are on one path."
  )
}

test "no run of clicks and keys breaks the page" {
  set_time_limit(120s)
  open_tab("/").run_random_steps(150)
}

test "the page fits a phone, a tablet and a laptop" {
  tab = open_tab("/")
  for width in [360, 820, 1280] {
    tab.resize(width, 800)
    expect not tab.overflows_horizontally(css("html"))
    expect not tab.overflows_horizontally(css("#study"))
  }

  expect not tab.overflows_horizontally(css(".stages"))
}

test "the longest titles and crews, and a job on every line, fit each card and study" {
  set_time_limit(120s)
  var board = example_board(march(1))
  boards.add(edit board, :studied, Line.all, march(3), march(13))
  for job in board.schedule.listed().filter(job => not job.has_started()) {
    board.revise(job, Job { ..job, title: "W".repeat(80), crew: "W".repeat(40) })
  }

  tab = open_board(board)
  tab.resize(each(360, 1280), 800)
  for id in [103, 106, 109, 110] {
    select(tab, id)
    for part in ["html", ".job", "#study .scrolls"] {
      expect not tab.overflows_horizontally(css(part))
    }
  }
}

// It has two jobs that are as long as a request can be, and sixty more over three months.
test "a busy board can still be worked on" {
  set_time_limit(120s)
  var board = Board(march(1))
  for line in [Line.l6, :l10] {
    boards.add(edit board, :studied, [line], march(1), march(180))
  }

  boards.add_short_jobs(edit board, 60, 90)
  tab = open_board(board)
  expect tab.count(css(".job")) == 62
  for id in [101, 103, 102] { select(tab, id) }
  tab.click("Next day")
  expect tab.texts(css("#today")) == ["Tue 2 Mar"]
}

// slow/year.py times these steps.
test "a year's board can be worked on" {
  set_time_limit(120s)
  var board = boards.year_of_work(march(1))
  boards.add(edit board, :requested, [:l12], march(11), march(11) + 179)
  tab = open_board(board)
  expect dates_on(tab, 301) == "L12 · 11 Mar – 6 Sep"
  tab.click("Approve #110")
  expect marks_on(tab, 110) == ["2,150 on one path"]
  tab.click("Next day")
  expect tab.texts(css(".tally")) == ["1", "73", "127", "0", "0"]
  select(tab, 301)
  expect tab.count(css(".period")) == 100
  tab.click("Study #301")
  expect marks_on(tab, 301) == [
    "Cuts off 3,490 with #141, #171, #220 and #250",
    "Clashes with #113, #122, #143, #152, #212 and #242",
  ]
  expect tab.texts(css(".offer")) == [
    "Later Move to 13 Jan – 10 Jul 2028 15,340 on one path",
    "Less exposed Move to 28 Feb – 25 Aug 2028 All on two paths",
  ]
}

// slow/year.py times these steps too. A job on four lines stays out for as long as it may.
test "a year's board can be given a return day, and win its approvals back" {
  set_time_limit(120s)
  var board = boards.year_of_work(march(1))
  boards.add(edit board, :underway, [:l1, :l6, :l9, :l15], march(1), march(1))
  tab = open_board(board)
  approved = cards_in(tab, "approved")
  open_return_form(tab, 301)
  tab.type(return_day, "2027-08-27")
  cost = tab.texts(css("#cost b"))
  expected = plain.with_return_day(board.schedule, board.schedule.jobs[301], march(1) + 179)
  expect cost == expected.listed().filter(job => job.failed_recheck).map(job => "#{job.id}")
  expect cost.size == 18
  tab.click("Save")
  expect cards_in(tab, "approved") == approved.filter(code => not cost.has(code))
  tab.click("Restore #301")
  tab.click("Approve again")
  expect cards_in(tab, "approved") == approved
}

// slow/year.py times these steps too. Two jobs of about 180 days come after the year's work.
test "a year's board can be given an early start, or refuse one" {
  set_time_limit(120s)
  var board = boards.year_of_work(march(1))
  boards.add(edit board, :approved, [:l12], march(401), march(580))
  boards.add(edit board, :approved, [:l5], march(401), march(579))
  tab = open_board(board)
  approved = cards_in(tab, "approved")
  select(tab, 301)
  tab.click("Start early on 1 Mar – 27 Aug")
  expect tab.has_text(css(".toast"), "Together with #141, #171, #220 and #250, it cuts off 3,490")
  select(tab, 302)
  tab.click("Start early on 1 Mar – 26 Aug")
  expect cards_in(tab, "underway") == ["#302"]
  expect cards_in(tab, "approved") == approved.filter(code => code != "#302")
}

// Reads the selected card's marks, its lists of other cards, and the diagram's figures.
fn expect_true_study(tab: BrowserTab, others: Schedule, job: Job) {
  days = plain.days_left(job, others.today)
  (cut_off, on_one_path) = plain.figures(others, job, days)
  mark = if cut_off > 0 {
    "Cuts off {cut_off.with_commas()} "
  } else if on_one_path > 0 {
    "{on_one_path.with_commas()} on one path"
  } else {
    "All keep two paths"
  }

  expect marks_on(tab, job.id).any(it => it.starts_with(mark)) == not days.is_empty()

  // Unless a figure says that it's today's, it holds for all the days that the lines would be out.
  if marks_on(tab, job.id).any(it => it.starts_with(mark) and not it.ends_with(" today")) {
    has_overrun = job.stage == :underway and job.days.last < others.today
    held = if has_overrun { plain.days_from(others.today, others.today + 20) } else { days }
    expect plain.figures(others, job, held) == (cut_off, on_one_path)
  }

  worst = days.map(day => plain.figures(others, job, [day])).max() else return
  expect tab.texts(css("#day-figures dd")) == [worst.0.with_commas(), worst.1.with_commas()]
  if job.days.last < others.today { return }
  expect tab.texts(css("#rivals button"))
    == plain.rivals(others, job.lines, days).map(it => "#{it.id} Work")
}

test "on a board with a past, each card shows what a count of its days finds" {
  set_time_limit(120s)
  board = copy drawn_boards(u32(each(0..6)))[3]
  tab = open_board(board)
  for job in board.schedule.listed() {
    select(tab, job.id)
    expect_true_study(tab, board.schedule.without(job.id), job)
  }
}

test "on the calendar's last day, a request can be made but there's no next day" {
  tab = open_board(Board(final_day))
  tab.click("Next day")
  expect tab.is_visible("The calendar ends today.")
  tab.click("New request")
  expect (tab.value("First day"), tab.value("Last day")) == ("9999-12-31", "9999-12-31")
}
