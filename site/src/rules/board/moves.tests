import ../drawn { drawn_boards }
import ../helpers { add, move, return_on, revise }
import ../plain

test "jobs that are harmless alone can't both be approved if they share a day" {
  var board = Board(0)
  add(edit board, :approved, [:l1], 3, 5)
  for (first, last) in [(5, 7), (1, 3), (4, 4), (0, 9)] {
    id = add(edit board, :studied, [:l2], first, last)
    expect move(edit board, id, :approved) fails :cuts_customers_off
  }

  add(edit board, :approved, [:l2], 6, 8)
  add(edit board, :approved, [:l2], 0, 2)
}

test "approval finds the one day on which three jobs meet" {
  var board = Board(0)
  add(edit board, :approved, [:l11], 0, 5)
  add(edit board, :approved, [:l12], 5, 9)
  id = add(edit board, :studied, [:l9], 2, 8)
  expect move(edit board, id, :approved) fails :cuts_customers_off
}

test "jobs that overlap this one on different days aren't added together" {
  var board = Board(0)
  add(edit board, :approved, [:l11], 0, 4)
  add(edit board, :approved, [:l12], 5, 9)
  add(edit board, :approved, [:l9], 2, 8)
}

test "a job that cuts customers off by itself is refused" {
  var board = Board(0)
  id = add(edit board, :studied, [:l1, :l2], 2, 2)
  expect move(edit board, id, :approved) fails :cuts_customers_off
}

test "work that's pending, taken back or restored doesn't stand in the way" {
  var board = Board(0)
  add(edit board, :requested, [:l1], 0, 5)
  add(edit board, :restored, [:l1], 0, 5)
  move(edit board, add(edit board, :approved, [:l1], 0, 5), :studied)
  add(edit board, :approved, [:l2], 0, 5)
}

test "a move can't skip a stage, start a job before its days, or take back a start" {
  var board = Board(0)
  expect move(edit board, add(edit board, :requested, [:l1], 0, 5), :approved) fails :out_of_order
  expect move(edit board, add(edit board, :approved, [:l1], 1, 5), :underway) fails :too_early
  expect move(edit board, add(edit board, :underway, [:l1], 0, 5), :approved) fails :out_of_order
  expect move(edit board, 7, :studied) fails :missing
}

test "days that have passed can't be approved" {
  var board = Board(0)
  id = add(edit board, :studied, [:l1], 0, 5)
  for _ in 0..6 { board.next_day() }
  expect move(edit board, id, :approved) fails :days_have_passed
}

test "a board approves nothing while it's behind the real date, and gives that as the reason" {
  var board = Board(5)
  blocked = add(edit board, :studied, [:l1, :l2], 8, 9)
  id = add(edit board, :studied, [:l1], 8, 9)
  expect board.move(blocked, :approved, 6) fails :board_is_behind
  expect board.move(id, :approved, 6) fails :board_is_behind
  expect board.move(id, :approved, each(4, 5)) succeeds
}

test "starting and restoring record the real days" {
  var board = Board(1)
  id = add(edit board, :approved, [:l1], 1, 5)
  for _ in 0..2 { board.next_day() }
  move(edit board, id, :underway)
  expect board.schedule.jobs[id].days == Span { first: 3, last: 5 }
  move(edit board, id, :restored)
  expect board.schedule.jobs[id].days == Span { first: 3, last: 3 }
}

// Starts a job on the days that it's offered, on a board whose day is the real date.
fn start_early(edit board: Board, id: Int) {
  job = copy board.schedule.jobs[id]
  today = board.schedule.today
  board.start_early(job, job.early_days(today) else panic("it isn't offered any"), today)
}

test "an early start is taken when the plain model takes it, and leaves its board" (seed: u32) {
  for start in drawn_boards(seed) {
    before = start.schedule
    for job in before.listed().filter(job => job.stage == :approved) {
      if job.days.first <= before.today { continue }
      var board = copy start
      if plain.with_early_start(before, job) is some(expected) {
        start_early(edit board, job.id)
        expect board.schedule == expected
      } else {
        expect start_early(edit board, job.id) fails :cuts_customers_off
        expect board == start
      }
    }
  }
}

test "an early start is refused if any of its new days would cut customers off" {
  var board = Board(0)
  id = add(edit board, :approved, [:l9], 5, 7)
  day = each(0..=3)
  add(edit board, :approved, [:l10], day, day)
  if day <= 2 {
    expect start_early(edit board, id) fails :cuts_customers_off
  } else {
    expect start_early(edit board, id) succeeds
  }
}

test "a board starts nothing early while it's behind the real date, and gives that as the reason" {
  var board = Board(5)
  blocked = copy board.schedule.jobs[add(edit board, :approved, [:l9], 20, 22)]
  job = copy board.schedule.jobs[add(edit board, :approved, [:l1], 20, 22)]
  add(edit board, :approved, [:l10], 6, 6)
  days = Span { first: 5, last: 7 }
  expect board.start_early(blocked, days, 6) fails :board_is_behind
  expect board.start_early(job, days, 6) fails :board_is_behind
  expect board.start_early(job, days, each(4, 5)) succeeds
}

test "an early start waits for the work that's underway to be restored, even on its last day" {
  var board = Board(0)
  finishing = add(edit board, :underway, [:l10], 0, 0)
  id = add(edit board, :approved, [:l9], 1, 2)
  expect start_early(edit board, id) fails :cuts_customers_off
  move(edit board, finishing, :restored)
  expect start_early(edit board, id) succeeds
}

test "after an early start, a job's 180 days are counted from the day that it started" {
  var board = Board(0)
  id = add(edit board, :approved, [:l1], 1, 1)
  start_early(edit board, id)
  board.catch_up(179)
  expect return_on(edit board, id, 179) succeeds
  board.next_day()
  expect return_on(edit board, id, 180) fails :too_long
}

test "an early start isn't taken for a job or on days that the planner hasn't seen" {
  var board = Board(0)
  seen = copy board.schedule.jobs[add(edit board, :approved, [:l9], 5, 7)]
  match each(0..5) {
    0 => board.next_day()
    1 => board.remove(seen.id)
    2 => move(edit board, seen.id, :studied)
    3 => revise(edit board, Job { ..seen, crew: "Another crew" })
    else => start_early(edit board, seen.id)
  }

  expect board.start_early(seen, Span { first: 0, last: 2 }, 0) fails :changed_meanwhile
}

test "a line that two jobs share stays out until both are restored" {
  var board = Board(0)
  ids = [add(edit board, :underway, [:l1], 0, 1), add(edit board, :underway, [:l1], 0, 1)]
  move(edit board, ids[0], :restored)
  expect board.schedule.lines_out(0) == [:l1]
  move(edit board, ids[1], :restored)
  expect board.schedule.lines_out(0) == []
}
