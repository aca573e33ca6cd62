import ../drawn { drawn_boards }
import ../helpers { add, move, return_on }
import ../plain

test "each return day costs what the plain model says, and leaves its board" (seed: u32) {
  set_time_limit(120s)
  for start in drawn_boards(seed) {
    before = start.schedule
    for job in before.listed().filter(job => job.stage == :underway) {
      for day in before.today..=min(before.today + 12, final_day) {
        expected = plain.with_return_day(before, job, day)
        lost = before.listed().filter(other => other.stage != expected.jobs[other.id].stage)
        expect start.cost_of_return_day(job, day) == plain.ids(lost)
        var board = copy start
        board.change_return_day(job, day, plain.ids(lost))
        expect board.schedule == expected
      }
    }
  }
}

test "a return day is from today to the job's 180th day, and the same day changes nothing" {
  var board = Board(0)
  id = add(edit board, :underway, [:l9], 0, 5)
  board.next_day()
  before = copy board
  expect return_on(edit board, id, each(-1, 0)) fails :before_today
  expect return_on(edit board, id, 180) fails :too_long
  return_on(edit board, id, 5)
  expect board == before
  for day in [179, 1, 5] {
    return_on(edit board, id, day)
    expect board.schedule.jobs[id].days.last == day and board.schedule.jobs[id].approved_to == 5
  }
}

test "a return day isn't taken for a job or at a cost that the planner hasn't seen" {
  var board = Board(0)
  seen = copy board.schedule.jobs[add(edit board, :underway, [:l9], 0, 2)]
  spoiled = add(edit board, :approved, [:l10], 4, 5)
  expect board.change_return_day(seen, 4, []) fails :cost_has_changed
  expect board.change_return_day(seen, 3, [spoiled]) fails :cost_has_changed
  return_on(edit board, seen.id, 3)
  expect board.change_return_day(seen, 4, [spoiled]) fails :changed_meanwhile
  move(edit board, seen.id, :restored)
  expect board.change_return_day(seen, 3, []) fails :not_underway
  expect return_on(edit board, spoiled, 6) fails :not_underway
}

test "the last free day is the latest on which the plain model withdraws nothing" (seed: u32) {
  set_time_limit(120s)
  for board in drawn_boards(seed) {
    before = board.schedule
    for job in before.listed().filter(job => job.stage == :underway) {
      // No drawn job ends after these days.
      days = plain.days_from(before.today, min(before.today + 13, final_day))
      free = days.filter(day => {
        plain.with_return_day(before, job, day).jobs
          .all((id, now) => now.stage == before.jobs[id].stage)
      })

      expect last_free_day(before, job) == if free == days { none } else { free.last() }
    }
  }
}

test "an approval that begins after the job's 180th day isn't in the way of any allowed day" {
  (first, free) = each((179, some(178)), (180, none))
  var board = Board(0)
  id = add(edit board, :underway, [:l9], 0, 2)
  add(edit board, :approved, [:l10], first, 200)
  expect last_free_day(board.schedule, board.schedule.jobs[id]) == free
}
