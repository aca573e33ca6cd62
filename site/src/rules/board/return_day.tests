import ../days { final_day }
import ../drawn { drawn_boards }
import ../helpers { add }
import ../plain

test "the last free day is the latest on which the plain model withdraws nothing" (seed: u32) {
  set_time_limit(120s)
  for board in drawn_boards(seed) {
    before = board.schedule
    for job in before.listed().filter(job => job.stage == :underway) {
      // No drawn job ends after these days.
      days = plain.days_from(before.today, min(before.today + 13, final_day))
      free = days.filter(day => {
        plain.with_return_day(before, job, day).jobs
          .all((id, now) => now.stage == before.jobs[id].stage)
      })

      expect last_free_day(before, job) == if free == days { none } else { free.last() }
    }
  }
}

test "an approval that begins after the job's 180th day isn't in the way of any allowed day" {
  (first, free) = each((179, some(178)), (180, none))
  var board = Board(0)
  id = add(edit board, :underway, [:l9], 0, 2)
  add(edit board, :approved, [:l10], first, 200)
  expect last_free_day(board.schedule, board.schedule.jobs[id]) == free
}
