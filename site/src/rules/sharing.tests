import ./board { Board }
import ./helpers { add, work }

fn suggested(board: Board, job: Job) -> List<(Int, Int, Int)> {
  shares(board.schedule, job).map(it => (it.partner.id, Int(it.days.first), it.line_days_saved))
}

test "a short job fits inside a long one, as near to its own dates as it can" {
  var board = Board(0)
  id = add(edit board, :approved, [:l12], 4, 8)
  expect suggested(board, work([:l12], 15, 16)) == [(id, 7, 2)]
  expect suggested(board, work([:l12], 0, 1)) == [(id, 4, 2)]
  expect suggested(board, work([:l12], 8, 9)) == [(id, 7, 1)]
}

test "a long job goes round a short one, but not into the past" {
  var board = Board(0)
  id = add(edit board, :requested, [:l12, :l1], 1, 2)
  expect suggested(board, work([:l12], 10, 14)) == [(id, 1, 2)]
}

test "jobs on different lines have no outage to share" {
  var board = Board(0)
  add(edit board, :approved, [:l12], 4, 8)
  expect suggested(board, work([:l11], 15, 16)) == []
}

test "jobs that already share are reported, and aren't asked to move" {
  var board = Board(0)
  id = add(edit board, :approved, [:l12], 4, 8)
  expect suggested(board, work([:l12], 5, 6)) == []
  expect already_sharing(board.schedule, work([:l12], 5, 6)).map(job => job.id) == [id]
  expect already_sharing(board.schedule, work([:l12], 9, 9)) == []
}

test "sharing isn't suggested if the two jobs' other lines would cut a town off" {
  var board = Board(0)
  add(edit board, :requested, [:l12, :l1], 4, 8)
  expect suggested(board, work([:l12, :l2], 15, 16)) == []
}

test "sharing keeps to the days on which the job's other lines are free to go" {
  var board = Board(0)
  id = add(edit board, :approved, [:l12], 4, 8)
  add(edit board, :approved, [:l1], 7, 9)
  expect suggested(board, work([:l12, :l2], 15, 16)) == [(id, 5, 2)]
}

test "restored work and overruns can't be joined" {
  var board = Board(0)
  add(edit board, :restored, [:l12], 0, 8)
  add(edit board, :underway, [:l12], 0, 0)
  expect suggested(board, work([:l12], 5, 5)).size == 1
  board.next_day()
  expect suggested(board, work([:l12], 5, 5)) == []
}

test "a request that can't be approved itself has no outage to offer" {
  var board = Board(0)
  add(edit board, :approved, [:l2], 4, 4)
  add(edit board, :requested, [:l1], 4, 8)
  expect suggested(board, work([:l1], 15, 16)) == []
}
