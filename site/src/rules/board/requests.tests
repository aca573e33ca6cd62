import ../helpers { add, move, revise, stage_of, work }

test "a job needs a line, has 180 days at most, and isn't given a first day that has passed" {
  var board = Board(9)
  id = add(edit board, :requested, [:l1], 9, 188)
  board.next_day()
  expect board.request(work([], 10, 10)) fails :no_lines
  expect board.request(work([:l1], 10, 190)) fails :too_long
  expect board.request(work([:l1], 9, 12)) fails :starts_in_the_past
  expect revise(edit board, Job { ..work([], 10, 10), id }) fails :no_lines
  expect revise(edit board, Job { ..work([:l1], 9, 189), id }) fails :too_long
  expect revise(edit board, Job { ..work([:l1], 8, 12), id }) fails :starts_in_the_past
  expect revise(edit board, Job { ..work([:l1], 9, 12), id }) succeeds
  expect revise(edit board, Job { ..work([:l1], 10, 12), id }) succeeds
}

test "new days cost a job its approval, new lines its study, and a new title nothing" {
  var board = Board(0)
  id = add(edit board, :approved, [:l1], 2, 3)
  revise(edit board, Job { ..work([:l1], 2, 3), id, title: "Renamed" })
  expect stage_of(board, id) == :approved and board.schedule.jobs[id].title == "Renamed"
  revise(edit board, Job { ..work([:l1], 2, 4), id })
  expect stage_of(board, id) == :studied
  revise(edit board, Job { ..work([:l2], 2, 4), id })
  expect stage_of(board, id) == :requested
}

test "an edit replaces the title, the crew, the lines and the days" {
  var board = Board(0)
  id = add(edit board, :requested, [:l1], 2, 3)
  edited = Job { ..work([:l4, :l5], 6, 9), id, title: "Paint towers", crew: "Painters" }
  revise(edit board, Job { ..edited, stage: :approved })
  expect board.schedule.jobs[id] == edited
}

test "a withdrawn approval is remembered until the job's outage changes" {
  var board = Board(0)
  add(edit board, :underway, [:l1], 0, 0)
  id = add(edit board, :approved, [:l2], 2, 3)
  board.next_day()
  revise(edit board, Job { ..work([:l2], 2, 3), id, title: "Renamed" })
  expect board.schedule.jobs[id].failed_recheck
  revise(edit board, Job { ..work([:l2], 2, 4), id })
  expect not board.schedule.jobs[id].failed_recheck
}

test "a job whose lines are out can't be revised or removed" {
  var board = Board(0)
  id = add(edit board, :underway, [:l1], 0, 3)
  expect revise(edit board, Job { ..work([:l2], 0, 3), id }) fails :already_started
  expect board.remove(id) fails :already_started
  move(edit board, id, :restored)
  board.remove(id)
  expect board.request(work([:l1], 0, 3)) == id + 1
}
