import ../drawn { drawn_boards }
import ../helpers { add, move, stage_of }
import ../plain

test "an overrun stays out until it's restored, and withdraws the approvals that it spoils" {
  var board = Board(0)
  late = add(edit board, :underway, [:l1], 0, 1)
  spoiled = add(edit board, :approved, [:l2], 300, 301)
  unrelated = add(edit board, :approved, [:l14], 2, 3)

  board.next_day()
  expect stage_of(board, spoiled) == :approved

  board.next_day()
  expect board.schedule.lines_out(9_000) == [:l1]
  expect stage_of(board, spoiled) == :studied and board.schedule.jobs[spoiled].failed_recheck
  expect stage_of(board, unrelated) == :approved
  expect not board.schedule.jobs[unrelated].failed_recheck
  expect move(edit board, spoiled, :approved) fails :cuts_customers_off

  move(edit board, late, :restored)
  move(edit board, spoiled, :approved)
  expect not board.schedule.jobs[spoiled].failed_recheck
}

test "if an overrun leaves room for one of two approvals, the sooner is kept" {
  var board = Board(0)
  add(edit board, :underway, [:l9], 0, 0)
  later = add(edit board, :approved, [:l11], 4, 6)
  sooner = add(edit board, :approved, [:l12], 3, 5)
  board.next_day()
  expect (stage_of(board, sooner), stage_of(board, later)) == (:approved, :studied)
}

test "a new day keeps each approval that can join those that start sooner" (seed: u32) {
  var boards = drawn_boards(seed)
  for edit board in boards {
    var expected = copy board.schedule
    expected.today += 1
    approvals = expected.listed().filter(job => job.stage == :approved)
    for job in approvals {
      expected.jobs[job.id] = Job { ..job, stage: :studied, failed_recheck: true }
    }

    for job in approvals.sorted_by(job => (job.days.first, job.id)) {
      if plain.can_be_approved(expected, job) { expected.jobs[job.id] = job }
    }

    board.next_day()
    expect board.schedule == expected
  }
}

test "catching up gives the board that going day by day does" (seed: u32) {
  for start in drawn_boards(seed) {
    var stepped = copy start
    for date in start.schedule.today..=min(start.schedule.today + 14, final_day) {
      if date > start.schedule.today { stepped.next_day() }
      var caught_up = copy start
      caught_up.catch_up(date)
      expect caught_up == stepped
    }
  }
}

test "an approval that's lost on a missed day stays lost, though it would fit by the last" {
  var board = Board(0)
  add(edit board, :underway, [:l9], 0, 0)
  add(edit board, :approved, [:l11], 2, 3)
  id = add(edit board, :approved, [:l12], 3, 9)
  board.catch_up(5)
  expect stage_of(board, id) == :studied
  expect move(edit board, id, :approved) succeeds
}

test "of two approvals that start together, the earlier request is kept" {
  var board = Board(0)
  spare = add(edit board, :requested, [:l1], 0, 0)
  add(edit board, :underway, [:l9], 0, 0)
  first = add(edit board, :approved, [:l11], 4, 6)
  second = add(edit board, :approved, [:l12], 4, 6)
  board.remove(spare)
  board.next_day()
  expect (stage_of(board, first), stage_of(board, second)) == (:approved, :studied)
}

test "an approval that's never started lapses after its last day" {
  var board = Board(0)
  id = add(edit board, :approved, [:l1], 0, 1)
  board.next_day()
  expect stage_of(board, id) == :approved
  board.next_day()
  expect stage_of(board, id) == :studied
}
