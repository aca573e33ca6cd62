import ./helpers { add }

test "jobs that are harmless alone can't both be approved if they share a day" {
  var board = Board(0)
  add(edit board, :approved, [:l1], 3, 5)
  for (first, last) in [(5, 7), (1, 3), (4, 4), (0, 9)] {
    id = add(edit board, :studied, [:l2], first, last)
    expect board.move(id, :approved) fails :cuts_customers_off
  }

  add(edit board, :approved, [:l2], 6, 8)
  add(edit board, :approved, [:l2], 0, 2)
}

test "approval finds the one day on which three jobs meet" {
  var board = Board(0)
  add(edit board, :approved, [:l11], 0, 5)
  add(edit board, :approved, [:l12], 5, 9)
  id = add(edit board, :studied, [:l9], 2, 8)
  expect board.move(id, :approved) fails :cuts_customers_off
}

test "jobs that overlap this one on different days aren't added together" {
  var board = Board(0)
  add(edit board, :approved, [:l11], 0, 4)
  add(edit board, :approved, [:l12], 5, 9)
  add(edit board, :approved, [:l9], 2, 8)
}

test "a job that cuts customers off by itself is refused" {
  var board = Board(0)
  id = add(edit board, :studied, [:l1, :l2], 2, 2)
  expect board.move(id, :approved) fails :cuts_customers_off
}

test "work that's pending, taken back or restored doesn't stand in the way" {
  var board = Board(0)
  add(edit board, :requested, [:l1], 0, 5)
  add(edit board, :restored, [:l1], 0, 5)
  board.move(add(edit board, :approved, [:l1], 0, 5), :studied)
  add(edit board, :approved, [:l2], 0, 5)
}

test "a card can't skip a stage, start early, or go back once it has started" {
  var board = Board(0)
  expect board.move(add(edit board, :requested, [:l1], 0, 5), :approved) fails :out_of_order
  expect board.move(add(edit board, :approved, [:l1], 1, 5), :underway) fails :too_early
  expect board.move(add(edit board, :underway, [:l1], 0, 5), :approved) fails :out_of_order
  expect board.move(7, :studied) fails :missing
}

test "days that have passed can't be approved" {
  var board = Board(6)
  expect board.move(add(edit board, :studied, [:l1], 0, 5), :approved) fails :days_have_passed
}

test "starting and restoring record the real days" {
  var board = Board(3)
  id = add(edit board, :underway, [:l1], 1, 5)
  expect board.schedule.jobs[id].days == Span { first: 3, last: 5 }
  board.move(id, :restored)
  expect board.schedule.jobs[id].days == Span { first: 3, last: 3 }
}
