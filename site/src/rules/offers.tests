import ./board { Board }
import ./helpers { Sketch, add, board_of, work }

fn offered(board: Board, job: Job) -> List<(OfferKind, Int, Int)> {
  offers(board.schedule, job).map(offer => (offer.kind, Int(offer.days.first), offer.on_one_path))
}

test "a job in conflict is offered the nearest dates on each side" {
  var board = Board(0)
  add(edit board, :approved, [:l2], 5, 8)
  expect offered(board, work([:l1], 6, 7)) == [(:earlier, 3, 1_240), (:later, 9, 1_240)]
}

test "no offer begins in the past, and one may be a long way ahead" {
  var board = Board(0)
  for first in 1..700 by 175 { add(edit board, :approved, [:l2], first, first + 174) }
  expect offered(board, work([:l1], 6, 7)) == [(:later, 701, 1_240)]
}

test "offers keep clear of other requests" {
  var board = Board(0)
  add(edit board, :approved, [:l2], 0, 4)
  add(edit board, :requested, [:l2], 5, 6)
  expect offered(board, work([:l1], 2, 3)) == [(:later, 7, 1_240)]
}

test "a job that's clear is offered other dates only if fewer would be on one path" {
  var board = Board(0)
  add(edit board, :approved, [:l8], 0, 4)
  expect offered(board, work([:l1], 3, 4)) == [(:quieter, 5, 1_240)]
  expect offered(board, work([:l1], 8, 9)) == []
}

test "a job whose days have passed is offered today" {
  expect offered(Board(9), work([:l1], 2, 3)) == [(:later, 9, 1_240)]
}

test "nothing is offered while an overrun is in the way, or if the job fails alone" {
  var board = Board(0)
  add(edit board, :underway, [:l2], 0, 0)
  board.next_day()
  expect offered(board, work([:l1], 2, 3)) == []
  expect offered(board, work([:l3, :l4], 2, 3)) == []
}

test "a job in conflict gets an offer if any dates work" (sketches: List<Sketch>, sketch: Sketch) {
  others = copy board_of(sketches).schedule
  job = sketch.job()
  if others.has_room_for(job) { return }
  any_work = Span { first: 0, last: 20 }.each_day().any(first => {
    others.has_room_for(work(job.lines, first, first + sketch.extra_days))
  })

  expect offers(others, job).is_empty() == not any_work
}
