import ./board { Board }
import ./days { final_day }
import ./drawn { drawn_cards }
import ./helpers { Sketch, add, board_of, work }
import ./job { Stage }
import ./plain

fn offered(board: Board, job: Job) -> List<(OfferKind, Int, Int)> {
  offers(board.schedule, job).map(offer => (offer.kind, Int(offer.days.first), offer.on_one_path))
}

test "a job in conflict is offered the nearest dates on each side" {
  var board = Board(0)
  add(edit board, :approved, [:l2], 5, 8)
  expect offered(board, work([:l1], 6, 7)) == [(:earlier, 3, 1_240), (:later, 9, 1_240)]
}

test "no offer begins in the past, and one may be a long way ahead" {
  var board = Board(0)
  for first in 1..700 by 175 { add(edit board, :approved, [:l2], first, first + 174) }
  expect offered(board, work([:l1], 6, 7)) == [(:later, 701, 1_240)]
}

test "offers keep clear of other requests" {
  var board = Board(0)
  add(edit board, :approved, [:l2], 0, 4)
  add(edit board, :requested, [:l2], 5, 6)
  expect offered(board, work([:l1], 2, 3)) == [(:later, 7, 1_240)]
}

test "if all the dates that work clash with a request, they're offered anyway" {
  today = final_day - 5
  var board = Board(today)
  add(edit board, :approved, [:l2], today, today + 1)
  add(edit board, :requested, [:l2], today, final_day)
  expect offered(board, work([:l1], today, today + 1)) == [(:later, today + 2, 1_240)]
}

test "the nearest dates may be inside other work, which already blocks the rival" {
  var board = Board(0)
  add(edit board, :approved, [:l1], 3, 4)
  add(edit board, :requested, [:l2], 0, 9)
  expect offered(board, work([:l1], 0, 0)) == [(:later, 3, 1_240)]
  expect offered(board, work([:l1], 6, 6)) == [(:earlier, 4, 1_240), (:later, 10, 1_240)]
}

test "a job that's clear is offered other dates only if fewer would be on one path" {
  var board = Board(0)
  add(edit board, :approved, [:l8], 0, 4)
  expect offered(board, work([:l1], 3, 4)) == [(:quieter, 5, 1_240)]
  expect offered(board, work([:l1], 8, 9)) == []
}

test "a job whose days have passed is offered today" {
  expect offered(Board(9), work([:l1], 2, 3)) == [(:later, 9, 1_240)]
}

test "a job that has started is offered nothing" {
  expect offered(Board(9), Job { ..work([:l1], 2, 3), stage: each(Stage.underway, :restored) })
    == []
}

test "nothing is offered while an overrun is in the way, or if the job fails alone" {
  var board = Board(0)
  add(edit board, :underway, [:l2], 0, 0)
  board.next_day()
  expect offered(board, work([:l1], 2, 3)) == []
  expect offered(board, work([:l3, :l4], 2, 3)) == []
}

test "a job in conflict gets an offer if any dates work" (sketches: List<Sketch>, sketch: Sketch) {
  others = copy board_of(sketches).schedule
  job = sketch.job()
  if others.has_room_for(job) { return }
  any_work = Span { first: 0, last: 20 }.each_day().any(first => {
    others.has_room_for(work(job.lines, first, first + sketch.extra_days))
  })

  expect offers(others, job).is_empty() == not any_work
}

// The job on every run of days that could be approved, nearest first. Nothing that's drawn goes on
// for 20 days, so any later ones are like the last of these.
fn every_workable_move(others: Schedule, job: Job) -> List<Job> {
  extra_days = job.days.last - job.days.first
  plain.days_from(others.today, min(others.today + 20, final_day - extra_days))
    .sorted_by(first => (first - job.days.first).abs())
    .map(first => work(job.lines, first, first + extra_days))
    .filter(moved => plain.can_be_approved(others, moved))
}

fn has_rival(others: Schedule, job: Job) -> Bool {
  not plain.rivals(others, job.lines, plain.days_ahead(job, others.today)).is_empty()
}

fn exposed(others: Schedule, job: Job) -> Int {
  plain.figures(others, job, plain.days_ahead(job, others.today)).1
}

fn plain_offers(others: Schedule, job: Job) -> List<Offer> {
  moves = every_workable_move(others, job).filter(moved => moved.days != job.days)
  peaceful = moves.filter(moved => not has_rival(others, moved))
  choices = if peaceful.is_empty() { moves } else { peaceful }
  can_stay = plain.can_be_approved(others, job) and not has_rival(others, job)

  var found = List<(OfferKind, Job)>()
  if not can_stay {
    if choices.first_where(it => it.days.first < job.days.first) is some(it) {
      found.push((:earlier, copy it))
    }

    if choices.first_where(it => it.days.first > job.days.first) is some(it) {
      found.push((:later, copy it))
    }
  }

  to_beat = if can_stay { [exposed(others, job)] } else { found.map(it => exposed(others, it.1)) }
  if choices.min_by(it => exposed(others, it)) is some(best)
      and to_beat.all(it => exposed(others, best) < it) {
    found.push((:quieter, copy best))
  }

  found.map(((kind, moved)) => Offer {
    kind,
    days: moved.days,
    on_one_path: exposed(others, moved),
  })
}

test "each card's offers are those that trying every start would find" (seed: u32) {
  set_time_limit(120s)
  for (others, job) in drawn_cards(seed) {
    expect offers(others, job) == if job.has_started() { [] } else { plain_offers(others, job) }
  }
}
