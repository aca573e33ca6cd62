import ./board { Board }
import ./drawn { drawn_cards }
import ./helpers { Sketch, add, board_of, move, work }
import ./plain { ids }

fn study_of(board: Board, job: Job) -> Study {
  study(board.schedule, job) else panic("the job has no days left")
}

test "a study splits the days wherever other work begins or ends" {
  var board = Board(0)
  first = add(edit board, :approved, [:l11], 0, 5)
  second = add(edit board, :approved, [:l12], 4, 7)
  found = study_of(board, work([:l9], 2, 9))
  expect found.periods.map(it => (it.days.first, it.days.last, ids(it.alongside)))
    == [(2, 3, [first]), (4, 5, [first, second]), (6, 7, [second]), (8, 9, [])]
  expect found.periods.map(it => it.impact.customers(:cut_off)) == [0, 880 + 2_610, 0, 0]
  expect found.periods.map(it => it.impact.customers(:one_path)) == [3_490, 0, 3_490, 880]
  expect (found.impact.customers(:cut_off), found.impact.customers(:one_path)) == (3_490, 0)
}

test "only the jobs that help to cut a town off are named" {
  var board = Board(0)
  add(edit board, :approved, [:l14], 0, 5)  // Elsewhere.
  add(edit board, :approved, [:l2], 6, 7)   // On other days.
  add(edit board, :studied, [:l2], 0, 5)    // Not approved.
  add(edit board, :approved, [:l1], 0, 1)   // On the same line.
  culprit = add(edit board, :approved, [:l2], 5, 5)
  found = study_of(board, work([:l1], 0, 5))
  expect ids(found.conflicts) == [culprit] and not found.fails_alone
}

test "a job that cuts a town off by itself blames nobody" {
  var board = Board(0)
  add(edit board, :approved, [:l1], 0, 5)
  add(edit board, :requested, [:l14], 0, 5)
  found = study_of(board, work([:l1, :l2], 0, 5))
  expect found.fails_alone and found.conflicts.is_empty() and found.rivals.is_empty()
}

test "a card isn't named just because its line runs between towns that are cut off" {
  var board = Board(0)
  inside = add(edit board, :approved, [:l10], 0, 5)
  expect study_of(board, work([:l9, :l11, :l12], 0, 5)).conflicts.is_empty()

  // Here it has a part, since Fernlea would be cut off even if L12 were back.
  edge = add(edit board, :approved, [:l12], 0, 5)
  expect ids(study_of(board, work([:l9, :l11], 0, 5)).conflicts) == [inside, edge]
}

test "a card isn't named if the towns that are cut off have another way round its line" {
  var board = Board(0)
  add(edit board, :approved, [:l6], 0, 5)
  culprit = add(edit board, :approved, [:l14], 0, 5)
  found = study_of(board, work([:l5, :l7, :l8, :l10], 0, 5))
  expect ids(found.conflicts) == [culprit] and not found.fails_alone
}

test "a request that can't be approved as well is a rival" {
  var board = Board(0)
  rival = add(edit board, :requested, [:l3], 5, 6)
  add(edit board, :requested, [:l3], 6, 7)
  add(edit board, :requested, [:l14], 0, 5)
  found = study_of(board, work([:l4], 0, 5))
  expect ids(found.rivals) == [rival] and not found.cuts_anyone_off()
}

test "a request is a rival if other work completes the cut on any one of the days that they share" {
  day = each(2..=6)
  var board = Board(0)
  add(edit board, :approved, [:l11], day, day)
  rival = add(edit board, :requested, [:l12], 3, 5)
  expect ids(study_of(board, work([:l9], 0, 9)).rivals) == if 3 <= day <= 5 { [rival] } else { [] }
}

test "days that have passed aren't studied" {
  var board = Board(0)
  add(edit board, :approved, [:l2], 0, 1)
  for _ in 0..2 { board.next_day() }
  expect not study_of(board, work([:l1], 0, 4)).cuts_anyone_off()
  expect study(board.schedule, work([:l1], 0, 1)) is none
}

test "a study agrees with approval, and its periods cover each day once" (
  sketches: List<Sketch>,
  sketch: Sketch,
) {
  board = board_of(sketches)
  job = sketch.job()
  found = study_of(board, job)
  expect found.cuts_anyone_off() == not board.schedule.has_room_for(job)
  expect found.periods.flat_map(period => period.days.each_day()) == job.days.each_day()
}

test "taking back the cards that are named clears the conflict" (
  sketches: List<Sketch>,
  sketch: Sketch,
) {
  var board = board_of(sketches)
  job = sketch.job()
  found = study_of(board, job)
  for other in found.conflicts { move(edit board, other.id, :studied) }
  expect board.schedule.has_room_for(job) == not found.fails_alone
}

test "the worst day has the most cut off, or else the most on one path" {
  var board = Board(0)
  add(edit board, :approved, [:l8], 2, 3)
  add(edit board, :approved, [:l2], 6, 7)
  expect study_of(board, work([:l1], 0, 5)).worst_day() == 2
  expect study_of(board, work([:l1], 0, 9)).worst_day() == 6
}

fn figures(impact: Impact) -> (Int, Int) {
  (impact.customers(:cut_off), impact.customers(:one_path))
}

test "each card's figures, periods and worst day agree with a count of its days" (seed: u32) {
  for (others, job) in drawn_cards(seed) {
    days = plain.days_left(job, others.today)
    found = study(others, job) else {
      expect days.is_empty()
      continue
    }

    expect figures(found.impact) == plain.figures(others, job, days)
    expect found.periods.flat_map(period => period.days.each_day()) == days
    for period in found.periods {
      for day in period.days.each_day() {
        expect period.alongside == plain.working(others, day)
        expect figures(period.impact) == plain.figures(others, job, [day])
      }
    }

    each_days = days.map(day => plain.figures(others, job, [day]))
    expect some(found.worst_day() - days[0]) == each_days.find_where(it => it == each_days.max())
  }
}

test "each card's rivals are the requests that it couldn't go with on some day" (seed: u32) {
  for (others, job) in drawn_cards(seed) {
    found = study(others, job) else continue
    has_overrun = job.days.last < others.today
    last = if has_overrun { others.today + 20 } else { job.days.last }
    days = plain.days_from(max(job.days.first, others.today), last)
    expect found.rivals == plain.rivals(others, job.lines, days)
  }
}

// Tries the line with every choice of the others that are out, to see if it ever makes a
// difference.
fn ever_matters(line: Line, own: [Line], out: [Line]) -> Bool {
  rest = Line.all.filter(other => out.has(other))
  plain.days_from(0, (1 << rest.size) - 1).any(bits => {
    chosen = own + rest.filter(other => ((bits >> (rest.find(other) else 0)) & 1) == 1)
    cut_off_by(chosen + [line]).size > cut_off_by(chosen).size
  })
}

test "a card is named exactly when one of its lines has a part in a cut" (seed: u32) {
  for (others, job) in drawn_cards(seed) {
    found = study(others, job) else continue
    days = plain.days_left(job, others.today)
    expect found.conflicts == others.listed().filter(other => days.any(day => {
      plain.working(others, day).has(other)
        and other.lines.any(line => ever_matters(line, job.lines, plain.out_on(others, day)))
    }))
  }
}

test "without the cards that are named, a job cuts off only what it does by itself" (seed: u32) {
  for (others, job) in drawn_cards(seed) {
    found = study(others, job) else continue
    var rest = copy others
    for other in found.conflicts { rest.jobs.swap_remove(other.id) }
    for day in plain.days_left(job, others.today) {
      expect cut_off_by(plain.out_on(rest, day) + job.lines) == cut_off_by(job.lines)
    }
  }
}
