import ./drawn { drawn_boards }
import ./helpers { add, move, return_on, work }
import ./network { Line }
import ./plain

test "jobs that are harmless alone can't both be approved if they share a day" {
  var board = Board(0)
  add(edit board, :approved, [:l1], 3, 5)
  for (first, last) in [(5, 7), (1, 3), (4, 4), (0, 9)] {
    id = add(edit board, :studied, [:l2], first, last)
    expect move(edit board, id, :approved) fails :cuts_customers_off
  }

  add(edit board, :approved, [:l2], 6, 8)
  add(edit board, :approved, [:l2], 0, 2)
}

test "approval finds the one day on which three jobs meet" {
  var board = Board(0)
  add(edit board, :approved, [:l11], 0, 5)
  add(edit board, :approved, [:l12], 5, 9)
  id = add(edit board, :studied, [:l9], 2, 8)
  expect move(edit board, id, :approved) fails :cuts_customers_off
}

test "jobs that overlap this one on different days aren't added together" {
  var board = Board(0)
  add(edit board, :approved, [:l11], 0, 4)
  add(edit board, :approved, [:l12], 5, 9)
  add(edit board, :approved, [:l9], 2, 8)
}

test "a job that cuts customers off by itself is refused" {
  var board = Board(0)
  id = add(edit board, :studied, [:l1, :l2], 2, 2)
  expect move(edit board, id, :approved) fails :cuts_customers_off
}

test "work that's pending, taken back or restored doesn't stand in the way" {
  var board = Board(0)
  add(edit board, :requested, [:l1], 0, 5)
  add(edit board, :restored, [:l1], 0, 5)
  move(edit board, add(edit board, :approved, [:l1], 0, 5), :studied)
  add(edit board, :approved, [:l2], 0, 5)
}

test "a move can't skip a stage, start a job before its days, or take back a start" {
  var board = Board(0)
  expect move(edit board, add(edit board, :requested, [:l1], 0, 5), :approved) fails :out_of_order
  expect move(edit board, add(edit board, :approved, [:l1], 1, 5), :underway) fails :too_early
  expect move(edit board, add(edit board, :underway, [:l1], 0, 5), :approved) fails :out_of_order
  expect move(edit board, 7, :studied) fails :missing
}

test "days that have passed can't be approved" {
  var board = Board(0)
  id = add(edit board, :studied, [:l1], 0, 5)
  for _ in 0..6 { board.next_day() }
  expect move(edit board, id, :approved) fails :days_have_passed
}

test "a board approves nothing while it's behind the real date, and gives that as the reason" {
  var board = Board(5)
  blocked = add(edit board, :studied, [:l1, :l2], 8, 9)
  id = add(edit board, :studied, [:l1], 8, 9)
  expect board.move(blocked, :approved, 6) fails :board_is_behind
  expect board.move(id, :approved, 6) fails :board_is_behind
  expect board.move(id, :approved, each(4, 5)) succeeds
}

test "starting and restoring record the real days" {
  var board = Board(1)
  id = add(edit board, :approved, [:l1], 1, 5)
  for _ in 0..2 { board.next_day() }
  move(edit board, id, :underway)
  expect board.schedule.jobs[id].days == Span { first: 3, last: 5 }
  move(edit board, id, :restored)
  expect board.schedule.jobs[id].days == Span { first: 3, last: 3 }
}

fn stage_of(board: Board, id: Int) -> Stage { board.schedule.jobs[id].stage }

// Starts a job on the days that it's offered, on a board whose day is the real date.
fn start_early(edit board: Board, id: Int) {
  job = copy board.schedule.jobs[id]
  today = board.schedule.today
  board.start_early(job, job.early_days(today) else panic("it isn't offered any"), today)
}

test "an early start is taken when the plain model takes it, and leaves its board" (seed: u32) {
  for start in drawn_boards(seed) {
    before = start.schedule
    for job in before.listed().filter(job => job.stage == :approved) {
      if job.days.first <= before.today { continue }
      var board = copy start
      if plain.with_early_start(before, job) is some(expected) {
        start_early(edit board, job.id)
        expect board.schedule == expected
      } else {
        expect start_early(edit board, job.id) fails :cuts_customers_off
        expect board == start
      }
    }
  }
}

test "an early start is refused if any of its new days would cut customers off" {
  var board = Board(0)
  id = add(edit board, :approved, [:l9], 5, 7)
  day = each(0..=3)
  add(edit board, :approved, [:l10], day, day)
  if day <= 2 {
    expect start_early(edit board, id) fails :cuts_customers_off
  } else {
    expect start_early(edit board, id) succeeds
  }
}

test "a board starts nothing early while it's behind the real date, and gives that as the reason" {
  var board = Board(5)
  blocked = copy board.schedule.jobs[add(edit board, :approved, [:l9], 20, 22)]
  job = copy board.schedule.jobs[add(edit board, :approved, [:l1], 20, 22)]
  add(edit board, :approved, [:l10], 6, 6)
  days = Span { first: 5, last: 7 }
  expect board.start_early(blocked, days, 6) fails :board_is_behind
  expect board.start_early(job, days, 6) fails :board_is_behind
  expect board.start_early(job, days, each(4, 5)) succeeds
}

test "an early start waits for the work that's underway to be restored, even on its last day" {
  var board = Board(0)
  finishing = add(edit board, :underway, [:l10], 0, 0)
  id = add(edit board, :approved, [:l9], 1, 2)
  expect start_early(edit board, id) fails :cuts_customers_off
  move(edit board, finishing, :restored)
  expect start_early(edit board, id) succeeds
}

test "after an early start, a job's 180 days are counted from the day that it started" {
  var board = Board(0)
  id = add(edit board, :approved, [:l1], 1, 1)
  start_early(edit board, id)
  board.catch_up(179)
  expect return_on(edit board, id, 179) succeeds
  board.next_day()
  expect return_on(edit board, id, 180) fails :too_long
}

test "an early start isn't taken for a job or on days that the planner hasn't seen" {
  var board = Board(0)
  seen = copy board.schedule.jobs[add(edit board, :approved, [:l9], 5, 7)]
  match each(0..5) {
    0 => board.next_day()
    1 => board.remove(seen.id)
    2 => move(edit board, seen.id, :studied)
    3 => revise(edit board, Job { ..seen, crew: "Another crew" })
    else => start_early(edit board, seen.id)
  }

  expect board.start_early(seen, Span { first: 0, last: 2 }, 0) fails :changed_meanwhile
}

test "an overrun stays out until it's restored, and withdraws the approvals that it spoils" {
  var board = Board(0)
  late = add(edit board, :underway, [:l1], 0, 1)
  spoiled = add(edit board, :approved, [:l2], 300, 301)
  unrelated = add(edit board, :approved, [:l14], 2, 3)

  board.next_day()
  expect stage_of(board, spoiled) == :approved

  board.next_day()
  expect board.schedule.lines_out(9_000) == [:l1]
  expect stage_of(board, spoiled) == :studied and board.schedule.jobs[spoiled].failed_recheck
  expect stage_of(board, unrelated) == :approved
  expect not board.schedule.jobs[unrelated].failed_recheck
  expect move(edit board, spoiled, :approved) fails :cuts_customers_off

  move(edit board, late, :restored)
  move(edit board, spoiled, :approved)
  expect not board.schedule.jobs[spoiled].failed_recheck
}

test "if an overrun leaves room for one of two approvals, the sooner is kept" {
  var board = Board(0)
  add(edit board, :underway, [:l9], 0, 0)
  later = add(edit board, :approved, [:l11], 4, 6)
  sooner = add(edit board, :approved, [:l12], 3, 5)
  board.next_day()
  expect (stage_of(board, sooner), stage_of(board, later)) == (:approved, :studied)
}

test "a new day keeps each approval that can join those that start sooner" (seed: u32) {
  var boards = drawn_boards(seed)
  for edit board in boards {
    var expected = copy board.schedule
    expected.today += 1
    approvals = expected.listed().filter(job => job.stage == :approved)
    for job in approvals {
      expected.jobs[job.id] = Job { ..job, stage: :studied, failed_recheck: true }
    }

    for job in approvals.sorted_by(job => (job.days.first, job.id)) {
      if plain.can_be_approved(expected, job) { expected.jobs[job.id] = job }
    }

    board.next_day()
    expect board.schedule == expected
  }
}

test "catching up gives the board that going day by day does" (seed: u32) {
  for start in drawn_boards(seed) {
    var stepped = copy start
    for date in start.schedule.today..=min(start.schedule.today + 14, final_day) {
      if date > start.schedule.today { stepped.next_day() }
      var caught_up = copy start
      caught_up.catch_up(date)
      expect caught_up == stepped
    }
  }
}

test "an approval that's lost on a missed day stays lost, though it would fit by the last" {
  var board = Board(0)
  add(edit board, :underway, [:l9], 0, 0)
  add(edit board, :approved, [:l11], 2, 3)
  id = add(edit board, :approved, [:l12], 3, 9)
  board.catch_up(5)
  expect stage_of(board, id) == :studied
  expect move(edit board, id, :approved) succeeds
}

test "of two approvals that start together, the earlier request is kept" {
  var board = Board(0)
  spare = add(edit board, :requested, [:l1], 0, 0)
  add(edit board, :underway, [:l9], 0, 0)
  first = add(edit board, :approved, [:l11], 4, 6)
  second = add(edit board, :approved, [:l12], 4, 6)
  board.remove(spare)
  board.next_day()
  expect (stage_of(board, first), stage_of(board, second)) == (:approved, :studied)
}

test "an approval that's never started lapses after its last day" {
  var board = Board(0)
  id = add(edit board, :approved, [:l1], 0, 1)
  board.next_day()
  expect stage_of(board, id) == :approved
  board.next_day()
  expect stage_of(board, id) == :studied
}

test "a line that two jobs share stays out until both are restored" {
  var board = Board(0)
  ids = [add(edit board, :underway, [:l1], 0, 1), add(edit board, :underway, [:l1], 0, 1)]
  move(edit board, ids[0], :restored)
  expect board.schedule.lines_out(0) == [:l1]
  move(edit board, ids[1], :restored)
  expect board.schedule.lines_out(0) == []
}

test "each return day costs what the plain model says, and leaves its board" (seed: u32) {
  set_time_limit(120s)
  for start in drawn_boards(seed) {
    before = start.schedule
    for job in before.listed().filter(job => job.stage == :underway) {
      for day in before.today..=min(before.today + 12, final_day) {
        expected = plain.with_return_day(before, job, day)
        lost = before.listed().filter(other => other.stage != expected.jobs[other.id].stage)
        expect start.cost_of_return_day(job, day) == plain.ids(lost)
        var board = copy start
        board.change_return_day(job, day, plain.ids(lost))
        expect board.schedule == expected
      }
    }
  }
}

test "a return day is from today to the job's 180th day, and the same day changes nothing" {
  var board = Board(0)
  id = add(edit board, :underway, [:l9], 0, 5)
  board.next_day()
  before = copy board
  expect return_on(edit board, id, each(-1, 0)) fails :before_today
  expect return_on(edit board, id, 180) fails :too_long
  return_on(edit board, id, 5)
  expect board == before
  for day in [179, 1, 5] {
    return_on(edit board, id, day)
    expect board.schedule.jobs[id].days.last == day and board.schedule.jobs[id].approved_to == 5
  }
}

test "a return day isn't taken for a job or at a cost that the planner hasn't seen" {
  var board = Board(0)
  seen = copy board.schedule.jobs[add(edit board, :underway, [:l9], 0, 2)]
  spoiled = add(edit board, :approved, [:l10], 4, 5)
  expect board.change_return_day(seen, 4, []) fails :cost_has_changed
  expect board.change_return_day(seen, 3, [spoiled]) fails :cost_has_changed
  return_on(edit board, seen.id, 3)
  expect board.change_return_day(seen, 4, [spoiled]) fails :changed_meanwhile
  move(edit board, seen.id, :restored)
  expect board.change_return_day(seen, 3, []) fails :not_underway
  expect return_on(edit board, spoiled, 6) fails :not_underway
}

// Restoring one job, or all of them, leaves room for some of the approvals that they cost.
test "Approve again approves the withdrawn cards that the plain model does" (seed: u32) {
  set_time_limit(120s)
  for start in drawn_boards(seed) {
    var board = copy start
    today = start.schedule.today
    underway = start.schedule.listed().filter(job => job.stage == :underway)
    for job in underway { return_on(edit board, job.id, min(today + 12, final_day)) }
    for job in underway {
      move(edit board, job.id, :restored)
      before = board.schedule.listed()
      var expected = copy board.schedule
      plain.approve_in_turn(edit expected, before.filter(card => card.failed_recheck))
      won_back = before.filter(card => expected.jobs[card.id] != card)
      expect board.could_approve_again(today) == won_back
      var after = copy board
      expect after.approve_again(today) == won_back and after.schedule == expected
    }
  }
}

test "of two withdrawn cards that start together, the earlier request is approved again" {
  var board = Board(0)
  spare = add(edit board, :requested, [:l1], 0, 0)
  ids = [(Line.l9, Line.l10), (:l10, :l9)].map(((held, wanted)) => {
    late = add(edit board, :underway, [held], 0, 0)
    spoiled = add(edit board, :approved, [wanted], 4, 4)
    return_on(edit board, late, 4)
    move(edit board, late, :restored)
    spoiled
  })

  board.remove(spare)
  expect board.approve_again(1) fails :board_is_behind
  expect plain.ids(board.approve_again(0)) == ids[..1]
}

// Edits a job that nobody has changed since the planner saw it.
fn revise(edit board: Board, edited: Job) {
  board.revise(copy board.schedule.jobs[edited.id], edited)
}

test "new days cost a job its approval, new lines its study, and a new title nothing" {
  var board = Board(0)
  id = add(edit board, :approved, [:l1], 2, 3)
  revise(edit board, Job { ..work([:l1], 2, 3), id, title: "Renamed" })
  expect stage_of(board, id) == :approved and board.schedule.jobs[id].title == "Renamed"
  revise(edit board, Job { ..work([:l1], 2, 4), id })
  expect stage_of(board, id) == :studied
  revise(edit board, Job { ..work([:l2], 2, 4), id })
  expect stage_of(board, id) == :requested
}

test "an edit replaces the title, the crew, the lines and the days" {
  var board = Board(0)
  id = add(edit board, :requested, [:l1], 2, 3)
  edited = Job { ..work([:l4, :l5], 6, 9), id, title: "Paint towers", crew: "Painters" }
  revise(edit board, Job { ..edited, stage: :approved })
  expect board.schedule.jobs[id] == edited
}

test "a withdrawn approval is remembered until the job's outage changes" {
  var board = Board(0)
  add(edit board, :underway, [:l1], 0, 0)
  id = add(edit board, :approved, [:l2], 2, 3)
  board.next_day()
  revise(edit board, Job { ..work([:l2], 2, 3), id, title: "Renamed" })
  expect board.schedule.jobs[id].failed_recheck
  revise(edit board, Job { ..work([:l2], 2, 4), id })
  expect not board.schedule.jobs[id].failed_recheck
}

test "a job whose lines are out can't be revised or removed" {
  var board = Board(0)
  id = add(edit board, :underway, [:l1], 0, 3)
  expect revise(edit board, Job { ..work([:l2], 0, 3), id }) fails :already_started
  expect board.remove(id) fails :already_started
  move(edit board, id, :restored)
  board.remove(id)
  expect board.request(work([:l1], 0, 3)) == id + 1
}

test "a saved board that cuts someone off, or repeats an id, isn't loaded" {
  first = Job { ..work([:l1], 2, 3), id: 1, stage: :approved }
  second = Job { ..work([:l2], 3, 4), id: 2, stage: :approved }
  expect Board.from_stand_in(Saved { today: 0, jobs: [first, second], next_id: 3 }) is none
  expect Board.from_stand_in(Saved { today: 0, jobs: [first, first], next_id: 3 }) is none
  expect Board.from_stand_in(Saved { today: 0, jobs: [second], next_id: 2 }) is none
  expect Board.from_stand_in(Saved { today: 0, jobs: [second], next_id: 3 }) is not none
}

test "a job needs a line, has 180 days at most, and isn't given a first day that has passed" {
  var board = Board(9)
  id = add(edit board, :requested, [:l1], 9, 188)
  board.next_day()
  expect board.request(work([], 10, 10)) fails :no_lines
  expect board.request(work([:l1], 10, 190)) fails :too_long
  expect board.request(work([:l1], 9, 12)) fails :starts_in_the_past
  expect revise(edit board, Job { ..work([], 10, 10), id }) fails :no_lines
  expect revise(edit board, Job { ..work([:l1], 9, 189), id }) fails :too_long
  expect revise(edit board, Job { ..work([:l1], 8, 12), id }) fails :starts_in_the_past
  expect revise(edit board, Job { ..work([:l1], 9, 12), id }) succeeds
  expect revise(edit board, Job { ..work([:l1], 10, 12), id }) succeeds
}

// Whether a board that's on day 10 is loaded with this job on it.
fn is_loaded(stage: Stage, lines: [Line], first: Day, last: Day) -> Bool {
  jobs: List<Job> = [Job { ..work(lines, first, last), stage }]
  json.try_decode<Board>(json.encode(Saved { today: 10, jobs, next_id: 1 })) is not none
}

test is_loaded {
  :requested, [], 10, 10        => false
  :restored, [], 10, 10         => false
  :requested, [:l1], 10, 1_009  => false
  :studied, [:l1], 10, 190      => false
  :studied, [:l1], 10, 189      => true
  :studied, [:l1], 0, 9         => true
  :approved, [:l1], 10, 190     => false
  :approved, [:l1], 0, 9        => false
  :approved, [:l1], 0, 10       => true
  :underway, [:l1], 10, 190     => false
  :underway, [:l1], 11, 12      => false
  :underway, [:l1], 10, 12      => true
  :underway, [:l1, :l2], 10, 12 => false
  :restored, [:l1], 9, 11       => false
  :restored, [:l1], 9, 10       => true
}

test "a job that overran past the limit can be restored, and its board still loads" {
  var board = Board(0)
  id = add(edit board, :underway, [:l1], 0, 179)
  for _ in 0..200 { board.next_day() }
  move(edit board, id, :restored)
  expect board.schedule.jobs[id].days == Span { first: 0, last: 200 }
  expect json.try_decode<Board>(json.encode(board)) == board
}

test "a board that the first release saved still loads" {
  board = json.decode<Board>(
    [
      `{"today":20879,"next_id":110,"jobs":[`,
      `{"id":101,"title":"A","crew":"","lines":["l7"],"days":{"first":20876,"last":20877},`,
      `"stage":"restored","failed_recheck":false},`,
      `{"id":102,"title":"B","crew":"West","lines":["l1"],"days":{"first":20876,"last":20878},`,
      `"stage":"underway","failed_recheck":false},`,
      `{"id":103,"title":"C","crew":"East","lines":["l11"],"days":{"first":20878,"last":20884},`,
      `"stage":"approved","failed_recheck":false}]}`,
    ].join("")
  )
  expect board.schedule.listed().map(job => job.stage) == [:restored, :underway, :approved]
  expect board.schedule.lines_out(20_884) == [:l1, :l11]
}

// UpToFour lines and days, so that jobs often meet.
const booked_lines: List<Line> = [:l1, :l2, :l9, :l11, :l12]
type UpToFour = Int where 0 <= it <= 4

type Step =
  | book(line: UpToFour, after: UpToFour, extra: UpToFour)
  | advance(card: UpToFour)
  | bring_forward(card: UpToFour)
  | put_off(card: UpToFour, after: UpToFour, is_near_limit: Bool)
  | sleep

test "every board that a planner can reach is loaded as it was saved" (steps: List<Step>) {
  var board = Board(0)
  for step in steps {
    match step {
      :book(line, after, extra) => {
        first = board.schedule.today + after
        id = add(edit board, :studied, [booked_lines[line]], first, first + extra)
        move(edit board, id, :approved) catch _ { continue }
      }
      :advance(card) => {
        job = copy board.schedule.jobs.get(first_id + card) else continue
        move(edit board, job.id, Stage.all.get(Int(job.stage) + 1) else continue) catch _ {
          continue
        }
      }
      :bring_forward(card) => {
        job = copy board.schedule.jobs.get(first_id + card) else continue
        days = job.early_days(board.schedule.today) else continue
        board.start_early(job, days, board.schedule.today) catch _ { continue }
      }
      :put_off(card, after, is_near_limit) => {
        job = copy board.schedule.jobs.get(first_id + card) else continue
        if job.stage != :underway { continue }
        day = board.schedule.today + after + if is_near_limit { 178 } else { 0 }
        if day - job.days.first < 180 {
          return_on(edit board, job.id, day)
        } else {
          expect return_on(edit board, job.id, day) fails :too_long
        }
      }
      :sleep => board.next_day()
    }
  }

  expect json.try_decode<Board>(json.encode(board)) == board
}
