import ../helpers { add, move, return_on, work }

test "a saved board that cuts someone off, or repeats an id, isn't loaded" {
  first = Job { ..work([:l1], 2, 3), id: 1, stage: :approved }
  second = Job { ..work([:l2], 3, 4), id: 2, stage: :approved }
  expect Board.from_stand_in(Saved { today: 0, jobs: [first, second], next_id: 3 }) is none
  expect Board.from_stand_in(Saved { today: 0, jobs: [first, first], next_id: 3 }) is none
  expect Board.from_stand_in(Saved { today: 0, jobs: [second], next_id: 2 }) is none
  expect Board.from_stand_in(Saved { today: 0, jobs: [second], next_id: 3 }) is not none
}

// Whether a board that's on day 10 is loaded with this job on it.
fn is_loaded(stage: Stage, lines: [Line], first: Day, last: Day) -> Bool {
  jobs: List<Job> = [Job { ..work(lines, first, last), stage }]
  json.try_decode<Board>(json.encode(Saved { today: 10, jobs, next_id: 1 })) is not none
}

test is_loaded {
  :requested, [], 10, 10        => false
  :restored, [], 10, 10         => false
  :requested, [:l1], 10, 1_009  => false
  :studied, [:l1], 10, 190      => false
  :studied, [:l1], 10, 189      => true
  :studied, [:l1], 0, 9         => true
  :approved, [:l1], 10, 190     => false
  :approved, [:l1], 0, 9        => false
  :approved, [:l1], 0, 10       => true
  :underway, [:l1], 10, 190     => false
  :underway, [:l1], 11, 12      => false
  :underway, [:l1], 10, 12      => true
  :underway, [:l1, :l2], 10, 12 => false
  :restored, [:l1], 9, 11       => false
  :restored, [:l1], 9, 10       => true
}

test "a job that overran past the limit can be restored, and its board still loads" {
  var board = Board(0)
  id = add(edit board, :underway, [:l1], 0, 179)
  for _ in 0..200 { board.next_day() }
  move(edit board, id, :restored)
  expect board.schedule.jobs[id].days == Span { first: 0, last: 200 }
  expect json.try_decode<Board>(json.encode(board)) == board
}

test "a board that the first release saved still loads" {
  board = json.decode<Board>(
    [
      `{"today":20879,"next_id":110,"jobs":[`,
      `{"id":101,"title":"A","crew":"","lines":["l7"],"days":{"first":20876,"last":20877},`,
      `"stage":"restored","failed_recheck":false},`,
      `{"id":102,"title":"B","crew":"West","lines":["l1"],"days":{"first":20876,"last":20878},`,
      `"stage":"underway","failed_recheck":false},`,
      `{"id":103,"title":"C","crew":"East","lines":["l11"],"days":{"first":20878,"last":20884},`,
      `"stage":"approved","failed_recheck":false}]}`,
    ].join("")
  )
  expect board.schedule.listed().map(job => job.stage) == [:restored, :underway, :approved]
  expect board.schedule.lines_out(20_884) == [:l1, :l11]
}

// UpToFour lines and days, so that jobs often meet.
const booked_lines: List<Line> = [:l1, :l2, :l9, :l11, :l12]
type UpToFour = Int where 0 <= it <= 4

type Step =
  | book(line: UpToFour, after: UpToFour, extra: UpToFour)
  | advance(card: UpToFour)
  | bring_forward(card: UpToFour)
  | put_off(card: UpToFour, after: UpToFour, is_near_limit: Bool)
  | sleep

test "every board that a planner can reach is loaded as it was saved" (steps: List<Step>) {
  var board = Board(0)
  for step in steps {
    match step {
      :book(line, after, extra) => {
        first = board.schedule.today + after
        id = add(edit board, :studied, [booked_lines[line]], first, first + extra)
        move(edit board, id, :approved) catch _ { continue }
      }
      :advance(card) => {
        job = copy board.schedule.jobs.get(first_id + card) else continue
        move(edit board, job.id, Stage.all.get(Int(job.stage) + 1) else continue) catch _ {
          continue
        }
      }
      :bring_forward(card) => {
        job = copy board.schedule.jobs.get(first_id + card) else continue
        days = job.early_days(board.schedule.today) else continue
        board.start_early(job, days, board.schedule.today) catch _ { continue }
      }
      :put_off(card, after, is_near_limit) => {
        job = copy board.schedule.jobs.get(first_id + card) else continue
        if job.stage != :underway { continue }
        day = board.schedule.today + after + if is_near_limit { 178 } else { 0 }
        if day - job.days.first < 180 {
          return_on(edit board, job.id, day)
        } else {
          expect return_on(edit board, job.id, day) fails :too_long
        }
      }
      :sleep => board.next_day()
    }
  }

  expect json.try_decode<Board>(json.encode(board)) == board
}
