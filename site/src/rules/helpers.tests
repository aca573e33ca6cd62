import ./board { Board }
import ./days { Day, Span }
import ./job { Job, Stage }
import ./network { Line }

pub fn work(lines: [Line], first: Day, last: Day) -> Job {
  Job { id: 0, title: "Work", crew: "Crew", lines, days: Span { first, last } }
}

// Moves a card on a board whose day is the real date.
pub fn move(edit board: Board, id: Int, to: Stage) { board.move(id, to, board.schedule.today) }

// Gives an underway job a new return day, whatever that costs.
pub fn return_on(edit board: Board, id: Int, day: Int) {
  job = copy board.schedule.jobs[id]
  board.change_return_day(job, day, board.cost_of_return_day(job, day))
}

// Requests a job, moves it along as far as `stage`, and returns its id.
pub fn add(edit board: Board, stage: Stage, lines: [Line], first: Day, last: Day) -> ignorable Int {
  id = board.request(work(lines, first, last))
  for next in Stage.all[1..=Int(stage)] { move(edit board, id, next) }
  id
}

// UpToFive lines and days, so that generated jobs often meet.
const sketch_lines: List<Line> = [:l9, :l10, :l11, :l12, :l13, :l14]

type UpToFive = Int where 0 <= it <= 5

pub data Sketch { line: UpToFive, second_line: UpToFive?, first: UpToFive, extra_days: UpToFive }

pub fn Sketch.job(self) -> Job {
  var lines: List<Line> = [sketch_lines[@line]]
  if @second_line is some(second) and second != @line { lines.push(sketch_lines[second]) }
  work(lines, @first, @first + @extra_days)
}

// Approves as many of the jobs as it can, and leaves the rest as studied.
pub fn board_of(sketches: [Sketch]) -> Board {
  var board = Board(0)
  for sketch in sketches {
    id = board.request(sketch.job())
    move(edit board, id, :studied)
    move(edit board, id, :approved) catch _ { continue }
  }

  board
}

// Adds short jobs whose first days are spread over `days` from today, and approves about two in
// three.
pub fn add_short_jobs(edit board: Board, count: Int, days: Int) {
  for number in 0..count {
    first = board.schedule.today + number * 37 % days
    id = add(edit board, :studied, [Line.all[number * 7 % 15]], first, first + number % 9)
    if number % 3 > 0 {
      move(edit board, id, :approved) catch _ { continue }
    }
  }
}

pub fn year_of_work(today: Day) -> Board {
  var board = Board(today)
  add_short_jobs(edit board, 200, 365)
  board
}

// Edits a job that nobody has changed since the planner saw it.
pub fn revise(edit board: Board, edited: Job) {
  board.revise(copy board.schedule.jobs[edited.id], edited)
}

pub fn stage_of(board: Board, id: Int) -> Stage { board.schedule.jobs[id].stage }
