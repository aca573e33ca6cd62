import ./board { Board }
import ./days { Day, Span }
import ./job { Job, Stage }
import ./network { Line }

pub fn work(lines: [Line], first: Day, last: Day) -> Job {
  Job { id: 0, title: "Work", crew: "Crew", lines, days: Span { first, last } }
}

// Requests a job, moves it along as far as `stage`, and returns its id.
pub fn add(edit board: Board, stage: Stage, lines: [Line], first: Day, last: Day) -> ignorable Int {
  id = board.request(work(lines, first, last))
  for next in Stage.all[1..=Int(stage)] { board.move(id, next) }
  id
}
