// Boards that have been worked on for a few days, by the board's own rules.
import random
import ./board { Board }
import ./days { final_day }
import ./helpers { move, work }
import ./job { Job }
import ./network { Line }
import ./schedule { Schedule }

const days_played = 5

// Each board keeps to some lines that are near each other, so that its jobs often meet.
const districts: List<List<Line>> = [
  [:l1, :l2, :l3, :l4, :l8],
  [:l9, :l10, :l11, :l12],
  [:l9, :l10, :l11, :l12, :l13, :l14, :l15],
  [:l5, :l6, :l7, :l8, :l10, :l11, :l12, :l13, :l14],
]

// One board, as it stood on each of its days. Some are near the end of the calendar, where a job
// can't get out of the way by going later.
pub fn drawn_boards(seed: u32) -> List<Board> {
  var rng = random.new(seed)
  var board = Board(if rng.below(3) == 0 { final_day - 9 } else { 100 })
  district = districts[rng.below(districts.size)]
  var boards = List<Board>()
  for day in 0..days_played {
    for _ in 0..if day == 0 { 6 } else { 1 } { draw_request(edit board, edit rng, district) }
    for job in board.schedule.listed() { draw_move(edit board, edit rng, job) }
    boards.push(copy board)
    board.next_day()
  }

  boards
}

// Each card of those boards, with the rest of its board.
pub fn drawn_cards(seed: u32) -> List<(Schedule, Job)> {
  drawn_boards(seed).flat_map(board => {
    board.schedule.listed().map(job => (board.schedule.without(job.id), copy job))
  })
}

fn draw_request(edit board: Board, edit rng: random.Rng, district: [Line]) {
  var lines: List<Line> = district
  rng.shuffle(edit lines)
  lines.truncate([1, 1, 1, 2, 2, district.size / 2 + 1][rng.below(6)])
  first = min(board.schedule.today + rng.below(2) * rng.below(9), final_day)
  id = board.request(work(lines, first, min(first + rng.below(5), final_day)))
  if rng.below(4) == 0 { return }
  move(edit board, id, :studied)
  if rng.below(4) == 0 { return }
  move(edit board, id, :approved) catch _ { return }
}

fn draw_move(edit board: Board, edit rng: random.Rng, job: Job) {
  if job.stage == :approved and job.days.has(board.schedule.today) and rng.below(2) == 0 {
    move(edit board, job.id, :underway)
  }

  if board.schedule.jobs[job.id].stage == :underway and rng.below(5) == 0 {
    move(edit board, job.id, :restored)
  }
}

test "the drawn boards have every kind of job" {
  var kinds = Map<Text, Int>()
  for seed in 0..20 {
    for board in drawn_boards(u32(seed)) {
      for _, job in board.schedule.jobs {
        today = board.schedule.today
        when = if job.days.last < today {
          "past"
        } else if job.days.first < today {
          "begun"
        } else {
          "ahead"
        }

        kinds.get_or_insert("{job.stage.name} {when}", 0) += 1
      }
    }
  }

  // No approval is in the past, which leaves 14 of the 15.
  expect kinds.size == 14
}
