// The board that a first visit opens with. It has one of everything that the page can catch.
import ./board { Board, first_id }
import ./days { Day, Span }
import ./job { Job, Stage }
import ./network { Line }

// The days count from today.
table Sample | title: Str               | crew: Str    | lines: List<Line> | first: Int | last: Int | stage: Stage {
  patrol     | "Climbing inspection"    | "Towers"     | [:l7]             | -2         | -1        | :restored
  insulators | "Replace insulators"     | "Lines West" | [:l1]             | -2         | 0         | :underway
  poles      | "Renew rotten poles"     | "Lines East" | [:l11]            | 0          | 6         | :approved
  trees      | "Cut back trees"         | "Forestry"   | [:l2]             | 2          | 3         | :approved
  restring   | "Restring river span"    | "Towers"     | [:l12]            | 4          | 8         | :approved
  cable      | "Repair cable joint"     | "Cables"     | [:l9]             | 4          | 7         | :studied
  breaker    | "Overhaul breaker"       | "Switchgear" | [:l4]             | 11         | 14        | :studied
  diverters  | "Fit bird diverters"     | "Lines East" | [:l3]             | 13         | 15        | :requested
  relays     | "Test protection relays" | "Protection" | [:l12]            | 17         | 18        | :requested
}

// This is the card whose conflict is shown first.
pub const featured_id = first_id + Int(Sample.cable)

// Plays the last two days through by the board's own rules.
pub fn example_board(today: Day) -> Board {
  var board = Board(today - 2)
  for sample in Sample.all {
    days = Span { first: today + sample.first, last: today + sample.last }
    id = board.request(Job {
      id: 0,
      title: sample.title,
      crew: sample.crew,
      lines: copy sample.lines,
      days,
    }) catch _ {
      panic("the example breaks the board's rules")
    }

    for stage in Stage.all[1..=Int(stage_on_first_day(sample.stage))] {
      play(edit board, id, stage)
    }
  }

  board.next_day()
  for sample in Sample.all {
    if sample.stage == :restored { play(edit board, first_id + Int(sample), :restored) }
  }

  board.next_day()
  board
}

fn stage_on_first_day(stage: Stage) -> Stage {
  if stage == :restored { :underway } else { stage }
}

fn play(edit board: Board, id: Int, to: Stage) {
  board.move(id, to, board.schedule.today) catch _ { panic("the example breaks the board's rules") }
}

test "each job in the example ends up at its stage" {
  schedule = copy example_board(100).schedule
  expect schedule.today == 100
  expect schedule.listed().map(job => job.stage) == Sample.all.map(sample => sample.stage)
}
