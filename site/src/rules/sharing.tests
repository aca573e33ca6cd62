import ./board { Board }
import ./days { final_day }
import ./drawn { drawn_cards }
import ./helpers { add, move, work, year_of_work }
import ./job { Stage }
import ./plain

fn suggested(board: Board, job: Job) -> List<(Int, Int, Int)> {
  shares(board.schedule, job).map(it => (it.partner.id, Int(it.days.first), it.line_days_saved))
}

test "a short job fits inside a long one, as near to its own dates as it can" {
  var board = Board(0)
  id = add(edit board, :approved, [:l12], 4, 8)
  expect suggested(board, work([:l12], 15, 16)) == [(id, 7, 2)]
  expect suggested(board, work([:l12], 0, 1)) == [(id, 4, 2)]
  expect suggested(board, work([:l12], 8, 9)) == [(id, 7, 1)]
}

test "a long job goes round a short one, but not into the past" {
  var board = Board(0)
  id = add(edit board, :requested, [:l12, :l1], 1, 2)
  expect suggested(board, work([:l12], 10, 14)) == [(id, 1, 2)]
}

test "jobs on different lines have no outage to share" {
  var board = Board(0)
  add(edit board, :approved, [:l12], 4, 8)
  expect suggested(board, work([:l11], 15, 16)) == []
}

test "jobs that already share are reported, and aren't asked to move" {
  var board = Board(0)
  id = add(edit board, :approved, [:l12], 4, 8)
  expect suggested(board, work([:l12], 5, 6)) == []
  expect already_sharing(board.schedule, work([:l12], 5, 6)).map(job => job.id) == [id]
  expect already_sharing(board.schedule, work([:l12], 9, 9)) == []
}

test "sharing isn't suggested if the two jobs' other lines would cut a town off" {
  var board = Board(0)
  add(edit board, :requested, [:l12, :l1], 4, 8)
  expect suggested(board, work([:l12, :l2], 15, 16)) == []
}

test "sharing keeps to the days on which the job's other lines are free to go" {
  var board = Board(0)
  id = add(edit board, :approved, [:l12], 4, 8)
  add(edit board, :approved, [:l1], 7, 9)
  expect suggested(board, work([:l12, :l2], 15, 16)) == [(id, 5, 2)]
}

test "restored work and overruns can't be joined" {
  var board = Board(0)
  add(edit board, :restored, [:l12], 0, 8)
  add(edit board, :underway, [:l12], 0, 0)
  expect suggested(board, work([:l12], 5, 5)).size == 1
  board.next_day()
  expect suggested(board, work([:l12], 5, 5)) == []
}

test "a request that can't be approved itself has no outage to offer" {
  var board = Board(0)
  add(edit board, :approved, [:l2], 4, 4)
  add(edit board, :requested, [:l1], 4, 8)
  expect suggested(board, work([:l1], 15, 16)) == []
}

test "the saving counts each of the job's lines" {
  var board = Board(0)
  both = add(edit board, :approved, [:l12, :l1], 4, 8)
  second = add(edit board, :approved, [:l1], 10, 12)
  expect suggested(board, work([:l12, :l1], 15, 16)) == [(both, 7, 4), (second, 11, 2)]
}

test "the largest saving comes first" {
  var board = Board(0)
  one = add(edit board, :approved, [:l12], 1, 1)
  three = add(edit board, :requested, [:l12], 10, 12)
  two = add(edit board, :approved, [:l12], 5, 6)
  expect suggested(board, work([:l12], 20, 22)) == [(three, 10, 3), (two, 5, 2), (one, 1, 1)]
}

test "days that have passed aren't saved, since the line wasn't out on them" {
  var board = Board(4)
  id = add(edit board, :approved, [:l12], 10, 19)
  expect suggested(board, work([:l12], 0, 5)) == [(id, 10, 2)]
  expect suggested(board, work([:l12], 0, 4)) == [(id, 10, 1)]
}

test "a job whose days have all passed saves up to its full length, on the earliest dates" {
  var board = Board(4)
  id = add(edit board, :approved, [:l12], 10, 19)
  expect suggested(board, work([:l12], 0, 3)) == [(id, 10, 4)]
  add(edit board, :requested, [:l2], 10, 11)
  expect suggested(board, work([:l12, :l1], 0, 3)) == [(id, 12, 4)]
  expect suggested(board, Job { ..work([:l12], 0, 3), stage: each(Stage.underway, :restored) })
    == []
}

test "a job whose days have all passed saves nothing on a line that an overrun holds" {
  var board = Board(0)
  add(edit board, :underway, [:l12], 0, 0)
  add(edit board, :approved, [:l12], 10, 19)
  id = add(edit board, :approved, [:l1], 12, 12)
  board.catch_up(4)
  expect suggested(board, work([:l12], 0, 3)) == []
  expect suggested(board, work([:l12, :l1], 0, 3)) == [(id, 9, 1)]
}

test "a request that can't be approved adds nothing to a saving" {
  var board = Board(0)
  id = add(edit board, :approved, [:l12], 4, 4)
  add(edit board, :requested, [:l12, :l1, :l2], 5, 8)
  expect suggested(board, work([:l12], 20, 24)) == [(id, 4, 1)]
}

test "nothing is saved on a line that an overrun holds" {
  var board = Board(0)
  late = add(edit board, :underway, [:l12], 0, 0)
  id = add(edit board, :approved, [:l12], 4, 8)
  board.next_day()
  expect suggested(board, work([:l12], 15, 16)) == []
  move(edit board, late, :restored)
  expect suggested(board, work([:l12], 15, 16)) == [(id, 7, 2)]
}

test "a partner isn't credited with a saving that's all on some other line" {
  var board = Board(0)
  add(edit board, :approved, [:l12], 0, 20)
  id = add(edit board, :approved, [:l1], 4, 5)
  expect suggested(board, work([:l12, :l1], 15, 16)) == [(id, 4, 2)]
}

test "two jobs that would cut a town off together aren't said to share" {
  var board = Board(0)
  add(edit board, each(Stage.requested, :approved), [:l12, :l1], 4, 8)
  expect already_sharing(board.schedule, work([:l12, :l2], 5, 6)) == []
}

test "a request that would clash with the job adds nothing to its saving" {
  var board = Board(0)
  id = add(edit board, :approved, [:l12], 4, 4)
  add(edit board, :requested, [:l12, :l1], 5, 8)
  expect suggested(board, work([:l12, :l2], 20, 24)) == [(id, 0, 1)]

  // Now all the dates clash, so the nearest are chosen.
  add(edit board, :requested, [:l1], 0, 0)
  expect suggested(board, work([:l12, :l2], 20, 24)) == [(id, 4, 1)]
}

test "a job that lies inside a request that it clashes with still has days to save" {
  var board = Board(0)
  add(edit board, :requested, [:l12, :l1], 4, 8)
  id = add(edit board, :approved, [:l12], 10, 14)
  expect suggested(board, work([:l12, :l2], 5, 6)) == [(id, 10, 2)]
}

test "dates that clash with no request are chosen, even if they save less" {
  var board = Board(0)
  id = add(edit board, :approved, [:l12], 4, 8)
  other = add(edit board, :approved, [:l1], 7, 7)
  job = work([:l12, :l1], 15, 16)
  expect suggested(board, job) == [(id, 7, 3), (other, 7, 3)]
  add(edit board, :requested, [:l2], 6, 8)
  expect suggested(board, job) == [(other, 7, 3), (id, 4, 2)]
}

test "if all the dates clash, the best is chosen, however many requests it clashes with" {
  var board = Board(0)
  id = add(edit board, :approved, [:l12], 4, 8)
  clashing = [add(edit board, :requested, [:l2], 4, 8), add(edit board, :studied, [:l2], 8, 8)]
  add(edit board, :requested, [:l2], 4, 4)
  job = work([:l12, :l1], 15, 16)
  expect suggested(board, job) == [(id, 7, 2)]
  expect plain.ids(shares(board.schedule, job)[0].rivals) == clashing
}

// The days from today on that only this job would have a line out, if all the possible work went
// ahead but for its rivals.
fn plain_days_added(line: Line, others: Schedule, possible: [Job], job: Job) -> Int {
  // Nothing that's drawn goes on for 20 days, so a job whose days have passed is put after that.
  days = if job.days.last < others.today {
    plain.days_from(others.today + 20, others.today + 20 + job.days.last - job.days.first)
  } else {
    plain.days_ahead(job, others.today)
  }

  rivals = plain.rivals(others, job.lines, days)
  going_ahead = with_approved(others, possible.filter(other => not rivals.has(other)))
  days.count(day => not plain.out_on(going_ahead, day).has(line))
}

fn with_approved(others: Schedule, jobs: [Job]) -> Schedule {
  var schedule = copy others
  for job in jobs {
    if job.is_pending() { schedule.jobs[job.id] = Job { ..job, stage: :approved } }
  }

  schedule
}

// Tries every start with every other job.
fn plain_shares(others: Schedule, job: Job) -> List<Share> {
  possible =
    others.listed().filter(it => it.stage != :restored and plain.can_be_approved(others, it))
  extra_days = job.days.last - job.days.first
  starts = plain.days_from(others.today, min(others.today + 15, final_day - extra_days))
  var best = List<Share>()
  for partner in possible {
    var found = List<Share>()
    for first in starts.sorted_by(first => (first - job.days.first).abs()) {
      moved = work(job.lines, first, first + extra_days)
      (own, theirs) = (moved.days.each_day(), plain.days_ahead(partner, others.today))
      if not own.all(day => theirs.has(day)) and not theirs.all(day => own.has(day)) { continue }
      if not plain.can_be_approved(with_approved(others, [partner]), moved) { continue }
      saved = job.lines.map(line => {
        plain_days_added(line, others, possible, job)
          - plain_days_added(line, others, possible, moved)
      })

      if saved.sum() > 0
          and any at in 0..saved.size { saved[at] > 0 and partner.lines.has(job.lines[at]) } {
        found.push(Share {
          partner: copy partner,
          days: moved.days,
          line_days_saved: saved.sum(),
          rivals: plain.rivals(others, job.lines, own),
        })
      }
    }

    if found.any(share => share.rivals.is_empty()) {
      found.retain(share => share.rivals.is_empty())
    }

    best.push(found.min_by(share => -share.line_days_saved) else continue)
  }

  best.sorted_by(share => -share.line_days_saved)
}

test "each card's shares and savings agree with a count of the days that its lines are out" (
  seed: u32,
) {
  for (others, job) in drawn_cards(seed) {
    expect shares(others, job) == if job.has_started() { [] } else { plain_shares(others, job) }
  }
}

test "a search for only the first share finds the same one as a full search" (seed: u32) {
  for (others, job) in drawn_cards(seed) {
    expect shares(others, job, wants_only_first: true).first() == shares(others, job).first()
  }
}

// With both of them on the board and approved, nobody is cut off on the days of either.
fn can_both_go_ahead(others: Schedule, job: Job, other: Job) -> Bool {
  var whole = copy others
  whole.jobs[job.id] = job
  both = with_approved(whole, [job, other])
  [job, other].all(it => it.has_started() or plain.can_be_approved(both, it))
}

test "a card already shares with those that can go ahead with it, on one of its lines and days" (
  seed: u32,
) {
  for (others, job) in drawn_cards(seed) {
    days = plain.days_left(job, others.today)
    expect already_sharing(others, job) == others.listed().filter(other => {
      other.stage != :restored
        and other.lines.any(line => job.lines.has(line))
        and days.any(day => other.days.has(day))
        and can_both_go_ahead(others, job, other)
    })
  }
}

test "the longest job finds its shares on a board that has a full year's work" {
  others = copy year_of_work(0).schedule
  expect shares(others, work([:l6], 0, 179)).size == 12
  expect shares(others, work([:l8], 0, 179)) == []
}
