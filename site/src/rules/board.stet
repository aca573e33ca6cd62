// The planner's board. Other modules can change it only by the methods in this one's parts, and
// each of those has to prove that it cuts nobody off.
import json { Json }
import ./days { Day, Span, final_day }
import ./job { Job, Stage, is_step, longest_job }
import ./network { Line, Station }
import ./paths { all_have_paths, connects_everyone, fewer_out_is_safe }
import ./safety
import ./schedule { Schedule, fits, is_safe }
import ./study { study }

part board/requests, board/moves, board/calendar, board/return_day, board/recheck, board/saved
part proofs/return_day

pub const first_id = 101

pub type Board { pub readonly schedule: Schedule, pub readonly next_id: Int }
  claim is_safe(@schedule)
  claim every id, job in @schedule.jobs { job.id == id and id < @next_id }
  claim every _, job in @schedule.jobs { is_possible(job, @schedule.today) }

// A job has a line, and its days suit its stage. Only one that's restored can be over the limit,
// since its days then include any overrun.
spec fn is_possible(job: Job, today: Day) -> Bool {
  job.lines.size >= 1
    and (job.stage == :restored or job.days.last - job.days.first < 180)
    and (job.stage != :approved or today <= job.days.last)
    and (job.stage != :underway or job.days.first <= today)
    and (job.stage != :restored or job.days.last <= today)
}

// The board's rule from the customers' side, with none of the code that works out what's out of
// service. Take any lines that crews may have out on one day. Every town still has a path.
pub proof fn nobody_is_cut_off(board: Board, day: Day, out: [Line], town: Station) {
  require day >= board.schedule.today
  require every line in out {
    any _, job in board.schedule.jobs {
      job.lines.has(line) and match job.stage {
        :approved => job.days.first <= day <= job.days.last
        :underway => day <= job.days.last or job.days.last < board.schedule.today
        else => false
      }
    }
  }

  claim paths.has_path(town, out)

  fewer_out_is_safe(out, board.schedule.lines_out(day))
}

// The page studies each card against the board without it. For a studied card, that finds days left
// and nobody cut off exactly when a board that isn't behind would approve it.
pub proof fn study_agrees_with_approval(board: Board, job: Job) {
  require board.schedule.jobs.get(job.id) == job and job.stage == :studied
  claim if study(board.schedule.without(job.id), job) returns outcome {
    (outcome is some(found) and not found.cuts_anyone_off())
      == (board.objection(job, :approved, board.schedule.today) is none)
  }

  others = board.schedule.without(job.id)
  safety.more_work_leaves_less_room(board.schedule, others, job)
  safety.more_work_leaves_less_room(others, board.schedule, job)
}

pub type Refusal =
  | missing
  | out_of_order
  | board_is_behind
  | cuts_customers_off
  | days_have_passed
  | too_early
  | already_started
  | changed_meanwhile
  | no_lines
  | too_long
  | starts_in_the_past

pub fn Board.new(today: Day) -> Board {
  schedule = Schedule { today }
  proof safety.no_work_is_safe(schedule)
  Board { schedule, next_id: first_id }
}

// The calendar hasn't moved, and no job but this one has been added, changed or removed.
spec fn leaves_the_rest(now: Schedule, before: Schedule, id: Int) -> Bool {
  now.today == before.today
    and every other: Int { other == id or now.jobs.get(other) == before.jobs.get(other) }
}
