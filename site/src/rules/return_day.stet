// How long an underway job could stay out before it cost anyone their approval.
import ./board { Board, has_new_return_day }
import ./days { Day }
import ./job { Job }
import ./network { Line }
import ./paths { all_have_paths, connects_everyone, fewer_out_is_safe }
import ./schedule { Schedule, fits }

part proofs/return_day

// The latest return day that would withdraw no approval, or none if no allowed day withdraws any.
pub fn last_free_day(schedule: Schedule, job: Job) -> Day? {
  claim every last: Day {
    if last <= job.last_allowed_day() {
      can_stay_out(schedule, job, last) == (result is none or last <= (result else 0))
    }
  }

  claim if result is some(free) {
    schedule.today <= free + 1 and job.days.last <= free < job.last_allowed_day()
  }

  for day in max(job.days.last + 1, schedule.today)..=job.last_allowed_day() {
    if not connects_everyone(schedule.lines_out(day) + copy job.lines) { return day - 1 }
  }

  none
}

// The days that this would add to the job cut nobody off, with all the other work going ahead.
pub spec fn can_stay_out(schedule: Schedule, job: Job, last: Int) -> Bool {
  every day: Day {
    if day >= schedule.today and job.days.last < day <= last {
      all_have_paths(schedule.lines_out(day) + job.lines)
    }
  }
}

// An allowed day withdraws nothing exactly when it's no later than the day that the page gives.
pub proof fn is_free_until(board: Board, job: Job, day: Day) {
  require board.schedule.jobs.get(job.id) == job
  claim if board.cost_of_return_day(job, day) returns cost
      and last_free_day(board.schedule, job) returns free {
    cost.is_empty() == (free is none or day <= (free else 0))
  }

  if board.with_return_day(job, day) returns after {
    prove is_change(after, board, job, day)
    if can_stay_out(board.schedule, job, day) { loses_nothing(after, board, job, day) }
    if keeps_approvals(after.schedule, board.schedule) { has_stayed_out(after, board, job, day) }
    if board.cost_of_return_day(job, day) returns cost {
      if not cost.is_empty() {
        prove board.schedule.jobs.get(cost[0])?.stage == :approved
          and after.schedule.jobs.get(cost[0])?.stage != :approved
      }

      prove cost.is_empty() == keeps_approvals(after.schedule, board.schedule)
    }
  }
}
