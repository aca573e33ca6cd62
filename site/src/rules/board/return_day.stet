// Changing an underway job's return day, and what that would cost in approvals.
part of board

pub type ReturnRefusal =
  | not_underway
  | changed_meanwhile
  | before_today
  | too_long
  | cost_has_changed

// Gives an underway job a new last day. `seen` is the job as it was when the planner began, and
// `cost` has the ids of the approvals that they were told it would withdraw.
pub fn Board.change_return_day(edit self, seen: Job, day: Int, cost: [Int]) {
  spec before = old @schedule

  claim if fails or day == seen.days.last { identical(self, old self) }
  claim if succeeds { can_return_on(before, seen, day) }
  claim if succeeds { has_new_return_day(@schedule, before, seen.id, day) }
  claim @next_id == old @next_id

  // It withdraws exactly the approvals that the planner was told of.
  claim if succeeds {
    every id: Int {
      cost.has(id)
        == (before.jobs.get(id)?.stage == :approved and @schedule.jobs.get(id)?.stage != :approved)
    }
  }

  // No line is called back in service, and no approval comes back.
  claim every id, job in before.jobs {
    job.stage == :approved or @schedule.jobs.get(id)?.stage == job.stage
  }

  after = @with_return_day(seen, day)
  if after.approvals_lost_since(self) != cost { fail ReturnRefusal.cost_has_changed }
  self = after
}

// The ids of the approvals that a new return day would withdraw, in the order requested.
pub fn Board.cost_of_return_day(self, seen: Job, day: Int) -> List<Int> fails ReturnRefusal {
  claim succeeds == can_return_on(@schedule, seen, day)

  @with_return_day(seen, day).approvals_lost_since(self)
}

// The board as a new return day would leave it.
fn Board.with_return_day(self, seen: Job, day: Int) -> Board fails ReturnRefusal {
  // No approval is ever a reason to refuse, since the lines are already out.
  claim succeeds == can_return_on(@schedule, seen, day)
  claim if succeeds { has_new_return_day(result.schedule, @schedule, seen.id, day) }
  claim if succeeds { result.next_id == @next_id }
  claim if succeeds and day == seen.days.last { identical(result, self) }

  job = @schedule.jobs.get(seen.id) else fail ReturnRefusal.not_underway
  if job.stage != :underway { fail ReturnRefusal.not_underway }
  if not job.asks_the_same_as(seen) { fail ReturnRefusal.changed_meanwhile }
  if day < @schedule.today { fail ReturnRefusal.before_today }
  if day > job.last_allowed_day() { fail ReturnRefusal.too_long }
  if day == job.days.last { return self }

  var after = copy self
  after.recheck_after(:new_return_day(Job {
    ..job,
    days: Span { first: job.days.first, last: day },
    approved_to: job.approved_to else job.days.last,
  }))

  after
}

// The job is underway as the planner saw it, and would cover 180 days at most, up to today at
// least.
spec fn can_return_on(schedule: Schedule, seen: Job, day: Int) -> Bool {
  schedule.jobs.get(seen.id) is some(job)
    and job.stage == :underway
    and (job.title, job.crew) == (seen.title, seen.crew)
    and (job.lines, job.days) == (seen.lines, seen.days)
    and schedule.today <= day <= final_day
    and day - job.days.first < 180
}

// The job has its new last day, and remembers the one that it was approved for. Nothing else has
// changed but approvals, and each of those has been checked again as on a new day.
spec fn has_new_return_day(now: Schedule, before: Schedule, id: Int, day: Int) -> Bool {
  now.today == before.today
    and (every other, _ in now.jobs { before.jobs.has(other) })
    and every other, was in before.jobs {
      if other == id and day != was.days.last {
        now.jobs.get(id) is some(job)
          and (job.days.first, job.days.last) == (was.days.first, day)
          and job == Job { ..was, days: job.days, approved_to: was.approved_to else was.days.last }
      } else if was.stage == :approved {
        keeps_its_request(now, was)
          and is_approved_if_possible(now, was)
          and keeps_its_turn(now, was)
      } else {
        now.jobs.get(other) == was
      }
    }
}

// The latest return day that would withdraw no approval, or none if no allowed day withdraws any.
pub fn last_free_day(schedule: Schedule, job: Job) -> Day? {
  claim every last: Day {
    if last <= job.last_allowed_day() {
      can_stay_out(schedule, job, last) == (result is none or last <= (result else 0))
    }
  }

  claim if result is some(free) {
    schedule.today <= free + 1 and job.days.last <= free < job.last_allowed_day()
  }

  for day in max(job.days.last + 1, schedule.today)..=job.last_allowed_day() {
    if not connects_everyone(schedule.lines_out(day) + copy job.lines) { return day - 1 }
  }

  none
}

// The days that this would add to the job cut nobody off, with all the other work going ahead.
spec fn can_stay_out(schedule: Schedule, job: Job, last: Int) -> Bool {
  every day: Day {
    if day >= schedule.today and job.days.last < day <= last {
      all_have_paths(schedule.lines_out(day) + job.lines)
    }
  }
}

// An allowed day withdraws nothing exactly when it's no later than the day that the page gives.
pub proof fn is_free_until(board: Board, job: Job, day: Day) {
  require board.schedule.jobs.get(job.id) == job
  claim if board.cost_of_return_day(job, day) returns cost
      and last_free_day(board.schedule, job) returns free {
    cost.is_empty() == (free is none or day <= (free else 0))
  }

  if board.with_return_day(job, day) returns after {
    prove is_change(after, board, job, day)
    if can_stay_out(board.schedule, job, day) { loses_nothing(after, board, job, day) }
    if keeps_approvals(after.schedule, board.schedule) { has_stayed_out(after, board, job, day) }
    if board.cost_of_return_day(job, day) returns cost {
      if not cost.is_empty() {
        prove board.schedule.jobs.get(cost[0])?.stage == :approved
          and after.schedule.jobs.get(cost[0])?.stage != :approved
      }

      prove cost.is_empty() == keeps_approvals(after.schedule, board.schedule)
    }
  }
}
