// Moving a card from stage to stage, and starting a job early.
part of board

// Says why the job can't go to this stage, or none if it can.
pub fn Board.objection(self, job: Job, to: Stage, real_today: Day) -> Refusal? {
  today = @schedule.today
  if not is_step(job.stage, to) { return :out_of_order }
  if to == :approved and today < real_today { return :board_is_behind }
  if to is :approved | :underway and job.days.last < today { return :days_have_passed }
  if to == :underway and today < job.days.first { return :too_early }
  if to == :approved and not @schedule.has_room_for(job) { return :cuts_customers_off }
  none
}

pub fn Board.move(edit self, id: Int, to: Stage, real_today: Day) {
  spec before = old @schedule

  // A board that's behind can't know what has overrun since, so it approves nothing.
  claim if before.today < real_today {
    every other, job in @schedule.jobs {
      if job.stage == :approved { before.jobs.get(other) == job }
    }
  }

  claim if fails { identical(self, old self) }
  claim if succeeds {
    before.jobs.get(id) is some(was)
      and is_step(was.stage, to)
      and @schedule.jobs.get(id) is some(now)
      and now.stage == to
      and (now.title, now.crew, now.lines) == (was.title, was.crew, was.lines)
      and not now.failed_recheck
  }

  // A job that starts runs from today to the last day that it was approved for, and one that's
  // restored ran from the day that it started to today. No other move changes a job's days.
  claim if succeeds and before.jobs.get(id) is some(was) {
    (@schedule.jobs[id].days.first, @schedule.jobs[id].days.last) == match to {
      :underway => (before.today, was.days.last)
      :restored => (was.days.first, before.today)
      else => (was.days.first, was.days.last)
    }
  }

  // A job remembers the days that it was approved for, even once it's restored.
  claim if succeeds and before.jobs.get(id) is some(was) {
    @schedule.jobs[id].approved_to == was.approved_to
      and if to == :underway {
        @schedule.jobs[id].approved_from == was.days.first
      } else {
        @schedule.jobs[id].approved_from == was.approved_from
      }
  }

  claim leaves_the_rest(@schedule, before, id) and @next_id == old @next_id

  // A studied job is approved exactly when the board isn't behind, and the job has days left and
  // cuts nobody off on any of them.
  claim if to == :approved and before.jobs.get(id) is some(job) and job.stage == :studied {
    succeeds == (before.today >= real_today and job.days.last >= before.today and fits(before, job))
  }

  // An approved job can start on any of its days, and on no other.
  claim if to == :underway and before.jobs.get(id) is some(job) and job.stage == :approved {
    succeeds == job.days.has(before.today)
  }

  // A job that's underway can always be restored, and can go nowhere else.
  claim if before.jobs.get(id) is some(job) and job.stage == :underway {
    succeeds == (to == :restored)
  }

  // Nothing stops a study, or a step back.
  claim if to is :requested | :studied and before.jobs.get(id) is some(job) {
    succeeds == is_step(job.stage, to)
  }

  job = copy @schedule.jobs.get(id) else fail Refusal.missing
  if @objection(job, to, real_today) is some(refusal) { fail refusal }
  days = days_after_move(job.days, to, @schedule.today)
  approved_from: Day? = if to == :underway { job.days.first } else { job.approved_from }
  @schedule.jobs[id] = Job { ..job, stage: to, days, failed_recheck: false, approved_from }
  proof if to == :approved {
    safety.fitting_work_is_safe(@schedule, before, before.jobs[id])
  } else {
    safety.less_work_is_safe(@schedule, before)
  }
}

// Starting and restoring each record the day that they really happened.
fn days_after_move(days: Span, to: Stage, today: Day) -> Span {
  match to {
    :underway => Span { first: today, last: days.last }
    :restored => Span { first: days.first, last: today }
    :requested | :studied | :approved => days
  }
}

pub type EarlyRefusal = board_is_behind | changed_meanwhile | cuts_customers_off

// Starts an approved job before its first day. `seen` is the job as the planner saw it, and `days`
// are those that they were told it would have.
pub fn Board.start_early(edit self, seen: Job, days: Span, real_today: Day) fails EarlyRefusal {
  spec before = old @schedule

  // The crew goes out on the real date, so the days that were checked can't begin before it.
  claim if succeeds {
    @schedule.jobs.get(seen.id) is some(now) and now.days.first >= real_today
  }

  claim succeeds
    == (before.today >= real_today
      and before.jobs.get(seen.id) is some(job)
      and job.stage == :approved
      and (job.title, job.crew) == (seen.title, seen.crew)
      and (job.lines, job.days) == (seen.lines, seen.days)
      and days.first == before.today < job.days.first
      and days.last - days.first == job.days.last - job.days.first
      and fits(before, Job { ..job, days }))

  claim if fails { identical(self, old self) }
  claim leaves_the_rest(@schedule, before, seen.id) and @next_id == old @next_id

  // It begins today, and keeps its length, title, crew and lines.
  claim if succeeds and before.jobs.get(seen.id) is some(was) {
    @schedule.jobs.get(seen.id) is some(now)
      and now.stage == :underway
      and now.days.first == before.today
      and now.days.last - now.days.first == was.days.last - was.days.first
      and (now.title, now.crew, now.lines) == (was.title, was.crew, was.lines)
  }

  // It remembers the days that it was approved for, and isn't short on any day.
  claim if succeeds and @schedule.jobs.get(seen.id) is some(now) {
    now.approved_from == seen.days.first
      and now.approved_to == seen.days.last
      and every day: Day { now.days_short(day) == 0 }
  }

  if @schedule.today < real_today { fail EarlyRefusal.board_is_behind }
  job = copy @schedule.jobs.get(seen.id) else fail EarlyRefusal.changed_meanwhile
  if not job.asks_the_same_as(seen) or job.early_days(@schedule.today) != days {
    fail EarlyRefusal.changed_meanwhile
  }

  // Its approval says nothing about the new days.
  if not @schedule.has_room_for(Job { ..job, days }) { fail EarlyRefusal.cuts_customers_off }
  @schedule.jobs[job.id] = Job {
    ..job,
    stage: :underway,
    days,
    approved_from: job.days.first,
    approved_to: job.days.last,
  }

  proof safety.fitting_work_is_safe(@schedule, before, Job { ..seen, days })
}
