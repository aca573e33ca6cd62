// The planner's board. Other files can change it only by the methods here, and each of those has to
// prove that it cuts nobody off.
import ./days { Day, Span }
import ./job { Job, Stage, is_step }
import ./network { Line }
import ./paths { all_have_paths, fewer_out_is_safe }
import ./schedule { Schedule, fits, is_safe }

pub const first_id = 101

pub type Board { pub readonly schedule: Schedule, pub readonly next_id: Int }
  claim is_safe(@schedule)
  claim every id, job in @schedule.jobs { job.id == id and id < @next_id }

pub type Refusal = missing | out_of_order | cuts_customers_off | days_have_passed | too_early

pub fn Board.new(today: Day) -> Board {
  schedule = Schedule { today }
  proof paths.whole_network_is_safe()
  prove every day: Day { all_have_paths(schedule.lines_out(day)) } by {
    fewer_out_is_safe(schedule.lines_out(day), [])
  }

  Board { schedule, next_id: first_id }
}

// Adds the job as a new request, whatever id and stage it came with, and returns its id.
pub fn Board.request(edit self, job: Job) -> Int {
  claim not (old @schedule.jobs).has(result)
  claim @schedule.jobs.get(result) == Job { ..job, id: result, stage: :requested }
  claim every id, other in old @schedule.jobs { @schedule.jobs.get(id) == other }

  id = @next_id
  spec before = @schedule
  @schedule.jobs[id] = Job { ..job, id, stage: :requested }
  @next_id += 1
  proof less_work_is_safe(@schedule, before)
  id
}

// Says why the job can't go to this stage, or none if it can.
pub fn Board.objection(self, job: Job, to: Stage) -> Refusal? {
  today = @schedule.today
  if not is_step(job.stage, to) { return :out_of_order }
  if to is :approved | :underway and job.days.last < today { return :days_have_passed }
  if to == :underway and today < job.days.first { return :too_early }
  if to == :approved and not @schedule.has_room_for(job) { return :cuts_customers_off }
  none
}

pub fn Board.move(edit self, id: Int, to: Stage) {
  spec before = old @schedule

  claim if fails { identical(self, old self) }
  claim if succeeds {
    before.jobs.get(id) is some(was)
      and is_step(was.stage, to)
      and @schedule.jobs.get(id) is some(now)
      and now.stage == to
      and now.lines == was.lines
  }

  claim every other, job in before.jobs { other == id or @schedule.jobs.get(other) == job }
  claim @schedule.today == before.today

  // A studied job is approved exactly when it has days left, and cuts nobody off on any of them.
  claim if to == :approved and before.jobs.get(id) is some(job) and job.stage == :studied {
    succeeds == (job.days.last >= before.today and fits(before, job))
  }

  // An approved job can start on any of its days, and on no other.
  claim if to == :underway and before.jobs.get(id) is some(job) and job.stage == :approved {
    succeeds == job.days.has(before.today)
  }

  job = copy @schedule.jobs.get(id) else fail Refusal.missing
  if @objection(job, to) is some(refusal) { fail refusal }
  days = days_after_move(job.days, to, @schedule.today)
  @schedule.jobs[id] = Job { ..job, stage: to, days }
  proof if to == :approved {
    fitting_work_is_safe(@schedule, before, before.jobs[id])
  } else {
    less_work_is_safe(@schedule, before)
  }
}

// Starting and restoring each record the day that they really happened.
fn days_after_move(days: Span, to: Stage, today: Day) -> Span {
  match to {
    :underway => Span { first: today, last: days.last }
    :restored => Span { first: min(days.first, today), last: today }
    :requested | :studied | :approved => days
  }
}

proof fn less_work_is_safe(now: Schedule, before: Schedule) {
  require is_safe(before) and now.today == before.today
  require every day: Day, line: Line {
    if day >= now.today and now.has_out(line, day) { before.has_out(line, day) }
  }

  claim is_safe(now)

  prove every day: Day {
    if day >= now.today { all_have_paths(now.lines_out(day)) }
  } by {
    fewer_out_is_safe(now.lines_out(day), before.lines_out(day))
  }
}

proof fn fitting_work_is_safe(now: Schedule, before: Schedule, job: Job) {
  require is_safe(before) and fits(before, job) and now.today == before.today
  require every day: Day, line: Line {
    if day >= now.today and now.has_out(line, day) {
      before.has_out(line, day) or (job.days.has(day) and job.lines.has(line))
    }
  }

  claim is_safe(now)

  prove every day: Day {
    if day >= now.today { all_have_paths(now.lines_out(day)) }
  } by {
    if job.days.has(day) {
      fewer_out_is_safe(now.lines_out(day), before.lines_out(day) + job.lines)
    } else {
      fewer_out_is_safe(now.lines_out(day), before.lines_out(day))
    }
  }
}
