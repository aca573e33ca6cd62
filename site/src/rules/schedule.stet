// Which lines are out on each day. A Schedule may be unsafe, so that it can be used to ask "what
// if?". The one that the planner keeps is inside a Board, which is always safe.
import ./days { Day }
import ./job { Job }
import ./network { Line }
import ./paths { all_have_paths, connects_everyone }
import ./safety

pub data Schedule { today: Day, jobs: Map<Int, Job> = Map() }

// The lines that approved and underway work has out on a day.
pub fn Schedule.lines_out(self, day: Int) -> List<Line> {
  claim every line: Line { result.has(line) == @has_out(line, day) }
  claim identical(result, Line.all.filter(line => @has_out(line, day)))

  // The jobs are gone through once, and not once for each line.
  var is_out = Line.all.map(_ => false)
  for _, job in @jobs {
    invariant is_out.size == Line.all.size
    invariant every line: Line {
      is_out[Int(line)] == any id, done in @jobs {
        not _rest.has(id) and done.is_out_on(day, @today) and done.lines.has(line)
      }
    }

    if not job.is_out_on(day, @today) { continue }
    spec before = is_out
    for at, held in job.lines {
      invariant is_out.size == Line.all.size
      invariant every line: Line {
        is_out[Int(line)] == (before[Int(line)] or job.lines[..at].has(line))
      }

      is_out[Int(held)] = true
    }
  }

  proof filter_same(Line.all, line => is_out[Int(line)], line => @has_out(line, day))
  Line.all.filter(line => is_out[Int(line)])
}

pub fn Schedule.has_out(self, line: Line, day: Int) -> Bool {
  @jobs.any((_, job) => job.is_out_on(day, @today) and job.lines.has(line))
}

pub fn Schedule.jobs_out(self, day: Int) -> List<Job> {
  claim every job in result { @jobs.values().has(job) }
  claim every _, job in @jobs { result.has(job) == job.is_out_on(day, @today) }

  @listed_where(job => job.is_out_on(day, @today))
}

// The jobs in the order that they were requested.
pub fn Schedule.listed(self) -> List<Job> { @jobs.values().sorted_by(job => job.id) }

// The same as filtering that list, but it copies and sorts only the jobs that are wanted.
pub fn Schedule.listed_where(self, is_wanted: pure fn(Job) -> Bool) -> List<Job> {
  var found = List<Job>()
  for _, job in @jobs {
    if is_wanted(job) { found.push(job) }
  }

  found.sort_by(job => job.id)
  found
}

pub fn Schedule.without(self, id: Int) -> Schedule {
  claim result.today == @today and not result.jobs.has(id)
  claim every other: Int { other == id or result.jobs.get(other) == @jobs.get(other) }

  Schedule { today: @today, jobs: @jobs.filter((other, _) => other != id) }
}

// From today on, approved and underway work leaves every station a path.
pub spec fn is_safe(schedule: Schedule) -> Bool {
  every day: Day {
    if day >= schedule.today { all_have_paths(schedule.lines_out(day)) }
  }
}

// On each day that the job has left, it can join the other work without cutting anyone off.
pub spec fn fits(schedule: Schedule, job: Job) -> Bool {
  every day: Day {
    if day >= schedule.today and job.days.has(day) {
      all_have_paths(schedule.lines_out(day) + job.lines)
    }
  }
}

pub fn Schedule.has_room_for(self, job: Job) -> Bool {
  claim result == fits(self, job)

  for day in max(job.days.first, @today)..=job.days.last {
    if not connects_everyone(@lines_out(day) + copy job.lines) { return false }
  }

  true
}

// A day that has no approved work has no more out than today, so these checks cover every day.
pub fn Schedule.passes_every_check(self) -> Bool {
  claim result == is_safe(self)

  prove every _, job in @jobs {
    if is_safe(self) and job.stage == :approved { fits(self, job) }
  } by {
    safety.approved_work_fits(self, job)
  }

  if not connects_everyone(@lines_out(@today)) { return false }
  if not @jobs.all((_, job) => job.stage != :approved or @has_room_for(job)) { return false }
  proof safety.checked_work_is_safe(self)
  true
}
