// Lemmas about the changes that keep a schedule safe. None of this is built into the page, and
// the promises that rest on it are in board.stet.
import ./days { Day }
import ./job { Job }
import ./network { Line }
import ./paths { all_have_paths, fewer_out_is_safe }
import ./schedule { Schedule, fits, is_safe }

pub proof fn no_work_is_safe(schedule: Schedule) {
  require schedule.jobs.is_empty()
  claim is_safe(schedule)

  paths.whole_network_is_safe()
}

pub proof fn less_work_is_safe(now: Schedule, before: Schedule) {
  require is_safe(before) and now.today == before.today
  require every day: Day, line: Line {
    if day >= now.today and now.has_out(line, day) { before.has_out(line, day) }
  }

  claim is_safe(now)

  prove every day: Day {
    if day >= now.today { all_have_paths(now.lines_out(day)) }
  } by {
    fewer_out_is_safe(now.lines_out(day), before.lines_out(day))
  }
}

pub proof fn fitting_work_is_safe(now: Schedule, before: Schedule, job: Job) {
  require is_safe(before) and fits(before, job) and now.today == before.today
  require every day: Day, line: Line {
    if day >= now.today and now.has_out(line, day) {
      before.has_out(line, day) or (job.days.has(day) and job.lines.has(line))
    }
  }

  claim is_safe(now)

  prove every day: Day {
    if day >= now.today { all_have_paths(now.lines_out(day)) }
  } by {
    if job.days.has(day) {
      fewer_out_is_safe(now.lines_out(day), before.lines_out(day) + job.lines)
    } else {
      fewer_out_is_safe(now.lines_out(day), before.lines_out(day))
    }
  }
}

// Lines that were all out together today can stay out for good.
pub proof fn todays_work_stays_safe(now: Schedule, before: Schedule) {
  require is_safe(before)
  require every day: Day, line: Line {
    if now.has_out(line, day) { before.has_out(line, before.today) }
  }

  claim is_safe(now)

  prove every day: Day { all_have_paths(now.lines_out(day)) } by {
    fewer_out_is_safe(now.lines_out(day), before.lines_out(before.today))
  }
}

pub proof fn more_work_leaves_less_room(now: Schedule, before: Schedule, job: Job) {
  require now.today == before.today
  require every day: Day, line: Line {
    if before.has_out(line, day) { now.has_out(line, day) }
  }

  claim if fits(now, job) { fits(before, job) }

  prove every day: Day {
    if all_have_paths(now.lines_out(day) + job.lines) {
      all_have_paths(before.lines_out(day) + job.lines)
    }
  } by {
    fewer_out_is_safe(before.lines_out(day) + job.lines, now.lines_out(day) + job.lines)
  }
}

// Whether a line is held on a day by work that's underway, or approved to start no later than
// `job`.
pub spec fn is_held_ahead_of(job: Job, schedule: Schedule, line: Line, day: Int) -> Bool {
  any _, other in schedule.jobs {
    other.is_out_on(day, schedule.today)
      and other.lines.has(line)
      and (other.stage == :underway or other.days.first <= job.days.first)
  }
}

pub spec fn lines_ahead_of(job: Job, schedule: Schedule, day: Int) -> [Line] {
  Line.all.filter(line => is_held_ahead_of(job, schedule, line, day))
}

pub spec fn fits_behind_sooner_work(schedule: Schedule, job: Job) -> Bool {
  every day: Day {
    if day >= schedule.today and job.days.has(day) {
      all_have_paths(lines_ahead_of(job, schedule, day) + job.lines)
    }
  }
}

pub proof fn more_work_ahead_leaves_less_room(now: Schedule, before: Schedule, job: Job) {
  require now.today == before.today
  require every id, other in before.jobs {
    other.stage is not (:approved | :underway) or now.jobs.get(id) == other
  }

  claim if fits_behind_sooner_work(now, job) { fits_behind_sooner_work(before, job) }

  prove every day: Day {
    if all_have_paths(lines_ahead_of(job, now, day) + job.lines) {
      all_have_paths(lines_ahead_of(job, before, day) + job.lines)
    }
  } by {
    fewer_out_is_safe(
      lines_ahead_of(job, before, day) + job.lines,
      lines_ahead_of(job, now, day) + job.lines,
    )
  }
}

pub proof fn all_work_is_ahead(schedule: Schedule, job: Job) {
  require every _, other in schedule.jobs {
    other.stage != :approved or other.days.first <= job.days.first
  }

  claim if fits_behind_sooner_work(schedule, job) { fits(schedule, job) }

  prove every day: Day {
    if all_have_paths(lines_ahead_of(job, schedule, day) + job.lines) {
      all_have_paths(schedule.lines_out(day) + job.lines)
    }
  } by {
    fewer_out_is_safe(
      schedule.lines_out(day) + job.lines,
      lines_ahead_of(job, schedule, day) + job.lines,
    )
  }
}

pub proof fn approved_work_fits(schedule: Schedule, job: Job) {
  require is_safe(schedule) and job.stage == :approved
  require any _, other in schedule.jobs { other == job }
  claim fits(schedule, job)

  prove every day: Day {
    if day >= schedule.today and job.days.has(day) {
      all_have_paths(schedule.lines_out(day) + job.lines)
    }
  } by {
    fewer_out_is_safe(schedule.lines_out(day) + job.lines, schedule.lines_out(day))
  }
}

pub proof fn later_approval_would_have_fitted(now: Schedule, before: Schedule, job: Job) {
  require is_safe(now) and now.today == before.today
  require every id, other in before.jobs { other.stage == :studied or now.jobs.get(id) == other }
  claim if now.jobs.get(job.id) == Job { ..job, stage: :approved, failed_recheck: false } {
    fits(before, job)
  }

  approval = Job { ..job, stage: :approved, failed_recheck: false }
  if now.jobs.get(job.id) == approval {
    approved_work_fits(now, approval)
    more_work_leaves_less_room(now, before, approval)
  }
}

pub proof fn checked_work_is_safe(schedule: Schedule) {
  require all_have_paths(schedule.lines_out(schedule.today))
  require every _, job in schedule.jobs { job.stage != :approved or fits(schedule, job) }
  claim is_safe(schedule)

  prove every day: Day {
    if day >= schedule.today { all_have_paths(schedule.lines_out(day)) }
  } by {
    out = schedule.lines_out(day)
    if schedule.jobs.values().first_where(job => job.stage == :approved and job.days.has(day))
        is some(job) {
      fewer_out_is_safe(out, out + job.lines)
    } else {
      fewer_out_is_safe(out, schedule.lines_out(schedule.today))
    }
  }
}
