// Lemmas about the changes that keep a schedule safe. None of this is built into the page.
import ./days { Day }
import ./job { Job }
import ./network { Line }
import ./paths { all_have_paths, fewer_out_is_safe }
import ./schedule { Schedule, fits, is_safe }

pub proof fn no_work_is_safe(schedule: Schedule) {
  require schedule.jobs.is_empty()
  claim is_safe(schedule)

  paths.whole_network_is_safe()
  prove every day: Day { all_have_paths(schedule.lines_out(day)) } by {
    fewer_out_is_safe(schedule.lines_out(day), [])
  }
}

pub proof fn less_work_is_safe(now: Schedule, before: Schedule) {
  require is_safe(before) and now.today == before.today
  require every day: Day, line: Line {
    if day >= now.today and now.has_out(line, day) { before.has_out(line, day) }
  }

  claim is_safe(now)

  prove every day: Day {
    if day >= now.today { all_have_paths(now.lines_out(day)) }
  } by {
    fewer_out_is_safe(now.lines_out(day), before.lines_out(day))
  }
}

pub proof fn fitting_work_is_safe(now: Schedule, before: Schedule, job: Job) {
  require is_safe(before) and fits(before, job) and now.today == before.today
  require every day: Day, line: Line {
    if day >= now.today and now.has_out(line, day) {
      before.has_out(line, day) or (job.days.has(day) and job.lines.has(line))
    }
  }

  claim is_safe(now)

  prove every day: Day {
    if day >= now.today { all_have_paths(now.lines_out(day)) }
  } by {
    if job.days.has(day) {
      fewer_out_is_safe(now.lines_out(day), before.lines_out(day) + job.lines)
    } else {
      fewer_out_is_safe(now.lines_out(day), before.lines_out(day))
    }
  }
}

// Lines that were all out together today can stay out for good.
pub proof fn todays_work_stays_safe(now: Schedule, before: Schedule) {
  require is_safe(before)
  require every day: Day, line: Line {
    if now.has_out(line, day) { before.has_out(line, before.today) }
  }

  claim is_safe(now)

  prove every day: Day { all_have_paths(now.lines_out(day)) } by {
    fewer_out_is_safe(now.lines_out(day), before.lines_out(before.today))
  }
}

pub proof fn more_work_leaves_less_room(now: Schedule, before: Schedule, job: Job) {
  require now.today == before.today
  require every day: Day, line: Line {
    if before.has_out(line, day) { now.has_out(line, day) }
  }

  claim if fits(now, job) { fits(before, job) }

  prove every day: Day {
    if all_have_paths(now.lines_out(day) + job.lines) {
      all_have_paths(before.lines_out(day) + job.lines)
    }
  } by {
    fewer_out_is_safe(before.lines_out(day) + job.lines, now.lines_out(day) + job.lines)
  }
}
