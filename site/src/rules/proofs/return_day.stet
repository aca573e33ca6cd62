part of board

spec fn is_change(after: Board, board: Board, job: Job, last: Day) -> Bool {
  board.schedule.jobs.get(job.id) == job
    and job.stage == :underway
    and last >= board.schedule.today
    and has_new_return_day(after.schedule, board.schedule, job.id, last)
}

spec fn keeps_approvals(now: Schedule, before: Schedule) -> Bool {
  every id, job in before.jobs {
    if job.stage == :approved { now.jobs.get(id)?.stage == :approved }
  }
}

// Only the job's own lines can be out on a day that they weren't, and only on the added days.
proof fn adds_only_its_lines(after: Board, board: Board, job: Job, last: Day, day: Day) {
  require is_change(after, board, job, last) and day >= board.schedule.today
  claim every line: Line {
    if after.schedule.has_out(line, day) {
      board.schedule.has_out(line, day) or (job.days.last < day <= last and job.lines.has(line))
    }
  }

  prove every id, now in after.schedule.jobs {
    board.schedule.jobs.get(id) is some(was)
      and now.lines == was.lines
      and if now.is_out_on(day, after.schedule.today) {
        was.is_out_on(day, board.schedule.today) or (id == job.id and job.days.last < day <= last)
      }
  }
}

proof fn keeps_all_out(after: Board, board: Board, job: Job, last: Day, day: Day) {
  require is_change(after, board, job, last) and keeps_approvals(after.schedule, board.schedule)
  require day >= board.schedule.today and job.days.last < day <= last
  claim every line: Line {
    if board.schedule.has_out(line, day) or job.lines.has(line) {
      after.schedule.has_out(line, day)
    }
  }
}

// If the added days are safe with all the work, each approval fits whichever of the rest are kept.
proof fn loses_nothing(after: Board, board: Board, job: Job, last: Day) {
  require is_change(after, board, job, last) and can_stay_out(board.schedule, job, last)
  claim keeps_approvals(after.schedule, board.schedule)

  prove every _, other in board.schedule.jobs {
    if other.stage == :approved { fits(after.schedule, other) }
  } by {
    if other.stage == :approved { still_fits(after, board, job, last, other) }
  }
}

proof fn still_fits(after: Board, board: Board, job: Job, last: Day, approval: Job) {
  require is_change(after, board, job, last) and can_stay_out(board.schedule, job, last)
  require approval.stage == :approved and board.schedule.jobs.get(approval.id) == approval
  claim fits(after.schedule, approval)

  prove every day: Day {
    if day >= board.schedule.today and approval.days.has(day) {
      all_have_paths(after.schedule.lines_out(day) + approval.lines)
    }
  } by {
    if day >= board.schedule.today and approval.days.has(day) {
      adds_only_its_lines(after, board, job, last, day)
      prove every line in approval.lines { board.schedule.has_out(line, day) }
      out = after.schedule.lines_out(day) + approval.lines
      if job.days.last < day <= last {
        fewer_out_is_safe(out, board.schedule.lines_out(day) + job.lines)
      } else {
        fewer_out_is_safe(out, board.schedule.lines_out(day))
      }
    }
  }
}

// If every approval is kept, the new board has all of that work out, and a board is always safe.
proof fn has_stayed_out(after: Board, board: Board, job: Job, last: Day) {
  require is_change(after, board, job, last) and keeps_approvals(after.schedule, board.schedule)
  claim can_stay_out(board.schedule, job, last)

  prove every day: Day {
    if day >= board.schedule.today and job.days.last < day <= last {
      all_have_paths(board.schedule.lines_out(day) + job.lines)
    }
  } by {
    if day >= board.schedule.today and job.days.last < day <= last {
      keeps_all_out(after, board, job, last, day)
      fewer_out_is_safe(board.schedule.lines_out(day) + job.lines, after.schedule.lines_out(day))
    }
  }
}
