part of offers

// Dates that work stop sliding earlier at today, at the end of another job, or beside the job's
// own.
spec fn is_edge(others: Schedule, job: Job, start: Int) -> Bool {
  start == others.today
    or start == job.days.first + 1
    or any _, other in others.jobs { start == other.days.last + 1 }
}

spec fn works_from_an_edge(others: Schedule, job: Job) -> Bool {
  any days: Span {
    days != job.days and is_workable(others, job, days) and is_edge(others, job, days.first)
  }
}

proof fn slides_to_an_edge(others: Schedule, job: Job, days: Span) {
  require days != job.days and is_workable(others, job, days)
  claim works_from_an_edge(others, job)
  decreases days.first

  if not is_edge(others, job, days.first) {
    // No work ends on the day before, so that day has no more lines out.
    paths.fewer_out_is_safe(
      others.lines_out(days.first - 1) + job.lines,
      others.lines_out(days.first) + job.lines,
    )
    slides_to_an_edge(others, job, Span { first: days.first - 1, last: days.last - 1 })
  }
}
