part of study

// The other work is the same all through a period, so its first day stands for the rest.
proof fn first_days_are_enough(others: Schedule, lines: [Line], periods: [Period]) {
  require periods.size > 0 and are_periods(periods, others)
  claim every _, other in others.jobs {
    (any period in periods { is_in_the_way(others, lines, other, period.days.first) })
      == any day: Day {
        periods[0].days.first <= day <= periods[periods.size - 1].days.last
          and is_in_the_way(others, lines, other, day)
      }
  }

  leave_no_gap(others, periods)
  prove every day: Day {
    every _, other in others.jobs {
      if periods[0].days.first <= day <= periods[periods.size - 1].days.last
          and is_in_the_way(others, lines, other, day) {
        any period in periods { is_in_the_way(others, lines, other, period.days.first) }
      }
    }
  } by {
    if periods.first_where(period => period.days.has(day)) is some(period) {
      same_jobs_same_part(others, lines, other, day, period.days.first)
    }
  }
}

proof fn same_jobs_same_part(others: Schedule, lines: [Line], other: Job, day: Int, another: Int) {
  require others.jobs.values().has(other) and others.jobs_out(day) == others.jobs_out(another)
  claim is_in_the_way(others, lines, other, day) == is_in_the_way(others, lines, other, another)

  filter_same(Line.all, line => others.has_out(line, day), line => others.has_out(line, another))
}

proof fn leave_no_gap(others: Schedule, periods: [Period]) {
  require periods.size > 0 and are_periods(periods, others)
  claim every day: Day {
    (periods[0].days.first <= day <= periods[periods.size - 1].days.last)
      == any period in periods { period.days.has(day) }
  }

  if periods.size > 1 { leave_no_gap(others, periods[..periods.size - 1]) }
}
