// What would happen on a job's days, and which other cards have a part in it. In each function,
// `others` is the schedule without the job itself.
import ./blame { has_part_in_cut, is_to_blame }
import ./days { Day, Span, final_day }
import ./impact { Impact, cut_off_by, has_two_paths, impact_of }
import ./job { Job }
import ./network { Line, Station }
import ./paths { all_have_paths, connects_everyone, has_path }
import ./schedule { Schedule, fits }

part proofs/study

// `conflicts` has the approved and underway jobs in its way. `rivals` has the requests that it
// clashes with: "rival" is the code's word for the other card in what the page calls a clash.
pub data Study {
  impact: Impact,
  periods: List<Period>,
  fails_alone: Bool,
  conflicts: List<Job>,
  rivals: List<Job>,
}

// A run of days on which the same other jobs are out.
pub data Period { days: Span, alongside: List<Job>, impact: Impact }

// A study covers the job's days that haven't passed, and for an overrun, just today.
pub spec fn is_studied_on(job: Job, today: Day, day: Int) -> Bool {
  if job.stage == :underway and job.days.last < today {
    day == today
  } else {
    job.stage != :restored and today <= day and job.days.first <= day <= job.days.last
  }
}

// Returns none if the job is restored, or its days have passed.
pub fn study(others: Schedule, job: Job) -> Study? {
  claim (result is none)
    == (job.stage == :restored or (job.stage != :underway and job.days.last < others.today))

  // Each town is counted at its worst, with the job's lines out as well as all the other work's.
  claim if result is some(found) {
    every town: Station {
      (found.impact.supply(town) == :cut_off) == any day: Day {
        is_studied_on(job, others.today, day)
          and not has_path(town, others.lines_out(day) + job.lines)
      }
    }
  }

  claim if result is some(found) {
    every town: Station {
      (found.impact.supply(town) == :two_paths) == every day: Day {
        if is_studied_on(job, others.today, day) {
          has_two_paths(town, others.lines_out(day) + job.lines)
        }
      }
    }
  }

  // The verdict is the one that approval would give.
  claim if result is some(found) and job.days.last >= others.today {
    found.cuts_anyone_off() == not fits(others, job)
  }

  claim if result is some(found) { found.fails_alone == not all_have_paths(job.lines) }

  claim if result is some(found) {
    every day: Day {
      is_studied_on(job, others.today, day)
        == (found.periods[0].days.first <= day <= found.periods[found.periods.size - 1].days.last)
    }
  }

  claim if result is some(found) { are_periods(found.periods, others) }

  // Only the board's other cards are ever named.
  claim if result is some(found) {
    (every other in found.conflicts { others.jobs.values().has(other) })
      and every other in found.rivals { others.jobs.values().has(other) }
  }

  // A card is named exactly when it has a part in a cut, on one of those days.
  claim if result is some(found) {
    every _, other in others.jobs {
      found.conflicts.has(other) == any day: Day {
        is_studied_on(job, others.today, day) and is_in_the_way(others, job.lines, other, day)
      }
    }
  }

  // A rival is a request that would cut a town off only together with this job.
  claim if result is some(found) {
    every _, other in others.jobs {
      found.rivals.has(other)
        == (other.stage is :requested | :studied and any day: Day {
          (is_studied_on(job, others.today, day)
              or (job.is_overrunning(others.today) and day > others.today))
            and other.days.has(day)
            and cut_only_together(others.lines_out(day), job.lines, other.lines)
        })
    }
  }

  // Only an intake has no customers, and that's never cut off.
  prove every intake: Station, day: Day {
    if intake.is_intake { has_path(intake, others.lines_out(day) + job.lines) }
  }

  days = try job.days_left(others.today)
  held = try job.days_held(others.today)
  runs = periods(others, job.lines, days)
  proof first_days_are_enough(others, job.lines, runs)
  Study {
    impact: impact_during(others, job.lines, days),
    fails_alone: not connects_everyone(job.lines),
    conflicts: conflicts(others, job.lines, runs),
    periods: runs,
    rivals: rivals(others, job.lines, held),
  }
}

pub fn Study.cuts_anyone_off(self) -> Bool {
  claim result == any town: Station { not town.is_intake and @impact.supply(town) == :cut_off }

  @impact.customers(:cut_off) > 0
}

// The first day with the most customers cut off, or else with the most on one path.
pub fn Study.worst_day(self) -> Day {
  worst: read Period? = @periods.min_by(period => {
    (-period.impact.customers(:cut_off), -period.impact.customers(:one_path))
  })

  worst?.days.first else panic("every study has a period")
}

pub fn impact_during(others: Schedule, lines: [Line], days: Span) -> Impact {
  claim every town: Station {
    (result.supply(town) == :cut_off)
      == any day in days.first..=days.last { not has_path(town, others.lines_out(day) + lines) }
  }

  claim every town: Station {
    (result.supply(town) == :two_paths)
      == every day in days.first..=days.last { has_two_paths(town, others.lines_out(day) + lines) }
  }

  outages = days.each_day().map(day => others.lines_out(day) + copy lines)
  prove every day in days.first..=days.last {
    outages[day - days.first] == others.lines_out(day) + lines
  }

  impact_of(outages)
}

// Periods follow one another with no gap, and a new one begins exactly where the other work
// changes.
pub spec fn are_periods(periods: [Period], others: Schedule) -> Bool {
  (every period in periods {
    every day in period.days.first..=period.days.last { period.alongside == others.jobs_out(day) }
  })
    and every at in 1..periods.size {
      periods[at].days.first == periods[at - 1].days.last + 1
        and periods[at].alongside != periods[at - 1].alongside
    }
}

spec fn runs_from(periods: [Period], first: Int, last: Int) -> Bool {
  periods.size > 0
    and periods[0].days.first == first
    and periods[periods.size - 1].days.last == last
}

fn periods(others: Schedule, lines: [Line], days: Span) -> List<Period> {
  claim runs_from(result, days.first, days.last) and are_periods(result, others)

  var found = List<Period>()
  for day in days.first..days.last + 1 {
    invariant if day == days.first {
      found.is_empty()
    } else {
      runs_from(found, days.first, day - 1)
    }

    alongside = others.jobs_out(day)
    if edit found.last() is some(period) and period.alongside == alongside {
      period.days.last = day
    } else {
      one_day = Span { first: day, last: day }
      found.push(Period { days: one_day, alongside, impact: impact_during(others, lines, one_day) })
    }
  }

  found
}

// The approved and underway jobs that hold a line which has a part in cutting a town off.
fn conflicts(others: Schedule, lines: [Line], periods: [Period]) -> List<Job> {
  claim every other in result { others.jobs.values().has(other) }
  claim every _, other in others.jobs {
    result.has(other)
      == any period in periods { is_in_the_way(others, lines, other, period.days.first) }
  }

  others.listed_where(
    other => periods.any(period => holds_up(others, lines, other, period.days.first))
  )
}

pub spec fn is_in_the_way(others: Schedule, lines: [Line], other: Job, day: Int) -> Bool {
  other.is_out_on(day, others.today)
    and any line in other.lines { has_part_in_cut(line, lines, others.lines_out(day)) }
}

fn holds_up(others: Schedule, lines: [Line], other: Job, day: Int) -> Bool {
  claim result == is_in_the_way(others, lines, other, day)

  if not other.is_out_on(day, others.today) { return false }
  out = others.lines_out(day)
  other.lines.any(line => is_to_blame(line, lines, out))
}

// By this day all other work has ended, and only the overruns have lines out.
pub const after_all_work = final_day + 1

// The overruns that would have a part in a cut whichever dates these lines were out on.
pub fn lasting_conflicts(others: Schedule, lines: [Line]) -> List<Job> {
  claim every other in result { others.jobs.values().has(other) }
  claim every _, other in others.jobs {
    result.has(other)
      == (other.is_overrunning(others.today)
        and is_in_the_way(others, lines, other, after_all_work))
  }

  others.listed_where(other => holds_up(others, lines, other, after_all_work))
}

// The pending requests that don't stand in the way yet, but can't be approved as well as this.
pub fn rivals(others: Schedule, lines: [Line], days: Span) -> List<Job> {
  claim every other in result { others.jobs.values().has(other) }
  claim every _, other in others.jobs {
    result.has(other)
      == (other.stage is :requested | :studied and any day in days.first..=days.last {
        other.days.has(day) and cut_only_together(others.lines_out(day), lines, other.lines)
      })
  }

  others.listed_where(other => other.is_pending() and clashes(others, lines, days, other))
}

pub fn clashes(others: Schedule, lines: [Line], days: Span, other: Job) -> Bool {
  claim result == any day in days.first..=days.last {
    other.days.has(day) and cut_only_together(others.lines_out(day), lines, other.lines)
  }

  shared = days.overlap(other.days) else return false
  for day in shared.first..=shared.last {
    if only_together(others.lines_out(day), lines, other.lines) { return true }
  }

  false
}

// The two sets of lines cut off a town that neither does without the other.
pub spec fn cut_only_together(already_out: [Line], one: [Line], another: [Line]) -> Bool {
  any town: Station {
    has_path(town, already_out + one)
      and has_path(town, already_out + another)
      and not has_path(town, already_out + one + another)
  }
}

fn only_together(already_out: [Line], one: [Line], another: [Line]) -> Bool {
  claim result == cut_only_together(already_out, one, another)

  together = cut_off_by(already_out + one + another)
  if together.is_empty() { return false }
  apart = cut_off_by(already_out + one) + cut_off_by(already_out + another)
  together.any(town => not apart.has(town))
}
