// The rules as README.md words them, worked out one day at a time. Of the real code, this uses only
// the search for towns that are cut off, which is proved.
import ./days { Day, Span }
import ./impact { cut_off_by }
import ./job { Job }
import ./network { Line, Station }
import ./schedule { Schedule }

pub fn ids(jobs: [Job]) -> List<Int> { jobs.map(job => job.id) }

pub fn days_from(first: Int, last: Int) -> List<Int> {
  List.filled_by(max(last - first + 1, 0), index => first + index)
}

// Those of the job's days that haven't passed.
pub fn days_ahead(job: Job, today: Int) -> List<Int> {
  days_from(max(job.days.first, today), job.days.last)
}

// The same, but an overrun still has today, and a job that is restored has none.
pub fn days_left(job: Job, today: Int) -> List<Int> {
  if job.stage == :restored { return [] }
  if job.stage == :underway and job.days.last < today { [today] } else { days_ahead(job, today) }
}

// The jobs that have their lines out on a day, in the order that they were requested.
pub fn working(schedule: Schedule, day: Int) -> List<Job> {
  schedule.jobs.values().sorted_by(job => job.id).filter(job => {
    is_on_its_days = job.days.first <= day <= job.days.last
    has_overrun = job.stage == :underway and job.days.last < schedule.today
    has_overrun or (is_on_its_days and job.stage is :approved | :underway)
  })
}

pub fn out_on(schedule: Schedule, day: Int) -> List<Line> {
  working(schedule, day).flat_map(job => copy job.lines)
}

pub fn can_be_approved(schedule: Schedule, job: Job) -> Bool {
  days = days_ahead(job, schedule.today)
  not days.is_empty() and days.all(day => cut_off_by(out_on(schedule, day) + job.lines).is_empty())
}

// The requests that would cut off a town along with these lines, though neither does alone.
pub fn rivals(schedule: Schedule, lines: [Line], days: [Int]) -> List<Job> {
  schedule.jobs.values().sorted_by(job => job.id).filter(other => {
    other.stage is :requested | :studied and days_ahead(other, schedule.today).any(day => {
      out = out_on(schedule, day)
      days.has(day) and cut_off_by(out + lines + other.lines).any(town => {
        not cut_off_by(out + lines).has(town) and not cut_off_by(out + other.lines).has(town)
      })
    })
  })
}

// The customers who are cut off on any of these days, and those of the rest who are on one path.
pub fn figures(others: Schedule, job: Job, days: [Int]) -> (Int, Int) {
  outages = days.map(day => out_on(others, day) + job.lines)
  dark = outages.flat_map(out => cut_off_by(out))
  exposed = outages.flat_map(out => Line.all.flat_map(fault => cut_off_by(out + [fault])))
  (
    Station.all.filter(town => dark.has(town)).sum(town => town.customers),
    Station.all
      .filter(town => exposed.has(town) and not dark.has(town))
      .sum(town => town.customers),
  )
}

// Approves each of these cards that can be, soonest first and then in the order requested.
pub fn approve_in_turn(edit schedule: Schedule, cards: [Job]) {
  for job in cards.sorted_by(job => (job.days.first, job.id)) {
    if can_be_approved(schedule, job) {
      schedule.jobs[job.id] = Job { ..job, stage: :approved, failed_recheck: false }
    }
  }
}

// The schedule once an approved job has started early, or none if that would cut anyone off.
pub fn with_early_start(schedule: Schedule, job: Job) -> Schedule? {
  days_early = job.days.first - schedule.today
  var changed = copy schedule
  changed.jobs[job.id] = Job {
    ..job,
    stage: :underway,
    days: Span { first: job.days.first - days_early, last: job.days.last - days_early },
    approved_from: job.days.first,
    approved_to: job.days.last,
  }

  days = days_from(schedule.today, job.days.last)
  if days.all(day => cut_off_by(out_on(changed, day)).is_empty()) { changed } else { none }
}

// The schedule once an underway job has this last day, and every approval has been checked again.
pub fn with_return_day(schedule: Schedule, job: Job, day: Day) -> Schedule {
  if day == job.days.last { return schedule }
  var changed = copy schedule
  changed.jobs[job.id].days.last = day
  if job.approved_to is none { changed.jobs[job.id].approved_to = job.days.last }
  approvals = schedule.jobs.values().filter(other => other.stage == :approved)
  for other in approvals {
    changed.jobs[other.id] = Job { ..other, stage: :studied, failed_recheck: true }
  }

  approve_in_turn(edit changed, approvals)
  changed
}
