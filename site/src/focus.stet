// What the planner is looking at: one day, and perhaps one job. None of this is saved.
import ./desk
import ./rules/days { Day }
import ./rules/example { featured_id }
import ./rules/impact { impact_of }
import ./rules/job { Job }
import ./rules/network { Line }
import ./rules/study { Study, study }

var selected_id: Int? = featured_id
var picked_day: Day? = none

// How many days the selected job's bar has been moved, while the planner tries other dates.
pub var shift = 0

// Whether a mouse or a finger has hold of a bar, even one that's still on its own dates.
pub var is_holding_bar = false

pub live is_trying_dates = @shift != 0
pub live can_cancel_trial = @is_trying_dates or @is_holding_bar

pub live saved_job: Job? = if @selected_id is some(id) { desk.schedule.jobs.get(id) } else { none }

// The selected job, as it would be on the dates that are being tried.
pub live job: Job? = @saved_job.map(job => shifted(job, @shift))

pub live others = if @job is some(job) { desk.schedule.without(job.id) } else { desk.schedule }
pub live findings: Study? = if @job is some(job) { study(@others, job) } else { none }

// Until the planner picks a day, it's the selected job's worst.
pub live day: Day = max(desk.today, @picked_day else @findings?.worst_day() else desk.today)

// The work on a day is all that's approved or underway, and the selected job as if it were too.
pub fn jobs_on(day: Int) -> List<Job> {
  var found = @others.jobs_out(day)
  if @job is some(job) and job.would_be_out_on(day, desk.today) { found.push(job) }
  found
}

pub fn lines_out_on(day: Int) -> List<Line> {
  working = jobs_on(day)
  Line.all.filter(line => working.any(job => job.lines.has(line)))
}

pub live impact = impact_of([lines_out_on(@day)])

pub fn show_day(day: Int) { @picked_day = Day.of(day) else return }

pub fn select(id: Int?) { (@selected_id, @picked_day, @shift) = (id, none, 0) }

// Whether this job stands in the way of the selected one, or would if it were approved.
pub fn is_in_conflict(id: Int) -> Bool {
  found = @findings else return false
  found.conflicts.any(job => job.id == id) or found.rivals.any(job => job.id == id)
}

// Selects a job from a control that's about to disappear, so the study takes the keyboard's focus.
pub fn open(id: Int) {
  select(id)
  Window.focus("study")
}

fn shifted(job: Job, by: Int) -> Job {
  if job.has_started() { return job }
  days = job.days.starting(job.days.first + by) else return job
  job.revised(Job { ..job, days })
}

// A bar stops at today. One that began before today can stay where it is, but can't go any earlier.
pub fn try_shift(days: Int) {
  first = @saved_job?.days.first else return
  to_today = desk.today - first
  @shift = if to_today > 0 and days <= 0 { 0 } else { max(days, to_today) }
  @picked_day = none
}

pub fn hold_bar(is_held: Bool) { @is_holding_bar = is_held }

pub fn end_trial() { @shift = 0 }

// Lets go of the bar too, or the pointer's next move would try the dates again.
pub fn cancel_trial() { (@shift, @is_holding_bar) = (0, false) }

// A handler would miss Escape if a tooltip took it, or a finger had left the focus elsewhere.
task cancel_trial_on_escape {
  run while @can_cancel_trial

  await Window.wait_for_key("Escape")
  cancel_trial()
}

// Another tab may remove or start the job while its dates are being tried.
task end_trial_with_its_job {
  run while @is_trying_dates and (@saved_job?.has_started() else true)

  cancel_trial()
}
