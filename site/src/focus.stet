// What the planner is looking at: one day, four weeks and perhaps one job. None of this is saved.
import ./desk
import ./rules/days { Day, Span, final_day }
import ./rules/example { featured_id }
import ./rules/impact { impact_of }
import ./rules/job { Job }
import ./rules/network { Line }
import ./rules/study { Study, study }
import ./trial

const days_shown = 28

// The timeline's first two columns show what has just happened.
const days_behind = 2

var selected_id: Int? = featured_id
var picked_day: Day? = none
var weeks_ahead = 0

pub live saved_job: Job? = if @selected_id is some(id) { desk.schedule.jobs.get(id) } else { none }

// The selected job, as it would be on the dates that are being tried.
pub live job: Job? = @saved_job.map(job => trial.applied_to(job))

pub live others = if @job is some(job) { desk.schedule.without(job.id) } else { desk.schedule }
pub live findings: Study? = if @job is some(job) { study(@others, job) } else { none }

// Until the planner picks a day, it's the selected job's worst.
pub live day: Day = max(desk.today, @picked_day else @findings?.worst_day() else desk.today)

// The work on a day is all that's approved or underway, and the selected job as if it were too.
pub fn jobs_on(day: Int) -> List<Job> {
  var found = @others.jobs_out(day)
  if @job is some(job) and job.would_be_out_on(day, desk.today) { found.push(job) }
  found
}

pub fn lines_out_on(day: Int) -> List<Line> {
  working = jobs_on(day)
  Line.all.filter(line => working.any(job => job.lines.has(line)))
}

pub live impact = impact_of([lines_out_on(@day)])

pub fn show_day(day: Int) { @picked_day = Day.of(day) else return }

pub fn show_worst_day() { @picked_day = none }

pub fn select(id: Int?) {
  (@selected_id, @picked_day) = (id, none)
  trial.drop_dates()
}

// Whether this job stands in the way of the selected one, or would if it were approved.
pub fn is_in_conflict(id: Int) -> Bool {
  found = @findings else return false
  found.conflicts.any(job => job.id == id) or found.rivals.any(job => job.id == id)
}

// Selects a job from a control that's about to disappear, so the study takes the keyboard's focus.
pub fn open(id: Int) {
  select(id)
  Window.focus("study")
}

live first_shown =
  max(min(desk.today - days_behind + 7 * @weeks_ahead, final_day - days_shown + 1), 0)

// The days that are on the timeline.
pub live weeks = Span { first: @first_shown, last: @first_shown + days_shown - 1 }

pub fn turn_weeks(by: Int) { @weeks_ahead += by }

// The timeline goes to the day that's on the diagram, but holds still while a bar is being moved.
task follow_the_diagram {
  run while not trial.is_trying_dates
  restart on @day

  if not @weeks.has(@day) { @weeks_ahead = (@day - desk.today) / 7 }
}
