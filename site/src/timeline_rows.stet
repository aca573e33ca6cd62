// The timeline's bars. What the pointer and the keys do to them is in trial.stet.
import ./desk
import ./focus
import ./rules/days { Span }
import ./rules/job { Job }
import ./rules/paths { connects_everyone }
import ./trial
import ./words { code }

pub view Rows(shown: Span) {
  live visible = desk.jobs.filter(job => days_drawn(job, shown) is not none)

  <ul
    class="rows"
    on.focusout={trial.leave_bar()}
    on.touchmove={if trial.is_dragging { event.prevent_default() }}
  >
    for saved in @visible key saved.id {
      job = if focus.job is some(selected) and selected.id == saved.id { selected } else { saved }
      <Row job={job} shown={shown}/>
    }
  </ul>
  if @visible.is_empty() { <p class="quiet">"No work is planned in these weeks."</p> }
}

// An overrun has no known end, so it's drawn to the edge of the chart.
fn days_drawn(job: Job, shown: Span) -> Span? {
  last = if job.is_overrunning(desk.today) { max(job.days.last, shown.last) } else { job.days.last }
  shown.overlap(Span { first: job.days.first, last })
}

view Row(job: Job, shown: Span) {
  live is_selected = focus.job?.id == job.id

  <li
    id="row-{job.id}"
    class.selected={@is_selected}
    class.in-conflict={focus.is_in_conflict(job.id)}
    data-stage={job.stage.name}
  >
    <span class="label" role="presentation" on.click={focus.select(job.id)}>
      <b>{code(job.id)}</b>" {job.title}"
    </span>
    <div class="track">
      if days_drawn(job, shown) is some(days) {
        <Bar job={job} days={days} shown={shown}/>
      }
      if @is_selected and not job.has_started() { <BlockedDays job={job} shown={shown}/> }
    </div>
  </li>
}

fn column(day: Int, shown: Span) -> Int { day - shown.first + 1 }

view Bar(job: Job, days: Span, shown: Span) {
  <button
    id="bar-{job.id}"
    class="plain bar"
    class.movable={not job.has_started()}
    class.overrun={job.is_overrunning(desk.today)}
    style.grid-column-start={column(days.first, shown)}
    style.grid-column-end={column(days.last + 1, shown)}
    aria-label="{code(job.id)}, {job.stage.name}, {words.dates(job.days)}"
    on.pointerdown={trial.press_bar(job, event)}
    on.click={trial.click_bar(job.id)}
    on.keydown.left.prevent={trial.nudge_bar(job, -1)}
    on.keydown.right.prevent={trial.nudge_bar(job, 1)}
  >
    {words.lines(job.lines)}
    if job.is_overrunning(desk.today) { " · out until restored" }
  </button>
}

// Marks the days on which the selected job would cut someone off, so that it's plain where it fits.
view BlockedDays(job: Job, shown: Span) {
  for day in max(shown.first, desk.today)..=shown.last {
    if connects_everyone(focus.others.lines_out(day) + copy job.lines) { continue }
    <i class="blocked" style.grid-column-start={column(day, shown)}></i>
  }
}
