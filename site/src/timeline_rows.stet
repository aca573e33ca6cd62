// The timeline's bars, which can be moved by the pointer or the arrow keys.
import page
import extra/sortable/dragging
import ./commands
import ./desk
import ./focus
import ./rules/days { Span }
import ./rules/job { Job }
import ./rules/paths { connects_everyone }
import ./words { code }

pub view Rows(shown: Span) {
  var pressed_id = 0
  var pressed_at = 0.0

  live drag = dragging.drag<Int>(
    on.lift: focus.select(value),
    on.follow: follow(),
    on.drop: commands.keep_trial(),
    on.cancel: focus.cancel_trial(),
  )
  live visible = desk.jobs.filter(job => days_drawn(job, shown) is not none)

  // A key can end a drag before the pointer is let go.
  task hold_the_bar {
    run while @drag.is_pressed

    focus.hold_bar(true)
    on_exit(() => focus.hold_bar(false))
    await until not focus.is_holding_bar
    @drag.stop()
  }

  fn press(id: Int, pointer: PointerEvent) {
    (@pressed_id, @pressed_at) = (id, pointer.client_x)
    @drag.begin(id, pointer.handle)
  }

  fn follow() {
    area = page.rect("#days") else return
    columns = (@drag.pointer.x - @pressed_at) * F64(shown.length()) / area.width
    shift_within(
      shown,
      @pressed_id,
      columns.round().to_int_clamped(-shown.length(), shown.length()),
    )
  }

  // Like a field, a bar keeps what the keys have done to it when the focus leaves.
  <ul
    class="rows"
    on.focusout={if not @drag.is_lifted { commands.keep_trial() }}
    on.touchmove={if @drag.is_lifted { event.prevent_default() }}
  >
    for saved in @visible key saved.id {
      job = if focus.job is some(selected) and selected.id == saved.id { selected } else { saved }
      <Row job={job} shown={shown} on.press={press(job.id, value)}/>
    }
  </ul>
  if @visible.is_empty() { <p class="quiet">"No work is planned in these weeks."</p> }
}

// Some of the bar always stays on the chart, where the pointer or the keys still have hold of it.
// So in weeks that have all passed, it has nowhere to go.
fn shift_within(shown: Span, id: Int, by: Int) {
  if focus.job?.id != id { focus.select(id) }
  days = focus.saved_job?.days else return
  if shown.last < desk.today { return }
  focus.try_shift(min(max(by, shown.first - days.last), shown.last - days.first))
}

// An overrun has no known end, so it's drawn to the edge of the chart.
fn days_drawn(job: Job, shown: Span) -> Span? {
  last = if job.is_overrunning(desk.today) { max(job.days.last, shown.last) } else { job.days.last }
  shown.overlap(Span { first: job.days.first, last })
}

view Row(job: Job, shown: Span, on.press: PointerEvent) {
  live is_selected = focus.job?.id == job.id

  <li
    id="row-{job.id}"
    class.selected={@is_selected}
    class.in-conflict={focus.is_in_conflict(job.id)}
    data-stage={job.stage.name}
  >
    <span class="label" role="presentation" on.click={focus.select(job.id)}>
      <b>{code(job.id)}</b>" {job.title}"
    </span>
    <div class="track">
      if days_drawn(job, shown) is some(days) {
        <Bar job={job} days={days} shown={shown} on.press={on.press(value)}/>
      }
      if @is_selected and not job.has_started() { <BlockedDays job={job} shown={shown}/> }
    </div>
  </li>
}

fn column(day: Int, shown: Span) -> Int { day - shown.first + 1 }

view Bar(job: Job, days: Span, shown: Span, on.press: PointerEvent) {
  fn nudge(by: Int) {
    if not job.has_started() { shift_within(shown, job.id, focus.shift + by) }
  }

  // Enter clicks too, and may come in the middle of a drag.
  fn click() {
    focus.hold_bar(false)
    if focus.is_trying_dates { commands.keep_trial() } else { focus.select(job.id) }
  }

  <button
    id="bar-{job.id}"
    class="plain bar"
    class.movable={not job.has_started()}
    class.overrun={job.is_overrunning(desk.today)}
    style.grid-column-start={column(days.first, shown)}
    style.grid-column-end={column(days.last + 1, shown)}
    aria-label="{code(job.id)}, {job.stage.name}, {words.dates(job.days)}"
    on.pointerdown={if not job.has_started() { on.press(event) }}
    on.click={click()}
    on.keydown.left.prevent={nudge(-1)}
    on.keydown.right.prevent={nudge(1)}
  >
    {words.lines(job.lines)}
    if job.is_overrunning(desk.today) { " · out until restored" }
  </button>
}

// Marks the days on which the selected job would cut someone off, so that it's plain where it fits.
view BlockedDays(job: Job, shown: Span) {
  for day in max(shown.first, desk.today)..=shown.last {
    if connects_everyone(focus.others.lines_out(day) + copy job.lines) { continue }
    <i class="blocked" style.grid-column-start={column(day, shown)}></i>
  }
}
