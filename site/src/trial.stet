// Trying other dates for the selected job, by dragging its bar or by the arrow keys. The page
// studies the job on those dates, but nothing is saved until they're kept.
//
// They're kept when:
// - the drag is let go
// - the bar is clicked, or Enter is pressed on it, which also ends a drag
// - the focus leaves a bar that isn't being dragged
//
// They're dropped, and the drag ends too, when:
// - Escape is pressed, or the browser cancels the drag
// - Undo or Redo is pressed
// - another tab removes or starts the job
//
// They're also dropped when the selection is set, as Next day's key does. A drag then goes on.
import page
import extra/sortable/dragging
import ./commands
import ./desk
import ./focus
import ./rules/job { Job }

// How many days the selected job's bar has been moved.
var shift = 0

var pressed_id = 0
var pressed_at = 0.0

live drag = dragging.drag<Int>(
  on.lift: focus.select(value),
  on.follow: follow_pointer(),
  on.drop: keep_dates(),
  on.cancel: drop_dates(),
)

pub live is_trying_dates = @shift != 0
pub live is_dragging = @drag.is_lifted

// A bar that's held on its own dates isn't trying any, but the pointer's next move would.
live can_cancel = @is_trying_dates or @drag.is_pressed

// The job as it would be on the dates that are being tried.
pub fn applied_to(job: Job) -> Job {
  if job.has_started() { return job }
  days = job.days.starting(job.days.first + @shift) else return job
  job.revised(Job { ..job, days })
}

// Moving a bar.

pub fn press_bar(job: Job, pointer: PointerEvent) {
  if job.has_started() { return }
  (@pressed_id, @pressed_at) = (job.id, pointer.client_x)
  @drag.begin(job.id, pointer.handle)
}

pub fn nudge_bar(job: Job, by: Int) {
  if not job.has_started() { try_shift(job.id, @shift + by) }
}

fn follow_pointer() {
  area = page.rect("#days") else return
  length = focus.weeks.length()
  columns = (@drag.pointer.x - @pressed_at) * F64(length) / area.width
  try_shift(@pressed_id, columns.round().to_int_clamped(-length, length))
}

fn try_shift(id: Int, wanted: Int) {
  if focus.job?.id != id { focus.select(id) }
  days = focus.saved_job?.days else return

  // Some of the bar always stays on the chart, where the pointer or the keys still have hold of it.
  // So in weeks that have all passed, it has nowhere to go.
  if focus.weeks.last < desk.today { return }
  on_chart = min(max(wanted, focus.weeks.first - days.last), focus.weeks.last - days.first)

  // A bar stops at today. One that began before today can stay where it is, but can't go earlier.
  to_today = desk.today - days.first
  @shift = if to_today > 0 and on_chart <= 0 { 0 } else { max(on_chart, to_today) }
  focus.show_worst_day()
}

// Keeping the dates.

// Enter clicks too, and may come in the middle of a drag.
pub fn click_bar(id: Int) {
  if @is_trying_dates { keep_dates() } else { focus.select(id) }
  stop_drag()
}

// Like a field, a bar keeps what the keys have done to it when the focus leaves.
pub fn leave_bar() {
  if not @is_dragging { keep_dates() }
}

fn keep_dates() {
  tried = copy focus.job else return
  saved = copy focus.saved_job else return
  @shift = 0
  if tried.days != saved.days { commands.reschedule(tried.days) }
}

// Dropping the dates.

pub fn drop_dates() { @shift = 0 }

// Returns false if there was nothing to cancel.
pub fn cancel() -> ignorable Bool {
  if not @can_cancel { return false }
  drop_dates()
  stop_drag()
  true
}

fn stop_drag() {
  if @drag.is_pressed { @drag.stop() }
}

// A button that cancels mustn't take the focus from the bar, which would keep the dates first.
pub fn hold_focus_on_bar(press: PointerEvent) {
  if @is_trying_dates { press.prevent_default() }
}

// A handler would miss Escape if a tooltip took it, or a finger had left the focus elsewhere.
task cancel_on_escape {
  run while @can_cancel

  await Window.wait_for_key("Escape")
  cancel()
}

task cancel_when_job_goes_or_starts {
  run while @is_trying_dates and (focus.saved_job?.has_started() else true)

  cancel()
}
