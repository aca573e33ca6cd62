// What the planner can do. Each command changes the desk and the selection, and leaves it to
// news.stet or refusals.stet to say what came of it.
import widgets/dialog
import ./desk
import ./focus
import ./news
import ./refusals
import ./rules/board { ReturnRefusal }
import ./rules/days { Span, final_day }
import ./rules/example { featured_id }
import ./rules/job { Job, Stage }
import ./trial
import ./words

// The button that takes a card on from each stage.
pub table next_step(stage: Stage) -> (Str, Stage)? {
  :requested => ("Study", :studied)
  :studied   => ("Approve", :approved)
  :approved  => ("Start", :underway)
  :underway  => ("Restore", :restored)
  :restored  => none
}

pub fn move(job: Job, to: Stage, before: Int? = none) {
  (id, from) = (job.id, job.stage)
  focus.select(id)
  desk.move(id, to, before) catch refusal { return refusals.show_for_card(id, refusal) }
  if from != to { news.moved(id, from, to) }
}

// `days` are those that the planner has been told it would have.
pub fn start_early(seen: Job, days: Span) {
  focus.select(seen.id)
  desk.start_early(seen, days) catch refusal {
    return refusals.show_for_early_start(seen, days, refusal)
  }

  news.started_early(seen.id)
}

// These two return false if the board refused.
pub fn request(job: Job) -> Bool {
  id = desk.request(job) catch refusal {
    refusals.show_for_card(job.id, refusal)
    return false
  }

  focus.select(id)
  news.requested(id)
  true
}

pub fn revise(seen: Job, edited: Job) -> Bool { save(seen, edited, :in_form) }

// Moves the selected job to these days.
pub fn reschedule(days: Span) {
  job = copy focus.saved_job else return
  _ = save(job, Job { ..job, days }, :new_days(days))
}

fn save(seen: Job, take edited: Job, how: news.Edit) -> Bool {
  id = edited.id
  was_approved = desk.is_approved(id)
  desk.revise(seen, edited) catch refusal {
    refusals.show_for_card(id, refusal)
    return false
  }

  focus.select(id)
  news.edited(id, how, was_approved)
  true
}

pub fn remove(id: Int) {
  desk.remove(id) catch refusal { return refusals.show_for_card(id, refusal) }
  focus.select(none)
  news.removed(id)
}

// `cost` has the ids of the approvals that the planner has been told it would withdraw.
pub fn change_return_day(seen: Job, day: Int, cost: [Int]) fails ReturnRefusal {
  desk.change_return_day(seen, day, cost)
  focus.select(seen.id)
  news.return_day_saved(seen, day, cost)
}

pub fn approve_again() {
  approved = desk.approve_again() catch _ { return refusals.show_for_approve_again() }
  focus.select(approved.first()?.id)
  news.approved_again(approved)
}

pub fn next_day() {
  if desk.today == final_day { return refusals.show_for_next_day() }
  lost = desk.next_day()
  focus.select(lost.first())
  news.new_day(lost)
}

pub fn catch_up() {
  lost = desk.catch_up()
  focus.select(lost.first())
  news.caught_up(lost)
}

// Dates that are being tried are the latest thing to take back.
pub fn undo() {
  if trial.cancel() { return }
  before = copy desk.underway
  desk.undo()
  news.undone_or_redone(before)
}

pub fn redo() {
  trial.cancel()
  before = copy desk.underway
  desk.redo()
  news.undone_or_redone(before)
}

pub action start_over(with_example: Bool) {
  skip if running

  going = copy desk.jobs
  if not going.is_empty() {
    is_agreed = await dialog.confirm(
      "Start over?",
      detail: words.cards_that_would_go(going),
      accept: "Discard the board",
      decline: "Cancel",
      is_destructive: true,
    )
    if not is_agreed { return }
  }

  if not desk.start_over(with_example, going) { return refusals.show_for_start_over() }
  focus.select(if with_example { featured_id } else { none })
  news.started_over()
}
