// What the planner can do. Each command says what came of it.
import widgets/dialog
import widgets/toasts
import ./desk
import ./focus
import ./refusals
import ./rules/board { ReturnRefusal }
import ./rules/days { Span, final_day }
import ./rules/example { featured_id }
import ./rules/job { Job, Stage }
import ./words { code }

// The button that takes a card on from each stage.
pub table next_step(stage: Stage) -> (Str, Stage)? {
  :requested => ("Study", :studied)
  :studied   => ("Approve", :approved)
  :approved  => ("Start", :underway)
  :underway  => ("Restore", :restored)
  :restored  => none
}

pub fn move(job: Job, to: Stage, before: Int? = none) {
  (id, from) = (job.id, job.stage)
  focus.select(id)
  desk.move(id, to, before) catch refusal { return refusals.show_for_card(id, refusal) }
  if from == to { return }
  verb = if Int(to) < Int(from) { "is back in {to.label}" } else { "is now {to.name}" }
  shortfall = words.shortfall(desk.schedule.jobs[id])
  report(id, "{code(id)} {verb}.", advice: shortfall)
}

// `days` are those that the planner has been told it would have.
pub fn start_early(seen: Job, days: Span) {
  focus.select(seen.id)
  desk.start_early(seen, days) catch refusal {
    return refusals.show_for_early_start(seen, days, refusal)
  }

  report(seen.id, "{code(seen.id)} is now underway.")
}

// These two return false if the board refused.
pub fn request(job: Job) -> Bool {
  id = desk.request(job) catch refusal {
    refusals.show_for_card(job.id, refusal)
    return false
  }

  focus.select(id)
  report(id, "{code(id)} is now requested.")
  true
}

pub fn revise(seen: Job, edited: Job) -> Bool { save(seen, edited, "{code(seen.id)} is saved") }

// Moves the selected job to these days.
pub fn reschedule(days: Span) {
  job = copy focus.saved_job else return
  _ = save(job, Job { ..job, days }, "{code(job.id)} has moved to {words.dates(days)}")
}

fn save(seen: Job, take edited: Job, take news: Text) -> Bool {
  id = edited.id
  had_approval = is_approved(id)
  desk.revise(seen, edited) catch refusal {
    refusals.show_for_card(id, refusal)
    return false
  }

  focus.select(id)
  again = if had_approval and not is_approved(id) { ", and has to be approved again" } else { "" }
  report(id, "{news}{again}.")
  true
}

fn is_approved(id: Int) -> Bool { desk.schedule.jobs.get(id)?.stage == :approved }

pub fn remove(id: Int) {
  desk.remove(id) catch refusal { return refusals.show_for_card(id, refusal) }
  focus.select(none)
  toasts.show("{code(id)} is removed. Undo brings it back.")
}

// Gives the selected job the dates that its bar has been moved to.
pub fn keep_trial() {
  tried = copy focus.job else return
  saved = copy focus.saved_job else return
  focus.end_trial()
  if tried.days != saved.days { reschedule(tried.days) }
}

// `cost` has the ids of the approvals that the planner has been told it would withdraw.
pub fn change_return_day(seen: Job, day: Int, cost: [Int]) fails ReturnRefusal {
  desk.change_return_day(seen, day, cost)
  focus.select(seen.id)
  state = if day == seen.days.last { "still" } else { "now" }
  news = "{code(seen.id)} is {state} due back on {words.day(day)}."
  if cost.is_empty() { return report(seen.id, news) }
  toasts.show("{news} {say_withdrawn(cost)}", kind: :warning, duration: 10s)
}

pub fn approve_again() {
  approved = desk.approve_again() catch _ { return refusals.show_for_approve_again() }
  focus.select(approved.first()?.id)
  news = if approved.is_empty() {
    "Nothing was approved again."
  } else {
    "{words.codes(approved)} {words.agreeing(approved.size, "is", "are")} approved again."
  }

  left = desk.jobs.filter(job => job.is_withdrawn() and job.days.last >= desk.today)
  if left.is_empty() { return toasts.show(news, kind: :success, duration: 10s) }
  verb = words.agreeing(left.size, "wasn't approved, because it", "weren't approved, because they")
  toasts.show(
    "{news} {words.codes(left)} {verb} would cut customers off.",
    kind: :warning,
    duration: 10s,
  )
}

pub fn next_day() {
  if desk.today == final_day { return refusals.show_for_next_day() }
  withdrawn = desk.next_day()
  focus.select(withdrawn.first())
  if withdrawn.is_empty() { return }
  toasts.show(withdrawn.map(id => why_withdrawn(id)).join(" "), kind: :warning, duration: 10s)
}

fn why_withdrawn(id: Int) -> Text {
  reason = if desk.studies.get(id) is some(study) {
    words.cause_of_cut(study)
  } else {
    "Its days passed before it was started."
  }

  "{code(id)} has lost its approval. {reason}"
}

// Any number of approvals may be lost, so the news just names them, and each card gives its reason.
pub fn catch_up() {
  withdrawn = desk.catch_up()
  focus.select(withdrawn.first())
  news = "The board has caught up to {words.day(desk.today)}."
  if withdrawn.is_empty() { return toasts.show(news, kind: :success) }
  toasts.show("{news} {say_withdrawn(withdrawn)}", kind: :warning, duration: 30s)
}

fn say_withdrawn(ids: [Int]) -> Text {
  loss = words.agreeing(ids.size, "has lost its approval", "have lost their approvals")
  "{words.listed(ids.map(code))} {loss}."
}

// Dates that are being tried are the latest thing to take back.
pub fn undo() {
  if focus.can_cancel_trial { return focus.cancel_trial() }
  before = copy desk.underway
  desk.undo()
  report_underway(before)
}

pub fn redo() {
  focus.cancel_trial()
  before = copy desk.underway
  desk.redo()
  report_underway(before)
}

fn report_underway(before: [Job]) {
  news = [
    say_of(before.filter(job => not is_among(job, desk.underway)), "no longer underway"),
    say_of(desk.underway.filter(job => not is_among(job, before)), "underway again"),
  ].filter_map(sentence => sentence)
  if not news.is_empty() { toasts.show(news.join(" "), kind: :warning, duration: 10s) }
}

// Compares all that can't change once a job has started, since the boards on each side of a Start
// over use the same ids.
fn is_among(job: Job, started: [Job]) -> Bool {
  started.any(other => {
    (other.id, other.days.first) == (job.id, job.days.first)
      and other.title == job.title
      and other.crew == job.crew
      and other.lines == job.lines
  })
}

// Such as "#102 (L9) is still underway.", or none if there are no jobs.
fn say_of(jobs: [Job], state: Str) -> Text? {
  if jobs.is_empty() { return none }
  names = words.listed(jobs.map(job => "{code(job.id)} ({words.lines(job.lines)})"))
  "{names} {words.agreeing(jobs.size, "is", "are")} {state}."
}

pub action start_over(with_example: Bool) {
  skip if running

  going = copy desk.jobs
  if not going.is_empty() {
    underway = say_of(desk.underway, "still underway") else "None is underway."
    is_agreed = await dialog.confirm(
      "Start over?",
      detail: "{going.size.with_noun("card", "cards")} would go. {underway}",
      accept: "Discard the board",
      decline: "Cancel",
      is_destructive: true,
    )
    if not is_agreed { return }
  }

  if not desk.start_over(with_example, going) { return refusals.show_for_start_over() }
  focus.select(if with_example { featured_id } else { none })
  toasts.show("This is a fresh board. Undo brings back the last one.")
}

// Follows the news with what a study of the job now finds, and then any advice.
fn report(id: Int, news: Str, advice: Text? = none) {
  study = desk.studies.get(id) else return toasts.show(news, kind: :success)
  kind: toasts.Kind = if study.cuts_anyone_off() { :warning } else { :success }
  found = "{news} {words.outcome(study.impact)}"
  ending = advice else return toasts.show(found, kind: kind)
  toasts.show("{found} {ending}", kind: kind, duration: 10s)
}
