// What the page says once a command has been carried out. Each function reads the board as that
// command left it, and `lost` has the ids of the cards that it cost their approval.
import widgets/toasts
import ./desk
import ./rules/days { Span }
import ./rules/job { Job, Stage }
import ./words { code }

// News that the planner may have to act on stays for longer than the usual 5 seconds.
const time_to_act = 10s

// Catch up may name any number of cards.
const time_to_read_a_list = 30s

pub fn requested(id: Int) { show_with_study(id, "{code(id)} is now requested.") }

pub fn moved(id: Int, from: Stage, to: Stage) {
  verb = if Int(to) < Int(from) { "is back in {to.label}" } else { "is now {to.name}" }
  show_with_study(id, "{code(id)} {verb}.", advice: words.shortfall(desk.schedule.jobs[id]))
}

pub fn started_early(id: Int) { show_with_study(id, "{code(id)} is now underway.") }

// An edit is made in the form, or by choosing other days.
pub type Edit = in_form | new_days(Span)

pub fn edited(id: Int, how: Edit, was_approved: Bool) {
  verb = match how {
    :in_form => "is saved"
    :new_days(days) => "has moved to {words.dates(days)}"
  }

  again = if was_approved and not desk.is_approved(id) {
    ", and has to be approved again"
  } else {
    ""
  }

  show_with_study(id, "{code(id)} {verb}{again}.")
}

pub fn removed(id: Int) { toasts.show("{code(id)} is removed. Undo brings it back.") }

pub fn return_day_saved(seen: Job, day: Int, lost: [Int]) {
  state = if day == seen.days.last { "still" } else { "now" }
  opening = "{code(seen.id)} is {state} due back on {words.day(day)}."
  if lost.is_empty() { return show_with_study(seen.id, opening) }
  warn("{opening} {say_lost(lost)}")
}

pub fn approved_again(approved: [Job]) {
  opening = if approved.is_empty() {
    "Nothing was approved again."
  } else {
    "{words.codes(approved)} {words.agreeing(approved.size, "is", "are")} approved again."
  }

  left = desk.jobs.filter(job => job.is_withdrawn() and job.days.last >= desk.today)
  if left.is_empty() {
    return toasts.show(opening, kind: :success, duration: time_to_act)
  }

  verb = words.agreeing(left.size, "wasn't approved, because it", "weren't approved, because they")
  warn("{opening} {words.codes(left)} {verb} would cut customers off.")
}

pub fn new_day(lost: [Int]) {
  if not lost.is_empty() {
    warn(lost.map(id => "{say_lost([id])} {why_lost(id)}").join(" "))
  }
}

// This just names the cards, and each of them gives its own reason.
pub fn caught_up(lost: [Int]) {
  opening = "The board has caught up to {words.day(desk.today)}."
  if lost.is_empty() { return toasts.show(opening, kind: :success) }
  toasts.show("{opening} {say_lost(lost)}", kind: :warning, duration: time_to_read_a_list)
}

pub fn undone_or_redone(underway_before: [Job]) {
  stopped = underway_before.filter(job => not is_among(job, desk.underway))
  resumed = desk.underway.filter(job => not is_among(job, underway_before))
  sentences = [
    words.jobs_are(stopped, "no longer underway"),
    words.jobs_are(resumed, "underway again"),
  ].filter_map(sentence => sentence)
  if not sentences.is_empty() { warn(sentences.join(" ")) }
}

pub fn started_over() {
  toasts.show("This is a fresh board. Undo brings back the last one.")
}

// Follows the news with what a study of the job now finds, and then any advice.
fn show_with_study(id: Int, opening: Str, advice: Text? = none) {
  study = desk.studies.get(id) else return toasts.show(opening, kind: :success)
  kind: toasts.Kind = if study.cuts_anyone_off() { :warning } else { :success }
  found = "{opening} {words.outcome(study.impact)}"
  ending = advice else return toasts.show(found, kind: kind)
  toasts.show("{found} {ending}", kind: kind, duration: time_to_act)
}

fn warn(text: Str) { toasts.show(text, kind: :warning, duration: time_to_act) }

fn say_lost(ids: [Int]) -> Text {
  loss = words.agreeing(ids.size, "has lost its approval", "have lost their approvals")
  "{words.listed(ids.map(code))} {loss}."
}

fn why_lost(id: Int) -> Text {
  study = desk.studies.get(id) else return "Its days passed before it was started."
  words.cause_of_cut(study)
}

// Compares all that can't change once a job has started, since the boards on each side of a Start
// over use the same ids.
fn is_among(job: Job, started: [Job]) -> Bool {
  started.any(other => {
    (other.id, other.days.first) == (job.id, job.days.first)
      and other.title == job.title
      and other.crew == job.crew
      and other.lines == job.lines
  })
}
