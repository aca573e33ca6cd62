// Why the planner can't do something. A command shows its refusal as a message, and a form asks for
// the words and shows them itself.
import widgets/toasts
import ./desk
import ./rules/board { EarlyRefusal, Refusal, ReturnRefusal }
import ./rules/days { Span }
import ./rules/draft { Mistake }
import ./rules/job { Job, longest_job }
import ./rules/study { study }
import ./words { code }

// A refusal that names a job or says what to do next stays for longer than the usual 5 seconds.
const time_to_read = 8s

const catch_up_first = "the board is behind the real date. Catch up first."
const too_many_days = "One request can cover {longest_job} days at most."

fn before_today(which: Str) -> Text {
  "The {which} can't be before today, which is {words.day(desk.today)}."
}

fn changed_in_another_tab(id: Int, verb: Str) -> Text {
  "{code(id)} has been changed in another tab. Cancel, and then {verb} it as it is now."
}

fn show(reason: Str) { toasts.show(reason, kind: :error, duration: time_to_read) }

// For a request, an edit, a move or a removal.
pub fn show_for_card(id: Int, refusal: Refusal) { show(explain_card(id, refusal)) }

pub fn show_for_early_start(job: Job, days: Span, refusal: EarlyRefusal) {
  show(explain_early_start(job, days, refusal))
}

pub fn show_for_approve_again() { show("Nothing can be approved, because {catch_up_first}") }

pub fn show_for_next_day() { toasts.show("The calendar ends today.", kind: :error) }

pub fn show_for_start_over() {
  toasts.show("The cards have changed in another tab, so they're kept.", kind: :error)
}

fn explain_card(id: Int, refusal: Refusal) -> Text {
  gone = "{code(id)} is no longer on the board."
  job: read Job? = desk.schedule.jobs.get(id)
  match refusal {
    :missing => gone
    :changed_meanwhile => changed_in_another_tab(id, "edit")
    :no_lines => "A job needs at least one line."
    :too_long => too_many_days
    :starts_in_the_past => before_today("first day")
    :out_of_order if job?.stage == :restored =>
      "{code(id)} is finished. More work needs a new request."
    :out_of_order | :already_started if job?.stage == :underway => {
      can_change = job?.can_have_return_day(desk.today) else return gone
      other_way = if can_change { " or have its return day changed" } else { "" }
      "{code(id)} has its lines out, so it can only be restored{other_way}."
    }
    :already_started => "{code(id)} is finished, so it can't be changed."
    :out_of_order =>
      "{code(id)} is {job?.stage.name else return gone}, and cards move one stage at a time."
    :board_is_behind => "{code(id)} can't be approved, because {catch_up_first}"
    :days_have_passed => "{code(id)} needs new dates, because its days have passed."
    :too_early => {
      first = words.day(job?.days.first else return gone)
      if desk.is_behind {
        return "{code(id)} can't start until {first}, and {catch_up_first}"
      }

      "{code(id)} can't start until {first}. To begin it today, use Start early in its study."
    }
    :cuts_customers_off => {
      cause = if desk.studies.get(id) is some(found) { " {words.cause_of_cut(found)}" } else { "" }
      "{code(id)} can't be approved.{cause}"
    }
  }
}

fn explain_early_start(job: Job, days: Span, refusal: EarlyRefusal) -> Text {
  opening = "{code(job.id)} can't start early on {words.dates(days)}."
  match refusal {
    :board_is_behind => "{code(job.id)} can't start early, because {catch_up_first}"
    :changed_meanwhile => "{opening} The board has been changed in another tab."
    :cuts_customers_off => {
      found = study(desk.schedule.without(job.id), Job { ..job, days }) else return opening
      "{opening} {words.cause_of_cut(found)}"
    }
  }
}

pub fn explain_mistake(mistake: Mistake) -> Text {
  match mistake {
    :not_picked(search) => "“{search}” hasn't been picked. Pick a line, or clear that text."
    :no_title => "Say what the work is."
    :no_lines => "Pick at least one line."
    :no_days => "Give a first and a last day."
    :ends_before_it_starts => "The last day can't be before the first."
    :starts_in_the_past => before_today("first day")
    :too_long => too_many_days
  }
}

pub fn explain_return_day(job: Job, refusal: ReturnRefusal) -> Text {
  match refusal {
    :not_underway => "{code(job.id)} is no longer underway, because of a change in another tab."
    :changed_meanwhile => changed_in_another_tab(job.id, "change")
    :before_today => before_today("return day")
    :too_long => {
      last = words.day(job.last_allowed_day())
      "A job can cover {longest_job} days at most, and for {code(job.id)} those end on {last}."
    }
    :cost_has_changed =>
      "Another tab has changed which approvals this day would withdraw. Check them, and save again."
  }
}
