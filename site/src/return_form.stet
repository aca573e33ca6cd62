// The form for an underway job's return day, which shows the cost as the day is chosen.
import router
import time
import widgets/dialog
import ./commands
import ./desk
import ./refusals
import ./rules/board { last_free_day }
import ./rules/job { Job, longest_job }
import ./words { code }

// The job as it was when the form was opened.
var changing: Job? = none

pub fn start_changing_return_day(job: Job) { @changing = job }

pub view ReturnDialog() {
  if @changing is some(job) { <ReturnForm seen={job}/> }
}

view ReturnForm(seen: Job) {
  var opened_at =
    words.date_of(seen.full_length_day(desk.today) else max(seen.days.last, desk.today))
  var date: time.Date? = @opened_at
  var complaint: Text? = none

  live cost = cost_of(seen, @date)

  // Another tab can change the cost just as Save is pressed, so a new one takes a second press.
  var cost_when_chosen = cost_of(seen, @date)

  task guard_the_date {
    run while @date != @opened_at

    await router.ask_before_leaving("Discard what you've entered?")
  }

  fn stay_open(reason: Text?) { (@complaint, @cost_when_chosen) = (reason, @cost) }

  fn send() {
    day = @date?.day_number() else return stay_open("Give a return day, with a four-digit year.")
    if @cost is not none and @cost != @cost_when_chosen {
      return stay_open(refusals.explain_return_day(seen, :cost_has_changed))
    }

    commands.change_return_day(seen, day, @cost else []) catch refusal {
      return stay_open(refusals.explain_return_day(seen, refusal))
    }

    @changing = none

    // An overrun's notice has gone, with the button that the focus would go back to.
    if seen.is_overrunning(desk.today) { Window.focus("title-{seen.id}") }
  }

  heading = "Change return day for {code(seen.id)}"

  <dialog.Dialog class="return" aria-label={heading} on.close={@changing = none}>
    // The browser's own check would say only that a year such as 0027 is before 1000.
    <form novalidate on.submit={send()}>
      <h2>{heading}</h2>
      <p class="job-name">"{seen.title} · {words.lines(seen.lines)} · {words.dates(seen.days)}"</p>
      <label>
        "Return day (its last day out)"
        <input autofocus type="date" value={edit @date} on.input={stay_open(none)}/>
      </label>
      <Cost seen={seen} cost={@cost}/>
      <footer>
        if @complaint is some(reason) { <p class="mistake" role="alert">{reason}</p> }
        <button type="button" on.click={@changing = none}>"Cancel"</button>
        <button class="primary">"Save"</button>
      </footer>
    </form>
  </dialog.Dialog>
}

// The ids of the approvals that this date would withdraw, or none if it would be refused.
fn cost_of(seen: Job, date: time.Date?) -> List<Int>? {
  desk.board.cost_of_return_day(seen, try date?.day_number()) catch _ { return none }
}

view Cost(seen: Job, cost: List<Int>?) {
  last_allowed = seen.last_allowed_day()

  if not desk.underway.any(job => job.id == seen.id and job.asks_the_same_as(seen)) {
    <p id="cost" role="status">"This job has changed since the form was opened."</p>
  } else if last_allowed < desk.today {
    <p id="cost" role="status">
      "It has been out for over {longest_job} days, so it can only be restored."
    </p>
  } else {
    <div id="cost" role="status" class.costly={not (cost?.is_empty() else true)}>
      match cost {
        none => <p>"Choose a day from {words.day(desk.today)} to {words.day(last_allowed)}."</p>
        some([]) => <p>"This day would withdraw no approvals."</p>
        some(ids) => {
          <p>"This day would withdraw {ids.size.with_noun("approval", "approvals")}:"</p>
          <ul>
            for job in desk.jobs.filter(job => ids.has(job.id)) key job.id {
              <li>
                <b>{code(job.id)}</b>
                " {job.title} · {words.lines(job.lines)} · {words.dates(job.days)}"
              </li>
            }
          </ul>
        }
      }
    </div>
    <p id="last-free-day">
      if last_free_day(desk.schedule, seen) is some(day) {
        "The latest return day that withdraws nothing is {words.day(day)}."
      } else {
        "No allowed return day withdraws anything."
      }
    </p>
  }
}
