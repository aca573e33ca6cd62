// The page's title, the board's calendar, and the commands that aren't about one job.
import icons { Drawing, Icon }
import widgets/menus
import ./commands
import ./desk
import ./help { show_help }
import ./request_form { start_request }
import ./return_form { start_changing_return_day }
import ./tool { Tool }
import ./trial
import ./words { code }

pub view TopBar() {
  <header class="top-bar">
    <span class="logo"><Icon name={icons.utility_pole}/></span>
    <hgroup>
      <h1>"Planned Outage Requests"</h1>
      <p>"Jobs that are harmless alone can cut off customers together."</p>
    </hgroup>
    <div class="calendar">
      <p>"Today is " <b id="today">{words.day(desk.today)}</b></p>
      <button class="small" on.click={commands.next_day()}>
        <Icon name={icons.sunrise}/>"Next day"
      </button>
    </div>
    <div class="tools">
      <HistoryTool
        label="Undo"
        icon={icons.undo_2}
        has_step={desk.can_undo}
        on.click={commands.undo()}
      />
      <HistoryTool
        label="Redo"
        icon={icons.redo_2}
        has_step={desk.can_redo}
        on.click={commands.redo()}
      />
      <menus.Menu class="ghost icon small" aria-label="Start over" data-tip="Start over">
        view label() { <Icon name={icons.eraser}/> }
        <menus.MenuItem on.click={commands.start_over(true)}>
          "Start over with the example"
        </menus.MenuItem>
        <menus.MenuItem on.click={commands.start_over(false)}>
          "Start over with an empty board"
        </menus.MenuItem>
      </menus.Menu>
      <Tool label="How it works" icon={icons.circle_question_mark} on.click={show_help()}/>
    </div>
    <button class="primary" on.click={start_request()}>
      <Icon name={icons.plus}/>"New request"
    </button>
  </header>
}

// Like its key, this drops the dates that are being tried, even if it has no step to take.
view HistoryTool(label: Str, icon: Drawing, has_step: Bool, on.click) {
  <Tool
    label={label}
    icon={icon}
    disabled={not has_step and not trial.is_trying_dates}
    on.mousedown={trial.hold_focus_on_bar(event)}
    on.click={on.click()}
  />
}

pub view Notices() {
  if desk.is_unreadable {
    <p class="notice" role="alert">
      "The saved board was damaged or broke the rules, so this is the example board."
    </p>
  }
  if desk.is_behind {
    <p class="notice" id="behind" role="alert">
      <Icon name={icons.calendar_clock}/>
      <span>
        <b>"The board is behind. "</b>
        "It's on {words.day(desk.today)}, but the real date is {words.day(desk.real_today)}. "
        "Nothing can be approved until it catches up."
      </span>
      <button class="small" on.click={commands.catch_up()}>"Catch up"</button>
    </p>
  }
  for job in desk.jobs key job.id {
    if not job.is_overrunning(desk.today) { continue }
    <p class="notice" role="alert">
      <Icon name={icons.clock_alert}/>
      <span>
        <b>"{code(job.id)} has overrun. "</b>
        "It keeps {words.lines(job.lines)} out {words.until_overrun_ends(job, "marked restored")}"
      </span>
      <button
        class="small"
        aria-label="Change return day for {code(job.id)}"
        on.click={start_changing_return_day(job)}
      >
        "Change return day"
      </button>
      <button class="small" on.click={commands.move(job, :restored)}>
        "Mark {code(job.id)} restored"
      </button>
    </p>
  }
  if not desk.could_approve_again.is_empty() {
    approvals = words.agreeing(desk.could_approve_again.size, "its approval", "their approvals")
    <p class="notice good" id="approve-again" role="status">
      <Icon name={icons.rotate_ccw}/>
      <span><b>{words.codes(desk.could_approve_again)}</b>" could get {approvals} back."</span>
      <button class="small" on.click={commands.approve_again()}>"Approve again"</button>
    </p>
  }
}
