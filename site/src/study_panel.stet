// All that's known about the selected job.
import icons { Icon }
import ./advice { Advice }
import ./commands
import ./desk
import ./focus
import ./request_form { start_editing }
import ./return_form { start_changing_return_day }
import ./rules/job { Job, Stage }
import ./rules/study { Period, Study }
import ./tool { Tool }
import ./words { code }

pub view StudyPanel() {
  <section id="study" aria-label="Study" tabindex="-1">
    if focus.job is some(job) {
      <div class="scrolls" key={job.id}>
        <Heading job={job}/>
        <Steps job={job}/>
        if words.shortfall(job) is some(shortfall) { <p id="shortfall">{shortfall}</p> }
        if focus.findings is some(found) {
          <Verdict job={job} found={found}/>
          <Obstacles job={job} found={found}/>
        } else if job.stage == :restored {
          <p class="verdict" data-tone="clear">
            "This job was restored on {words.day(job.days.last)}."
          </p>
        } else {
          <p class="verdict" data-tone="cut">"Its days have passed, so it needs new dates."</p>
        }
        if not job.has_started() { <Advice job={job}/> }
        if focus.findings is some(found) { <Periods job={job} periods={found.periods}/> }
      </div>
    } else {
      <p class="nothing">"Select a card to see who it affects, and what it overlaps."</p>
    }
    <p class="caveat">"Results show connection only, never electrical safety."</p>
  </section>
}

view Heading(job: Job) {
  <header data-stage={job.stage.name}>
    <h2><span>{code(job.id)}</span>" {job.title}"</h2>
    <div class="tools">
      if not job.has_started() {
        <Tool label="Edit" icon={icons.pencil} on.click={start_editing(job)}/>
      }
      if job.stage != :underway {
        <Tool label="Remove" icon={icons.trash} on.click={commands.remove(job.id)}/>
      }
      <Tool label="Close the study" icon={icons.x} on.click={focus.select(none)}/>
    </div>
    <p id="particulars">
      <b>{job.stage.label}</b>
      " · {words.dates(job.days)} · {job.lines.map(words.route).join(", ")}"
      if not job.crew.is_empty() { " · {job.crew}" }
    </p>
  </header>
}

// Each stage has its own buttons, so a double click or a second Enter can't take another step. The
// row takes the focus from the one that goes.
view Steps(job: Job) {
  <div class="actions" tabindex="-1">
    if commands.next_step(job.stage) is some((verb, to)) {
      <button
        key={job.stage}
        class="small"
        class.primary={desk.board.objection(job, to, desk.real_today) is none}
        on.click={commands.move(job, to)}
      >
        {verb}
      </button>
    }
    if job.early_days(desk.today) is some(days) {
      <button class="small" on.click={commands.start_early(job, days)}>
        "Start early on {words.dates(days)}"
      </button>
    }
    if job.stage == :underway {
      <button class="small" on.click={start_changing_return_day(job)}>"Change return day"</button>
    }
    if job.stage is :studied | :approved {
      earlier = Stage.all[Int(job.stage) - 1]
      <button key={job.stage} class="ghost small" on.click={commands.move(job, earlier)}>
        <Icon name={icons.corner_up_left}/>
        "Back to {earlier.label}"
      </button>
    }
  </div>
}

view Verdict(job: Job, found: Study) {
  exposed = found.impact.towns(:one_path)
  on_one_path = words.customers(found.impact.customers(:one_path))

  if job.is_overrunning(desk.today) {
    <p class="verdict" data-tone="cut">
      <strong>"It was due back on {words.day(job.days.last)}. "</strong>
      "Its lines count as out {words.until_overrun_ends(job, "restored")}"
    </p>
  }
  if found.cuts_anyone_off() {
    <p class="verdict" data-tone="cut">
      <strong>
        if job.failed_recheck { "Its approval was withdrawn. " } else { "It can't be approved. " }
      </strong>
      {words.cause_of_cut(found)}
      if not exposed.is_empty() { " Another {on_one_path} are on one path." }
    </p>
  } else if not exposed.is_empty() {
    <p class="verdict" data-tone="thin">
      <strong>"Nobody is cut off. "</strong>
      if job.is_overrunning(desk.today) { "Today" } else { "On some or all of its days" }
      ", {on_one_path} in {words.towns(exposed)} have only one path."
    </p>
  } else {
    <p class="verdict" data-tone="clear">
      <strong>"Nobody is cut off. "</strong>
      if job.is_overrunning(desk.today) { "Today, every" } else { "Every" }
      " customer keeps two paths."
    </p>
  }
}

view Obstacles(job: Job, found: Study) {
  if not found.conflicts.is_empty() {
    <h3>"Conflicts with"</h3>
    <JobLinks id="conflicts" jobs={found.conflicts}/>
  }
  if not found.rivals.is_empty() {
    <h3>
      if job.is_pending() { "Can't be approved as well as" } else { "Stands in the way of" }
    </h3>
    <JobLinks id="rivals" jobs={found.rivals}/>
  }
}

view JobLinks(jobs: [Job], ...ul) {
  <ul class="links" ...>
    for job in jobs key job.id {
      <li>
        <button class="link" on.click={focus.open(job.id)}>"{code(job.id)} {job.title}"</button>
        <small>
          "{words.lines(job.lines)} · "
          if job.is_overrunning(desk.today) { "overrun" } else { {words.dates(job.days)} }
        </small>
      </li>
    }
  </ul>
}

view Periods(job: Job, periods: [Period]) {
  <h3>
    if job.is_overrunning(desk.today) { "Today's overlap" } else { "Every period of overlap" }
  </h3>
  <ol class="periods">
    for period in periods key period.days.first {
      <li><PeriodButton period={period}/></li>
    }
  </ol>
}

view PeriodButton(period: Period) {
  (cut_off, on_one_path) = (period.impact.customers(:cut_off), period.impact.customers(:one_path))

  <button
    class="plain period"
    aria-pressed={period.days.has(focus.day)}
    on.click={focus.show_day(period.days.first)}
  >
    <b>{words.dates(period.days)}</b>
    <span class="company">
      if period.alongside.is_empty() { "alone" } else { "with {words.codes(period.alongside)}" }
    </span>
    <span class="result">
      if cut_off > 0 {
        <span data-tone="cut">"{cut_off.with_commas()} cut off"</span>
      }
      if on_one_path > 0 {
        <span data-tone="thin">"{on_one_path.with_commas()} on one path"</span>
      }
      if cut_off + on_one_path == 0 { <span data-tone="clear">"All on two paths"</span> }
    </span>
  </button>
}
