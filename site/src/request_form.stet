// The form for a new request or a change to one, which studies the job as it's filled in.
import router
import text_search
import widgets/combobox
import widgets/dialog
import ./commands
import ./desk
import ./diagram { Diagram }
import ./refusals
import ./rules/days { Span, final_day }
import ./rules/draft { Draft, Mistake }
import ./rules/job { Job }
import ./rules/network { Line }
import ./rules/study { Study, study }
import ./words { code }

data Editing { job: Job, is_new: Bool }

var editing: Editing? = none

pub fn start_request() {
  days = Span { first: min(desk.today + 1, final_day), last: min(desk.today + 2, final_day) }
  job = Job { id: 0, title: "", crew: "", lines: [], days }
  @editing = Editing { job, is_new: true }
}

pub fn start_editing(job: Job) { @editing = Editing { job, is_new: false } }

pub view RequestDialog() {
  if @editing is some(editing) {
    // Another tab may take the next id while the form is open.
    id = if editing.is_new { desk.board.next_id } else { editing.job.id }
    <RequestForm original={Job { ..editing.job, id }} is_new={editing.is_new}/>
  }
}

view RequestForm(original: Job, is_new: Bool) {
  var draft = Draft.of(original)
  var was_sent = false

  live heading = if is_new { "New request" } else { "Edit {code(original.id)}" }
  live mistake = mistake_in(@draft, original)
  live has_changes = @draft != Draft.of(original)

  task guard_the_draft {
    run while @has_changes

    await router.ask_before_leaving("Discard what you've entered?")
  }

  fn send() {
    @was_sent = true
    job = @draft.finished(desk.today, original) catch _ { return }
    is_saved = if is_new { commands.request(job) } else { commands.revise(original, job) }
    if is_saved { @editing = none }
  }

  action close() {
    skip if running

    if @has_changes {
      if not await dialog.confirm(
        "Discard what you've entered?",
        accept: "Discard",
        decline: "Keep editing",
      ) {
        return
      }
    }

    @editing = none
  }

  <dialog.Dialog class="request" aria-label={@heading} on.close={close()}>
    <form on.submit={send()}>
      <h2>{@heading}</h2>
      <div class="fields">
        <label>
          "Work"
          <input
            autofocus
            maxlength="80"
            placeholder="Such as: Replace a pole"
            value={edit @draft.title}
          />
        </label>
        <label>"Crew (optional)" <input maxlength="40" value={edit @draft.crew}/></label>
        <LinesField lines={edit @draft.lines} search={edit @draft.search}/>
        <div class="dates">
          <label>"First day" <input type="date" value={edit @draft.first}/></label>
          <label>"Last day" <input type="date" value={edit @draft.last}/></label>
        </div>
        if original.stage == :approved {
          <small>"Changing the lines or the days withdraws this job's approval."</small>
        }
      </div>
      <Preview draft={@draft} original={original} on.pick={@draft.toggle(value)}/>
      <footer>
        if @was_sent and @mistake is some(mistake) {
          <p class="mistake" role="alert">{refusals.explain_mistake(mistake)}</p>
        }
        <button type="button" on.click={close()}>"Cancel"</button>
        <button class="primary">
          if is_new { "Add request" } else { "Save" }
        </button>
      </footer>
    </form>
  </dialog.Dialog>
}

fn mistake_in(draft: Draft, original: Job) -> Mistake? {
  _ = draft.finished(desk.today, original) catch mistake { return mistake }
  none
}

fn option_for(line: Line) -> combobox.Option {
  combobox.Option { value: line.name, label: words.route(line) }
}

view LinesField(edit lines: List<Line>, edit search: Text) {
  live options = Line.all.map(option_for).filter(it => text_search.contains(it.label, @search))

  <div class="lines">
    <label for="lines">"Lines to take out"</label>
    <combobox.MultiSelect
      id="lines"
      chosen={@lines.map(option_for)}
      options={@options}
      no_options="No line or town has that name."
      on.search={@search = value}
      on.change={@lines = Line.all.filter(line => value.has(option_for(line)))}
    />
  </div>
}

// Shows the draft's worst day, and lets its lines be picked from the diagram.
view Preview(draft: Draft, original: Job, on.pick: Line) {
  live others = desk.schedule.without(original.id)
  live trial = Job {
    ..original,
    lines: draft.lines,
    days: days_of(draft, original) else original.days,
    stage: :requested,
  }

  live found: Study? = if days_of(draft, original) is none { none } else { study(@others, @trial) }
  live day = @found?.worst_day() else desk.today

  <div class="preview dark">
    <p class="caption"><b>{words.day(@day)}</b>" · Click a line to add or remove it."</p>
    <Diagram
      jobs={@others.jobs_out(@day) + [@trial]}
      label="The network with this request"
      is_picker={true}
      on.pick={on.pick(value)}
    />
    <p id="first-look" role="status" class.cut={@found?.cuts_anyone_off() else false}>
      if draft.lines.is_empty() {
        "Pick a line to see who it affects."
      } else if @found is some(found) {
        if found.cuts_anyone_off() {
          {words.cause_of_cut(found)}
        } else {
          {words.outcome(found.impact)}
        }
      } else {
        "These dates can't be studied."
      }
    </p>
  </div>
}

fn days_of(draft: Draft, original: Job) -> Span? {
  draft.days(desk.today, original) catch _ { return none }
}
