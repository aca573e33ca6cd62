// The five columns of cards.
import icons { Icon }
import extra/sortable
import ./commands
import ./desk
import ./focus
import ./marks { is_due, marks }
import ./rules/job { Job, Stage }
import ./words { code }

table hint_when_empty(stage: Stage) -> Str {
  :requested => "No crew is waiting."
  :studied   => "Study a request to bring it here."
  :approved  => "Nothing is approved."
  :underway  => "Every line is in service."
  :restored  => "Finished work ends here."
}

pub view Cards() {
  live columns = Stage.all.map(stage => desk.cards_at(stage))
  live board = sortable.board(@columns, job => job.id, job => code(job.id), on.move: drop(value))

  fn drop(move: sortable.Move<Int>) {
    job = copy desk.schedule.jobs.get(move.id) else return
    commands.move(job, Stage.all[move.to.list], before: move.before)
  }

  <div class="stages">
    for index, stage in Stage.all key stage {
      <section class="stage" id="stage-{stage.name}" data-stage={stage.name}>
        <h2>{stage.label} <span class="tally">{@columns[index].size}</span></h2>
        if @columns[index].is_empty() { <p class="hint">{hint_when_empty(stage)}</p> }
        <sortable.Column board={@board} index={index} label={stage.label} class="pile">
          view row(job) { <Card job={job}/> }
        </sortable.Column>
      </section>
    }
  </div>
}

view Card(job: Job) {
  live is_selected = focus.job?.id == job.id

  fn step(click: PointerEvent, to: Stage) {
    click.stop_propagation()
    commands.move(job, to)
    Window.focus("title-{job.id}")
  }

  <article
    class="job"
    id="card-{job.id}"
    class.selected={@is_selected}
    class.in-conflict={focus.is_in_conflict(job.id)}
    on.click={focus.select(job.id)}
  >
    <p class="code">{code(job.id)}</p>
    <button id="title-{job.id}" class="plain title" aria-pressed={@is_selected}>{job.title}</button>
    <p class="when"><b>{words.lines(job.lines)}</b>" · {words.dates(job.days)}"</p>
    <ul class="marks">
      for mark in marks(job) key mark.text {
        <li data-tone={mark.tone.name}><Icon name={mark.tone.icon}/>{mark.text}</li>
      }
    </ul>
    if commands.next_step(job.stage) is some((verb, to)) {
      <button
        class="step"
        class.ready={is_due(job)}
        aria-label="{verb} {code(job.id)}"
        on.click={step(event, to)}
      >
        {verb}
      </button>
    }
  </article>
}
