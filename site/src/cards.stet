// The five columns of cards.
import browser
import icons { Icon }
import extra/sortable
import ./commands
import ./desk
import ./focus
import ./marks { is_due, marks }
import ./rules/job { Job, Stage }
import ./words { code }

table hint_when_empty(stage: Stage) -> Str {
  :requested => "No crew is waiting."
  :studied   => "Study a request to bring it here."
  :approved  => "Nothing is approved."
  :underway  => "Every line is in service."
  :restored  => "Finished work ends here."
}

pub view Cards() {
  live columns = Stage.all.map(stage => desk.cards_at(stage))
  live board = sortable.board(@columns, job => job.id, job => code(job.id), on.move: drop(value))
  live is_held_by_keys = @board.holding is not none and not @board.is_pressed

  fn drop(move: sortable.Move<Int>) {
    job = copy desk.schedule.jobs.get(move.id) else return
    commands.move(job, Stage.all[move.to.list], before: move.before)
  }

  // extra/sortable lets a click on the dots pick a card up, and the next click put it somewhere
  // else. Here that would start or restore a job, so this hears each click before it does.
  fn screen_click(click: browser.PointerEvent) {
    is_from_the_keys = click.detail == 0
    if is_from_the_keys { return }
    if @is_held_by_keys { put_back() }
    dots = click.target_element?.closest(".sortable-handle") else return
    click.stop_immediate_propagation()
    focus.select(dots.next_element_sibling?.id.strip_prefix("card-")?.to_int())
  }

  fn listen() {
    window.on_click(click => screen_click(click), capture: true)

    // A disabled button is pressed without a click.
    window.on_pointerup(press => {
      if @is_held_by_keys and press.target_element?.closest(":disabled") is not none { put_back() }
    })
  }

  <div class="stages" on.mount={listen()}>
    for index, stage in Stage.all key stage {
      <section class="stage" id="stage-{stage.name}" data-stage={stage.name}>
        <h2>{stage.label} <span class="tally">{@columns[index].size}</span></h2>
        if @columns[index].is_empty() { <p class="hint">{hint_when_empty(stage)}</p> }
        <sortable.Column board={@board} index={index} label={stage.label} class="pile">
          view row(job) { <Card job={job}/> }
        </sortable.Column>
      </section>
    }
  </div>
}

// Escape is the only way that extra/sortable has to call off a move.
action put_back() {
  overlap if running

  _ = await window.dispatch_event(KeyboardEvent("keydown", key: "Escape"))
}

view Card(job: Job) {
  live is_selected = focus.job?.id == job.id

  fn step(click: PointerEvent, to: Stage) {
    click.stop_propagation()
    commands.move(job, to)
    Window.focus("title-{job.id}")
  }

  <article
    class="job"
    id="card-{job.id}"
    class.selected={@is_selected}
    class.in-conflict={focus.is_in_conflict(job.id)}
    on.click={focus.select(job.id)}
  >
    <p class="code">{code(job.id)}</p>
    <button id="title-{job.id}" class="plain title" aria-pressed={@is_selected}>{job.title}</button>
    <p class="when"><b>{words.lines(job.lines)}</b>" · {words.dates(job.days)}"</p>
    <ul class="marks">
      for mark in marks(job) key mark.text {
        <li data-tone={mark.tone.name}><Icon name={mark.tone.icon}/>{mark.text}</li>
      }
    </ul>
    <p class="held">"Held. Arrows move it, and Space drops it."</p>
    if commands.next_step(job.stage) is some((verb, to)) {
      <button
        class="step"
        class.ready={is_due(job)}
        aria-label="{verb} {code(job.id)}"
        on.click={step(event, to)}
      >
        {verb}
      </button>
    }
  </article>
}
