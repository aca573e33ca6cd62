// Four weeks of work, with a bar for each job and the customers at risk on each day.
import icons
import ./desk
import ./focus
import ./rules/days { Day }
import ./rules/impact { impact_of }
import ./timeline_rows { Rows }
import ./tool { Tool }
import ./trial
import ./words

// A column is at its full height when this many customers are at risk.
const tallest_column = 8_000.0

pub view Timeline() {
  <section class="timeline" aria-label="Timeline">
    <header>
      <h2 id="weeks">{words.dates(focus.weeks)}</h2>
      <p role="status">
        if trial.is_trying_dates and focus.job is some(job) {
          "Trying {words.dates(job.days)}. Let go or press Enter to keep it. Escape cancels."
        } else {
          "Drag a bar to try other dates. "
          <i class="hatch"></i>
          " marks the days on which it would cut customers off."
        }
      </p>
      <Tool label="Earlier week" icon={icons.chevron_left} on.click={focus.turn_weeks(-1)}/>
      <Tool label="Later week" icon={icons.chevron_right} on.click={focus.turn_weeks(1)}/>
    </header>
    <div class="scrolls">
      <div class="chart">
        <p class="axis">
          "Customers "
          <span class="thin">"on one path"</span>
          " or "
          <span class="cut">"cut off"</span>
        </p>
        <div class="days" id="days">
          for day in focus.weeks.first..=focus.weeks.last { <DayColumn day={day}/> }
        </div>
        <Rows shown={focus.weeks}/>
      </div>
    </div>
  </section>
}

view DayColumn(day: Day) {
  live out = if day < desk.today { [] } else { focus.lines_out_on(day) }
  live impact = impact_of([@out])
  live cut_off = @impact.customers(:cut_off)
  live on_one_path = @impact.customers(:one_path)
  live summary =
    "{words.day(day)}: {@cut_off.with_commas()} cut off, {@on_one_path.with_commas()} on one path"

  is_past = day < desk.today

  <div
    class="column"
    class.weekend={words.formatted("%u", day) >= "6"}
    class.shown={day == focus.day}
    class.today={day == desk.today}
  >
    <button
      class="plain day"
      disabled={is_past}
      aria-label={if is_past { words.day(day) } else { @summary }}
      aria-pressed={day == focus.day}
      data-tip={if is_past { none } else { @summary }}
      on.click={focus.show_day(day)}
    >
      <small>{words.formatted("%a", day).first_bytes(1)}</small>
      <b>{words.date_of(day).day}</b>
      <span class="risk">
        <i class="thin" style.height="{height_of(@on_one_path)}%"></i>
        <i class="cut" style.height="{height_of(@cut_off)}%"></i>
      </span>
    </button>
  </div>
}

// Even the smallest town gets a sliver that can be seen.
fn height_of(customers: Int) -> F64 {
  if customers == 0 { 0.0 } else { (100.0 * F64(customers) / tallest_column).clamp(8.0, 100.0) }
}
