// The network on the day that the planner is looking at.
import icons
import ./desk
import ./diagram { Diagram, Legend }
import ./focus
import ./tool { Tool }
import ./words

pub view NetworkPanel() {
  live working = focus.jobs_on(focus.day)

  <section class="wall dark" aria-label="Network">
    <header>
      <Tool
        label="Show the day before"
        icon={icons.chevron_left}
        disabled={focus.day == desk.today}
        on.click={focus.show_day(focus.day - 1)}
      />
      <Tool
        label="Show the day after"
        icon={icons.chevron_right}
        on.click={focus.show_day(focus.day + 1)}
      />
      <hgroup>
        <h2 id="shown-day">
          {words.day(focus.day)} if focus.day == desk.today { ", today" }
        </h2>
        <p id="scenario">
          if @working.first_where(job => job.is_pending()) is some(job) {
            "If {words.code(job.id)} went ahead"
          } else {
            "Approved and underway work"
          }
        </p>
      </hgroup>
      <dl id="day-figures">
        <Figure label="cut off" count={focus.impact.customers(:cut_off)} class="dead"/>
        <Figure label="on one path" count={focus.impact.customers(:one_path)} class="thin"/>
      </dl>
    </header>
    <Diagram jobs={@working} label="The network on {words.day(focus.day)}"/>
    <Legend/>
  </section>
}

view Figure(label: Str, count: Int, ...div) {
  <div class.zero={count == 0} ...><dt>{label}</dt><dd>{count.with_commas()}</dd></div>
}
