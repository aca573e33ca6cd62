// The drawing of the network. It's a diagram of connections, and isn't to scale.
import ./rules/impact { Supply, impact_of, lifelines }
import ./rules/job { Job }
import ./rules/network { Line, Station }
import ./words

table position(station: Station) -> (Int, Int) {
  :highmoor => (50, 170)
  :saltend  => (550, 170)
  :alder    => (130, 46)
  :birchby  => (300, 46)
  :crowden  => (470, 46)
  :dunmore  => (225, 170)
  :eastwick => (375, 170)
  :fernlea  => (75, 294)
  :gorsey   => (225, 294)
  :hythe    => (375, 294)
  :ivel     => (525, 294)
}

table LineState | label: Str {
  in_service    | "in service"
  lifeline      | "someone's only path"
  out           | "out of service"
  unfed         | "in service, but has no path"
  proposed      | "requested"
}

// Draws the network with the lines of all these jobs out.
pub view Diagram(jobs: [Job], label: Str, is_picker: Bool = false, on.pick: Line) {
  live out = Line.all.filter(line => jobs.any(job => job.lines.has(line)))
  live impact = impact_of([@out])
  live relied_on = lifelines(@out)

  fn state_of(line: Line) -> LineState {
    if jobs.any(job => job.lines.has(line) and not job.is_pending()) { return :out }
    if @out.has(line) { return :proposed }
    if @impact.supply(line.from) == :cut_off { return :unfed }
    if @relied_on.has(line) { :lifeline } else { :in_service }
  }

  <svg class="diagram" viewBox="0 0 600 340" role="group" aria-label={label}>
    for line in Line.all key line {
      <Wire line={line} holders={jobs.filter(job => job.lines.has(line))} state={state_of(line)}/>
    }
    for station in Station.all key station {
      if station.is_intake {
        <Intake station={station}/>
      } else {
        <Town town={station} supply={@impact.supply(station)}/>
      }
    }
    if is_picker {
      for line in Line.all key line { <Target line={line} on.pick={on.pick(line)}/> }
    }
  </svg>
}

view Wire(line: Line, holders: [Job], state: LineState) {
  (x1, y1) = position(line.from)
  (x2, y2) = position(line.to)
  (x, y) = middle_of(line)

  <g
    class="wire"
    data-line={line.name}
    data-state={state.name}
    role="img"
    aria-label="{words.route(line)}, {state.label}"
  >
    <line x1={x1} y1={y1} x2={x2} y2={y2}/>
    <g transform="translate({x} {y})">
      <rect x="-17" y="-10" width="34" height="20" rx="10"/>
      <text class="line-name" y="4">{line.label}</text>
      if holders.first() is some(job) {
        <text class="holder" y="25">
          {words.code(job.id)} if holders.size > 1 { " +{holders.size - 1}" }
        </text>
      }
    </g>
  </g>
}

// A wide spot to click, in the middle of a line. The form has a field for the keyboard.
view Target(line: Line, on.pick) {
  (x, y) = middle_of(line)

  <circle
    class="target"
    data-line={line.name}
    role="presentation"
    cx={x}
    cy={y}
    r="26"
    on.click={on.pick()}
  />
}

fn middle_of(line: Line) -> (Int, Int) {
  (from, to) = (position(line.from), position(line.to))
  ((from.0 + to.0) / 2, (from.1 + to.1) / 2)
}

view Intake(station: Station) {
  (x, y) = position(station)

  <g class="intake" transform="translate({x} {y})">
    <rect x="-43" y="-24" width="86" height="48" rx="24"/>
    <text class="name" y="-1">{station.label}</text>
    <text class="count" y="14">"grid intake"</text>
  </g>
}

view Town(town: Station, supply: Supply) {
  (x, y) = position(town)

  <g
    class="town"
    data-supply={supply.name}
    transform="translate({x} {y})"
    role="img"
    aria-label="{town.label}, {words.customers(town.customers)}: {supply.label}"
  >
    <rect class="box" x="-42" y="-21" width="84" height="42" rx="7"/>
    <text class="name" y="-1">{town.label}</text>
    <text class="count" y="14">{town.customers.with_commas()}</text>
    if supply != :two_paths {
      // On the bottom row, the flag goes underneath, where there are no lines.
      <g transform="translate(0 {if y > 200 { 27 } else { -26 }})">
        <rect class="flag" x="-33" y="-8" width="66" height="16" rx="4"/>
        <text class="flag-text" y="3.5">{supply.label}</text>
      </g>
    }
  </g>
}

pub view Legend() {
  <ul class="legend" aria-label="Key to the lines">
    <li data-state="in_service">"In service"</li>
    <li data-state="out">"Out"</li>
    <li data-state="proposed">"Requested"</li>
    <li data-state="lifeline">"Only path left"</li>
  </ul>
}
