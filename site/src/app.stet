// A planning board for line outages. The rules are in rules/, the state is in desk.stet and
// focus.stet, and the other files draw it.
import icons { Icon }
import widgets/toasts
import ./cards { Cards }
import ./network_panel { NetworkPanel }
import ./study_panel { StudyPanel }

view Page() {
  <div class="app">
    <header class="top-bar">
      <span class="logo"><Icon name={icons.utility_pole}/></span>
      <hgroup>
        <h1>"Planned Outage Requests"</h1>
        <p>"Jobs that are harmless alone can cut off customers together."</p>
      </hgroup>
    </header>
    <main>
      <div class="planning"><Cards/></div>
      <div class="beside"><NetworkPanel/><StudyPanel/></div>
    </main>
    <toasts.ToastList/>
  </div>
}
