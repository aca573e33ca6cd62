// A planning board for line outages. The rules are in rules/, the state is in desk.stet and
// focus.stet, and the other files draw it.
import widgets/dialog
import widgets/toasts
import widgets/tooltips
import ./cards { Cards }
import ./desk
import ./help { HelpDialog, press_shortcut }
import ./network_panel { NetworkPanel }
import ./request_form { RequestDialog }
import ./return_form { ReturnDialog }
import ./study_panel { StudyPanel }
import ./timeline { Timeline }
import ./top_bar { Notices, TopBar }

// Whichever control leads there, Start over drops no card without a yes.
claim before desk.start_over(_, going) { going.is_empty() or dialog.confirm returned true }

view Page() {
  <div class="app" on.keydown={press_shortcut(event)}>
    <TopBar/>
    <main>
      <div class="planning"><Notices/><Cards/><Timeline/></div>
      <div class="beside"><NetworkPanel/><StudyPanel/></div>
    </main>
    <RequestDialog/>
    <ReturnDialog/>
    <HelpDialog/>
    <dialog.ConfirmDialog/>
    <toasts.ToastList/>
    <tooltips.Tooltips/>
  </div>
}
