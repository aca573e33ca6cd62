// The keyboard shortcuts, and the dialog that explains the page.
import widgets/dialog
import widgets/shortcuts { Command }
import ./commands
import ./request_form { start_request }

type Shortcut = new_request | next_day | undo | redo | help

var is_open = false
var listener = shortcuts.Listener()

live keys: List<Command<Shortcut>> = [
  Command { id: :new_request, label: "New request", keys: "n" },
  Command { id: :next_day, label: "Next day", keys: "d" },
  Command { id: :undo, label: "Undo", keys: "mod+z" },
  Command { id: :redo, label: "Redo", keys: "mod+shift+z" },
  Command { id: :help, label: "How it works", keys: "?" },
]

pub fn show_help() { @is_open = true }

pub fn press_shortcut(key: KeyEvent) {
  match @listener.press(key, @keys) else return {
    :new_request => start_request()
    :next_day => commands.next_day()
    :undo => commands.undo()
    :redo => commands.redo()
    :help => show_help()
  }
}

pub view HelpDialog() {
  if not @is_open { return }
  <dialog.Dialog class="help" aria-label="How it works" on.close={@is_open = false}>
    // Otherwise Close takes the focus, and a short window opens at the end of the text.
    <h2 autofocus tabindex="-1">"How it works"</h2>
    <p>
      "Crews ask for days when they can take lines out of service. "
      "You move their cards from left to right, by dragging them or with their buttons. "
      "The board has its own calendar, which moves only when you press Next day or Catch up. "
      "While it's behind the real date, nothing can be approved or started early."
    </p>
    <ul>
      <li>
        <b>"Cut off"</b>
        " means that a town has no path to either grid intake. A job can't be approved if that "
        "would happen on any of its days."
      </li>
      <li>
        <b>"One path"</b>
        " means that losing one more line could cut a town off. That's a warning, and the choice "
        "is yours."
      </li>
      <li>
        <b>"An overrun"</b>
        " stays out until you mark it restored, or give it a new return day. Approvals are "
        "rechecked each new day, and any that fail go back to Studied as withdrawn."
      </li>
      <li>
        <b>"Start early"</b>
        " is in the study of an approved job whose first day is still ahead. The job begins today, "
        "keeps its length and gives up its old days. It's refused if anyone would be cut off on "
        "the new ones."
      </li>
      <li>
        <b>"Change return day"</b>
        " gives an underway job a new last day out, from its study or an overrun's notice. It "
        "first names the approvals that this would withdraw. After a late start, it offers the "
        "day that gives the job its full length."
      </li>
      <li>
        <b>"Approve again"</b>
        " shows when withdrawn cards could get their approval back. It approves those that pass "
        "the usual check, soonest first. No approval comes back until you ask."
      </li>
      <li>
        <b>"The figures"</b>
        " count each customer once, at their worst, and include the other approved work on the "
        "same days. They show connection only, and never electrical safety."
      </li>
    </ul>
    <h3>"Things to try on the example board"</h3>
    <ol>
      <li>"Drag #106 along the timeline until Fernlea and Gorsey come back."</li>
      <li>"Press Next day without restoring #102, and watch #104."</li>
      <li>"Then give #102 today as its return day, and approve #104 again."</li>
      <li>"Select #109, and have it share an outage."</li>
    </ol>
    <h3>"Keys"</h3>
    <shortcuts.Sheet commands={@keys}/>
    <footer><button class="primary" on.click={@is_open = false}>"Close"</button></footer>
  </dialog.Dialog>
}
