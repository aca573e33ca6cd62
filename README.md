# Planned Outage Requests

This page is a planning board for a small, made-up electric network. Crews ask for days when they
can take lines out of service, and a planner moves each job's card through Requested, Studied,
Approved, Underway and Restored. The page catches jobs that are harmless alone but cut off customers
together. Its results show connection only, and say nothing about loading, protection or electrical
safety.

## Try it
Run `stet run --watch` in this folder, and open http://127.0.0.1:8080. The page needs no server of
its own, and saves the board in your browser. A first visit opens an example board, whose dates
count from today. To get that back later, press the eraser and choose "Start over with the example".

1. **Find why #106 can't be approved.** Click its title, "Repair cable joint". Its study, under the
   diagram, says "It can't be approved. Together with #103 and #105, it cuts off 3,490 customers in
   Fernlea and Gorsey." The diagram shows that the three jobs take out L9, L11 and L12, which are
   all the lines into those towns.
2. **Give it other dates.** Under "Other dates", press the button marked "Less exposed". You could
   also drag its bar along the timeline, or move the bar with the arrow keys.
3. **Approve it.** Press Approve. The card moves to Approved, and the page says "#106 is now
   approved. Nobody is cut off, but 880 customers are on one path."

New request adds a job of your own, and `?` opens the help, which has more to try.

## The rules

### Studies and approval
- A town is *cut off* if no lines in service join it to a grid intake. It's *on one path* if losing
  one more line would cut it off, so two routes that share a line count as one.
- **A job can't be approved if anyone would be cut off on any of its days.** One path is only a
  warning.
- A job's figures cover the whole network on its days, with all other approved and underway work.
  Each customer is counted once, at their worst. A move reports those figures, and the diagram shows
  the worst day, or today if the job has no days left.
- A card *conflicts* with a job if one of its lines has a part in the cut: with the job's lines out,
  and some, all or none of the rest, that line is the one that cuts a town off. A request *clashes*
  with a job if together they would cut off a town that neither does without the other.

### Requests and edits
- Outages take whole days, including the first and the last. A request needs a line, covers 180 days
  at most, and can't be given a first day that has passed.
- New days cost a job its approval, and new lines send it back to Requested. A job that has started
  can't be edited, apart from its return day, and one that's underway can't be removed.
- The form isn't saved while "Lines to take out" holds text that hasn't been picked, other than
  spaces. It quotes that text, which counts as a change.
- A form that's refused stays open, and one that has changes asks before a reload.

### Moving cards and bars
- Cards move one stage at a time, and can go back until they start. You can drag a card or press its
  button. By keyboard, Space on its dots holds it, the arrow keys carry it, and Space drops it.
- A click or a tap changes a job's stage only on a control that says it will, so one on a card's
  dots only selects it. A held card is outlined and says "Held". Escape puts it back, and so does
  any click or tap, which then does what it usually does.
- Moving a bar tries other dates. Letting go or pressing Enter keeps them and ends the drag. Leaving
  the bar, even by a click elsewhere, keeps them too, which can cost the job its approval.
- Escape, Undo and Redo drop those dates unsaved, and end the drag for good. Undo then takes back
  nothing else.

### Starting work
- Start, or a drag to Underway, works only on one of the job's days. Its days then begin on the day
  that it started, and later end on the day that it's restored.
- A job that starts late keeps its last day. The page says how many days short it is, and Change
  return day opens at the day that would give it its full length. That ends once its return day has
  been changed, or that day has passed. Boards from before this rule have no record of late starts.
- **Start early** is in the study of an approved job whose first day is still ahead. The job gives
  up its old days for as many from today, as the button shows, and is never called late or short.
  It's refused if anyone would be cut off on the new days, and the refusal names the conflicting
  cards. No other job changes to make room.
- After an early start or a new return day, the card shows the last day that it was approved for.

### Overruns and return days
- A job that's underway after its last day has *overrun.* It counts as out on every day ahead, until
  it's restored or given a new return day.
- An underway job's *return day* is its last day out. **Change return day,** in its study or an
  overrun's notice, can set it any number of times, to any day from today to the job's 180th. The
  same day changes nothing.
- Up to that 180th day, an overrun's notice, its study and a refusal to move or edit it say that the
  day can be changed. After it, the job can only be restored.
- A return day is never refused for the sake of an approval. The form first names the approvals that
  it would withdraw, and gives the latest day that would withdraw none.

### Withdrawn approvals
- After each new day or new return day, every approval is checked again, soonest first and then in
  the order requested. One that now fails, or whose days have passed, goes back to Studied.
- That card is *withdrawn* until it's moved to another stage or given other lines or days. Its
  approval never comes back by itself.
- **Approve again** shows when withdrawn cards could be approved. It takes them in the same order,
  and approves each that passes the usual check, counting those just approved. It names them, and
  the withdrawn cards with days left that it didn't approve.

### Other dates and shared outages
- A job that's blocked, has a clash or has run out of days is offered the nearest dates on each
  side. Dates that clash with a request are offered only if there are no others.
- Two jobs could *share* an outage if they need the same line, both could go ahead, and moving one
  would leave that line out for fewer days. The shorter goes wholly inside the longer, and the line
  stays out until both are restored.
- With each partner, a share takes dates that clash with no request if there are any, and of those,
  the largest saving and then the nearest. If they all clash, it names the requests.
- The saving counts all of the job's lines, from today on. It supposes that overruns go on, and that
  every request which could be approved now goes ahead, unless it clashes with the job on the days
  that are being counted. So it's always worded "saves up to".
- A job whose days passed before it started is offered shares too. Its saving is counted as if it
  had asked for its full length after all other work, and a tie goes to the earliest dates.

### The calendar
- "Today" is the board's own day. It starts at the real date, moves only with **Next day** or
  **Catch up,** and ends with 9999. Catch up is Next day for each missed day, and names the
  approvals that were lost.
- While the board is *behind* the real date, a notice gives both days, **nothing can be approved or
  started early,** and Approve again isn't offered. Those refusals say to catch up first, as does
  Start's before a job's first day. All else works, so the missed days can be entered one by one.
- The page reads the device's clock twice a minute, and at each move or early start. A board that's
  ahead has no notice.

### Undo and Start over
- Undo takes back the last 200 changes, until a reload or a change in another tab. Catch up, Approve
  again, an early start and a new return day are one step each.
- The Undo and Redo buttons do just what their keys do, so both are enabled while dates are being
  tried.
- Undo, Redo and Start over put a whole other board in place. So they can take back even a start, or
  bring back an approval or an early start while the board is behind. Undo and Redo name each job
  that stops or starts being underway.
- If the board has any cards, Start over says how many would go, names the underway jobs and their
  lines, and asks first.

### Two tabs
- An edit, an early start or a return day is refused if another tab has changed the job's title,
  crew, lines or days meanwhile. So is an early start if the board's day has changed, a return day
  if the job has been restored, and Start over if any card has changed.
- If another tab changes which approvals a chosen return day would withdraw, saving it is refused
  once, and the form shows the new cost.

## Limits
- Requests are compared in pairs. Three that cut a town off only together, such as L9, L11 and L12
  on one day, show no clash. Approval catches them, and refuses the third.
- While the board is behind, a request or an offer may be on days that have really passed, and an
  early start can't be entered for a missed day.
- An overrun's own study and figures cover only today. What it does to later days shows on the later
  jobs' cards and on the timeline.
- A restored job's lines count as back at once, so other work can be approved for its last day.
- A share's real saving can be less than it says, since the other requests may not all go ahead. It
  can also be more, if a request that already shares the job's own days doesn't.
- A browser that's killed can lose its latest changes.
- After a reload, a mistaken Restore or Next day can't be taken back. Next day's key, `d`, repeats
  when it's held.
- A card that's let go off the board moves to the nearest column.
- In the lines field, Enter picks the highlighted line, so `L1` adds L10 to a job that already has
  L1.
- The page is meant for a year of 200 mostly short jobs, where a step takes up to about 0.4 seconds.
  With 200 requests of 90 days, a study took 3.7 seconds and an approval 5.8. Larger boards are
  slower, and aren't refused.
- It's written in Stet, whose pages are experimental, and has been tried only in Chromium.

## What's proved
`stet prove` proves these for every board. They go by the board's own day, take the network as
given, and say nothing of a step that crashes or never ends. All but the last cover the rules, and
not the page that calls them. The first two hold after every kind of change, but the others on
changes don't cover the whole boards that Undo, Redo and Start over put in place.

- **Approved and underway work never leaves a town without a path,** today or later. An overrun
  counts as out on every day ahead, and any other job is taken to end on its last day.
- Every job has a line, and has at most 180 days unless it's restored. No approval has run out of
  days, no underway job has its first day ahead, and no restored job has its last day ahead.
- **Approval.** No move approves a job while the board is behind. Otherwise, a studied job is
  approved exactly when it has days left and cuts nobody off, which is just what its study reports.
- **Requests and edits.** A request is added exactly when it has a line, has at most 180 days and
  doesn't start in the past. An edit has the same limits, but may keep a first day that has passed.
  It's carried out in full, and changes the job's stage as the rules say. The form makes no job
  while it knows of unpicked text.
- A request, edit, move, early start or removal changes no other job, and one that's refused changes
  nothing. An edit, early start or return day is refused if the job's title, crew, lines or days
  aren't those that the planner saw.
- **Starting.** Start takes an approved job on any of its days, and on no other. Starting and
  restoring record today, and no other move changes a job's days. An underway job can go only to
  Restored, and can't be removed or edited, apart from its return day.
- **Start early** is offered and refused exactly when the rules say. The job begins today, and never
  before the real date. It keeps its length, title, crew and lines, remembers the last day that it
  was approved for, and doesn't count as short.
- **A new day** changes nothing but approvals. It withdraws one only if its days have passed, or it
  can't go with the underway work and the approvals that are kept and start no later. Catch up ends
  on the real date, can only withdraw approvals, and leaves a board that isn't behind as it is.
- **A return day** is taken only for an underway job, from today to its 180th day. The job then ends
  on it, and remembers the last day that it was approved for. Nothing else changes but approvals, as
  on a new day, and the same day changes nothing. Every allowed day has a cost to show, and what the
  form is told of the latest day that withdraws nothing is right.
- **Approve again** changes only withdrawn cards that could have been approved by hand. It leaves
  none that still could be, reports just those that it approved, and is refused exactly when the
  board is behind.
- **A study** classes each town rightly at its worst over the job's days left, and puts each
  customer in exactly one figure. It names exactly the cards that conflict or clash. Its periods
  cover each day once, and change exactly where the other work does.
- **Dates that are offered,** even for a share, are as long as the request, aren't in the past and
  cut nobody off. A job that can't be approved is offered some whenever any would work. If none
  would, the overruns that are named are exactly those that would still conflict after all other
  work.
- **A share's** saving is counted as the rules say, and is at least one day. The largest comes
  first. Its partner needs one of the job's lines, and is approved, underway or a request that would
  cut nobody off. It names exactly the requests that it would clash with.
- The checks on a saved board accept every board that the page can make, and give it back unchanged.
- Start over waits for a yes before it drops the cards that the page shows.

Three things are checked each time, as the page runs. A saved board that breaks the first two
promises above isn't loaded. A return day isn't saved unless it withdraws exactly the approvals that
were named beforehand. A share isn't shown unless it passes the proved approval check.

## What's only tested
`stet test` runs the tests. Most of these are compared with a slow, plain model on drawn boards.

- The page itself is only tested: that it gives the rules the right job, board and real date, and
  all that it draws and says. That includes dragging, clicks and taps, the forms and the text in
  their fields, Undo, two tabs and the example above.
- Writing a board as JSON and reading it back are only tested, including one from the first release.
- For studies, the tests check each period's own figures, the worst day, which lines are someone's
  only path, and that "one path" agrees with a search for two routes with no line in common.
- For other dates, they check which are offered, their figures, and that a job which only clashes is
  offered any.
- For shares, they check that each is found with the right partner and dates, that it avoids a clash
  if it can, that both jobs can be approved, and which jobs already share.
- For rechecks, they check which of two approvals that start together is kept, which cards are
  marked as withdrawn, and that Catch up leaves the same board as going day by day. They also check
  Approve again's order, and that its notice names the same cards.
- For starts and return days, they check the cards that a refused early start names, a late start's
  shortfall and the day that's offered for it, and that a day is saved when its cost is unchanged.
- A test also holds a year's board to the answers that it gave before the code was tuned, and
  `slow/year.py` times that board in Chromium.

## The code
The rules are in site/src/rules/, with their claims and no page. Start at board.stet, which has the
Board and its main promises. Its methods are in board/, one file for each feature. A *rival* in the
code is a request that a job clashes with. The tests' slow models, such as plain.tests, and the
`spec` functions have to stay apart from the code that they check.

The page is in site/src/, where the tests are named for their subjects and share helpers.tests.
- desk.stet has the saved board, its history and the real date.
- focus.stet has the job, the day and the weeks that are being looked at.
- trial.stet has the dates that a bar is trying, and all that keeps or drops them.
- commands.stet has what the planner can do. news.stet and refusals.stet say what came of it, and
  words.stet has the wording that they share with the views.

The other files are views, with their styles beside them. They use Stet's look, icons, sortable,
undo, dialog, toasts, menus, tooltips, shortcuts and MultiSelect. Sortable has no setting to turn
off its moving by two taps, so cards.stet hears each click first, and sends it Escape to put a held
card back. The page leaves out these parts:
- It leaves extra/data_table, because the timeline's bars span its columns, and a job's periods are
  a few buttons that have to stay in date order.
- It leaves extra/zoomable, because the whole network fits in view, and its lines are clicked in the
  form.
- It leaves extra/panes and tabs, because the cards, the diagram and the study are meant to be seen
  together, and have to stack on a phone.
