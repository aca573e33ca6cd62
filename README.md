# Planned Outage Requests

A planning board for a small, made-up electric network. Crews ask for days when they can take lines
out of service, and the page catches jobs that are harmless alone but cut off customers together.
It runs in the browser, has no server, and saves the board on the device. It's written in Stet,
whose pages are experimental, and it has been tried only in Chromium.

    stet run --watch    # serves it at http://127.0.0.1:8080
    stet test
    stet prove
    slow/year.py        # times a year's board in Chromium

## Using it
- **Move a card** through Requested, Studied, Approved, Underway and Restored, by dragging it or
  with its button. If the job has days left, the move says who would be cut off, or left on one
  path. Otherwise the diagram shows today. By keyboard, Space on its dots holds it, the arrow keys
  carry it, and Space drops it.
- **Select a card** to see its worst day on the diagram, the cards that it conflicts with, other
  dates, and outages that it could share.
- **Drag its bar** on the timeline, or use the arrow keys, to study other dates as you go. Escape
  or Undo drops the dates that are being tried.
- **Press Next day** to move the board's calendar on. On the example board, #102 then overruns, and
  #104 loses its approval. If the board has fallen behind the real date, **Catch up** takes it
  there.
- **Start early,** in the study of an approved job whose first day is still ahead, begins it today.
- **Change return day,** in an underway job's study or an overrun's notice, records when its lines
  will be back. **Approve again** shows whenever withdrawn cards could get their approval back.
- **New request** adds a job, and `?` opens the help. Undo takes back the last 200 changes, until a
  reload or a change in another tab.

## The rules
Results show connection only. They say nothing about loading, protection or electrical safety.

- A town is *cut off* if no lines in service join it to a grid intake. It's *on one path* if losing
  one more line would cut it off, so two routes that share a line count as one.
- A job can't be approved if anyone would be cut off on any of its days. One path is only a warning.
- A job's figures cover the whole network on its days, with all other approved and underway work.
  Each customer is counted once, at their worst. An overrun's figures are today's.
- A card *conflicts* with a job if one of its lines has a part in the cut: with the job's lines out,
  and some, all or none of the rest, that line is the one that cuts a town off. A request *clashes*
  with a job if together they would cut off a town that neither does without the other.
- Outages take whole days, including the first and the last. A request needs a line, covers 180 days
  at most, and can't be given a first day that has passed.
- Cards move one stage at a time, and can go back until they start. Start, and dragging to Underway,
  work only on one of the job's days, and it keeps its last day if it starts late. Its days then
  begin on the day that it started, and end on the day that it's restored.
- **A click or a tap changes a job's stage only on a control that says it will.** One on a card's
  dots only selects it. A card that the keys are holding is outlined and says "Held". Escape puts it
  back, and so does any click or tap, which then does what it usually does. A click that leaves a
  bar still keeps the dates that were being tried, which can cost that job its approval.
- Start early gives an approved job the days that its button shows, which begin on the board's today
  and are as many as it had. It gives up its old days, and changes no other job. From then on, the
  card shows the last day that it was approved for, and it's never called late or short. It's one
  step for Undo.
- **Start early is refused while the board is behind,** going by the real date when it's pressed. It
  says to catch up first, and so does Start's refusal before the first day.
- **Start early is refused if anyone would be cut off on any of the new days,** since the approval
  covered only the old ones. The refusal names the conflicting cards, and no approval is withdrawn
  to make room. It's also refused if another tab has just changed the job or the board's day.
- After a late start, the page says how many days short the job is, and Change return day opens at
  the day that would give it its full length. That ends once its return day has been changed, or
  that day has passed. A board from before this rule has no record of its late starts.
- A job that's underway after its last day has overrun. Nobody knows when it will end, so it counts
  as out on every day ahead, until it's marked restored or given a new return day.
- Each new day, every approval is checked again, soonest first, and then in the order requested. One
  that now fails, or whose days have passed, goes back to Studied. It doesn't come back by itself
  when the overrun ends.
- An underway job's *return day* is its last day out. It can be changed any number of times, even
  while the board is behind, to any day from the board's today on that leaves the job 180 days at
  most. So an overrun that's past its 180th day can only be restored. The same day changes nothing.
  From the first change on, the card shows the last day that the job was approved for. Up to its
  180th day, an overrun's notice, its study and a refusal to move or edit it say that the day can be
  changed.
- A new return day is never refused for the sake of an approval. Every approval is checked again, as
  on a new day. The form first names those that would be withdrawn, and gives the latest day that
  would withdraw none.
- A new return day is refused if another tab has restored the job or changed its days. If another tab
  has changed which approvals it would withdraw since the day was chosen, it's refused once, and the
  form shows the new cost.
- A card that loses its approval in a recheck is *withdrawn,* until it's moved to another stage or
  given other lines or days. Approve again goes through those cards, soonest first and then in the
  order requested, and approves each that passes the usual check, counting those just approved. It
  names them, and the withdrawn cards with days left that it didn't approve. It isn't offered while
  the board is behind. It's one step for Undo, and so is a new return day.
- **Dates that were canceled are never saved.** Escape, Undo and Redo drop the dates that are being
  tried, and end the bar's drag for good, whatever the pointer does before it's let go. Undo then
  takes back nothing else. Enter keeps the dates, and ends the drag too. Leaving the bar in any
  other way keeps them.
- The Undo and Redo buttons do just what their keys do. So both are enabled while dates are being
  tried, even with no step to take.
- New days cost a job its approval, and new lines send it back to Requested. A job that has started
  can't be edited, apart from its return day, and one that's underway can't be removed.
- An edit is refused if another tab has changed the job's title, crew, lines or days since its form
  was opened. A form that's refused stays open, and one that has changes asks before a reload.
- The form isn't saved while "Lines to take out" holds text that hasn't been picked, other than
  spaces. It quotes that text, which counts as a change to the form.
- A job that's blocked, has a clash or has run out of days is offered the nearest dates on each
  side. Dates that clash with a request are offered only if there are no others.
- Two jobs could share an outage if they need the same line, and moving one would leave that line
  out for fewer days. The shorter goes wholly inside the longer. A shared line stays out until both
  are restored. Two cards are said to share only if both could go ahead.
- With each partner, a share takes dates that clash with no request if there are any, and of those,
  the largest saving and then the nearest. If they all clash, it names the requests.
- A share's saving counts all of the job's lines, from today on. It supposes that overruns go on,
  and that every request which could be approved now goes ahead, unless it clashes with the job on
  the days that are being counted. So it's always worded "saves up to".
- A job whose days have all passed is offered shares too, if it hasn't started. Its saving is
  counted as if it had asked for its full length after all other work, with overruns going on.
  Between equal savings, it takes the earliest dates.
- The calendar starts at the real date, and then moves only with Next day or Catch up. It ends with
  9999.
- While the board's day is before the device's date, a notice gives both, and no card can move from
  Studied to Approved or start early. All else works as usual, including Start, Restore and Change
  return day, so the missed days can be entered one by one. An open page looks at the clock twice a
  minute, and at each move. A board that's ahead has no notice.
- Catch up is Next day for each missed day, as one step for Undo. It names the approvals that were
  lost.
- Undo, Redo and Start over put a whole other board in place, so they can take back even a start,
  or bring back an approval or an early start while the board is behind. Undo and Redo name each job
  that stops or starts being underway.
- If the board has any card, Start over first says how many would go, names the underway jobs and
  their lines, and asks. It's refused if another tab has changed the cards meanwhile.

## Limits
- **Requests are compared in pairs.** Three that cut a town off only together, such as L9, L11 and
  L12 on one day, show no clash. Approval catches them, and refuses the third.
- **An early start can't be entered for a missed day.** The page can't know which day was meant, so
  the board has to catch up first, and the job then begins on that day.
- **An overrun's own study covers today.** What it does to later days shows on the later jobs' cards
  and on the timeline.
- **"Saves up to"** gives the saving if the other requests go ahead. Nobody knows which will, and
  two of them may clash with each other, so the real saving can be less. It can also be more, if a
  request that already shares the job's own days doesn't go ahead.
- **A year of 200 jobs is the size that it serves.** There, an approval takes about 0.2 seconds, and
  so does selecting or studying a 180-day job, or Approve again. Showing a return day's cost takes
  about 0.1, and saving it about 0.35. Starting the longest job early takes about 0.15. Larger
  boards are slower, and aren't refused.

## What's proved
These hold for every board, and the claims are in site/src/rules/. They share three limits:
- **"Today" and "the past" go by the board's calendar.** While the board is behind, a request or
  an offer may be on days that have really passed.
- They cover the rules, and not the page. That the page passes on what the planner entered, and
  shows the right answer, is only tested.
- They take the network in network.stet as given, and say nothing of a step that crashes or never
  ends.

**The board.** The first two hold after every kind of change. The rest don't cover Undo, Redo or
Start over, which put a whole other board in place.
- **Approved and underway work never leaves a town without a path,** today or on any later day. An
  overrun counts as out on every day ahead, and any other job is taken to end on its last day.
- Every job has a line, and has at most 180 days unless it's restored. No approval has run out of
  days, no underway job has its first day ahead, and no restored job has its last day ahead.
- A request is added exactly when it has a line, has at most 180 days and doesn't start in the past.
  An edit has the same limits, but may keep a first day that has passed.
- The form gives the board no job while it has text, other than spaces, that hasn't been picked as a
  line. That the form knows of all the text that its field shows is only tested.
- An edit, an early start or a new return day is refused if the job's title, crew, lines or days are
  no longer those that the planner saw.
- An edit is carried out in full: title, crew, lines and days. New days cost a job its approval, and
  new lines send it back to Requested.
- **No move approves a job while the board is behind the real date.** Otherwise, a studied job is
  approved exactly when it has days left and cuts nobody off on any of them. Reading that date from
  the device is only tested.
- Start takes an approved job on any of its days, and on no other. Starting and restoring record
  today, and no other move changes a job's days.
- **A job that starts early begins today, keeps its length, title, crew and lines, and changes no
  other job.** It remembers the last day that it was approved for, and doesn't count as short.
- Start early is offered exactly when a job is approved and its first day is ahead. It's refused if
  the board is behind, if the job or the board's day has changed meanwhile, or if anyone would be
  cut off on the new days, and for no other reason. A refusal changes nothing.
- **An early start's days never begin before the real date.** Reading that date as the button is
  pressed is only tested.
- A job that's underway can go only to Restored, and can't be edited or removed, apart from its
  return day. A new day never restores one.
- A request, edit, move or removal changes no other job, and one that's refused changes nothing.
- A new day withdraws an approval only if its days have passed, or it can't go with the work that's
  underway and the approvals that are kept and start no later. It changes no job's title, crew,
  lines or days.
- Catching up ends on the real date, and leaves a board that isn't behind as it is. It can withdraw
  approvals, but never restores, starts, approves, adds or removes a job.
- A new return day is taken only for a job that's underway, and only from today to its 180th day.
  The job then ends on that day, and remembers the last day that it was approved for. Nothing else
  changes but approvals, which are withdrawn only as they would be on a new day.
- **Saving a return day withdraws exactly the approvals that were named beforehand.** That's checked
  on every save, which is refused if they differ. They can be named for every allowed day, and
  saving the day that the job already has changes nothing.
- "The latest return day that withdraws nothing" is right: no allowed day up to it withdraws an
  approval, and every later one does. So is "No allowed return day withdraws anything".
- **Approve again changes only withdrawn cards that could have been approved by hand,** so no job
  loses its approval. It leaves none that could still be approved, reports just those that it
  approved, and is refused exactly when the board is behind. Which cards are marked as withdrawn is
  only tested.
- The checks on a saved board accept every board that the page can make, and give it back unchanged.
  Writing it and reading it back are only tested.

**A job's study,** given the job and the rest of the board.
- Each town is rightly classed as cut off, on one path or neither, at its worst over the days that
  the job has left. For an overrun, that's just today. Each customer is in exactly one of those
  three figures.
- Unless the board is behind, a card in Studied can be approved exactly when its study finds days
  left and nobody cut off.
- The cards that are named in a conflict or a clash are exactly those that the rules above describe.
- The periods of overlap cover each day of the study once, and change exactly where the other work
  does.

**Advice.**
- Dates that are offered, or suggested for sharing, are as long as the request, aren't in the past
  and cut nobody off with the approved and underway work.
- A job that can't be approved on its own days is offered others whenever any would work.
- When no dates would work, the overruns that are named are exactly those that would still conflict
  with the job once all other work had ended.
- A suggested share's "saves up to" is counted just as the rules above say, and is at least one day.
  The largest saving is listed first.
- A share's partner needs one of the job's lines, and is approved, underway or a request that would
  cut nobody off. The share names exactly the requests that it would clash with. Finding the shares,
  and that their dates overlap the partner's, are only tested.

**Start over** waits for a yes before it drops the cards that the page shows. This is the one claim
about the page, and is in site/src/app.stet. What the question says, and that cards which another
tab has just added are kept, are only tested.

## What's checked as it runs
- A saved board is checked against the `Board` type's claims as it's loaded, and isn't used if it
  fails.
- A return day's cost is worked out again as it's saved, and compared with what the form showed.
- Each suggested share goes through the proved approval check before it's shown.

## What's only tested
Most of these are compared with a plain model, on drawn boards that have requests, overruns,
restored work, several jobs on one line, days that have passed and the end of the calendar.

- Which dates are offered and their figures, and that a job which only clashes is offered any.
- That every possible share is found, with the right partner and dates, that it avoids a clash if it
  can, that the two can both be approved, and which jobs already share.
- Each period's own figures, a job's worst day, and which lines are someone's only path.
- Which of two approvals that start together is kept, and the mark on one that's withdrawn.
- That a return day is saved when its cost is unchanged, the order that Approve again goes in, and
  that its notice names the same cards. The notice runs the same code on a copy of the board.
- That a refused early start names the right cards. It runs the proved study on the new days.
- How many days short a late start is, and the day that's offered for it.
- That catching up leaves the same board as going day by day. It's a loop of Next day's own code.
- That "one path" agrees with a slow search for two routes that have no line in common.
- That a year's board gives the figures, conflicts and offers that it did before the code was tuned.
- Writing a board as JSON and reading it back, including one that the first release saved.
- All of the page: that it gives the rules the right job and board, what it draws and says,
  dragging and canceling, clicks and taps on cards, double clicks, the forms, undo, saving, the
  device's clock and two tabs.

## The code
site/src/rules/ has the rules, with no page in them. Start at board.stet. There, drawn.tests draws
boards, and plain.tests has the slow model, which has to stay apart from the code that it checks. In
site/src/, desk.stet has the saved state and the real date, focus.stet has what's selected,
commands.stet has what the planner can do, and the other files are views, each with its styles and
tests beside it.

The page uses Stet's look, icons, sortable, undo, dialog, toasts, menus, tooltips, shortcuts and
MultiSelect. Sortable has no setting to turn off its moving by two taps, so cards.stet hears each
click first, and sends it Escape to put a held card back. The page leaves out these parts:
- extra/data_table, because the timeline is a chart whose bars span its columns, and a job's periods
  are a few buttons that have to stay in date order.
- extra/zoomable, because the whole network fits in view, and its lines are clicked in the form.
- extra/panes and tabs, because the cards, the diagram and the study are meant to be seen together,
  and have to stack on a phone.
