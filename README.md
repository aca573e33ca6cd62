# Planned Outage Requests

A planning board for a small, made-up electric network. Crews ask for days when they can take lines
out of service, and the page catches jobs that are harmless alone but cut off customers together.
It runs in the browser, has no server, and saves the board on the device. It's written in Stet,
whose pages are experimental, and it has been tried only in Chromium.

    stet run --watch    # serves it at http://127.0.0.1:8080
    stet test
    stet prove

## Using it
- **Move a card** through Requested, Studied, Approved, Underway and Restored, by dragging it or
  with its button. Each move says who would be cut off, or left on one path.
- **Select a card** to see its worst day on the diagram, the cards that it conflicts with, other
  dates, and outages that it could share.
- **Drag its bar** on the timeline, or use the arrow keys, to study other dates as you go.
- **Press Next day** to move the board's calendar on. On the example board, #102 then overruns, and
  #104 loses its approval.
- **New request** adds a job, and `?` opens the help. Undo takes back the last 200 changes, until a
  reload or a change in another tab.

## The rules
Results show connection only. They say nothing about loading, protection or electrical safety.

- A town is *cut off* if no lines in service join it to a grid intake. It's *on one path* if losing
  one more line would cut it off, so two routes that share a line count as one.
- A job can't be approved if anyone would be cut off on any of its days. One path is only a warning.
- A job's figures cover the whole network on its days, with all other approved and underway work.
  Each customer is counted once, at their worst.
- Outages take whole days, including the first and the last. A request covers 180 days at most, and
  can't be given a first day that has passed.
- Cards move one stage at a time, and can go back until they start. A job starts only on one of its
  days, and keeps its last day if it starts late.
- A job that's underway after its last day has overrun. Nobody knows when it will end, so it counts
  as out on every day ahead, until it's marked restored.
- Each new day, every approval is checked again, soonest first. One that now fails, or whose days
  have passed, goes back to Studied. It doesn't come back by itself when the overrun ends.
- New days cost a job its approval, and new lines send it back to Requested. A job that has started
  can't be edited, and one that's underway can't be removed.
- Two jobs could share an outage if they need the same line, and moving one would leave that line
  out for fewer days. A shared line stays out until both are restored.
- The calendar starts at the real date, and then moves only with Next day.

## What's proved
These hold for every board, and the claims are in site/src/rules/.

- **Approved and underway work never leaves a town without a path,** today or on any later day,
  overruns included. That's a claim on the `Board` type, so it holds after every kind of change. A
  saved board is checked as it's loaded, and isn't used if it fails.
- A studied job is approved exactly when it has days left and cuts nobody off on any of them. An
  approved job can start on any of its days, and on no other. A refused move changes nothing.
- A job that's underway can go only to Restored, and can't be edited or removed. A new day never
  restores one.
- A new day withdraws an approval only if it couldn't be given now. An edit never carries an
  approval over to other days or lines.
- The search finds a town connected exactly when it has a path. For given lines and days, each town
  is rightly classed as cut off, on one path or neither, and each customer is in exactly one of
  those three figures.
- Dates that are offered, or suggested for sharing, are as long as the request, aren't in the past
  and cut nobody off. That's because each goes through the proved check before it's shown.

## What's only tested
- Which cards are named in a conflict or a clash, how a job's days are split into periods, and that
  a job's study is given the right lines and days.
- That dates are offered whenever some would work, which ones are chosen, and which jobs could
  share and how much that saves.
- That the soonest approval is the one that's kept, and that a saved board loads as it was.
- That "one path" agrees with a slow search for two routes that have no line in common.
- All of the page: what it draws and says, dragging, the form, undo and saving.

## The code
site/src/rules/ has the rules, with no page in them. Start at board.stet. In site/src/, desk.stet
has the saved state, focus.stet has what's selected, commands.stet has what the planner can do, and
the other files are views, each with its styles and tests beside it.

The page uses Stet's look, icons, sortable, undo, dialog, toasts, menus, tooltips, shortcuts and
MultiSelect. It leaves out these parts:
- extra/data_table, because the timeline is a chart whose bars span its columns, and a job's periods
  are a few buttons that have to stay in date order.
- extra/zoomable, because the whole network fits in view, and its lines are clicked in the form.
- extra/panes and tabs, because the cards, the diagram and the study are meant to be seen together,
  and have to stack on a phone.
