# Reviews

Bugs 1 to 4 below have since been fixed, and Start early is now refused on a board that's behind.

## 9 January 2027, at b8a68a6

Two bugs, both in the page. None was found in the rules.

**What was tried,** on the built page in Chromium: about 9,400 random steps on 210 boards, compared
with a model written for this review (stages, days, figures, clashes, offered dates, return days,
early starts, Approve again, Catch up, Undo and reloads), and none differed. Also mouse and touch
drags, double clicks and taps, held keys, shortcuts under dialogs, mistyped dates, odd titles, two
tabs, a saved board cut short, three time zones, 200-job boards and each of README.md's limits.

Both dates are 1 March 2027 below, unless others are given.

### Bugs

**1. Escape doesn't cancel a bar's drag if the mouse moves before it's let go.**
- *Input:* on the example board, drag the bar of #104 (approved, 3–4 March) two days to the right.
  With the button still down, press Escape. Move the mouse by one pixel, and let go.
- *Right answer:* #104 is still approved for 3–4 March. The timeline says "Escape cancels", and
  README.md says "Escape or Undo drops the dates that are being tried".
- *What it did:* the dates went back at Escape, and were tried again at the move. Letting go saved
  them: "#104 has moved to 5–6 Mar, and has to be approved again". The card was in Studied, and
  still was after a reload. Ctrl+Z in place of Escape does the same. The drag is only canceled if
  the mouse stays quite still, as it does in the test "a drag that's canceled changes nothing".

**2. A line that's typed in the form but not picked is left out of the job, without a word.**
- *Input:* on an empty board, press New request and give a title. In "Lines to take out", type `L9`
  and Enter, and then `L10` and Tab. The field goes on showing both. Press Add request.
- *Right answer:* the job has both lines, and so cuts off 880 customers in Fernlea and can't be
  approved. Or else the form stays open, and says that L10 hasn't been picked. What's entered
  mustn't be lost in silence, least of all a line that a crew will take out.
- *What it did:* it saved L9 alone, and said "Nobody is cut off, but 880 customers are on one path".
  The job was then approved. Only the preview and the card's "L9" show that L10 is missing. Typing
  `L10, L11` and Enter after L9 also saves L9 alone. In an edit of an approved job on L9, `L10`, Tab
  and Save says "#101 is saved", and the job keeps its one line and its approval.

### For the owner to decide

These follow README.md or a ticket, or come close to it, but could hurt a planner.

- **A board that's ahead has no notice, and no way back after a reload.** The plain key `d` is Next
  day. It repeats when it's held, and shows no message unless an approval is lost. Two presses put
  the board on 3 March, made a job that was due back on the real today overrun, and withdrew two
  approvals. After a reload, only Start over, which drops every card, gets back to the real date.
- **A mistaken Restore can't be taken back after a reload.** Restore takes one click, and doesn't
  ask. With L9 underway for 1–9 March, press it and reload. L10 is then approved for 2–3 March,
  though Fernlea would be cut off if the crew is still on L9.
- **On a board that's behind, "today" may really have passed.** Have the board on 1 March, the real
  date on 5 March, and L9 approved for 4–6 March. For L10, approved for 20–22 March, Start says "To
  begin it today, use Start early". That's taken, on 1–3 March, with "Nobody is cut off", though
  both lines out on the real today would cut off Fernlea. Only Catch up finds that. Likewise, a
  blocked request is offered "Move to 2–3 Mar".
- **Requests are compared in pairs.** With L9, L11 and L12 all studied for 5 March, two of the cards
  say "All keep two paths", and none shows a clash. Together they cut off 3,490. The clash shows
  once one is approved, and the third approval is refused.
- **An overrun that's past its 180th day can't be given a return day,** so it blocks work on every
  date ahead, even if its end is known. Its notice still has the Change return day button, which
  opens a form that can't be saved.
- **A year of 200 jobs is slow if many are long requests.** README.md gives about 0.2 seconds for an
  approval, which holds for short jobs. Take 200 requests of 90 days, each starting a day after the
  last, on L1 to L15 in turn. Studying the first took 3.3 seconds, and approving it 5.5. A drawn
  year that had only 20 long requests took 1 to 4 seconds for a move, and 3 to load.

The limits on an overrun's study and on "saves up to" were tried too, and the page's words make both
plain.

## 9 January 2027, at fb6cf8f

A second look at the same code, where the review above didn't go. Two more bugs, both in the page.
None was found in the rules. The two above are still open.

**What was tried,** on the built page in Chromium: 3,248 studies on 400 drawn boards, compared with
a new model (1,205 shares with their dates and savings, the cards named in conflicts and clashes,
each period, the worst day, only paths, and the timeline's figures and hatching), and none differed.
Also cards moved by keys, by their handles and by drops off the board, other controls pressed while
dates are being tried, dark mode, four locales, a frozen tab, Back to a page after another tab's
change, full storage, a killed browser, and Catch up over ten years with 200 jobs (0.5 seconds).

Each case begins on a fresh example board, with both dates at 1 March 2027, unless it says otherwise.

### Bugs

**3. A click on a card's handle picks it up all but unseen, and a click on another card moves it.**
- *Input:* in dark mode, click the dots beside "#103" once, without dragging. Then press Restore on
  #102. Or, on a phone 390 pixels wide, tap the middle of the number "#102", and then tap #101's
  title to read its study.
- *Right answer:* Restore restores #102, and the taps only select. Or else the page plainly shows
  that a card is being held. README.md and the help give two ways to move a card, dragging it and
  its own button, and the planner has used neither.
- *What it did:* Restore said "#103 is now underway", and left #102 underway. The taps said "#102 is
  now restored", so L1 counted as in service with its crew still on it. Both were saved, and neither
  can be taken back after a reload. While #103 was held, it was a pixel higher with brighter dots,
  and only a screen reader was told. It was still held 40 seconds later. Light mode makes the same
  move, and adds only a soft shadow. The tap picked the card up with a touch 30 pixels wide, and not
  with one of 16.

**4. The Undo button saves the dates that the arrow keys are trying.**
- *Input:* press Study on #108 and on #109, and then Undo. Once the messages have gone, click the
  bar of #104 (approved, 3–4 March), and press the right arrow twice. Click the middle of the Undo
  button, and then click Redo.
- *Right answer:* #104 is still approved for 3–4 March, and Redo puts #109 back in Studied.
  README.md says "Escape or Undo drops the dates that are being tried", and Ctrl+Z does just that.
- *What it did:* Undo said "#104 has moved to 5–6 Mar, and has to be approved again". In a window of
  1440 by 900, that stayed saved, so Undo had cost #104 its approval. At 1280 by 720, 1366 by 768
  and 1920 by 1080, #104 ended up as it was, so the message was false, and Redo then moved it to 5–6
  March in Studied. At each size, #109's step could no longer be redone. On a board with no change
  to undo, the button is disabled while dates are being tried.

### For the owner to decide

- **A killed browser loses the latest changes, without a word.** Start #103, and kill Chromium 15
  seconds later. When it's opened again, #103 isn't underway, so it could never overrun. Stet's
  storage guide says that up to a minute can be lost, but README.md doesn't. The page has no way to
  keep a copy of the board.
- **Looking around saves the dates that the arrow keys are trying.** Later week, Show the day after,
  Close the study, `?` and a switch to another tab each saved them, and cost an approved job its
  approval. That's deliberate, but the page says only "Let go or press Enter to keep it".
- **A card that's let go off the board still moves.** Drag #102 onto the diagram or the study, and
  it's restored. A gap does show in Restored meanwhile, and Escape cancels.
- **Entering `L1` for a job that already has it adds L10.** In an edit of a job on L1, `L1`, Enter
  and Save left it with L1 and L10, in Requested. The form does show the added line.
- **A restored job's last day isn't counted.** Restore L9 on 1 March, and L10 can be approved for
  that day, though both cards show it and README.md says that outages take whole days.
