import random
import test_tabs { BrowserTab, css, open_tab, role }
import ./helpers {
  cards_in, dates_on, march, marks_on, open_board, open_return_form, select, start_over,
}
import ./rules/board { Board }
import ./rules/helpers as boards

with test_tabs

fn fill_in(tab: BrowserTab, lines: [Str], first: Str, last: Str) {
  tab.click("New request")
  tab.type("Work", "Paint towers")
  for line in lines { tab.click(css(".target[data-line={line}]")) }
  tab.type("First day", first)
  tab.type("Last day", last)
}

fn first_look(tab: BrowserTab) -> Text { tab.texts(css("#first-look"))[0] }

test "a request is studied as it's filled in, and then joins the board" {
  tab = open_tab("/")
  fill_in(tab, ["l1"], "2027-03-02", "2027-03-03")
  expect first_look(tab) == "Together with #104, it cuts off 1,240 customers in Alder."
  tab.type("Last day", "2027-03-02")
  expect first_look(tab) == "Nobody is cut off, but 1,240 customers are on one path."
  tab.click("Add request")
  expect cards_in(tab, "requested") == ["#108", "#109", "#110"]
  expect tab.texts(css("#particulars")) == ["Requested · 2 Mar · L1 Highmoor–Alder"]
}

test "lines can be found by a town's name, and taken off again" {
  tab = open_tab("/")
  fill_in(tab, ["l6"], "2027-04-01", "2027-04-02")
  tab.type("Lines to take out", "ivel")
  expect tab.texts(role(:option)) == ["L14 Hythe–Ivel", "L15 Ivel–Saltend"]
  tab.click(role(:option, "L15 Ivel–Saltend"))
  tab.press("tab")
  tab.click(css(".target[data-line=l6]"))
  tab.click("Add request")
  expect dates_on(tab, 110) == "L15 · 1–2 Apr"
}

test "a job that cuts a town off by itself is told that no dates would help" {
  tab = open_tab("/")
  fill_in(tab, ["l15", "l14"], "2027-04-01", "2027-04-02")
  expect first_look(tab) == "By itself, it cuts off 530 customers in Ivel."
  tab.click(css(".target[data-line=l1]"))
  tab.type("First day", "2027-03-04")
  expect first_look(tab)
    == "Together with #104, it cuts off 1,770 customers in Alder and Ivel. It cuts off some of them even by itself."
  tab.click("Add request")
  expect tab.has_text(css("#no-dates"), "take fewer lines out")
}

test "the form says what's missing or wrong, and adds nothing until it's right" {
  tab = open_tab("/")
  tab.click("New request")
  tab.type("Work", "  ")
  tab.click("Add request")
  expect tab.texts(css(".mistake")) == ["Say what the work is."]
  tab.type("Work", "Paint towers")
  expect tab.texts(css(".mistake")) == ["Pick at least one line."]
  tab.click(css(".target[data-line=l6]"))
  for (first, advice) in [
    ("", "Give a first and a last day."),
    ("2027-03-09", "The last day can't be before the first."),
    ("2027-02-28", "The first day can't be before today, which is Mon 1 Mar."),
  ] {
    tab.type("First day", first)
    tab.click("Add request")
    expect tab.texts(css(".mistake")) == [advice]
  }

  expect tab.count(css(".job")) == 9
}

test "a request of 181 days is neither studied nor added, and one of 180 is" {
  tab = open_tab("/")
  fill_in(tab, ["l6"], "2027-04-01", "2027-09-28")
  expect first_look(tab) == "These dates can't be studied."
  tab.click("Add request")
  expect tab.texts(css(".mistake")) == ["One request can cover 180 days at most."]
  tab.type("Last day", "2027-09-27")
  tab.click("Add request")
  expect tab.is_visible("#110 is now requested. Every customer keeps two paths.")
}

test "a request can be years ahead, or at the very end of the calendar" {
  tab = open_tab("/")
  fill_in(tab, ["l1"], "2030-12-30", "2031-01-02")
  tab.click("Add request")
  expect dates_on(tab, 110) == "L1 · 30 Dec 2030 – 2 Jan 2031"
  fill_in(tab, ["l2"], "9999-12-31", "9999-12-31")
  tab.click("Add request")
  tab.click("Show the day after")
  tab.click("Later week")
  expect tab.texts(css("#shown-day")) == ["Fri 31 Dec 9999"]
}

test "a half-filled form asks before it's thrown away, and an untouched one doesn't" {
  tab = open_tab("/")
  tab.click("New request")
  tab.type("Work", "Paint towers")
  tab.press("escape")
  tab.click("Keep editing")
  expect tab.value("Work") == "Paint towers"
  tab.click("Cancel")
  tab.click("Discard")
  tab.click("New request")
  expect tab.value("Work") == ""
  tab.click("Cancel")
  expect tab.count(css("dialog")) == 0
}

test "an edit costs a job its approval only if the outage changes" {
  tab = open_tab("/")
  select(tab, 104)
  tab.click("Edit")
  tab.type("Work", "Fell dead ash")
  tab.click("Save")
  expect cards_in(tab, "approved").has("#104") and tab.texts(css("#title-104")) == ["Fell dead ash"]
  tab.click("Edit")
  tab.type("Last day", "2027-03-05")
  tab.click("Save")
  expect cards_in(tab, "studied").has("#104")
}

test "every field of an edit is saved" {
  tab = open_tab("/")
  tab.click("Edit")
  expect tab.value("Crew (optional)") == "Cables"
  tab.type("Work", " Paint towers ")
  tab.type("Crew (optional)", " Painters ")
  tab.click(css(".target[data-line=l6]"))
  tab.type("First day", "2027-04-01")
  tab.type("Last day", "2027-04-03")
  tab.click("Save")
  tab.reload()
  expect tab.texts(css("#title-106")) == ["Paint towers"]
  expect tab.texts(css("#particulars"))
    == ["Requested · 1–3 Apr · L6 Dunmore–Eastwick, L9 Highmoor–Fernlea · Painters"]
}

test "an edit isn't saved if the job has started in another tab" {
  (left, right) = (open_tab("/"), open_tab("/"))
  select(left, 103)
  left.click("Edit")
  left.type("Last day", "2027-03-20")
  right.click("Start #103")
  left.click("Save")
  expect left.is_visible(
    "#103 has its lines out, so it can only be restored or have its return day changed."
  )
  expect dates_on(left, 103) == "L11 · 1–7 Mar"
}

test "an approved job's form warns of the cost, and stays open if another tab removes the job" {
  (left, right) = (open_tab("/"), open_tab("/"))
  for tab in [left, right] { select(tab, 104) }
  left.click("Edit")
  expect left.is_visible("Changing the lines or the days withdraws this job's approval.")
  right.click("Remove")
  left.click("Save")
  expect left.is_visible(role(:dialog, "Edit #104"))
  expect left.is_visible("#104 is no longer on the board.")

  left.click("Cancel")
  open_return_form(left, 102)
  right.click("Restore #102")
  expect left.texts(css("#cost")) == ["This job has changed since the form was opened."]
}

test "a job can be removed and brought back, but not while it's underway" {
  tab = open_tab("/")
  select(tab, 105)
  tab.click("Remove")
  expect marks_on(tab, 106) == ["3,490 on one path"]
  tab.click("Undo")
  expect cards_in(tab, "approved") == ["#103", "#104", "#105"]
  select(tab, 102)
  expect not tab.is_visible("Remove") and not tab.is_visible("Edit")
}

test "saving a form that hasn't changed isn't a step to undo" {
  tab = open_tab("/")
  tab.click("Edit")
  tab.click("Save")
  expect tab.is_disabled("Undo")
}

test "a request that the board refuses stays in the form, and can be put right" {
  (left, right) = (open_tab("/"), open_tab("/"))
  fill_in(left, ["l6"], "2027-03-02", "2027-03-09")
  for _ in 0..2 { right.click("Next day") }
  left.click("Add request")
  expect left.is_visible("The first day can't be before today, which is Wed 3 Mar.")
  expect left.value("Work") == "Paint towers"
  left.type("First day", "2027-03-03")
  left.click("Add request")
  expect dates_on(left, 110) == "L6 · 3–9 Mar"
}

type Interruption = none_at_all | removed | started | emptied | days_pass | reload

test "what's typed is saved, or kept in the form, or the planner is asked first" {
  set_time_limit(120s)
  (left, right) = (open_tab("/"), open_tab("/"))
  for tab in [left, right] { select(tab, 103) }
  left.click(each("Edit", "New request"))
  left.type("Work", "Paint towers")
  left.click(css(".target[data-line=l6]"))
  match each(Interruption.all) {
    :none_at_all => {}
    :removed => right.click("Remove")
    :started => right.click("Start")
    :emptied => start_over(right, "an empty board")
    :days_pass => for _ in 0..2 { right.click("Next day") }
    :reload => {
      left.reload()
      expect left.browser_messages() == ["Leave site?"]
      return
    }
  }

  left.click(css("form .primary"))
  is_saved = left.texts(css(".job .title")).has("Paint towers")
  expect left.count(css("dialog")) == if is_saved { 0 } else { 1 }
  if not is_saved { expect left.value("Work") == "Paint towers" }
}

test "a reload doesn't ask if there's nothing to lose" {
  tab = open_tab("/")
  tab.click("Edit")
  tab.reload()
  fill_in(tab, ["l6"], "2027-03-02", "2027-03-09")
  tab.click("Add request")
  tab.reload()
  expect tab.browser_messages() == []
}

test "a new title doesn't put back the dates that another tab has changed" {
  (left, right) = (open_tab("/"), open_tab("/"))
  left.click("Edit")
  left.type("Work", "Paint towers")
  right.click(css(".offer b", text: "Move to 10–13 Mar"))
  right.click("Approve")
  left.click("Save")
  expect left.is_visible(
    "#106 has been changed in another tab. Cancel, and then edit it as it is now."
  )
  expect left.value("Work") == "Paint towers"
  expect dates_on(right, 106) == "L9 · 10–13 Mar"
  expect cards_in(right, "approved").has("#106")
}

test "a new title is saved if another tab has only moved the card" {
  (left, right) = (open_tab("/"), open_tab("/"))
  select(left, 107)
  left.click("Edit")
  left.type("Work", "Paint towers")
  right.click("Approve #107")
  left.click("Save")
  expect right.texts(css("#stage-approved #title-107")) == ["Paint towers"]
}

const lines_field = "Lines to take out"

fn enter_line(tab: BrowserTab, name: Str) {
  tab.type(lines_field, name)
  tab.press("enter")
}

fn is_refused_for(tab: BrowserTab, typed: Str) -> Bool {
  tab.texts(css(".mistake")) == ["“{typed}” hasn't been picked. Pick a line, or clear that text."]
}

test "a request isn't added while a line is typed but not picked" {
  tab = open_board(Board(march(1)))
  fill_in(tab, [], "2027-03-02", "2027-03-03")
  enter_line(tab, "L9")
  tab.type(lines_field, "L10")
  tab.press("tab")
  tab.click("Add request")
  expect is_refused_for(tab, "L10") and tab.count(css(".job")) == 0
  expect (tab.value("Work"), tab.value(lines_field)) == ("Paint towers", "L10")
  enter_line(tab, "L10")
  tab.click("Add request")
  expect dates_on(tab, 101) == "L9, L10 · 2–3 Mar"
  expect marks_on(tab, 101) == ["Cuts off 880 by itself"]

  fill_in(tab, ["l9"], "2027-03-02", "2027-03-03")
  enter_line(tab, "L10, L11")
  expect is_refused_for(tab, "L10, L11") and tab.count(css(".job")) == 1
  tab.type(lines_field, "")
  tab.click("Add request")
  expect dates_on(tab, 102) == "L9 · 2–3 Mar"
}

test "an edit isn't saved while a line is typed but not picked" {
  var board = Board(march(1))
  boards.add(edit board, :approved, [:l9], march(5), march(6))
  tab = open_board(board)
  select(tab, 101)
  tab.click("Edit")
  tab.type(lines_field, "L10")
  tab.press("tab")
  tab.click("Save")
  expect is_refused_for(tab, "L10") and tab.count(css(".toast")) == 0
  expect cards_in(tab, "approved") == ["#101"] and dates_on(tab, 101) == "L9 · 5–6 Mar"
}

const searches: List<Text> = ["L10", "l1", " ivel ", "L10, L11", "nowhere", "L9", "  ", ""]
const field_keys: List<Text> = ["enter", "tab", "down", "backspace", "left", "space", "x"]

// Whatever was done to the field, this goes by what it shows.
test "the form saves exactly the lines that its field shows, or stays as it is" {
  set_time_limit(120s)
  var rng = random.new(each(0..6))
  var board = Board(march(1))
  boards.add(edit board, :requested, [:l9], march(5), march(6))
  tab = open_board(board)
  select(tab, 101)
  for _ in 0..10 {
    if tab.count(css("dialog")) == 0 { tab.click("Edit") }
    search = searches[rng.below(searches.size)]
    if rng.chance(0.7) { tab.type(lines_field, search) } else { tab.paste(lines_field, search) }
    key = field_keys[rng.below(field_keys.size)]

    // Enter sends the form unless it picks a line.
    if key != "enter" or tab.count(role(:option)) > 0 { tab.press(key) }
    tab.focus("Work")
    if rng.chance(0.3) { tab.click(css(".target[data-line=l10]")) }

    (typed, before) = (tab.value(lines_field), dates_on(tab, 101))
    picked = tab.texts(css(".chip")).map(chip => Text(chip.cut(' ').0))
    if rng.chance(0.5) { tab.click("Save") } else { tab.press_in("Work", "enter") }
    if typed.is_blank() and not picked.is_empty() {
      expect tab.count(css("dialog")) == 0
      expect dates_on(tab, 101) == "{picked.join(", ")} · 5–6 Mar"
    } else {
      expect is_refused_for(tab, typed.trim()) == not typed.is_blank()
      expect tab.value(lines_field) == typed and tab.count(css(".chip")) == picked.size
      expect dates_on(tab, 101) == before
    }
  }
}
