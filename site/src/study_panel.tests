import test_tabs { css, open_tab, wait }
import ./helpers {
  cards_in, dates_on, march, marks_on, open_board, select, towns_that_are, verdicts,
}
import ./rules/board { Board }
import ./rules/helpers as boards
import ./rules/network { Line }

with test_tabs

test "the study names the conflicting cards, and lists each period" {
  tab = open_tab("/")
  expect tab.texts(css("#particulars")) == ["Studied · 5–8 Mar · L9 Highmoor–Fernlea · Cables"]
  expect verdicts(tab) == [
    "It can't be approved. Together with #103 and #105, it cuts off 3,490 customers in Fernlea and Gorsey.",
  ]
  expect tab.texts(css("#conflicts button"))
    == ["#103 Renew rotten poles", "#105 Restring river span"]
  expect tab.texts(css("#conflicts small")) == ["L11 · 1–7 Mar", "L12 · 5–9 Mar"]
  expect tab.texts(css(".period b")) == ["5–7 Mar", "8 Mar"]
  expect tab.texts(css(".period .company")) == ["with #103 and #105", "with #105"]
  expect tab.texts(css(".period .result")) == ["3,490 cut off", "3,490 on one path"]
  expect tab.has_text(css("#study"), "connection only, never electrical safety")
}

test "a study names both jobs that hold one line, and words a clash by the job's stage" {
  var board = Board(march(1))
  for _ in 0..2 { boards.add(edit board, :approved, [:l9], march(5), march(6)) }
  boards.add(edit board, :studied, [:l1, :l10], march(5), march(6))
  boards.add(edit board, :requested, [:l2], march(5), march(6))
  tab = open_board(board)
  select(tab, 103)
  expect verdicts(tab) == [
    "It can't be approved. Together with #101 and #102, it cuts off 880 customers in Fernlea. Another 1,240 customers are on one path.",
  ]
  expect tab.texts(css("h3:has(+ #rivals)")) == ["Can't be approved as well as"]
  expect tab.texts(css("#rivals button")) == ["#104 Work"]
  expect tab.texts(css(".wall .wire[data-line=l9] .holder")) == ["#101 +1"]

  example = open_tab("/", browser: "other")
  select(example, 103)
  expect example.texts(css("h3:has(+ #rivals)")) == ["Stands in the way of"]
  expect example.texts(css("#rivals button")) == ["#106 Repair cable joint"]
}

test "a period shows itself on the diagram" {
  tab = open_tab("/")
  tab.click(css(".period b", text: "8 Mar"))
  expect tab.texts(css("#shown-day")) == ["Mon 8 Mar"]
  expect towns_that_are(tab, "one_path") == ["Fernlea", "Gorsey"]
}

test "a conflicting card can be opened and taken back, which makes room" {
  tab = open_tab("/")
  tab.click(css("#conflicts button", text: "#103 Renew rotten poles"))
  expect verdicts(tab) == [
    "Nobody is cut off. On some or all of its days, 4,730 customers in Alder, Fernlea and Gorsey have only one path.",
  ]
  expect tab.texts(css("#rivals button")) == ["#106 Repair cable joint"]
  tab.click("Back to Studied")
  expect marks_on(tab, 106) == ["3,490 on one path", "Clashes with #103"]
}

test "each of the dates that are offered can be approved" {
  tab = open_tab("/")
  offered = tab.texts(css(".offer b"))
  expect offered == ["Move to 1–4 Mar", "Move to 8–11 Mar", "Move to 10–13 Mar"]
  expect tab.texts(css(".offer .exposure"))
    == ["4,730 on one path", "3,490 on one path", "880 on one path"]
  chosen = offered[each(0..3)]
  tab.click(css(".offer b", text: chosen))
  expect dates_on(tab, 106) == chosen.replace("Move to", "L9 ·")
  tab.click("Approve")
  expect cards_in(tab, "approved").has("#106")
}

test "an approved job that takes other dates has to be approved again" {
  tab = open_tab("/")
  select(tab, 105)
  tab.click(css(".offer b", text: "Move to 8–12 Mar"))
  expect cards_in(tab, "approved") == ["#103", "#104"]
  expect tab.has_text(css(".toasts"), "#105 has moved to 8–12 Mar, and has to be approved again.")
}

test "a job can join another's outage" {
  tab = open_tab("/")
  select(tab, 109)
  expect tab.texts(css(".share p"))
    == ["#105 also needs L12, on 5–9 Mar. Going together saves up to 2 days of line outage."]
  tab.click("Share on 8–9 Mar")
  expect marks_on(tab, 109) == ["All keep two paths", "Shares with #105"]
  expect marks_on(tab, 105) == ["3,490 on one path", "Shares with #109"]
  expect tab.count(css(".share")) == 0
}

test "with nothing selected, the diagram shows today" {
  tab = open_tab("/")
  select(tab, 101)
  expect verdicts(tab) == ["This job was restored on Sun 28 Feb."]
  tab.click("Close the study")
  expect tab.is_visible("Select a card to see who it affects, and what it overlaps.")
  expect tab.texts(css("#shown-day")) == ["Mon 1 Mar, today"]
  expect towns_that_are(tab, "one_path") == ["Alder"]
}

test "an overrun's study names the requests that it holds up" {
  tab = open_tab("/")
  tab.click("Next day")
  select(tab, 102)
  expect verdicts(tab) == [
    "It was due back on Mon 1 Mar. Its lines count as out on every day ahead, until it's restored or its return day is changed.",
    "Nobody is cut off. Today, 1,240 customers in Alder have only one path.",
  ]
  expect tab.texts(css("#rivals button")) == ["#104 Cut back trees"]
}

test "a double click on Start doesn't also restore the job" {
  tab = open_tab("/")
  tab.resize(1440, 1000)
  select(tab, 103)
  tab.double_click("Start")
  expect cards_in(tab, "underway") == ["#102", "#103"]
}

test "a double click on a study's step, offer or share makes one change at most" {
  set_time_limit(120s)
  tab = open_tab("/")
  tab.resize(1440, 1000)
  buttons = "#study :is(.actions button, .offer, .share button)"
  for id in [102, 103, 106, 107, 108, 109] {
    select(tab, id)
    expect tab.count(css(buttons)) > 0
    for label in tab.texts(css(buttons)) {
      select(tab, id)
      tab.double_click(css(buttons, text: label))
      wait(1s)
      if label == "Change return day" { tab.click("Cancel") }
      tab.press("ctrl+z")
      expect tab.is_disabled("Undo")
    }
  }
}

test "a second Enter takes no step, and Tab goes on to the next one" {
  tab = open_tab("/")
  select(tab, 103)
  tab.press_in("Start", "enter")
  tab.press("enter")
  expect cards_in(tab, "underway") == ["#102", "#103"]
  tab.press("tab")
  expect tab.is_focused("Restore")
}

test "an overrun doesn't say that all keep two paths, if that's only so today" {
  today = march(1)
  var board = Board(today - 1)
  late = boards.add(edit board, :underway, [:l11], today - 1, today - 1)
  next = boards.add(edit board, :approved, [:l12], today + 1, today + 2)
  board.next_day()
  tab = open_board(board)
  select(tab, late)
  expect marks_on(tab, next) == ["3,490 on one path"]
  expect marks_on(tab, late) == ["Overrun by 1 day", "All keep two paths today"]
  expect verdicts(tab)[1] == "Nobody is cut off. Today, every customer keeps two paths."
  expect tab.texts(css("#study h3")) == ["Today's overlap"]
}

test "a job that no dates would suit names only the overrun that's in its way" {
  today = march(1)
  var board = Board(today - 1)
  for line in [Line.l1, :l14] {
    boards.add(edit board, :underway, [line], today - 1, today - 1)
  }

  lapsed = boards.add(edit board, :studied, [:l2], today - 1, today - 1)
  board.next_day()
  tab = open_board(board)
  select(tab, lapsed)
  expect tab.texts(css("#no-dates")) == ["No dates would work while #101 is still out."]
}

test "a long title doesn't push a conflicting card's dates out of the study" {
  tab = open_tab("/")
  tab.resize(1440, 1000)
  select(tab, 103)
  tab.click("Edit")
  tab.type(
    "Work",
    "Renew the rotten poles between Dunmore and Gorsey, and refit all of their stays",
  )
  tab.click("Save")
  select(tab, 106)
  expect not tab.overflows_horizontally(css("#study .scrolls"))
}
