import test_tabs { css, open_tab }
import ./helpers {
  cards_in, lines_that_are, march, marks_on, saved_text, start_over, storage_key, verdicts,
}
import ./rules/days { Day }

with test_tabs

test "an overrun withdraws a later approval, which can be given again once it's restored" {
  tab = open_tab("/")
  tab.click("Next day")
  expect tab.texts(css("#today")) == ["Tue 2 Mar"]
  expect tab.texts(css(".notice span")) == [
    "#102 has overrun. It keeps L1 out on every day ahead, until it's marked restored or its return day is changed.",
  ]
  expect cards_in(tab, "approved") == ["#103", "#105"]
  expect marks_on(tab, 102)[0] == "Overrun by 1 day"
  expect marks_on(tab, 104) == ["Approval withdrawn", "Cuts off 1,240 with #102"]
  expect verdicts(tab)
    == ["Its approval was withdrawn. Together with #102, it cuts off 1,240 customers in Alder."]
  expect tab.texts(css("#no-dates")) == ["No dates would work while #102 is still out."]
  expect lines_that_are(tab, "out") == ["L1", "L11"]
  tab.click("Approve #104")
  expect cards_in(tab, "approved") == ["#103", "#105"]

  tab.click("Mark #102 restored")
  expect tab.texts(css(".notice span")) == ["#104 could get its approval back."]
  tab.click("Approve #104")
  expect marks_on(tab, 104) == ["1,240 on one path"]
}

test "a job that's restored on time costs nobody their approval" {
  tab = open_tab("/")
  tab.click("Restore #102")
  tab.click("Next day")
  expect cards_in(tab, "approved") == ["#103", "#104", "#105"]
  expect tab.count(css(".notice")) == 0
}

test "an approval that's never started lapses, and is offered new dates" {
  tab = open_tab("/")
  tab.click("Restore #102")
  for _ in 0..4 { tab.click("Next day") }
  expect tab.has_text(
    css(".toasts"),
    "#104 has lost its approval. Its days passed before it was started.",
  )
  expect marks_on(tab, 104) == ["Its days have passed"]
  tab.click("Approve")
  expect tab.is_visible("#104 needs new dates, because its days have passed.")
  expect tab.texts(css(".offer b"))[0] == "Move to 5–6 Mar"
}

test "a day can be undone and redone, and a refused move isn't a step" {
  tab = open_tab("/")
  tab.click("Approve #106")
  expect tab.is_disabled("Undo")
  tab.click("Next day")
  tab.click("Undo")
  expect tab.texts(css("#today")) == ["Mon 1 Mar"]
  expect cards_in(tab, "approved") == ["#103", "#104", "#105"]
  tab.click("Redo")
  expect cards_in(tab, "approved") == ["#103", "#105"]
}

test "Undo can't erase another tab's work" {
  (left, right) = (open_tab("/"), open_tab("/"))
  left.click("Study #108")
  expect left.is_enabled("Undo")
  right.click("Study #109")
  expect left.is_disabled("Undo")
}

test "a saved board that has been made unsafe by hand isn't used" {
  tab = open_tab("/")
  tab.click("Study #108")
  saved = saved_text(tab) else panic("nothing was saved")
  tab.store(:local, storage_key, saved.replace(`"studied"`, `"approved"`))
  tab.reload()
  expect tab.has_text(css(".notice"), "broke the rules")
  expect cards_in(tab, "approved") == ["#103", "#104", "#105"]
}

fn saved_days(first: Day, last: Day) -> Text { `"first":` + "{first}," + `"last":` + "{last}" }

test "a saved board with a job that the board could never have had isn't used" {
  (real, forged) = each(
    // #109 is too long.
    (saved_days(march(18), march(19)), saved_days(march(18), march(18) + 999)),
    (`["l3"]`, `[]`),                                                      // #108 has no lines.
    (saved_days(march(1) - 2, march(1)), saved_days(march(2), march(2))),  // #102 starts tomorrow.
  )
  tab = open_tab("/")
  tab.click("Study #108")
  tab.reload()
  expect tab.count(css(".notice")) == 0
  saved = saved_text(tab) else panic("nothing was saved")
  tab.store(:local, storage_key, saved.replace(real, forged))
  tab.reload()
  expect tab.has_text(css(".notice"), "broke the rules")
  expect cards_in(tab, "requested") == ["#108", "#109"]
}

test "a card that's missing from the saved order still shows, at the top of its column" {
  tab = open_tab("/")
  tab.click("Study #108")
  saved = saved_text(tab) else panic("nothing was saved")
  tab.store(:local, storage_key, saved.replace(",108]", "]"))
  expect cards_in(tab, "studied") == ["#108", "#106", "#107"]
}

test "Undo goes back 200 changes, and no further" {
  set_time_limit(120s)
  tab = open_tab("/")
  start_over(tab, "an empty board")
  for _ in 0..201 { tab.press("d") }
  for _ in 0..200 { tab.press("ctrl+z") }
  expect tab.texts(css("#today")) == ["Tue 2 Mar"] and tab.is_disabled("Undo")
}

test "if the browser can't save, the page says so" {
  tab = open_tab("/")
  tab.set_storage_full(true)
  tab.click("Study #108")
  expect cards_in(tab, "studied").has("#108")
  expect tab.is_visible("Your changes couldn't be saved on this device.")
}
