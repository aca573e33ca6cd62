import test_tabs { css, open_tab }
import ./helpers { cards_in, lines_that_are, marks_on, verdicts }

with test_tabs

test "an overrun withdraws a later approval, which can be given again once it's restored" {
  tab = open_tab("/")
  tab.click("Next day")
  expect tab.texts(css("#today")) == ["Tue 2 Mar"]
  expect tab.texts(css(".notice span")) == [
    "#102 has overrun. It keeps L1 out on every day ahead, until it's marked restored or its return day is changed.",
  ]
  expect cards_in(tab, "approved") == ["#103", "#105"]
  expect marks_on(tab, 102)[0] == "Overrun by 1 day"
  expect marks_on(tab, 104) == ["Approval withdrawn", "Cuts off 1,240 with #102"]
  expect verdicts(tab)
    == ["Its approval was withdrawn. Together with #102, it cuts off 1,240 customers in Alder."]
  expect tab.texts(css("#no-dates")) == ["No dates would work while #102 is still out."]
  expect lines_that_are(tab, "out") == ["L1", "L11"]
  tab.click("Approve #104")
  expect cards_in(tab, "approved") == ["#103", "#105"]

  tab.click("Mark #102 restored")
  expect tab.texts(css(".notice span")) == ["#104 could get its approval back."]
  tab.click("Approve #104")
  expect marks_on(tab, 104) == ["1,240 on one path"]
}

test "a job that's restored on time costs nobody their approval" {
  tab = open_tab("/")
  tab.click("Restore #102")
  tab.click("Next day")
  expect cards_in(tab, "approved") == ["#103", "#104", "#105"]
  expect tab.count(css(".notice")) == 0
}

test "an approval that's never started lapses, and is offered new dates" {
  tab = open_tab("/")
  tab.click("Restore #102")
  for _ in 0..4 { tab.click("Next day") }
  expect tab.has_text(
    css(".toasts"),
    "#104 has lost its approval. Its days passed before it was started.",
  )
  expect marks_on(tab, 104) == ["Its days have passed"]
  tab.click("Approve")
  expect tab.is_visible("#104 needs new dates, because its days have passed.")
  expect tab.texts(css(".offer b"))[0] == "Move to 5–6 Mar"
}
