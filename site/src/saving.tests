import test_tabs { css, open_blank_tab, open_tab }
import ./helpers { cards_in, give_return_day, march, marks_on, saved_text, storage_key }
import ./rules/days { Day }

with test_tabs

test "a saved board that has been made unsafe by hand isn't used" {
  tab = open_tab("/")
  tab.click("Study #108")
  saved = saved_text(tab) else panic("nothing was saved")
  tab.store(:local, storage_key, saved.replace(`"studied"`, `"approved"`))
  tab.reload()
  expect tab.has_text(css(".notice"), "broke the rules")
  expect cards_in(tab, "approved") == ["#103", "#104", "#105"]
}

fn saved_days(first: Day, last: Day) -> Text { `"first":` + "{first}," + `"last":` + "{last}" }

test "a saved board with a job that the board could never have had isn't used" {
  (real, forged) = each(
    // #109 has 1,000 days.
    (saved_days(march(18), march(19)), saved_days(march(18), march(18) + 999)),
    // #108 has no lines.
    (`["l3"]`, `[]`),
    // #102 is underway, but starts tomorrow.
    (saved_days(march(1) - 2, march(1)), saved_days(march(2), march(2))),
  )
  tab = open_tab("/")
  tab.click("Study #108")
  tab.reload()
  expect tab.count(css(".notice")) == 0
  saved = saved_text(tab) else panic("nothing was saved")
  tab.store(:local, storage_key, saved.replace(real, forged))
  tab.reload()
  expect tab.has_text(css(".notice"), "broke the rules")
  expect cards_in(tab, "requested") == ["#108", "#109"]
}

test "a card that's missing from the saved order still shows, at the top of its column" {
  tab = open_tab("/")
  tab.click("Study #108")
  saved = saved_text(tab) else panic("nothing was saved")
  tab.store(:local, storage_key, saved.replace(",108]", "]"))
  expect cards_in(tab, "studied") == ["#108", "#106", "#107"]
}

test "if the browser can't save, the page says so" {
  tab = open_tab("/")
  tab.set_storage_full(true)
  tab.click("Study #108")
  expect cards_in(tab, "studied").has("#108")
  expect tab.is_visible("Your changes couldn't be saved on this device.")
}

test "a board from before return days opens, and its withdrawn card can be won back" {
  tab = open_blank_tab()
  saved = [
    `{"order":[101,102],"board":{"today":20879,"next_id":103,"jobs":[`,
    `{"id":101,"title":"A","crew":"","lines":["l9"],"days":{"first":20878,"last":20878},`,
    `"stage":"underway","failed_recheck":false},`,
    `{"id":102,"title":"B","crew":"","lines":["l10"],"days":{"first":20882,"last":20883},`,
    `"stage":"studied","failed_recheck":true}]}}`,
  ].join("")
  tab.store(:local, storage_key, saved)
  tab.visit("/")
  expect marks_on(tab, 101) == ["Overrun by 1 day", "880 on one path today"]
  give_return_day(tab, 101, "2027-03-04")
  tab.click("Approve again")
  expect cards_in(tab, "approved") == ["#102"]
}
