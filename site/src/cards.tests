import random
import test_tabs { BrowserTab, css, open_blank_tab, open_tab, wait }
import ./helpers { cards_in, marks_on, select }
import ./rules/job { Stage }

with test_tabs

test "each card is in its column, and says what its study found" {
  tab = open_tab("/")
  expect cards_in(tab, "requested") == ["#108", "#109"]
  expect cards_in(tab, "studied") == ["#106", "#107"]
  expect cards_in(tab, "approved") == ["#103", "#104", "#105"]
  expect tab.texts(css(".tally")) == ["2", "2", "3", "1", "1"]
  expect tab.texts(css("#card-102 .when")) == ["L1 · 27 Feb – 1 Mar"]
  expect marks_on(tab, 101) == []
  expect marks_on(tab, 102) == ["Due back today", "1,240 on one path"]

  // Alder is exposed on three days, and Fernlea and Gorsey on three others.
  expect marks_on(tab, 103) == ["Can start today", "4,730 on one path"]
  expect marks_on(tab, 106) == ["Cuts off 3,490 with #103 and #105"]
  expect marks_on(tab, 108) == ["2,150 on one path", "Clashes with #107"]
  expect marks_on(tab, 109) == ["All keep two paths", "Could share with #105"]
}

test "selecting a card outlines those that it conflicts with" {
  tab = open_tab("/")
  expect tab.texts(css(".job.in-conflict .code")) == ["#103", "#105"]
  select(tab, 107)
  expect tab.texts(css(".job.selected .code")) == ["#107"]
  expect tab.texts(css(".job.in-conflict .code")) == ["#108"]
}

test "of two requests that clash, the second to be approved is refused" {
  tab = open_tab("/")
  tab.click("Study #108")
  expect tab.is_visible(
    "#108 is now studied. Nobody is cut off, but 2,150 customers are on one path."
  )
  expect tab.is_focused(css("#title-108"))
  tab.click("Approve #108")
  expect marks_on(tab, 107) == ["Cuts off 2,150 with #108"]
  tab.click("Approve #107")
  expect tab.is_visible(
    "#107 can't be approved. Together with #108, it cuts off 2,150 customers in Crowden."
  )
  expect cards_in(tab, "studied") == ["#106", "#107"]
}

test "a job starts only on its days, and is then restored" {
  tab = open_tab("/")
  tab.click("Start #104")
  expect tab.is_visible(
    "#104 can't start until Wed 3 Mar. To begin it today, use Start early in its study."
  )
  tab.click("Start #103")
  expect cards_in(tab, "underway") == ["#102", "#103"]
  tab.click("Restore #103")
  expect tab.texts(css("#card-103 .when")) == ["L11 · 1 Mar"]
  expect marks_on(tab, 106) == ["3,490 on one path"]
}

test "a double click moves one card" {
  tab = open_tab("/")
  tab.resize(1440, 900)
  tab.double_click("Study #108")
  expect cards_in(tab, "requested") == ["#109"]
}

test "a card that's dragged is checked like any other" {
  tab = open_tab("/")
  tab.resize(1440, 900)
  tab.drag(css("#card-106 .when"), css("#card-104"))
  tab.drag(css("#card-109 .when"), css("#card-104"))
  expect tab.is_visible("#109 is requested, and cards move one stage at a time.")
  expect cards_in(tab, "approved") == ["#103", "#104", "#105"]

  tab.drag(css("#card-105 .when"), css("#card-107"))
  tab.click("Approve #106")
  expect cards_in(tab, "approved") == ["#103", "#104", "#106"]
}

test "cards keep their stage and their order after a reload" {
  tab = open_tab("/")
  tab.press_in("Move #105", "space")
  tab.press("up")
  tab.press("space")
  tab.click("Approve #107")
  tab.reload()
  expect cards_in(tab, "approved") == ["#103", "#105", "#104", "#107"]
}

test "two tabs can't each approve one half of a clash" {
  (left, right) = (open_tab("/"), open_tab("/"))
  left.click("Study #108")
  left.click("Approve #108")
  right.click("Approve #107")
  expect cards_in(left, "studied") == ["#106", "#107"]
  expect cards_in(right, "studied") == ["#106", "#107"]
}

fn selected(tab: BrowserTab) -> List<Text> { tab.texts(css(".job.selected .code")) }

fn held(tab: BrowserTab) -> List<Text> { tab.texts(css(".lifted .code")) }

fn open_phone() -> BrowserTab {
  tab = open_blank_tab()
  tab.add_touch_screen()
  tab.resize(390, 800)
  tab.visit("/")
  tab
}

test "a tap on a card's dots only selects it" {
  tab = open_phone()
  tab.tap("Move #102")
  expect selected(tab) == ["#102"] and held(tab) == []
  tab.tap(css("#title-101"))
  expect selected(tab) == ["#101"] and cards_in(tab, "underway") == ["#102"]
  expect tab.is_disabled("Undo")
}

test "after a click on one card's dots, another's button does what it says" {
  tab = open_tab("/")
  tab.resize(1440, 900)
  tab.click("Move #103")
  tab.click("Restore #102")
  expect cards_in(tab, "restored") == ["#101", "#102"] and cards_in(tab, "approved").has("#103")
}

test "a card that's held by the keys says so, goes back at a click, and still moves by the keys" {
  tab = open_tab("/")
  tab.resize(1440, 900)
  tab.set_dark_mode(each(false, true))
  tab.press_in("Move #103", "space")
  expect held(tab) == ["#103"]
  expect tab.texts(css(".lifted .held")) == ["Held. Arrows move it, and Space drops it."]
  select(tab, 102)
  expect held(tab) == [] and tab.texts(css(".held")) == [] and selected(tab) == ["#102"]
  expect cards_in(tab, "approved") == ["#103", "#104", "#105"] and tab.is_disabled("Undo")

  tab.press_in("Move #103", "space")
  for key in ["right", "space"] { tab.press(key) }
  expect cards_in(tab, "underway") == ["#103", "#102"]
}

test "even a click on a disabled button puts a held card back" {
  tab = open_tab("/")
  tab.press_in("Move #103", "space")
  expect held(tab) == ["#103"] and tab.is_disabled("Undo")
  (bar, undo) = (tab.bounding_box(css(".top-bar")), tab.bounding_box("Undo"))
  tab.point_at(css(".top-bar"), undo.x - bar.x + 9.0, undo.y - bar.y + 9.0)
  tab.pointer_down()
  tab.pointer_up()
  expect held(tab) == []
}

fn columns(tab: BrowserTab) -> List<List<Text>> {
  Stage.all.map(stage => cards_in(tab, stage.name))
}

// Half of the time, picks a card up by the keys and carries it a little way.
fn perhaps_hold(tab: BrowserTab, edit rng: random.Rng) {
  if rng.chance(0.5) { return }
  tab.press_in("Move #{rng.between(101, 109)}", "space")
  for key in rng.sample(["left", "right", "up", "down"], 2) { tab.press(key) }
  expect held(tab).size == 1
}

// Waits first, so that the cards have stopped sliding and this isn't taken for a double click.
fn press(tab: BrowserTab, target: Str, is_finger: Bool) {
  wait(1s)
  if is_finger { tab.tap(target) } else { tab.click(target) }
}

test "no click or tap moves a card but one on its own button, and none leaves a card held" {
  set_time_limit(120s)
  var rng = random.new(each(0..4))
  tab = open_tab("/")
  tab.resize(1440, 900)
  var expected = columns(tab)
  for _ in 0..12 {
    id = rng.between(101, 109)
    perhaps_hold(tab, edit rng)
    parts: List<Text> = ["Move #{id}", css("#title-{id}"), css("#card-{id} .when")]
    press(tab, parts[rng.below(parts.size)], rng.chance(0.5))
    expect (columns(tab), held(tab), selected(tab)) == (expected, [], ["#{id}"])
  }

  for target in [css("#stage-restored .pile"), css("#stage-studied h2"), css("#bar-104")] {
    perhaps_hold(tab, edit rng)
    press(tab, target, rng.chance(0.5))
    expect (columns(tab), held(tab)) == (expected, []) and tab.is_disabled("Undo")
  }

  perhaps_hold(tab, edit rng)
  press(tab, "Restore #102", rng.chance(0.5))
  (expected[3], expected[4]) = ([], ["#101", "#102"])
  expect (columns(tab), held(tab)) == (expected, [])
}
