import test_tabs { css }
import ./helpers { march, marks_on, open_board, select }
import ./rules/board { Board }
import ./rules/helpers as boards

with test_tabs

test "a share keeps clear of other requests, or else names those that it would clash with" {
  var board = Board(march(1))
  boards.add(edit board, :approved, [:l12], march(5), march(9))
  boards.add(edit board, :requested, [:l2], march(8), march(9))
  boards.add(edit board, :requested, [:l1, :l12], march(16), march(17))
  tab = open_board(board)
  select(tab, 103)
  expect tab.texts(css(".share button")) == ["Share on 6–7 Mar"]
  expect tab.texts(css(".share p"))
    == ["#101 also needs L12, on 5–9 Mar. Going together saves up to 2 days of line outage."]

  select(tab, 102)
  tab.click("Edit")
  tab.type("First day", "2027-03-05")
  tab.click("Save")
  select(tab, 103)
  expect tab.texts(css(".share p")) == [
    "#101 also needs L12, on 5–9 Mar. Going together saves up to 2 days of line outage. It would clash with #102.",
  ]
  tab.click("Share on 8–9 Mar")
  expect marks_on(tab, 103).has("Clashes with #102")
}

// The two requests clash with each other, so only three of these days can really be saved.
test "a saving that counts on requests isn't given as a promise" {
  var board = Board(march(1))
  boards.add(edit board, :requested, [:l1, :l12], march(5), march(7))
  boards.add(edit board, :requested, [:l2, :l12], march(7), march(9))
  boards.add(edit board, :requested, [:l12], march(21), march(25))
  tab = open_board(board)
  select(tab, 103)
  expect tab.texts(css(".share button")) == ["Share on 5–9 Mar", "Share on 5–9 Mar"]
  expect tab.texts(css(".share p")) == [
    "#101 also needs L12, on 5–7 Mar. Going together saves up to 5 days of line outage.",
    "#102 also needs L12, on 7–9 Mar. Going together saves up to 5 days of line outage.",
  ]
}

test "a job whose days have all passed is offered a share, as well as other dates" {
  var board = Board(march(1))
  boards.add(edit board, :requested, [:l12], march(1), march(2))
  boards.add(edit board, :approved, [:l12], march(5), march(9))
  tab = open_board(board)
  for _ in 0..2 { tab.click("Next day") }
  select(tab, 101)
  expect tab.texts(css(".offer b")) == ["Move to 3–4 Mar"]
  expect tab.texts(css(".share p"))
    == ["#102 also needs L12, on 5–9 Mar. Going together saves up to 2 days of line outage."]
  expect marks_on(tab, 101) == ["Its days have passed", "Could share with #102"]
  tab.click("Share on 5–6 Mar")
  expect marks_on(tab, 101) == ["All keep two paths", "Shares with #102"]
}
