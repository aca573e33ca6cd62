// The tests' clock starts on Monday, March 1, 2027.
import json
import test_tabs { BrowserTab, css, open_blank_tab, open_tab, wait }
import ./desk { Desk }
import ./rules/board { Board }
import ./rules/days { Day }
import ./rules/helpers as boards

pub fn march(day: Int) -> Day { 20_877 + day }

pub const storage_key = "outage-board"

pub fn saved_text(tab: BrowserTab) -> Text? { tab.stored(:local, storage_key) }

// Saves a board as another tab would. Unless it's heard, this tab goes on showing its old one.
pub fn save_board(tab: BrowserTab, board: Board, is_heard: Bool = true) {
  desk = Desk { board, order: board.schedule.jobs.keys() }
  tab.store(:local, storage_key, json.encode(desk), is_heard: is_heard)
}

// Opens the page with this board saved, once some days have gone by.
pub fn open_board(board: Board, days_later: Int = 0) -> BrowserTab {
  tab = open_blank_tab()
  save_board(tab, board)
  wait(24h * days_later)
  tab.visit("/")
  tab
}

pub fn cards_in(tab: BrowserTab, stage: Str) -> List<Text> {
  tab.texts(css("#stage-{stage} .code"))
}

pub fn marks_on(tab: BrowserTab, id: Int) -> List<Text> { tab.texts(css("#card-{id} .marks li")) }

pub fn select(tab: BrowserTab, id: Int) { tab.click(css("#title-{id}")) }

// Starts over, and says yes to the question that a board with cards asks.
pub fn start_over(tab: BrowserTab, fresh: Str) {
  has_cards = tab.count(css(".job")) > 0
  for label in ["Start over", "Start over with {fresh}"] { tab.click(label) }
  if has_cards { tab.click("Discard the board") }
}

pub fn lines_that_are(tab: BrowserTab, state: Str) -> List<Text> {
  tab.texts(css(".wall .wire[data-state={state}] .line-name"))
}

pub fn towns_that_are(tab: BrowserTab, supply: Str) -> List<Text> {
  tab.texts(css(".wall .town[data-supply={supply}] .name"))
}

pub fn verdicts(tab: BrowserTab) -> List<Text> { tab.texts(css("#study .verdict")) }

pub fn dates_on(tab: BrowserTab, id: Int) -> Text { tab.texts(css("#card-{id} .when"))[0] }

// L9 is out until 3 March. If it stays out, either job on L10 would cut off Fernlea.
pub fn l9_out_before_l10() -> Board {
  var board = Board(march(1))
  boards.add(edit board, :underway, [:l9], march(1), march(3))
  boards.add(edit board, :approved, [:l10], march(5), march(6))
  boards.add(edit board, :approved, [:l10], march(10), march(11))
  boards.add(edit board, :approved, [:l1], march(5), march(5))
  board
}

pub const return_day = "Return day (its last day out)"

pub fn open_return_form(tab: BrowserTab, id: Int) {
  select(tab, id)
  tab.click("Change return day")
}

pub fn give_return_day(tab: BrowserTab, id: Int, date: Str) {
  open_return_form(tab, id)
  tab.type(return_day, date)
  tab.click("Save")
}

pub fn request_and_approval() -> Board {
  var board = Board(march(1))
  boards.add(edit board, :requested, [:l1], march(8), march(8))
  boards.add(edit board, :approved, [:l9], march(1), march(3))
  board
}

pub fn open_wide() -> BrowserTab {
  tab = open_tab("/")
  tab.resize(1440, 1000)
  tab
}

// The first and last of the timeline's 28 columns that something covers, counting from 1.
pub fn columns_of(tab: BrowserTab, target: Str) -> (Int, Int) {
  chart = tab.bounding_box(css("#days"))
  boxes = tab.bounding_boxes(css(target))
  (first, last) = (boxes[0], boxes[boxes.size - 1])
  edges = [first.x, last.x + last.width].map(x => {
    ((x - chart.x) * 28.0 / chart.width).round().to_int_clamped(0, 28)
  })

  (edges[0] + 1, edges[1])
}
