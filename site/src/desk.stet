// The board, which is saved in the browser. Other files change it only by the functions here.
import json { Json }
import locale
import storage
import extra/undo { History }
import ./rules/board { Board, EarlyRefusal, Refusal, ReturnRefusal }
import ./rules/days { Day, Span }
import ./rules/example { example_board }
import ./rules/job { Job, Stage }
import ./rules/study { Study, study }

// `order` has the ids of the cards, as the planner has arranged them.
pub data Desk is Json { board: Board, order: List<Int> }

// The board has a calendar of its own, which starts at the real date.
var opened_on = read_real_date()

pub var real_today = read_real_date()

// One long sleep until midnight would miss a device that has slept, or whose clock has been set.
task follow_the_real_date {
  loop {
    await sleep(30s)
    update_real_today()
  }
}

var history = History<Desk>.new(max_steps: 200)

// Undo would erase what another tab has done, so a change from there ends the history.
live store = storage.slot(
  "outage-board",
  desk_for(example_board(@opened_on)),
  on.outside_change: @history.clear(),
)

pub live is_unreadable = @store.is_unreadable
pub live can_undo = @history.can_undo()
pub live can_redo = @history.can_redo()

pub live board = @store.value.board
pub live schedule = @board.schedule
pub live today = @schedule.today
pub live is_behind = @today < @real_today
pub live jobs = @schedule.listed()
pub live underway = @jobs.filter(job => job.stage == :underway)
pub live could_approve_again = @board.could_approve_again(@real_today)

pub live studies: Map<Int, Study> =
  Map.of_pairs(@jobs.filter_map(job => { (job.id, try study(@schedule.without(job.id), job)) }))

fn read_real_date() -> Day {
  date = locale.local_date(Clock.now()) else panic("the device's clock is off the calendar")
  date.day_number()
}

// A change that depends on the date calls this first, since midnight may just have passed.
fn update_real_today() -> ignorable Day {
  @real_today = read_real_date()
  @real_today
}

fn desk_for(board: Board) -> Desk { Desk { board, order: board.schedule.jobs.keys() } }

pub fn is_approved(id: Int) -> Bool { @schedule.jobs.get(id)?.stage == :approved }

pub fn cards_at(stage: Stage) -> List<Job> {
  @jobs.filter(job => job.stage == stage).sorted_by(job => @store.value.order.find(job.id) else -1)
}

fn change<R: Owned, E>(make_change: pure fn(edit Desk) -> R fails E) -> R fails E {
  (before, outcome) = @store.change(desk => (copy desk, make_change(edit desk)))
  if @store.value != before { @history.record(before) }
  outcome
}

// Moves a card to a stage, and puts it in front of the card `before`, or else last.
pub fn move(id: Int, to: Stage, before: Int?) fails Refusal {
  date = update_real_today()
  change(desk => {
    job = desk.board.schedule.jobs.get(id) else fail Refusal.missing
    if job.stage != to { desk.board.move(id, to, date) }
    desk.order.retain(other => other != id)
    desk.order.insert(desk.order.find_where(other => other == before) else desk.order.size, id)
  })
}

// The card goes last in Underway, as it does with Start.
pub fn start_early(seen: Job, days: Span) fails EarlyRefusal {
  date = update_real_today()
  change(desk => {
    desk.board.start_early(seen, days, date)
    desk.order.retain(other => other != seen.id)
    desk.order.push(seen.id)
  })
}

pub fn request(job: Job) -> Int fails Refusal {
  change(desk => {
    id = desk.board.request(job)
    desk.order.push(id)
    id
  })
}

pub fn remove(id: Int) fails Refusal {
  change(desk => {
    desk.board.remove(id)
    desk.order.retain(other => other != id)
  })
}

pub fn revise(seen: Job, edited: Job) fails Refusal {
  change(desk => desk.board.revise(seen, edited))
}

pub fn change_return_day(seen: Job, day: Int, cost: [Int]) fails ReturnRefusal {
  change(desk => desk.board.change_return_day(seen, day, cost))
}

// Returns the jobs that were approved.
pub fn approve_again() -> List<Job> fails Refusal {
  date = update_real_today()
  change(desk => desk.board.approve_again(date))
}

// Returns the ids of the cards that this tab showed as approved, and that no longer are.
pub fn next_day() -> List<Int> {
  shown = copy @board
  change(desk => desk.board.next_day())
  @board.approvals_lost_since(shown)
}

// Returns the ids of the cards that lost their approval on the way.
pub fn catch_up() -> List<Int> {
  date = update_real_today()
  change(desk => {
    before = copy desk.board
    desk.board.catch_up(date)
    desk.board.approvals_lost_since(before)
  })
}

// Both kinds of fresh board begin at the real date. `going` has the cards that the planner has
// agreed to lose, and this returns false if they're no longer the board's.
pub fn start_over(with_example: Bool, going: [Job]) -> Bool {
  date = update_real_today()
  fresh = desk_for(if with_example { example_board(date) } else { Board(date) })
  change(desk => {
    is_as_agreed = desk.board.schedule.listed() == going
    if is_as_agreed { desk = copy fresh }
    is_as_agreed
  })
}

pub fn undo() {
  var desk = copy @store.value
  if @history.undo(edit desk) { @store.set(desk) }
}

pub fn redo() {
  var desk = copy @store.value
  if @history.redo(edit desk) { @store.set(desk) }
}
