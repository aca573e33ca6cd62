// The board, which is saved in the browser. Other files change it only by the functions here.
import json { Json }
import locale
import storage
import ./rules/board { Board }
import ./rules/days { Day }
import ./rules/example { example_board }

pub data Desk is Json { board: Board }

// The board has a calendar of its own, which starts at the real date.
var opened_on = real_today()

live store = storage.slot("outage-board", Desk { board: example_board(@opened_on) })

pub live board = @store.value.board
pub live schedule = @board.schedule
pub live today = @schedule.today
pub live jobs = @schedule.listed()

fn real_today() -> Day {
  date = locale.local_date(Clock.now()) else panic("the device's clock is off the calendar")
  date.day_number()
}
