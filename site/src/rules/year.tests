// A year of 200 jobs is the size that the page has to serve.
import codec
import sha256
import ./board { Board }
import ./helpers { add, move, year_of_work }
import ./impact { Impact }
import ./job { Job }
import ./offers { offers }
import ./study { study }

// The plain model is too slow at this size, so this is the digest of what the code gave before it
// was tuned. Only a change to the rules should change it.
test "every figure, conflict and offer on a year's board is as it was" {
  set_time_limit(120s)
  var board = year_of_work(0)
  long = add(edit board, :requested, [:l12], 10, 189)
  move(edit board, 110, :approved)
  board.next_day()
  move(edit board, long, :studied)
  expect codec.hex(sha256.sha256(answers(board)))
    == "66f11c22593aa0c55d4a45c50464a4f053703651874bcc3baa780a6ba5e18cfb"
}

// Each card's figures, conflicts, clashes and periods, and the dates that it is offered.
fn answers(board: Board) -> Text {
  var text = ""
  for job in board.schedule.listed() {
    others = board.schedule.without(job.id)
    text.add("\n{job.id} {job.stage.name}")
    if study(others, job) is some(found) {
      text.add(" {figures(found.impact)} {codes(found.conflicts)} {codes(found.rivals)}")
      for period in found.periods {
        text.add(" {period.days.last} {codes(period.alongside)} {figures(period.impact)}")
      }
    }

    for offer in offers(others, job) {
      text.add(" {offer.kind.name} {offer.days.first} {offer.on_one_path}")
    }
  }

  text
}

fn figures(impact: Impact) -> Text { "{impact.customers(:cut_off)}/{impact.customers(:one_path)}" }

fn codes(jobs: [Job]) -> Text { "[{jobs.map(job => "{job.id}").join(",")}]" }
