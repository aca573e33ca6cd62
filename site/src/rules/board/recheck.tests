import ../drawn { drawn_boards }
import ../helpers { add, move, return_on }
import ../plain

// Restoring one job, or all of them, leaves room for some of the approvals that they cost.
test "Approve again approves the withdrawn cards that the plain model does" (seed: u32) {
  set_time_limit(120s)
  for start in drawn_boards(seed) {
    var board = copy start
    today = start.schedule.today
    underway = start.schedule.listed().filter(job => job.stage == :underway)
    for job in underway { return_on(edit board, job.id, min(today + 12, final_day)) }
    for job in underway {
      move(edit board, job.id, :restored)
      before = board.schedule.listed()
      var expected = copy board.schedule
      plain.approve_in_turn(edit expected, before.filter(card => card.failed_recheck))
      won_back = before.filter(card => expected.jobs[card.id] != card)
      expect board.could_approve_again(today) == won_back
      var after = copy board
      expect after.approve_again(today) == won_back and after.schedule == expected
    }
  }
}

test "of two withdrawn cards that start together, the earlier request is approved again" {
  var board = Board(0)
  spare = add(edit board, :requested, [:l1], 0, 0)
  ids = [(Line.l9, Line.l10), (:l10, :l9)].map(((held, wanted)) => {
    late = add(edit board, :underway, [held], 0, 0)
    spoiled = add(edit board, :approved, [wanted], 4, 4)
    return_on(edit board, late, 4)
    move(edit board, late, :restored)
    spoiled
  })

  board.remove(spare)
  expect board.approve_again(1) fails :board_is_behind
  expect plain.ids(board.approve_again(0)) == ids[..1]
}
