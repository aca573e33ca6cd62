// Moving the board's calendar on.
part of board

// Moves on a day. Work that was due back and hasn't been restored now overruns, so every approval
// is made again, and any that's refused is left as studied.
pub fn Board.next_day(edit self) {
  require @schedule.today < final_day
  spec before = old @schedule

  claim @schedule.today == before.today + 1

  // Nothing but an approval changes, so no job is restored just because its time is up.
  claim every id, job in before.jobs { job.stage == :approved or @schedule.jobs.get(id) == job }

  claim @next_id == old @next_id and every id, _ in @schedule.jobs { before.jobs.has(id) }

  // An approval gives way only to work that's underway, or to approvals that start no later.
  claim every _, job in before.jobs {
    if job.stage == :approved { keeps_its_turn(@schedule, job) }
  }

  // An approval keeps all that was asked for, and is withdrawn only if it couldn't be given now.
  claim every _, job in before.jobs {
    if job.stage == :approved {
      keeps_its_request(@schedule, job) and is_approved_if_possible(@schedule, job)
    }
  }

  @recheck_after(:new_day)
}

// Goes through each missed day in turn, since an approval that's lost on one of them stays lost.
pub fn Board.catch_up(edit self, real_today: Day) {
  spec before = old @schedule

  claim @schedule.today == max(before.today, real_today)
  claim if before.today >= real_today { identical(self, old self) }

  // Nothing but an approval changes, so no job is restored, started or newly approved.
  claim changes_only_approvals(@schedule, before) and @next_id == old @next_id

  while @schedule.today < real_today { @next_day() }
}

spec fn changes_only_approvals(now: Schedule, before: Schedule) -> Bool {
  (every id, _ in now.jobs { before.jobs.has(id) }) and every id, job in before.jobs {
    if job.stage == :approved { keeps_its_request(now, job) } else { now.jobs.get(id) == job }
  }
}
