// Checking approvals again, which can withdraw them, and giving withdrawn cards theirs back.
part of board

// A change that can keep lines out for longer than the approvals allowed for.
type Upset = new_day | new_return_day(Job)

// Makes the change while nothing is approved, so that the board is safe throughout, and then gives
// back each approval that still can be.
fn Board.recheck_after(edit self, upset: Upset) {
  proved require match upset {
    :new_day => @schedule.today < final_day
    :new_return_day(job) => @schedule.jobs.get(job.id) is some(was)
      and (was.stage, job.stage) == (:underway, :underway)
      and job.lines == was.lines
      and is_possible(job, @schedule.today)
  }

  spec before = old @schedule

  claim @schedule.today == before.today + if upset is :new_day { 1 } else { 0 }
  claim @next_id == old @next_id and every id, _ in @schedule.jobs { before.jobs.has(id) }
  claim every id, was in before.jobs {
    if upset is :new_return_day(job) and job.id == id {
      @schedule.jobs.get(id) == job
    } else if was.stage == :approved {
      keeps_its_request(@schedule, was)
        and is_approved_if_possible(@schedule, was)
        and keeps_its_turn(@schedule, was)
    } else {
      @schedule.jobs.get(id) == was
    }
  }

  approvals = @schedule.jobs.values().filter(job => job.stage == :approved)
  prove every job in approvals { job.stage == :approved and before.jobs.get(job.id) == job }
  @withdraw_every_approval()
  match upset {
    :new_day => @schedule.today += 1
    :new_return_day(job) => @schedule.jobs[job.id] = job
  }

  proof safety.todays_work_stays_safe(@schedule, before)
  @approve_in_turn(approvals)
}

fn Board.withdraw_every_approval(edit self) {
  spec before = old @schedule

  claim @schedule.today == before.today
  claim every id, job in before.jobs { @schedule.jobs.get(id) == without_approval(job) }
  claim @next_id == old @next_id and every id, _ in @schedule.jobs { before.jobs.has(id) }

  for _, edit job in @schedule.jobs { job = without_approval(job) }
  proof safety.less_work_is_safe(@schedule, before)
}

fn without_approval(take job: Job) -> Job {
  if job.stage == :approved { Job { ..job, stage: :studied, failed_recheck: true } } else { job }
}

// The ids of this board's cards that were approved on the other, and aren't now, in the order
// requested.
pub fn Board.approvals_lost_since(self, before: Board) -> List<Int> {
  claim every id: Int {
    result.has(id)
      == (before.schedule.jobs.get(id)?.stage == :approved
        and @schedule.jobs.get(id) is some(now)
        and now.stage != :approved)
  }

  lost = @schedule.listed_where(job => {
    job.stage != :approved and before.schedule.jobs.get(job.id)?.stage == :approved
  })

  prove every job in lost { @schedule.jobs.get(job.id) == job }
  prove every id, job in @schedule.jobs {
    lost.has(job) == (job.stage != :approved and before.schedule.jobs.get(id)?.stage == :approved)
  }

  lost.map(job => job.id)
}

// Gives each withdrawn card its approval back if it can, and returns those that it approved.
pub fn Board.approve_again(edit self, real_today: Day) -> List<Job> fails Refusal {
  spec before = old @schedule

  claim fails == (before.today < real_today)
  claim if fails { identical(self, old self) }
  claim @schedule.today == before.today and @next_id == old @next_id
  claim every id, _ in @schedule.jobs { before.jobs.has(id) }

  // Only a withdrawn card that could be approved by hand changes, so no job loses its approval.
  claim every id, job in before.jobs {
    @schedule.jobs.get(id) == job
      or (job.stage == :studied
        and job.failed_recheck
        and job.days.last >= before.today
        and fits(before, job)
        and @schedule.jobs.get(id) == Job { ..job, stage: :approved, failed_recheck: false })
  }

  // A card stays withdrawn only if it couldn't be approved by hand afterward.
  claim if succeeds {
    every _, job in before.jobs {
      if job.stage == :studied and job.failed_recheck { is_approved_if_possible(@schedule, job) }
    }
  }

  claim if succeeds {
    (every job in result { before.jobs.get(job.id) == job })
      and every id, job in before.jobs { result.has(job) == (@schedule.jobs.get(id) != job) }
  }

  if @schedule.today < real_today { fail Refusal.board_is_behind }
  withdrawn = @schedule.listed_where(job => job.is_withdrawn())
  prove every job in withdrawn { job.is_withdrawn() and before.jobs.get(job.id) == job }
  prove every _, job in before.jobs { withdrawn.has(job) == job.is_withdrawn() }
  @approve_in_turn(withdrawn)
  prove every id, job in before.jobs { job.stage == :studied or @schedule.jobs.get(id) == job }
  prove every job in withdrawn {
    if @schedule.jobs[job.id].stage == :approved { fits(before, job) }
  } by {
    safety.later_approval_would_have_fitted(@schedule, before, job)
  }

  withdrawn.filter(job => @schedule.jobs[job.id].stage == :approved)
}

// The cards that Approve again would approve. It's refused only while the board is behind.
pub fn Board.could_approve_again(self, real_today: Day) -> List<Job> {
  var trial = copy self
  trial.approve_again(real_today) catch _ { [] }
}

// Approves each of these cards that can join the work so far. Those that start soonest go first,
// in the order that they were requested.
fn Board.approve_in_turn(edit self, cards: [Job]) {
  proved require every job in cards {
    keeps_its_request(@schedule, job) and @schedule.jobs[job.id].stage == :studied
  }

  spec before = old @schedule
  spec had_no_approvals = every _, job in before.jobs { job.stage != :approved }

  claim @next_id == old @next_id and approves_only(cards, @schedule, before)
  claim every job in cards { is_approved_if_possible(@schedule, job) }
  claim if had_no_approvals {
    every job in cards { keeps_its_turn(@schedule, job) }
  }

  waiting = cards.sorted_by(job => (job.days.first, job.id))
  for at, card in waiting {
    invariant approves_only(cards, @schedule, before)
    invariant every job in waiting[..at] { is_approved_if_possible(@schedule, job) }
    invariant if had_no_approvals {
      every job in waiting[..at] { keeps_its_turn(@schedule, job) }
    }

    // Whatever has been approved starts no later than what's still waiting.
    invariant every _, now in @schedule.jobs {
      if had_no_approvals and now.stage == :approved {
        every job in waiting[at..] { now.days.first <= job.days.first }
      }
    }

    spec earlier = @schedule

    // A recheck is made as of the board's day, even if the real date is later.
    _ = @move(card.id, :approved, @schedule.today) catch _ {}
    prove every job in waiting[..at] { is_approved_if_possible(@schedule, job) } by {
      safety.more_work_leaves_less_room(@schedule, earlier, job)
    }

    prove every job in waiting[..at] {
      if had_no_approvals { keeps_its_turn(@schedule, job) }
    } by {
      safety.more_work_ahead_leaves_less_room(@schedule, earlier, job)
    }

    proof if had_no_approvals { safety.all_work_is_ahead(earlier, card) }
  }
}

// Nothing has changed, except that some of these cards have been approved.
spec fn approves_only(cards: [Job], now: Schedule, before: Schedule) -> Bool {
  now.today == before.today
    and (every id, _ in now.jobs { before.jobs.has(id) })
    and every id, job in before.jobs {
      now.jobs.get(id) == job
        or ((any card in cards { card.id == id })
          and now.jobs.get(id) == Job { ..job, stage: :approved, failed_recheck: false })
    }
}

// The job still asks for the same work, and is either approved or withdrawn to Studied.
spec fn keeps_its_request(schedule: Schedule, job: Job) -> Bool {
  schedule.jobs.get(job.id) is some(now)
    and now.stage is :studied | :approved
    and (now.title, now.crew) == (job.title, job.crew)
    and (now.lines, now.days) == (job.lines, job.days)
}

// The job is approved, unless its days have passed or it can't go with the rest of the work.
spec fn is_approved_if_possible(schedule: Schedule, job: Job) -> Bool {
  (schedule.jobs.get(job.id) is some(now) and now.stage == :approved)
    or job.days.last < schedule.today
    or not fits(schedule, job)
}

// The same, but it gives way only to work that's underway, or approved to start no later.
spec fn keeps_its_turn(schedule: Schedule, job: Job) -> Bool {
  (schedule.jobs.get(job.id) is some(now) and now.stage == :approved)
    or job.days.last < schedule.today
    or not safety.fits_behind_sooner_work(schedule, job)
}
