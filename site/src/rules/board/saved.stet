// The form in which a board is saved, and the checks on one that is loaded.
part of board

pub data Saved is Json { today: Day, jobs: List<Job>, next_id: Int }

// Saved text may have been changed by hand, so it's checked before it becomes a Board.
pub Board is StandIn {
  fn stand_in(self) -> Saved {
    Saved { today: @schedule.today, jobs: @schedule.jobs.values(), next_id: @next_id }
  }

  fn from_stand_in(take saved: Saved) -> Board? {
    schedule = Schedule { today: saved.today, jobs: by_id(saved.jobs) }
    if schedule.jobs.size != saved.jobs.size { return none }
    if not schedule.jobs.all((id, job) => job.id == id and id < saved.next_id) { return none }
    if not schedule.jobs.all((_, job) => could_be_reached(job, saved.today)) { return none }
    if not schedule.passes_every_check() { return none }
    Board { schedule, next_id: saved.next_id }
  }
}

fn by_id(jobs: [Job]) -> Map<Int, Job> { Map.of(jobs, job => (job.id, job)) }

// Whether the board's own methods could have left a job like this.
fn could_be_reached(job: Job, today: Day) -> Bool {
  claim result == is_possible(job, today)

  if job.lines.is_empty() { return false }
  is_short_enough = job.days.length() <= longest_job
  match job.stage {
    :requested | :studied => is_short_enough
    :approved => is_short_enough and job.days.last >= today
    :underway => is_short_enough and job.days.first <= today
    :restored => job.days.last <= today
  }
}

// The checks never turn away a board that the page saved, and nothing is lost on the way.
pub proof fn loads_as_saved(board: Board) {
  claim if Board.from_stand_in(board.stand_in()) returns loaded { loaded == board }

  jobs = board.schedule.jobs
  if by_id(jobs.values()) returns loaded {
    prove loaded == jobs
    safety.less_work_is_safe(Schedule { today: board.schedule.today, jobs: loaded }, board.schedule)
  }
}
