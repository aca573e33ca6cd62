// Adding, editing and removing a job.
part of board

// Adds the job as a new request, whatever id and stage it came with, and returns its id.
pub fn Board.request(edit self, job: Job) -> Int {
  spec before = old @schedule

  claim succeeds
    == (is_possible(Job { ..job, stage: :requested }, before.today)
      and job.days.first >= before.today)
  claim if fails { identical(self, old self) }
  claim if succeeds {
    not before.jobs.has(result)
      and @schedule.jobs.get(result) == Job { ..job, id: result, stage: :requested }
      and leaves_the_rest(@schedule, before, result)
  }

  // An id isn't used twice, even if its first job has been removed.
  claim if succeeds { result == old @next_id and @next_id > result }

  check_outage(job)
  if job.days.first < @schedule.today { fail Refusal.starts_in_the_past }
  id = @next_id
  @schedule.jobs[id] = Job { ..job, id, stage: :requested }
  @next_id += 1
  proof safety.less_work_is_safe(@schedule, before)
  id
}

fn check_outage(job: Job) {
  if job.lines.is_empty() { fail Refusal.no_lines }
  if job.days.length() > longest_job { fail Refusal.too_long }
}

// Gives the job that has this id the new title, crew, lines and days. `seen` is the job as it was
// when the planner began the edit.
pub fn Board.revise(edit self, seen: Job, edited: Job) {
  spec before = old @schedule

  // An edit never replaces a title, a crew, lines or days that the planner hasn't seen.
  claim if succeeds {
    before.jobs.get(edited.id) is some(was)
      and (was.title, was.crew) == (seen.title, seen.crew)
      and (was.lines, was.days) == (seen.lines, seen.days)
  }

  // A job may keep a first day that has passed, but can't be given one.
  claim succeeds
    == (before.jobs.get(edited.id) is some(job)
      and job.stage is not (:underway | :restored)
      and job.asks_the_same_as(seen)
      and is_possible(Job { ..edited, stage: :requested }, before.today)
      and (edited.days.first >= before.today or edited.days.first == job.days.first))

  claim if fails { identical(self, old self) }
  claim leaves_the_rest(@schedule, before, edited.id) and @next_id == old @next_id

  // The edit is carried out in full.
  claim if succeeds {
    @schedule.jobs.get(edited.id) is some(now)
      and (now.title, now.crew) == (edited.title, edited.crew)
      and (now.lines, now.days) == (edited.lines, edited.days)
  }

  // New lines send it back to Requested, new days cost it its approval, and nothing else moves it.
  claim if succeeds and before.jobs.get(edited.id) is some(was) {
    @schedule.jobs[edited.id].stage
      == if edited.lines != was.lines {
        :requested
      } else if edited.days != was.days and was.stage == :approved {
        :studied
      } else {
        was.stage
      }
  }

  // An approval never carries over to other lines or days.
  claim if succeeds and @schedule.jobs[edited.id].stage == :approved {
    edited.lines == before.jobs[edited.id].lines and edited.days == before.jobs[edited.id].days
  }

  job = copy @schedule.jobs.get(edited.id) else fail Refusal.missing
  if job.has_started() { fail Refusal.already_started }
  if not job.asks_the_same_as(seen) { fail Refusal.changed_meanwhile }
  check_outage(edited)
  if edited.days.first < @schedule.today and edited.days.first != job.days.first {
    fail Refusal.starts_in_the_past
  }

  @schedule.jobs[edited.id] = job.revised(edited)
  proof safety.less_work_is_safe(@schedule, before)
}

// A job whose lines are out can't be removed, since the board would then call them in service.
pub fn Board.remove(edit self, id: Int) {
  spec before = old @schedule

  claim succeeds == (before.jobs.get(id) is some(job) and job.stage != :underway)
  claim if fails { identical(self, old self) } else { not @schedule.jobs.has(id) }
  claim leaves_the_rest(@schedule, before, id) and @next_id == old @next_id

  job = @schedule.jobs.get(id) else fail Refusal.missing
  if job.stage == :underway { fail Refusal.already_started }
  @schedule.jobs.swap_remove(id)
  proof safety.less_work_is_safe(@schedule, before)
}
