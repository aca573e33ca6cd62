// The planner's board. Other files can change it only by the methods here, and each of those has to
// prove that it cuts nobody off.
import json { Json }
import ./days { Day, Span, final_day }
import ./job { Job, Stage, is_step, longest_job }
import ./safety
import ./schedule { Schedule, fits, is_safe }

pub const first_id = 101

pub type Board { pub readonly schedule: Schedule, pub readonly next_id: Int }
  claim is_safe(@schedule)
  claim every id, job in @schedule.jobs { job.id == id and id < @next_id }
  claim every _, job in @schedule.jobs { is_possible(job, @schedule.today) }

// A job has a line, and its days suit its stage. Only one that's restored can be over the limit,
// since its days then include any overrun.
spec fn is_possible(job: Job, today: Day) -> Bool {
  job.lines.size >= 1
    and (job.stage == :restored or job.days.last - job.days.first < 180)
    and (job.stage != :approved or today <= job.days.last)
    and (job.stage != :underway or job.days.first <= today)
    and (job.stage != :restored or job.days.last <= today)
}

pub type Refusal =
  | missing
  | out_of_order
  | board_is_behind
  | cuts_customers_off
  | days_have_passed
  | too_early
  | already_started
  | changed_meanwhile
  | no_lines
  | too_long
  | starts_in_the_past

pub type ReturnRefusal =
  | not_underway
  | changed_meanwhile
  | before_today
  | too_long
  | cost_has_changed

pub type EarlyRefusal = board_is_behind | changed_meanwhile | cuts_customers_off

pub fn Board.new(today: Day) -> Board {
  schedule = Schedule { today }
  proof safety.no_work_is_safe(schedule)
  Board { schedule, next_id: first_id }
}

// The calendar hasn't moved, and no job but this one has been added, changed or removed.
spec fn leaves_the_rest(now: Schedule, before: Schedule, id: Int) -> Bool {
  now.today == before.today
    and every other: Int { other == id or now.jobs.get(other) == before.jobs.get(other) }
}

// Adds the job as a new request, whatever id and stage it came with, and returns its id.
pub fn Board.request(edit self, job: Job) -> Int {
  spec before = old @schedule

  claim succeeds
    == (is_possible(Job { ..job, stage: :requested }, before.today)
      and job.days.first >= before.today)
  claim if fails { identical(self, old self) }
  claim if succeeds {
    not before.jobs.has(result)
      and @schedule.jobs.get(result) == Job { ..job, id: result, stage: :requested }
      and leaves_the_rest(@schedule, before, result)
  }

  // An id isn't used twice, even if its first job has been removed.
  claim if succeeds { result == old @next_id and @next_id > result }

  check_outage(job)
  if job.days.first < @schedule.today { fail Refusal.starts_in_the_past }
  id = @next_id
  @schedule.jobs[id] = Job { ..job, id, stage: :requested }
  @next_id += 1
  proof safety.less_work_is_safe(@schedule, before)
  id
}

fn check_outage(job: Job) {
  if job.lines.is_empty() { fail Refusal.no_lines }
  if job.days.length() > longest_job { fail Refusal.too_long }
}

// Gives the job that has this id the new title, crew, lines and days. `seen` is the job as it was
// when the planner began the edit.
pub fn Board.revise(edit self, seen: Job, edited: Job) {
  spec before = old @schedule

  // An edit never replaces a title, a crew, lines or days that the planner hasn't seen.
  claim if succeeds {
    before.jobs.get(edited.id) is some(was)
      and (was.title, was.crew) == (seen.title, seen.crew)
      and (was.lines, was.days) == (seen.lines, seen.days)
  }

  // A job may keep a first day that has passed, but can't be given one.
  claim succeeds
    == (before.jobs.get(edited.id) is some(job)
      and job.stage is not (:underway | :restored)
      and job.asks_the_same_as(seen)
      and is_possible(Job { ..edited, stage: :requested }, before.today)
      and (edited.days.first >= before.today or edited.days.first == job.days.first))

  claim if fails { identical(self, old self) }
  claim leaves_the_rest(@schedule, before, edited.id) and @next_id == old @next_id

  // The edit is carried out in full.
  claim if succeeds {
    @schedule.jobs.get(edited.id) is some(now)
      and (now.title, now.crew) == (edited.title, edited.crew)
      and (now.lines, now.days) == (edited.lines, edited.days)
  }

  // New lines send it back to Requested, new days cost it its approval, and nothing else moves it.
  claim if succeeds and before.jobs.get(edited.id) is some(was) {
    @schedule.jobs[edited.id].stage
      == if edited.lines != was.lines {
        :requested
      } else if edited.days != was.days and was.stage == :approved {
        :studied
      } else {
        was.stage
      }
  }

  // An approval never carries over to other lines or days.
  claim if succeeds and @schedule.jobs[edited.id].stage == :approved {
    edited.lines == before.jobs[edited.id].lines and edited.days == before.jobs[edited.id].days
  }

  job = copy @schedule.jobs.get(edited.id) else fail Refusal.missing
  if job.has_started() { fail Refusal.already_started }
  if not job.asks_the_same_as(seen) { fail Refusal.changed_meanwhile }
  check_outage(edited)
  if edited.days.first < @schedule.today and edited.days.first != job.days.first {
    fail Refusal.starts_in_the_past
  }

  @schedule.jobs[edited.id] = job.revised(edited)
  proof safety.less_work_is_safe(@schedule, before)
}

// A job whose lines are out can't be removed, since the board would then call them in service.
pub fn Board.remove(edit self, id: Int) {
  spec before = old @schedule

  claim succeeds == (before.jobs.get(id) is some(job) and job.stage != :underway)
  claim if fails { identical(self, old self) } else { not @schedule.jobs.has(id) }
  claim leaves_the_rest(@schedule, before, id) and @next_id == old @next_id

  job = @schedule.jobs.get(id) else fail Refusal.missing
  if job.stage == :underway { fail Refusal.already_started }
  @schedule.jobs.swap_remove(id)
  proof safety.less_work_is_safe(@schedule, before)
}

// Says why the job can't go to this stage, or none if it can.
pub fn Board.objection(self, job: Job, to: Stage, real_today: Day) -> Refusal? {
  today = @schedule.today
  if not is_step(job.stage, to) { return :out_of_order }
  if to == :approved and today < real_today { return :board_is_behind }
  if to is :approved | :underway and job.days.last < today { return :days_have_passed }
  if to == :underway and today < job.days.first { return :too_early }
  if to == :approved and not @schedule.has_room_for(job) { return :cuts_customers_off }
  none
}

pub fn Board.move(edit self, id: Int, to: Stage, real_today: Day) {
  spec before = old @schedule

  // A board that's behind can't know what has overrun since, so it approves nothing.
  claim if before.today < real_today {
    every other, job in @schedule.jobs {
      if job.stage == :approved { before.jobs.get(other) == job }
    }
  }

  claim if fails { identical(self, old self) }
  claim if succeeds {
    before.jobs.get(id) is some(was)
      and is_step(was.stage, to)
      and @schedule.jobs.get(id) is some(now)
      and now.stage == to
      and (now.title, now.crew, now.lines) == (was.title, was.crew, was.lines)
      and not now.failed_recheck
  }

  // A job that starts runs from today to the last day that it was approved for, and one that's
  // restored ran from the day that it started to today. No other move changes a job's days.
  claim if succeeds and before.jobs.get(id) is some(was) {
    (@schedule.jobs[id].days.first, @schedule.jobs[id].days.last) == match to {
      :underway => (before.today, was.days.last)
      :restored => (was.days.first, before.today)
      else => (was.days.first, was.days.last)
    }
  }

  // A job remembers the days that it was approved for, even once it's restored.
  claim if succeeds and before.jobs.get(id) is some(was) {
    @schedule.jobs[id].approved_to == was.approved_to
      and if to == :underway {
        @schedule.jobs[id].approved_from == was.days.first
      } else {
        @schedule.jobs[id].approved_from == was.approved_from
      }
  }

  claim leaves_the_rest(@schedule, before, id) and @next_id == old @next_id

  // A studied job is approved exactly when the board isn't behind, and the job has days left and
  // cuts nobody off on any of them.
  claim if to == :approved and before.jobs.get(id) is some(job) and job.stage == :studied {
    succeeds == (before.today >= real_today and job.days.last >= before.today and fits(before, job))
  }

  // An approved job can start on any of its days, and on no other.
  claim if to == :underway and before.jobs.get(id) is some(job) and job.stage == :approved {
    succeeds == job.days.has(before.today)
  }

  // A job that's underway can always be restored, and can go nowhere else.
  claim if before.jobs.get(id) is some(job) and job.stage == :underway {
    succeeds == (to == :restored)
  }

  // Nothing stops a study, or a step back.
  claim if to is :requested | :studied and before.jobs.get(id) is some(job) {
    succeeds == is_step(job.stage, to)
  }

  job = copy @schedule.jobs.get(id) else fail Refusal.missing
  if @objection(job, to, real_today) is some(refusal) { fail refusal }
  days = days_after_move(job.days, to, @schedule.today)
  approved_from: Day? = if to == :underway { job.days.first } else { job.approved_from }
  @schedule.jobs[id] = Job { ..job, stage: to, days, failed_recheck: false, approved_from }
  proof if to == :approved {
    safety.fitting_work_is_safe(@schedule, before, before.jobs[id])
  } else {
    safety.less_work_is_safe(@schedule, before)
  }
}

// Starting and restoring each record the day that they really happened.
fn days_after_move(days: Span, to: Stage, today: Day) -> Span {
  match to {
    :underway => Span { first: today, last: days.last }
    :restored => Span { first: days.first, last: today }
    :requested | :studied | :approved => days
  }
}

// Starts an approved job before its first day. `seen` is the job as the planner saw it, and `days`
// are those that they were told it would have.
pub fn Board.start_early(edit self, seen: Job, days: Span, real_today: Day) fails EarlyRefusal {
  spec before = old @schedule

  // The crew goes out on the real date, so the days that were checked can't begin before it.
  claim if succeeds {
    @schedule.jobs.get(seen.id) is some(now) and now.days.first >= real_today
  }

  claim succeeds
    == (before.today >= real_today
      and before.jobs.get(seen.id) is some(job)
      and job.stage == :approved
      and (job.title, job.crew) == (seen.title, seen.crew)
      and (job.lines, job.days) == (seen.lines, seen.days)
      and days.first == before.today < job.days.first
      and days.last - days.first == job.days.last - job.days.first
      and fits(before, Job { ..job, days }))

  claim if fails { identical(self, old self) }
  claim leaves_the_rest(@schedule, before, seen.id) and @next_id == old @next_id

  // It begins today, and keeps its length, title, crew and lines.
  claim if succeeds and before.jobs.get(seen.id) is some(was) {
    @schedule.jobs.get(seen.id) is some(now)
      and now.stage == :underway
      and now.days.first == before.today
      and now.days.last - now.days.first == was.days.last - was.days.first
      and (now.title, now.crew, now.lines) == (was.title, was.crew, was.lines)
  }

  // It remembers the days that it was approved for, and isn't short on any day.
  claim if succeeds and @schedule.jobs.get(seen.id) is some(now) {
    now.approved_from == seen.days.first
      and now.approved_to == seen.days.last
      and every day: Day { now.days_short(day) == 0 }
  }

  if @schedule.today < real_today { fail EarlyRefusal.board_is_behind }
  job = copy @schedule.jobs.get(seen.id) else fail EarlyRefusal.changed_meanwhile
  if not job.asks_the_same_as(seen) or job.early_days(@schedule.today) != days {
    fail EarlyRefusal.changed_meanwhile
  }

  // Its approval says nothing about the new days.
  if not @schedule.has_room_for(Job { ..job, days }) { fail EarlyRefusal.cuts_customers_off }
  @schedule.jobs[job.id] = Job {
    ..job,
    stage: :underway,
    days,
    approved_from: job.days.first,
    approved_to: job.days.last,
  }

  proof safety.fitting_work_is_safe(@schedule, before, Job { ..seen, days })
}

// Moves on a day. Work that was due back and hasn't been restored now overruns, so every approval
// is made again, and any that's refused is left as studied.
pub fn Board.next_day(edit self) {
  require @schedule.today < final_day
  spec before = old @schedule

  claim @schedule.today == before.today + 1

  // Nothing but an approval changes, so no job is restored just because its time is up.
  claim every id, job in before.jobs { job.stage == :approved or @schedule.jobs.get(id) == job }

  claim @next_id == old @next_id and every id, _ in @schedule.jobs { before.jobs.has(id) }

  // An approval gives way only to work that's underway, or to approvals that start no later.
  claim every _, job in before.jobs {
    if job.stage == :approved { keeps_its_turn(@schedule, job) }
  }

  // An approval keeps all that was asked for, and is withdrawn only if it couldn't be given now.
  claim every _, job in before.jobs {
    if job.stage == :approved { is_kept(@schedule, job) and is_settled(@schedule, job) }
  }

  approvals = @schedule.jobs.values().filter(job => job.stage == :approved)
  prove every job in approvals { job.stage == :approved and before.jobs.get(job.id) == job }
  @withdraw_every_approval()
  @schedule.today += 1
  proof safety.todays_work_stays_safe(@schedule, before)
  @approve_in_turn(approvals)
}

// Gives an underway job a new last day. `seen` is the job as it was when the planner began, and
// `cost` has the ids of the approvals that they were told it would withdraw.
pub fn Board.change_return_day(edit self, seen: Job, day: Int, cost: [Int]) {
  spec before = old @schedule

  claim if fails or day == seen.days.last { identical(self, old self) }
  claim if succeeds { can_return_on(before, seen, day) }
  claim if succeeds { has_new_return_day(@schedule, before, seen.id, day) }
  claim @next_id == old @next_id

  // It withdraws exactly the approvals that the planner was told of.
  claim if succeeds {
    every id: Int {
      cost.has(id)
        == (before.jobs.get(id)?.stage == :approved and @schedule.jobs.get(id)?.stage != :approved)
    }
  }

  // No line is called back in service, and no approval comes back.
  claim every id, job in before.jobs {
    job.stage == :approved or @schedule.jobs.get(id)?.stage == job.stage
  }

  after = @with_return_day(seen, day)
  if after.approvals_lost_since(self) != cost { fail ReturnRefusal.cost_has_changed }
  self = after
}

// The ids of the approvals that a new return day would withdraw, in the order requested.
pub fn Board.cost_of_return_day(self, seen: Job, day: Int) -> List<Int> fails ReturnRefusal {
  claim succeeds == can_return_on(@schedule, seen, day)

  @with_return_day(seen, day).approvals_lost_since(self)
}

// The ids of this board's cards that were approved on the other, and aren't now, in the order
// requested.
pub fn Board.approvals_lost_since(self, before: Board) -> List<Int> {
  claim every id: Int {
    result.has(id)
      == (before.schedule.jobs.get(id)?.stage == :approved
        and @schedule.jobs.get(id) is some(now)
        and now.stage != :approved)
  }

  lost = @schedule.listed_where(job => {
    job.stage != :approved and before.schedule.jobs.get(job.id)?.stage == :approved
  })

  prove every job in lost { @schedule.jobs.get(job.id) == job }
  prove every id, job in @schedule.jobs {
    lost.has(job) == (job.stage != :approved and before.schedule.jobs.get(id)?.stage == :approved)
  }

  lost.map(job => job.id)
}

// The job is underway as the planner saw it, and would cover 180 days at most, up to today at
// least.
spec fn can_return_on(schedule: Schedule, seen: Job, day: Int) -> Bool {
  schedule.jobs.get(seen.id) is some(job)
    and job.stage == :underway
    and (job.title, job.crew) == (seen.title, seen.crew)
    and (job.lines, job.days) == (seen.lines, seen.days)
    and schedule.today <= day <= final_day
    and day - job.days.first < 180
}

// The job has its new last day, and remembers the one that it was approved for. Nothing else has
// changed but approvals, and each of those has been checked again as on a new day.
pub spec fn has_new_return_day(now: Schedule, before: Schedule, id: Int, day: Int) -> Bool {
  now.today == before.today
    and (every other, _ in now.jobs { before.jobs.has(other) })
    and every other, was in before.jobs {
      if other == id and day != was.days.last {
        now.jobs.get(id) is some(job)
          and (job.days.first, job.days.last) == (was.days.first, day)
          and job == Job { ..was, days: job.days, approved_to: was.approved_to else was.days.last }
      } else if was.stage == :approved {
        is_kept(now, was) and is_settled(now, was) and keeps_its_turn(now, was)
      } else {
        now.jobs.get(other) == was
      }
    }
}

// The board as a new return day would leave it.
pub fn Board.with_return_day(self, seen: Job, day: Int) -> Board fails ReturnRefusal {
  // No approval is ever a reason to refuse, since the lines are already out.
  claim succeeds == can_return_on(@schedule, seen, day)
  claim if succeeds { has_new_return_day(result.schedule, @schedule, seen.id, day) }
  claim if succeeds { result.next_id == @next_id }
  claim if succeeds and day == seen.days.last { identical(result, self) }

  job = @schedule.jobs.get(seen.id) else fail ReturnRefusal.not_underway
  if job.stage != :underway { fail ReturnRefusal.not_underway }
  if not job.asks_the_same_as(seen) { fail ReturnRefusal.changed_meanwhile }
  if day < @schedule.today { fail ReturnRefusal.before_today }
  if day > job.last_allowed_day() { fail ReturnRefusal.too_long }
  if day == job.days.last { return self }

  approvals = @schedule.jobs.values().filter(other => other.stage == :approved)
  prove every other in approvals {
    other.stage == :approved and @schedule.jobs.get(other.id) == other
  }

  var after = copy self
  after.withdraw_every_approval()
  after.schedule.jobs[job.id] = Job {
    ..job,
    days: Span { first: job.days.first, last: day },
    approved_to: job.approved_to else job.days.last,
  }

  proof safety.todays_work_stays_safe(after.schedule, @schedule)
  after.approve_in_turn(approvals)
  after
}

// Gives each withdrawn card its approval back if it can, and returns those that it approved.
pub fn Board.approve_again(edit self, real_today: Day) -> List<Job> fails Refusal {
  spec before = old @schedule

  claim fails == (before.today < real_today)
  claim if fails { identical(self, old self) }
  claim @schedule.today == before.today and @next_id == old @next_id
  claim every id, _ in @schedule.jobs { before.jobs.has(id) }

  // Only a withdrawn card that could be approved by hand changes, so no job loses its approval.
  claim every id, job in before.jobs {
    @schedule.jobs.get(id) == job
      or (job.stage == :studied
        and job.failed_recheck
        and job.days.last >= before.today
        and fits(before, job)
        and @schedule.jobs.get(id) == Job { ..job, stage: :approved, failed_recheck: false })
  }

  // A card stays withdrawn only if it couldn't be approved by hand afterward.
  claim if succeeds {
    every _, job in before.jobs {
      if job.stage == :studied and job.failed_recheck { is_settled(@schedule, job) }
    }
  }

  claim if succeeds {
    (every job in result { before.jobs.get(job.id) == job })
      and every id, job in before.jobs { result.has(job) == (@schedule.jobs.get(id) != job) }
  }

  if @schedule.today < real_today { fail Refusal.board_is_behind }
  withdrawn = @schedule.listed_where(job => job.is_withdrawn())
  prove every job in withdrawn { job.is_withdrawn() and before.jobs.get(job.id) == job }
  prove every _, job in before.jobs { withdrawn.has(job) == job.is_withdrawn() }
  @approve_in_turn(withdrawn)
  prove every id, job in before.jobs { job.stage == :studied or @schedule.jobs.get(id) == job }
  prove every job in withdrawn {
    if @schedule.jobs[job.id].stage == :approved { fits(before, job) }
  } by {
    safety.later_approval_would_have_fitted(@schedule, before, job)
  }

  withdrawn.filter(job => @schedule.jobs[job.id].stage == :approved)
}

// The cards that Approve again would approve. It's refused only while the board is behind.
pub fn Board.could_approve_again(self, real_today: Day) -> List<Job> {
  var trial = copy self
  trial.approve_again(real_today) catch _ { [] }
}

// Approves each of these cards that can join the work so far. Those that start soonest go first,
// in the order that they were requested.
fn Board.approve_in_turn(edit self, cards: [Job]) {
  proved require every job in cards {
    is_kept(@schedule, job) and @schedule.jobs[job.id].stage == :studied
  }

  spec before = old @schedule
  spec had_no_approvals = every _, job in before.jobs { job.stage != :approved }

  claim @next_id == old @next_id and approves_only(cards, @schedule, before)
  claim every job in cards { is_settled(@schedule, job) }
  claim if had_no_approvals {
    every job in cards { keeps_its_turn(@schedule, job) }
  }

  waiting = cards.sorted_by(job => (job.days.first, job.id))
  for at, card in waiting {
    invariant approves_only(cards, @schedule, before)
    invariant every job in waiting[..at] { is_settled(@schedule, job) }
    invariant if had_no_approvals {
      every job in waiting[..at] { keeps_its_turn(@schedule, job) }
    }

    // Whatever has been approved starts no later than what's still waiting.
    invariant every _, now in @schedule.jobs {
      if had_no_approvals and now.stage == :approved {
        every job in waiting[at..] { now.days.first <= job.days.first }
      }
    }

    spec earlier = @schedule

    // A recheck is made as of the board's day, even if the real date is later.
    _ = @move(card.id, :approved, @schedule.today) catch _ {}
    prove every job in waiting[..at] { is_settled(@schedule, job) } by {
      safety.more_work_leaves_less_room(@schedule, earlier, job)
    }

    prove every job in waiting[..at] {
      if had_no_approvals { keeps_its_turn(@schedule, job) }
    } by {
      safety.more_work_ahead_leaves_less_room(@schedule, earlier, job)
    }

    proof if had_no_approvals { safety.all_work_is_ahead(earlier, card) }
  }
}

// Nothing has changed, except that some of these cards have been approved.
spec fn approves_only(cards: [Job], now: Schedule, before: Schedule) -> Bool {
  now.today == before.today
    and (every id, _ in now.jobs { before.jobs.has(id) })
    and every id, job in before.jobs {
      now.jobs.get(id) == job
        or ((any card in cards { card.id == id })
          and now.jobs.get(id) == Job { ..job, stage: :approved, failed_recheck: false })
    }
}

// Goes through each missed day in turn, since an approval that's lost on one of them stays lost.
pub fn Board.catch_up(edit self, real_today: Day) {
  spec before = old @schedule

  claim @schedule.today == max(before.today, real_today)
  claim if before.today >= real_today { identical(self, old self) }

  // Nothing but an approval changes, so no job is restored, started or newly approved.
  claim changes_only_approvals(@schedule, before) and @next_id == old @next_id

  while @schedule.today < real_today { @next_day() }
}

spec fn changes_only_approvals(now: Schedule, before: Schedule) -> Bool {
  (every id, _ in now.jobs { before.jobs.has(id) }) and every id, job in before.jobs {
    if job.stage == :approved { is_kept(now, job) } else { now.jobs.get(id) == job }
  }
}

spec fn is_kept(schedule: Schedule, job: Job) -> Bool {
  schedule.jobs.get(job.id) is some(now)
    and now.stage is :studied | :approved
    and (now.title, now.crew) == (job.title, job.crew)
    and (now.lines, now.days) == (job.lines, job.days)
}

spec fn is_settled(schedule: Schedule, job: Job) -> Bool {
  (schedule.jobs.get(job.id) is some(now) and now.stage == :approved)
    or job.days.last < schedule.today
    or not fits(schedule, job)
}

spec fn keeps_its_turn(schedule: Schedule, job: Job) -> Bool {
  (schedule.jobs.get(job.id) is some(now) and now.stage == :approved)
    or job.days.last < schedule.today
    or not safety.fits_behind_sooner_work(schedule, job)
}

fn Board.withdraw_every_approval(edit self) {
  spec before = old @schedule

  claim @schedule.today == before.today
  claim every id, job in before.jobs { @schedule.jobs.get(id) == without_approval(job) }
  claim @next_id == old @next_id and every id, _ in @schedule.jobs { before.jobs.has(id) }

  for _, edit job in @schedule.jobs { job = without_approval(job) }
  proof safety.less_work_is_safe(@schedule, before)
}

fn without_approval(take job: Job) -> Job {
  if job.stage == :approved { Job { ..job, stage: :studied, failed_recheck: true } } else { job }
}

pub data Saved is Json { today: Day, jobs: List<Job>, next_id: Int }

// Saved text may have been changed by hand, so it's checked before it becomes a Board.
pub Board is StandIn {
  fn stand_in(self) -> Saved {
    Saved { today: @schedule.today, jobs: @schedule.jobs.values(), next_id: @next_id }
  }

  fn from_stand_in(take saved: Saved) -> Board? {
    schedule = Schedule { today: saved.today, jobs: by_id(saved.jobs) }
    if schedule.jobs.size != saved.jobs.size { return none }
    if not schedule.jobs.all((id, job) => job.id == id and id < saved.next_id) { return none }
    if not schedule.jobs.all((_, job) => could_be_reached(job, saved.today)) { return none }
    if not schedule.passes_every_check() { return none }
    Board { schedule, next_id: saved.next_id }
  }
}

fn by_id(jobs: [Job]) -> Map<Int, Job> { Map.of(jobs, job => (job.id, job)) }

// Whether the board's own methods could have left a job like this.
fn could_be_reached(job: Job, today: Day) -> Bool {
  claim result == is_possible(job, today)

  if job.lines.is_empty() { return false }
  is_short_enough = job.days.length() <= longest_job
  match job.stage {
    :requested | :studied => is_short_enough
    :approved => is_short_enough and job.days.last >= today
    :underway => is_short_enough and job.days.first <= today
    :restored => job.days.last <= today
  }
}

// The checks never turn away a board that the page saved, and nothing is lost on the way.
pub proof fn loads_as_saved(board: Board) {
  claim if Board.from_stand_in(board.stand_in()) returns loaded { loaded == board }

  jobs = board.schedule.jobs
  if by_id(jobs.values()) returns loaded {
    prove loaded == jobs
    safety.less_work_is_safe(Schedule { today: board.schedule.today, jobs: loaded }, board.schedule)
  }
}
