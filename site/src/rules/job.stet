// A crew's request, and the stages that its card goes through.
import json { Json }
import ./days { Day, Span, final_day }
import ./network { Line }

// The page studies a job one day at a time, so a mistyped year would make it crawl.
pub const longest_job = 180

pub table Stage | label: Str {
  requested     | "Requested"
  studied       | "Studied"
  approved      | "Approved"
  underway      | "Underway"
  restored      | "Restored"
}

// A card goes forward one stage at a time. It can go back one too, until its lines are out.
pub table is_step(from: Stage, to: Stage) -> Bool {
  :requested | :studied                => true
  :studied   | :requested or :approved => true
  :approved  | :studied or :underway   => true
  :underway  | :restored               => true
  _          | _                       => false
}

// The board's claims share the table with its code, so this says the rule another way.
claim every from: Stage, to: Stage {
  is_step(from, to)
    == (Int(to) == Int(from) + 1 or (Int(to) == Int(from) - 1 and from is :studied | :approved))
}

// Once a job has started, `days` begins on the day that it really did. Once it's restored, `days`
// ends on the day that it really did too.
pub data Job is Json {
  id: Int,
  title: Text,
  crew: Text,
  lines: List<Line>,
  days: Span,
  stage: Stage = :requested,
  failed_recheck: Bool = false,  // It lost its approval in a recheck, and hasn't been moved since.
  approved_from: Day? = none,  // The first day that it was approved for, once it has started.
  approved_to: Day? = none,  // The last day that it was approved for, once that has been changed.
}

pub fn Job.is_pending(self) -> Bool { @stage is :requested | :studied }

pub fn Job.is_withdrawn(self) -> Bool { @stage == :studied and @failed_recheck }

pub fn Job.has_started(self) -> Bool { @stage is :underway | :restored }

pub fn Job.is_overrunning(self, today: Day) -> Bool { @stage == :underway and @days.last < today }

// Whether the job has its lines out on a day that isn't in the past. Nobody knows when an overrun
// will end, so it counts on every day until it's marked restored.
pub fn Job.is_out_on(self, day: Int, today: Day) -> Bool {
  // Only approved and underway work holds lines, and only an overrun holds them past its last day.
  claim if result { @stage is :approved | :underway }
  claim if result and @stage == :approved { @days.first <= day <= @days.last }
  claim if day > @days.last { result == (@stage == :underway and today > @days.last) }

  match @stage {
    :approved => @days.has(day)
    :underway => day <= @days.last or @is_overrunning(today)
    :requested | :studied | :restored => false
  }
}

// The same, but as if a pending job were approved.
pub fn Job.would_be_out_on(self, day: Int, today: Day) -> Bool {
  claim if @stage is :requested | :studied | :approved {
    result == (@days.first <= day <= @days.last)
  }

  claim if @stage == :underway { result == (day <= @days.last or @days.last < today) }
  claim if @stage == :restored { not result }

  if @is_pending() { @days.has(day) } else { @is_out_on(day, today) }
}

// The days from today on that a study of this job covers. For an overrun, that's today.
pub fn Job.days_left(self, today: Day) -> Span? {
  if @is_overrunning(today) { return Span { first: today, last: today } }
  if @stage == :restored or @days.last < today { return none }
  Span { first: max(@days.first, today), last: @days.last }
}

// The days on which it may be in a request's way. For an overrun, that's every day ahead.
pub fn Job.days_held(self, today: Day) -> Span? {
  if @is_overrunning(today) { Span { first: today, last: final_day } } else { @days_left(today) }
}

// The days that an early start would give it, or none if it isn't approved for days ahead.
pub fn Job.early_days(self, today: Day) -> Span? {
  claim (result is not none) == (@stage == :approved and today < @days.first)
  claim if result is some(days) {
    days.first == today and days.last - days.first == @days.last - @days.first
  }

  if @stage == :approved and today < @days.first { @days.starting(today) } else { none }
}

// The last day that it could be given without covering too many, or running off the calendar.
pub fn Job.last_allowed_day(self) -> Day { min(@days.first + longest_job - 1, final_day) }

// An underway job that's past its 180th day has no return day left to be given.
pub fn Job.can_have_return_day(self, today: Day) -> Bool {
  claim result == (today - @days.first < 180)

  today <= @last_allowed_day()
}

// The days that a late start has cost it. They stop mattering once it's been given a new return
// day, or has had its full length by overrunning.
pub fn Job.days_short(self, today: Day) -> Int {
  lost = @days.first - (@approved_from else @days.first)
  if @stage == :underway and @approved_to is none and today <= @days.last + lost { lost } else { 0 }
}

// The return day that would make up for a late start, unless it's off the calendar.
pub fn Job.full_length_day(self, today: Day) -> Day? {
  short = @days_short(today)
  if short > 0 { Day.of(@days.last + short) } else { none }
}

// Compares all that an edit can change, and so not the stage.
pub fn Job.asks_the_same_as(self, other: Job) -> Bool {
  @title == other.title and @crew == other.crew and @lines == other.lines and @days == other.days
}

// New lines need a new study, and new days need a new approval.
pub fn Job.revised(self, edited: Job) -> Job {
  is_same_outage = edited.lines == @lines and edited.days == @days
  stage: Stage = if edited.lines != @lines {
    :requested
  } else if @stage == :approved and not is_same_outage {
    :studied
  } else {
    @stage
  }

  Job { ..edited, id: @id, stage, failed_recheck: @failed_recheck and is_same_outage }
}
