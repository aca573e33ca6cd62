// Jobs on the same line can be done during one outage. In each function, `others` is the schedule
// without the job itself.
//
// A line-day is one line that's out for one day. A rival is a request that the page says the job
// "clashes with". A function named `spec_x` defines for the claims what the code's `x` works out,
// and the two are kept apart so that one slip can't change both.
import ./days { Day, Span, final_day }
import ./job { Job }
import ./network { Line }
import ./offers { can_move_to, is_workable }
import ./paths { connects_everyone }
import ./schedule { Schedule, fits }
import ./study { after_all_work, clashes, cut_only_together, rivals }

// Moving a job to `days` would put it in the partner's outage. `rivals` has the requests that the
// job would then clash with.
pub data Share { partner: Job, days: Span, line_days_saved: Int, rivals: List<Job> }

// Work can go ahead beside an outage, unless it's a request that can't be approved, or that clashes
// with the outage.
pub spec fn can_go_beside(others: Schedule, lines: [Line], days: Span, other: Job) -> Bool {
  not other.is_pending() or (fits(others, other) and not spec_is_rival(others, lines, days, other))
}

spec fn spec_is_rival(others: Schedule, lines: [Line], days: Span, other: Job) -> Bool {
  any day in max(days.first, others.today)..=days.last {
    other.days.has(day) and cut_only_together(others.lines_out(day), lines, other.lines)
  }
}

// The line would be out on this day anyway, if all the work that can go beside the outage did.
pub spec fn is_out_anyway(
  others: Schedule,
  lines: [Line],
  days: Span,
  line: Line,
  day: Int,
) -> Bool {
  any _, other in others.jobs {
    other.lines.has(line)
      and other.would_be_out_on(day, others.today)
      and can_go_beside(others, lines, days, other)
  }
}

// The line-days that an outage adds from today on.
pub spec fn spec_line_days_added(others: Schedule, lines: [Line], days: Span) -> Int {
  Line.all.filter(line => lines.has(line)).sum(line => spec_days_added(others, lines, days, line))
}

// The same for one of its lines.
pub spec fn spec_days_added(others: Schedule, lines: [Line], days: Span, line: Line) -> Int {
  days.each_day()
    .count(day => day >= others.today and not is_out_anyway(others, lines, days, line, day))
}

// The line-days that a job adds if it doesn't share.
spec fn spec_line_days_unshared(others: Schedule, job: Job) -> Int {
  Line.all.filter(line => job.lines.has(line)).sum(line => spec_days_unshared(others, job, line))
}

// The same for one of its lines. A job whose days have all passed has to move, so it counts in
// full, as if it came after all other work, when only overruns have lines out.
spec fn spec_days_unshared(others: Schedule, job: Job, line: Line) -> Int {
  if job.days.last >= others.today { return spec_days_added(others, job.lines, job.days, line) }
  is_overrun = any _, other in others.jobs {
    other.is_overrunning(others.today) and other.lines.has(line)
  }

  if is_overrun { 0 } else { job.days.length() }
}

// The job could be approved on the share's days, and they save as much as it says.
pub spec fn is_honest(others: Schedule, job: Job, share: Share) -> Bool {
  is_workable(others, job, share.days)
    and share.line_days_saved > 0
    and share.line_days_saved
      == spec_line_days_unshared(others, job) - spec_line_days_added(others, job.lines, share.days)
}

// The share names each request that the job would clash with on its days, and no other card.
spec fn names_its_rivals(others: Schedule, job: Job, share: Share) -> Bool {
  (every other in share.rivals { others.jobs.values().has(other) })
    and every _, other in others.jobs {
      share.rivals.has(other)
        == (other.stage is :requested | :studied
          and spec_is_rival(others, job.lines, share.days, other))
    }
}

// It's a card on the board that needs one of the job's lines, and that could go ahead.
spec fn is_partner(others: Schedule, job: Job, partner: Job) -> Bool {
  others.jobs.values().has(partner)
    and partner.lines.any(line => job.lines.has(line))
    and partner.stage != :restored
    and (not partner.is_pending() or fits(others, partner))
}

// The ways that a job which hasn't started could join another's outage, with the best first. If
// only that one is wanted, the search stops as soon as nothing could beat it.
pub fn shares(others: Schedule, job: Job, wants_only_first: Bool = false) -> List<Share> {
  claim every share in result { is_honest(others, job, share) }
  claim every at in 1..result.size { result[at - 1].line_days_saved >= result[at].line_days_saved }
  claim every share in result { is_partner(others, job, share.partner) }
  claim every share in result { names_its_rivals(others, job, share) }

  if job.has_started() { return [] }
  possible = possible_work(others, job)
  beside_now = work_beside(others, possible, job.lines, job.days)
  needed_now = line_days_unshared(others, beside_now, job)
  var found = List<Share>()
  for partner in possible {
    invariant every share in found { is_partner(others, job, share.partner) }

    if not can_be_joined(partner, others.today) { continue }
    share = best_share(others, possible, beside_now, job, partner) else continue
    if not can_move_to(others, job, share.days) { continue }
    found.push(share)
    if wants_only_first and share.line_days_saved == needed_now { break }
  }

  found.sorted_by(share => -share.line_days_saved)
}

// The jobs that can go ahead with this one, and already want one of its lines on one of its days.
pub fn already_sharing(others: Schedule, job: Job) -> List<Job> {
  days = job.days_left(others.today) else return []
  held = job.days_held(others.today) else return []
  if job.is_pending() and not others.has_room_for(job) { return [] }
  work_beside(others, possible_work(others, job), job.lines, held)
    .filter(other => can_be_joined(other, others.today) and other.days.overlap(days) is not none)
}

pub fn common_lines(job: Job, partner: Job) -> List<Line> {
  job.lines.filter(line => partner.lines.has(line))
}

// An overrun may end at any moment, so it's no outage to plan around.
fn can_be_joined(other: Job, today: Day) -> Bool {
  other.stage != :restored and other.days.last >= today
}

// The work on the job's lines, apart from requests that couldn't be approved.
fn possible_work(others: Schedule, job: Job) -> List<Job> {
  claim is_possible_work(result, others, job.lines)

  found = others.listed_where(other => {
    other.lines.any(line => job.lines.has(line))
      and (not other.is_pending() or others.has_room_for(other))
  })

  prove every other in found { others.jobs.values().has(other) }
  found
}

spec fn is_possible_work(possible: [Job], others: Schedule, lines: [Line]) -> Bool {
  (every other in possible { others.jobs.values().has(other) }) and every _, other in others.jobs {
    possible.has(other)
      == (other.lines.any(line => lines.has(line))
        and (not other.is_pending() or fits(others, other)))
  }
}

// The possible work, apart from requests that would clash with an outage on these days.
fn work_beside(others: Schedule, possible: [Job], lines: [Line], days: Span) -> List<Job> {
  proved require is_possible_work(possible, others, lines)
  claim covers(result, others, lines, days)

  possible.filter(other => not other.is_pending() or not is_rival(others, lines, days, other))
}

fn is_rival(others: Schedule, lines: [Line], days: Span, other: Job) -> Bool {
  claim result == spec_is_rival(others, lines, days, other)

  ahead = days.overlap(Span { first: others.today, last: final_day }) else return false
  clashes(others, lines, ahead, other)
}

spec fn covers(beside: [Job], others: Schedule, lines: [Line], days: Span) -> Bool {
  every line in lines {
    every day: Int {
      is_held(beside, line, day, others.today) == is_out_anyway(others, lines, days, line, day)
    }
  }
}

// The best dates on which the job could join this partner's outage, if any would save something.
fn best_share(
  others: Schedule,
  possible: [Job],
  beside_now: [Job],
  job: Job,
  partner: Job,
) -> Share? {
  proved require is_possible_work(possible, others, job.lines)
  proved require covers(beside_now, others, job.lines, job.days)
  claim if result is some(share) {
    identical(share.partner, partner)
      and names_its_rivals(others, job, share)
      and share.line_days_saved > 0
      and share.line_days_saved
        == spec_line_days_unshared(others, job)
          - spec_line_days_added(others, job.lines, share.days)
  }

  starts = try starts_to_join(job, partner, others.today)
  pick_share(others, job, partner, candidates(others, possible, beside_now, job, partner, starts))
}

// The first days that a job could be given. There are none if `latest` is before `soonest`.
data Starts { soonest: Int, latest: Int }

// The starts from today on that put the shorter job wholly inside the longer.
fn starts_to_join(job: Job, partner: Job, today: Day) -> Starts? {
  window = try partner.days_left(today)
  starts_together = window.first
  ends_together = window.last - job.days.length() + 1
  Starts {
    soonest: max(today, min(starts_together, ends_together)),
    latest: max(starts_together, ends_together),
  }
}

data Candidate { days: Span, line_days_saved: Int }

spec fn saves_as_said(others: Schedule, job: Job, candidate: Candidate) -> Bool {
  candidate.days.first >= others.today
    and candidate.line_days_saved > 0
    and candidate.line_days_saved
      == spec_line_days_unshared(others, job)
        - spec_line_days_added(others, job.lines, candidate.days)
}

// Scores each start as if both jobs were approved, and keeps those that cut nobody off and save
// something.
fn candidates(
  others: Schedule,
  possible: [Job],
  beside_now: [Job],
  job: Job,
  partner: Job,
  starts: Starts,
) -> List<Candidate> {
  proved require is_possible_work(possible, others, job.lines)
  proved require covers(beside_now, others, job.lines, job.days)
  proved require starts.soonest >= others.today
  claim every candidate in result { saves_as_said(others, job, candidate) }

  last_day = starts.latest + job.days.length() - 1
  blocked = days_blocked(others, job, partner, starts.soonest, last_day)
  common = common_lines(job, partner)
  needed_now = line_days_unshared(others, beside_now, job)
  var found = List<Candidate>()
  for first in starts.soonest..=starts.latest {
    invariant every candidate in found { saves_as_said(others, job, candidate) }

    days = job.days.starting(first) else continue
    if blocked.any(day => days.has(day)) { continue }
    beside = work_beside(others, possible, job.lines, days)
    line_days_saved = needed_now - line_days_added(others, beside, job.lines, days)
    if line_days_saved <= 0 { continue }

    // The saving mustn't all be on lines that the partner doesn't need.
    spares_a_common_line = common.any(line => {
      days_added(beside, line, days, others.today) < days_unshared(others, beside_now, job, line)
    })

    if spares_a_common_line { found.push(Candidate { days, line_days_saved }) }
  }

  found
}

// Takes the largest saving, and then the nearest dates. But dates that clash with no request win,
// even if others would save more.
fn pick_share(others: Schedule, job: Job, partner: Job, take found: List<Candidate>) -> Share? {
  found.sort_by(it => (-it.line_days_saved, (it.days.first - job.days.first).abs()))
  for candidate in found {
    if rivals(others, job.lines, candidate.days).is_empty() {
      return candidate.share_with(partner, [])
    }
  }

  best = try found.first()
  best.share_with(partner, rivals(others, job.lines, best.days))
}

fn Candidate.share_with(self, partner: Job, take clashing: List<Job>) -> Share {
  Share { partner, days: @days, line_days_saved: @line_days_saved, rivals: clashing }
}

// The days on which the job would cut someone off, if its partner were approved. A long job has
// many starts that cover the same days, so these are found once for them all.
fn days_blocked(others: Schedule, job: Job, partner: Job, first: Int, last: Int) -> List<Int> {
  both = job.lines + partner.lines
  var blocked = List<Int>()
  for day in first..=last {
    lines = if partner.days.has(day) { both } else { job.lines }
    if not connects_everyone(others.lines_out(day) + copy lines) { blocked.push(day) }
  }

  blocked
}

fn line_days_unshared(others: Schedule, beside: [Job], job: Job) -> Int {
  proved require covers(beside, others, job.lines, job.days)
  claim result == spec_line_days_unshared(others, job)

  chosen = Line.all.filter(line => job.lines.has(line))
  prove every line in chosen {
    days_unshared(others, beside, job, line) == spec_days_unshared(others, job, line)
  }

  chosen.sum(line => days_unshared(others, beside, job, line))
}

fn days_unshared(others: Schedule, beside: [Job], job: Job, line: Line) -> Int {
  if job.days.last >= others.today { return days_added(beside, line, job.days, others.today) }
  if others.has_out(line, after_all_work) { 0 } else { job.days.length() }
}

// How many line-days would be needed on these days that none of the work beside them needs too.
fn line_days_added(others: Schedule, beside: [Job], lines: [Line], days: Span) -> Int {
  proved require covers(beside, others, lines, days)
  claim result == spec_line_days_added(others, lines, days)

  chosen = Line.all.filter(line => lines.has(line))
  prove every line in chosen {
    days_added(beside, line, days, others.today) == spec_days_added(others, lines, days, line)
  }

  chosen.sum(line => days_added(beside, line, days, others.today))
}

// A job that hasn't started had no line out on the days that have passed.
fn days_added(beside: [Job], line: Line, days: Span, today: Day) -> Int {
  days.each_day().count(day => day >= today and not is_held(beside, line, day, today))
}

fn is_held(beside: [Job], line: Line, day: Int, today: Day) -> Bool {
  beside.any(other => other.lines.has(line) and other.would_be_out_on(day, today))
}
