// Jobs on the same line can be done during one outage. In each function, `others` is the schedule
// without the job itself.
import ./days { Span }
import ./job { Job }
import ./network { Line }
import ./offers { can_move_to, is_workable }
import ./schedule { Schedule }

// Moving a job to `days` would put it in the partner's outage. A line-day is one line that's out
// for one day.
pub data Share { partner: Job, days: Span, line_days_saved: Int }

// The ways that a job which hasn't started could join another's outage, with the best first.
pub fn shares(others: Schedule, job: Job) -> List<Share> {
  claim every share in result { is_workable(others, job, share.days) }

  if job.has_started() { return [] }
  partners(others, job)
    .filter_map(partner => best_share(others, job, partner))
    .sorted_by(share => -share.line_days_saved)
    .filter(share => can_move_to(others, job, share.days))
}

// The jobs that already have one of this job's lines out on one of its days.
pub fn already_sharing(others: Schedule, job: Job) -> List<Job> {
  days = job.days_left(others.today) else return []
  partners(others, job).filter(partner => partner.days.overlap(days) is not none)
}

pub fn common_lines(job: Job, partner: Job) -> List<Line> {
  job.lines.filter(line => partner.lines.has(line))
}

// An overrun may end at any moment, so it's no outage to plan around.
fn partners(others: Schedule, job: Job) -> List<Job> {
  others.listed().filter(other => {
    other.stage != :restored
      and other.days.last >= others.today
      and not common_lines(job, other).is_empty()
  })
}

// Tries each start that puts the shorter job wholly inside the longer, as if both were approved.
fn best_share(others: Schedule, job: Job, partner: Job) -> Share? {
  if not others.has_room_for(partner) { return none }
  var with_partner = copy others
  with_partner.jobs[partner.id] = Job { ..partner, stage: :approved }

  window = try partner.days_left(others.today)
  (starts_together, ends_together) = (window.first, window.last - job.days.length() + 1)
  var found = List<Share>()
  for first in min(starts_together, ends_together)..=max(starts_together, ends_together) {
    days = job.days.starting(first) else continue
    saved = line_days_alone(others, job, job.days) - line_days_alone(others, job, days)
    if saved > 0 and can_move_to(with_partner, job, days) {
      found.push(Share { partner: copy partner, days, line_days_saved: saved })
    }
  }

  found.min_by(share => (-share.line_days_saved, (share.days.first - job.days.first).abs()))
}

// How many line-days the job would need on these days that no other job has asked for.
fn line_days_alone(others: Schedule, job: Job, days: Span) -> Int {
  open = partners(others, job)
  job.lines.sum(line => {
    days.each_day()
      .count(day => not open.any(other => other.lines.has(line) and other.days.has(day)))
  })
}
