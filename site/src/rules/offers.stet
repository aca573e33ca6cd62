// Other dates for a job. In each function, `others` is the schedule without the job itself.
import ./days { Day, Span }
import ./job { Job }
import ./paths
import ./schedule { Schedule, fits }
import ./study { impact_during, rivals }

part proofs/offers

pub table OfferKind | label: Str {
  earlier           | "Earlier"
  later             | "Later"
  quieter           | "Less exposed"
}

pub data Offer { kind: OfferKind, days: Span, on_one_path: Int }

// The job could be approved on these days, and would have as many of them as it asked for.
pub spec fn is_workable(others: Schedule, job: Job, days: Span) -> Bool {
  days.first >= others.today
    and days.length() == job.days.length()
    and fits(others, Job { ..job, days })
}

pub spec fn could_go_elsewhere(others: Schedule, job: Job) -> Bool {
  any days: Span { days != job.days and is_workable(others, job, days) }
}

pub fn can_move_to(others: Schedule, job: Job, days: Span) -> Bool {
  claim result == is_workable(others, job, days)

  days.first >= others.today
    and days.length() == job.days.length()
    and others.has_room_for(Job { ..job, days })
}

// If the job is in trouble, offers the nearest dates on each side. In any case, offers those that
// leave the fewest customers on one path, if that's fewer than it could otherwise have.
pub fn offers(others: Schedule, job: Job) -> List<Offer> {
  claim every offer in result {
    offer.days != job.days and is_workable(others, job, offer.days)
  }

  // A job that can't be approved is offered dates whenever any would work, however far ahead.
  claim if not job.has_started() and (job.days.last < others.today or not fits(others, job)) {
    result.is_empty() == not could_go_elsewhere(others, job)
  }

  if job.has_started() { return [] }
  choices = clear_spans(others, job)
  var found = List<Offer>()
  var fewest = Int.max_value()
  if can_stay_on_its_days(others, job) {
    fewest = on_one_path(others, job, job.days)
  } else {
    if choices.first_where(days => days.first < job.days.first) is some(days) {
      found.push(Offer { kind: :earlier, days, on_one_path: on_one_path(others, job, days) })
    }

    if choices.first_where(days => days.first > job.days.first) is some(days) {
      found.push(Offer { kind: :later, days, on_one_path: on_one_path(others, job, days) })
    }

    fewest = found.map(offer => offer.on_one_path).min() else return found
  }

  best = choices.min_by(days => on_one_path(others, job, days)) else return found
  exposed = on_one_path(others, job, best)
  if exposed < fewest {
    found.push(Offer { kind: :quieter, days: best, on_one_path: exposed })
  }

  found
}

// The job has days left, and neither approved work nor a request is in its way.
fn can_stay_on_its_days(others: Schedule, job: Job) -> Bool {
  days = job.days_left(others.today) else return false
  others.has_room_for(job) and rivals(others, job.lines, days).is_empty()
}

fn on_one_path(others: Schedule, job: Job, days: Span) -> Int {
  left = Job { ..job, days }.days_left(others.today) else panic("these days have passed")
  impact_during(others, job.lines, left).customers(:one_path)
}

// The dates that are worth trying and that work, nearest first. Those that get in the way of
// another request are left out, unless there are no others.
fn clear_spans(others: Schedule, job: Job) -> List<Span> {
  claim every days in result { days != job.days and is_workable(others, job, days) }
  claim if could_go_elsewhere(others, job) { not result.is_empty() }

  prove every days: Span {
    if days != job.days and is_workable(others, job, days) { works_from_an_edge(others, job) }
  } by {
    slides_to_an_edge(others, job, days)
  }

  workable = starts_to_try(others, job)
    .filter_map(first => job.days.starting(first))
    .filter(days => days != job.days and can_move_to(others, job, days))
  unopposed = workable.filter(days => rivals(others, job.lines, days).is_empty())
  if unopposed.is_empty() { workable } else { unopposed }
}

// Dates that work can be slid earlier until they meet today or the end of another job. So trying
// those starts finds some if there are any, however far ahead they are.
fn starts_to_try(others: Schedule, job: Job) -> List<Int> {
  claim every start: Day {
    if is_edge(others, job, start) { result.has(start) }
  }

  var starts = Set<Int>()
  starts.add(others.today)
  starts.add(job.days.first - 1)
  starts.add(job.days.first + 1)
  for _, other in others.jobs {
    invariant starts.has(others.today) and starts.has(job.days.first + 1)
    invariant every id, done in others.jobs { _rest.has(id) or starts.has(done.days.last + 1) }

    starts.add(other.days.last + 1)
    starts.add(other.days.first - job.days.length())

    // A request that this work already blocks is no rival, so a clash can stop at its edges too.
    if other.stage is not (:approved | :underway) { continue }
    if has_rival_on(others, job, other.days.first - 1) { starts.add(other.days.first) }
    if has_rival_on(others, job, other.days.last + 1) {
      starts.add(other.days.last + 1 - job.days.length())
    }
  }

  var listed = List<Int>()
  for start in starts {
    invariant every done in starts { _rest.has(done) or listed.has(done) }

    listed.push(start)
  }

  listed.sorted_by(start => ((start - job.days.first).abs(), start))
}

fn has_rival_on(others: Schedule, job: Job, number: Int) -> Bool {
  day = Day.of(number) else return false
  not rivals(others, job.lines, Span { first: day, last: day }).is_empty()
}
