// A request while it's being typed.
import time
import unicode
import ./days { Day, Span }
import ./job { Job, longest_job }
import ./network { Line }

pub data Draft {
  title: Text = "",
  crew: Text = "",
  lines: List<Line> = [],
  search: Text = "",  // What's been typed in the lines' field, and not yet picked.
  first: time.Date?,
  last: time.Date?,
}

pub type Mistake =
  | not_picked(search: Text)
  | no_title
  | no_lines
  | no_days
  | ends_before_it_starts
  | starts_in_the_past
  | too_long

pub fn Draft.of(job: Job) -> Draft {
  Draft {
    title: job.title,
    crew: job.crew,
    lines: job.lines,
    first: time.Date.from_day_number(job.days.first),
    last: time.Date.from_day_number(job.days.last),
  }
}

// Lines are kept in the network's order, so that the same choice is always the same list.
pub fn Draft.toggle(edit self, toggled: Line) {
  @lines = Line.all.filter(line => @lines.has(line) != (line == toggled))
}

// A job that's being edited may keep a first day that has passed, but can't be given one.
pub fn Draft.days(self, today: Day, original: Job) -> Span fails Mistake {
  first = (@first else fail Mistake.no_days).day_number()
  last = (@last else fail Mistake.no_days).day_number()
  if last < first { fail Mistake.ends_before_it_starts }
  if first < today and first != original.days.first { fail Mistake.starts_in_the_past }
  days = Span { first, last }
  if days.length() > longest_job { fail Mistake.too_long }
  days
}

pub fn Draft.finished(self, today: Day, original: Job) -> Job fails Mistake {
  // The job has the lines and the dates that were entered.
  claim if succeeds {
    result.id == original.id
      and result.lines == @lines
      and @first?.day_number() == result.days.first
      and @last?.day_number() == result.days.last
  }

  // It's never made while a line may still be waiting to be picked.
  claim if succeeds { unicode.trim(@search).is_empty() }

  search = unicode.trim(@search)
  if not search.is_empty() { fail Mistake.not_picked(search) }
  title = unicode.trim(@title)
  if title.is_empty() { fail Mistake.no_title }
  if @lines.is_empty() { fail Mistake.no_lines }
  Job { ..original, title, crew: unicode.trim(@crew), lines: @lines, days: @days(today, original) }
}
