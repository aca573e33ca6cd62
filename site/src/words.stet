// How dates, jobs and towns are written, and the sentences that describe them.
import time
import zone
import ./desk
import ./rules/days { Day, Span }
import ./rules/impact { Impact }
import ./rules/job { Job }
import ./rules/network { Line, Station }
import ./rules/study { Study }

pub fn code(id: Int) -> Text { "#{id}" }

pub fn codes(jobs: [Job]) -> Text { listed(jobs.map(job => code(job.id))) }

pub fn towns(stations: [Station]) -> Text { listed(stations.map(town => Text(town.label))) }

pub fn lines(chosen: [Line]) -> Text { chosen.map(line => Text(line.label)).join(", ") }

pub fn route(line: Line) -> Text { "{line.label} {line.from.label}–{line.to.label}" }

pub fn customers(count: Int) -> Text { count.with_noun("customer") }

// The wording that agrees with this many, such as "is" or "are".
pub fn agreeing(count: Int, singular: Str, plural: Str) -> Text {
  if count == 1 { singular } else { plural }
}

// Such as "#102 (L9) is still underway.", or none if there are no jobs.
pub fn jobs_are(jobs: [Job], state: Str) -> Text? {
  if jobs.is_empty() { return none }
  names = listed(jobs.map(job => "{code(job.id)} ({lines(job.lines)})"))
  "{names} {agreeing(jobs.size, "is", "are")} {state}."
}

// What Start over would drop.
pub fn cards_that_would_go(cards: [Job]) -> Text {
  underway = jobs_are(cards.filter(job => job.stage == :underway), "still underway")
  "{cards.size.with_noun("card", "cards")} would go. {underway else "None is underway."}"
}

// Ends a sentence on how long an overrun's lines are out.
pub fn until_overrun_ends(job: Job, restored: Str) -> Text {
  other_way = if job.can_have_return_day(desk.today) { " or its return day is changed" } else { "" }
  "on every day ahead, until it's {restored}{other_way}."
}

pub fn outcome(impact: Impact) -> Text {
  (cut_off, on_one_path) = (impact.customers(:cut_off), impact.customers(:one_path))
  if cut_off > 0 { return "It would cut off {customers(cut_off)}." }
  if on_one_path > 0 {
    return "Nobody is cut off, but {customers(on_one_path)} are on one path."
  }

  "Every customer keeps two paths."
}

// What a late start has cost the job, if anything.
pub fn shortfall(job: Job) -> Text? {
  short = job.days_short(desk.today)
  if short <= 0 { return none }
  news = "It started late, so it's {short.with_noun("day", "days")} short."
  last = job.full_length_day(desk.today) else return news
  "{news} Change return day to {day(last)} to give it its full length."
}

pub fn cause_of_cut(study: Study) -> Text {
  lost = "{customers(study.impact.customers(:cut_off))} in {towns(study.impact.towns(:cut_off))}"
  if study.conflicts.is_empty() { return "By itself, it cuts off {lost}." }
  even_alone = if study.fails_alone { " It cuts off some of them even by itself." } else { "" }
  "Together with {codes(study.conflicts)}, it cuts off {lost}.{even_alone}"
}

// Such as "Alder, Birchby and Crowden".
pub fn listed(names: [Text]) -> Text {
  last = names.last() else return ""
  if names.size == 1 { last } else { "{names[..names.size - 1].join(", ")} and {last}" }
}

pub fn date_of(day: Day) -> time.Date { time.Date.from_day_number(day) }

pub fn formatted(pattern: Str, day: Day) -> Text {
  zone.format(pattern, date_of(day).start_of_day())
}

// Such as "Fri 8 Jan".
pub fn day(day: Day) -> Text { formatted("%a %-d %b", day) + year_if_not_this(day) }

// Such as "8–12 Jan" or "30 Jan – 2 Feb".
pub fn dates(days: Span) -> Text {
  end = formatted("%-d %b", days.last) + year_if_not_this(days.last)
  (first, last) = (date_of(days.first), date_of(days.last))
  if first == last { return end }
  if first.year != last.year {
    return "{formatted("%-d %b %Y", days.first)} – {formatted("%-d %b %Y", days.last)}"
  }

  if first.month == last.month {
    "{first.day}–{end}"
  } else {
    "{formatted("%-d %b", days.first)} – {end}"
  }
}

fn year_if_not_this(day: Day) -> Text {
  year = date_of(day).year
  if year == date_of(desk.today).year { "" } else { " {year}" }
}
