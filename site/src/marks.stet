// The short notes on a card, which say what its study found.
import icons
import ./desk
import ./rules/job { Job }
import ./rules/sharing { already_sharing, shares }
import ./words { code }

// Whether the control room has something to do about this job today.
pub fn is_due(job: Job) -> Bool {
  (job.stage == :approved and job.days.has(desk.today))
    or (job.stage == :underway and job.days.last <= desk.today)
}

pub table Tone | icon: icons.Drawing {
  cut          | icons.zap_off
  late         | icons.clock_alert
  clash        | icons.swords
  thin         | icons.triangle_alert
  clear        | icons.check
  share        | icons.merge
  due          | icons.clock
  history      | icons.history
}

pub data Mark { tone: Tone, text: Text }

pub fn marks(job: Job) -> List<Mark> {
  [
    timing_mark(job),
    approval_mark(job),
    supply_mark(job),
    rival_mark(job),
    sharing_mark(job),
  ].filter_map(mark => mark)
}

fn timing_mark(job: Job) -> Mark? {
  days_late = desk.today - job.days.last
  if job.is_overrunning(desk.today) {
    Mark { tone: :late, text: "Overrun by {days_late.with_noun("day", "days")}" }
  } else if job.is_pending() and days_late > 0 {
    Mark { tone: :late, text: "Its days have passed" }
  } else if job.failed_recheck {
    Mark { tone: :late, text: "Approval withdrawn" }
  } else if is_due(job) {
    Mark {
      tone: :due,
      text: if job.stage == :approved { "Can start today" } else { "Due back today" },
    }
  } else {
    none
  }
}

fn approval_mark(job: Job) -> Mark? {
  Mark { tone: :history, text: "Was approved to {words.day(try job.approved_to)}" }
}

fn supply_mark(job: Job) -> Mark? {
  study = try desk.studies.get(job.id)
  (cut_off, on_one_path) = (study.impact.customers(:cut_off), study.impact.customers(:one_path))
  when = if job.is_overrunning(desk.today) { " today" } else { "" }
  if cut_off > 0 {
    company = if study.conflicts.is_empty() {
      "by itself"
    } else {
      "with {words.codes(study.conflicts)}"
    }

    Mark { tone: :cut, text: "Cuts off {cut_off.with_commas()} {company}" }
  } else if on_one_path > 0 {
    Mark { tone: :thin, text: "{on_one_path.with_commas()} on one path{when}" }
  } else {
    Mark { tone: :clear, text: "All keep two paths{when}" }
  }
}

// An approved job already has its days, so only the request that would lose is marked.
fn rival_mark(job: Job) -> Mark? {
  study = try desk.studies.get(job.id)
  if not job.is_pending() or study.rivals.is_empty() { return none }
  Mark { tone: :clash, text: "Clashes with {words.codes(study.rivals)}" }
}

fn sharing_mark(job: Job) -> Mark? {
  others = desk.schedule.without(job.id)
  partners = already_sharing(others, job)
  if not partners.is_empty() {
    return Mark { tone: :share, text: "Shares with {words.codes(partners)}" }
  }

  if not job.is_pending() { return none }
  partner = try shares(others, job, wants_only_first: true).first()?.partner.id
  Mark { tone: :share, text: "Could share with {code(partner)}" }
}
