// Other dates for the selected job, and outages that it could share.
import icons { Icon }
import ./commands
import ./focus
import ./rules/job { Job }
import ./rules/offers { Offer, offers }
import ./rules/paths { connects_everyone }
import ./rules/sharing { Share, common_lines, shares }
import ./rules/study { lasting_conflicts }
import ./words { code }

pub view Advice(job: Job) {
  live offered = offers(focus.others, job)
  live shared = shares(focus.others, job)

  if not @offered.is_empty() {
    <h3>"Other dates"</h3>
    <div class="offers">
      for offer in @offered key offer.days.first { <OfferButton offer={offer}/> }
    </div>
  } else if focus.findings?.cuts_anyone_off() else true {
    <h3>"Other dates"</h3>
    <p id="no-dates">{why_no_dates(job)}</p>
  }
  if not @shared.is_empty() {
    <h3>"Could share one outage"</h3>
    for share in @shared key share.partner.id { <ShareRow job={job} share={share}/> }
  }
}

// All other work ends some day, so only the job's own lines or an overrun can rule out every date.
fn why_no_dates(job: Job) -> Text {
  if not connects_everyone(job.lines) {
    return "No dates would work. Ask the crew to take fewer lines out at a time."
  }

  overruns = lasting_conflicts(focus.others, job.lines)
  if overruns.is_empty() { return "No dates would work." }
  verb = words.agreeing(overruns.size, "is", "are")
  "No dates would work while {words.codes(overruns)} {verb} still out."
}

view OfferButton(offer: Offer) {
  <button class="plain offer" on.click={commands.reschedule(offer.days)}>
    <small>{offer.kind.label}</small>
    <b>"Move to {words.dates(offer.days)}"</b>
    <small class="exposure">
      if offer.on_one_path == 0 {
        "All on two paths"
      } else {
        "{offer.on_one_path.with_commas()} on one path"
      }
    </small>
  </button>
}

view ShareRow(job: Job, share: Share) {
  partner = share.partner

  <div class="share">
    <Icon name={icons.merge}/>
    <p>
      "{code(partner.id)} also needs {words.lines(common_lines(job, partner))}, on {words.dates(partner.days)}. "
      "Going together saves up to {share.line_days_saved.with_noun("day", "days")} of line outage."
      if not share.rivals.is_empty() { <b>" It would clash with {words.codes(share.rivals)}."</b> }
    </p>
    <button class="small" on.click={commands.reschedule(share.days)}>
      "Share on {words.dates(share.days)}"
    </button>
  </div>
}
