// Picks one machine's next job.
import ./findings
import ./history { History }
import ./policy { Policy }
import ./probes
import ./revisions { Revision, Revisions }
import ./schedule { Job, Lead, Schedule }

// Returns none if there's nothing to do until the list changes.
pub fn next_job(edit line: Schedule, list: Revisions, past: History, policy: Policy) -> Job? {
  line.follow(leads(list, past, policy))
  line.take_turn(probes.fresh(list, past))
}

// Returns the revisions that the open investigations will measure next.
pub fn upcoming(
  take line: Schedule,
  list: Revisions,
  past: History,
  policy: Policy,
) -> List<Revision> {
  line.follow(leads(list, past, policy))
  line.open.map(investigation => investigation.lead.revision)
}

// Oldest first, so that new slowdowns can't keep an old one from being opened.
fn leads(list: Revisions, past: History, policy: Policy) -> List<Lead> {
  var found = List<Lead>()
  if probes.baseline(list, past, policy) is some(revision) {
    found.push(Lead { subject: :baseline, revision })
  }

  for finding in findings.of(list, past, policy) {
    revision = finding.status.next_revision() else continue
    (good, bad) = (finding.slowdown.good.revision, finding.slowdown.bad.revision)
    found.push(Lead { subject: :slowdown(finding.benchmark, good, bad), revision })
  }

  found
}
