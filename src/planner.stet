// Picks one machine's next job.
import ./findings { Finding, Outlook }
import ./history { History }
import ./hunches { Hunch }
import ./policy { Policy }
import ./probes/baselines
import ./probes/fresh_work
import ./revisions { Revision, Revisions }
import ./schedule { Job, Lead, Schedule, carries_on, overlaps }

// Returns none if there's nothing to do until the list changes.
pub fn next_job(edit line: Schedule, list: Revisions, past: History, policy: Policy) -> Job? {
  spec fresh = fresh_work.next(list, past)
  spec wanted = leads(list, past, policy)
  claim line.max_wait == old line.max_wait

  // A machine is idle just when nothing is wanted, and otherwise does something that is.
  claim (result is none) == (fresh is none and wanted.is_empty())
  claim if result is some(:fresh(revision)) { fresh == revision }
  claim if result is some(:investigate(lead)) { wanted.has(lead) }
  claim every now in line.open { wanted.has(now.lead) }

  // No machine spends a turn on a marked revision just because it's new.
  claim if result is some(:fresh(revision)) { not list.is_marked(revision) }

  // Fresh work gets this turn, or its wait goes up. A Schedule's own claims limit the waits.
  claim fresh is none or result is some(:fresh(_)) or line.fresh_waited > old line.fresh_waited

  // The same goes for each open investigation that goes on.
  claim every earlier in old line.open {
    if wanted.any(lead => overlaps(lead.subject, earlier.lead.subject)) {
      any now in line.open {
        overlaps(now.lead.subject, earlier.lead.subject)
          and (result == :investigate(now.lead) or now.waited > earlier.waited)
      }
    }
  }

  // A lead queues only if the line is full, and then nothing newer is opened ahead of it.
  claim every lead in wanted {
    if not line.is_open(lead.subject) {
      line.is_full() and every now in line.open {
        order_of(now.lead) <= order_of(lead)
          or any earlier in old line.open { carries_on(now, earlier) }
      }
    }
  }

  line.follow(leads(list, past, policy))
  prove every lead in wanted {
    line.is_open(lead.subject) or every now in line.open {
      order_of(now.lead) <= order_of(lead)
        or any earlier in old line.open { carries_on(now, earlier) }
    }
  }

  line.take_turn(fresh_work.next(list, past))
}

// Returns the revisions that the open investigations will measure next.
pub fn upcoming(
  take line: Schedule,
  list: Revisions,
  past: History,
  policy: Policy,
) -> List<Revision> {
  line.follow(leads(list, past, policy))
  line.open.map(investigation => investigation.lead.revision)
}

// Oldest first, so that new slowdowns can't keep an old one from being opened.
fn leads(list: Revisions, past: History, policy: Policy) -> List<Lead> {
  spec baseline = baselines.next(list, past, policy)
  spec outlooks = findings.outlooks(list, past, policy)

  // There's a lead for the baseline if it's due, for each finding that wants a turn, for each
  // hunch, and no other.
  claim if baseline is some(revision) { result.has(Lead { subject: :baseline, revision }) }
  claim every outlook in outlooks { has_leads_for(outlook, result) }
  claim every lead in result {
    (lead.subject is :baseline and baseline == lead.revision)
      or any outlook in outlooks { comes_from(lead, outlook) }
  }

  claim every at, lead in result {
    every before in 0..at { order_of(result[before]) <= order_of(lead) }
  }

  var found = List<Lead>()
  if baselines.next(list, past, policy) is some(revision) {
    found.push(Lead { subject: :baseline, revision })
  }

  for outlook in findings.outlooks(list, past, policy) { found.append(leads_in(outlook)) }
  found.sort_by_int(lead => if lead.subject is :slowdown(_, _, bad) { bad } else { -1 })
  found
}

fn leads_in(outlook: Outlook) -> List<Lead> {
  claim has_leads_for(outlook, result)
  claim every lead in result { comes_from(lead, outlook) }

  var found = outlook.hunches.map(hunch => {
    Lead { subject: :slowdown(outlook.benchmark, hunch.good, hunch.bad), revision: hunch.good }
  })

  for finding in outlook.findings {
    revision = finding.status.next_revision() else continue
    (good, bad) = (finding.slowdown.good.revision, finding.slowdown.bad.revision)
    found.push(Lead { subject: :slowdown(finding.benchmark, good, bad), revision })
  }

  found
}

spec fn has_leads_for(outlook: Outlook, found: [Lead]) -> Bool {
  every finding in outlook.findings {
    finding.status.next_revision() is none or any lead in found { is_lead_of(lead, finding) }
  }
    and every hunch in outlook.hunches {
      any lead in found { is_lead_of_hunch(lead, outlook.benchmark, hunch) }
    }
}

spec fn comes_from(lead: Lead, outlook: Outlook) -> Bool {
  any finding in outlook.findings { is_lead_of(lead, finding) }
    or any hunch in outlook.hunches { is_lead_of_hunch(lead, outlook.benchmark, hunch) }
}

spec fn is_lead_of_hunch(lead: Lead, benchmark: Text, hunch: Hunch) -> Bool {
  lead.subject == :slowdown(benchmark, hunch.good, hunch.bad) and lead.revision == hunch.good
}

spec fn is_lead_of(lead: Lead, finding: Finding) -> Bool {
  lead.subject is :slowdown(benchmark, good, bad)
    and benchmark == finding.benchmark
    and good == finding.slowdown.good.revision
    and bad == finding.slowdown.bad.revision
    and finding.status.next_revision() == lead.revision
}

// The baseline comes before every slowdown, and a slowdown is as old as its slow revision.
spec fn order_of(lead: Lead) -> Int {
  if lead.subject is :slowdown(_, _, bad) { bad } else { -1 }
}
