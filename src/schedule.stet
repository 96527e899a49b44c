// Shares one machine's turns between fresh work and investigations.
import json { Json }
import ./policy { Positive }
import ./revisions { Revision }

pub type Subject = baseline | slowdown(benchmark: Text, good: Revision, bad: Revision)

// Something to investigate, and the revision that it needs measured next.
pub data Lead { subject: Subject, revision: Revision }
pub data Investigation { lead: Lead, waited: Size }
pub type Job = fresh(Revision) | investigate(Lead)

pub fn Job.revision(self) -> Revision {
  match self {
    :fresh(revision) => revision
    :investigate(lead) => lead.revision
  }
}

// The open investigations stand in line. At worst they alternate with fresh work, so each place
// further back means two more turns of waiting.
pub type Schedule {
  pub readonly max_wait: Positive,
  pub readonly open: List<Investigation> = [],
  pub readonly fresh_waited: Size = 0,
}
  // Nothing waits more than the configured number of turns.
  claim @fresh_waited <= 1 <= @max_wait
  claim every investigation in @open { investigation.waited <= @max_wait }

  // Nor will it have to.
  claim 2 * @open.size <= @max_wait + 1
  claim every place, investigation in @open {
    investigation.waited + 2 * place + @fresh_waited <= @max_wait
  }

  // Nobody stands behind one that has waited less.
  claim every place in 1..@open.size { @open[place - 1].waited >= @open[place].waited }

pub Schedule is Json

pub fn Schedule.new(max_wait: Positive) -> Schedule { Schedule { max_wait } }

pub spec fn Schedule.is_full(self) -> Bool { @open.size == (@max_wait + 1) / 2 }

pub spec fn Schedule.is_open(self, subject: Subject) -> Bool {
  any investigation in @open { investigation.lead.subject == subject }
}

// Closes the investigations that have no lead any more, and opens the first of the other leads.
pub fn Schedule.follow(edit self, leads: [Lead]) {
  claim @max_wait == old @max_wait and @fresh_waited == old @fresh_waited
  claim @open.is_empty() == leads.is_empty()

  // Only leads are open, and none queues while a place is free.
  claim every now in @open { leads.has(now.lead) }
  claim @is_full() or every lead in leads { @is_open(lead.subject) }

  // The queue opens in order: a lead that's newly open comes before each one that's left out.
  claim every at, lead in leads {
    @is_open(lead.subject) or every now in @open {
      leads[..at].has(now.lead) or any earlier in old @open { carries_on(now, earlier) }
    }
  }

  // Nothing holds two places.
  claim every place, now in @open {
    every ahead in 0..place { @open[ahead].lead.subject != now.lead.subject }
  }

  // An investigation that goes on isn't dropped, and its wait doesn't start again. If two merge,
  // the longer wait carries on.
  claim every earlier in old @open {
    if leads.any(lead => overlaps(lead.subject, earlier.lead.subject)) {
      any now in @open {
        now.waited >= earlier.waited and overlaps(now.lead.subject, earlier.lead.subject)
      }
    }
  }

  // Nor can another take its place, however they overlap, while its own range is unchanged.
  claim every earlier in old @open {
    if leads.any(lead => lead.subject == earlier.lead.subject) {
      any now in @open {
        now.waited >= earlier.waited and now.lead.subject == earlier.lead.subject
      }
    }
  }

  // No wait is made up.
  claim every now in @open {
    now.waited == 0
      or any earlier in old @open { now.waited == earlier.waited and carries_on(now, earlier) }
  }

  var open = List<Investigation>()
  for place, earlier in @open {
    invariant place == @open.size or every ahead in open { ahead.waited >= @open[place].waited }

    lead = successor(earlier.lead.subject, leads, open) else continue
    open.push(Investigation { lead, waited: earlier.waited })
  }

  for lead in leads {
    if 2 * open.size >= @max_wait { break }
    if not has_place(lead, open) { open.push(Investigation { lead, waited: 0 }) }
  }

  @open = open
}

// Returns the lead that an investigation goes on with, out of those that have no place yet.
fn successor(earlier: Subject, leads: [Lead], open: [Investigation]) -> Lead? {
  leads.first_where(lead => lead.subject == earlier and not has_place(lead, open))
    else leads.first_where(lead => continues(lead.subject, earlier) and not has_place(lead, open))
}

fn has_place(lead: Lead, open: [Investigation]) -> Bool {
  open.any(other => other.lead.subject == lead.subject)
}

// A slowdown's range changes as it's measured, so it's recognized by overlap.
fn continues(now: Subject, earlier: Subject) -> Bool {
  claim result == overlaps(now, earlier)

  :slowdown(name, good, bad) = earlier else return now is :baseline
  :slowdown(other, from, to) = now else return false
  last_shared = min(bad, to)
  other == name and good < last_shared and from < last_shared
}

pub spec fn carries_on(now: Investigation, earlier: Investigation) -> Bool {
  now.lead.subject == earlier.lead.subject or overlaps(now.lead.subject, earlier.lead.subject)
}

// Both are the baseline, or both suspect one revision of slowing the same benchmark.
pub spec fn overlaps(one: Subject, other: Subject) -> Bool {
  match one {
    :baseline => other is :baseline
    :slowdown(name, _, _) => other is :slowdown(other_name, _, _)
      and other_name == name
      and any revision: Revision { suspects(one, revision) and suspects(other, revision) }
  }
}

spec fn suspects(subject: Subject, revision: Revision) -> Bool {
  subject is :slowdown(_, good, bad) and good < revision <= bad
}

// Gives the turn to fresh work, unless there's none or an investigation can't wait any longer.
pub fn Schedule.take_turn(edit self, fresh: Revision?) -> Job? {
  claim @max_wait == old @max_wait
  claim (result is none) == (fresh is none and (old @open).is_empty())

  // Nothing is opened or closed.
  claim @open.size == (old @open).size
  claim every now in @open { (old @open).any(earlier => earlier.lead == now.lead) }
  claim every earlier in old @open { @open.any(now => now.lead == earlier.lead) }

  // The waits are counted truly.
  claim @fresh_waited
    == if fresh is none or result is some(:fresh(_)) { 0 } else { old @fresh_waited + 1 }
  claim if result is some(:fresh(revision)) { fresh == revision and have_waited(old @open, @open) }
  claim if result is some(:investigate(lead)) {
    (old @open).first()?.lead == lead
      and @open.last() == Investigation { lead, waited: 0 }
      and have_waited((old @open)[1..], @open[..@open.size - 1])
  }

  if fresh is some(revision) and not @is_urgent() {
    @open = after_waiting(@open)
    @fresh_waited = 0
    return :fresh(revision)
  }

  if @open.is_empty() {
    @fresh_waited = 0
    return none
  }

  lead = copy @open[0].lead
  @open = after_waiting(@open[1..]) + [Investigation { lead, waited: 0 }]
  @fresh_waited = if fresh is none { 0 } else { 1 }
  :investigate(lead)
}

fn Schedule.is_urgent(self) -> Bool {
  any place, investigation in @open { investigation.waited + 2 * place >= @max_wait }
}

fn after_waiting(line: [Investigation]) -> List<Investigation> {
  line.map(each => Investigation { lead: each.lead, waited: each.waited + 1 })
}

spec fn have_waited(before: [Investigation], after: [Investigation]) -> Bool {
  after.size == before.size and every place in 0..before.size {
    after[place].lead == before[place].lead and after[place].waited == before[place].waited + 1
  }
}
