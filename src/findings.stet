// Decides what each slowdown needs next, and who is to blame for it.
import ./blame { beats_every_turn, is_guilty, is_on_record, was_reproduced }
import ./history { History, Reading, Series }
import ./policy { Policy }
import ./probes { has_outlasted_noise, has_tried_all }
import ./revisions { Revision, Revisions }
import ./slowdowns { Point, Slowdown }
import ./timings { Band }

// A case that holds a revision wants it measured next.
pub type Status =
  | possible(Revision)   // Nothing shows it yet, but noise at its good end may be hiding it.
  | suspected(Revision)  // The newest measured revision has been slow in just one turn.
  | narrowing(Revision)
  | confirming(Revision)  // The range is as narrow as it gets, and its evidence is measured again.
  | unreproduced          // That didn't show the slowdown, and it's too soon to try again.
  | too_noisy(Revision?)  // A turn of the bad revision is no slower than its predecessor's fastest.
  | range                 // It's confirmed, but can't be pinned on one revision.
  | culprit               // The slowdown's bad revision is to blame.

pub data Finding { benchmark: Text, slowdown: Slowdown, status: Status }

pub fn Status.next_revision(self) -> Revision? {
  match self {
    :possible(revision) | :suspected(revision) | :narrowing(revision) | :confirming(revision) =>
      revision
    :too_noisy(repeat) => repeat
    :unreproduced | :range | :culprit => none
  }
}

// Returns one machine's findings, oldest first.
pub fn of(list: Revisions, past: History, policy: Policy) -> List<Finding> {
  claim every at, finding in result {
    every before in 0..at {
      result[before].slowdown.bad.revision <= finding.slowdown.bad.revision
    }
  }

  // Nobody is blamed unless the turns that were taken meet the whole rule.
  claim every finding in result {
    if finding.status is :culprit { finding.is_fair_blame(list, past, policy) }
  }

  // A slowdown that's reported leaves out none of the revisions that were timed inside its range.
  claim every finding in result {
    if finding.status is not :possible(_) {
      past.benchmarks.get(finding.benchmark) is some(series) and finding.slowdown.is_from(series)
    }
  }

  // A range isn't given up on while a noisy revision inside it has had fewer than three turns.
  claim every finding in result {
    if finding.status is :range { has_outlasted_noise(finding.slowdown, past, policy) }
  }

  // Nor while a revision that could narrow it is untried, or has failed only once.
  claim every finding in result {
    if finding.status is :range { has_tried_all(list, finding.slowdown, past, policy) }
  }

  var found = List<Finding>()
  for benchmark, series in past.benchmarks {
    points = slowdowns.points_of(series)
    seen = slowdowns.find(points, policy)
    prove every slowdown in seen { slowdown.is_from(series) }
    for slowdown in take hidden_by_noise(points, seen, past, policy) {
      status = Status.possible(slowdown.good.revision)
      found.push(Finding { benchmark, slowdown, status })
    }

    for slowdown in take seen {
      status = assess(list, past, series, slowdown, policy)
      spec (good, bad) = (slowdown.good.revision, slowdown.bad.revision)
      prove if status is :culprit { is_guilty(list, past.taken, benchmark, good, bad, policy) } by {
        blame.readings_show_guilt(list, past, benchmark, good, bad, policy)
      }

      found.push(Finding { benchmark, slowdown, status })
    }
  }

  found.sort_by_int(finding => finding.slowdown.bad.revision)
  found
}

// No earlier revision can stand in for a noisy one that's faster than they are. So a slowdown from
// there isn't seen until that revision has been measured again.
fn hidden_by_noise(
  points: [Point],
  seen: [Slowdown],
  past: History,
  policy: Policy,
) -> List<Slowdown> {
  possible =
    slowdowns.possible(points, policy, point => probes.is_worth_repeating(point, past, policy))
  possible.filter(slowdown => {
    not seen.any(other => other.good.revision <= slowdown.good.revision < other.bad.revision)
  })
}

pub spec fn Finding.is_fair_blame(self, list: Revisions, past: History, policy: Policy) -> Bool {
  is_guilty(list, past.taken, @benchmark, @slowdown.good.revision, @slowdown.bad.revision, policy)
}

fn assess(
  list: Revisions,
  past: History,
  series: Series,
  slowdown: Slowdown,
  policy: Policy,
) -> Status {
  claim if result is :culprit {
    is_on_record(list, series, slowdown.good.revision, slowdown.bad.revision, policy)
  }

  claim if result is :range {
    was_reproduced(series[slowdown.good.revision], series[slowdown.bad.revision], policy)
  }

  claim if result is :range { has_outlasted_noise(slowdown, past, policy) }
  claim if result is :range { has_tried_all(list, slowdown, past, policy) }

  (good, bad) = (slowdown.good.revision, slowdown.bad.revision)
  if slowdown.latest.revision == bad and past.turns_on(bad).last() == series[bad][0].turn {
    return :suspected(bad)
  }

  if probes.narrowing(list, past, slowdown, policy) is some(probe) { return :narrowing(probe) }

  // Noise can make a blip look lasting, and so hide a rise that runs through it.
  noisy =
    slowdown.weak_witnesses.first_where(point => probes.is_worth_repeating(point, past, policy))

  is_single = list.predecessor(bad) == good
  before = full_turns(series[good], policy)
  faster = faster_than_all(series[good], series[bad], policy)
  if is_single and faster.is_empty() and not before.is_empty() {
    return :too_noisy(second_look(before, slowdown.good, past, policy) else noisy?.revision)
  }

  reproduced_in = match evidence(series, slowdown, policy) {
    :missing(needed) => return needed.status(past)
    :complete(turn) => turn
  }

  if noisy is some(witness) { return :confirming(witness.revision) }
  if not is_single { return :range }
  if faster.size >= 2 { return :culprit }

  // One fast turn may have been luck. The attempts at another count from when the evidence last
  // changed. If any turn of the bad revision began them anew, two investigations could keep each
  // other going forever.
  closest = full_turns(series[bad], policy).min_by(slow => slow.band.low)
    else panic("a reproduced slowdown has full turns")
  after_turn = max(reproduced_in, max(faster[0].turn, closest.turn))
  Needed { revision: good, after_turn }.status(past)
}

// A turn is full if it has `min_runs` runs. Others are left from before that was raised.
fn full_turns(readings: [Reading], policy: Policy) -> List<Reading> {
  readings.filter(reading => reading.runs >= policy.min_runs)
}

// Returns the full turns in `good` that every full turn in `bad` is slower than.
fn faster_than_all(good: [Reading], bad: [Reading], policy: Policy) -> List<Reading> {
  claim result.size == good.count(fast => beats_every_turn(fast, bad, policy))

  good.filter(fast => {
    fast.runs >= policy.min_runs
      and bad.all(slow => slow.runs < policy.min_runs or is_slower(slow, fast.band, policy))
  })
}

// Returns the good revision if it has just one full turn, and that shows signs of a disturbance.
// Otherwise that one turn could cost the culprit.
fn second_look(full: [Reading], good: Point, past: History, policy: Policy) -> Revision? {
  [only] = full else return none
  is_disturbed = not only.band.is_steady(policy) or only.band.is_slower_than(good.band, policy)
  needed = Needed { revision: good.revision, after_turn: only.turn }
  if is_disturbed and needed.is_due(past) { good.revision } else { none }
}

// A revision has to be measured again, later than this turn.
data Needed { revision: Revision, after_turn: Size }

// The next step of "slow, fast, slow again", or the turn that made the third.
type Evidence = missing(Needed) | complete(turn: Size)

fn evidence(series: Series, slowdown: Slowdown, policy: Policy) -> Evidence {
  claim if result is :complete(_) {
    was_reproduced(series[slowdown.good.revision], series[slowdown.bad.revision], policy)
  }

  (good, bad) = (slowdown.good.revision, slowdown.bad.revision)
  (good_readings, bad_readings) = (series[good], series[bad])
  var latest_fast_turn: Size? = none
  for fast in good_readings {
    if fast.runs < policy.min_runs { continue }
    if not bad_readings.any(slow => slow.turn < fast.turn and is_slower(slow, fast.band, policy)) {
      continue
    }

    again =
      bad_readings.first_where(slow => slow.turn > fast.turn and is_slower(slow, fast.band, policy))
    if again is some(slow) { return :complete(slow.turn) }

    // A turn that only beat a slow spell's timings is no use, and has to be repeated itself.
    if slowdown.bad.band.is_slower_than(fast.band, policy) { latest_fast_turn = fast.turn }
  }

  if latest_fast_turn is some(turn) { return :missing(Needed { revision: bad, after_turn: turn }) }
  if bad_readings.first_where(slow => is_slower(slow, slowdown.good.band, policy)) is some(slow) {
    return :missing(Needed { revision: good, after_turn: slow.turn })
  }

  // `min_runs` has been raised since the bad revision's fastest turn.
  short = bad_readings.last_where(reading => reading.runs < policy.min_runs)
    else panic("the fastest turn was slower, so it must be short of runs")
  :missing(Needed { revision: bad, after_turn: short.turn })
}

fn is_slower(reading: Reading, band: Band, policy: Policy) -> Bool {
  reading.runs >= policy.min_runs and reading.band.is_slower_than(band, policy)
}

fn Needed.status(self, past: History) -> Status {
  if @is_due(past) { :confirming(@revision) } else { :unreproduced }
}

// The first two attempts are due at once, and then the pause between them doubles. So a machine
// that was slow for a while gets another look, and one that stays slow wastes few turns.
fn Needed.is_due(self, past: History) -> Bool {
  attempts = past.turns_on(@revision).filter(turn => turn > @after_turn)
  first = attempts.first() else return true
  last = attempts[attempts.size - 1]
  past.turn_count - 1 - last >= last - first
}
