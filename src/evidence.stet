// Weighs the evidence for one slowdown, and says what it needs next.
import ./blame {
  beats_every_turn, has_had_second_chance, is_on_record, is_too_noisy, was_reproduced,
}
import ./history { History, Reading, Series, is_oldest_first }
import ./policy { Policy }
import ./probes/limits
import ./probes/narrowing { has_outlasted_noise, has_tried_all }
import ./retries { Needed }
import ./revisions { Revision, Revisions }
import ./slowdowns { Slowdown }
import ./timings { Band }

// A case that holds a revision wants it measured next.
pub type Status =
  | suspected(Revision)  // The newest measured revision has been slow in just one turn.
  | narrowing(Revision)
  | confirming(Revision)  // The range is as narrow as it gets, and its evidence is measured again.
  | unreproduced          // That didn't show the slowdown, and it's too soon to try again.
  | retrying(Revision)    // It's time to.
  | too_noisy(Revision?)  // A turn of the bad revision is no slower than its predecessor's fastest.
  | range(Revision?)      // It's confirmed but has no culprit, though a turn may yet name one.
  | culprit               // The slowdown's bad revision is to blame.

pub fn Status.next_revision(self) -> Revision? {
  match self {
    :suspected(revision) | :narrowing(revision) => revision
    :confirming(revision) | :retrying(revision) => revision
    :too_noisy(repeat) | :range(repeat) => repeat
    :unreproduced | :culprit => none
  }
}

// The evidence was sought, and fell short.
pub fn Status.has_stalled(self) -> Bool { self is :unreproduced | :retrying(_) | :too_noisy(none) }

// A slowdown goes through three stages: it's seen twice, it's narrowed, and its ends are confirmed.
pub fn assess(
  list: Revisions,
  past: History,
  series: Series,
  slowdown: Slowdown,
  policy: Policy,
) -> Status {
  spec good_readings = series[slowdown.good.revision]
  spec bad_readings = series[slowdown.bad.revision]
  proved require series.has(slowdown.good.revision) and series.has(slowdown.bad.revision)
  proved require is_oldest_first(bad_readings)
  proved require every reading in bad_readings {
    past.turns_on(slowdown.bad.revision).last() is some(last) and reading.turn <= last
  }

  spec meets_rule =
    is_on_record(list, series, slowdown.good.revision, slowdown.bad.revision, policy)
  claim if result is :culprit { meets_rule }
  claim if meets_rule and slowdown.between.is_empty() {
    result is :culprit or any point in slowdown.weak_witnesses {
      limits.is_noisy_with_turn_left(point, past, policy)
    }
  }

  claim if result is :too_noisy(_) { is_too_noisy(good_readings, bad_readings, policy) }
  claim if result is :too_noisy(next) and next != slowdown.good.revision {
    has_had_second_chance(good_readings, past.turns_on(slowdown.good.revision), policy)
  }

  claim if result is :range(_) { was_reproduced(good_readings, bad_readings, policy) }
  claim if result is :range(_) { has_outlasted_noise(slowdown, past, policy) }
  claim if result is :range(_) { has_tried_all(list, slowdown, past, policy) }

  (good, bad) = (slowdown.good.revision, slowdown.bad.revision)

  // One slow turn may be a blip, which isn't worth halving a range for.
  if is_seen_only_once(slowdown, series, past) { return :suspected(bad) }

  // The evidence is about the range's ends, so it's no use until they've stopped moving.
  if narrowing.next(list, past, slowdown, policy) is some(probe) { return :narrowing(probe) }

  if list.predecessor(bad) == good {
    confirm_culprit(slowdown, series, past, policy)
  } else {
    confirm_range(slowdown, series, past, policy)
  }
}

// Nothing newer has been timed, and the bad revision has had no turn since its first timings.
fn is_seen_only_once(slowdown: Slowdown, series: Series, past: History) -> Bool {
  bad = slowdown.bad.revision
  slowdown.latest.revision == bad and past.turns_on(bad).last() == series[bad][0].turn
}

// A range of several revisions only has to be reproduced, and to have lasted.
fn confirm_range(slowdown: Slowdown, series: Series, past: History, policy: Policy) -> Status {
  witness = noisy_witness(slowdown, past, policy)
  match reproduction(series, slowdown, policy) {
    :missing(needed) => waiting_for(needed, past)
    :complete(_) if witness is some(revision) => :confirming(revision)
    :complete(_) => :range(narrowing.edge_timed_once(slowdown, series, past))
  }
}

// A single revision needs the same, and then two turns of its predecessor that beat all of its own.
fn confirm_culprit(slowdown: Slowdown, series: Series, past: History, policy: Policy) -> Status {
  (good, bad) = (slowdown.good.revision, slowdown.bad.revision)
  witness = noisy_witness(slowdown, past, policy)
  before = full_turns(series[good], policy)
  faster = faster_than_all(series[good], series[bad], policy)

  // This comes first, since no further turn of the bad revision can undo one that wasn't slower.
  if faster.is_empty() and not before.is_empty() {
    return :too_noisy(second_chance(before, good, past) else witness)
  }

  match reproduction(series, slowdown, policy) {
    :missing(needed) => waiting_for(needed, past)
    :complete(_) if witness is some(revision) => :confirming(revision)
    :complete(_) if faster.size >= 2 => :culprit
    :complete(turn) => {
      // One fast turn may have been luck. The attempts at another count from when the evidence last
      // changed. If any turn of the bad revision began them anew, two investigations could keep
      // each other going forever.
      closest = full_turns(series[bad], policy).min_by(slow => slow.band.low)
        else panic("a reproduced slowdown has full turns")
      after_turn = max(turn, max(faster[0].turn, closest.turn))
      waiting_for(Needed { revision: good, after_turn }, past)
    }
  }
}

fn waiting_for(needed: Needed, past: History) -> Status {
  if not needed.has_fallen_short(past) { return :confirming(needed.revision) }
  if needed.is_due(past) { :retrying(needed.revision) } else { :unreproduced }
}

// Returns a later revision that's worth repeating, since its noise may be all that makes the
// slowdown look lasting. A blip that's taken for one would hide a rise that runs through it.
fn noisy_witness(slowdown: Slowdown, past: History, policy: Policy) -> Revision? {
  slowdown.weak_witnesses.first_where(
    point => limits.is_noisy_with_turn_left(point, past, policy)
  )?.revision
}

// A turn is full if it has `min_runs` runs. Others are left from before that was raised.
fn full_turns(readings: [Reading], policy: Policy) -> List<Reading> {
  readings.filter(reading => reading.runs >= policy.min_runs)
}

// Returns the full turns in `good` that every full turn in `bad` is slower than.
fn faster_than_all(good: [Reading], bad: [Reading], policy: Policy) -> List<Reading> {
  claim result.size == good.count(fast => beats_every_turn(fast, bad, policy))

  good.filter(fast => {
    fast.runs >= policy.min_runs
      and bad.all(slow => slow.runs < policy.min_runs or is_slower(slow, fast.band, policy))
  })
}

// Returns the good revision if it has just one full turn. A turn that was slowed evenly looks like
// any other, and could cost the culprit.
fn second_chance(full: [Reading], good: Revision, past: History) -> Revision? {
  [only] = full else return none
  needed = Needed { revision: good, after_turn: only.turn }
  if needed.is_due(past) { good } else { none }
}

// The next step of "slow, fast, slow again", or the turn that made the third.
type Reproduction = missing(Needed) | complete(turn: Size)

fn reproduction(series: Series, slowdown: Slowdown, policy: Policy) -> Reproduction {
  claim (result is :complete(_))
    == was_reproduced(series[slowdown.good.revision], series[slowdown.bad.revision], policy)

  (good, bad) = (slowdown.good.revision, slowdown.bad.revision)
  (good_readings, bad_readings) = (series[good], series[bad])
  var latest_fast_turn: Size? = none
  for fast in good_readings {
    if fast.runs < policy.min_runs { continue }
    if not bad_readings.any(slow => slow.turn < fast.turn and is_slower(slow, fast.band, policy)) {
      continue
    }

    again =
      bad_readings.first_where(slow => slow.turn > fast.turn and is_slower(slow, fast.band, policy))
    if again is some(slow) { return :complete(slow.turn) }

    // A turn that only beat a slow spell's timings is no use, and has to be repeated itself.
    if slowdown.bad.band.is_slower_than(fast.band, policy) { latest_fast_turn = fast.turn }
  }

  if latest_fast_turn is some(turn) { return :missing(Needed { revision: bad, after_turn: turn }) }
  if bad_readings.first_where(slow => is_slower(slow, slowdown.good.band, policy)) is some(slow) {
    return :missing(Needed { revision: good, after_turn: slow.turn })
  }

  // `min_runs` has been raised since the bad revision's fastest turn.
  short = bad_readings.last_where(reading => reading.runs < policy.min_runs)
    else panic("the fastest turn was slower, so it must be short of runs")
  :missing(Needed { revision: bad, after_turn: short.turn })
}

fn is_slower(reading: Reading, band: Band, policy: Policy) -> Bool {
  reading.runs >= policy.min_runs and reading.band.is_slower_than(band, policy)
}
