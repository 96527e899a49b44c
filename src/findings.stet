// Decides what each slowdown needs next, and who is to blame for it.
import ./blame { beats_every_turn, is_guilty, is_on_record, is_too_noisy, was_reproduced }
import ./history { History, Reading, Series, is_oldest_first }
import ./policy { Policy }
import ./probes { has_outlasted_noise, has_tried_all }
import ./revisions { Revision, Revisions }
import ./slowdowns { Point, Slowdown, Trend, is_lasting_step }
import ./timings { Band }

// A case that holds a revision wants it measured next.
pub type Status =
  | suspected(Revision)  // The newest measured revision has been slow in just one turn.
  | narrowing(Revision)
  | confirming(Revision)  // The range is as narrow as it gets, and its evidence is measured again.
  | unreproduced          // That didn't show the slowdown, and it's too soon to try again.
  | retrying(Revision)    // It's time to.
  | too_noisy(Revision?)  // A turn of the bad revision is no slower than its predecessor's fastest.
  | range(Revision?)      // It's confirmed but has no culprit, though a turn may yet name one.
  | culprit               // The slowdown's bad revision is to blame.

pub data Finding { benchmark: Text, slowdown: Slowdown, status: Status }

pub fn Status.next_revision(self) -> Revision? {
  match self {
    :suspected(revision) | :narrowing(revision) => revision
    :confirming(revision) | :retrying(revision) => revision
    :too_noisy(repeat) | :range(repeat) => repeat
    :unreproduced | :culprit => none
  }
}

// The evidence was sought, and fell short.
fn Status.has_stalled(self) -> Bool { self is :unreproduced | :retrying(_) | :too_noisy(none) }

// Returns one machine's findings, oldest first.
pub fn of(list: Revisions, past: History, policy: Policy) -> List<Finding> {
  claim every at, finding in result {
    every before in 0..at {
      result[before].slowdown.bad.revision <= finding.slowdown.bad.revision
    }
  }

  // No verdict is given without its grounds, and no culprit goes unnamed once they're all in.
  claim every finding in result { finding.is_justified(list, past, policy) }
  claim every benchmark, series in past.benchmarks {
    covers_each_step(result, list, past, benchmark, series, slowdowns.points_of(series), policy)
  }

  // They're just those of its benchmarks.
  claim every finding: Finding {
    result.has(finding) == any benchmark, series in past.benchmarks {
      of_benchmark(list, past, benchmark, Trend.of(series, policy), policy).has(finding)
    }
  }

  var found = List<Finding>()
  for benchmark, series in past.benchmarks {
    found.append(of_benchmark(list, past, benchmark, Trend.of(series, policy), policy))
  }

  found.sort_by_int(finding => finding.slowdown.bad.revision)
  found
}

pub fn of_benchmark(
  list: Revisions,
  past: History,
  benchmark: Text,
  trend: Trend,
  policy: Policy,
) -> List<Finding> {
  spec series = past.benchmarks[benchmark]
  proved require past.benchmarks.has(benchmark) and trend == Trend.of(series, policy)
  claim every finding in result { finding.is_justified(list, past, policy) }
  claim covers_each_step(result, list, past, benchmark, series, slowdowns.points_of(series), policy)

  points = trend.points
  prove every slowdown in trend.slowdowns { slowdown.is_from(series) }
  narrowest = trend.slowdowns.map(slowdown => judge(list, past, benchmark, slowdown, policy))
  var found = narrowest.map(finding => widen(list, past, points, finding, narrowest, policy))
  prove covers_each_step(narrowest, list, past, benchmark, series, points, policy)
  prove covers_each_step(found, list, past, benchmark, series, points, policy)

  // Neighbors may have been widened to the same range.
  found.dedup()
  prove covers_each_step(found, list, past, benchmark, series, points, policy)
  found
}

// The narrowest range of a gradual rise is only just a slowdown, by the fastest turns of its ends,
// so their other turns may never show it. Then a wider one stands in for it, if there is one.
fn widen(
  list: Revisions,
  past: History,
  points: [Point],
  finding: Finding,
  narrowest: [Finding],
  policy: Policy,
) -> Finding {
  spec series = past.benchmarks[finding.benchmark]
  proved require past.benchmarks.has(finding.benchmark) and points == slowdowns.points_of(series)
  proved require finding.is_justified(list, past, policy)
  claim result.stands_for(finding) and result.is_justified(list, past, policy)

  if not finding.status.has_stalled() { return finding }
  apart = narrowest.filter(other => not other.status.has_stalled()).map(other => other.slowdown)
  var widest = finding, fallback = finding
  while widest.status.has_stalled() {
    invariant widest.stands_for(finding) and widest.is_justified(list, past, policy)

    // If every range stalls, the machine may have been slow, and each still gets its retries.
    if widest.status is :retrying(_) and fallback.status is not :retrying(_) { fallback = widest }
    margin = shortfall(past.benchmarks[finding.benchmark], widest.slowdown) else return fallback
    wider = widest.slowdown.widened(points, margin, apart, policy) else return fallback
    widest = judge(list, past, finding.benchmark, wider, policy)
  }

  // A step keeps its retries, since they may yet name a culprit.
  retries = narrowest.filter_map(other => {
    :retrying(revision) = other.status else return none
    if other.slowdown.between.is_empty() and widest.slowdown.contains(other.slowdown) {
      revision
    } else {
      none
    }
  })

  if widest.status is :range(none) {
    Finding { ..widest, status: :range(retries.first()) }
  } else {
    widest
  }
}

// It's the same finding, or is a reported one that contains it. A culprit is never replaced.
spec fn Finding.stands_for(self, narrow: Finding) -> Bool {
  @benchmark == narrow.benchmark
    and @slowdown.contains(narrow.slowdown)
    and (narrow.status is not :culprit or self == narrow)
}

// Returns how much less of a rise the ends have shown on being measured again. The good end counts
// by its fastest turn since the bad end's first, but no one turn speaks for it.
fn shortfall(series: Series, slowdown: Slowdown) -> Int? {
  (good, bad) = (series[slowdown.good.revision], series[slowdown.bad.revision])
  second_fastest = try good.map(reading => reading.band.high).sorted().get(1)
  repeats = good.filter(reading => reading.turn > bad[0].turn).map(reading => reading.band.high)
  before = max(repeats.min() else second_fastest, second_fastest)
  after = try bad.map(reading => reading.band.low).min()
  (before - slowdown.good.band.high).checked_add(slowdown.bad.band.low - after)
}

fn judge(
  list: Revisions,
  past: History,
  benchmark: Text,
  slowdown: Slowdown,
  policy: Policy,
) -> Finding {
  spec good = slowdown.good.revision
  spec bad = slowdown.bad.revision
  proved require past.benchmarks.get(benchmark) is some(series) and slowdown.is_from(series)
  claim result.benchmark == benchmark and result.slowdown == slowdown
  claim result.is_justified(list, past, policy)
  claim if is_on_record(list, past.benchmarks[benchmark], good, bad, policy)
      and slowdown.between.is_empty() {
    result.status is :culprit
      or any point in slowdown.weak_witnesses { probes.is_worth_repeating(point, past, policy) }
  }

  series = past.benchmarks[benchmark]
  status = assess(list, past, series, slowdown, policy)
  prove if status is :culprit { is_guilty(list, past.taken, benchmark, good, bad, policy) } by {
    blame.readings_show_guilt(list, past, benchmark, good, bad, policy)
  }

  Finding { benchmark, slowdown, status }
}

pub spec fn Finding.is_justified(self, list: Revisions, past: History, policy: Policy) -> Bool {
  opaque

  (good, bad) = (@slowdown.good.revision, @slowdown.bad.revision)
  series = past.benchmarks.get(@benchmark) else return false
  @slowdown.is_from(series) and match @status {
    :culprit => is_guilty(list, past.taken, @benchmark, good, bad, policy)
    :too_noisy(next) => is_too_noisy(series[good], series[bad], policy)
      and (next == good or has_had_second_chance(series[good], past.turns_on(good), policy))
    :range(_) => was_reproduced(series[good], series[bad], policy)
      and has_outlasted_noise(@slowdown, past, policy)
      and has_tried_all(list, @slowdown, past, policy)
    else => true
  }
}

// A revision has two full turns, or has been tried twice since its only one.
spec fn has_had_second_chance(readings: [Reading], turns: [Size], policy: Policy) -> Bool {
  readings.count(reading => reading.runs >= policy.min_runs) >= 2 or any only in readings {
    only.runs >= policy.min_runs and turns.count(turn => turn > only.turn) >= 2
  }
}

// Each lasting step lies within a finding, which names the culprit if the case is clear.
spec fn covers_each_step(
  found: [Finding],
  list: Revisions,
  past: History,
  benchmark: Text,
  series: Series,
  points: [Point],
  policy: Policy,
) -> Bool {
  every at in 1..points.size {
    if is_lasting_step(points, at, policy) {
      any finding in found {
        ((finding.status is :culprit and finding.slowdown.bad == points[at])
            or not is_clear_case(list, past, series, points, at, policy))
          and finding.benchmark == benchmark
          and finding.slowdown.good.revision <= points[at - 1].revision
          and finding.slowdown.bad.revision >= points[at].revision
      }
    }
  }
}

// The evidence for a step is all in, and the next point isn't a noisy one with turns left.
spec fn is_clear_case(
  list: Revisions,
  past: History,
  series: Series,
  points: [Point],
  at: Int,
  policy: Policy,
) -> Bool {
  opaque

  require 1 <= at < points.size

  is_on_record(list, series, points[at - 1].revision, points[at].revision, policy)
    and if points.get(at + 1) is some(next) {
      next.band.is_steady(policy) or past.turns_on(next.revision).size >= 3
    }
}

fn assess(
  list: Revisions,
  past: History,
  series: Series,
  slowdown: Slowdown,
  policy: Policy,
) -> Status {
  spec good_readings = series[slowdown.good.revision]
  spec bad_readings = series[slowdown.bad.revision]
  proved require series.has(slowdown.good.revision) and series.has(slowdown.bad.revision)
  proved require is_oldest_first(bad_readings)
  proved require every reading in bad_readings {
    past.turns_on(slowdown.bad.revision).last() is some(last) and reading.turn <= last
  }

  spec meets_rule =
    is_on_record(list, series, slowdown.good.revision, slowdown.bad.revision, policy)
  claim if result is :culprit { meets_rule }
  claim if meets_rule and slowdown.between.is_empty() {
    result is :culprit
      or any point in slowdown.weak_witnesses { probes.is_worth_repeating(point, past, policy) }
  }

  claim if result is :too_noisy(_) { is_too_noisy(good_readings, bad_readings, policy) }
  claim if result is :too_noisy(next) and next != slowdown.good.revision {
    has_had_second_chance(good_readings, past.turns_on(slowdown.good.revision), policy)
  }

  claim if result is :range(_) { was_reproduced(good_readings, bad_readings, policy) }
  claim if result is :range(_) { has_outlasted_noise(slowdown, past, policy) }
  claim if result is :range(_) { has_tried_all(list, slowdown, past, policy) }

  (good, bad) = (slowdown.good.revision, slowdown.bad.revision)
  if slowdown.latest.revision == bad and past.turns_on(bad).last() == series[bad][0].turn {
    return :suspected(bad)
  }

  if probes.narrowing(list, past, slowdown, policy) is some(probe) { return :narrowing(probe) }

  // Noise can make a blip look lasting, and so hide a rise that runs through it.
  noisy =
    slowdown.weak_witnesses.first_where(point => probes.is_worth_repeating(point, past, policy))

  is_single = list.predecessor(bad) == good
  before = full_turns(series[good], policy)
  faster = faster_than_all(series[good], series[bad], policy)
  if is_single and faster.is_empty() and not before.is_empty() {
    return :too_noisy(second_look(before, good, past) else noisy?.revision)
  }

  reproduced_in = match evidence(series, slowdown, policy) {
    :missing(needed) => return needed.status(past)
    :complete(turn) => turn
  }

  if noisy is some(witness) { return :confirming(witness.revision) }
  if not is_single { return :range(probes.unchecked_edge(slowdown, series, past)) }
  if faster.size >= 2 { return :culprit }

  // One fast turn may have been luck. The attempts at another count from when the evidence last
  // changed. If any turn of the bad revision began them anew, two investigations could keep each
  // other going forever.
  closest = full_turns(series[bad], policy).min_by(slow => slow.band.low)
    else panic("a reproduced slowdown has full turns")
  after_turn = max(reproduced_in, max(faster[0].turn, closest.turn))
  Needed { revision: good, after_turn }.status(past)
}

// A turn is full if it has `min_runs` runs. Others are left from before that was raised.
fn full_turns(readings: [Reading], policy: Policy) -> List<Reading> {
  readings.filter(reading => reading.runs >= policy.min_runs)
}

// Returns the full turns in `good` that every full turn in `bad` is slower than.
fn faster_than_all(good: [Reading], bad: [Reading], policy: Policy) -> List<Reading> {
  claim result.size == good.count(fast => beats_every_turn(fast, bad, policy))

  good.filter(fast => {
    fast.runs >= policy.min_runs
      and bad.all(slow => slow.runs < policy.min_runs or is_slower(slow, fast.band, policy))
  })
}

// Returns the good revision if it has just one full turn. A turn that was slowed evenly looks like
// any other, and could cost the culprit.
fn second_look(full: [Reading], good: Revision, past: History) -> Revision? {
  [only] = full else return none
  needed = Needed { revision: good, after_turn: only.turn }
  if needed.is_due(past) { good } else { none }
}

// A revision has to be measured again, later than this turn.
data Needed { revision: Revision, after_turn: Size }

// The next step of "slow, fast, slow again", or the turn that made the third.
type Evidence = missing(Needed) | complete(turn: Size)

fn evidence(series: Series, slowdown: Slowdown, policy: Policy) -> Evidence {
  claim (result is :complete(_))
    == was_reproduced(series[slowdown.good.revision], series[slowdown.bad.revision], policy)

  (good, bad) = (slowdown.good.revision, slowdown.bad.revision)
  (good_readings, bad_readings) = (series[good], series[bad])
  var latest_fast_turn: Size? = none
  for fast in good_readings {
    if fast.runs < policy.min_runs { continue }
    if not bad_readings.any(slow => slow.turn < fast.turn and is_slower(slow, fast.band, policy)) {
      continue
    }

    again =
      bad_readings.first_where(slow => slow.turn > fast.turn and is_slower(slow, fast.band, policy))
    if again is some(slow) { return :complete(slow.turn) }

    // A turn that only beat a slow spell's timings is no use, and has to be repeated itself.
    if slowdown.bad.band.is_slower_than(fast.band, policy) { latest_fast_turn = fast.turn }
  }

  if latest_fast_turn is some(turn) { return :missing(Needed { revision: bad, after_turn: turn }) }
  if bad_readings.first_where(slow => is_slower(slow, slowdown.good.band, policy)) is some(slow) {
    return :missing(Needed { revision: good, after_turn: slow.turn })
  }

  // `min_runs` has been raised since the bad revision's fastest turn.
  short = bad_readings.last_where(reading => reading.runs < policy.min_runs)
    else panic("the fastest turn was slower, so it must be short of runs")
  :missing(Needed { revision: bad, after_turn: short.turn })
}

fn is_slower(reading: Reading, band: Band, policy: Policy) -> Bool {
  reading.runs >= policy.min_runs and reading.band.is_slower_than(band, policy)
}

fn Needed.status(self, past: History) -> Status {
  if @attempts(past).size < 2 { return :confirming(@revision) }
  if @is_due(past) { :retrying(@revision) } else { :unreproduced }
}

fn Needed.attempts(self, past: History) -> List<Size> {
  past.turns_on(@revision).filter(turn => turn > @after_turn)
}

// The first two attempts are due at once, and then the pause between them doubles. So a machine
// that was slow for a while gets another look, and one that stays slow wastes few turns.
fn Needed.is_due(self, past: History) -> Bool {
  claim result or past.turns_on(@revision).count(turn => turn > @after_turn) >= 2

  attempts = @attempts(past)
  first = attempts.first() else return true
  last = attempts[attempts.size - 1]
  past.turn_count - 1 - last >= last - first
}
