// Chooses which revision to measure: the newest, the baseline, or one that narrows a slowdown.
import ./history { History, Series }
import ./policy { Policy }
import ./probes/limits {
  has_try_left, is_noisy_with_turn_left, is_skipped, is_spent, is_timed_once_with_turn_left,
  is_untried,
}
import ./revisions { Revision, Revisions }
import ./slowdowns { Point, Slowdown }
import ./timings { Timing, exceeds }

// Returns an unmarked revision that's newer than all the measured ones: the newest that's untried,
// or else the newest that has another try left.
pub fn fresh(list: Revisions, past: History) -> Revision? {
  claim if result is some(revision) { not list.is_marked(revision) }

  // The newest revision that isn't skipped is never passed over.
  claim every newest in list.numbers {
    if not list.is_marked(newest)
        and past.turns_on(newest).is_empty()
        and every later in list.numbers {
          later <= newest or (list.is_marked(later) and not past.measured.has(later))
        } {
      result == newest
    }
  }

  // Fresh work runs out: it's listed, has a try left, and is newer than all that were measured.
  claim if result is some(revision) {
    list.numbers.has(revision)
      and not is_spent(revision, past)
      and every other in list.numbers { other <= revision or not past.measured.has(other) }
  }

  var retry: Revision? = none
  for revision in reverse list.numbers {
    if past.measured.has(revision) { break }
    if is_skipped(revision, list, past) { continue }
    if is_untried(revision, past) { return revision }
    if retry is none and has_try_left(revision, past) { retry = revision }
  }

  retry
}

// Returns the revision to measure next to find or repeat a baseline, which is what the first fresh
// timings are compared with. Noise there would hide slowdowns, and is repeated at once.
pub fn baseline(list: Revisions, past: History, policy: Policy) -> Revision? {
  // No slowdown can be seen before the oldest measured revision, so none there is given up lightly.
  claim if result is none {
    every revision in list.numbers {
      is_spent(revision, past)
        or list.is_marked(revision)
        or any older in list.numbers { older < revision and past.measured.has(older) }
    }
  }

  // The same goes for the oldest revision that has timed a benchmark, whenever that was added.
  claim if result is none {
    every _, series in past.benchmarks {
      if is_current(series, past) { is_traced_back(series, list, past) }
    }
  }

  oldest_that_builds(list, past, policy) else start_of_newer_benchmark(list, past, policy)
}

// When that revision isn't due, the older ones that have failed get their second try.
fn oldest_that_builds(list: Revisions, past: History, policy: Policy) -> Revision? {
  claim if result is some(revision) and list.is_marked(revision) { past.measured.has(revision) }

  var retry: Revision? = none
  for revision in list.numbers {
    if is_skipped(revision, list, past) { continue }
    if is_untried(revision, past) { return revision }
    if past.measured.has(revision) {
      is_due = is_stale(revision, past) or past.benchmarks.any((_, series) => {
        series.get(revision) is some(readings)
          and is_noisy_with_turn_left(Point.of(revision, readings), past, policy)
      })

      return if is_due { revision } else { retry }
    }

    if retry is none and has_try_left(revision, past) { retry = revision }
  }

  retry
}

// A benchmark that the newest measured revision has, and the oldest lacks, has a baseline of its
// own. Those that were added together want the same revisions, and so share their turns.
fn start_of_newer_benchmark(list: Revisions, past: History, policy: Policy) -> Revision? {
  claim if result is none and past.measured_span() is some((first, last)) {
    every _, series in past.benchmarks {
      series.has(first) or not series.has(last) or is_traced_back(series, list, past)
    }
  }

  (oldest, newest) = try past.measured_span()
  for _, series in past.benchmarks {
    if series.has(oldest) or not series.has(newest) { continue }
    start = series.keys().min() else panic("the newest revision has timed it")
    if earlier_start(start, list, past) is some(probe) { return probe }
    if is_stale(start, past)
        or is_noisy_with_turn_left(Point.of(start, series[start]), past, policy) {
      return start
    }
  }

  none
}

// Halves back to the last revision that was measured without the benchmark. That one is a candidate
// too, since it may have left the benchmark out by a fluke.
fn earlier_start(start: Revision, list: Revisions, past: History) -> Revision? {
  claim if result is none {
    every revision in list.numbers {
      if revision < start and past.turns_on(revision).size < 2 {
        any later in list.numbers {
          revision < later < start and past.measured.has(later) and past.turns_on(later).size >= 2
        }
      }
    }
  }

  older = list.before(start)
  lacking = older.find_last_where(revision => past.measured.has(revision))
  candidates = if lacking is some(at) { older[at..] } else { older }
  halving_unskipped(candidates, list, past) else last_resort(candidates, start, list, past)
}

// Had the machine been slow in a baseline's turns, it would hide slowdowns. So a baseline is due
// again each time that the number of turns has doubled.
fn is_stale(revision: Revision, past: History) -> Bool {
  past.turns_on(revision).last() is some(last_turn) and past.turn_count / 2 > last_turn
}

// The newest measured revision has the benchmark.
spec fn is_current(series: Series, past: History) -> Bool {
  any newest in past.measured {
    series.has(newest) and every other in past.measured { other <= newest }
  }
}

// Each revision before the benchmark's first timings has had two turns, or is older than a
// measured one that has had two and still lacks it. Those skipped before the baseline are let off.
spec fn is_traced_back(series: Series, list: Revisions, past: History) -> Bool {
  every revision in list.numbers {
    if predates(revision, series)
        and past.turns_on(revision).size < 2
        and not is_skipped_before_baseline(revision, list, past) {
      any later in list.numbers {
        revision < later
          and predates(later, series)
          and past.measured.has(later)
          and past.turns_on(later).size >= 2
      }
    }
  }
}

spec fn is_skipped_before_baseline(revision: Revision, list: Revisions, past: History) -> Bool {
  list.is_marked(revision) and every other in past.measured { revision < other }
}

spec fn predates(revision: Revision, series: Series) -> Bool {
  every timed, _ in series { revision < timed }
}

// Returns none if the slowdown's range can't be narrowed any further.
pub fn narrowing(list: Revisions, past: History, slowdown: Slowdown, policy: Policy) -> Revision? {
  claim if result is none { has_outlasted_noise(slowdown, past, policy) }
  claim if result is none { has_tried_all(list, slowdown, past, policy) }
  claim if result is some(revision) {
    slowdown.encloses(revision) and list.numbers.has(revision) and past.turns_on(revision).size < 2
      or not slowdown.between.is_empty() and past.turns_on(revision).size < 3
  }

  // No turn goes to a skipped revision while another in the range has a try left.
  claim if result is some(revision)
      and list.is_marked(revision)
      and not past.measured.has(revision)
      and slowdown.between.is_empty() {
    every other in list.numbers {
      if slowdown.encloses(other) and (past.measured.has(other) or not list.is_marked(other)) {
        past.turns_on(other).size >= 2
      }
    }
  }

  // An untried revision comes first, since it may leave the noisy ones outside the range.
  stretches = open_stretches(slowdown, policy)
  probe = unskipped_probe(stretches, list, past)
  if probe is some(revision) and is_untried(revision, past) { return revision }
  noisy_obstacle(slowdown, past, policy) else probe else last_resort_probe(stretches, list, past)
}

pub spec fn has_outlasted_noise(slowdown: Slowdown, past: History, policy: Policy) -> Bool {
  every point in slowdown.between {
    point.band.high * 100 <= point.band.low * (100 + policy.noise_percent)
      or past.turns_on(point.revision).size >= 3
  }
}

// Each revision inside the range has timed this benchmark, has had two turns, or is plainly part of
// the way up.
pub spec fn has_tried_all(
  list: Revisions,
  slowdown: Slowdown,
  past: History,
  policy: Policy,
) -> Bool {
  every revision in list.numbers {
    if slowdown.encloses(revision) and past.turns_on(revision).size < 2 {
      needs_no_try(revision, slowdown, policy)
    }
  }
}

// It's timed, or lies between two inside the range that are neighbors or steady, and too close for
// a step. That goes by their extremes, less the noise at the range's quieter end.
spec fn needs_no_try(revision: Revision, slowdown: Slowdown, policy: Policy) -> Bool {
  (inside, good, bad) = (slowdown.between, slowdown.good.band, slowdown.bad.band)
  noise = min(good.high - good.low, bad.high - bad.low)
  any point in inside { point.revision == revision } or any from, older in inside {
    any to, newer in inside {
      older.revision < revision < newer.revision
        and (to == from + 1 or (older.band.is_steady(policy) and newer.band.is_steady(policy)))
        and (newer.band.high - noise) * 100 <= older.band.low * (100 + policy.slowdown_percent)
    }
  }
}

// Returns the ends of each part of a range that's worth searching, oldest first. Those are its two
// ends, which may still move, and wherever noise may be hiding a step.
fn open_stretches(slowdown: Slowdown, policy: Policy) -> List<(Revision, Revision)> {
  claim if slowdown.between.is_empty() {
    result == [(slowdown.good.revision, slowdown.bad.revision)]
  }

  claim every revision: Revision {
    if slowdown.encloses(revision) {
      lies_in(revision, result) or needs_no_try(revision, slowdown, policy)
    }
  }

  var stretches = List<(Revision, Revision)>(), start = slowdown.good.revision
  for at, point in slowdown.between {
    if point.revision < start { continue }
    resume = end_of_plain_rise(slowdown, at, policy) else continue
    if start < point.revision { stretches.push((start, point.revision)) }
    start = resume
  }

  stretches + [(start, slowdown.bad.revision)]
}

// Returns a revision up to which nothing needs a try, from the point at `at` inside the range.
fn end_of_plain_rise(slowdown: Slowdown, at: Size, policy: Policy) -> Revision? {
  require at < slowdown.between.size
  claim if result is some(end) {
    every revision: Revision {
      if slowdown.between[at].revision <= revision <= end {
        needs_no_try(revision, slowdown, policy)
      }
    }
  }

  (point, later) = (slowdown.between[at], slowdown.between[at + 1..])
  is_steady = point.band.is_steady(policy)

  // Between two steady points, a noisy one is just a disturbed turn, and starts no search.
  if is_steady
      and later.first_where(each => each.band.is_steady(policy)) is some(next)
      and not may_hide_step(point, next, slowdown, policy) {
    return next.revision
  }

  if later.first() is some(next) and not may_hide_step(point, next, slowdown, policy) {
    return next.revision
  }

  if is_steady { point.revision } else { none }
}

// Compares the ends that are furthest apart, since a noisy point may be anywhere in its band. The
// noise that both of the range's ends have is just the benchmark's own, and is left out.
fn may_hide_step(older: Point, newer: Point, slowdown: Slowdown, policy: Policy) -> Bool {
  usual_noise = min(slowdown.good.band.spread(), slowdown.bad.band.spread())
  Timing.of(newer.band.high - usual_noise) is some(slowest)
    and exceeds(slowest, older.band.low, policy.slowdown_percent)
}

// Halves the oldest stretch that has an unskipped revision with a try left.
fn unskipped_probe(stretches: [(Revision, Revision)], list: Revisions, past: History) -> Revision? {
  claim if result is some(revision) {
    list.numbers.has(revision)
      and past.turns_on(revision).size < 2
      and not is_skipped(revision, list, past)
      and lies_in(revision, stretches)
  }

  claim if result is none {
    every revision in list.numbers {
      if lies_in(revision, stretches) and not is_skipped(revision, list, past) {
        past.turns_on(revision).size >= 2
      }
    }
  }

  for (older, newer) in stretches {
    if halving_unskipped(list.between(older, newer), list, past) is some(probe) { return probe }
  }

  none
}

// The same, but it takes skipped revisions too.
fn last_resort_probe(
  stretches: [(Revision, Revision)],
  list: Revisions,
  past: History,
) -> Revision? {
  claim if result is some(revision) {
    list.numbers.has(revision) and past.turns_on(revision).size < 2 and lies_in(revision, stretches)
  }

  claim if result is none {
    every revision in list.numbers {
      if lies_in(revision, stretches) { past.turns_on(revision).size >= 2 }
    }
  }

  for (older, newer) in stretches {
    if last_resort(list.between(older, newer), newer, list, past) is some(probe) { return probe }
  }

  none
}

spec fn lies_in(revision: Revision, stretches: [(Revision, Revision)]) -> Bool {
  any stretch in stretches { stretch.0 < revision < stretch.1 }
}

fn halving_unskipped(candidates: [Revision], list: Revisions, past: History) -> Revision? {
  // This saves copying a wide range.
  if list.markers.is_empty() { return halving(candidates, past) }
  halving(candidates.filter(revision => not is_skipped(revision, list, past)), past)
}

// A title is no evidence, so skipped revisions are measured when nothing else is left to try. The
// candidates lead up to `newer`. Unless it's marked too, the change most likely came with it, and
// its predecessor alone can show that.
fn last_resort(
  candidates: [Revision],
  newer: Revision,
  list: Revisions,
  past: History,
) -> Revision? {
  predecessor = try candidates.last()
  if not list.is_marked(newer) and is_untried(predecessor, past) { return predecessor }
  halving(candidates, past)
}

fn halving(candidates: [Revision], past: History) -> Revision? {
  claim if result is some(revision) { candidates.has(revision) }
  claim if result is some(revision) { past.turns_on(revision).size < 2 }
  claim if result is none {
    every revision in candidates { past.turns_on(revision).size >= 2 }
  }

  claim if every revision in candidates { past.turns_on(revision).is_empty() } {
    result == candidates.get(candidates.size / 2)
  }

  middle_of_longest_stretch(candidates, revision => is_untried(revision, past))
    else middle_of_longest_stretch(candidates, revision => has_try_left(revision, past))
}

// Returns the middle one of the noisy revisions in a range that have a turn left. The good end
// counts too, since its noise may be why the points after it don't look slower.
fn noisy_obstacle(slowdown: Slowdown, past: History, policy: Policy) -> Revision? {
  claim if result is none { has_outlasted_noise(slowdown, past, policy) }
  claim if result is some(revision) { past.turns_on(revision).size < 3 }

  if slowdown.between.is_empty() { return none }
  noisy = ([slowdown.good] + slowdown.between).filter(
    point => is_noisy_with_turn_left(point, past, policy)
  )
  noisy.get(noisy.size / 2)?.revision
}

// A turn that was slowed evenly looks like part of the way up. So a point that's next to either end
// of a range gets a second look, in case it's really an end itself.
pub fn edge_timed_once(slowdown: Slowdown, series: Series, past: History) -> Revision? {
  edges = slowdown.between.last_items(1) + slowdown.between.first_items(1)
  edges.first_where(point => is_timed_once_with_turn_left(point, series, past))?.revision
}

// With nothing tried, this is the middle. Otherwise it's well clear of the failures, since broken
// revisions tend to come in a row.
fn middle_of_longest_stretch(candidates: [Revision], is_wanted: fn(Revision) -> Bool) -> Revision? {
  claim if result is some(revision) { candidates.has(revision) }
  claim if result is some(revision) { is_wanted(revision) }
  claim if result is none {
    every revision in candidates { not is_wanted(revision) }
  }

  claim if every revision in candidates { is_wanted(revision) } {
    result == candidates.get(candidates.size / 2)
  }

  var start = 0, longest = 0, middle: Revision? = none
  for at, revision in candidates {
    invariant 0 <= start <= at and longest >= 0 and (middle is none) == (longest == 0)
    invariant every each in start..at { is_wanted(candidates[each]) }

    invariant if every each in candidates { is_wanted(each) } {
      start == 0 and longest == at and (at == 0 or middle == candidates[at / 2])
    }

    if not is_wanted(revision) {
      start = at + 1
    } else if at + 1 - start > longest {
      longest = at + 1 - start
      middle = candidates[start + longest / 2]
    }
  }

  middle
}
