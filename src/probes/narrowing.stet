// Chooses the revision to measure inside a slowdown's range.
import ../history { History, Series }
import ../policy { Policy }
import ../revisions { Revision, Revisions }
import ../slowdowns { Point, Slowdown }
import ../timings { Timing, exceeds }
import ./halving
import ./limits { is_noisy_with_turn_left, is_skipped, is_timed_once_with_turn_left, is_untried }

// Returns none if the slowdown's range can't be narrowed any further.
pub fn next(list: Revisions, past: History, slowdown: Slowdown, policy: Policy) -> Revision? {
  claim if result is none { has_outlasted_noise(slowdown, past, policy) }
  claim if result is none { has_tried_all(list, slowdown, past, policy) }
  claim if result is some(revision) {
    slowdown.encloses(revision) and list.numbers.has(revision) and past.turns_on(revision).size < 2
      or not slowdown.between.is_empty() and past.turns_on(revision).size < 3
  }

  // No turn goes to a skipped revision while another in the range has a try left.
  claim if result is some(revision)
      and list.is_marked(revision)
      and not past.measured.has(revision)
      and slowdown.between.is_empty() {
    every other in list.numbers {
      if slowdown.encloses(other) and (past.measured.has(other) or not list.is_marked(other)) {
        past.turns_on(other).size >= 2
      }
    }
  }

  // An untried revision comes first, since it may leave the noisy ones outside the range.
  stretches = open_stretches(slowdown, policy)
  probe = unskipped_probe(stretches, list, past)
  if probe is some(revision) and is_untried(revision, past) { return revision }
  noisy_obstacle(slowdown, past, policy) else probe else last_resort_probe(stretches, list, past)
}

// Returns the ends of each part of a range that's worth searching, oldest first. Those are its two
// ends, which may still move, and wherever noise may be hiding a step.
fn open_stretches(slowdown: Slowdown, policy: Policy) -> List<(Revision, Revision)> {
  claim if slowdown.between.is_empty() {
    result == [(slowdown.good.revision, slowdown.bad.revision)]
  }

  claim every revision: Revision {
    if slowdown.encloses(revision) {
      lies_in(revision, result) or needs_no_try(revision, slowdown, policy)
    }
  }

  var stretches = List<(Revision, Revision)>(), start = slowdown.good.revision
  for at, point in slowdown.between {
    if point.revision < start { continue }
    resume = end_of_plain_rise(slowdown, at, policy) else continue
    if start < point.revision { stretches.push((start, point.revision)) }
    start = resume
  }

  stretches + [(start, slowdown.bad.revision)]
}

// Returns a revision up to which nothing needs a try, from the point at `at` inside the range.
fn end_of_plain_rise(slowdown: Slowdown, at: Size, policy: Policy) -> Revision? {
  require at < slowdown.between.size
  claim if result is some(end) {
    every revision: Revision {
      if slowdown.between[at].revision <= revision <= end {
        needs_no_try(revision, slowdown, policy)
      }
    }
  }

  (point, later) = (slowdown.between[at], slowdown.between[at + 1..])
  is_steady = point.band.is_steady(policy)

  // Between two steady points, a noisy one is just a disturbed turn, and starts no search.
  if is_steady
      and later.first_where(each => each.band.is_steady(policy)) is some(next)
      and not may_hide_step(point, next, slowdown, policy) {
    return next.revision
  }

  if later.first() is some(next) and not may_hide_step(point, next, slowdown, policy) {
    return next.revision
  }

  if is_steady { point.revision } else { none }
}

// Compares the ends that are furthest apart, since a noisy point may be anywhere in its band. The
// noise that both of the range's ends have is just the benchmark's own, and is left out.
fn may_hide_step(older: Point, newer: Point, slowdown: Slowdown, policy: Policy) -> Bool {
  usual_noise = min(slowdown.good.band.spread(), slowdown.bad.band.spread())
  Timing.of(newer.band.high - usual_noise) is some(slowest)
    and exceeds(slowest, older.band.low, policy.slowdown_percent)
}

// Halves the oldest stretch that has an unskipped revision with a try left.
fn unskipped_probe(stretches: [(Revision, Revision)], list: Revisions, past: History) -> Revision? {
  claim if result is some(revision) {
    list.numbers.has(revision)
      and past.turns_on(revision).size < 2
      and not is_skipped(revision, list, past)
      and lies_in(revision, stretches)
  }

  claim if result is none {
    every revision in list.numbers {
      if lies_in(revision, stretches) and not is_skipped(revision, list, past) {
        past.turns_on(revision).size >= 2
      }
    }
  }

  for (older, newer) in stretches {
    if halving.unskipped(list.between(older, newer), list, past) is some(probe) { return probe }
  }

  none
}

// The same, but it takes skipped revisions too.
fn last_resort_probe(
  stretches: [(Revision, Revision)],
  list: Revisions,
  past: History,
) -> Revision? {
  claim if result is some(revision) {
    list.numbers.has(revision) and past.turns_on(revision).size < 2 and lies_in(revision, stretches)
  }

  claim if result is none {
    every revision in list.numbers {
      if lies_in(revision, stretches) { past.turns_on(revision).size >= 2 }
    }
  }

  for (older, newer) in stretches {
    if halving.last_resort(list.between(older, newer), newer, list, past) is some(probe) {
      return probe
    }
  }

  none
}

// Returns the middle one of the noisy revisions in a range that have a turn left. The good end
// counts too, since its noise may be why the points after it don't look slower.
fn noisy_obstacle(slowdown: Slowdown, past: History, policy: Policy) -> Revision? {
  claim if result is none { has_outlasted_noise(slowdown, past, policy) }
  claim if result is some(revision) { past.turns_on(revision).size < 3 }

  if slowdown.between.is_empty() { return none }
  noisy = ([slowdown.good] + slowdown.between).filter(
    point => is_noisy_with_turn_left(point, past, policy)
  )
  noisy.get(noisy.size / 2)?.revision
}

// A turn that was slowed evenly looks like part of the way up. So a point that's next to either end
// of a range gets a second look, in case it's really an end itself.
pub fn edge_timed_once(slowdown: Slowdown, series: Series, past: History) -> Revision? {
  edges = slowdown.between.last_items(1) + slowdown.between.first_items(1)
  edges.first_where(point => is_timed_once_with_turn_left(point, series, past))?.revision
}

pub spec fn has_outlasted_noise(slowdown: Slowdown, past: History, policy: Policy) -> Bool {
  every point in slowdown.between {
    point.band.high * 100 <= point.band.low * (100 + policy.noise_percent)
      or past.turns_on(point.revision).size >= 3
  }
}

// Each revision inside the range has timed this benchmark, has had two turns, or is plainly part of
// the way up.
pub spec fn has_tried_all(
  list: Revisions,
  slowdown: Slowdown,
  past: History,
  policy: Policy,
) -> Bool {
  every revision in list.numbers {
    if slowdown.encloses(revision) and past.turns_on(revision).size < 2 {
      needs_no_try(revision, slowdown, policy)
    }
  }
}

// It's timed, or lies between two inside the range that are neighbors or steady, and too close for
// a step. That goes by their extremes, less the noise at the range's quieter end.
spec fn needs_no_try(revision: Revision, slowdown: Slowdown, policy: Policy) -> Bool {
  (inside, good, bad) = (slowdown.between, slowdown.good.band, slowdown.bad.band)
  noise = min(good.high - good.low, bad.high - bad.low)
  any point in inside { point.revision == revision } or any from, older in inside {
    any to, newer in inside {
      older.revision < revision < newer.revision
        and (to == from + 1 or (older.band.is_steady(policy) and newer.band.is_steady(policy)))
        and (newer.band.high - noise) * 100 <= older.band.low * (100 + policy.slowdown_percent)
    }
  }
}

spec fn lies_in(revision: Revision, stretches: [(Revision, Revision)]) -> Bool {
  any stretch in stretches { stretch.0 < revision < stretch.1 }
}
