// Finds the lasting slowdowns in one benchmark's readings.
part proofs/slowdowns

import ./history { Reading, Series }
import ./policy { Policy }
import ./revisions { Revision }
import ./timings { Band, exceeds }

pub data Point { revision: Revision, band: Band }

// Interference only ever slows a machine down, so a revision counts by its fastest turn.
pub fn Point.of(revision: Revision, readings: [Reading]) -> Point {
  claim result.revision == revision and is_fastest(result.band, readings)

  best = readings.min_by(reading => reading.band.high) else panic("a revision has a reading")
  Point { revision, band: best.band }
}

pub spec fn is_fastest(band: Band, readings: [Reading]) -> Bool {
  any reading in readings { reading.band == band }
    and every reading in readings { band.high <= reading.band.high }
}

pub spec fn Point.is_from(self, series: Series) -> Bool {
  series.get(@revision) is some(readings) and is_fastest(@band, readings)
}

// `bad` is slower than `good`, and unless it was widened, no two revisions that are closer together
// show that. There are points `between` them only if it came on gradually, or if those were too
// noisy to tell.
pub data Slowdown {
  good: Point,
  between: List<Point>,
  bad: Point,
  // The later points that show it to be lasting, though their faster runs don't.
  weak_witnesses: List<Point>,
  // The newest point of all. It's `bad` itself if nothing later has been measured.
  latest: Point,
}

// Its ends are two of the points, and `between` is all of those that lie between them.
pub spec fn Slowdown.is_span_of(self, points: [Point]) -> Bool {
  any to in 0..points.size {
    points[to] == @bad
      and any from in 0..to { points[from] == @good and points[from + 1..to] == @between }
  }
}

// Its ends and `between` are the fastest turns of just the revisions that were timed in its range.
pub spec fn Slowdown.is_from(self, series: Series) -> Bool {
  @good.is_from(series)
    and @bad.is_from(series)
    and every point in @between { point.is_from(series) and @encloses(point.revision) }
    and every revision, _ in series {
      if @encloses(revision) {
        any point in @between { point.revision == revision }
      }
    }
}

pub spec fn Slowdown.encloses(self, revision: Revision) -> Bool {
  @good.revision < revision < @bad.revision
}

pub fn Slowdown.contains(self, other: Slowdown) -> Bool {
  @good.revision <= other.good.revision and other.bad.revision <= @bad.revision
}

// The point at `at` is slower than the one before it, and the next one, if any, is typically so
// too.
pub spec fn is_lasting_step(points: [Point], at: Int, policy: Policy) -> Bool {
  require 1 <= at < points.size

  limit = points[at - 1].band.high * (100 + policy.slowdown_percent)
  points[at].band.low * 100 > limit
    and (at + 1 == points.size or points[at + 1].band.median * 100 > limit)
}

// It's the step up to the point at `at`, and no point but the next is a witness to it.
pub spec fn Slowdown.is_step(self, points: [Point], at: Int) -> Bool {
  points.get(at - 1) == @good
    and points.get(at) == @bad
    and @between.is_empty()
    and every witness in @weak_witnesses { points.get(at + 1) == witness }
}

// One benchmark's points, and the slowdowns among them. A long history makes these slow to work
// out, so they're passed around together.
pub data Trend { points: List<Point>, slowdowns: List<Slowdown> }

pub fn Trend.of(series: Series, policy: Policy) -> Trend {
  points = points_of(series)
  Trend { points, slowdowns: find(points, policy) }
}

// Returns slowdowns that don't overlap, oldest first.
pub fn find(points: [Point], policy: Policy) -> List<Slowdown> {
  claim every slowdown in result { slowdown.is_span_of(points) }
  claim every slowdown in result {
    slowdown.bad.band.low * 100 > slowdown.good.band.high * (100 + policy.slowdown_percent)
  }

  // No lasting step is missed, or given a wider range.
  claim every at in 1..points.size {
    if is_lasting_step(points, at, policy) {
      any slowdown in result { slowdown.is_step(points, at) }
    }
  }

  latest = points.last() else return []
  var found = List<Slowdown>()
  fastest_later = fastest_after_each(points)

  // The fastest point since the last slowdown. Asking it first keeps the search quick.
  var fastest = 0

  // A rise from before this point passes through a steady one, and so is gradual.
  var step_start = 0
  for bad, point in points {
    invariant 0 <= step_start <= max(bad - 1, 0) and 0 <= fastest <= max(bad - 1, 0)
    invariant bad == 0 or points[fastest].band.high <= points[bad - 1].band.high
    invariant every at in 1..bad {
      if is_lasting_step(points, at, policy) {
        any slowdown in found { slowdown.is_step(points, at) }
      }
    }

    // A step lasts if the next point is slow too. But in a long history, some lucky point is far
    // below two unlucky ones, so a gradual rise lasts only if every later point is slow.
    step = start_of_rise(points[..=bad], step_start, fastest, points.get(bad + 1), policy)
    start = step else start_of_rise(points[..=bad], fastest, fastest, fastest_later[bad], policy)
    if start is some(good) {
      witnesses = if step is none { points[bad + 1..] } else { points[bad + 1..].first_items(1) }
      found.push(Slowdown {
        good: points[good],
        between: points[good + 1..bad],
        bad: point,
        weak_witnesses: weak_among(witnesses, points[good], policy),
        latest,
      })
    }

    if start is not none or point.band.high <= points[fastest].band.high { fastest = bad }
    if start is not none or point.band.is_steady(policy) { step_start = bad }
  }

  found
}

pub fn weak_among(witnesses: [Point], good: Point, policy: Policy) -> List<Point> {
  witnesses.filter(later => not later.band.is_slower_than(good.band, policy))
}

// Returns the last place, at `from` or after, that both the last point and `later` are slower than.
fn start_of_rise(points: [Point], from: Int, fastest: Int, later: Point?, policy: Policy) -> Int? {
  point = points[points.size - 1]
  if not stays_slower(point, later, points[fastest], policy) { return none }
  from
    + (try points[from..].find_last_where(earlier => stays_slower(point, later, earlier, policy)))
}

// Returns, for each point, the later one with the lowest median.
pub fn fastest_after_each(points: [Point]) -> List<Point?> {
  var found = List<Point?>(), fastest: Point? = none
  for point in reverse points {
    found.push(fastest)
    if fastest is some(later) and later.band.median <= point.band.median { continue }
    fastest = point
  }

  found.reverse()
  found
}

// A slow point is only a blip if the later one is fast again.
pub fn stays_slower(point: Point, later: Point?, earlier: Point, policy: Policy) -> Bool {
  if later is some(witness) and is_back(witness, earlier, policy) { return false }
  point.band.is_slower_than(earlier.band, policy)
}

// Whether `later` typically takes about as long as `earlier` did, or less.
fn is_back(later: Point, earlier: Point, policy: Policy) -> Bool {
  not exceeds(later.band.median, earlier.band.high, policy.slowdown_percent)
}

// `points` is all of the benchmark's points, oldest first.
pub fn Slowdown.has_recovered(self, points: [Point], policy: Policy) -> Bool {
  claim result == @is_recovered_in(points, policy)

  if points.last() is some(newest) and @is_later_and_back(newest, policy) { return true }
  for at in 1..points.size {
    if @is_mended_by(points[at - 1], policy) and @is_mended_by(points[at], policy) { return true }
  }

  false
}

fn Slowdown.is_later_and_back(self, point: Point, policy: Policy) -> Bool {
  point.revision > @bad.revision and is_back(point, @good, policy)
}

// Near the threshold, jitter alone can bring a point back, so a mend has to be a real gain too.
fn Slowdown.is_mended_by(self, point: Point, policy: Policy) -> Bool {
  @is_later_and_back(point, policy) and @bad.band.is_slower_than(point.band, policy)
}

// The rule for "since recovered", in the terms that claims use.
pub spec fn Slowdown.is_recovered_in(self, points: [Point], policy: Policy) -> Bool {
  (points.last() is some(newest) and @is_back_at(newest, policy))
    or @has_lasting_mend(points, policy)
}

spec fn Slowdown.has_lasting_mend(self, points: [Point], policy: Policy) -> Bool {
  any at in 1..points.size {
    @is_mended_at(points[at - 1], policy) and @is_mended_at(points[at], policy)
  }
}

spec fn Slowdown.is_mended_at(self, point: Point, policy: Policy) -> Bool {
  @is_back_at(point, policy)
    and @bad.band.low * 100 > point.band.high * (100 + policy.slowdown_percent)
}

spec fn Slowdown.is_back_at(self, point: Point, policy: Policy) -> Bool {
  point.revision > @bad.revision
    and point.band.median * 100 <= @good.band.high * (100 + policy.slowdown_percent)
}

// Some revision after the slow end was back in its fastest turn.
pub spec fn Slowdown.was_ever_back(self, series: Series, policy: Policy) -> Bool {
  any point: Point { point.is_from(series) and @is_back_at(point, policy) }
}

// Returns a point for each revision, oldest first.
pub fn points_of(series: Series) -> List<Point> {
  claim every point in result { point.is_from(series) }
  claim every revision, _ in series {
    any point in result { point.revision == revision }
  }

  claim every at, point in result {
    every before in 0..at { result[before].revision < point.revision }
  }

  var points = List<Point>()
  for revision, readings in series { points.push(Point.of(revision, readings)) }
  points.sort_by_int(point => point.revision)
  points
}
