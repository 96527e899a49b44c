// A hunch is a slowdown that nothing shows, but that one disturbed turn may be hiding. It's never
// reported. It only earns that turn's revision another turn, after which it may be a finding.
import ./history { History, Series }
import ./policy { Policy }
import ./probes/limits
import ./revisions { Revision }
import ./slowdowns { Point, Trend, stays_slower }
import ./timings { Band }

// `good` is the revision whose turn is in doubt.
pub data Hunch { good: Revision, bad: Revision }

// Returns one benchmark's hunches.
pub fn of(series: Series, trend: Trend, past: History, policy: Policy) -> List<Hunch> {
  from_noisy_turns(trend, past, policy) + from_evenly_slowed_turns(series, trend, past, policy)
}

// No earlier revision can stand in for a noisy one that's faster than they are. So these are the
// slowdowns that would begin at a noisy point, if it were as fast as its band allows.
fn from_noisy_turns(trend: Trend, past: History, policy: Policy) -> List<Hunch> {
  noisy = trend.points.filter(point => limits.is_noisy_with_turn_left(point, past, policy))
  if noisy.is_empty() { return [] }
  in_doubt = Set.of(noisy.map(point => point.revision))
  at_best = trend.points.map(point => {
    if in_doubt.has(point.revision) {
      Point { ..point, band: Band.of([point.band.low]) }
    } else {
      point
    }
  })

  slowdowns.find(at_best, policy).filter_map(slowdown => {
    (good, bad) = (slowdown.good.revision, slowdown.bad.revision)

    // It has to end at a steady point, or an erratic benchmark would be full of hunches.
    is_hunch = in_doubt.has(good)
      and not in_doubt.has(bad)
      and slowdown.bad.band.is_steady(policy)
      and not trend.slowdowns.any(seen => seen.good.revision <= good < seen.bad.revision)
    if is_hunch { Hunch { good, bad } } else { none }
  })
}

// One slow turn can make a step look gradual, and then no range ends there if it's mended later. So
// these are the steps that would begin at a point, if it were as fast as the one before it.
fn from_evenly_slowed_turns(
  series: Series,
  trend: Trend,
  past: History,
  policy: Policy,
) -> List<Hunch> {
  points = trend.points
  var found = List<Hunch>()
  for at in 2..points.size {
    (earlier, good, bad) = (points[at - 2], points[at - 1], points[at])
    if stays_slower(bad, points.get(at + 1), earlier, policy)
        and not stays_slower(bad, points.get(at + 1), good, policy)
        and not good.band.is_slower_than(earlier.band, policy)
        and limits.is_timed_once_with_turn_left(good, series, past)
        and not trend.slowdowns.any(seen => seen.bad == bad) {
      found.push(Hunch { good: good.revision, bad: bad.revision })
    }
  }

  found
}
