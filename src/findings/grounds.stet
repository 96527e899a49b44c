// The grounds that a finding needs, in the terms that claims use. None of this runs.
part of findings

pub spec fn Finding.is_justified(self, list: Revisions, past: History, policy: Policy) -> Bool {
  opaque

  (good, bad) = (@slowdown.good.revision, @slowdown.bad.revision)
  series = past.benchmarks.get(@benchmark) else return false
  @slowdown.is_from(series) and match @status {
    :culprit => is_guilty(list, past.taken, @benchmark, good, bad, policy)
    :too_noisy(next) => is_too_noisy(series[good], series[bad], policy)
      and (next == good or has_had_second_chance(series[good], past.turns_on(good), policy))
    :range(_) => was_reproduced(series[good], series[bad], policy)
      and has_outlasted_noise(@slowdown, past, policy)
      and has_tried_all(list, @slowdown, past, policy)
    else => true
  }
}

// Each lasting step lies within a finding, which names the culprit if the case is clear.
spec fn covers_each_step(
  found: [Finding],
  list: Revisions,
  past: History,
  benchmark: Text,
  series: Series,
  points: [Point],
  policy: Policy,
) -> Bool {
  every at in 1..points.size {
    if is_lasting_step(points, at, policy) {
      any finding in found {
        ((finding.status is :culprit and finding.slowdown.bad == points[at])
            or not is_clear_case(list, past, series, points, at, policy))
          and finding.benchmark == benchmark
          and finding.slowdown.good.revision <= points[at - 1].revision
          and finding.slowdown.bad.revision >= points[at].revision
      }
    }
  }
}

// The evidence for a step is all in, and the next point isn't a noisy one with turns left.
spec fn is_clear_case(
  list: Revisions,
  past: History,
  series: Series,
  points: [Point],
  at: Int,
  policy: Policy,
) -> Bool {
  opaque

  require 1 <= at < points.size

  is_on_record(list, series, points[at - 1].revision, points[at].revision, policy)
    and if points.get(at + 1) is some(next) {
      next.band.is_steady(policy) or past.turns_on(next.revision).size >= 3
    }
}

// It's the same finding, or is one that contains it. A culprit is never replaced.
spec fn Finding.stands_for(self, narrow: Finding) -> Bool {
  @benchmark == narrow.benchmark
    and @slowdown.contains(narrow.slowdown)
    and (narrow.status is not :culprit or self == narrow)
}
