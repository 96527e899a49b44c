// Gathers one machine's slowdowns, each with what it needs next or who is to blame for it.
import ./blame { has_had_second_chance, is_guilty, is_on_record, is_too_noisy, was_reproduced }
import ./evidence { Status }
import ./history { History, Series }
import ./policy { Policy }
import ./probes { has_outlasted_noise, has_tried_all }
import ./revisions { Revision, Revisions }
import ./slowdowns { Point, Slowdown, Trend, is_lasting_step }

pub data Finding { benchmark: Text, slowdown: Slowdown, status: Status }

// Returns one machine's findings, oldest first.
pub fn of(list: Revisions, past: History, policy: Policy) -> List<Finding> {
  claim every at, finding in result {
    every before in 0..at {
      result[before].slowdown.bad.revision <= finding.slowdown.bad.revision
    }
  }

  // No verdict is given without its grounds, and no culprit goes unnamed once they're all in.
  claim every finding in result { finding.is_justified(list, past, policy) }
  claim every benchmark, series in past.benchmarks {
    covers_each_step(result, list, past, benchmark, series, slowdowns.points_of(series), policy)
  }

  // They're just those of its benchmarks.
  claim every finding: Finding {
    result.has(finding) == any benchmark, series in past.benchmarks {
      of_benchmark(list, past, benchmark, Trend.of(series, policy), policy).has(finding)
    }
  }

  var found = List<Finding>()
  for benchmark, series in past.benchmarks {
    found.append(of_benchmark(list, past, benchmark, Trend.of(series, policy), policy))
  }

  found.sort_by_int(finding => finding.slowdown.bad.revision)
  found
}

pub fn of_benchmark(
  list: Revisions,
  past: History,
  benchmark: Text,
  trend: Trend,
  policy: Policy,
) -> List<Finding> {
  spec series = past.benchmarks[benchmark]
  proved require past.benchmarks.has(benchmark) and trend == Trend.of(series, policy)
  claim every finding in result { finding.is_justified(list, past, policy) }
  claim covers_each_step(result, list, past, benchmark, series, slowdowns.points_of(series), policy)

  points = trend.points
  prove every slowdown in trend.slowdowns { slowdown.is_from(series) }
  narrowest = trend.slowdowns.map(slowdown => judge(list, past, benchmark, slowdown, policy))
  var found = narrowest.map(finding => widen(list, past, points, finding, narrowest, policy))
  prove covers_each_step(narrowest, list, past, benchmark, series, points, policy)
  prove covers_each_step(found, list, past, benchmark, series, points, policy)

  // Neighbors may have been widened to the same range.
  found.dedup()
  prove covers_each_step(found, list, past, benchmark, series, points, policy)
  found
}

// The narrowest range of a gradual rise is only just a slowdown, by the fastest turns of its ends,
// so their other turns may never show it. Then a wider one stands in for it, if there is one.
fn widen(
  list: Revisions,
  past: History,
  points: [Point],
  finding: Finding,
  narrowest: [Finding],
  policy: Policy,
) -> Finding {
  spec series = past.benchmarks[finding.benchmark]
  proved require past.benchmarks.has(finding.benchmark) and points == slowdowns.points_of(series)
  proved require finding.is_justified(list, past, policy)
  claim result.stands_for(finding) and result.is_justified(list, past, policy)

  if not finding.status.has_stalled() { return finding }
  apart = narrowest.filter(other => not other.status.has_stalled()).map(other => other.slowdown)
  var widest = finding, fallback = finding
  while widest.status.has_stalled() {
    invariant widest.stands_for(finding) and widest.is_justified(list, past, policy)

    // If every range stalls, the machine may have been slow, and each still gets its retries.
    if widest.status is :retrying(_) and fallback.status is not :retrying(_) { fallback = widest }
    margin = shortfall(past.benchmarks[finding.benchmark], widest.slowdown) else return fallback
    wider = widest.slowdown.widened(points, margin, apart, policy) else return fallback
    widest = judge(list, past, finding.benchmark, wider, policy)
  }

  // A step keeps its retries, since they may yet name a culprit.
  retries = narrowest.filter_map(other => {
    :retrying(revision) = other.status else return none
    if other.slowdown.between.is_empty() and widest.slowdown.contains(other.slowdown) {
      revision
    } else {
      none
    }
  })

  if widest.status is :range(none) {
    Finding { ..widest, status: :range(retries.first()) }
  } else {
    widest
  }
}

// It's the same finding, or is a reported one that contains it. A culprit is never replaced.
spec fn Finding.stands_for(self, narrow: Finding) -> Bool {
  @benchmark == narrow.benchmark
    and @slowdown.contains(narrow.slowdown)
    and (narrow.status is not :culprit or self == narrow)
}

// Returns how much less of a rise the ends have shown on being measured again. The good end counts
// by its fastest turn since the bad end's first, but no one turn speaks for it.
fn shortfall(series: Series, slowdown: Slowdown) -> Int? {
  (good, bad) = (series[slowdown.good.revision], series[slowdown.bad.revision])
  second_fastest = try good.map(reading => reading.band.high).sorted().get(1)
  repeats = good.filter(reading => reading.turn > bad[0].turn).map(reading => reading.band.high)
  before = max(repeats.min() else second_fastest, second_fastest)
  after = try bad.map(reading => reading.band.low).min()
  (before - slowdown.good.band.high).checked_add(slowdown.bad.band.low - after)
}

fn judge(
  list: Revisions,
  past: History,
  benchmark: Text,
  slowdown: Slowdown,
  policy: Policy,
) -> Finding {
  spec good = slowdown.good.revision
  spec bad = slowdown.bad.revision
  proved require past.benchmarks.get(benchmark) is some(series) and slowdown.is_from(series)
  claim result.benchmark == benchmark and result.slowdown == slowdown
  claim result.is_justified(list, past, policy)
  claim if is_on_record(list, past.benchmarks[benchmark], good, bad, policy)
      and slowdown.between.is_empty() {
    result.status is :culprit
      or any point in slowdown.weak_witnesses { probes.is_worth_repeating(point, past, policy) }
  }

  series = past.benchmarks[benchmark]
  status = evidence.assess(list, past, series, slowdown, policy)
  prove if status is :culprit { is_guilty(list, past.taken, benchmark, good, bad, policy) } by {
    blame.readings_show_guilt(list, past, benchmark, good, bad, policy)
  }

  Finding { benchmark, slowdown, status }
}

pub spec fn Finding.is_justified(self, list: Revisions, past: History, policy: Policy) -> Bool {
  opaque

  (good, bad) = (@slowdown.good.revision, @slowdown.bad.revision)
  series = past.benchmarks.get(@benchmark) else return false
  @slowdown.is_from(series) and match @status {
    :culprit => is_guilty(list, past.taken, @benchmark, good, bad, policy)
    :too_noisy(next) => is_too_noisy(series[good], series[bad], policy)
      and (next == good or has_had_second_chance(series[good], past.turns_on(good), policy))
    :range(_) => was_reproduced(series[good], series[bad], policy)
      and has_outlasted_noise(@slowdown, past, policy)
      and has_tried_all(list, @slowdown, past, policy)
    else => true
  }
}

// Each lasting step lies within a finding, which names the culprit if the case is clear.
spec fn covers_each_step(
  found: [Finding],
  list: Revisions,
  past: History,
  benchmark: Text,
  series: Series,
  points: [Point],
  policy: Policy,
) -> Bool {
  every at in 1..points.size {
    if is_lasting_step(points, at, policy) {
      any finding in found {
        ((finding.status is :culprit and finding.slowdown.bad == points[at])
            or not is_clear_case(list, past, series, points, at, policy))
          and finding.benchmark == benchmark
          and finding.slowdown.good.revision <= points[at - 1].revision
          and finding.slowdown.bad.revision >= points[at].revision
      }
    }
  }
}

// The evidence for a step is all in, and the next point isn't a noisy one with turns left.
spec fn is_clear_case(
  list: Revisions,
  past: History,
  series: Series,
  points: [Point],
  at: Int,
  policy: Policy,
) -> Bool {
  opaque

  require 1 <= at < points.size

  is_on_record(list, series, points[at - 1].revision, points[at].revision, policy)
    and if points.get(at + 1) is some(next) {
      next.band.is_steady(policy) or past.turns_on(next.revision).size >= 3
    }
}
