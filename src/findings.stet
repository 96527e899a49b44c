// Gathers one machine's slowdowns, each with what it needs next or who is to blame for it.
part findings/grounds, findings/widening

import ./blame { has_had_second_chance, is_guilty, is_on_record, is_too_noisy, was_reproduced }
import ./evidence { Status }
import ./history { History, Series }
import ./hunches { Hunch }
import ./policy { Policy }
import ./probes/limits
import ./probes/narrowing { has_outlasted_noise, has_tried_all }
import ./revisions { Revisions }
import ./slowdowns {
  Point, Slowdown, Trend, fastest_after_each, is_lasting_step, stays_slower, weak_among,
}
import ./timings { exceeds }

pub data Finding { benchmark: Text, slowdown: Slowdown, status: Status }

// What one benchmark's timings show, and what they may be hiding.
pub data Outlook { benchmark: Text, findings: List<Finding>, hunches: List<Hunch> }

// Returns one machine's findings, oldest first.
pub fn of(list: Revisions, past: History, policy: Policy) -> List<Finding> {
  spec all = outlooks(list, past, policy)
  claim every at, finding in result {
    every before in 0..at {
      result[before].slowdown.bad.revision <= finding.slowdown.bad.revision
    }
  }

  // No verdict is given without its grounds, and no culprit goes unnamed once they're all in.
  claim every finding in result { finding.is_justified(list, past, policy) }
  claim every benchmark, series in past.benchmarks {
    covers_each_step(result, list, past, benchmark, series, slowdowns.points_of(series), policy)
  }

  // They're just those in the outlooks.
  claim every finding in result {
    any outlook in all { outlook.findings.has(finding) }
  }

  claim every outlook in all {
    every finding in outlook.findings { result.has(finding) }
  }

  var found = List<Finding>()
  for outlook in take outlooks(list, past, policy) { found.append(take outlook.findings) }
  found.sort_by_int(finding => finding.slowdown.bad.revision)
  prove every outlook in all {
    every finding in outlook.findings { found.has(finding) }
  }

  found
}

// Returns an outlook for each benchmark, in the order that the machine first timed them.
pub fn outlooks(list: Revisions, past: History, policy: Policy) -> List<Outlook> {
  claim every outlook in result {
    every finding in outlook.findings { finding.is_justified(list, past, policy) }
  }

  claim every benchmark, series in past.benchmarks {
    any outlook in result {
      covers_each_step(
        outlook.findings,
        list,
        past,
        benchmark,
        series,
        slowdowns.points_of(series),
        policy,
      )
    }
  }

  var found = List<Outlook>()
  for benchmark, _ in past.benchmarks { found.push(Outlook.of(list, past, benchmark, policy)) }
  found
}

fn Outlook.of(list: Revisions, past: History, benchmark: Text, policy: Policy) -> Outlook {
  require past.benchmarks.has(benchmark)
  claim every finding in result.findings { finding.is_justified(list, past, policy) }
  claim past.benchmarks.get(benchmark) is some(series)
    and covers_each_step(
      result.findings,
      list,
      past,
      benchmark,
      series,
      slowdowns.points_of(series),
      policy,
    )

  series = past.benchmarks[benchmark]
  trend = Trend.of(series, policy)
  points = trend.points
  prove every slowdown in trend.slowdowns { slowdown.is_from(series) }
  narrowest = trend.slowdowns.map(slowdown => judge(list, past, benchmark, slowdown, policy))
  var found = narrowest.map(finding => widen(list, past, points, finding, narrowest, policy))
  prove covers_each_step(narrowest, list, past, benchmark, series, points, policy)
  prove covers_each_step(found, list, past, benchmark, series, points, policy)

  // Neighbors may have been widened to the same range.
  found.dedup()
  prove covers_each_step(found, list, past, benchmark, series, points, policy)
  Outlook { benchmark, findings: found, hunches: hunches.of(series, trend, past, policy) }
}

fn judge(
  list: Revisions,
  past: History,
  benchmark: Text,
  slowdown: Slowdown,
  policy: Policy,
) -> Finding {
  spec good = slowdown.good.revision
  spec bad = slowdown.bad.revision
  proved require past.benchmarks.get(benchmark) is some(series) and slowdown.is_from(series)
  claim result.benchmark == benchmark and result.slowdown == slowdown
  claim result.is_justified(list, past, policy)
  claim if is_on_record(list, past.benchmarks[benchmark], good, bad, policy)
      and slowdown.between.is_empty() {
    result.status is :culprit or any point in slowdown.weak_witnesses {
      limits.is_noisy_with_turn_left(point, past, policy)
    }
  }

  series = past.benchmarks[benchmark]
  status = evidence.assess(list, past, series, slowdown, policy)
  prove if status is :culprit { is_guilty(list, past.taken, benchmark, good, bad, policy) } by {
    blame.readings_show_guilt(list, past, benchmark, good, bad, policy)
  }

  Finding { benchmark, slowdown, status }
}
