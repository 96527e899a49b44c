// A regression is a slowdown in the report that hasn't recovered.
import ./findings { Finding }
import ./history { History }
import ./policy { Policy }
import ./report
import ./revisions { Revision, Revisions }
import ./scope { Scope }
import ./slowdowns { Point }

// Two confirmed slowdowns have the same verdict line just when these are equal.
pub type Verdict = culprit(Revision) | range(after: Revision, up_to: Revision) | unconfirmed

// `verdict_line` and `change` are in the report's words. It's settled if it wants no turn.
pub data Regression {
  scope: Scope,
  verdict: Verdict,
  is_settled: Bool,
  verdict_line: Text,
  change: Text,
}

// Returns one machine's regressions, in order of benchmark name.
pub fn of(list: Revisions, past: History, policy: Policy) -> List<Regression> {
  // Only a mend keeps a reported slowdown out.
  claim every finding in findings.of(list, past, policy) {
    finding.slowdown.is_recovered_in(
      slowdowns.points_of(past.benchmarks[finding.benchmark]),
      policy,
    ) or result.has(Regression.of(past.machine, list, finding))
  }

  var points = Map<Text, List<Point>>()
  for benchmark, series in past.benchmarks { points[benchmark] = slowdowns.points_of(series) }
  prove every benchmark, series in past.benchmarks {
    points.get(benchmark) == slowdowns.points_of(series)
  }

  unmended = findings.of(list, past, policy).filter(finding => {
    not finding.slowdown.has_recovered(points[finding.benchmark], policy)
  })

  prove every finding in findings.of(list, past, policy) {
    finding.slowdown.is_recovered_in(points[finding.benchmark], policy) or unmended.has(finding)
  }

  var found = unmended.map(finding => Regression.of(past.machine, list, finding))
  found.sort_by(regression => regression.scope.benchmark[..])
  prove every finding in unmended { found.has(Regression.of(past.machine, list, finding)) }
  found
}

fn Regression.of(machine: Str, list: Revisions, finding: Finding) -> Regression {
  Regression {
    scope: Scope.of(machine, list, finding),
    verdict: Verdict.of(finding),
    is_settled: finding.status.next_revision() is none,
    verdict_line: report.verdict(list, finding),
    change: report.change(finding.slowdown),
  }
}

fn Verdict.of(finding: Finding) -> Verdict {
  claim (result is :unconfirmed)
    == (finding.status is not :culprit and finding.status is not :range(_))

  match finding.status {
    :culprit => :culprit(finding.slowdown.bad.revision)
    :range(_) => :range(finding.slowdown.good.revision, finding.slowdown.bad.revision)
    else => :unconfirmed
  }
}
