// A regression is a slowdown in the report that hasn't recovered.
import ./findings { Finding }
import ./history { History }
import ./policy { Policy }
import ./report
import ./revisions { Revision, Revisions }
import ./scope { Scope }
import ./slowdowns
import ./store { Journal }

// Two confirmed slowdowns have the same verdict line just when these are equal.
pub type Verdict = culprit(Revision) | range(after: Revision, up_to: Revision) | unconfirmed

// `verdict_line` and `change` are in the report's words.
pub data Regression { scope: Scope, verdict: Verdict, verdict_line: Text, change: Text }

pub fn load(state: Path, machine: Str, policy: Policy) -> List<Regression> {
  // A running sentry saves a revision before any turn on it, so the turns are read first.
  journal = Journal.load(state, machine)
  of(store.load_revisions(state), journal.past, policy)
}

// Returns one machine's regressions, in order of benchmark name.
pub fn of(list: Revisions, past: History, policy: Policy) -> List<Regression> {
  var found = List<Regression>()
  for benchmark, group in findings.of(list, past, policy).group_by(finding => finding.benchmark) {
    points = slowdowns.points_of(past.benchmarks[benchmark])
    for finding in group {
      if finding.status is :possible(_) or finding.slowdown.has_recovered(points, policy) {
        continue
      }

      found.push(Regression {
        scope: Scope.of(past.machine, list, finding),
        verdict: Verdict.of(finding),
        verdict_line: report.verdict(list, finding),
        change: report.change(finding.slowdown),
      })
    }
  }

  found.sort_by(regression => regression.scope.benchmark[..])
  found
}

fn Verdict.of(finding: Finding) -> Verdict {
  match finding.status {
    :culprit => :culprit(finding.slowdown.bad.revision)
    :range => :range(finding.slowdown.good.revision, finding.slowdown.bad.revision)
    else => :unconfirmed
  }
}
