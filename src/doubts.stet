// Finds the benchmarks whose baseline has stayed too noisy to tell whether they've slowed down.
import ./findings { Finding }
import ./history { History }
import ./policy { Policy }
import ./probes/limits
import ./revisions { Revision }
import ./slowdowns { Point }
import ./timings { exceeds }

pub data Doubt { benchmark: Text, baseline: Revision }

// Returns one machine's doubts, in order of name. There's none where a reported slowdown begins.
pub fn of(past: History, reported: [Finding], policy: Policy) -> List<Doubt> {
  claim every doubt in result { past.benchmarks.has(doubt.benchmark) }

  (oldest, newest) = past.measured_span() else return []
  starts = Set.of(reported.map(finding => (finding.benchmark, finding.slowdown.good.revision)))
  var found = List<Doubt>()
  for benchmark, series in past.benchmarks {
    has_baseline = series.has(oldest) or series.has(newest)
    if not has_baseline { continue }
    points = slowdowns.points_of(series)
    baseline = points[0].revision
    if may_hide_slowdown(points[0], points[1..], past, policy)
        and not starts.has((benchmark, baseline)) {
      found.push(Doubt { benchmark, baseline })
    }
  }

  found.sort_by(doubt => doubt.benchmark[..])
  found
}

// The baseline is noisy with no turns left, and every later point is slower than its faster runs.
fn may_hide_slowdown(baseline: Point, later: [Point], past: History, policy: Policy) -> Bool {
  not baseline.band.is_steady(policy)
    and not limits.is_noisy_with_turn_left(baseline, past, policy)
    and not later.is_empty()
    and later.all(point => exceeds(point.band.low, baseline.band.low, policy.slowdown_percent))
}
