// Where a slowdown lies: on which machine, in which benchmark and among which revisions.
import ./findings { Finding }
import ./revisions { Revision, Revisions }

// The listed revisions after a slowdown's fast end, up to its slow end.
pub type Suspects = List<Revision> where not it.is_empty() and it.is_sorted()

pub data Scope { machine: Text, benchmark: Text, suspects: Suspects }

pub fn Scope.of(machine: Str, list: Revisions, finding: Finding) -> Scope {
  (good, bad) = (finding.slowdown.good.revision, finding.slowdown.bad.revision)
  Scope { machine, benchmark: finding.benchmark, suspects: list.between(good, bad) + [bad] }
}

pub fn Scope.slow_end(self) -> Revision { @suspects[@suspects.size - 1] }
