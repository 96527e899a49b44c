// Where a slowdown lies: on which machine, in which benchmark and among which revisions.
import ./findings { Finding }
import ./revisions { Revision, Revisions }

// The listed revisions after a slowdown's fast end, up to its slow end.
pub type Suspects = List<Revision> where not it.is_empty() and it.is_sorted()

// Version 1 of the ledger files saved this inside each `ledger.Entry`, so neither it nor Suspects
// can change unless `store.SavedLedgerV1` first gets a copy of them.
pub data Scope { machine: Text, benchmark: Text, suspects: Suspects }

pub fn Scope.of(machine: Str, list: Revisions, finding: Finding) -> Scope {
  claim result.machine == machine and result.benchmark == finding.benchmark
  claim every revision: Revision {
    result.suspects.has(revision)
      == (revision == finding.slowdown.bad.revision
        or (list.numbers.has(revision) and finding.slowdown.encloses(revision)))
  }

  (good, bad) = (finding.slowdown.good.revision, finding.slowdown.bad.revision)
  Scope { machine, benchmark: finding.benchmark, suspects: list.between(good, bad) + [bad] }
}

pub fn Scope.slow_end(self) -> Revision { @suspects[@suspects.size - 1] }

// A gradual slowdown can have many thousands of suspects.
pub fn Scope.has_suspect(self, revision: Revision) -> Bool {
  claim result == @suspects.has(revision)

  @suspects.get(@suspects.partition_point(suspect => suspect < revision)) == revision
}
