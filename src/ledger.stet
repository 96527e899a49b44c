// A record of the slowdowns that have been dealt with in one way: accepted, or announced.
import ./revisions { Revision }
import ./scope { Scope }

// A slowdown to add to a ledger, which keeps it as a Row. An acceptance's note is its reason, and
// an announcement's is the verdict that its notice gave.
//
// This is also how version 1 of the ledger files saved it, so its fields can't change unless
// `store.SavedLedgerV1` first gets a copy of them.
pub data Entry { scope: Scope, note: Text }

// A slowdown in a ledger, and in today's ledger files. Wide ranges share many thousands of
// suspects, so the ledger has each one just once, and a row's are those from `first` to `last`.
pub data Row {
  machine: Text,
  benchmark: Text,
  first: Revision,
  last: Revision,
  // These aren't its suspects, since they weren't listed when it was made.
  omitted: Set<Revision>,
  note: Text,
}

fn Row.spans(self, revision: Revision) -> Bool { @first <= revision <= @last }

pub type Ledger {
  pub readonly revisions: Set<Revision>,
  pub readonly rows: List<Row>,  // oldest first
  by_benchmark: Map<Text, List<Row>>,
}
  claim every row in @rows {
    @by_benchmark.get(row.benchmark) is some(group) and group.has(row)
  }
  claim every _, group in @by_benchmark {
    every row in group { @rows.has(row) }
  }

pub fn Ledger.new(take revisions: Set<Revision>, rows: [Row]) -> Ledger {
  claim identical(result.revisions, old revisions) and identical(result.rows, rows)

  Ledger { revisions, rows, by_benchmark: rows.group_by(row => row.benchmark) }
}

pub fn Ledger.of(entries: [Entry]) -> Ledger { Ledger(Set(), []).plus(entries) }

pub fn Ledger.has_suspect(self, row: Row, revision: Revision) -> Bool {
  row.spans(revision) and @revisions.has(revision) and not row.omitted.has(revision)
}

pub spec fn Ledger.has_row_for(self, slowdown: Scope) -> Bool {
  any row in @rows { @is_row_for(row, slowdown) }
}

spec fn Ledger.is_row_for(self, row: Row, slowdown: Scope) -> Bool {
  row.machine == slowdown.machine
    and row.benchmark == slowdown.benchmark
    and every revision in slowdown.suspects { @has_suspect(row, revision) }
}

pub fn Ledger.plus(self, added: [Entry]) -> Ledger {
  claim result.rows.size == @rows.size + added.size

  // A new row has just the suspects that it was given.
  claim every at, entry in added {
    result.rows.get(@rows.size + at) is some(row)
      and row.is_labeled(entry.scope.machine, entry.scope.benchmark, entry.note)
      and every revision: Revision {
        result.has_suspect(row, revision) == entry.scope.suspects.has(revision)
      }
  }

  // No earlier one gains or loses any.
  claim every at, before in @rows {
    result.rows.get(at) is some(row)
      and row.is_labeled(before.machine, before.benchmark, before.note)
      and every revision: Revision {
        result.has_suspect(row, revision) == @has_suspect(before, revision)
      }
  }

  var unseen = Set<Revision>()
  for at, entry in added {
    invariant every revision in unseen { not @revisions.has(revision) }
    invariant every done in added[..at] {
      every revision in done.scope.suspects { @revisions.has(revision) or unseen.has(revision) }
    }

    unseen.extend(entry.scope.suspects.filter(revision => not @revisions.has(revision)))
  }

  revisions = @revisions.union(unseen)
  rows = @rows.map(row => row.omitting(unseen)) + added.map(entry => Row.of(entry, revisions))
  Ledger(revisions, rows)
}

spec fn Row.is_labeled(self, machine: Text, benchmark: Text, note: Text) -> Bool {
  @machine == machine and @benchmark == benchmark and @note == note
}

fn Row.of(entry: Entry, revisions: Set<Revision>) -> Row {
  claim result.is_labeled(entry.scope.machine, entry.scope.benchmark, entry.note)
  claim every revision in revisions {
    (result.spans(revision) and not result.omitted.has(revision))
      == entry.scope.suspects.has(revision)
  }

  scope = entry.scope
  (first, last) = (scope.suspects[0], scope.slow_end())
  omitted =
    revisions.filter(revision => first <= revision <= last and not scope.has_suspect(revision))
  Row { machine: scope.machine, benchmark: scope.benchmark, first, last, omitted, note: entry.note }
}

fn Row.omitting(self, unseen: Set<Revision>) -> Row {
  claim result.is_labeled(@machine, @benchmark, @note)
    and result.first == @first
    and result.last == @last
  claim every revision: Revision {
    result.omitted.has(revision)
      == (@omitted.has(revision) or (unseen.has(revision) and @spans(revision)))
  }

  Row { ..self, omitted: @omitted.union(unseen.filter(revision => @spans(revision))) }
}

// Returns the note of the latest row that covers the slowdown.
pub fn Ledger.note_on(self, slowdown: Scope) -> Str? {
  claim (result is not none) == @has_row_for(slowdown)
  claim if result is some(note) {
    any row in @rows { @is_row_for(row, slowdown) and row.note == note }
  }

  candidates = try @by_benchmark.get(slowdown.benchmark)
  latest = try candidates.last_where(row => {
    row.machine == slowdown.machine
      and row.benchmark == slowdown.benchmark
      and slowdown.suspects.all(revision => @has_suspect(row, revision))
  })

  latest.note
}

pub fn Ledger.covers(self, slowdown: Scope) -> Bool {
  claim result == @has_row_for(slowdown)

  @note_on(slowdown) is not none
}

pub fn Ledger.without_suspect(self, revision: Revision) -> Ledger {
  claim result.revisions == @revisions
  claim result.rows == @rows.filter(row => not @has_suspect(row, revision))

  Ledger(@revisions, @rows.filter(row => not @has_suspect(row, revision)))
}
