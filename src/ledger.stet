// A record of the slowdowns that have been dealt with in one way: accepted, or announced.
import ./revisions { Revision }
import ./scope { Scope }

// An acceptance's note is its reason, and an announcement's is the verdict that its notice gave.
pub data Entry { scope: Scope, note: Text }

pub type Ledger {
  pub readonly entries: List<Entry>,  // oldest first
  by_benchmark: Map<Text, List<Entry>>,
}
  claim every entry in @entries {
    @by_benchmark.get(entry.scope.benchmark) is some(group) and group.has(entry)
  }
  claim every _, group in @by_benchmark {
    every entry in group { @entries.has(entry) }
  }

pub spec fn Ledger.has_entry_for(self, slowdown: Scope) -> Bool {
  any entry in @entries { slowdown.lies_within(entry.scope) }
}

pub fn Ledger.new(entries: [Entry]) -> Ledger {
  Ledger { entries, by_benchmark: entries.group_by(entry => entry.scope.benchmark) }
}

// Returns the note of the latest entry that covers the slowdown.
pub fn Ledger.note_on(self, slowdown: Scope) -> Str? {
  claim (result is not none) == @has_entry_for(slowdown)
  claim if result is some(note) {
    any entry in @entries { slowdown.lies_within(entry.scope) and entry.note == note }
  }

  candidates = try @by_benchmark.get(slowdown.benchmark)
  (try candidates.last_where(entry => entry.scope.covers(slowdown))).note
}

pub fn Ledger.covers(self, slowdown: Scope) -> Bool {
  claim result == @has_entry_for(slowdown)

  @note_on(slowdown) is not none
}

pub fn Ledger.without_suspect(self, revision: Revision) -> List<Entry> {
  claim result == @entries.filter(entry => not entry.scope.suspects.has(revision))

  @entries.filter(entry => not entry.scope.has_suspect(revision))
}
