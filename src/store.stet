// The state folder. It has revisions.txt, the ledgers, and machines/NAME/ with a file for each
// finished turn. Each file is saved whole or not at all, so a crash leaves nothing to repair.
import error
import io
import json { Json }
import ./history { History, Turn }
import ./ledger { Entry, Ledger, Row }
import ./policy { Positive }
import ./revisions { Marker, Revision, Revisions }
import ./schedule { Schedule }

// Keeps a second sentry out for as long as the result is held.
pub fn lock(state: Path) -> io.Lock {
  io.make_folders(state)
  io.lock("{state}/lock", 0s) catch io.Error { reason: :busy, .. } {
    fail error.other("another sentry is using {state.display()}")
  }
}

pub fn check_exists(state: Path) {
  if not io.exists(state) { fail error.other("there's no folder {state.display()}") }
}

pub fn load_revisions(state: Path, markers: [Marker]) -> Revisions {
  path: Path = "{state}/revisions.txt"
  var list = Revisions(markers)
  listing = io.read_text(path) catch io.Error { reason: :missing, .. } { return list }
  _ = list.merge(listing) catch e { fail error.other("{path.display()}: {e}") }
  list
}

pub fn save_revisions(state: Path, list: Revisions) {
  io.save("{state}/revisions.txt", list.listing())
}

// One machine's history, and the folder that it's saved in.
pub type Journal {
  pub readonly past: History,
  saved_line: Schedule? = none,
  folder: Path,
  last_number: Int,
}

// With `skips_failures`, the history leaves out the turns that failed, as if they were never taken.
pub fn Journal.load(state: Path, machine: Str, skips_failures: Bool = false) -> Journal {
  claim if succeeds { result.past.machine == machine }

  // A turn that can't be read, or has another machine's timings, is never passed over in silence.
  claim if succeeds {
    io.read never failed and json.decode_saved never failed and History.add never failed
  }

  var journal = Journal {
    past: History(machine),
    folder: turns_folder(state, machine),
    last_number: 0,
  }

  for (number, name) in turn_files(journal.folder).sorted() {
    path: Path = "{journal.folder}/{name}"
    saved = io.read(path)
    turn = json.decode_saved<Turn>(saved) catch e { fail error.other("{path.display()}: {e}") }
    journal.last_number = number
    journal.saved_line = turn.line
    if skips_failures and turn.outcome is :failed(_) { continue }
    journal.past.add(turn) catch e { fail error.other("{path.display()}: {e}") }
  }

  journal
}

// What the state folder has on one machine, for code that may read it beside a running sentry.
pub data Snapshot { journal: Journal, list: Revisions }

pub fn Snapshot.load(state: Path, machine: Str, markers: [Marker]) -> Snapshot {
  claim if succeeds { result.journal.past.machine == machine }

  // A running sentry saves a revision before any turn on it, so the turns are read first.
  journal = Journal.load(state, machine)
  Snapshot { journal, list: load_revisions(state, markers) }
}

pub fn count_turns(state: Path, machine: Str) -> Size {
  turn_files(turns_folder(state, machine)).size
}

fn turns_folder(state: Path, machine: Str) -> Path { "{state}/machines/{machine}" }

// Returns each turn's number and name. Other names, as of interrupted saves, are passed over.
fn turn_files(folder: Path) -> List<(Int, Text)> {
  names = io.list_names(folder) catch io.Error { reason: :missing, .. } { return [] }
  names.filter_map(name => (try turn_number(name), copy name))
}

fn turn_number(name: Str) -> Int? { (try name.strip_suffix(".json")).parse_digits(10) }

// Returns the line that the last turn left, or an empty one if the limit has changed since.
pub fn Journal.line(self, max_wait: Positive) -> Schedule {
  claim result.max_wait == max_wait
  claim if @saved_line is some(saved) and saved.max_wait == max_wait { result == saved }

  if @saved_line is some(saved) and saved.max_wait == max_wait { saved } else { Schedule(max_wait) }
}

pub fn Journal.record(edit self, turn: Turn) {
  claim @past.machine == old @past.machine
  claim if succeeds {
    identical(@past.taken, old @past.taken + [turn]) and @saved_line == turn.line
  }

  claim if succeeds {
    any io.save(_, saved, durable) returned _ { durable and saved == json.encode(turn) }
  }

  @past.add(turn)
  @saved_line = turn.line
  @last_number = @last_number.checked_add(1) else fail error.other("no turn numbers are left")
  io.make_folders(@folder)
  io.save("{@folder}/{@last_number.zero_pad(8)}.json", json.encode(turn))
}

pub table LedgerFile | file_name: Str {
  accepted           | "accepted.json"
  announced          | "announced.json"
}

data SavedLedger { revisions: Set<Revision>, rows: List<Row> }

SavedLedger is Json {
  is_saved = true
  version = 2
  fn upgrade(take old: SavedLedgerV1) -> SavedLedger { SavedLedger.of(Ledger.of(old.entries)) }
}

// Each entry listed all of its suspects. Entry and Scope are part of this format.
data SavedLedgerV1 { entries: List<Entry> }

SavedLedgerV1 is Json

fn SavedLedger.of(ledger: Ledger) -> SavedLedger {
  SavedLedger { revisions: ledger.revisions, rows: ledger.rows }
}

pub fn load_ledger(state: Path, file: LedgerFile) -> Ledger {
  path: Path = "{state}/{file.file_name}"
  saved = io.read(path) catch io.Error { reason: :missing, .. } { return Ledger.of([]) }
  decode_ledger(path, saved)
}

pub data RowCounts { before: Size, after: Size }

// Saves the ledger that `change` returns. Commands take turns at this, so none undoes another's
// change.
pub fn change_ledger<E>(
  state: Path,
  file: LedgerFile,
  change: readonly fn(Ledger) -> Ledger fails E,
) -> RowCounts {
  path: Path = "{state}/{file.file_name}"
  var counts = RowCounts { before: 0, after: 0 }
  io.update(path, contents => {
    current = decode_ledger(path, contents)
    changed = change(current)
    counts = RowCounts { before: current.rows.size, after: changed.rows.size }
    encode_ledger(changed)
  })

  counts
}

// Saves a ledger again in today's format, if it has a file.
pub fn upgrade_ledger(state: Path, file: LedgerFile) {
  claim never uses files except [files.read, io.update]
  claim io.update.calls.size <= 1

  path: Path = "{state}/{file.file_name}"
  if not io.exists(path) { return }
  io.update(path, contents => {
    // It saves just what it read.
    claim if succeeds and contents is some(saved) {
      json.decode_saved<SavedLedger>(saved) returns read and result == json.encode(read).bytes
    }

    encode_ledger(decode_ledger(path, contents))
  })
}

// With no file, the ledger is empty.
fn decode_ledger(path: Path, contents: [u8]?) -> Ledger {
  saved = contents else return Ledger.of([])
  decoded = json.decode_saved<SavedLedger>(saved) catch e {
    fail error.other("{path.display()}: {e}")
  }

  Ledger(decoded.revisions, decoded.rows)
}

fn encode_ledger(ledger: Ledger) -> List<u8> { json.encode(SavedLedger.of(ledger)).into_bytes() }
