// All that one machine has measured. Everything else that the sentry knows is worked out from this.
import json { Json }
import ./revisions { Revision }
import ./schedule { Schedule }
import ./timings { Band, Samples }

pub table FailureKind | description: Str {
  build               | "won't build"
  measure             | "couldn't be measured"
  hang                | "hung"
}

pub data Failure { kind: FailureKind, detail: Text }
pub type Outcome = measured(Map<Text, Samples>) | failed(Failure)

pub data Turn {
  machine: Text,
  revision: Revision,
  outcome: Outcome,
  // The work that was left waiting, and for how long. A restart carries on from here.
  line: Schedule? = none,
}

pub Turn is Json { is_saved = true }

// One benchmark's result in one turn. A machine's turns are numbered from 0.
pub data Reading { turn: Size, runs: Size, band: Band }

// One benchmark's readings of each revision, oldest first.
pub type Series = Map<Revision, List<Reading>>

pub type History {
  pub readonly machine: Text,
  pub readonly turn_count: Size = 0,
  pub readonly benchmarks: Map<Text, Series> = Map(),
  // The revisions that have had a turn that ended in timings.
  pub readonly measured: Set<Revision> = Set(),
  // The latest failure of each revision that has had one.
  pub readonly failures: Map<Revision, Failure> = Map(),
  turns: Map<Revision, List<Size>> = Map(),
}

pub data OtherMachine { name: Text }

pub OtherMachine is Shown {
  fn text(self) -> LogLine { "it was measured on another machine, {@name}" }
}

pub fn History.new(machine: Str) -> History { History { machine } }

// This is the only way in for a timing, and every comparison is made within one History.
pub fn History.add(edit self, turn: Turn) {
  claim fails == (turn.machine != old @machine)
  claim if fails { identical(self, old self) }
  claim @machine == old @machine

  if turn.machine != @machine { fail OtherMachine { name: turn.machine } }
  match turn.outcome {
    :measured(benchmarks) => {
      @measured.add(turn.revision)
      for name, samples in benchmarks {
        reading = Reading { turn: @turn_count, runs: samples.size, band: Band.of(samples) }
        @benchmarks.get_or_insert(name, Map()).get_or_insert(turn.revision, []).push(reading)
      }
    }
    :failed(failure) => @failures[turn.revision] = failure
  }

  @turns.get_or_insert(turn.revision, []).push(@turn_count)
  @turn_count += 1
}

// Returns the turns that were spent on a revision, however they ended, oldest first.
pub fn History.turns_on(self, revision: Revision) -> [Size] {
  if @turns.get(revision) is some(turns) { turns } else { [] }
}
