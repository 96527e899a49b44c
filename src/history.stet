// All that one machine has measured. Everything else that the sentry knows is worked out from this.
import json { Json }
import ./revisions { Revision }
import ./schedule { Schedule }
import ./timings { Band, Samples }

pub table FailureKind | description: Str {
  build               | "won't build"
  measure             | "couldn't be measured"
  hang                | "hung"
}

pub data Failure { kind: FailureKind, detail: Text }
pub type Outcome = measured(Map<Text, Samples>) | failed(Failure)

pub data Turn {
  machine: Text,
  revision: Revision,
  outcome: Outcome,
  // The work that was left waiting, and for how long. A restart carries on from here.
  line: Schedule? = none,
}

pub Turn is Json { is_saved = true }

// One benchmark's result in one turn. A machine's turns are numbered from 0.
pub data Reading { turn: Size, runs: Size, band: Band }

// One benchmark's readings of each revision, oldest first.
pub type Series = Map<Revision, List<Reading>>

pub type History {
  pub readonly machine: Text,
  pub readonly turn_count: Size = 0,
  pub readonly benchmarks: Map<Text, Series> = Map(),
  // The revisions that have had a turn that ended in timings.
  pub readonly measured: Set<Revision> = Set(),
  // The latest failure of each revision that has had one.
  pub readonly failures: Map<Revision, Failure> = Map(),
  turns: Map<Revision, List<Size>> = Map(),
  // The turns as they were given to `add`, for claims to be about.
  pub readonly taken: ProofOnly<List<Turn>> = proof_only([]),
}
  // Every turn was taken on this machine.
  claim every turn in @taken { turn.machine == @machine }
  claim @turn_count == @taken.size

  // Each reading has the number, the count of runs and the middle half of a turn that was taken.
  claim every name: Text {
    every revision: Revision {
      every reading in readings_in(@benchmarks, name, revision) {
        reading.is_from(@taken, name, revision)
      }
    }
  }

  // No turn is left out of the readings, and none is there twice.
  claim every number, turn in @taken {
    every name: Text {
      turn.samples(name) is none
        or any reading in readings_in(@benchmarks, name, turn.revision) { reading.turn == number }
    }
  }

  claim every name: Text {
    every revision: Revision { is_oldest_first(readings_in(@benchmarks, name, revision)) }
  }

  // The limits on tries and repeats count the turns that were really taken.
  claim every revision: Revision {
    (@turns.get(revision)?.size else 0) == @taken.count(turn => turn.revision == revision)
  }

  claim every number, turn in @taken {
    @turns.get(turn.revision) is some(turns) and turns.last() is some(last) and number <= last
  }

  claim every _, turns in @turns {
    every number in turns { number < @turn_count }
  }

  claim every revision: Revision {
    @measured.has(revision)
      == any turn in @taken { turn.revision == revision and turn.outcome is :measured(_) }
  }

  claim every revision: Revision {
    @measured.has(revision) or @failures.get(revision) == latest_failure(@taken, revision)
  }

// How the revision's latest turn failed, if it did.
spec fn latest_failure(taken: [Turn], revision: Revision) -> Failure? {
  latest = try taken.last_where(turn => turn.revision == revision)
  if latest.outcome is :failed(failure) { failure } else { none }
}

pub spec fn Turn.samples(self, name: Text) -> Samples? {
  if @outcome is :measured(benchmarks) { benchmarks.get(name) } else { none }
}

pub spec fn Reading.is_from(self, taken: [Turn], name: Text, revision: Revision) -> Bool {
  taken.get(@turn) is some(turn)
    and turn.revision == revision
    and turn.samples(name) is some(samples)
    and @sums_up(samples)
}

spec fn Reading.sums_up(self, samples: Samples) -> Bool {
  @runs == samples.size and @band.is_middle_half_of(samples)
}

pub spec fn readings_in(
  benchmarks: Map<Text, Series>,
  name: Text,
  revision: Revision,
) -> [Reading] {
  series = benchmarks.get(name) else return []
  if series.get(revision) is some(readings) { readings } else { [] }
}

pub spec fn is_oldest_first(readings: [Reading]) -> Bool {
  every at, reading in readings {
    every before in 0..at { readings[before].turn < reading.turn }
  }
}

pub data OtherMachine { name: Text }

pub OtherMachine is Shown {
  fn text(self) -> LogLine { "it was measured on another machine, {@name}" }
}

pub fn History.new(machine: Str) -> History {
  claim result.machine == machine and result.taken.is_empty()

  History { machine }
}

// This is the only way in for a timing, and every comparison is made within one History.
pub fn History.add(edit self, turn: Turn) {
  claim fails == (turn.machine != old @machine)
  claim if fails { identical(self, old self) }
  claim @machine == old @machine
  claim if succeeds { identical(@taken, old @taken + [turn]) }

  if turn.machine != @machine { fail OtherMachine { name: turn.machine } }
  match turn.outcome {
    :measured(benchmarks) => {
      @measured.add(turn.revision)
      file_readings(edit @benchmarks, benchmarks, turn.revision, @turn_count)
    }
    :failed(failure) => @failures[turn.revision] = failure
  }

  @turns.get_or_insert(turn.revision, []).push(@turn_count)
  @turn_count += 1
  @taken = proof_only(@taken + [turn])
}

fn file_readings(
  edit benchmarks: Map<Text, Series>,
  measured: Map<Text, Samples>,
  revision: Revision,
  turn: Size,
) {
  claim every name: Text {
    every other: Revision {
      is_filed(
        readings_in(old benchmarks, name, other),
        readings_in(benchmarks, name, other),
        if other == revision { measured.get(name) } else { none },
        turn,
      )
    }
  }

  for name, samples in measured {
    invariant every each: Text {
      every other: Revision {
        is_filed(
          readings_in(old benchmarks, each, other),
          readings_in(benchmarks, each, other),
          if other == revision and not _rest.has(each) { measured.get(each) } else { none },
          turn,
        )
      }
    }

    reading = Reading { turn, runs: samples.size, band: Band.of(samples) }
    benchmarks.get_or_insert(name, Map()).get_or_insert(revision, []).push(reading)
  }
}

// `after` is `before`, with a reading of the samples at its end if there are any.
spec fn is_filed(before: [Reading], after: [Reading], measured: Samples?, turn: Size) -> Bool {
  samples = measured else return after == before
  after.last() is some(last)
    and after == before + [last]
    and last.turn == turn
    and last.sums_up(samples)
}

// Returns the turns that were spent on a revision, however they ended, oldest first.
pub fn History.turns_on(self, revision: Revision) -> [Size] {
  claim result.size == @taken.count(turn => turn.revision == revision)
  claim every number in result { number < @turn_count }
  claim every name: Text {
    every reading in readings_in(@benchmarks, name, revision) {
      result.last() is some(last) and reading.turn <= last
    }
  }

  if @turns.get(revision) is some(turns) { turns } else { [] }
}

// Returns the oldest and the newest revision that have been measured.
pub fn History.measured_span(self) -> (Revision, Revision)? {
  measured = @measured.keys()
  (try measured.min(), try measured.max())
}

// Returns the oldest revision that's newer than all the measured ones, and hung in its latest turn.
pub fn History.stuck_at(self) -> Revision? {
  claim if result is some(revision) { @is_stuck_at(revision) }
  claim every revision: Revision {
    if @is_stuck_at(revision) { result is some(oldest) and oldest <= revision }
  }

  newest_measured = @measured.keys().max() else -1
  prove every turn in @taken {
    turn.revision <= newest_measured or turn.outcome is :failed(_)
  }

  hung = @failures.keys()
    .filter(revision => revision > newest_measured and @failures[revision].kind is :hang)
  prove every revision in hung { not @measured.has(revision) }
  hung.min()
}

pub spec fn History.is_stuck_at(self, revision: Revision) -> Bool {
  latest_failure(@taken, revision) is some(failure)
    and failure.kind is :hang
    and every turn in @taken { turn.revision < revision or turn.outcome is :failed(_) }
}
