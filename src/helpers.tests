// Builds lists and histories for the other tests. The machine is "m", and the benchmark "sort".
import ./history { Failure, History, Turn }
import ./hunches { Hunch }
import ./policy { Policy }
import ./revisions { Revision, Revisions }
import ./slowdowns { Trend }
import ./timings { Samples, Timing }

pub fn revisions_up_to(newest: Revision) -> Revisions {
  var list = Revisions()
  _ = list.merge(List.filled_by(newest + 1, number => "{number}\n").join(""))
  list
}

pub fn with_marks(newest: Revision, marked: [Int]) -> Revisions {
  var list = Revisions(["[docs]"])
  _ = list.merge(List.filled_by(newest + 1, number => listed_line(number, marked)).join(""))
  list
}

pub fn listed_line(number: Int, marked: [Int]) -> Text {
  if marked.has(number) { "{number} [docs]\n" } else { "{number}\n" }
}

pub fn sampled(revision: Revision, samples: Samples) -> Turn {
  Turn { machine: "m", revision, outcome: :measured(Map.of_pairs([("sort", samples)])) }
}

pub fn timed(revision: Revision, time: Timing) -> Turn { sampled(revision, [time, time, time]) }

// One run of the three takes 30% longer.
pub fn unsteady(revision: Revision, time: Timing) -> Turn {
  sampled(revision, [time, time * 13 / 10, time])
}

pub fn broken(revision: Revision) -> Turn {
  Turn { machine: "m", revision, outcome: :failed(Failure { kind: :build, detail: "exit code 2" }) }
}

// Adds a benchmark that every revision has, and that never changes.
pub fn with_old_benchmark(take turn: Turn) -> Turn {
  if edit turn.outcome is :measured(benchmarks) { benchmarks["old"] = [50, 50, 50] }
  turn
}

pub fn without_sort(revision: Revision) -> Turn {
  with_old_benchmark(Turn { machine: "m", revision, outcome: :measured(Map()) })
}

pub fn history_of(turns: [Turn]) -> History {
  var past = History("m")
  for turn in turns { past.add(turn) }
  past
}

pub fn hunches_in(past: History, policy: Policy = Policy {}) -> List<Hunch> {
  series = past.benchmarks["sort"]
  hunches.of(series, Trend.of(series, policy), past, policy)
}
