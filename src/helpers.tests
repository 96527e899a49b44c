// Builds listings, turns and histories for the other tests. The machine is "m", and the benchmark
// "sort".
import ./history { Failure, History, Turn }
import ./hunches { Hunch }
import ./policy { Policy }
import ./revisions { Revision, Revisions }
import ./slowdowns { Trend }
import ./timings { Samples, Timing }

pub fn numbers(first: Int, last: Int) -> List<Int> {
  List.filled_by(last - first + 1, at => first + at)
}

// A revision whose title is "" has just its number.
pub fn titled_listing(listed: [Int], title_of: fn(Int) -> Text) -> Text {
  listed.map(number => "{number} {title_of(number)}".trim() + "\n").join("")
}

pub fn listing_of(listed: [Int], marked: [Int] = []) -> Text {
  titled_listing(listed, number => if marked.has(number) { "[docs]" } else { "" })
}

pub fn revisions_up_to(newest: Revision) -> Revisions {
  var list = Revisions()
  _ = list.merge(listing_of(numbers(0, newest)))
  list
}

pub fn with_marks(newest: Revision, marked: [Int]) -> Revisions {
  var list = Revisions(["[docs]"])
  _ = list.merge(listing_of(numbers(0, newest), marked))
  list
}

pub fn measured(revision: Revision, benchmarks: [(Text, Samples)]) -> Turn {
  Turn { machine: "m", revision, outcome: :measured(Map.of_pairs(benchmarks)) }
}

pub fn sampled(revision: Revision, samples: Samples) -> Turn {
  measured(revision, [("sort", samples)])
}

pub fn timed(revision: Revision, time: Timing) -> Turn { sampled(revision, [time, time, time]) }

// One run of the three takes 30% longer.
pub fn unsteady(revision: Revision, time: Timing) -> Turn {
  sampled(revision, [time, time * 13 / 10, time])
}

pub fn broken(revision: Revision) -> Turn {
  Turn { machine: "m", revision, outcome: :failed(Failure { kind: :build, detail: "exit code 2" }) }
}

// Adds a benchmark that every revision has, and that never changes.
pub fn with_old_benchmark(take turn: Turn) -> Turn {
  if edit turn.outcome is :measured(benchmarks) { benchmarks["old"] = [50, 50, 50] }
  turn
}

pub fn without_sort(revision: Revision) -> Turn { with_old_benchmark(measured(revision, [])) }

pub fn history_of(turns: [Turn]) -> History {
  var past = History("m")
  for turn in turns { past.add(turn) }
  past
}

pub fn hunches_in(past: History, policy: Policy = Policy {}) -> List<Hunch> {
  series = past.benchmarks["sort"]
  hunches.of(series, Trend.of(series, policy), past, policy)
}
