// Helpers that play a machine against a made-up library whose true culprits are known.
import ../evidence { Status }
import ../findings
import ../helpers {
  broken, history_of, listing_of, measured, numbers, sampled, timed, with_old_benchmark,
}
import ../history { History, Turn }
import ../planner { next_job }
import ../policy { Policy }
import ../regressions
import ../revisions { Revisions }
import ../schedule { Schedule }

pub data Lab { line: Schedule = Schedule(4), past: History = history_of([]) }

// `measure` gets the revision and the turn's number. Returns false if there was nothing to do.
pub fn Lab.step(edit self, list: Revisions, measure: fn(Int, Int) -> Turn) -> Bool {
  job = next_job(edit @line, list, @past, Policy {}) else return false
  expect @line.open.size < 2 or @line.open[0].lead.subject != @line.open[1].lead.subject
  @past.add(measure(job.revision(), @past.turn_count))
  true
}

pub fn Lab.work_until_idle(edit self, list: Revisions, measure: fn(Int, Int) -> Turn) {
  while @step(list, measure) { expect @past.turn_count < 2000 }
}

// Returns the ends and the status of each finding.
pub fn Lab.results(self, list: Revisions) -> List<(Int, Int, Status)> {
  findings.of(list, @past, Policy {})
    .map(each => (each.slowdown.good.revision, each.slowdown.bad.revision, each.status))
}

// Each culprit adds far more than the threshold.
pub fn time_at(revision: Int, culprits: [Int]) -> Int {
  100 + 30 * Set.of(culprits).count(culprit => culprit <= revision)
}

pub type Number = Int where 1 <= it <= 30
pub type Batch = Int where 1 <= it <= 30

pub fn times_with(culprits: Set<Number>) -> List<Int> {
  steps = culprits.keys().first_items(8).sorted()
  List.filled_by(31, revision => time_at(revision, steps))
}

// Works while revisions 0 to 30 arrive, and then until there's nothing left to do.
pub fn follow_library(
  arriving_per_turn: Batch,
  measure: fn(Int, Int) -> Turn,
  marked: [Int] = [],
) -> Lab {
  var lab = Lab {}, list = Revisions(["[docs]"])
  for newest in 0..31 {
    _ = list.merge(listing_of([newest], marked))
    if newest % arriving_per_turn == 0 { _ = lab.step(list, measure) }
  }

  lab.work_until_idle(list, measure)
  lab
}

pub fn true_results(times: [Int], unbuildable: Set<Number>) -> List<(Int, Int, Status)> {
  var expected = List<(Int, Int, Status)>(), good = 0
  for bad in 1..=30 {
    if unbuildable.has(bad) { continue }
    if times[bad] > times[good] {
      expected.push((good, bad, if bad == good + 1 { :culprit } else { :range(none) }))
    }

    good = bad
  }

  expected
}

pub fn turn_for(revision: Int, times: [Int], unbuildable: Set<Number>) -> Turn {
  if unbuildable.any(each => each == revision) { return broken(revision) }
  timed(revision, times[revision])
}

pub type Delay = Int where 0 <= it <= 60
pub type Spread = Int where 4 <= it <= 60

// In percent, what a disturbance adds to every run, and how much more to one or two of the three.
pub data Disturbance { delay: Delay, spread: Spread, slows_most_runs: Bool }

pub fn disturbed(revision: Int, time: Int, noise: Disturbance) -> Turn {
  low = time * (100 + noise.delay) / 100
  high = low * (100 + noise.spread) / 100
  sampled(revision, [low, if noise.slows_most_runs { high } else { low }, high])
}

pub type Level = Int where 0 <= it <= 8

// Each revision in `starts` adds a benchmark.
pub fn growing_suite(revision: Int, starts: [Int]) -> Turn {
  added = numbers(0, starts.size - 1).filter(number => starts[number] <= revision)
  with_old_benchmark(measured(revision, added.map(number => ("b{number}", [100, 100, 100]))))
}

pub fn marked_by(marks: [Bool; 29]) -> List<Int> {
  numbers(1, 29).filter(revision => marks[revision - 1])
}

// In tenths of a percent, what a turn adds to the true time. The default policy is for up to 1%.
pub type Wobble = Int where 0 <= it <= 10

pub fn wobbly(revision: Int, time: Int, wobbles: [Wobble], turn: Int) -> Turn {
  timed(revision, time + time * wobbles[turn % wobbles.size] / 1000)
}

pub fn Lab.has_alert(self, list: Revisions) -> Bool {
  regressions.of(list, @past, Policy {}).any(regression => regression.verdict is not :unconfirmed)
}

pub type Length = Int where 1 <= it <= 10
