// How a machine's turns are shared out. The tests of what they find are in lab/.
import ./evidence { Status }
import ./helpers { history_of, hunches_in, measured, revisions_up_to, timed, unsteady }
import ./history { Turn }
import ./lab/lab { Disturbance, Lab, disturbed, follow_library, growing_suite, time_at }

fn three_slowdowns(revision: Int) -> Turn {
  culprits: List<(Text, Int)> = [("late", 11), ("early", 3), ("middle", 7)]
  measured(
    revision,
    culprits.map(((name, culprit)) => (name, List.filled(3, time_at(revision, [culprit])))),
  )
}

test "a flood of revisions doesn't stop an investigation, nor the other way round" {
  var lab = Lab {}, list = Revisions(), fresh_wait = 0
  for turn in 0..100 {
    for number in turn * 10..turn * 10 + 10 { _ = list.merge("{number}") }
    _ = lab.step(list, (revision, _) => timed(revision, time_at(revision, [3, 104, 105, 217])))
    fresh_wait = if lab.past.measured.has(turn * 10 + 9) { 0 } else { fresh_wait + 1 }
    expect fresh_wait <= 1
  }

  expect lab.results(list) == [3, 104, 105, 217].map(bad => (bad - 1, bad, Status.culprit))
  expect hunches_in(lab.past).is_empty()
}

test "repeats share the turns with a flood of revisions, like any investigation" {
  var lab = Lab {
    past: history_of([timed(2, 120), timed(0, 100), timed(2, 120), unsteady(1, 100)]),
  }

  for newest in 3..15 {
    _ = lab.step(revisions_up_to(newest), (revision, _) => {
      if revision == 1 {
        unsteady(1, 100)
      } else {
        timed(revision, if revision == 0 { 100 } else { 120 })
      }
    })
  }

  // Each of the two repeats waits its limit of four turns.
  expect lab.past.turns_on(1) == [3, 8, 13]
}

test "all the baselines share one place in line, and are found despite a flood of revisions" {
  starts = [3, 14, 15, 92]
  var lab = Lab {}, list = Revisions(), fresh_wait = 0
  for turn in 0..200 {
    for number in turn * 10..turn * 10 + 10 { _ = list.merge("{number}") }
    _ = lab.step(list, (revision, _) => growing_suite(revision, starts))
    fresh_wait = if lab.past.measured.has(turn * 10 + 9) { 0 } else { fresh_wait + 1 }
    expect fresh_wait <= 1 and lab.line.open.size <= 1
  }

  expect starts.all(start => lab.past.measured.has(start))
}

test "the queue opens oldest first, whichever benchmark was printed first" {
  list = revisions_up_to(12)
  var lab = Lab { line: Schedule(1) }, opened = List<Text>()
  for revision in [12, 12, 8, 4, 0] { lab.past.add(three_slowdowns(revision)) }
  while lab.step(list, (revision, _) => three_slowdowns(revision)) {
    if lab.line.open[0].lead.subject is :slowdown(benchmark, _, _) { opened.push(benchmark) }
  }

  opened.dedup()
  expect opened == ["early", "middle", "late"]
}

test "ranges that noise makes overlap don't give one slowdown both places in the line" {
  noises = [
    Disturbance { delay: 24, spread: 4, slows_most_runs: false },
    Disturbance { delay: 0, spread: 18, slows_most_runs: true },
    Disturbance { delay: 5, spread: 13, slows_most_runs: false },
  ]

  // `Lab.step` checks the line at each turn.
  lab = follow_library(1, (revision, turn) => {
    time = time_at(revision, [4, 10])
    disturbed(revision, time, noises.get(turn % 4) else return timed(revision, time))
  })

  expect lab.line.open.is_empty()
}
