// The searches for culprits and baselines on a quiet machine, and the turns that they take.
import ../helpers { numbers, revisions_up_to, timed }
import ./lab {
  Batch, Lab, Number, follow_library, growing_suite, marked_by, time_at, times_with, true_results,
  turn_for,
}

test "one culprit among 1,024 revisions takes at most 17 turns" {
  culprit = each(1, 2, 333, 512, 1023, 1024)
  list = revisions_up_to(1024)
  var lab = Lab {}
  lab.work_until_idle(list, (revision, _) => timed(revision, time_at(revision, [culprit])))
  expect lab.results(list) == [(culprit - 1, culprit, :culprit)]

  // The newest twice, the baseline three times, ten halvings and two confirmations.
  expect lab.past.turn_count <= 17
}

test "every slowdown ends at the narrowest range that builds" (
  culprits: Set<Number>,
  unbuildable: Set<Number>,
  arriving_per_turn: Batch,
) {
  times = times_with(culprits)
  lab = follow_library(arriving_per_turn, (revision, _) => turn_for(revision, times, unbuildable))
  expect lab.results(revisions_up_to(30)) == true_results(times, unbuildable)
}

test "benchmarks that were added together among 1,024 revisions share at most 16 turns" {
  added = each(1, 2, 333, 512, 1023, 1024)
  list = revisions_up_to(1024)
  var lab = Lab {}
  lab.work_until_idle(list, (revision, _) => growing_suite(revision, List.filled(20, added)))
  expect lab.past.measured.has(added) and lab.results(list).is_empty()

  // The newest, the oldest three times, ten halvings, a second try and a repeat of the start.
  expect lab.past.turn_count <= 16
}

test "the work comes to an end even if every revision adds a benchmark" {
  starts = numbers(1, 40)
  var lab = Lab {}
  lab.work_until_idle(revisions_up_to(40), (revision, _) => growing_suite(revision, starts))
  expect lab.past.measured.size == 41
}

test "if no marked revision is a culprit, the only ones measured are culprits' predecessors" (
  marks: [Bool; 29],
  culprits: Set<Number>,
  arriving_per_turn: Batch,
) {
  times = times_with(culprits)
  marked = marked_by(marks).filter(revision => times[revision] == times[revision - 1])
  lab = follow_library(arriving_per_turn, (revision, _) => timed(revision, times[revision]), marked)
  for revision in marked {
    expect lab.past.measured.has(revision) == (times[revision + 1] > times[revision])
  }
}
