import ./helpers {
  broken, history_of, revisions_up_to, sampled, timed, unsteady, with_marks, with_old_benchmark,
  without_sort,
}
import ./history { Turn }
import ./timings { Samples }

fn probe_after(turns: [Turn], marked: [Int] = []) -> Revision? {
  past = history_of(turns)
  points = slowdowns.points_of(past.benchmarks["sort"])
  [slowdown] = slowdowns.find(points, Policy {}) else panic("one slowdown")
  narrowing(with_marks(100, marked), past, slowdown, Policy {})
}

fn baseline_after(turns: [Turn], marked: [Int] = []) -> Revision? {
  baseline(with_marks(9, marked), history_of(turns), Policy {})
}

test "fresh work is the newest revision, or the newest that may build" {
  list = revisions_up_to(9)
  expect fresh(list, history_of([timed(2, 100)])) == 9
  expect fresh(list, history_of([timed(2, 100), broken(9)])) == 8
  expect fresh(list, history_of([timed(8, 100), broken(9)])) == 9
  expect fresh(list, history_of([timed(8, 100), broken(9), broken(9)])) is none
  expect fresh(list, history_of([timed(9, 100)])) is none
  expect fresh(Revisions(), history_of([])) is none
}

test "second tries at fresh work begin with the newest" {
  turns = [timed(7, 100), broken(9), broken(8)]
  expect fresh(revisions_up_to(9), history_of(turns)) == 9
  expect fresh(revisions_up_to(9), history_of(turns + [broken(9)])) == 8
}

test "fresh work passes over the skipped revisions, even for a second try" {
  list = with_marks(9, [6, 8, 9])
  turns = [timed(4, 100), broken(9)]
  expect fresh(list, history_of(turns)) == 7
  expect fresh(list, history_of(turns + [timed(7, 100)])) is none
  expect fresh(list, history_of(turns + [broken(7)])) == 5
  expect fresh(list, history_of(turns + [broken(7), timed(5, 100)])) == 7
  expect fresh(list, history_of(turns + [broken(7), timed(5, 100), broken(7)])) is none
}

test "the baseline is the oldest revision that isn't skipped and builds" {
  list = with_marks(9, [0, 2])
  expect baseline(list, history_of([]), Policy {}) == 1
  turns = [broken(0), broken(1)]
  expect baseline(list, history_of(turns), Policy {}) == 3
  expect baseline(list, history_of(turns + [timed(3, 100)]), Policy {}) == 1
  expect baseline(list, history_of(turns + [timed(3, 100), broken(1)]), Policy {}) is none
}

test "a marked revision that has been measured is an ordinary newest one or baseline" {
  list = with_marks(9, [0, 9])
  past = history_of([timed(0, 100), timed(9, 100)])
  expect fresh(list, past) is none and baseline(list, past, Policy {}) == 0
}

test "the baseline is the oldest revision that builds" {
  expect baseline_after([timed(9, 100)]) == 0
  expect baseline_after([broken(0)]) == 1
  expect baseline_after([broken(0), broken(0), timed(1, 100)]) is none
}

test "revisions before the baseline get a second try, oldest first, until one builds" {
  turns = [broken(0), broken(1), timed(2, 100)]
  expect baseline_after(turns) == 0
  expect baseline_after(turns + [broken(0)]) == 1
  expect baseline_after(turns + [timed(0, 100)]) is none
}

test "the baseline is due again when the number of turns has doubled" {
  turns = [timed(9, 100), timed(0, 100), timed(8, 100)]
  expect baseline_after(turns) is none
  expect baseline_after(turns[..] + [timed(7, 100)]) == 0
}

test "a baseline with any noisy benchmark is due again, until it's steady or has had three turns" {
  benchmarks = Map<Text, Samples>.of_pairs([("sort", [100, 100, 100]), ("hash", [40, 40, 52])])
  noisy_hash = Turn { machine: "m", revision: 0, outcome: :measured(benchmarks) }
  expect baseline_after([noisy_hash]) == 0
  expect baseline_after([noisy_hash, noisy_hash]) == 0
  expect baseline_after([noisy_hash, noisy_hash, noisy_hash]) is none
  expect baseline_after([noisy_hash, broken(0), broken(0)]) is none
  expect baseline_after([unsteady(0, 100), timed(0, 100)]) is none
}

// r0 lacks sort, and has had the last two turns, so it isn't due itself.
fn own_baseline_after(turns: [Turn], marked: [Int] = []) -> Revision? {
  baseline_after(turns + [without_sort(0), without_sort(0)], marked)
}

test "a newer benchmark's start is found by halving, around the failures" {
  expect own_baseline_after([timed(9, 100)]) == 5
  expect own_baseline_after([timed(9, 100), timed(5, 100)]) == 3
  expect own_baseline_after([timed(9, 100), without_sort(5)]) == 7
  expect own_baseline_after([timed(9, 100), broken(5), broken(3)]) == 7
}

test "what stands before a benchmark's start gets a second try, once nothing else is left" {
  turns = [without_sort(3), without_sort(6), broken(8)]
  expect own_baseline_after(turns + [timed(9, 100)]) == 7
  tried = turns[..] + [without_sort(7), timed(9, 100)]
  expect own_baseline_after(tried) == 8
  expect own_baseline_after(tried + [broken(8)]) == 7
  expect own_baseline_after(tried + [broken(8), timed(7, 100)]) == 6
  expect own_baseline_after(tried + [broken(8), each(without_sort(7), broken(7))]) is none
}

test "a benchmark that the newest measured revision lacks isn't traced back" {
  expect own_baseline_after([timed(8, 100), without_sort(9)]) is none
  expect own_baseline_after([timed(8, 100), broken(9)]) == 4
}

test "a benchmark's own baseline gets three turns for its noise, and none for another's" {
  noisy = unsteady(1, 100)
  expect own_baseline_after([timed(9, 100), timed(5, 100), noisy]) == 1
  expect own_baseline_after([timed(9, 100), noisy, noisy]) == 1
  expect own_baseline_after([timed(9, 100), noisy, noisy, each(noisy, broken(1))]) is none

  benchmarks = Map<Text, Samples>.of_pairs([("sort", [100, 100, 100]), ("old", [50, 50, 65])])
  noisy_old = Turn { machine: "m", revision: 1, outcome: :measured(benchmarks) }
  expect own_baseline_after([with_old_benchmark(timed(9, 100)), timed(5, 100), noisy_old]) is none
}

test "a benchmark's own baseline is due again when the number of turns has doubled" {
  turns = [timed(9, 100), timed(5, 100), timed(1, 100)]
  expect own_baseline_after(turns) is none
  expect own_baseline_after(turns + [timed(9, 100)]) == 1
}

test "a probe halves the range, until its ends are neighbors" {
  ends = [timed(0, 100), timed(100, 120)]
  expect probe_after(ends) == 50
  expect probe_after(ends + [timed(50, 100)]) == 75
  expect probe_after(ends + [timed(50, 120)]) == 25
  expect probe_after(ends + [timed(1, 120)]) is none
}

test "a probe keeps clear of revisions that won't build" {
  expect probe_after([timed(0, 100), timed(100, 120), broken(50)]) == 25
  expect probe_after([timed(0, 100), timed(100, 120), broken(50), broken(25)]) == 75
}

test "a broken revision gets one more try, once nothing else is left" {
  turns = [timed(0, 100), timed(3, 120), broken(1)]
  expect probe_after(turns) == 2
  expect probe_after(turns + [broken(2)]) == 2
  expect probe_after(turns + [broken(2), broken(2)]) == 1
  expect probe_after(turns + [broken(2), broken(1), broken(2)]) is none
}

test "a revision that lacks the benchmark gets one more try too" {
  only_hash = Map<Text, Samples>.of_pairs([("hash", [40, 40, 40])])
  lacking = Turn { machine: "m", revision: 1, outcome: :measured(only_hash) }
  turns = [timed(0, 100), timed(3, 120), lacking]
  expect probe_after(turns) == 2
  expect probe_after(turns + [timed(2, 120)]) == 1
  expect probe_after(turns + [timed(2, 120), each(lacking, broken(1))]) is none
}

test "second tries halve the range too, as after an outage that failed all of it" {
  outage = List.filled_by(99, at => broken(at + 1))
  expect probe_after(outage + [timed(0, 100), timed(100, 120)]) == 50
}

test "a gradual slowdown is narrowed from its ends" {
  turns = [timed(0, 100), timed(10, 102), timed(90, 104), timed(100, 106)]
  expect probe_after(turns) == 5
  expect probe_after(turns + [timed(1, 102)]) == 95
  expect probe_after(turns + [timed(1, 102), timed(99, 104)]) is none
}

test "noisy revisions are searched between just if their extremes are a slowdown apart" {
  ends = [timed(0, 1000), timed(100, 1090), sampled(1, [1020, 1020, 1045])]
  expect probe_after(ends + [sampled(99, [1045, 1045, 1071])]) == 99
  expect probe_after(ends + [sampled(99, [1045, 1045, 1072])]) == 50
}

test "the noise that both ends of a range have doesn't count towards that" {
  turns = [sampled(0, [1000, 1000, 1030]), sampled(1, [1040, 1040, 1070])]
  noisy_end = sampled(100, [1120, 1120, 1155])
  expect probe_after(turns + [noisy_end, sampled(99, [1080, 1080, 1122])]) == 1
  expect probe_after(turns + [noisy_end, sampled(99, [1080, 1080, 1123])]) == 50
  expect probe_after(turns + [timed(100, 1120), sampled(99, [1080, 1080, 1122])]) == 50
}

test "steady revisions are searched between too, if their extremes are a slowdown apart" {
  turns = [timed(0, 1000), sampled(1, [1000, 1000, 1010]), timed(100, 1060)]
  expect probe_after(turns + [sampled(99, [1050, 1060, 1060])]) == 50
}

test "a noisy revision between two steady ones that are close starts no search" {
  turns = [timed(0, 100), timed(1, 102), unsteady(30, 102), timed(99, 104), timed(100, 106)]
  expect probe_after(turns) == 30
}

test "a noisy revision is stepped around" {
  noisy = [1, 99].map(revision => sampled(revision, [100, 110, 120]))
  expect probe_after([timed(0, 100), timed(100, 120)] + noisy) == 50
}

test "a noisy revision in a range gets three turns in all, before a broken one's second try" {
  turns = [timed(0, 100), timed(3, 120), broken(2), unsteady(1, 100)]
  expect probe_after(turns) == 1
  expect probe_after(turns + [unsteady(1, 100)]) == 1
  expect probe_after(turns + [unsteady(1, 100), each(unsteady(1, 100), broken(1))]) == 2
  expect probe_after(turns + [timed(1, 100)]) == 2
}

test "a steady turn in a slow spell doesn't settle a noisy revision" {
  expect probe_after([timed(0, 100), timed(2, 120), unsteady(1, 100), timed(1, 150)]) == 1
}

test "repeats halve a range that's all noise" {
  spell = List.filled_by(99, at => unsteady(at + 1, 100))
  expect probe_after(spell + [timed(0, 100), timed(100, 120)]) == 50
}

test "a noisy revision in the middle of a gradual slowdown is measured again" {
  expect probe_after([timed(0, 100), timed(1, 103), unsteady(2, 100), timed(3, 103), timed(4, 106)])
    == 2
}

test "halving takes the middle of the revisions that aren't skipped" {
  expect probe_after([timed(0, 100), timed(10, 120)], marked: [4, 5, 6, 7, 8, 9]) == 2
  expect own_baseline_after([timed(9, 100)], marked: [1, 2, 3, 4, 5]) == 7

  gradual = [timed(0, 100), timed(4, 102), timed(6, 104), timed(10, 106)]
  expect probe_after(gradual, marked: [2, 3]) == 1
  expect probe_after(gradual, marked: [1, 2, 3, 8, 9]) == 7
}

test "a skipped revision in a range comes after every repeat and second try" {
  turns = [timed(0, 100), timed(4, 120), broken(2)]
  expect probe_after(turns + [unsteady(1, 100)], marked: [3]) == 1
  expect probe_after(turns + [timed(1, 100)], marked: [3]) == 2
  expect probe_after(turns + [timed(1, 100), broken(2)], marked: [3]) == 3
}

test "of the skipped revisions, the predecessor is first, and the rest are halved if need be" {
  marked = [1, 2, 3, 4, 5, 6, 7, 8]
  ends = [timed(0, 100), timed(9, 120)]
  expect probe_after(ends, marked) == 8
  expect probe_after(ends + [timed(8, 100)], marked) is none
  expect probe_after(ends + [each(timed(8, 120), broken(8))], marked) == 4
}

test "skipped revisions right before a benchmark's start are tried last, in case one added it" {
  marked = [5, 6, 7, 8]
  expect own_baseline_after([without_sort(4), timed(9, 100)], marked) == 4
  turns = [without_sort(4), without_sort(4), timed(9, 100)]
  expect own_baseline_after(turns, marked) == 8
  expect own_baseline_after(turns + [timed(8, 100)], marked) == 6
}
