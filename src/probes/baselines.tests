import ../helpers {
  broken, history_of, measured, timed, unsteady, with_marks, with_old_benchmark, without_sort,
}
import ../history { Turn }
import ./fresh_work

fn baseline_after(turns: [Turn], marked: [Int] = []) -> Revision? {
  next(with_marks(9, marked), history_of(turns), Policy {})
}

test "the baseline is the oldest revision that isn't skipped and builds" {
  list = with_marks(9, [0, 2])
  expect next(list, history_of([]), Policy {}) == 1
  turns = [broken(0), broken(1)]
  expect next(list, history_of(turns), Policy {}) == 3
  expect next(list, history_of(turns + [timed(3, 100)]), Policy {}) == 1
  expect next(list, history_of(turns + [timed(3, 100), broken(1)]), Policy {}) is none
}

test "a marked revision that has been measured is an ordinary newest one or baseline" {
  list = with_marks(9, [0, 9])
  past = history_of([timed(0, 100), timed(9, 100)])
  expect fresh_work.next(list, past) is none and next(list, past, Policy {}) == 0
}

test "the baseline is the oldest revision that builds" {
  expect baseline_after([timed(9, 100)]) == 0
  expect baseline_after([broken(0)]) == 1
  expect baseline_after([broken(0), broken(0), timed(1, 100)]) is none
}

test "revisions before the baseline get a second try, oldest first, until one builds" {
  turns = [broken(0), broken(1), timed(2, 100)]
  expect baseline_after(turns) == 0
  expect baseline_after(turns + [broken(0)]) == 1
  expect baseline_after(turns + [timed(0, 100)]) is none
}

test "the baseline is due again when the number of turns has doubled" {
  turns = [timed(9, 100), timed(0, 100), timed(8, 100)]
  expect baseline_after(turns) is none
  expect baseline_after(turns[..] + [timed(7, 100)]) == 0
}

test "a baseline with any noisy benchmark is due again, until it's steady or has had three turns" {
  noisy_hash = measured(0, [("sort", [100, 100, 100]), ("hash", [40, 40, 52])])
  expect baseline_after([noisy_hash]) == 0
  expect baseline_after([noisy_hash, noisy_hash]) == 0
  expect baseline_after([noisy_hash, noisy_hash, noisy_hash]) is none
  expect baseline_after([noisy_hash, broken(0), broken(0)]) is none
  expect baseline_after([unsteady(0, 100), timed(0, 100)]) is none
}

// r0 lacks sort, and has had the last two turns, so it isn't due itself.
fn own_baseline_after(turns: [Turn], marked: [Int] = []) -> Revision? {
  baseline_after(turns + [without_sort(0), without_sort(0)], marked)
}

test "a newer benchmark's start is found by halving, around the failures" {
  expect own_baseline_after([timed(9, 100)]) == 5
  expect own_baseline_after([timed(9, 100), timed(5, 100)]) == 3
  expect own_baseline_after([timed(9, 100), without_sort(5)]) == 7
  expect own_baseline_after([timed(9, 100), broken(5), broken(3)]) == 7
}

test "what stands before a benchmark's start gets a second try, once nothing else is left" {
  turns = [without_sort(3), without_sort(6), broken(8)]
  expect own_baseline_after(turns + [timed(9, 100)]) == 7
  tried = turns[..] + [without_sort(7), timed(9, 100)]
  expect own_baseline_after(tried) == 8
  expect own_baseline_after(tried + [broken(8)]) == 7
  expect own_baseline_after(tried + [broken(8), timed(7, 100)]) == 6
  expect own_baseline_after(tried + [broken(8), each(without_sort(7), broken(7))]) is none
}

test "a benchmark that the newest measured revision lacks isn't traced back" {
  expect own_baseline_after([timed(8, 100), without_sort(9)]) is none
  expect own_baseline_after([timed(8, 100), broken(9)]) == 4
}

test "a benchmark's own baseline gets three turns for its noise, and none for another's" {
  noisy = unsteady(1, 100)
  expect own_baseline_after([timed(9, 100), timed(5, 100), noisy]) == 1
  expect own_baseline_after([timed(9, 100), noisy, noisy]) == 1
  expect own_baseline_after([timed(9, 100), noisy, noisy, each(noisy, broken(1))]) is none

  noisy_old = measured(1, [("sort", [100, 100, 100]), ("old", [50, 50, 65])])
  expect own_baseline_after([with_old_benchmark(timed(9, 100)), timed(5, 100), noisy_old]) is none
}

test "a benchmark's own baseline is due again when the number of turns has doubled" {
  turns = [timed(9, 100), timed(5, 100), timed(1, 100)]
  expect own_baseline_after(turns) is none
  expect own_baseline_after(turns + [timed(9, 100)]) == 1
}

test "halving for a benchmark's start takes the middle of the revisions that aren't skipped" {
  expect own_baseline_after([timed(9, 100)], marked: [1, 2, 3, 4, 5]) == 7
}

test "skipped revisions right before a benchmark's start are tried last, in case one added it" {
  marked = [5, 6, 7, 8]
  expect own_baseline_after([without_sort(4), timed(9, 100)], marked) == 4
  turns = [without_sort(4), without_sort(4), timed(9, 100)]
  expect own_baseline_after(turns, marked) == 8
  expect own_baseline_after(turns + [timed(8, 100)], marked) == 6
}
