import ./helpers { history_of, hunches_in, revisions_up_to, timed }
import ./history { Turn }

// Returns the ends and status of each finding, once revision n has had `times[n]` in three rounds.
// Before those, it took `luckiest[n]`.
fn after_rounds(luckiest: [Int], times: [Int], more: [Turn] = []) -> List<(Int, Int, Status)> {
  var turns = List.filled_by(times.size, revision => timed(revision, luckiest[revision]))
  for _ in 0..3 {
    for revision, time in times { turns.push(timed(revision, time)) }
  }

  past = history_of(turns + more)
  expect hunches_in(past).is_empty()
  of(revisions_up_to(100), past, Policy {})
    .map(each => (each.slowdown.good.revision, each.slowdown.bad.revision, each.status))
}

test "a range that stalls is widened just as far as its repeats fell short" {
  later = [1025, 1051, 1052, 1053, 1070]
  expect after_rounds([1000] + later, [1002] + later) == [(0, 4, :range(none))]
  expect after_rounds([1000] + later, [1019] + later) == [(0, 5, :range(none))]
  expect after_rounds([1000] + later, [1020] + later) == [(0, 2, :unreproduced)]
}

test "a range that stalls doesn't take in a later culprit" {
  later = [1025, 1051, 1300]
  expect after_rounds([1000] + later, [1002] + later) == [(0, 2, :unreproduced), (2, 3, :culprit)]
}

test "a step that stalls is widened to the rise before it, and is still tried again" {
  (luckiest, times) = ([1000, 1030, 1082], [1000, 1032, 1082])
  expect after_rounds(luckiest, times) == [(0, 2, :range(none))]
  expect after_rounds(luckiest, times, List.filled(5, timed(0, 1000))) == [(0, 2, :range(1))]
  expect after_rounds(luckiest, times, [timed(1, 1030), timed(2, 1082)]) == [(1, 2, :culprit)]
}

test "older timings don't widen a step if less than half of it came again" {
  expect after_rounds([900, 930, 1000], [900, 966, 1000]) == [(1, 2, :unreproduced)]
}

test "two steps in a row that both stall become one range" {
  expect after_rounds([1000, 1051, 1104], [1005, 1055, 1104]) is [(0, 2, :range(_))]
}
