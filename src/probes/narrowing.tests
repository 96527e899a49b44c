import ../helpers { broken, history_of, measured, sampled, timed, unsteady, with_marks }
import ../history { Turn }

fn probe_after(turns: [Turn], marked: [Int] = []) -> Revision? {
  past = history_of(turns)
  points = slowdowns.points_of(past.benchmarks["sort"])
  [slowdown] = slowdowns.find(points, Policy {}) else panic("one slowdown")
  next(with_marks(100, marked), past, slowdown, Policy {})
}

test "a probe halves the range, until its ends are neighbors" {
  ends = [timed(0, 100), timed(100, 120)]
  expect probe_after(ends) == 50
  expect probe_after(ends + [timed(50, 100)]) == 75
  expect probe_after(ends + [timed(50, 120)]) == 25
  expect probe_after(ends + [timed(1, 120)]) is none
}

test "a probe keeps clear of revisions that won't build" {
  expect probe_after([timed(0, 100), timed(100, 120), broken(50)]) == 25
  expect probe_after([timed(0, 100), timed(100, 120), broken(50), broken(25)]) == 75
}

test "a broken revision gets one more try, once nothing else is left" {
  turns = [timed(0, 100), timed(3, 120), broken(1)]
  expect probe_after(turns) == 2
  expect probe_after(turns + [broken(2)]) == 2
  expect probe_after(turns + [broken(2), broken(2)]) == 1
  expect probe_after(turns + [broken(2), broken(1), broken(2)]) is none
}

test "a revision that lacks the benchmark gets one more try too" {
  lacking = measured(1, [("hash", [40, 40, 40])])
  turns = [timed(0, 100), timed(3, 120), lacking]
  expect probe_after(turns) == 2
  expect probe_after(turns + [timed(2, 120)]) == 1
  expect probe_after(turns + [timed(2, 120), each(lacking, broken(1))]) is none
}

test "second tries halve the range too, as after an outage that failed all of it" {
  outage = List.filled_by(99, at => broken(at + 1))
  expect probe_after(outage + [timed(0, 100), timed(100, 120)]) == 50
}

test "a gradual slowdown is narrowed from its ends" {
  turns = [timed(0, 100), timed(10, 102), timed(90, 104), timed(100, 106)]
  expect probe_after(turns) == 5
  expect probe_after(turns + [timed(1, 102)]) == 95
  expect probe_after(turns + [timed(1, 102), timed(99, 104)]) is none
}

test "noisy revisions are searched between just if their extremes are a slowdown apart" {
  ends = [timed(0, 1000), timed(100, 1090), sampled(1, [1020, 1020, 1045])]
  expect probe_after(ends + [sampled(99, [1045, 1045, 1071])]) == 99
  expect probe_after(ends + [sampled(99, [1045, 1045, 1072])]) == 50
}

test "the noise that both ends of a range have doesn't count towards that" {
  turns = [sampled(0, [1000, 1000, 1030]), sampled(1, [1040, 1040, 1070])]
  noisy_end = sampled(100, [1120, 1120, 1155])
  expect probe_after(turns + [noisy_end, sampled(99, [1080, 1080, 1122])]) == 1
  expect probe_after(turns + [noisy_end, sampled(99, [1080, 1080, 1123])]) == 50
  expect probe_after(turns + [timed(100, 1120), sampled(99, [1080, 1080, 1122])]) == 50
}

test "steady revisions are searched between too, if their extremes are a slowdown apart" {
  turns = [timed(0, 1000), sampled(1, [1000, 1000, 1010]), timed(100, 1060)]
  expect probe_after(turns + [sampled(99, [1050, 1060, 1060])]) == 50
}

test "a noisy revision between two steady ones that are close starts no search" {
  turns = [timed(0, 100), timed(1, 102), unsteady(30, 102), timed(99, 104), timed(100, 106)]
  expect probe_after(turns) == 30
}

test "a noisy revision is stepped around" {
  noisy = [1, 99].map(revision => sampled(revision, [100, 110, 120]))
  expect probe_after([timed(0, 100), timed(100, 120)] + noisy) == 50
}

test "a noisy revision in a range gets three turns in all, before a broken one's second try" {
  turns = [timed(0, 100), timed(3, 120), broken(2), unsteady(1, 100)]
  expect probe_after(turns) == 1
  expect probe_after(turns + [unsteady(1, 100)]) == 1
  expect probe_after(turns + [unsteady(1, 100), each(unsteady(1, 100), broken(1))]) == 2
  expect probe_after(turns + [timed(1, 100)]) == 2
}

test "a steady turn in a slow spell doesn't settle a noisy revision" {
  expect probe_after([timed(0, 100), timed(2, 120), unsteady(1, 100), timed(1, 150)]) == 1
}

test "repeats halve a range that's all noise" {
  spell = List.filled_by(99, at => unsteady(at + 1, 100))
  expect probe_after(spell + [timed(0, 100), timed(100, 120)]) == 50
}

test "a noisy revision in the middle of a gradual slowdown is measured again" {
  expect probe_after([timed(0, 100), timed(1, 103), unsteady(2, 100), timed(3, 103), timed(4, 106)])
    == 2
}

test "halving takes the middle of the revisions that aren't skipped" {
  expect probe_after([timed(0, 100), timed(10, 120)], marked: [4, 5, 6, 7, 8, 9]) == 2

  gradual = [timed(0, 100), timed(4, 102), timed(6, 104), timed(10, 106)]
  expect probe_after(gradual, marked: [2, 3]) == 1
  expect probe_after(gradual, marked: [1, 2, 3, 8, 9]) == 7
}

test "a skipped revision in a range comes after every repeat and second try" {
  turns = [timed(0, 100), timed(4, 120), broken(2)]
  expect probe_after(turns + [unsteady(1, 100)], marked: [3]) == 1
  expect probe_after(turns + [timed(1, 100)], marked: [3]) == 2
  expect probe_after(turns + [timed(1, 100), broken(2)], marked: [3]) == 3
}

test "of the skipped revisions, the predecessor is first, and the rest are halved if need be" {
  marked = [1, 2, 3, 4, 5, 6, 7, 8]
  ends = [timed(0, 100), timed(9, 120)]
  expect probe_after(ends, marked) == 8
  expect probe_after(ends + [timed(8, 100)], marked) is none
  expect probe_after(ends + [each(timed(8, 120), broken(8))], marked) == 4
}
