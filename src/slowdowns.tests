import ./helpers { history_of, sampled, timed }
import ./history { Turn }

fn slowdowns_after(turns: [Turn]) -> List<Slowdown> {
  find(points_of(history_of(turns).benchmarks["sort"]), Policy {})
}

fn ranges_after(turns: [Turn]) -> List<(Int, Int)> {
  slowdowns_after(turns).map(slowdown => (slowdown.good.revision, slowdown.bad.revision))
}

// Revision n takes `times[n]`.
fn ranges(times: [Int]) -> List<(Int, Int)> {
  ranges_after(List.filled_by(times.size, revision => timed(revision, times[revision])))
}

test "each step up is found, and a step down isn't" {
  expect ranges([100, 100, 120, 120, 90, 90, 110, 130]) == [(1, 2), (5, 6), (6, 7)]
  expect ranges([100]) == [] and ranges([100, 105, 100, 105]) == []
}

test "a blip isn't a slowdown" { expect ranges([100, 150, 100]) == [] }

test "small steps that add up are a slowdown" {
  expect ranges([100, 100, 102, 104, 106, 106]) == [(1, 4)]
}

test "one lucky revision and two unlucky ones aren't a gradual slowdown" {
  expect ranges([100, 97, 100, 100, 102, 102, 100]) == []

  // Until a later one is measured, nothing shows that it was luck.
  expect ranges([100, 97, 100, 100, 102, 102]) == [(1, 4)]
}

test "a gradual slowdown is still found if it wavers on the way up" {
  expect ranges([100, 103, 106, 106, 104, 107, 108]) == [(0, 5)]
}

test "the order of the turns doesn't matter" {
  expect ranges_after([timed(90, 120), timed(0, 100), timed(45, 100)]) == [(45, 90)]
}

test "a revision that was slow only once isn't slow" {
  expect ranges_after([timed(0, 100), timed(9, 150), timed(9, 100)]) == []
  expect ranges_after([timed(0, 100), timed(9, 100), timed(9, 150)]) == []
}

test "a noisy revision is neither fast nor slow" {
  expect ranges_after([timed(0, 100), sampled(5, [100, 120, 120]), timed(9, 120)]) == [(0, 9)]
}

fn has_first_recovered(turns: [Turn]) -> Bool {
  points = points_of(history_of(turns).benchmarks["sort"])
  find(points, Policy {})[0].has_recovered(points, Policy {})
}

test "a slowdown that was mended is still found, and has recovered" {
  turns = [timed(0, 100), timed(1, 120), timed(2, 120)]
  expect not has_first_recovered(turns)
  expect has_first_recovered(turns + [timed(3, 101)])
}

test "a mend hasn't lasted if a revision between the two that showed it turns out to be slow" {
  turns = [timed(0, 100), timed(1, 120), timed(2, 120), timed(3, 100), timed(8, 100), timed(9, 130)]
  expect has_first_recovered(turns)
  expect not has_first_recovered(turns + [timed(5, 120)])
}

test "whether a slowdown lasts goes by the typical run of the later revisions" {
  step = [timed(0, 100), timed(1, 120)]
  expect ranges_after(step + [sampled(2, [100, 100, 130])]) == []
  expect ranges_after(step + [sampled(2, [100, 130, 130])]) == [(0, 1)]

  gradual = [timed(0, 100), timed(1, 103), timed(2, 106), timed(3, 106)]
  expect ranges_after(gradual + [sampled(4, [100, 100, 130])]) == []
  expect ranges_after(gradual + [sampled(4, [100, 130, 130])]) == [(0, 2)]
}

type Level = Int where 0 <= it <= 6

test "matches a search of every pair" (levels: List<Level>) {
  times = [100] + levels.map(level => 100 + 2 * level)
  var expected = List<(Int, Int)>(), floor = 0
  for bad in 0..times.size {
    for good in reverse floor..bad {
      lasting = if good == bad - 1 { times[bad..].first_items(2) } else { times[bad..] }
      if lasting.all(time => time * 100 > times[good] * 105) {
        expected.push((good, bad))
        floor = bad
        break
      }
    }
  }

  expect ranges(times) == expected
}
