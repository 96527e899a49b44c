// Slowdowns that are spread over several revisions.
import ../helpers { measured, revisions_up_to, sampled, timed }
import ../history { Turn }
import ../revisions { Revisions }
import ../timings { Samples }
import ./lab { Batch, Lab, Length, Wobble, follow_library, wobbly }

// read and write rise by 4.5% twice, and their runs vary by 2.5%. sort doubles at r900.
fn slightly_noisy(revision: Int) -> Turn {
  low = 1000 + 45 * [200, 800].count(rise => rise <= revision)
  noisy: Samples = [low, low + 25, low]
  sort: Samples = List.filled(3, if revision < 900 { 1000 } else { 2000 })
  measured(revision, [("read", noisy), ("write", noisy), ("sort", sort)])
}

// From r200 to r800, the time rises this many times by the same amount, and by `percent` in all.
type Rises = Int where 4 <= it <= 600
type Growth = Int where 12 <= it <= 16
data Slope { rises: Rises, percent: Growth }

fn Slope.time_at(self, revision: Int) -> Int {
  risen = (revision - 200).clamp(0, 600) * @rises / 600
  100_000 + 1000 * @percent * risen / @rises
}

type Permille = Int where 0 <= it <= 60

// In tenths of a percent. Many are near the threshold, and any two are well beyond it.
type Climb = Int where 40 <= it <= 55

test "a gradual slowdown in a slightly noisy benchmark is halved, and holds up no other" {
  list = revisions_up_to(1000)
  var lab = Lab {}
  while lab.step(list, (revision, _) => slightly_noisy(revision)) {
    expect lab.past.turn_count <= 150
  }

  expect lab.results(list)
    == [(199, 800, :range(none)), (199, 800, :range(none)), (899, 900, :culprit)]
}

test "a gradual slowdown is halved, whatever its shape and however much its runs vary" (
  slope: Slope,
  spread: Permille,
) {
  list = revisions_up_to(1000)
  var lab = Lab {}
  lab.work_until_idle(list, (revision, _) => {
    low = slope.time_at(revision)
    sampled(revision, [low, low + low * spread / 1000, low])
  })

  results = lab.results(list)
  expect results.all(((_, _, status)) => status is :range(none))
  expect lab.past.turn_count <= 150 * results.size
}

test "a gradual slowdown that one lucky turn only just shows is confirmed over a wider range" {
  var lab = Lab {}, list = Revisions()
  _ = list.merge("1\n2\n3\n4\n")
  lab.work_until_idle(list, (revision, turn) => {
    timed(revision, if turn == 1 { 1000 } else { [1002, 1025, 1051, 1070][revision - 1] })
  })

  expect lab.past.turns_on(1)[0] == 1 and lab.results(list) == [(1, 4, :range(none))]
}

test "a rise of 10% whose runs vary by 0.2% ends in a range, whatever the seed" {
  newest = each(100, 1000)
  list = revisions_up_to(newest)
  for seed in 1..=40 {
    var lab = Lab {}, state = seed
    lab.work_until_idle(list, (revision, _) => {
      sampled(revision, List.filled_by(3, _ => {
        state = (state * 1103515245 + 12345) % 2147483648
        100_000 + revision * 10_000 / newest + state / 65536 % 200
      }))
    })

    expect lab.results(list) is [(_, _, :range(none))]
  }
}

test "a lasting gradual slowdown ends in an alert, however the turns wobble" (
  climbs: [(Climb, Length); 2],
  wobbles: [Wobble; 23],
  arriving_per_turn: Batch,
) {
  var times: List<Int> = List.filled(5, 100_000)
  for (climb, length) in climbs {
    from = times[times.size - 1]
    for step in 1..=length { times.push(from + from * climb * step / length / 1000) }
  }

  times.grow_to(31, times[times.size - 1])
  lab = follow_library(arriving_per_turn, (revision, turn) => {
    wobbly(revision, times[revision], wobbles, turn)
  })

  // Noise can pass for the recovery of a step that's right at the threshold, as README.md says.
  list = revisions_up_to(30)
  expect lab.has_alert(list) or lab.results(list).any(((_, _, status)) => status is :culprit)
}
