// Noise and slowness that go on for many turns.
import ../findings
import ../helpers { broken, measured, revisions_up_to, sampled, timed }
import ../history { Turn }
import ../policy { Policy }
import ../revisions { Revisions }
import ../timings { Samples }
import ./lab {
  Batch, Disturbance, Lab, Length, Level, Number, Wobble, disturbed, follow_library, time_at,
  times_with, wobbly,
}

// The machine takes half as long again for `length` turns from `start`.
fn in_spell(revision: Int, turn: Int, culprits: [Int], start: Int, length: Int) -> Turn {
  time = time_at(revision, culprits)
  timed(revision, if start <= turn < start + length { time * 3 / 2 } else { time })
}

// In steps of 3%: how far a turn's faster runs are above the usual time, and its slowest above
// those.
data Jitter { offset: Level, spread: Level }

type Step = Int where 6 <= it <= 30
type Percentage = Int where 0 <= it <= 30

test "no slow spell gets an innocent revision blamed, at any time" {
  for culprit in [1, 7, 12, 16, 99] {
    for start in 0..12 {
      for length in [1, 2, 3, 4, 5, 7, 10, 9999] {
        var lab = Lab {}, list = revisions_up_to(16)
        for turn in 0..60 {
          if turn % 5 == 4 { _ = list.merge("{list.numbers.size}") }
          _ = lab.step(list, (revision, at) => in_spell(revision, at, [culprit], start, length))
          expect lab.results(list).all(((_, bad, status)) => status != :culprit or bad == culprit)
        }
      }
    }
  }
}

test "the true culprit is found once a slow spell has passed" {
  for culprit in [1, 7, 12, 16] {
    for start in 0..12 {
      for length in 1..10 {
        var lab = Lab {}, list = revisions_up_to(16)
        for _ in 0..20 {
          lab.work_until_idle(
            list,
            (revision, at) => in_spell(revision, at, [culprit], start, length),
          )
          _ = list.merge("{list.numbers.size}")
        }

        expect lab.results(list) == [(culprit - 1, culprit, :culprit)]
      }
    }
  }
}

test "a machine that turns slow, at once or by degrees, raises no alert and wastes few turns" (
  start: Number,
  length: Length,
  percent: Percentage,
  wobbles: [Wobble; 23],
) {
  var lab = Lab {}, list = Revisions()
  for newest in 0..=40 {
    _ = list.merge("{newest}")
    while lab.step(list, (revision, turn) => {
      time = 100_000 + 1000 * percent * (turn - start).clamp(0, length) / length
      wobbly(revision, time, wobbles, turn)
    }) {
      expect not lab.has_alert(list) and lab.past.turn_count <= 120
    }
  }
}

// A noisy revision has runs above its true time. After the culprit, it has some below that too, as
// far down as the time before the culprit.
test "a culprit is found among any revisions that stay noisy, if it and its predecessor aren't" (
  culprit: Number,
  step: Step,
  noises: [(Percentage, Percentage)?; 29],
  arriving_per_turn: Batch,
) {
  lab = follow_library(arriving_per_turn, (revision, _) => {
    time = if revision < culprit { 1000 } else { 1000 + 10 * step }
    if revision == culprit or revision == culprit - 1 { return timed(revision, time) }
    some(some((below, above))) = noises.get(revision - 1) else return timed(revision, time)
    sampled(revision, [max(time - 10 * below, 1000), time, time + 10 * above])
  })

  expect lab.results(revisions_up_to(30)).has((culprit - 1, culprit, :culprit))
}

test "whatever the timings are, the work comes to an end" (times: List<u8>) {
  var lab = Lab {}
  lab.work_until_idle(revisions_up_to(20), (revision, turn) => {
    time = if times.is_empty() { 0 } else { Int(times[turn % times.size]) }
    if time == 0 { broken(revision) } else { timed(revision, time) }
  })
}

// Each investigation's turns add to the others' evidence, so they could keep each other going.
test "however several benchmarks jitter, the work comes to an end" (
  first_turns: List<[Jitter?; 3]>,
  later_turns: [[Jitter?; 3]; 4],
) {
  var lab = Lab {}
  lab.work_until_idle(revisions_up_to(3), (revision, turn) => {
    var benchmarks = List<(Text, Samples)>()
    for number, drawn in first_turns.get(turn) else later_turns[revision] {
      jitter = drawn else continue
      low = 1000 + 60 * revision + 30 * jitter.offset
      benchmarks.push(("b{number}", [low, low, low + 30 * jitter.spread]))
    }

    if benchmarks.is_empty() { return broken(revision) }
    measured(revision, benchmarks)
  })
}

test "however noisy the turns are, the work ends with each range's noise tried three times" (
  culprits: Set<Number>,
  arriving_per_turn: Batch,
  noises: List<Disturbance?>,
) {
  times = times_with(culprits)
  lab = follow_library(arriving_per_turn, (revision, turn) => {
    noise = if noises.is_empty() { none } else { noises[turn % noises.size] }
    disturbed(revision, times[revision], noise else return timed(revision, times[revision]))
  })

  for finding in findings.of(revisions_up_to(30), lab.past, Policy {}) {
    for point in finding.slowdown.between {
      expect point.band.is_steady(Policy {}) or lab.past.turns_on(point.revision).size >= 3
    }
  }
}
