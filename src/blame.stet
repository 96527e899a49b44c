// The rule on blame, in the terms that claims use. None of this runs.
part proofs/blame

import ./history { History, Reading, Series, Turn, is_oldest_first, readings_in }
import ./policy { Policy }
import ./revisions { Revision, Revisions }
import ./timings { Band }

// The whole rule, on the turns that one machine took and the times that their runs printed.
pub spec fn is_guilty(
  list: Revisions,
  taken: [Turn],
  benchmark: Text,
  good: Revision,
  bad: Revision,
  policy: Policy,
) -> Bool {
  is_next(list, good, bad)
    and was_slow_fast_slow(taken, benchmark, good, bad, policy)
    and any second in 0..taken.size {
      taken[second].revision == good
        and beats_all(taken[second], taken, benchmark, bad, policy)
        and any first in 0..second {
          taken[first].revision == good and beats_all(taken[first], taken, benchmark, bad, policy)
        }
    }
}

pub spec fn is_next(list: Revisions, good: Revision, bad: Revision) -> Bool {
  any at in 1..list.numbers.size { list.numbers[at - 1] == good and list.numbers[at] == bad }
}

// No single spell in which the machine is slow, however long, can produce this.
spec fn was_slow_fast_slow(
  taken: [Turn],
  benchmark: Text,
  good: Revision,
  bad: Revision,
  policy: Policy,
) -> Bool {
  any middle, fast in taken {
    fast.revision == good
      and any at, slow in taken {
        at < middle and slow.revision == bad and is_slower(slow, fast, benchmark, policy)
      }
      and any at, slow in taken {
        at > middle and slow.revision == bad and is_slower(slow, fast, benchmark, policy)
      }
  }
}

spec fn beats_all(
  fast: Turn,
  taken: [Turn],
  benchmark: Text,
  bad: Revision,
  policy: Policy,
) -> Bool {
  is_full(fast, benchmark, policy) and every own in taken {
    if own.revision == bad and is_full(own, benchmark, policy) {
      is_slower(own, fast, benchmark, policy)
    }
  }
}

spec fn is_full(turn: Turn, benchmark: Text, policy: Policy) -> Bool {
  turn.samples(benchmark) is some(samples) and samples.size >= policy.min_runs
}

spec fn is_slower(slow: Turn, fast: Turn, benchmark: Text, policy: Policy) -> Bool {
  is_full(slow, benchmark, policy) and is_full(fast, benchmark, policy) and any above: Band {
    has_band(slow, benchmark, above) and any below: Band {
      has_band(fast, benchmark, below)
        and above.low * 100 > below.high * (100 + policy.slowdown_percent)
    }
  }
}

spec fn has_band(turn: Turn, benchmark: Text, band: Band) -> Bool {
  turn.samples(benchmark) is some(samples) and band.is_middle_half_of(samples)
}

// The same rule, on one benchmark's readings.
pub spec fn is_on_record(
  list: Revisions,
  series: Series,
  good: Revision,
  bad: Revision,
  policy: Policy,
) -> Bool {
  is_next(list, good, bad)
    and series.get(good) is some(before)
    and series.get(bad) is some(after)
    and was_reproduced(before, after, policy)
    and before.count(fast => beats_every_turn(fast, after, policy)) >= 2
}

// The bad revision was slow, then the good one was fast, and then the bad one was slow again.
pub spec fn was_reproduced(good: [Reading], bad: [Reading], policy: Policy) -> Bool {
  any fast in good {
    any slow in bad { slow.turn < fast.turn and is_evidence(slow, fast, policy) }
      and any slow in bad { slow.turn > fast.turn and is_evidence(slow, fast, policy) }
  }
}

pub spec fn beats_every_turn(fast: Reading, bad: [Reading], policy: Policy) -> Bool {
  fast.runs >= policy.min_runs
    and every own in bad { own.runs < policy.min_runs or is_evidence(own, fast, policy) }
}

spec fn is_evidence(slow: Reading, fast: Reading, policy: Policy) -> Bool {
  slow.runs >= policy.min_runs
    and fast.runs >= policy.min_runs
    and slow.band.low * 100 > fast.band.high * (100 + policy.slowdown_percent)
}

// The good revision has a full turn, and for each one, a full turn of the bad one isn't slower.
pub spec fn is_too_noisy(good: [Reading], bad: [Reading], policy: Policy) -> Bool {
  any fast in good { fast.runs >= policy.min_runs } and every fast in good {
    if fast.runs >= policy.min_runs {
      any own in bad {
        own.runs >= policy.min_runs and not is_evidence(own, fast, policy)
      }
    }
  }
}

// A revision has two full turns, or has been tried twice since its only one.
pub spec fn has_had_second_chance(readings: [Reading], turns: [Size], policy: Policy) -> Bool {
  readings.count(reading => reading.runs >= policy.min_runs) >= 2 or any only in readings {
    only.runs >= policy.min_runs and turns.count(turn => turn > only.turn) >= 2
  }
}
