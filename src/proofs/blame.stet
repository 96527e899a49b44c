part of blame

// The code works from readings. If they meet the rule, so do the turns that they came from.
pub proof fn readings_show_guilt(
  list: Revisions,
  past: History,
  benchmark: Text,
  good: Revision,
  bad: Revision,
  policy: Policy,
) {
  require past.benchmarks.get(benchmark) is some(series)
    and is_on_record(list, series, good, bad, policy)
  claim is_guilty(list, past.taken, benchmark, good, bad, policy)

  before = readings_in(past.benchmarks, benchmark, good)
  after = readings_in(past.benchmarks, benchmark, bad)
  reproduction_is_real(before, after, past.taken, benchmark, good, bad, policy)

  // No turn has two readings, so the first two of these are different turns.
  faster = before.filter(fast => beats_every_turn(fast, after, policy))
  prove is_oldest_first(faster)
  fast_turn_is_real(faster[0], past, benchmark, good, bad, policy)
  fast_turn_is_real(faster[1], past, benchmark, good, bad, policy)
}

proof fn reproduction_is_real(
  before: [Reading],
  after: [Reading],
  taken: [Turn],
  benchmark: Text,
  good: Revision,
  bad: Revision,
  policy: Policy,
) {
  require every fast in before { fast.is_from(taken, benchmark, good) }
  require every slow in after { slow.is_from(taken, benchmark, bad) }
  require was_reproduced(before, after, policy)
  claim was_slow_fast_slow(taken, benchmark, good, bad, policy)
}

proof fn fast_turn_is_real(
  fast: Reading,
  past: History,
  benchmark: Text,
  good: Revision,
  bad: Revision,
  policy: Policy,
) {
  require fast.is_from(past.taken, benchmark, good)
  require beats_every_turn(fast, readings_in(past.benchmarks, benchmark, bad), policy)
  claim beats_all(past.taken[fast.turn], past.taken, benchmark, bad, policy)

  prove every own in readings_in(past.benchmarks, benchmark, bad) {
    own.is_from(past.taken, benchmark, bad)
      and if own.runs >= policy.min_runs {
        is_slower(past.taken[own.turn], past.taken[fast.turn], benchmark, policy)
      }
  }
}
