// Finds and repeats the baselines, which are what the first fresh timings are compared with.
import ../history { History, Series }
import ../policy { Policy }
import ../revisions { Revision, Revisions }
import ../slowdowns { Point }
import ./halving
import ./limits { has_try_left, is_noisy_with_turn_left, is_skipped, is_spent, is_untried }

// Returns the revision that's due for the machine's baseline, or else for a benchmark's own. Noise
// there would hide slowdowns, and is repeated at once.
pub fn next(list: Revisions, past: History, policy: Policy) -> Revision? {
  // No slowdown can be seen before the oldest measured revision, so none there is given up lightly.
  claim if result is none {
    every revision in list.numbers {
      is_spent(revision, past)
        or list.is_marked(revision)
        or any older in list.numbers { older < revision and past.measured.has(older) }
    }
  }

  // The same goes for the oldest revision that has timed a benchmark, whenever that was added.
  claim if result is none {
    every _, series in past.benchmarks {
      if is_current(series, past) { is_traced_back(series, list, past) }
    }
  }

  oldest_that_builds(list, past, policy) else start_of_newer_benchmark(list, past, policy)
}

// When that revision isn't due, the older ones that have failed get their second try.
fn oldest_that_builds(list: Revisions, past: History, policy: Policy) -> Revision? {
  claim if result is some(revision) and list.is_marked(revision) { past.measured.has(revision) }

  var retry: Revision? = none
  for revision in list.numbers {
    if is_skipped(revision, list, past) { continue }
    if is_untried(revision, past) { return revision }
    if past.measured.has(revision) {
      is_due = is_stale(revision, past) or past.benchmarks.any((_, series) => {
        series.get(revision) is some(readings)
          and is_noisy_with_turn_left(Point.of(revision, readings), past, policy)
      })

      return if is_due { revision } else { retry }
    }

    if retry is none and has_try_left(revision, past) { retry = revision }
  }

  retry
}

// A benchmark that the newest measured revision has, and the oldest lacks, has a baseline of its
// own. Those that were added together want the same revisions, and so share their turns.
fn start_of_newer_benchmark(list: Revisions, past: History, policy: Policy) -> Revision? {
  claim if result is none and past.measured_span() is some((first, last)) {
    every _, series in past.benchmarks {
      series.has(first) or not series.has(last) or is_traced_back(series, list, past)
    }
  }

  (oldest, newest) = try past.measured_span()
  for _, series in past.benchmarks {
    if series.has(oldest) or not series.has(newest) { continue }
    start = series.keys().min() else panic("the newest revision has timed it")
    if earlier_start(start, list, past) is some(probe) { return probe }
    if is_stale(start, past)
        or is_noisy_with_turn_left(Point.of(start, series[start]), past, policy) {
      return start
    }
  }

  none
}

// Halves back to the last revision that was measured without the benchmark. That one is a candidate
// too, since it may have left the benchmark out by a fluke.
fn earlier_start(start: Revision, list: Revisions, past: History) -> Revision? {
  claim if result is none {
    every revision in list.numbers {
      if revision < start and past.turns_on(revision).size < 2 {
        any later in list.numbers {
          revision < later < start and past.measured.has(later) and past.turns_on(later).size >= 2
        }
      }
    }
  }

  older = list.before(start)
  lacking = older.find_last_where(revision => past.measured.has(revision))
  candidates = if lacking is some(at) { older[at..] } else { older }
  halving.unskipped(candidates, list, past) else halving.last_resort(candidates, start, list, past)
}

// Had the machine been slow in a baseline's turns, it would hide slowdowns. So a baseline is due
// again each time that the number of turns has doubled.
fn is_stale(revision: Revision, past: History) -> Bool {
  past.turns_on(revision).last() is some(last_turn) and past.turn_count / 2 > last_turn
}

// The newest measured revision has the benchmark.
spec fn is_current(series: Series, past: History) -> Bool {
  any newest in past.measured {
    series.has(newest) and every other in past.measured { other <= newest }
  }
}

// Each revision before the benchmark's first timings has had two turns, or is older than a
// measured one that has had two and still lacks it. Those skipped before the baseline are let off.
spec fn is_traced_back(series: Series, list: Revisions, past: History) -> Bool {
  every revision in list.numbers {
    if predates(revision, series)
        and past.turns_on(revision).size < 2
        and not is_skipped_before_baseline(revision, list, past) {
      any later in list.numbers {
        revision < later
          and predates(later, series)
          and past.measured.has(later)
          and past.turns_on(later).size >= 2
      }
    }
  }
}

spec fn is_skipped_before_baseline(revision: Revision, list: Revisions, past: History) -> Bool {
  list.is_marked(revision) and every other in past.measured { revision < other }
}

spec fn predates(revision: Revision, series: Series) -> Bool {
  every timed, _ in series { revision < timed }
}
