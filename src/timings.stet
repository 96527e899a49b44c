// The timings of one turn: reading them, and deciding when there are enough.
import ./policy { Percent, Policy }

// A time in whatever unit the benchmark prints. Only ratios matter.
pub type Timing = Int where it >= 1
pub type Samples = List<Timing> where it.size > 0

// What a benchmark's samples come to. `low` to `high` is the middle half of them, so an outlier
// drops out once there are four.
pub data Band { low: Timing, median: Timing, high: Timing }

pub fn Band.of(samples: Samples) -> Band {
  claim result.low <= result.median <= result.high
  claim result.is_middle_half_of(samples)

  sorted = samples.sorted()
  last = sorted.size - 1
  trimmed = sorted.size / 4

  // A sample's place in the sorted list is its rank.
  prove every at in 0..sorted.size { has_rank(samples, sorted[at], at) } by {
    sorting_ranks(samples, sorted, at)
  }

  Band { low: sorted[trimmed], median: sorted[last / 2], high: sorted[last - trimmed] }
}

// `low` and `high` are the extremes once a quarter of the samples, rounded down, is left off each
// end. Of two middle samples, `median` is the lower.
pub spec fn Band.is_middle_half_of(self, samples: [Timing]) -> Bool {
  opaque

  quarter = samples.size / 4
  has_rank(samples, @low, quarter)
    and has_rank(samples, @median, (samples.size - 1) / 2)
    and has_rank(samples, @high, samples.size - 1 - quarter)
}

// The fastest sample has rank 0.
spec fn has_rank(samples: [Timing], time: Timing, rank: Int) -> Bool {
  samples.count(each => each < time) <= rank < samples.count(each => each <= time)
}

proof fn sorting_ranks(samples: [Timing], sorted: [Timing], at: Int) {
  require is_permutation(sorted, samples), 0 <= at < sorted.size
  require every i in 0..sorted.size {
    every j in 0..i { sorted[j] <= sorted[i] }
  }

  claim has_rank(samples, sorted[at], at)
}

// Whether `time` is more than `percent` above `base`.
pub fn exceeds(time: Timing, base: Timing, percent: Percent) -> Bool {
  claim result == (time * 100 > base * (100 + percent))

  i128(time - base) * 100 > i128(base) * percent
}

pub fn Band.spread(self) -> Int { @high - @low }

pub fn Band.is_steady(self, policy: Policy) -> Bool {
  claim result == (@high * 100 <= @low * (100 + policy.noise_percent))

  not exceeds(@high, @low, policy.noise_percent)
}

// Compares the ends that are nearest each other, so that noise can't pass for a slowdown.
pub fn Band.is_slower_than(self, other: Band, policy: Policy) -> Bool {
  exceeds(@low, other.high, policy.slowdown_percent)
}

pub type OutputError = empty | not_utf8 | bad_line(Int) | repeated_name(Int)

pub OutputError is Shown {
  fn text(self) -> LogLine {
    match self {
      :empty => "it printed no timings"
      :not_utf8 => "its output isn't UTF-8"
      :bad_line(number) => "line {number} isn't a name and a whole number above 0"
      :repeated_name(number) => "line {number} repeats a benchmark's name"
    }
  }
}

// Reads one run's output, which has a line such as "sort/small 1250" for each benchmark.
fn parse(output: [u8]) -> Map<Text, Timing> {
  claim if succeeds {
    every name, _ in result { not name.starts_with(" ") }
  }

  text = output.utf8() else fail OutputError.not_utf8
  var timings = Map<Text, Timing>()
  for index, line in text.lines() {
    if line.is_blank() { continue }
    [name, digits] = line.words().list() else fail OutputError.bad_line(index + 1)
    timing = parse_timing(digits) else fail OutputError.bad_line(index + 1)
    if timings.has(name) { fail OutputError.repeated_name(index + 1) }
    timings[name] = timing
  }

  if timings.is_empty() { fail OutputError.empty }
  timings
}

fn parse_timing(digits: Str) -> Timing? { Timing.of(try digits.parse_digits(10)) }

// The runs of a turn so far.
pub type Runs { pub readonly count: Size = 0, pub readonly samples: Map<Text, Samples> = Map() }
  // Each run gives a benchmark at most one sample.
  claim every _, samples in @samples { samples.size <= @count }

pub fn Runs.new() -> Runs { Runs {} }

pub fn Runs.add(edit self, output: [u8]) {
  claim if succeeds { @count == old @count + 1 } else { identical(self, old self) }

  // Each benchmark gains the time that this run printed for it, and nothing else changes.
  claim if parse(output) returns printed {
    succeeds and every name: Text {
      has_gained((old @samples).get(name), @samples.get(name), printed.get(name))
    }
  }

  printed = parse(output)
  for name, timing in printed {
    invariant every each: Text {
      has_gained(
        (old @samples).get(each),
        @samples.get(each),
        if _rest.has(each) { none } else { printed.get(each) },
      )
    }

    if edit @samples.get(name) is some(samples) {
      samples.push(timing)
    } else {
      @samples[name] = [timing]
    }
  }

  @count += 1
}

spec fn has_gained(before: Samples?, after: Samples?, printed: Timing?) -> Bool {
  time = printed else return after == before
  after is some(now) and if before is some(had) { now == had + [time] } else { now == [time] }
}

// A turn goes on until every benchmark has enough samples and is steady, or until `max_runs`.
pub fn Runs.needs_another(self, policy: Policy) -> Bool {
  claim if @count < policy.min_runs { result }
  claim if @count >= policy.max_runs { not result }
  claim if policy.min_runs <= @count < policy.max_runs {
    result == any _, samples in @samples {
      samples.size < policy.min_runs
        or Band.of(samples).high * 100 > Band.of(samples).low * (100 + policy.noise_percent)
    }
  }

  if @count < policy.min_runs { return true }
  @count < policy.max_runs and @samples.any((_, samples) => {
    samples.size < policy.min_runs or not Band.of(samples).is_steady(policy)
  })
}

// Returns the samples of each benchmark that has enough of them.
pub fn Runs.finish(take self, policy: Policy) -> Map<Text, Samples> {
  claim every name, samples in result {
    samples.size >= policy.min_runs and (old @samples).get(name) == samples
  }

  claim every name, samples in old @samples { samples.size < policy.min_runs or result.has(name) }

  var kept = take @samples
  kept.retain((_, samples) => samples.size >= policy.min_runs)
  kept
}
