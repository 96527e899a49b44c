// The narrowest range of a gradual rise is only just a slowdown, by the fastest turns of its ends,
// so their other turns may never show it. Then it has stalled, and a wider range stands in for it.
part of findings

// `narrowest` is all of the benchmark's findings before any was widened, and `finding` is one.
fn widen(
  list: Revisions,
  past: History,
  points: [Point],
  finding: Finding,
  narrowest: [Finding],
  policy: Policy,
) -> Finding {
  spec series = past.benchmarks[finding.benchmark]
  proved require past.benchmarks.has(finding.benchmark) and points == slowdowns.points_of(series)
  proved require finding.is_justified(list, past, policy)
  claim result.stands_for(finding) and result.is_justified(list, past, policy)

  if not finding.status.has_stalled() { return finding }

  // The slowdowns that haven't stalled get verdicts of their own, so no range may swallow one.
  standalone =
    narrowest.filter(other => not other.status.has_stalled()).map(other => other.slowdown)
  ranges = ever_wider(list, past, points, finding, standalone, policy)
  if ranges.last() is some(widest) and not widest.status.has_stalled() {
    return with_retry_of_step(widest, narrowest)
  }

  // Every range has stalled, perhaps because the machine was slow. So the first that's due a retry
  // gets it, and until one is, the narrowest keeps its verdict.
  ranges.first_where(range => range.status is :retrying(_)) else finding
}

// Returns `finding`, and then each wider range around it, up to the first that hasn't stalled.
fn ever_wider(
  list: Revisions,
  past: History,
  points: [Point],
  finding: Finding,
  standalone: [Slowdown],
  policy: Policy,
) -> List<Finding> {
  spec series = past.benchmarks[finding.benchmark]
  proved require past.benchmarks.has(finding.benchmark) and points == slowdowns.points_of(series)
  proved require finding.is_justified(list, past, policy)
  claim every range in result {
    range.stands_for(finding) and range.is_justified(list, past, policy)
  }

  var ranges = List<Finding>(), widest = finding
  while widest.status.has_stalled() {
    margin = shortfall(past.benchmarks[finding.benchmark], widest.slowdown) else break
    wider = widened(widest.slowdown, points, margin, standalone, policy) else break
    ranges.push(replace(edit widest, judge(list, past, finding.benchmark, wider, policy)))
  }

  ranges.push(widest)
  ranges
}

// A stalled step inside a confirmed range may yet get a culprit. So when the range wants no turn of
// its own, it asks for the retry that such a step is due.
fn with_retry_of_step(wide: Finding, narrowest: [Finding]) -> Finding {
  if wide.status is not :range(none) { return wide }
  step = narrowest.first_where(other => {
    other.status is :retrying(_)
      and other.slowdown.between.is_empty()
      and wide.slowdown.contains(other.slowdown)
  })

  Finding { ..wide, status: :range(step?.status.next_revision()) }
}

// Returns how much less of a rise the ends have shown on being measured again. The good end counts
// by its fastest turn since the bad end's first, but no one turn speaks for it.
fn shortfall(series: Series, slowdown: Slowdown) -> Int? {
  (good, bad) = (series[slowdown.good.revision], series[slowdown.bad.revision])
  second_fastest = try good.map(reading => reading.band.high).sorted().get(1)
  repeats = good.filter(reading => reading.turn > bad[0].turn).map(reading => reading.band.high)
  before = max(repeats.min() else second_fastest, second_fastest)
  after = try bad.map(reading => reading.band.low).min()
  (before - slowdown.good.band.high).checked_add(slowdown.bad.band.low - after)
}

// Returns the lasting rise around `narrow` that's a slowdown with `margin` to spare. It ends as
// early as it can, and then begins as late as it can. It's none if `narrow` has that much to spare.
fn widened(
  narrow: Slowdown,
  points: [Point],
  margin: Int,
  standalone: [Slowdown],
  policy: Policy,
) -> Slowdown? {
  proved require every at, point in points {
    every before in 0..at { points[before].revision < point.revision }
  }

  claim if result is some(wider) { wider.is_span_of(points) and wider.contains(narrow) }

  (some(good_at), some(bad_at)) =
    (points.find(narrow.good), points.find(narrow.bad)) else return none
  if has_margin(narrow.bad, narrow.good, margin, policy) { return none }

  // A rise that didn't last at all is no part of a greater one.
  if points[bad_at..].any(point => point.band.median <= narrow.good.band.high) { return none }

  first = earliest_start(narrow, points[..good_at], margin, standalone)
  starts = points[first..=good_at]
  fastest_start = try starts.min_by(point => point.band.high)
  fastest_later = fastest_after_each(points)
  next_standalone = standalone.first_where(other => other.bad.revision > narrow.bad.revision)
  for to in bad_at..points.size {
    bad = points[to]
    if next_standalone?.bad == bad { break }

    // Asking the fastest start first keeps the search quick.
    if not has_margin(bad, fastest_start, margin, policy) { continue }
    start = starts.find_last_where(good => {
      has_margin(bad, good, margin, policy) and stays_slower(bad, fastest_later[to], good, policy)
    })

    from = first + (start else continue)
    return Slowdown {
      good: points[from],
      between: points[from + 1..to],
      bad,
      weak_witnesses: weak_among(points[to + 1..], points[from], policy),
      latest: narrow.latest,
    }
  }

  none
}

// `older` is the points before `narrow`. Returns the first place among them where a wider range may
// begin, or their size if it may begin no earlier than `narrow` does.
fn earliest_start(narrow: Slowdown, older: [Point], margin: Int, standalone: [Slowdown]) -> Size {
  // Older timings may be from before the machine turned slow, unless most of this rise came again.
  if margin > (narrow.bad.band.low - narrow.good.band.high) / 2 { return older.size }
  previous =
    standalone.last_where(other => other.good.revision < narrow.good.revision) else return 0
  older.partition_point(point => point.revision <= previous.good.revision)
}

// Whether `bad` would be slower than `good`, even if that took `margin` longer.
fn has_margin(bad: Point, good: Point, margin: Int, policy: Policy) -> Bool {
  good.band.high.checked_add(margin) is some(slowed)
    and exceeds(bad.band.low, slowed, policy.slowdown_percent)
}
