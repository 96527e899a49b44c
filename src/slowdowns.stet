// Finds the lasting slowdowns in one benchmark's readings.
import ./history { Series }
import ./policy { Policy }
import ./revisions { Revision }
import ./timings { Band, exceeds }

pub data Point { revision: Revision, band: Band }

// `bad` is slower than `good`, and no two revisions that are closer together show that. There are
// points `between` them only if it came on gradually, or if those were too noisy to tell.
pub data Slowdown {
  good: Point,
  between: List<Point>,
  bad: Point,
  // The newest point of all. It's `bad` itself if nothing later has been measured.
  latest: Point,
}

// Returns slowdowns that don't overlap, oldest first.
pub fn find(series: Series, policy: Policy) -> List<Slowdown> {
  points = points_of(series)
  latest = points.last() else return []
  var found = List<Slowdown>()

  // The fastest point since the last slowdown. Asking it first keeps the search linear.
  var fastest = 0
  for bad, point in points {
    next = points.get(bad + 1)
    if stays_slower(point, next, points[fastest], policy) {
      good = points[..bad].find_last_where(earlier => stays_slower(point, next, earlier, policy))
        else panic("the fastest point is one")
      found.push(Slowdown {
        good: points[good],
        between: points[good + 1..bad],
        bad: point,
        latest,
      })

      fastest = bad
    } else if point.band.high <= points[fastest].band.high {
      fastest = bad
    }
  }

  found
}

// A slow point is only a blip if the next one is fast again.
fn stays_slower(point: Point, next: Point?, earlier: Point, policy: Policy) -> Bool {
  if next is some(later) and is_back(later, earlier, policy) { return false }
  point.band.is_slower_than(earlier.band, policy)
}

// Whether `later` typically takes about as long as `earlier` did, or less.
fn is_back(later: Point, earlier: Point, policy: Policy) -> Bool {
  not exceeds(later.band.median, earlier.band.high, policy.slowdown_percent)
}

pub fn Slowdown.has_recovered(self, policy: Policy) -> Bool { is_back(@latest, @good, policy) }

// Interference only ever slows a machine down, so a revision counts by its fastest turn.
fn points_of(series: Series) -> List<Point> {
  var points = List<Point>()
  for revision, readings in series {
    best = readings.min_by(reading => reading.band.high) else panic("a revision has a reading")
    points.push(Point { revision, band: best.band })
  }

  points.sort_by_int(point => point.revision)
  points
}
