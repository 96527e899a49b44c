part of slowdowns

// Once a mend has lasted, no later revision takes the mark away.
pub proof fn lasting_mend_stays(slowdown: Slowdown, points: [Point], seen: Size, policy: Policy) {
  require seen <= points.size, slowdown.has_lasting_mend(points[..seen], policy)
  claim slowdown.has_recovered(points, policy)
}
