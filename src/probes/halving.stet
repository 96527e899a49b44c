// Picks one of a run of candidates, for the searches inside a range and for a benchmark's start.
import ../history { History }
import ../revisions { Revision, Revisions }
import ./limits { has_try_left, is_skipped, is_untried }

pub fn unskipped(candidates: [Revision], list: Revisions, past: History) -> Revision? {
  // This saves copying a wide range.
  if list.markers.is_empty() { return halve(candidates, past) }
  halve(candidates.filter(revision => not is_skipped(revision, list, past)), past)
}

// A title is no evidence, so skipped revisions are measured when nothing else is left to try. The
// candidates lead up to `newer`. Unless it's marked too, the change most likely came with it, and
// its predecessor alone can show that.
pub fn last_resort(
  candidates: [Revision],
  newer: Revision,
  list: Revisions,
  past: History,
) -> Revision? {
  predecessor = try candidates.last()
  if not list.is_marked(newer) and is_untried(predecessor, past) { return predecessor }
  halve(candidates, past)
}

// Every untried revision comes before any second try.
fn halve(candidates: [Revision], past: History) -> Revision? {
  claim if result is some(revision) { candidates.has(revision) }
  claim if result is some(revision) { past.turns_on(revision).size < 2 }
  claim if result is none {
    every revision in candidates { past.turns_on(revision).size >= 2 }
  }

  claim if every revision in candidates { past.turns_on(revision).is_empty() } {
    result == candidates.get(candidates.size / 2)
  }

  middle_of_longest_stretch(candidates, revision => is_untried(revision, past))
    else middle_of_longest_stretch(candidates, revision => has_try_left(revision, past))
}

// With nothing tried, this is the middle. Otherwise it's well clear of the failures, since broken
// revisions tend to come in a row.
fn middle_of_longest_stretch(candidates: [Revision], is_wanted: fn(Revision) -> Bool) -> Revision? {
  claim if result is some(revision) { candidates.has(revision) }
  claim if result is some(revision) { is_wanted(revision) }
  claim if result is none {
    every revision in candidates { not is_wanted(revision) }
  }

  claim if every revision in candidates { is_wanted(revision) } {
    result == candidates.get(candidates.size / 2)
  }

  var start = 0, longest = 0, middle: Revision? = none
  for at, revision in candidates {
    invariant 0 <= start <= at and longest >= 0 and (middle is none) == (longest == 0)
    invariant every each in start..at { is_wanted(candidates[each]) }

    invariant if every each in candidates { is_wanted(each) } {
      start == 0 and longest == at and (at == 0 or middle == candidates[at / 2])
    }

    if not is_wanted(revision) {
      start = at + 1
    } else if at + 1 - start > longest {
      longest = at + 1 - start
      middle = candidates[start + longest / 2]
    }
  }

  middle
}
