// Chooses the new revision that a machine should measure next.
import ../history { History }
import ../revisions { Revision, Revisions }
import ./limits { has_try_left, is_skipped, is_spent, is_untried }

// Returns an unmarked revision that's newer than all the measured ones: the newest that's untried,
// or else the newest that has another try left.
pub fn next(list: Revisions, past: History) -> Revision? {
  claim if result is some(revision) { not list.is_marked(revision) }

  // The newest revision that isn't skipped is never passed over.
  claim every newest in list.numbers {
    if not list.is_marked(newest)
        and past.turns_on(newest).is_empty()
        and every later in list.numbers {
          later <= newest or (list.is_marked(later) and not past.measured.has(later))
        } {
      result == newest
    }
  }

  // Fresh work runs out: it's listed, has a try left, and is newer than all that were measured.
  claim if result is some(revision) {
    list.numbers.has(revision)
      and not is_spent(revision, past)
      and every other in list.numbers { other <= revision or not past.measured.has(other) }
  }

  var retry: Revision? = none
  for revision in reverse list.numbers {
    if past.measured.has(revision) { break }
    if is_skipped(revision, list, past) { continue }
    if is_untried(revision, past) { return revision }
    if retry is none and has_try_left(revision, past) { retry = revision }
  }

  retry
}
