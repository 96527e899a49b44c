// Says whether a revision may have another turn. Each reason for one has its own limit, which
// counts all of the revision's turns, failed ones too.
import ../history { History, Series }
import ../policy { Policy }
import ../revisions { Revision, Revisions }
import ../slowdowns { Point }

const max_tries = 2
const max_turns_while_noisy = 3
const max_turns_for_second_timing = 3

// Once a machine has measured a marked revision, it's an ordinary one there.
pub fn is_skipped(revision: Revision, list: Revisions, past: History) -> Bool {
  list.is_marked(revision) and not past.measured.has(revision)
}

pub fn is_untried(revision: Revision, past: History) -> Bool { past.turns_on(revision).is_empty() }

// For a revision that has no timings to go by. A failure or a missing benchmark may have been a
// fluke.
pub fn has_try_left(revision: Revision, past: History) -> Bool {
  past.turns_on(revision).size < max_tries
}

// For timings that are noisy, since noise may pass.
pub fn is_noisy_with_turn_left(point: Point, past: History, policy: Policy) -> Bool {
  not point.band.is_steady(policy) and past.turns_on(point.revision).size < max_turns_while_noisy
}

// For timings that come from just one turn, however steady, since it may have been slowed evenly.
pub fn is_timed_once_with_turn_left(point: Point, series: Series, past: History) -> Bool {
  series[point.revision].size == 1
    and past.turns_on(point.revision).size < max_turns_for_second_timing
}

// It has been measured, or has failed twice.
pub spec fn is_spent(revision: Revision, past: History) -> Bool {
  past.measured.has(revision) or past.turns_on(revision).size >= 2
}
