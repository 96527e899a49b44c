import ./evidence { Status }
import ./findings
import ./helpers { history_of, hunches_in, revisions_up_to, timed, unsteady }
import ./history { Turn }

// Returns the hunches, and the status of each finding.
fn outlook_after(turns: [Turn]) -> (List<Hunch>, List<Status>) {
  past = history_of(turns)
  found = findings.of(revisions_up_to(100), past, Policy {})
  (hunches_in(past), found.map(finding => finding.status))
}

test "a noisy revision that may be hiding a slowdown gets three turns in all" {
  turns = [timed(0, 120), unsteady(5, 100), timed(9, 120)]
  expect outlook_after(turns) == ([Hunch { good: 5, bad: 9 }], [])
  expect outlook_after(turns + [unsteady(5, 100)]) == ([Hunch { good: 5, bad: 9 }], [])
  expect outlook_after(turns + [unsteady(5, 100), unsteady(5, 100)]) == ([], [])
}

test "noise that can't be hiding a slowdown, or is all that a benchmark gives, costs no turns" {
  expect outlook_after([timed(0, 100), unsteady(5, 100), timed(9, 100)]) == ([], [])
  expect outlook_after([timed(0, 120), unsteady(5, 100), unsteady(9, 120)]) == ([], [])
  expect outlook_after([timed(5, 120), unsteady(4, 80), timed(5, 120), unsteady(4, 80)])
    == ([], [:culprit])
}

test "a revision that has stayed noisy is no reason to repeat an earlier one" {
  erratic = List.filled(3, unsteady(9, 120))
  expect outlook_after(erratic + [timed(0, 120), unsteady(5, 100)]) == ([], [])
}

test "a revision that's part of the way up to a step that was mended is timed twice" {
  turns = [timed(0, 100), timed(1, 104), timed(2, 108), timed(3, 108), timed(4, 100)]
  expect outlook_after(turns) == ([Hunch { good: 1, bad: 2 }], [])
  expect outlook_after(turns + [timed(1, 104)]) == ([], [])
  expect outlook_after(turns + [timed(1, 100)]) == ([], [:confirming(2)])
}
