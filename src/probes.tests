import ./helpers { broken, history_of, revisions_up_to, sampled, timed }
import ./history { Turn }

fn probe_after(turns: [Turn]) -> Revision? {
  past = history_of(turns)
  [slowdown] = slowdowns.find(past.benchmarks["sort"], Policy {}) else panic("one slowdown")
  narrowing(revisions_up_to(100), past, slowdown, Policy {})
}

test "fresh work is the newest revision, or the newest that may build" {
  list = revisions_up_to(9)
  expect fresh(list, history_of([timed(2, 100)])) == 9
  expect fresh(list, history_of([timed(2, 100), broken(9)])) == 8
  expect fresh(list, history_of([timed(8, 100), broken(9)])) == 9
  expect fresh(list, history_of([timed(8, 100), broken(9), broken(9)])) is none
  expect fresh(list, history_of([timed(9, 100)])) is none
  expect fresh(Revisions(), history_of([])) is none
}

test "the baseline is the oldest revision that builds" {
  list = revisions_up_to(9)
  expect baseline(list, history_of([timed(9, 100)])) == 0
  expect baseline(list, history_of([broken(0)])) == 1
  expect baseline(list, history_of([broken(0), timed(1, 100)])) is none
}

test "the baseline is due again when the number of turns has doubled" {
  turns = [timed(9, 100), timed(0, 100), timed(8, 100)]
  expect baseline(revisions_up_to(9), history_of(turns)) is none
  expect baseline(revisions_up_to(9), history_of(turns[..] + [timed(7, 100)])) == 0
}

test "a probe halves the range, until its ends are neighbors" {
  ends = [timed(0, 100), timed(100, 120)]
  expect probe_after(ends) == 50
  expect probe_after(ends + [timed(50, 100)]) == 75
  expect probe_after(ends + [timed(50, 120)]) == 25
  expect probe_after(ends + [timed(1, 120)]) is none
}

test "a probe keeps clear of revisions that won't build" {
  expect probe_after([timed(0, 100), timed(100, 120), broken(50)]) == 25
  expect probe_after([timed(0, 100), timed(100, 120), broken(50), broken(25)]) == 75
}

test "a broken revision gets one more try, once nothing else is left" {
  turns = [timed(0, 100), timed(3, 120), broken(1)]
  expect probe_after(turns) == 2
  expect probe_after(turns + [broken(2)]) == 2
  expect probe_after(turns + [broken(2), broken(2)]) == 1
  expect probe_after(turns + [broken(2), broken(1), broken(2)]) is none
}

test "second tries halve the range too, as after an outage that failed all of it" {
  outage = List.filled_by(99, at => broken(at + 1))
  expect probe_after(outage + [timed(0, 100), timed(100, 120)]) == 50
}

test "a gradual slowdown is narrowed from its ends" {
  turns = [timed(0, 100), timed(10, 102), timed(90, 104), timed(100, 106)]
  expect probe_after(turns) == 5
  expect probe_after(turns + [timed(1, 102)]) == 95
  expect probe_after(turns + [timed(1, 102), timed(99, 104)]) is none
}

test "a noisy revision is stepped around" {
  noisy = [1, 99].map(revision => sampled(revision, [100, 110, 120]))
  expect probe_after([timed(0, 100), timed(100, 120)] + noisy) == 50
}
