import ./helpers { history_of, revisions_up_to, timed, unsteady }

test "a slowdown that noise may be hiding is no regression" {
  turns = List.filled(each(1, 3), unsteady(0, 100)) + [timed(9, 120)]
  expect of(revisions_up_to(9), history_of(turns), Policy {}).is_empty()
}

test "the suspects are the listed revisions after the fast end, up to the slow end" {
  var list = Revisions()
  _ = list.merge("10\n20\n35\n40\n50\n")
  found = of(list, history_of([timed(10, 100), timed(40, 120)]), Policy {})
  expect found.map(regression => regression.scope)
    == [Scope { machine: "m", benchmark: "sort", suspects: [20, 35, 40] }]
}
