import ../helpers { broken, history_of, revisions_up_to, timed, with_marks }

test "fresh work is the newest revision, or the newest that may build" {
  list = revisions_up_to(9)
  expect next(list, history_of([timed(2, 100)])) == 9
  expect next(list, history_of([timed(2, 100), broken(9)])) == 8
  expect next(list, history_of([timed(8, 100), broken(9)])) == 9
  expect next(list, history_of([timed(8, 100), broken(9), broken(9)])) is none
  expect next(list, history_of([timed(9, 100)])) is none
  expect next(Revisions(), history_of([])) is none
}

test "second tries at fresh work begin with the newest" {
  turns = [timed(7, 100), broken(9), broken(8)]
  expect next(revisions_up_to(9), history_of(turns)) == 9
  expect next(revisions_up_to(9), history_of(turns + [broken(9)])) == 8
}

test "fresh work passes over the skipped revisions, even for a second try" {
  list = with_marks(9, [6, 8, 9])
  turns = [timed(4, 100), broken(9)]
  expect next(list, history_of(turns)) == 7
  expect next(list, history_of(turns + [timed(7, 100)])) is none
  expect next(list, history_of(turns + [broken(7)])) == 5
  expect next(list, history_of(turns + [broken(7), timed(5, 100)])) == 7
  expect next(list, history_of(turns + [broken(7), timed(5, 100), broken(7)])) is none
}
