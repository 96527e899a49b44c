import ./scope { Suspects }

fn sort_on_arm(suspects: Suspects) -> Scope {
  Scope { machine: "arm", benchmark: "sort", suspects }
}

fn ledger_of(entries: [(Suspects, Text)]) -> Ledger {
  Ledger.of(entries.map(((suspects, note)) => Entry { scope: sort_on_arm(suspects), note }))
}

test "a row covers the parts of its range, on its own machine and in its own benchmark" {
  ledger = ledger_of([([4, 5, 7], "why")])
  expect ledger.covers(sort_on_arm([4, 5, 7])) and ledger.covers(sort_on_arm([each(4, 5, 7)]))
  expect not ledger.covers(sort_on_arm([3, 4])) and not ledger.covers(sort_on_arm([7, 8]))
  expect not ledger.covers(sort_on_arm([5, 6, 7]))
  expect not ledger.covers(Scope { ..sort_on_arm([4]), machine: "x86" })
  expect not ledger.covers(Scope { ..sort_on_arm([4]), benchmark: "hash" })
}

test "two rows don't add up to cover a wider range" {
  expect not ledger_of([([4], "one"), ([5], "two")]).covers(sort_on_arm([4, 5]))
}

test "the latest row that covers a slowdown gives the note" {
  ledger = ledger_of([([4], "first"), ([4, 5], "second"), ([5, 6], "third")])
  expect ledger.note_on(sort_on_arm([4])) == "second"
}

type Number = Int where 0 <= it <= 7

test "entries that are added one at a time keep just their own suspects, however they interleave" (
  drawn: [(Number, Set<Number>); 4],
) {
  var ledger = Ledger.of([]), lists = List<Suspects>()
  for (one, others) in drawn {
    suspects = Set.of(others.keys() + [one]).keys().sorted().map(number => Revision(number))
    lists.push(suspects)
    ledger = ledger.plus([Entry { scope: sort_on_arm(suspects), note: "why" }])
    for revision in 0..=7 {
      expect ledger.rows.map(row => ledger.has_suspect(row, revision))
        == lists.map(list => list.has(revision))
    }
  }
}
