import ./helpers { broken, history_of, sampled, timed }

test "readings are filed by benchmark and revision, with their turn" {
  past = history_of([timed(7, 100), broken(8), sampled(7, [4, 3, 2, 1])])
  expect past.benchmarks["sort"] == Map.of_pairs([
    (
      7,
      [
        Reading { turn: 0, runs: 3, band: Band { low: 100, median: 100, high: 100 } },
        Reading { turn: 2, runs: 4, band: Band { low: 2, median: 2, high: 3 } },
      ],
    ),
  ])
  expect past.turns_on(7) == [0, 2] and past.turns_on(8) == [1] and past.turns_on(9).is_empty()
  expect past.measured.keys() == [7] and past.failures.keys() == [8]
}

test "another machine's turn is refused" {
  var past = History("arm")
  expect past.add(timed(1, 100)) fails OtherMachine { name: "m" }
  expect past.turn_count == 0 and past.benchmarks.is_empty()
}
