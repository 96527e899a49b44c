// Returns how many of these outputs a turn uses.
fn runs_used(output_of: fn(Int) -> Text) -> Int {
  var runs = Runs()
  while runs.needs_another(Policy {}) { runs.add(output_of(runs.count)) }
  runs.count
}

test "steady timings take the fewest runs" {
  expect runs_used(run => "sort {100 + run}\nhash 7\n") == 3
}

test "an outlier takes one more run" {
  outlier = each(50, 103, 900)
  expect runs_used(run => "hash 7\nsort {if run == 1 { outlier } else { 100 }}") == 4
}

test "timings that never settle stop at the limit" {
  expect runs_used(run => "sort {100 + 20 * (run % 2)}") == 10
}

test "a benchmark that a run left out is run until it has enough samples" {
  expect runs_used(run => if run < 2 { "hash 7" } else { "hash 7\nsort 100" }) == 5
}

test "a band is the middle half" {
  expect Band.of([9]) == Band { low: 9, median: 9, high: 9 }
  expect Band.of([3, 1, 2]) == Band { low: 1, median: 2, high: 3 }
  expect Band.of([8, 7, 6, 5, 4, 3, 2, 1]) == Band { low: 3, median: 4, high: 6 }
}

test "a slowdown has to clear both the threshold and the noise" {
  before = Band.of([98, 99, 100])
  expect Band.of([106, 106, 106]).is_slower_than(before, Policy {})
  expect not Band.of([105, 150, 150]).is_slower_than(before, Policy {})
}

expect exceeds(Int.max_value(), 1, Int.max_value())
expect not exceeds(1, Int.max_value(), Int.max_value())

test "output that isn't timings is refused" {
  expect parse("\n a\t5 \r\nb 6") == Map.of_pairs([("a", 5), ("b", 6)])
  expect parse("a 5\n{each("b", "b 0", "b -1", "b 1.5", "b 1 ns")}") fails :bad_line(2)
  expect parse("a 5\na 6") fails :repeated_name(2)
  expect parse("\n") fails :empty
  expect parse([255]) fails :not_utf8
}
