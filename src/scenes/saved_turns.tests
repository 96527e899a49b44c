// Helpers that fill the state folder, as an earlier run would have.
import server/scenarios { write_file }
import ../helpers { listing_of, numbers }

with scenarios

// `outcome` is its JSON. This is spelled out, so that a change to the saved format is noticed.
pub fn write_outcome(file: Str, machine: Str, revision: Int, outcome: Str) {
  write_file(
    "state/machines/{file}",
    "\{\"machine\":\"{machine}\",\"revision\":{revision},\"outcome\":{outcome}}",
  )
}

// Each benchmark has three runs of the same time.
pub fn write_timings(file: Str, machine: Str, revision: Int, times: [(Text, Int)]) {
  timings = times.map(((name, time)) => "\"{name}\":[{time},{time},{time}]")
  write_outcome(file, machine, revision, "\{\"measured\":\{{timings.join(",")}}}")
}

pub fn write_turn(file: Str, machine: Str, revision: Int, time: Int) {
  write_timings(file, machine, revision, [("sort", time)])
}

// Saves the turns that confirm each step up in `times`, which has a line for each benchmark: its
// name, and then its time at r1, r2 and so on. A revision with "-" lacks that benchmark.
pub fn write_history(machine: Str, times: Str) {
  rows = times.lines().map(line => line.words().list())
  newest = rows[0].size - 1
  write_file("state/revisions.txt", listing_of(numbers(1, newest)))
  for turn in 0..2 * newest {
    revision = newest - turn % newest
    timings = rows.filter_map(row => (Text(row[0]), try row[revision].to_int()))
    write_timings("{machine}/{turn + 1}.json", machine, revision, timings)
  }
}

// Both machines have a culprit at r2, and a range after r3, up to r5.
pub fn write_two_alerts() {
  write_history("arm", "sort 100 120 120 120 120\nhash 50 50 50 - 60\ncopy 10 20 20 20 20")
  write_history("x86", "sort 200 240 240 240 240\nhash 80 80 80 - 96")
}

pub type Hardware = arm | x86
pub type Listed = Int where 1 <= it <= 4
