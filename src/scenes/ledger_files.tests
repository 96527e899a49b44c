// The files of acceptances and announcements: their size, their formats and damage to them.
import server/scenarios { write_file }
import ../helpers { listing_of }
import ../main { sentry, with_sentry }
import ./fake_library { notices, script, script_notices }
import ./saved_turns { write_history, write_timings, write_two_alerts }

with scenarios

type Gap = Int where 1 <= it <= 5
type Width = Int where 4 <= it <= 400
type Crowd = Int where 1 <= it <= 12

// Saves turns that confirm a gradual rise of each benchmark, from the first revision to the last.
fn write_wide_range(listed: [Int], benchmarks: Crowd) {
  write_file("state/revisions.txt", listing_of(listed))
  last = listed.size - 1
  for turn in 0..8 {
    (place, time) = [(last, 106), (last - 1, 103), (1, 103), (0, 100)][turn % 4]
    timings = List.filled_by(benchmarks, at => ("b{at}", time))
    write_timings("arm/{turn + 1}.json", "arm", listed[place], timings)
  }
}

test "damaged acceptances are refused, and left as they are" {
  with_sentry(() => {
    write_two_alerts()
    write_file("state/accepted.json", "oops")
    for command in ["report", "alerts", "accept --revision 2 --reason why", "reopen --revision 2"] {
      refusal = sentry(command)
      expect refusal.exit_code == 1 and refusal.stderr.contains("accepted.json")
    }

    expect scenarios.read_file("state/accepted.json") == "oops"
  })
}

test "damaged announcements are refused, and nothing is sent again" {
  with_sentry(() => {
    write_two_alerts()
    script_notices(5)
    write_file("state/announced.json", "oops")
    for command in ["once", "watch"] {
      refusal = sentry(command)
      expect refusal.exit_code == 1 and refusal.stderr.contains("announced.json")
    }

    expect notices().is_empty() and scenarios.read_file("state/announced.json") == "oops"
  })
}

test "a ledger takes no more room than the list and a line for each slowdown, however wide" (
  gaps: [Gap; 7],
  width: Width,
  benchmarks: Crowd,
) {
  var listed: List<Int> = [1]
  for at in 1..width { listed.push(listed[at - 1] + gaps[at % 7]) }
  listing = listing_of(listed)
  with_sentry(() => {
    script_notices(1)
    script(["list"], listing)
    write_wide_range(listed, benchmarks)
    expect sentry("once").exit_code == 0 and notices().size == 1
    expect sentry("accept --after 1 --revision {listed[width - 1]} --reason why").exit_code == 0
    for file in ["announced", "accepted"] {
      expect scenarios.read_file("state/{file}.json") is some(saved)
        and saved.size <= listing.size + 200 * benchmarks
    }
  })
}

test "the ledgers of an earlier release cover just the suspects that they list" {
  with_sentry(() => {
    script_notices(5)
    write_history("arm", "sort 100 100 120 120 150\nhash 50 50 50 60 60")
    sort = `{"scope":{"machine":"arm","benchmark":"sort","suspects":[2,4,5]},"note":"why"}`
    hash = `{"scope":{"machine":"arm","benchmark":"hash","suspects":[3,4]},"note":"culprit"}`
    write_file("state/accepted.json", "\{\"entries\":[{sort}]}")
    write_file("state/announced.json", "\{\"entries\":[{hash}]}")
    unheard = "culprit: r3\n  arm sort: 20.0% slower (100 -> 120)\n"
    for _ in 0..2 {
      expect sentry("once").exit_code == 0 and notices() == [unheard]
    }

    expect sentry("alerts").stdout == "{unheard}culprit: r4\n  arm hash: 20.0% slower (50 -> 60)\n"
    expect sentry("reopen --revision 3").exit_code == 1
    expect sentry("reopen --revision 4").stdout == "reopened 1 slowdown\n"
  })
}
