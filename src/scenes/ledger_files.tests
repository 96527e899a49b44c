// The files of acceptances and announcements: their size, their formats and damage to them.
import server/scenarios { CommandResult, write_file }
import ../helpers { listing_of }
import ../main { sentry, with_sentry }
import ./fake_library { notices, script, script_culprit, script_notices }
import ./saved_turns { write_history, write_outcome, write_timings, write_turn, write_two_alerts }

with scenarios

type Gap = Int where 1 <= it <= 5
type Width = Int where 4 <= it <= 400
type Crowd = Int where 1 <= it <= 12

// Saves turns that confirm a gradual rise of each benchmark, from the first revision to the last.
fn write_wide_range(listed: [Int], benchmarks: Crowd) {
  write_file("state/revisions.txt", listing_of(listed))
  last = listed.size - 1
  for turn in 0..8 {
    (place, time) = [(last, 106), (last - 1, 103), (1, 103), (0, 100)][turn % 4]
    timings = List.filled_by(benchmarks, at => ("b{at}", time))
    write_timings("arm/{turn + 1}.json", "arm", listed[place], timings)
  }
}

test "damaged acceptances are refused, and left as they are" {
  with_sentry(() => {
    write_two_alerts()
    write_file("state/accepted.json", "oops")
    for command in ["report", "alerts", "accept --revision 2 --reason why", "reopen --revision 2"] {
      refusal = sentry(command)
      expect refusal.exit_code == 1 and refusal.stderr.contains("accepted.json")
    }

    expect scenarios.read_file("state/accepted.json") == "oops"
  })
}

test "damaged announcements are refused, and nothing is sent again" {
  with_sentry(() => {
    write_two_alerts()
    script_notices(5)
    write_file("state/announced.json", "oops")
    for command in ["once", "watch"] {
      refusal = sentry(command)
      expect refusal.exit_code == 1 and refusal.stderr.contains("announced.json")
    }

    expect notices().is_empty() and scenarios.read_file("state/announced.json") == "oops"
  })
}

test "a ledger takes no more room than the list and a line for each slowdown, however wide" (
  gaps: [Gap; 7],
  width: Width,
  benchmarks: Crowd,
) {
  var listed: List<Int> = [1]
  for at in 1..width { listed.push(listed[at - 1] + gaps[at % 7]) }
  listing = listing_of(listed)
  with_sentry(() => {
    script_notices(1)
    script(["list"], listing)
    write_wide_range(listed, benchmarks)
    expect sentry("once").exit_code == 0 and notices().size == 1
    expect sentry("accept --after 1 --revision {listed[width - 1]} --reason why").exit_code == 0
    for file in ["announced", "accepted"] {
      expect scenarios.read_file("state/{file}.json") is some(saved)
        and saved.size <= listing.size + 200 * benchmarks
    }
  })
}

test "the ledgers of an earlier release cover just the suspects that they list" {
  with_sentry(() => {
    script_notices(5)
    write_history("arm", "sort 100 100 120 120 150\nhash 50 50 50 60 60")
    sort = `{"scope":{"machine":"arm","benchmark":"sort","suspects":[2,4,5]},"note":"why"}`
    hash = `{"scope":{"machine":"arm","benchmark":"hash","suspects":[3,4]},"note":"culprit"}`
    write_file("state/accepted.json", "\{\"entries\":[{sort}]}")
    write_file("state/announced.json", "\{\"entries\":[{hash}]}")
    unheard = "culprit: r3\n  arm sort: 20.0% slower (100 -> 120)\n"
    for _ in 0..2 {
      expect sentry("once").exit_code == 0 and notices() == [unheard]
    }

    expect sentry("alerts").stdout == "{unheard}culprit: r4\n  arm hash: 20.0% slower (50 -> 60)\n"
    expect sentry("reopen --revision 3").exit_code == 1
    expect sentry("reopen --revision 4").stdout == "reopened 1 slowdown\n"
  })
}

test "acceptances in either format hide just what they cover, beside a stuck machine" {
  with_sentry(() => {
    write_history("x86", "sort 1000 1200\nhash 500 600")
    write_file("state/revisions.txt", "1\n2 Check bounds twice\n3\n")
    write_turn("arm/1.json", "arm", 1, 3000)
    write_turn("arm/2.json", "arm", 2, 3600)
    hang = `{"failed":{"kind":"hang","detail":"the build was killed after 3600s"}}`
    write_outcome("arm/3.json", "arm", 3, hang)
    verdict = "culprit: r2 Check bounds twice\n"
    rest = "arm is stuck: r3 hung: the build was killed after 3600s\nunconfirmed: 1\n"

    write_file(
      "state/accepted.json",
      `{"entries": [{"scope": {"machine": "x86", "benchmark": "hash", "suspects": [2]}, "note": "A stronger hash"}]}`,
    )
    expect sentry("alerts") == CommandResult {
      exit_code: 3,
      stdout: "{verdict}  x86 sort: 20.0% slower (1000 -> 1200)\n{rest}",
    }

    expect sentry("accept --revision 2 --machine arm --reason 'Too soon'")
      == CommandResult { exit_code: 1, stderr: "sentry: no outstanding slowdown matches\n" }

    write_file(
      "state/accepted.json",
      `{"stet_version": 2, "revisions": [1, 2, 3], "rows": [{"machine": "x86", "benchmark": "hash", "first": 1, "last": 3, "omitted": [2], "note": "Known"}, {"machine": "x86", "benchmark": "sort", "first": 1, "last": 3, "omitted": [], "note": "Known"}]}`,
    )
    expect sentry("alerts") == CommandResult {
      exit_code: 3,
      stdout: "{verdict}  x86 hash: 20.0% slower (500 -> 600)\n{rest}",
    }
  })
}

test "a ledger is saved again in today's format when a sentry with notify looks, and not before" {
  with_sentry(() => {
    older =
      `{"entries":[{"scope":{"machine":"m","benchmark":"sort","suspects":[2,4]},"note":"why"}]}`
    write_file("state/accepted.json", older)
    script_culprit(2, newest: 1)
    expect sentry("once").exit_code == 0 and scenarios.read_file("state/accepted.json") == older

    script_notices(1)
    expect sentry("once").exit_code == 0 and scenarios.read_file("state/announced.json") is none
    expect scenarios.read_file("state/accepted.json")
      == `{"stet_version":2,"revisions":[2,4],"rows":[{"machine":"m","benchmark":"sort","first":2,"last":4,"omitted":[],"note":"why"}]}`
  })
}
